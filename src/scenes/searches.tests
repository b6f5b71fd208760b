// Ordering searches, and reading what they found.
import json
import tasks
import server/scenarios { Reply, day, wait }
import ../archive { Volume }
import ../main { with_server }
import ../records { Record }
import ../search { Query }
import ./steps {
  add_players, generous, open_study, queries, query_for, records_of, search_volume, sign_up,
  volumes_of,
}

test "each player gets a few searches a day, and a repeat or a lost volume costs none"
    with scenarios {
  with_server(() => {
    (ann, bo) = (sign_up("ann"), sign_up("bo"))
    study = open_study(ann, `{"title":"Autumn","days":2,"searches_per_day":2}`)
    lost = volumes_of(ann, study).first_where(it => not it.survives) else panic("some are lost")
    expect ann.post("{study}/searches", query_for(lost)).text_at("error") == "no_volume"
    expect [0, 0, 1, 0].map(n => search_volume(ann, study, n).int_at("searches_left"))
      == [1, 1, 0, 0]
    expect search_volume(ann, study, 2).status() == 429

    // Joining again doesn't give a new desk.
    add_players(study, [ann])
    expect search_volume(ann, study, 2).status() == 429

    expect search_volume(bo, study, 0).text_at("error") == "not_joined"
    add_players(study, [bo])
    expect search_volume(bo, study, 0).int_at("searches_left") == 1

    wait(15h)  // Past midnight.
    expect ann.get("{study}/searches").int_at("searches_left") == 2
    expect search_volume(ann, study, 2).int_at("searches_left") == 1
    wait(2 * day)
    expect search_volume(ann, study, 3).text_at("error") == "closed"
    expect ann.get("{study}/searches").int_at("searches.size") == 3
  })
}

test "a search past the allowance is told to wait until midnight" with scenarios {
  with_server(() => {
    ann = sign_up("ann")
    study = open_study(ann, `{"title":"Autumn","searches_per_day":1}`)
    (wanted, path) = (queries(ann, study), "{study}/searches")
    midnight = Clock.now().round_up(day) + day
    wait(midnight - 18h - Clock.now())
    expect ann.post(path, wanted[0]).status() == 200
    early = ann.post(path, wanted[1])
    expect early.status() == 429 and early.header("retry-after") == "64800"

    wait(midnight - 500ms - Clock.now())
    late = ann.post(path, wanted[1])
    expect late.status() == 429 and late.header("retry-after") == "1"

    wait((midnight - Clock.now()).round_up(1ms))  // `wait` drops any fraction of a millisecond.
    expect ann.post(path, wanted[1]).status() == 200
  })
}

test "a search has to be narrow" with scenarios {
  with_server(() => {
    ann = sign_up("ann")
    study = open_study(ann)
    for terms in [
      `"from":1700,"to":1725,"parish":"aldwick"}`,
      `"from":1710,"to":1709,"parish":"aldwick"}`,
      `"from":1699,"to":1700,"parish":"aldwick"}`,
      `"from":1700,"to":1724}`,
    ] {
      expect ann.post("{study}/searches", `{"register":"burials",` + terms).status() == 400
    }

    expect ann.get("{study}/searches").int_at("searches_left") == 5
  })
}

test "a player holds just the records that their searches found" with scenarios {
  with_server(() => {
    ann = sign_up("ann")
    study = open_study(ann, `{"title":"Autumn","searches_per_day":20}`)
    expect ann.get("{study}/records").json_at("records") == "[]"
    found =
      queries(ann, study)[..20].sum(it => ann.post("{study}/searches", it).int_at("records.size"))
    expect found > 0 and ann.get("{study}/records").int_at("records.size") == found
  })
}

test "a narrower search costs one too, and each is listed once, in the order first made"
    with scenarios {
  with_server(() => {
    cy = sign_up("cy")
    study = open_study(cy)
    whole = volumes_of(cy, study).first_where(it => it.survives) else panic("some survive")
    narrow = Volume { ..whole, to: whole.from + 1 }
    expect [whole, narrow, whole].map(
      it => cy.post("{study}/searches", query_for(it)).int_at("searches_left")
    ) == [4, 3, 3]

    listed = cy.get("{study}/searches")
    expect listed.int_at("searches.size") == 2
    expect [0, 1].map(at => listed.int_at("searches.{at}.query.to")) == [whole.to, narrow.to]
  })
}

fn expect_in_order(reply: Reply) {
  listed = json.decode<List<Record>>(reply.json_at("records"))
  expect listed.map(record => (record.year, record.id)).is_sorted()
}

test "records are in order of year and then of id" with scenarios {
  with_server(() => {
    cy = sign_up("cy")
    study = open_study(cy, generous)
    for query in queries(cy, study)[..20].reversed() {
      expect_in_order(cy.post("{study}/searches", query))
    }

    expect_in_order(cy.get("{study}/records"))
    years = records_of(cy, study).map(record => record.year)
    expect 1 < Set.of(years).size < years.size  // Some years differ, and some tie.
  })
}

// `simulate` runs this many times, with the server's tasks in other orders, and with a crash, a
// power loss or a disk fault at each write in turn.
test "searches sent at once never beat the allowance, and one that's delivered is kept"
    with scenarios {
  with_server(() => {
    ann = sign_up("ann")
    study = open_study(ann, `{"title":"Autumn","searches_per_day":2}`)
    wanted = queries(ann, study)
    replies = simulate(() => tasks.map_index(3, i => ann.post("{study}/searches", wanted[i])))

    saved = ann.get("{study}/searches")
    expect saved.int_at("searches.size") <= 2
    for i, reply in replies {
      query = json.encode(json.decode<Query>(wanted[i]))
      if reply.end is :status(200) { expect saved.body.contains(query) }
    }

    retries = tasks.map_index(3, i => ann.post("{study}/searches", wanted[i]).status())
    expect retries.sorted() == [200, 200, 429]
  })
}
