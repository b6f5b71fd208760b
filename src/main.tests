// These tests run the real server on a simulated network, disk and clock.
import json
import tasks
import server/access_test { Customer }
import server/request_search
import server/scenarios { Reply, TestClient, anonymous, wait }
import server/two_worlds
import ./scenes/rigged {
  Rig, add_study, draw_two_johns, hold_sisters, plant, rigged_study, search_rigged,
}
import ./scenes/steps {
  add_person, add_players, close_study, find_baptism, generous, log_in, merge, open_study,
  put_person, queries, records_of, restart, search_volume, share, sign_up,
}

pub fn with_server(scenario: fn()) { scenarios.run(main, scenario) }

// This is for a scene that calls `plant`.
pub fn with_rigged_server(scenario: fn()) { scenarios.run(rigged_main, scenario) }

// Given a rig and a member's name, this adds that study and exits. Otherwise it's the real server.
fn rigged_main() -> u8 {
  [rig, convener] = Env.args() else return main()
  known = Rig.from_name(rig.text()) else panic("`plant` names a rig")
  add_study(known, convener.text()) catch _ { return 1 }
  0
}

test "a player shares or takes back at any time, and nobody else's choice changes" with scenarios {
  with_server(() => {
    (ann, bo, cy) = (sign_up("ann"), sign_up("bo"), sign_up("cy"))
    (study, other_study) = (open_study(ann), open_study(bo))
    add_players(study, [bo])
    if each(false, true) { close_study(ann, study) }

    path = "{study}/sharing"
    expect bo.get(path).body == `{"shared":false}`
    for _ in 0..2 { expect bo.put(path, "").status() == 204 }
    restart()
    expect bo.get(path).body == `{"shared":true}`
    expect ann.get(path).body == `{"shared":false}`
    expect bo.get("{other_study}/sharing").body == `{"shared":false}`

    for _ in 0..2 { expect bo.delete(path).status() == 204 }
    expect bo.get(path).body == `{"shared":false}`

    for method in ["GET", "PUT", "DELETE"] {
      expect cy.call(method, path, "").text_at("error") == "not_joined"
      expect cy.call(method, "/studies/unknown/sharing", "").status() == 404
    }
  })
}

// Ann convenes, and Bob and Cy play. Each of those two has muddled a different baptism.
fn set_up_class() -> (Text, TestClient, TestClient, TestClient) {
  (ann, bob, cy) = (sign_up("ann"), sign_up("bob"), sign_up("cy"))
  study = open_study(ann, generous)
  add_players(study, [bob, cy])
  for at, player in [bob, cy] {
    _ = find_baptism(player, study)
    for query in queries(player, study)[12 * at..12 * at + 12] {
      _ = player.post("{study}/searches", query)
    }

    entries = records_of(player, study)[at].entries.map(it => it.id)
    add_person(player, study, "muddle-{at}", entries)
  }

  (study, ann, bob, cy)
}

test "only the convener gets a player's debrief, after the close, while it's shared"
    with scenarios {
  with_server(() => {
    (study, ann, bob, cy) = set_up_class()
    (stranger, bobs) = (sign_up("di"), "{study}/debrief?player=bob")
    share(bob, study)
    for name in ["bob", "cy", "nobody"] {
      refused = ann.get("{study}/debrief?player={name}")
      expect refused.status() == 409 and refused.text_at("error") == "still_open"
    }

    expect cy.get(bobs).text_at("error") == "not_convener"

    close_study(ann, study)
    restart()
    own = bob.get("{study}/debrief").body
    expect ann.get(bobs).body == own and own.contains("muddle-0")
    for name in ["cy", "nobody", "ann", "Bob", ""] {
      expect ann.get("{study}/debrief?player={name}").status() == 404
    }

    for other in [bob, cy, stranger] {
      refused = other.get(bobs)
      expect refused.status() == 403 and refused.text_at("error") == "not_convener"
    }

    expect ann.get("/studies/unknown/debrief?player=bob").status() == 404
    expect ann.get("{study}/debrief?name=bob").body == ann.get("{study}/debrief").body

    share(cy, study)
    expect bob.delete("{study}/sharing").status() == 204
    expect ann.get(bobs).status() == 404
    expect ann.get("{study}/debrief?player=cy").body == cy.get("{study}/debrief").body
    expect cy.delete("{study}/players/me").status() == 204
    expect ann.get("{study}/debrief?player=cy").status() == 404
    expect bob.get("{study}/debrief").body == own

    share(bob, study)
    expect ann.delete("{study}/players/me").status() == 204
    expect ann.get(bobs).text_at("error") == "not_convener"
  })
}

// The class has just this player, and the first ten of the people in their own debrief.
fn expect_class_of_one(taught: Reply, name: Str, own: Reply) {
  row = json.object()
    .put("player", name)
    .put("points", own.int_at("points"))
    .put("within_reach", own.int_at("within_reach"))
  expect taught.json_at("players") == "[{row.finish()}]"
  expect own.int_at("people.size") > 10 and taught.int_at("hardest.size") == 10
  for at in 0..10 {
    for field in ["person", "name", "born", "cost"] {
      expect taught.json_at("hardest.{at}.{field}") == own.json_at("people.{at}.{field}")
    }
  }
}

test "the convener's class has just those who are sharing now" with scenarios {
  with_server(() => {
    (study, ann, bob, cy) = set_up_class()
    path = "{study}/class"
    share(bob, study)
    expect ann.get(path).text_at("error") == "still_open"
    expect cy.get(path).text_at("error") == "not_convener"

    close_study(ann, study)
    restart()
    expect_class_of_one(ann.get(path), "bob", bob.get("{study}/debrief"))
    for other in [bob, cy, sign_up("di")] {
      expect other.get(path).text_at("error") == "not_convener"
    }

    share(cy, study)
    expect bob.delete("{study}/sharing").status() == 204
    expect_class_of_one(ann.get(path), "cy", cy.get("{study}/debrief"))

    expect cy.delete("{study}/players/me").status() == 204
    expect ann.get(path).body == `{"players":[],"hardest":[]}`
    expect ann.delete("{study}/players/me").status() == 204
    expect ann.get(path).text_at("error") == "not_convener"
  })
}

test "a class is in the standings' order, and not that in which they shared" with scenarios {
  with_server(() => {
    (study, ann, bob, cy) = set_up_class()
    (zoe, di) = (sign_up("zoe"), sign_up("di"))
    add_players(study, [di, zoe])
    for player in [zoe, cy, di, ann, bob] { share(player, study) }
    close_study(ann, study)

    (taught, standings) = (ann.get("{study}/class"), ann.get("{study}/standings"))
    for at in 0..5 {
      expect taught.text_at("players.{at}.player") == standings.text_at("standings.{at}.player")
    }
  })
}

test "a player who shares and leaves at once is left out of the class" with scenarios {
  with_server(() => {
    (ann, bo) = (sign_up("ann"), sign_up("bo"))
    study = open_study(ann)
    add_players(study, [bo])
    close_study(ann, study)
    (shared, left, taught) = simulate(only: [], () => {
      tasks.all(
        () => bo.put("{study}/sharing", "").status(),
        () => bo.delete("{study}/players/me").status(),
        () => ann.get("{study}/class").status(),
      )
    })

    expect shared is 204 | 403 and left == 204 and taught == 200
    expect ann.get("{study}/class").json_at("players") == "[]"
  })
}

test "deleting an account ends its sharing" with scenarios {
  with_server(() => {
    (study, ann, bob, _) = set_up_class()
    share(bob, study)
    close_study(ann, study)
    expect bob.delete("/me").status() == 204
    wait(1s)  // They're taken out of their studies in the background.
    expect ann.get("{study}/debrief?player=bob").status() == 404
  })
}

// This runs in two worlds, and Ann does her research in only one. Then Bo and a guest try every
// route, and the test fails if they're sent anything different.
test "nobody else can tell what Ann has done in a study that they share" with scenarios {
  two_worlds.run(with_server, worlds => {
    (ann, bo) = (sign_up("ann"), sign_up("bo"))
    study = open_study(ann)
    add_players(study, [bo])
    query = queries(ann, study)[0]
    _ = worlds.secretly(owner: ann, outsiders: [bo, anonymous()], () => {
      _ = ann.post("{study}/searches", query)
      put_person(ann, study, "john", [])
    })

    expect merge(bo, study, "john", "john").status() == 404
    expect bo.delete("{study}/people/john").status() == 404
  })
}

// Ann reads the burials, so she can tell which of the two studies has been planted. It has no
// convener, so that none of the writes that two_worlds tries can close it.
fn plant_and_read_burials(rig: Rig, ann: TestClient) -> Reply {
  add_players(plant(rig, convener: ""), [ann])
  search_rigged(ann, :burials)
}

test "before the close, nobody can tell what's in the records that they haven't ordered"
    with scenarios {
  set_time_limit(3m)
  two_worlds.run(with_rigged_server, worlds => {
    (ann, bo, study) = (sign_up("ann"), sign_up("bo"), rigged_study)
    _ = worlds.secretly_either(
      owner: ann,
      outsiders: [bo, anonymous()],
      () => plant_and_read_burials(:whole, ann),
      () => plant_and_read_burials(:thinned, ann),
    )

    add_players(study, [bo])
    expect search_rigged(bo, :marriages).text_at("error") == "no_volume"
    expect search_rigged(bo, :baptisms).int_at("records.size") == 1
    expect search_rigged(bo, :burials).text_at("error") == "no_searches_left"
    expect put_person(bo, study, "john", [2]).text_at("error") == "not_held"
    expect put_person(bo, study, "john", [0, 1]).status() == 204
    expect bo.get("{study}/warnings").int_at("warnings.size") > 0

    // Outsiders wait as Retry-After says, and tomorrow Bo could simply order the burial.
    scenarios.main_host().set_clock_speed(0)
  })
}

// The worlds differ in what Bo ordered and drew, but not in his points. Either Bo has taken his
// debrief back from Ann, or he still shares it and it's Cy who looks.
test "after the close, a debrief tells nothing to anyone with whom it isn't shared" with scenarios {
  set_time_limit(3m)
  is_shared = each(false, true)
  two_worlds.run(with_rigged_server, worlds => {
    (ann, bo, cy) = (sign_up("ann"), sign_up("bo"), sign_up("cy"))
    study = plant(:tiny, convener: "ann")
    add_players(study, [ann, bo, cy])
    for player in [ann, bo, cy] { share(player, study) }

    outsider = if is_shared { cy } else { ann }
    _ = worlds.secretly(owner: bo, outsiders: [outsider, anonymous()], () => {
      expect search_rigged(bo, :baptisms).int_at("records.size") == 1
      put_person(bo, study, "john", [0])
    })

    for path in ["people/john", "households/john"] {
      expect outsider.delete("{study}/{path}").status() == 404
    }

    expect merge(outsider, study, "john", "john").status() == 404
    expect outsider.put("{study}/households/john", `{"husband":"john"}`).status() == 409
    if not is_shared { expect bo.delete("{study}/sharing").status() == 204 }
    close_study(ann, study)
    worlds.also_get(["{study}/debrief?player=bo"])
  })
}

test "the convener is shown Bob's work, and not Cy's, when their points differ" with scenarios {
  with_rigged_server(() => {
    (study, convener) = hold_sisters()
    (cy, bob) = (sign_up("cy"), sign_up("bob"))
    add_players(study, [cy, bob])
    for player in [cy, bob] {
      expect search_volume(player, study, 0).status() == 200
      draw_two_johns(player, study)
    }

    expect merge(cy, study, "john-1", "john-2").status() == 204
    share(bob, study)
    close_study(convener, study)

    expect [bob, cy].map(player => player.get("{study}/debrief").int_at("points")) == [9, 12]
    expect convener.get("{study}/debrief?player=bob").body == bob.get("{study}/debrief").body
    expect convener.get("{study}/class").json_at("players")
      == `[{"player":"bob","points":9,"within_reach":12}]`
    expect convener.get("{study}/debrief?player=cy").status() == 404
  })
}

// Creates one customer, which here is a single member. The next tests find each route by
// themselves. If one of them can't make a request work, send that route one here.
fn set_up_customer(name: Str) -> Customer {
  (owner, spare) = (sign_up(name), log_in(name))
  terms = json.object().put("title", name).put("searches_per_day", 20).finish()
  (closed, open) = (open_study(owner, terms), open_study(owner, terms))
  for study in [closed, open] {
    // These two entries can't be one person, so there's a warning to read.
    entries = find_baptism(owner, study).entries[..2].map(entry => entry.id)
    _ = put_person(owner, study, name, entries)
    children: List<Text> = ["elder", "younger"]
    for child in children { _ = put_person(owner, study, child, []) }
    household = json.object().put("wife", name).put("children", children).finish()
    _ = owner.put("{study}/households/{name}", household)
  }

  for path in ["{open}/people/spare", "{open}/households/spare"] {
    _ = owner.put(path, if path.contains("people") { `{"entries":[]}` } else { "\{}" })
    _ = owner.delete(path)
  }

  _ = put_person(owner, open, "twin", [])
  _ = merge(owner, open, "elder", "twin")

  _ = owner.post("{closed}/close", "")
  _ = owner.put("{closed}/sharing", "")
  Customer { people: [owner], leavers: [(spare, spare.new_request("POST", "/logout", ""))] }
}

test "each route keeps members apart" with scenarios {
  set_time_limit(5m)
  access_test.run(with_server, set_up_customer, [
    // Every member may find and join any study.
    :shared("GET /studies"),
    :shared("GET /studies/:id"),
    :shared("GET /studies/:id/catalog"),
    :shared("POST /studies/:id/players"),
    // And see how it ended.
    :shared("GET /studies/:id/standings"),
    :shared("GET /studies/:id/family"),
  ])
}

// This sends thousands of generated requests, and fails if one breaks a rule in state.stet, causes
// a panic or gets a 500.
test "no sequence of requests breaks a rule" (seed: request_search.Seed) with scenarios {
  set_time_limit(3m)
  request_search.run(with_server, seed, set_up_customer)
}
