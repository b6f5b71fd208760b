// Scenes run the real server on a simulated network, disk and clock. This file starts it for them,
// and has those that try every route by themselves. The rest are in scenes/, by subject.
import json
import server/access_test { Customer }
import server/request_search
import server/scenarios { Reply, TestClient, anonymous }
import server/two_worlds
import ./scenes/rigged { Rig, add_study, plant, rigged_study, search_rigged }
import ./scenes/steps {
  add_players, close_study, find_baptism, log_in, merge, open_study, put_person, queries, share,
  sign_up,
}

pub fn with_server(scenario: fn()) { scenarios.run(main, scenario) }

// This is for a scene that calls `plant`.
pub fn with_rigged_server(scenario: fn()) { scenarios.run(rigged_main, scenario) }

// Given a rig and a member's name, this adds that study and exits. Otherwise it's the real server.
fn rigged_main() -> u8 {
  [rig, convener] = Env.args() else return main()
  known = Rig.from_name(rig.text()) else panic("`plant` names a rig")
  add_study(known, convener.text()) catch _ { return 1 }
  0
}

// This runs in two worlds, and Ann does her research in only one. Then Bo and a guest try every
// route, and the test fails if they're sent anything different.
test "nobody else can tell what Ann has done in a study that they share" with scenarios {
  two_worlds.run(with_server, worlds => {
    (ann, bo) = (sign_up("ann"), sign_up("bo"))
    study = open_study(ann)
    add_players(study, [bo])
    query = queries(ann, study)[0]
    _ = worlds.secretly(owner: ann, outsiders: [bo, anonymous()], () => {
      _ = ann.post("{study}/searches", query)
      put_person(ann, study, "john", [])
    })

    expect merge(bo, study, "john", "john").status() == 404
    expect bo.delete("{study}/people/john").status() == 404
  })
}

// Ann reads the burials, so she can tell which of the two studies has been planted. It has no
// convener, so that none of the writes that two_worlds tries can close it.
fn plant_and_read_burials(rig: Rig, ann: TestClient) -> Reply {
  add_players(plant(rig, convener: ""), [ann])
  search_rigged(ann, :burials)
}

test "before the close, nobody can tell what's in the records that they haven't ordered"
    with scenarios {
  set_time_limit(3m)
  two_worlds.run(with_rigged_server, worlds => {
    (ann, bo, study) = (sign_up("ann"), sign_up("bo"), rigged_study)
    _ = worlds.secretly_either(
      owner: ann,
      outsiders: [bo, anonymous()],
      () => plant_and_read_burials(:whole, ann),
      () => plant_and_read_burials(:thinned, ann),
    )

    add_players(study, [bo])
    expect search_rigged(bo, :marriages).text_at("error") == "no_volume"
    expect search_rigged(bo, :baptisms).int_at("records.size") == 1
    expect search_rigged(bo, :burials).text_at("error") == "no_searches_left"
    expect put_person(bo, study, "john", [2]).text_at("error") == "not_held"
    expect put_person(bo, study, "john", [0, 1]).status() == 204
    expect bo.get("{study}/warnings").int_at("warnings.size") > 0

    // Outsiders wait as Retry-After says, and tomorrow Bo could simply order the burial.
    scenarios.main_host().set_clock_speed(0)
  })
}

// The worlds differ in what Bo ordered and drew, but not in his points. Either Bo has taken his
// debrief back from Ann, or he still shares it and it's Cy who looks.
test "after the close, a debrief tells nothing to anyone with whom it isn't shared" with scenarios {
  set_time_limit(3m)
  is_shared = each(false, true)
  two_worlds.run(with_rigged_server, worlds => {
    (ann, bo, cy) = (sign_up("ann"), sign_up("bo"), sign_up("cy"))
    study = plant(:tiny, convener: "ann")
    add_players(study, [ann, bo, cy])
    for player in [ann, bo, cy] { share(player, study) }

    outsider = if is_shared { cy } else { ann }
    _ = worlds.secretly(owner: bo, outsiders: [outsider, anonymous()], () => {
      expect search_rigged(bo, :baptisms).int_at("records.size") == 1
      put_person(bo, study, "john", [0])
    })

    for path in ["people/john", "households/john"] {
      expect outsider.delete("{study}/{path}").status() == 404
    }

    expect merge(outsider, study, "john", "john").status() == 404
    expect outsider.put("{study}/households/john", `{"husband":"john"}`).status() == 409
    if not is_shared { expect bo.delete("{study}/sharing").status() == 204 }
    close_study(ann, study)
    worlds.also_get(["{study}/debrief?player=bo"])
  })
}

// Creates one customer, which here is a single member. The next tests find each route by
// themselves. If one of them can't make a request work, send that route one here.
fn set_up_customer(name: Str) -> Customer {
  (owner, spare) = (sign_up(name), log_in(name))
  terms = json.object().put("title", name).put("searches_per_day", 20).finish()
  (closed, open) = (open_study(owner, terms), open_study(owner, terms))
  for study in [closed, open] {
    // These two entries can't be one person, so there's a warning to read.
    entries = find_baptism(owner, study).entries[..2].map(entry => entry.id)
    _ = put_person(owner, study, name, entries)
    children: List<Text> = ["elder", "younger"]
    for child in children { _ = put_person(owner, study, child, []) }
    household = json.object().put("wife", name).put("children", children).finish()
    _ = owner.put("{study}/households/{name}", household)
  }

  for path in ["{open}/people/spare", "{open}/households/spare"] {
    _ = owner.put(path, if path.contains("people") { `{"entries":[]}` } else { "\{}" })
    _ = owner.delete(path)
  }

  _ = put_person(owner, open, "twin", [])
  _ = merge(owner, open, "elder", "twin")

  _ = owner.post("{closed}/close", "")
  _ = owner.put("{closed}/sharing", "")
  Customer { people: [owner], leavers: [(spare, spare.new_request("POST", "/logout", ""))] }
}

test "each route keeps members apart" with scenarios {
  set_time_limit(5m)
  access_test.run(with_server, set_up_customer, [
    // Every member may find and join any study.
    :shared("GET /studies"),
    :shared("GET /studies/:id"),
    :shared("GET /studies/:id/catalog"),
    :shared("POST /studies/:id/players"),
    // And see how it ended.
    :shared("GET /studies/:id/standings"),
    :shared("GET /studies/:id/family"),
  ])
}

// This sends thousands of generated requests, and fails if one breaks a rule in state.stet, causes
// a panic or gets a 500.
test "no sequence of requests breaks a rule" (seed: request_search.Seed) with scenarios {
  set_time_limit(3m)
  request_search.run(with_server, seed, set_up_customer)
}
