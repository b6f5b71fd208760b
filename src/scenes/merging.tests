// Merging two people.
import tasks
import server/scenarios { TestClient }
import ../household { Household }
import ../main { with_rigged_server, with_server }
import ./rigged { draw_two_johns, hold_sisters }
import ./steps {
  add_people, add_person, add_players, close_study, draw, merge, open_study, restart, search_volume,
  sign_up,
}

test "merging two Johns outlasts a restart, and takes the score from 9 to 12" with scenarios {
  with_rigged_server(() => {
    (study, di) = hold_sisters()
    bo = sign_up("bo")  // He draws the same tree, and doesn't merge.
    add_players(study, [bo])
    expect search_volume(bo, study, 0).status() == 200
    for player in [di, bo] { draw_two_johns(player, study) }
    expect merge(di, study, "john-1", "john-2").status() == 204

    restart()
    merged = di.get("{study}/tree")
    expect merged.json_at("people") == `{"john-1":[1,4],"sarah":[2,5],"ann":[0],"mary":[3]}`
    expect merged.json_at("households")
      == `{"first":{"husband":"john-1","wife":"sarah","children":["ann"]},`
        + `"second":{"husband":"john-1","wife":"sarah","children":["mary"]}}`

    close_study(di, study)
    expect [bo, di].map(player => player.get("{study}/score").int_at("points")) == [9, 12]
  })
}

test "a merge into the later John keeps his place, and frees the other's label" with scenarios {
  with_rigged_server(() => {
    (study, di) = hold_sisters()
    draw_two_johns(di, study)
    expect merge(di, study, "john-2", "john-1").status() == 204
    expect di.get("{study}/tree").json_at("people")
      == `{"sarah":[2,5],"john-2":[4,1],"ann":[0],"mary":[3]}`
    expect merge(di, study, "john-2", "john-1").status() == 404

    add_people(di, study, ["john-1"])
    redrawn = di.get("{study}/tree")
    expect redrawn.json_at("people.john-1") == "[]"
    expect not redrawn.json_at("households").contains("john-1")
  })
}

test "a warning doesn't stop a merge" with scenarios {
  with_rigged_server(() => {
    (study, di) = hold_sisters()
    add_person(di, study, "ann-1", [0])
    add_person(di, study, "ann-2", [3])
    expect merge(di, study, "ann-1", "ann-2").status() == 204
    warned = di.get("{study}/warnings")
    expect warned.text_at("warnings.0.kind") == "two_baptisms"
    expect warned.json_at("warnings.0.people") == `["ann-1"]`
  })
}

// The status and the code of a merge that has to leave the tree as it was.
fn refusal_of(player: TestClient, study: Str, kept: Str, body: Str) -> Text {
  before = player.get("{study}/tree").body
  reply = player.post("{study}/people/{kept}/merge", body)
  expect player.get("{study}/tree").body == before
  "{reply.status()} {reply.text_at("error")}"
}

test "a refused merge says why, and changes nothing" with scenarios {
  with_server(() => {
    ann = sign_up("ann")
    study = open_study(ann)
    add_people(ann, study, ["john", "sarah"])
    draw(ann, study, "first", Household { husband: "john", wife: "sarah" })
    expect refusal_of(ann, study, "john", `{"duplicate":"sarah"}`) == "409 own_spouse"
    expect refusal_of(ann, study, "sarah", `{"duplicate":"john"}`) == "409 own_spouse"
    for body in [`{"duplicate":"john"}`, `{}`, `{"duplicate":"Sarah"}`] {
      expect refusal_of(ann, study, "john", body) == "400 bad_request"
    }

    expect refusal_of(ann, study, "john", `{"duplicate":"nobody"}`) == "404 not_found"
    expect refusal_of(ann, study, "nobody", `{"duplicate":"john"}`) == "404 not_found"
    expect refusal_of(ann, study, "nobody", `{"duplicate":"nobody"}`) == "404 not_found"

    add_people(ann, study, ["mary", "polly"])
    draw(ann, study, "first", Household { husband: "john", wife: "sarah", children: ["mary"] })
    draw(ann, study, "second", Household { husband: "john", children: ["polly"] })
    expect refusal_of(ann, study, "mary", `{"duplicate":"polly"}`) == "409 already_a_child"
    expect refusal_of(ann, study, "mary", `{"duplicate":"sarah"}`) == "409 own_ancestor"
  })
}

test "a player merges only in their own tree, and only while the study is open" with scenarios {
  with_server(() => {
    (ann, bob, cy) = (sign_up("ann"), sign_up("bob"), sign_up("cy"))
    study = open_study(ann)
    add_players(study, [bob])
    for player in [ann, bob] { add_people(player, study, ["john-1", "john-2"]) }
    bobs = bob.get("{study}/tree").body

    expect merge(ann, study, "john-1", "john-2").status() == 204
    stranger = merge(cy, study, "john-1", "john-2")
    expect stranger.status() == 403 and stranger.text_at("error") == "not_joined"

    close_study(ann, study)
    late = merge(bob, study, "john-1", "john-2")
    expect late.status() == 409 and late.text_at("error") == "closed"
    expect bob.get("{study}/tree").body == bobs
  })
}

test "when two people are merged into each other at once, one is left with all that they had"
    with scenarios {
  with_rigged_server(() => {
    (study, di) = hold_sisters()
    draw_two_johns(di, study)
    johns = ["john-1", "john-2"]
    statuses = simulate(only: [], () => {
      tasks.map_index(2, i => merge(di, study, johns[i], johns[1 - i]).status())
    })

    expect statuses.sorted() == [204, 404]
    (kept, entries) = if statuses[0] == 204 { ("john-1", "[1,4]") } else { ("john-2", "[4,1]") }
    merged = di.get("{study}/tree")
    expect merged.json_at("people.{kept}") == entries
    expect ["first", "second"].all(it => merged.text_at("households.{it}.husband") == kept)
  })
}

test "a merge is saved whole or not at all, whatever fails" with scenarios {
  with_rigged_server(() => {
    (study, di) = hold_sisters()
    draw_two_johns(di, study)
    before = di.get("{study}/tree").body
    merged = before.replace(`"john-2":[4],`, "").replace("[1]", "[1,4]").replace("john-2", "john-1")
    reply = simulate(() => merge(di, study, "john-1", "john-2"))

    after = di.get("{study}/tree").body
    expect after == merged or (after == before and reply.end is not :status(204))
  })
}
