// Drawing people and households, and being warned about them.
import json
import tasks
import server/scenarios
import ../main { with_server }
import ./steps {
  add_people, add_players, find_baptism, generous, open_study, put_person, restart, sign_up,
}

test "a player groups the entries that they hold into people" with scenarios {
  with_server(() => {
    (ann, bo) = (sign_up("ann"), sign_up("bo"))
    study = open_study(ann, generous)
    entry = find_baptism(ann, study).entries[0].id
    expect put_person(ann, study, "john", [entry]).status() == 204
    expect put_person(ann, study, "jack", [entry]).text_at("error") == "entry_taken"
    expect put_person(ann, study, "Jack", []).status() == 404
    expect put_person(ann, study, "jack", [-1]).text_at("error") == "not_held"

    add_players(study, [bo])
    expect put_person(bo, study, "john", [entry]).text_at("error") == "not_held"
    expect bo.delete("{study}/people/john").status() == 404

    restart()
    expect ann.get("{study}/tree").json_at("people.john") == "[{entry}]"
    expect ann.delete("{study}/people/john").status() == 204
    expect put_person(ann, study, "jack", [entry]).status() == 204
  })
}

test "when two requests give one entry to different people, only one succeeds" with scenarios {
  with_server(() => {
    ann = sign_up("ann")
    study = open_study(ann, generous)
    entry = find_baptism(ann, study).entries[0].id
    statuses = simulate(only: [], () => {
      tasks.map_index(2, i => put_person(ann, study, "john-{i}", [entry]).status())
    })

    expect statuses.sorted() == [204, 409]
  })
}

test "a player links people into households" with scenarios {
  with_server(() => {
    ann = sign_up("ann")
    study = open_study(ann)
    add_people(ann, study, ["john", "mary", "jack"])

    (path, family) =
      ("{study}/households/mill", `{"husband":"john","wife":"mary","children":["jack"]}`)
    expect ann.put(path, family).status() == 204
    expect ann.put(path, `{"husband":"john","wife":"john"}`).status() == 400
    expect ann.put(path, `{"husband":"tom"}`).text_at("error") == "unknown_person"

    restart()
    expect ann.get("{study}/tree").json_at("households.mill") == family
    expect [ann.delete(path).status(), ann.delete(path).status()] == [204, 404]
  })
}

test "a label has at most 40 letters, and a household at most 30 children" with scenarios {
  with_server(() => {
    ann = sign_up("ann")
    study = open_study(ann)
    expect put_person(ann, study, "a".repeat(40), []).status() == 204
    expect put_person(ann, study, "a".repeat(41), []).status() == 404

    children = List.filled_by(31, number => "child-{number}")
    add_people(ann, study, children.map(child => child[..]))
    (full, overfull) = (
      json.object().put("children", children[..30]).finish(),
      json.object().put("children", children).finish(),
    )
    expect ann.put("{study}/households/mill", full).status() == 204
    expect ann.put("{study}/households/mill", overfull).status() == 400
    expect ann.get("{study}/tree").json_at("households.mill") == full
  })
}

test "when two requests would close a loop between them, only one succeeds" with scenarios {
  with_server(() => {
    ann = sign_up("ann")
    study = open_study(ann)
    add_people(ann, study, ["a", "b"])
    halves = [`{"husband":"a","children":["b"]}`, `{"husband":"b","children":["a"]}`]
    statuses = simulate(only: [], () => {
      tasks.map_index(2, i => ann.put("{study}/households/{i}", halves[i]).status())
    })

    expect statuses.sorted() == [204, 409]
  })
}

test "an impossible life is saved with a warning, which goes once it's mended" with scenarios {
  with_server(() => {
    ann = sign_up("ann")
    study = open_study(ann, generous)
    baptism = find_baptism(ann, study)
    (infant, father) = (baptism.entries[0].id, baptism.entries[1].id)
    expect put_person(ann, study, "john", [infant, father]).status() == 204
    warned = ann.get("{study}/warnings")
    expect warned.text_at("warnings.0.kind") == "twice_in_a_record"
    expect warned.json_at("warnings.0.entries") == "[{infant},{father}]"

    expect put_person(ann, study, "john", [father]).status() == 204
    expect ann.get("{study}/warnings").json_at("warnings") == "[]"
  })
}
