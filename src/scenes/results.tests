// What a player sees after the close: the standings, their score and debrief, and the family.
import json
import server/scenarios
import ../household { Household }
import ../main { with_server }
import ../records { EntryId }
import ./steps {
  add_person, add_players, close_study, draw, find_baptism, generous, open_study, sign_up,
}

test "the answers and the scores come out at the close, and not before" with scenarios {
  with_server(() => {
    (ann, bo, cy, di) = (sign_up("ann"), sign_up("bo"), sign_up("cy"), sign_up("di"))
    study = open_study(ann, generous)
    add_players(study, [bo, cy])

    baptism = find_baptism(bo, study)
    (infant, father) = (baptism.entries[0].id, baptism.entries[1].id)
    add_person(bo, study, "child", [infant])
    add_person(bo, study, "father", [father])
    draw(bo, study, "h", Household { husband: "father", children: ["child"] })

    for page in ["standings", "score", "family"] {
      expect ann.get("{study}/{page}").text_at("error") == "still_open"
    }

    close_study(ann, study)
    expect di.get("{study}/standings").json_at("standings")
      == `[{"place":1,"player":"bo","points":2},`
        + `{"place":2,"player":"ann","points":0},`
        + `{"place":2,"player":"cy","points":0}]`
    expect di.get("{study}/score").text_at("error") == "not_joined"

    (score, family) = (bo.get("{study}/score"), bo.get("{study}/family"))
    expect score.int_at("points") == 2 and score.int_at("found.size") == 1
    child = "people.{score.int_at("identities.child.person")}"
    expect family.int_at("{child}.born") == baptism.year
    expect family.int_at("{child}.father") == score.int_at("identities.father.person")
    expect family.json_at("records.{baptism.id}") == json.encode(baptism)
  })
}

test "the score and the standings show a player's losses, and the total that was possible"
    with scenarios {
  with_server(() => {
    (ann, bo) = (sign_up("ann"), sign_up("bo"))
    study = open_study(ann, generous)
    add_players(study, [bo])
    baptism = find_baptism(ann, study)
    add_person(ann, study, "child", [baptism.entries[0].id])
    add_person(ann, study, "father", [baptism.entries[1].id])
    draw(ann, study, "h", Household { husband: "child", children: ["father"] })
    close_study(ann, study)

    expect bo.get("{study}/standings").json_at("standings")
      == `[{"place":1,"player":"bo","points":0},{"place":2,"player":"ann","points":-2}]`

    (score, family) = (ann.get("{study}/score"), json.parse(ann.get("{study}/family").body))
    expect score.int_at("points") == -2 and score.int_at("joins") == 0
    expect score.json_at("wrong") == `[{"first":"child","bond":"parent_of","second":"father"}]`

    var joins = 0
    for person in family.at("people").items() {
      joins += max(person.at("entries").decode<List<EntryId>>().size - 1, 0)
    }

    expect score.int_at("possible_points") == joins + 2 * score.int_at("missed.size")
  })
}

test "players who tie are in the order in which they joined, and one who leaves drops out"
    with scenarios {
  with_server(() => {
    (di, ed, flo) = (sign_up("di"), sign_up("ed"), sign_up("flo"))
    study = open_study(flo, generous)
    add_players(study, [ed, di])
    entries = find_baptism(flo, study).entries[..2].map(it => it.id)
    add_person(flo, study, "john", entries)
    close_study(flo, study)
    expect flo.get("{study}/standings").json_at("standings")
      == `[{"place":1,"player":"ed","points":0},`
        + `{"place":1,"player":"di","points":0},`
        + `{"place":3,"player":"flo","points":-1}]`

    expect ed.delete("{study}/players/me").status() == 204
    expect flo.get("{study}/standings").json_at("standings")
      == `[{"place":1,"player":"di","points":0},{"place":2,"player":"flo","points":-1}]`
  })
}

test "a debrief opens at the close, and is refused just as the score is" with scenarios {
  with_server(() => {
    (ann, bo) = (sign_up("ann"), sign_up("bo"))
    study = open_study(ann, generous)
    baptism = find_baptism(ann, study)
    add_person(ann, study, "john", baptism.entries.map(it => it.id))
    for page in ["score", "debrief"] {
      expect ann.get("{study}/{page}").text_at("error") == "still_open"
      expect bo.get("{study}/{page}").text_at("error") == "not_joined"
      expect ann.get("/studies/unknown/{page}").status() == 404
    }

    close_study(ann, study)
    expect bo.get("{study}/debrief").text_at("error") == "not_joined"
    (score, told) = (ann.get("{study}/score"), ann.get("{study}/debrief"))
    for field in ["points", "possible_points"] { expect told.int_at(field) == score.int_at(field) }
    expect 0 < told.int_at("within_reach") < told.int_at("possible_points")
    expect told.body.contains(`{"entry":` + "{baptism.entries[1].id}" + `,"label":"john"}`)
  })
}
