// Sharing a debrief, and what the convener is then shown.
import json
import tasks
import server/scenarios { Reply, TestClient, wait }
import ../main { with_rigged_server, with_server }
import ./rigged { draw_two_johns, hold_sisters }
import ./steps {
  add_person, add_players, close_study, find_baptism, generous, merge, open_study, queries,
  records_of, restart, search_volume, share, sign_up,
}

test "a player shares or takes back at any time, and nobody else's choice changes" with scenarios {
  with_server(() => {
    (ann, bo, cy) = (sign_up("ann"), sign_up("bo"), sign_up("cy"))
    (study, other_study) = (open_study(ann), open_study(bo))
    add_players(study, [bo])
    if each(false, true) { close_study(ann, study) }

    path = "{study}/sharing"
    expect bo.get(path).body == `{"shared":false}`
    for _ in 0..2 { expect bo.put(path, "").status() == 204 }
    restart()
    expect bo.get(path).body == `{"shared":true}`
    expect ann.get(path).body == `{"shared":false}`
    expect bo.get("{other_study}/sharing").body == `{"shared":false}`

    for _ in 0..2 { expect bo.delete(path).status() == 204 }
    expect bo.get(path).body == `{"shared":false}`

    for method in ["GET", "PUT", "DELETE"] {
      expect cy.call(method, path, "").text_at("error") == "not_joined"
      expect cy.call(method, "/studies/unknown/sharing", "").status() == 404
    }
  })
}

// Ann convenes, and Bob and Cy play. Each of those two has muddled a different baptism.
fn set_up_class() -> (Text, TestClient, TestClient, TestClient) {
  (ann, bob, cy) = (sign_up("ann"), sign_up("bob"), sign_up("cy"))
  study = open_study(ann, generous)
  add_players(study, [bob, cy])
  for at, player in [bob, cy] {
    _ = find_baptism(player, study)
    for query in queries(player, study)[12 * at..12 * at + 12] {
      _ = player.post("{study}/searches", query)
    }

    entries = records_of(player, study)[at].entries.map(it => it.id)
    add_person(player, study, "muddle-{at}", entries)
  }

  (study, ann, bob, cy)
}

test "only the convener gets a player's debrief, after the close, while it's shared"
    with scenarios {
  with_server(() => {
    (study, ann, bob, cy) = set_up_class()
    (stranger, bobs) = (sign_up("di"), "{study}/debrief?player=bob")
    share(bob, study)
    for name in ["bob", "cy", "nobody"] {
      refused = ann.get("{study}/debrief?player={name}")
      expect refused.status() == 409 and refused.text_at("error") == "still_open"
    }

    expect cy.get(bobs).text_at("error") == "not_convener"

    close_study(ann, study)
    restart()
    own = bob.get("{study}/debrief").body
    expect ann.get(bobs).body == own and own.contains("muddle-0")
    for name in ["cy", "nobody", "ann", "Bob", ""] {
      expect ann.get("{study}/debrief?player={name}").status() == 404
    }

    for other in [bob, cy, stranger] {
      refused = other.get(bobs)
      expect refused.status() == 403 and refused.text_at("error") == "not_convener"
    }

    expect ann.get("/studies/unknown/debrief?player=bob").status() == 404
    expect ann.get("{study}/debrief?name=bob").body == ann.get("{study}/debrief").body

    share(cy, study)
    expect bob.delete("{study}/sharing").status() == 204
    expect ann.get(bobs).status() == 404
    expect ann.get("{study}/debrief?player=cy").body == cy.get("{study}/debrief").body
    expect cy.delete("{study}/players/me").status() == 204
    expect ann.get("{study}/debrief?player=cy").status() == 404
    expect bob.get("{study}/debrief").body == own

    share(bob, study)
    expect ann.delete("{study}/players/me").status() == 204
    expect ann.get(bobs).text_at("error") == "not_convener"
  })
}

test "the convener is shown Bob's work, and not Cy's, when their points differ" with scenarios {
  with_rigged_server(() => {
    (study, convener) = hold_sisters()
    (cy, bob) = (sign_up("cy"), sign_up("bob"))
    add_players(study, [cy, bob])
    for player in [cy, bob] {
      expect search_volume(player, study, 0).status() == 200
      draw_two_johns(player, study)
    }

    expect merge(cy, study, "john-1", "john-2").status() == 204
    share(bob, study)
    close_study(convener, study)

    expect [bob, cy].map(player => player.get("{study}/debrief").int_at("points")) == [9, 12]
    expect convener.get("{study}/debrief?player=bob").body == bob.get("{study}/debrief").body
    expect convener.get("{study}/class").json_at("players")
      == `[{"player":"bob","points":9,"within_reach":12}]`
    expect convener.get("{study}/debrief?player=cy").status() == 404
  })
}

// The class has just this player, and the first ten of the people in their own debrief.
fn expect_class_of_one(taught: Reply, name: Str, own: Reply) {
  row = json.object()
    .put("player", name)
    .put("points", own.int_at("points"))
    .put("within_reach", own.int_at("within_reach"))
  expect taught.json_at("players") == "[{row.finish()}]"
  expect own.int_at("people.size") > 10 and taught.int_at("hardest.size") == 10
  for at in 0..10 {
    for field in ["person", "name", "born", "cost"] {
      expect taught.json_at("hardest.{at}.{field}") == own.json_at("people.{at}.{field}")
    }
  }
}

test "the convener's class has just those who are sharing now" with scenarios {
  with_server(() => {
    (study, ann, bob, cy) = set_up_class()
    path = "{study}/class"
    share(bob, study)
    expect ann.get(path).text_at("error") == "still_open"
    expect cy.get(path).text_at("error") == "not_convener"

    close_study(ann, study)
    restart()
    expect_class_of_one(ann.get(path), "bob", bob.get("{study}/debrief"))
    for other in [bob, cy, sign_up("di")] {
      expect other.get(path).text_at("error") == "not_convener"
    }

    share(cy, study)
    expect bob.delete("{study}/sharing").status() == 204
    expect_class_of_one(ann.get(path), "cy", cy.get("{study}/debrief"))

    expect cy.delete("{study}/players/me").status() == 204
    expect ann.get(path).body == `{"players":[],"hardest":[]}`
    expect ann.delete("{study}/players/me").status() == 204
    expect ann.get(path).text_at("error") == "not_convener"
  })
}

test "a class is in the standings' order, and not that in which they shared" with scenarios {
  with_server(() => {
    (study, ann, bob, cy) = set_up_class()
    (zoe, di) = (sign_up("zoe"), sign_up("di"))
    add_players(study, [di, zoe])
    for player in [zoe, cy, di, ann, bob] { share(player, study) }
    close_study(ann, study)

    (taught, standings) = (ann.get("{study}/class"), ann.get("{study}/standings"))
    for at in 0..5 {
      expect taught.text_at("players.{at}.player") == standings.text_at("standings.{at}.player")
    }
  })
}

test "a player who shares and leaves at once is left out of the class" with scenarios {
  with_server(() => {
    (ann, bo) = (sign_up("ann"), sign_up("bo"))
    study = open_study(ann)
    add_players(study, [bo])
    close_study(ann, study)
    (shared, left, taught) = simulate(only: [], () => {
      tasks.all(
        () => bo.put("{study}/sharing", "").status(),
        () => bo.delete("{study}/players/me").status(),
        () => ann.get("{study}/class").status(),
      )
    })

    expect shared is 204 | 403 and left == 204 and taught == 200
    expect ann.get("{study}/class").json_at("players") == "[]"
  })
}

test "deleting an account ends its sharing" with scenarios {
  with_server(() => {
    (study, ann, bob, _) = set_up_class()
    share(bob, study)
    close_study(ann, study)
    expect bob.delete("/me").status() == 204
    wait(1s)  // They're taken out of their studies in the background.
    expect ann.get("{study}/debrief?player=bob").status() == 404
  })
}
