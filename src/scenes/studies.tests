// Opening, finding, joining, closing and leaving studies.
import server/scenarios { Reply, anonymous, day, kill, move_clock, start, wait }
import ../main { with_server }
import ./steps {
  add_players, close_study, generous, join, open_study, put_person, restart, sign_up, titled,
}

test "a study is opened once for each idempotency key, and survives a crash" with scenarios {
  with_server(() => {
    ann = sign_up("ann").with_header("idempotency-key", "k")
    opened = ann.post("/studies", `{"title":"Autumn"}`)
    expect opened.status() == 201 and opened.int_at("searches_per_day") == 5
    expect opened.text_at("closes_at").starts_with("2027-03-15T09:00")

    restart()
    expect ann.post("/studies", `{"title":"Autumn"}`).text_at("id") == opened.text_at("id")
  })
}

test "a study's terms have to be in range" with scenarios {
  with_server(() => {
    ann = sign_up("ann")
    for terms in [`"days":0`, `"days":91`, `"searches_per_day":0`, `"searches_per_day":21`] {
      expect ann.post("/studies", `{"title":"Autumn",` + terms + "}").status() == 400
    }

    expect anonymous().post("/studies", `{"title":"Autumn"}`).status() == 401
  })
}

test "a title can't be blank or have a line break, and is kept as it was sent" with scenarios {
  with_server(() => {
    ann = sign_up("ann")
    for title in ["", "   ", "a\nb"] {
      refused = ann.post("/studies", titled(title))
      expect refused.status() == 400
      expect refused.text_at("error") == "bad_request" and refused.text_at("field") == "title"
    }

    expect ann.get("/studies").int_at("studies.size") == 0
    expect ann.get(open_study(ann, `{"title":" Winter class "}`)).text_at("title")
      == " Winter class "
  })
}

test "a title has at most 80 characters" with scenarios {
  with_server(() => {
    ann = sign_up("ann")
    expect ann.post("/studies", titled("é".repeat(80))).status() == 201
    expect ann.post("/studies", titled("é".repeat(81))).status() == 400
  })
}

test "opening a study tells its convener no more than anyone can read" with scenarios {
  with_server(() => {
    opened = sign_up("ann").post("/studies", generous)
    expect opened.body == sign_up("bo").get("/studies/{opened.text_at("id")}").body
  })
}

test "each study has an archive of its own, which outlasts a restart" with scenarios {
  with_server(() => {
    ann = sign_up("ann")
    (first, second) = (open_study(ann), open_study(ann))
    catalog = ann.get("{first}/catalog")
    expect catalog.int_at("volumes.size") == 150 and catalog.contains(`"survives":false`)
    expect catalog.body != ann.get("{second}/catalog").body
    expect ann.get("/studies/unknown/catalog").status() == 404

    restart()
    expect ann.get("{first}/catalog").body == catalog.body
  })
}

fn titles_on(page: Reply) -> List<Text> {
  List.filled_by(page.int_at("studies.size"), at => page.text_at("studies.{at}.title"))
}

test "studies are listed newest first, 50 to a page" with scenarios {
  with_server(() => {
    (ann, bob) = (sign_up("ann"), sign_up("bob"))
    expect ann.get("/studies").body == `{"studies":[],"next":null}`
    for number in 1..=50 { _ = open_study(ann, titled("{number}")) }
    full = ann.get("/studies")
    expect full.int_at("studies.size") == 50 and full.json_at("next") == "null"

    _ = open_study(bob, titled("51"))
    first = ann.get("/studies")
    expect titles_on(first) == List.filled_by(50, at => "{51 - at}")
    second = ann.get("/studies?from={first.text_at("next")}")
    expect titles_on(second) == ["1"] and second.json_at("next") == "null"
  })
}

test "members find a study, and join it until it closes" with scenarios {
  with_server(() => {
    (ann, bo, cy) = (sign_up("ann"), sign_up("bo"), sign_up("cy"))
    _ = open_study(ann, `{"title":"Summer"}`)
    study = open_study(ann, `{"title":"Autumn","days":1}`)
    expect bo.get("/studies").text_at("studies.0.title") == "Autumn"
    for _ in 0..2 { expect join(bo, study).json_at("players") == `["ann","bo"]` }

    wait(day)
    expect join(cy, study).text_at("error") == "closed"
    expect cy.get(study).json_at("players") == `["ann","bo"]`
  })
}

fn expect_too_many_studies(refused: Reply) {
  expect refused.status() == 409 and refused.text_at("message") == "You are in too many studies."
}

test "a member of 50 studies has to leave one before they open or join another" with scenarios {
  with_server(() => {
    (ann, bob) = (sign_up("ann"), sign_up("bob"))
    (anns, bobs) = (List.filled_by(50, _ => open_study(ann)), open_study(bob))
    expect_too_many_studies(ann.post("/studies", titled("One more")))
    expect_too_many_studies(join(ann, bobs))

    close_study(ann, anns[0])
    expect_too_many_studies(ann.post("/studies", titled("One more")))
    expect_too_many_studies(join(ann, bobs))

    expect ann.delete("{anns[0]}/players/me").status() == 204
    add_players(bobs, [ann])
  })
}

test "a study closes on time, even across a restart, and stays closed if the clock goes back"
    with scenarios {
  with_server(() => {
    ann = sign_up("ann")
    study = open_study(ann, `{"title":"Autumn","days":1}`)
    wait(day - 1m)
    expect put_person(ann, study, "john", []).status() == 204
    expect ann.get(study).json_at("is_closed") == "false"

    kill()
    wait(2m)
    start([])
    wait(1m)
    expect ann.get(study).json_at("is_closed") == "true"

    move_clock(-2h)
    expect put_person(ann, study, "mary", []).text_at("error") == "closed"
    expect ann.delete("{study}/people/john").text_at("error") == "closed"
  })
}

test "only the convener can close a study early, and players can leave only after the close"
    with scenarios {
  with_server(() => {
    (ann, bo) = (sign_up("ann"), sign_up("bo"))
    study = open_study(ann)
    add_players(study, [bo])
    expect bo.post("{study}/close", "").text_at("error") == "not_convener"
    expect bo.delete("{study}/players/me").text_at("error") == "still_open"

    closed_at = ann.post("{study}/close", "").text_at("closes_at")
    wait(1h)
    expect closed_at.starts_with("2027-03-01")
    expect ann.post("{study}/close", "").text_at("closes_at") == closed_at
    expect put_person(bo, study, "john", []).text_at("error") == "closed"

    expect bo.delete("{study}/players/me").status() == 204
    expect bo.get("{study}/tree").text_at("error") == "not_joined"
    expect ann.delete("{study}/players/me").status() == 204
    expect ann.get(study).status() == 404
  })
}

test "a study outlasts its convener, and goes with its last player" with scenarios {
  with_server(() => {
    (ann, bo, cy) = (sign_up("ann"), sign_up("bo"), sign_up("cy"))
    study = open_study(ann)
    add_players(study, [bo])
    expect ann.delete("/me").status() == 204
    wait(1m)  // A member's rows are deleted in the background.
    expect cy.get(study).json_at("players") == `["bo"]`
    expect bo.delete("/me").status() == 204
    wait(1m)
    expect cy.get(study).status() == 404
  })
}
