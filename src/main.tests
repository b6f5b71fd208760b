// These tests run the real server on a simulated network, disk and clock.
import server/access_test { Customer }
import server/request_search
import server/scenarios { TestClient, anonymous, as_user, day, kill, start, wait }

fn with_server(scenario: fn()) { scenarios.run(main, scenario) }

fn sign_up(name: Str) -> TestClient {
  as_user(name).with_login(anonymous().post("/join", "name={name}&password={name}+password", :form))
}

fn log_in(name: Str) -> TestClient {
  as_user(name)
    .with_login(anonymous().post("/login", "name={name}&password={name}+password", :form))
}

// Returns the new study's path.
fn open_study(convener: TestClient, terms: Str = `{"title":"Autumn"}`) -> Text {
  "/studies/{convener.post("/studies", terms).text_at("id")}"
}

test "a study is opened once for each idempotency key, and survives a crash" with scenarios {
  with_server(() => {
    ann = sign_up("ann").with_header("idempotency-key", "k")
    opened = ann.post("/studies", `{"title":"Autumn"}`)
    expect opened.status() == 201 and opened.int_at("searches_per_day") == 5
    expect opened.text_at("closes_at").starts_with("2027-03-15T09:00")

    kill()
    start([])
    expect ann.post("/studies", `{"title":"Autumn"}`).text_at("id") == opened.text_at("id")
  })
}

test "a study's terms have to be in range" with scenarios {
  with_server(() => {
    ann = sign_up("ann")
    for terms in [`"days":0`, `"days":91`, `"searches_per_day":0`, `"searches_per_day":21`] {
      expect ann.post("/studies", `{"title":"Autumn",` + terms + "}").status() == 400
    }

    expect anonymous().post("/studies", `{"title":"Autumn"}`).status() == 401
  })
}

test "each study has an archive of its own, which outlasts a restart" with scenarios {
  with_server(() => {
    ann = sign_up("ann")
    (first, second) = (open_study(ann), open_study(ann))
    catalog = ann.get("{first}/catalog")
    expect catalog.int_at("volumes.size") == 150 and catalog.contains(`"survives":false`)
    expect catalog.body != ann.get("{second}/catalog").body
    expect ann.get("/studies/unknown/catalog").status() == 404

    kill()
    start([])
    expect ann.get("{first}/catalog").body == catalog.body
  })
}

test "members find a study, and join it until it closes" with scenarios {
  with_server(() => {
    (ann, bo, cy) = (sign_up("ann"), sign_up("bo"), sign_up("cy"))
    _ = open_study(ann, `{"title":"Summer"}`)
    study = open_study(ann, `{"title":"Autumn","days":1}`)
    expect bo.get("/studies").text_at("studies.0.title") == "Autumn"
    for _ in 0..2 {
      expect bo.post("{study}/players", "").json_at("players") == `["ann","bo"]`
    }

    wait(day)
    expect cy.post("{study}/players", "").text_at("error") == "closed"
    expect cy.get(study).json_at("players") == `["ann","bo"]`
  })
}

test "a study outlasts its convener, and goes with its last player" with scenarios {
  with_server(() => {
    (ann, bo, cy) = (sign_up("ann"), sign_up("bo"), sign_up("cy"))
    study = open_study(ann)
    expect bo.post("{study}/players", "").status() == 200
    expect ann.delete("/me").status() == 204
    wait(1m)  // A member's rows are deleted in the background.
    expect cy.get(study).json_at("players") == `["bo"]`
    expect bo.delete("/me").status() == 204
    wait(1m)
    expect cy.get(study).status() == 404
  })
}

// Creates one customer, which here is a single member. The next tests find each route by
// themselves. If one of them can't make a request work, send that route one here.
fn set_up_customer(name: Str) -> Customer {
  (owner, spare) = (sign_up(name), log_in(name))
  Customer { people: [owner], leavers: [(spare, spare.new_request("POST", "/logout", ""))] }
}

test "each route keeps members apart" with scenarios {
  set_time_limit(5m)
  access_test.run(with_server, set_up_customer, [
    // Every member may find and join any study.
    :shared("GET /studies"),
    :shared("GET /studies/:id"),
    :shared("GET /studies/:id/catalog"),
    :shared("POST /studies/:id/players"),
  ])
}

// This sends thousands of generated requests, and fails if one breaks a rule in state.stet, causes
// a panic or gets a 500.
test "no sequence of requests breaks a rule" (seed: request_search.Seed) with scenarios {
  request_search.run(with_server, seed, set_up_customer)
}

test "an old session needs the password to delete the account" with scenarios {
  with_server(() => {
    ann = sign_up("ann")
    wait(day)
    expect ann.delete("/me").status() == 403
    expect ann.call("DELETE", "/me", `{"password":"ann password"}`).status() == 204
  })
}
