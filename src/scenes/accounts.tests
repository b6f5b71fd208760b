// Logging in and out, and deleting an account.
import server/scenarios { day, move_clock, wait }
import ../main { with_server }
import ./steps { log_in, restart, sign_up }

test "logging out ends just that session, even across a restart" with scenarios {
  with_server(() => {
    _ = sign_up("bob")
    (first, second) = (log_in("bob"), log_in("bob"))
    expect first.post("/logout", "").status() == 204
    expect [first, second].map(it => it.get("/studies").status()) == [401, 200]

    restart()
    expect [first, second].map(it => it.get("/studies").status()) == [401, 200]
  })
}

test "a token lasts 30 days, however often it's used" with scenarios {
  with_server(() => {
    bob = sign_up("bob")
    for _ in 0..29 {
      move_clock(day)
      expect bob.get("/studies").status() == 200
    }

    move_clock(day - 1m)
    expect bob.get("/studies").status() == 200
    move_clock(2m)
    expect bob.get("/studies").status() == 401
    expect log_in("bob").get("/studies").status() == 200
  })
}

test "a login needs no password to delete the account until it's ten minutes old" with scenarios {
  with_server(() => {
    (ann, bob) = (sign_up("ann"), sign_up("bob"))
    wait(9m)
    expect ann.delete("/me").status() == 204
    wait(2m)
    refused = bob.delete("/me")
    expect refused.status() == 403 and refused.text_at("error") == "bad_password"
  })
}

test "an old session needs the password to delete the account" with scenarios {
  with_server(() => {
    ann = sign_up("ann")
    wait(day)
    expect ann.delete("/me").status() == 403
    expect ann.call("DELETE", "/me", `{"password":"ann password"}`).status() == 204
  })
}
