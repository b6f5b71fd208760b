// These tests break each rule in `State.rules` on purpose. The routes never do, so nothing else
// would notice if a rule were weakened or removed.

fn study_by(convener: Str) -> Study {
  Study { title: "Autumn", convener, searches_per_day: 5, closes_at: Moment.epoch() + 24h }
}

fn generated(seed: u64) -> (Frozen<Archive>, Frozen<AnswerKey>) {
  (invented, key) = archive.generate(seed)
  (Frozen.of(invented), Frozen.of(key))
}

fn desk_for(owner: Str) -> Private<Desk> { Private(owner, Desk { notebook: Notebook(5) }) }

// Returns whether the rules let `user_id` make this edit to `before`.
fn is_allowed(before: State, user_id: Str, make_edit: fn(edit State)) -> Bool {
  var after = copy before, tx = saved_state.fake_tx(user_id, Moment.epoch())
  make_edit(edit after)
  saved_state.run_rules(before, after, edit tx)
  tx.broken_rule is none
}

test "a study's convener is the member who opened it" {
  expect is_allowed(State {}, "ann", state => state.studies.insert("s", study_by("ann")))
  expect not is_allowed(State {}, "bo", state => state.studies.insert("s", study_by("ann")))
}

test "an archive and its answers are never rewritten" {
  (first, first_key) = generated(1)
  (second, second_key) = generated(2)
  var before = State {}
  before.archives.insert("s", first)
  before.answer_keys.insert("s", Private("s", first_key))
  expect is_allowed(before, "ann", state => state.archives.insert("t", second))
  expect not is_allowed(before, "ann", state => state.archives.put("s", second))
  expect not is_allowed(
    before,
    "ann",
    state => state.answer_keys.put("s", Private("s", second_key)),
  )
}

fn add_study(edit state: State, id: Str, players: [Text]) {
  state.studies.put(id, Study { ..study_by("ann"), players: Map.of(players, it => (it, it)) })
}

test "a study has at most 100 players" {
  members = List.filled_by(101, i => "m{i}")
  expect is_allowed(State {}, "ann", state => add_study(edit state, "s", members[..100]))
  expect not is_allowed(State {}, "ann", state => add_study(edit state, "s", members))
}

test "a member is in at most 50 studies" {
  var before = State {}
  for i in 0..49 { add_study(edit before, "{i}", ["ann"]) }
  expect is_allowed(before, "ann", state => add_study(edit state, "49", ["ann"]))
  expect not is_allowed(
    before,
    "ann",
    state => for id in ["49", "50"] { add_study(edit state, id, ["ann"]) },
  )
}

test "a removed member's rows are deleted, and nobody else's are" {
  var state = State {}, tx = saved_state.fake_tx("ann", Moment.epoch())
  (invented, key) = generated(1)
  add_study(edit state, "alone", ["ann"])
  add_study(edit state, "shared", ["ann", "bo"])
  for id in ["alone", "shared"] {
    state.archives.insert(id, invented)
    state.answer_keys.insert(id, Private(id, key))
    state.desks.insert((id, "ann"), desk_for("ann"))
  }

  state.desks.insert(("shared", "bo"), desk_for("bo"))

  state.remove_member(edit tx, "ann")
  expect state.studies.all().values().map(study => study.players.keys()) == [["bo"]]
  expect state.archives.all().keys() == ["shared"] and state.answer_keys.all().keys() == ["shared"]
  expect state.desks.all().keys() == [("shared", "bo")]
}

test "a player can change only their own desk" {
  var before = State {}
  add_study(edit before, "s", ["ann", "bo"])
  before.desks.insert(("s", "ann"), desk_for("ann"))
  expect is_allowed(before, "bo", state => state.desks.insert(("s", "bo"), desk_for("bo")))
  expect not is_allowed(before, "bo", state => state.desks.insert(("s", "bo"), desk_for("ann")))
  expect not is_allowed(before, "bo", state => state.desks.remove(("s", "ann")))
}

test "no desk changes after the close, though one may be deleted" {
  var before = State {}
  before.studies.insert("s", Study { ..study_by("ann"), closes_at: Moment.epoch() })
  before.desks.insert(("s", "ann"), desk_for("ann"))
  changed = Private("ann", Desk { notebook: Notebook(6) })
  expect not is_allowed(before, "ann", state => state.desks.put(("s", "ann"), changed))
  expect is_allowed(before, "ann", state => state.desks.remove(("s", "ann")))
}

test "a closed study never reopens" {
  var before = State {}
  before.studies.insert("s", Study { ..study_by("ann"), is_closed: true })
  expect not is_allowed(before, "ann", state => state.studies.put("s", study_by("ann")))
  expect not is_allowed(before, "ann", state => state.desks.insert(("s", "ann"), desk_for("ann")))
  expect is_allowed(before, "ann", state => state.studies.remove("s"))
}
