// These tests break each rule in `State.rules` on purpose. The routes never do, so nothing else
// would notice if a rule were weakened or removed.

fn study_by(convener: Str) -> Study {
  Study { title: "Autumn", convener, searches_per_day: 5, closes_at: Moment.epoch() + 24h }
}

// Returns whether the rules let `user_id` make this edit to `before`.
fn is_allowed(before: State, user_id: Str, make_edit: fn(edit State)) -> Bool {
  var after = copy before, tx = saved_state.fake_tx(user_id, Moment.epoch())
  make_edit(edit after)
  saved_state.run_rules(before, after, edit tx)
  tx.broken_rule is none
}

test "a study's convener is the member who opened it" {
  expect is_allowed(State {}, "ann", state => state.studies.insert("s", study_by("ann")))
  expect not is_allowed(State {}, "bo", state => state.studies.insert("s", study_by("ann")))
}

test "an archive and its answers are never rewritten" {
  (first, first_key) = archive.generate(1)
  (second, second_key) = archive.generate(2)
  var before = State {}
  before.archives.insert("s", first)
  before.answer_keys.insert("s", Private("s", first_key))
  expect is_allowed(before, "ann", state => state.archives.insert("t", second))
  expect not is_allowed(before, "ann", state => state.archives.put("s", second))
  expect not is_allowed(
    before,
    "ann",
    state => state.answer_keys.put("s", Private("s", second_key)),
  )
}
