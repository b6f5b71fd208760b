// These tests break each rule in `State.rules` on purpose. The routes never do, so nothing else
// would notice if a rule were weakened or removed.
import server/members
import ./notebook { Search }
import ./search { Query }
import ./records

fn study_by(convener: Str) -> Study {
  Study { title: "Autumn", convener, searches_per_day: 5, closes_at: Moment.epoch() + 24h }
}

fn generated(seed: u64) -> (Frozen<Archive>, Frozen<AnswerKey>) {
  (invented, key) = archive.generate(seed)
  (Frozen.of(invented), Frozen.of(key))
}

fn desk_for(owner: Str) -> Private<Desk> { Private(owner, Desk { notebook: Notebook(5) }) }

// Returns the first rule that `user_id` would break by making this edit to `before`.
fn broken_rule(before: State, user_id: Str, make_edit: fn(edit State)) -> Text? {
  var after = copy before, tx = saved_state.fake_tx(user_id, Moment.epoch())
  make_edit(edit after)
  saved_state.run_rules(before, after, edit tx)
  tx.broken_rule.map(rule => "{rule}")
}

fn is_allowed(before: State, user_id: Str, make_edit: fn(edit State)) -> Bool {
  broken_rule(before, user_id, make_edit) is none
}

test "a study's convener is the member who opened it" {
  expect is_allowed(State {}, "ann", state => state.studies.insert("s", study_by("ann")))
  expect not is_allowed(State {}, "bo", state => state.studies.insert("s", study_by("ann")))
}

test "a new title is legible, but a saved study keeps the one that it has" {
  (rule, blank) =
    ("a new title is legible", Study { ..study_by("ann"), title: each("   ", "a\nb") })
  expect broken_rule(State {}, "ann", state => state.studies.insert("s", blank)) == rule
  expect edit_study("ann", study => study.title = blank.title) == rule

  var before = State {}
  before.studies.insert("s", blank)
  expect is_allowed(before, "ann", state => state.studies.put("s", Study {
    ..blank,
    is_closed: true,
  }))
}

test "an archive and its answers are never rewritten" {
  (first, first_key) = generated(1)
  (second, second_key) = generated(2)
  var before = State {}
  before.archives.insert("s", first)
  before.answer_keys.insert("s", Private("s", first_key))
  expect is_allowed(before, "ann", state => state.archives.insert("t", second))
  expect not is_allowed(before, "ann", state => state.archives.put("s", second))
  expect not is_allowed(
    before,
    "ann",
    state => state.answer_keys.put("s", Private("s", second_key)),
  )
}

fn add_study(edit state: State, id: Str, players: [Text]) {
  state.studies.put(id, Study { ..study_by("ann"), players: Map.of(players, it => (it, it)) })
}

test "a study has at most 100 players" {
  members = List.filled_by(101, i => "m{i}")
  expect is_allowed(State {}, "ann", state => add_study(edit state, "s", members[..100]))
  expect not is_allowed(State {}, "ann", state => add_study(edit state, "s", members))
}

test "a member is in at most 50 studies" {
  var before = State {}
  for i in 0..49 { add_study(edit before, "{i}", ["ann"]) }
  expect is_allowed(before, "ann", state => add_study(edit state, "49", ["ann"]))
  expect not is_allowed(
    before,
    "ann",
    state => for id in ["49", "50"] { add_study(edit state, id, ["ann"]) },
  )
}

test "a removed member's rows are deleted, and nobody else's are" {
  var state = State {}, tx = saved_state.fake_tx("ann", Moment.epoch())
  (invented, key) = generated(1)
  add_study(edit state, "alone", ["ann"])
  add_study(edit state, "shared", ["ann", "bo"])
  for id in ["alone", "shared"] {
    state.archives.insert(id, invented)
    state.answer_keys.insert(id, Private(id, key))
    state.desks.insert((id, "ann"), desk_for("ann"))
  }

  state.desks.insert(("shared", "bo"), desk_for("bo"))
  for desk_key in state.desks.all().keys() { state.sharers.put(desk_key, ()) }

  state.remove_member(edit tx, "ann")
  expect state.studies.all().values().map(study => study.players.keys()) == [["bo"]]
  expect state.archives.all().keys() == ["shared"] and state.answer_keys.all().keys() == ["shared"]
  expect state.desks.all().keys() == [("shared", "bo")]
  expect state.sharers.all().keys() == [("shared", "bo")]
}

test "a player can change only their own desk" {
  var before = State {}
  add_study(edit before, "s", ["ann", "bo"])
  before.desks.insert(("s", "ann"), desk_for("ann"))
  expect is_allowed(before, "bo", state => state.desks.insert(("s", "bo"), desk_for("bo")))
  expect not is_allowed(before, "bo", state => state.desks.insert(("s", "bo"), desk_for("ann")))
  expect not is_allowed(before, "bo", state => state.desks.remove(("s", "ann")))
}

test "no desk changes after the close, though one may be deleted" {
  var before = State {}
  before.studies.insert("s", Study { ..study_by("ann"), closes_at: Moment.epoch() })
  before.desks.insert(("s", "ann"), desk_for("ann"))
  changed = Private("ann", Desk { notebook: Notebook(6) })
  expect broken_rule(before, "ann", state => state.desks.put(("s", "ann"), changed))
    == "no desk changes after the close"
  expect is_allowed(before, "ann", state => state.desks.remove(("s", "ann")))
}

test "a closed study never reopens" {
  var before = State {}
  before.studies.insert("s", Study { ..study_by("ann"), is_closed: true })
  expect not is_allowed(before, "ann", state => state.studies.put("s", study_by("ann")))
  expect not is_allowed(before, "ann", state => state.desks.insert(("s", "ann"), desk_for("ann")))
  expect is_allowed(before, "ann", state => state.studies.remove("s"))
}

// The rule that's broken by this edit to an open study of Ann's.
fn edit_study(user_id: Str, make_edit: fn(edit Study)) -> Text? {
  var before = State {}
  add_study(edit before, "s", ["ann", "bo"])
  broken_rule(before, user_id, state => { _ = state.studies.update("s", make_edit) })
}

test "a study keeps its convener and allowance, and is never put off" {
  rule = "a study keeps its convener and allowance, and is never put off"
  expect edit_study("ann", study => study.title = "Winter") is none
  expect edit_study("ann", study => study.closes_at += 1ms) == rule
  expect edit_study("ann", study => study.searches_per_day = each(4, 6)) == rule
  expect edit_study("bo", study => study.convener = "bo") == rule
}

test "only its convener ends a study early, and anyone may at its deadline" {
  rule = "only its convener ends a study early"
  expect edit_study("ann", study => study.close(Moment.epoch())) is none
  for other in ["bo", ""] {
    expect edit_study(other, study => study.is_closed = true) == rule
    expect edit_study(other, study => study.closes_at -= 1ms) == rule
  }

  var due = State {}
  due.studies.insert("s", Study { ..study_by("ann"), closes_at: Moment.epoch() })
  expect is_allowed(due, "", state => {
    _ = state.studies.update("s", it => it.close(Moment.epoch()))
  })
}

test "nobody takes another player out of a study, or deletes it from under them" {
  rule = "nobody takes another player out of a study"
  expect edit_study("bo", study => study.players.retain((id, _) => id != "bo")) is none
  expect edit_study("ann", study => study.players.retain((id, _) => id != "bo")) == rule

  var before = State {}
  add_study(edit before, "alone", ["ann"])
  add_study(edit before, "shared", ["ann", "bo"])
  expect is_allowed(before, "ann", state => state.studies.remove("alone"))
  expect broken_rule(before, "bo", state => state.studies.remove("alone")) == rule
  expect broken_rule(before, each("ann", "bo"), state => state.studies.remove("shared")) == rule
}

test "an archive and its answers last as long as their study" {
  rule = "an archive and its answers last as long as their study"
  (invented, key) = generated(1)
  var before = State {}
  add_study(edit before, "s", ["ann"])
  before.archives.insert("s", invented)
  before.answer_keys.insert("s", Private("s", key))
  expect broken_rule(before, "ann", state => state.archives.remove("s")) == rule
  expect broken_rule(before, "ann", state => state.answer_keys.remove("s")) == rule
  expect is_allowed(before, "ann", state => state.withdraw("s", "ann"))
}

test "a member's desk stays until the close" {
  var tx = saved_state.fake_tx("", Moment.epoch())
  ann = members.add_account(edit tx, "ann", members.no_password(), database).id
  saved_state.act_as(edit tx, ann)

  is_closed = each(false, true)
  var before = State {}
  before.studies.insert("s", Study { ..study_by(ann), is_closed })
  before.desks.insert(("s", ann), desk_for(ann))
  var after = copy before
  after.desks.remove(("s", ann))
  saved_state.run_rules(before, after, edit tx)
  expect (tx.broken_rule is none) == is_closed
}

// The rule that's broken if Ann's desk goes from `was` to `now`, in an open study.
fn edit_desk(shelves: Frozen<Archive>, was: Desk?, now: Desk) -> Text? {
  var before = State {}
  add_study(edit before, "s", ["ann"])
  before.archives.insert("s", shelves)
  if was is some(desk) { before.desks.insert(("s", "ann"), Private("ann", desk)) }
  broken_rule(before, "ann", state => state.desks.put(("s", "ann"), Private("ann", now)))
}

// A search that finds the record with this id.
fn search_for(shelves: Archive, id: Int) -> Search {
  records.Record { register, parish, year, .. } = shelves.records[id]
  query = Query { register, from: year, to: year, parish, forename: none }
  Search { query, day: 0, found: query.find(shelves) }
}

fn desk_with(searches: [Search]) -> Desk {
  var desk = Desk { notebook: Notebook(5) }
  for search in searches { expect desk.notebook.add(search) }
  desk
}

test "every search counts against the study's allowance" {
  rule = "every search counts against the study's allowance"
  (shelves, _) = generated(1)
  (first, second) = (search_for(shelves, 0), search_for(shelves, 1))
  expect edit_desk(shelves, none, desk_with([])) is none
  expect edit_desk(shelves, desk_with([first]), desk_with([first, second])) is none

  larger = Desk { notebook: Notebook(6) }
  expect edit_desk(shelves, none, larger) == rule
  expect edit_desk(shelves, desk_with([]), larger) == rule

  expect edit_desk(shelves, desk_with([first]), desk_with([])) == rule
  expect edit_desk(shelves, desk_with([first]), desk_with([second])) == rule

  misdated = Search { ..first, day: each(-1, 1) }
  expect edit_desk(shelves, desk_with([]), desk_with([misdated])) == rule
  expect edit_desk(shelves, desk_with([first]), desk_with([misdated])) == rule
}

test "a search finds just what it asked for" {
  (shelves, _) = generated(1)
  honest = search_for(shelves, 0)
  for found in [honest.found + [1], []] {
    expect edit_desk(shelves, none, desk_with([Search { ..honest, found }]))
      == "a search finds just what it asked for"
  }
}

test "a tree takes only entries that its player holds" {
  (shelves, _) = generated(1)
  was = desk_with([search_for(shelves, 0)])
  (held, unordered) = (shelves.records[0].entries[0].id, shelves.records[1].entries[0].id)
  var now = copy was
  now.tree.put_person("john", [held])
  expect edit_desk(shelves, was, now) is none

  now.tree.put_person("john", [held, each(unordered, -1)])
  expect edit_desk(shelves, was, now) == "a tree takes only entries that its player holds"
  expect edit_desk(shelves, none, now) == "a tree takes only entries that its player holds"
}

// Ann convenes, and only Bo shares.
fn with_bo_sharing() -> State {
  var state = State {}
  add_study(edit state, "s", ["ann", "bo", "cy"])
  state.sharers.put(("s", "bo"), ())
  state
}

test "only a player starts or ends their own sharing" {
  (rule, before) = ("only a player starts or ends their own sharing", with_bo_sharing())
  expect is_allowed(before, "cy", state => state.sharers.put(("s", "cy"), ()))
  expect is_allowed(before, "bo", state => state.sharers.remove(("s", "bo")))
  for other in ["ann", ""] {
    expect broken_rule(before, other, state => state.sharers.put(("s", "cy"), ())) == rule
    expect broken_rule(before, other, state => state.sharers.remove(("s", "bo"))) == rule
  }
}

test "nobody shares in a study that they aren't in" {
  (rule, before) = ("nobody shares in a study that they aren't in", with_bo_sharing())
  expect broken_rule(before, "di", state => state.sharers.put((each("s", "t"), "di"), ())) == rule
  expect broken_rule(before, "bo", state => add_study(edit state, "s", ["ann", "cy"])) == rule
  expect is_allowed(before, "bo", state => state.withdraw("s", "bo"))
}
