// Who may do what. Handlers look inside private rows only through these functions, and don't test
// the caller themselves.
import error
import server/http
import server/private_rows { Private, Reader }
import server/saved_state { Tx }
import ./archive { AnswerKey, Archive }
import ./class { Class, Outline, class_of, outline_of }
import ./debrief { Debrief, debrief_of }
import ./desk { Desk }
import ./scoring
import ./state { State }
import ./study { Study }

// Who is asking. The field is private, so that handlers can't read a row themselves.
pub check Viewer { reader: Reader }

pub spec fn Viewer.id(self) -> Text { @reader.owner }

pub fn viewer_for(caller: http.SignedIn<Text>) -> Viewer {
  claim result.reader.owner == caller.id

  Viewer { reader: private_rows.read_as(caller.id) }
}

// Who a change is for, which a handler can't set.
pub fn writer_for(tx: Tx) -> Viewer {
  claim result.reader.owner == tx.user_id

  Viewer { reader: private_rows.read_as(tx.user_id) }
}

// The viewer's own desk in a study.
pub fn desk_of(state: State, viewer: Viewer, study_id: Str) -> Desk {
  if not state.studies.has(study_id) { fail error.not_found() }
  stored = state.desks.get((study_id, viewer.reader.owner)) else fail not_joined()
  stored.read(viewer.reader) else panic("a desk is stored under its owner's id")
}

// Anyone may see the answers once the close is saved, and nobody may before.
pub fn answer_key(state: State, study_id: Str) -> Frozen<AnswerKey> {
  claim if succeeds {
    state.studies.row(study_id) is some(study) and study.is_closed
  }

  if not error.found(state.studies.get(study_id)).is_closed { fail still_open() }
  stored = state.answer_keys.get(study_id) else panic("every study has answers")
  stored.read(private_rows.read_as(study_id)) else panic("a study owns its answers")
}

// The same goes for the records that a player hasn't ordered.
pub fn whole_archive(state: State, study_id: Str) -> Frozen<Archive> {
  claim if succeeds {
    state.studies.row(study_id) is some(study) and study.is_closed
  }

  if not error.found(state.studies.get(study_id)).is_closed { fail still_open() }
  state.archive_of(study_id)
}

// Each player's name and points. That's all that anyone else learns of their desk, unless they
// share their debrief.
pub fn final_points(state: State, study_id: Str) -> List<(Text, Int)> {
  claim if succeeds {
    state.studies.row(study_id) is some(study) and study.is_closed
  }

  (key, archive) = (answer_key(state, study_id), whole_archive(state, study_id))
  error.found(state.studies.get(study_id)).players.map((player, name) => {
    desk = desk_of(state, Viewer { reader: private_rows.read_as(player) }, study_id)
    (copy name, scoring.score(desk.tree, archive, key).points())
  })
}

// The debrief of the player with this name, for the convener with whom they share it.
pub fn shared_debrief(state: State, viewer: Viewer, study_id: Str, name: Str) -> Debrief {
  claim if succeeds { may_teach(state, viewer, study_id) }
  claim if succeeds {
    state.studies.row(study_id) is some(study) and any player, its_name in study.players {
      its_name == name
        and work_shared_by(state, study_id, player) is some(desk)
        and identical(
          result,
          debrief_of(desk, whole_archive(state, study_id), answer_key(state, study_id)),
        )
    }
  }

  study = taught_study(state, viewer, study_id)
  for player, its_name in study.players {
    if its_name != name { continue }
    desk = shared_desk(state, viewer, study_id, player) else continue
    return debrief_of(desk, whole_archive(state, study_id), answer_key(state, study_id))
  }

  fail error.not_found()
}

// Those who share their debriefs with the convener, taken together.
pub fn shared_class(state: State, viewer: Viewer, study_id: Str) -> Class {
  claim if succeeds {
    outlines = shared_outlines(state, viewer, study_id)
    identical(result, class_of(outlines, answer_key(state, study_id).family))
  }

  class_of(shared_outlines(state, viewer, study_id), answer_key(state, study_id).family)
}

fn shared_outlines(state: State, viewer: Viewer, study_id: Str) -> List<Outline> {
  claim if succeeds { may_teach(state, viewer, study_id) }

  // Each is made from the desk of a player who shares, and has that player's name.
  claim if succeeds {
    (answers, shelves) = (answer_key(state, study_id), whole_archive(state, study_id))
    state.studies.row(study_id) is some(taught) and every outline in result {
      any player, name in taught.players {
        work_shared_by(state, study_id, player) is some(desk)
          and identical(outline, outline_of(name, desk, shelves, answers))
      }
    }
  }

  study = taught_study(state, viewer, study_id)
  (key, archive) = (answer_key(state, study_id), whole_archive(state, study_id))
  study.players.filter_map((player, name) => {
    outline_of(name, try shared_desk(state, viewer, study_id, player), archive, key)
  })
}

// Returns none if the player isn't sharing. It's private, since a desk tells more than its debrief.
fn shared_desk(state: State, viewer: Viewer, study_id: Str, player: Str) -> Desk? {
  claim if succeeds { may_teach(state, viewer, study_id) }
  claim if succeeds {
    (result is none) == (state.sharers.row((study_id, player)) is none)
  }

  claim if succeeds { identical(result, work_shared_by(state, study_id, player)) }

  _ = taught_study(state, viewer, study_id)
  if not state.sharers.has((study_id, player)) { return none }
  desk_of(state, Viewer { reader: private_rows.read_as(player) }, study_id)
}

// The desk that's stored for this player, if they share it.
spec fn work_shared_by(state: State, study_id: Str, player: Str) -> Desk? {
  if state.sharers.row((study_id, player)) is none { return none }
  state.desks.row((study_id, player))?.read(private_rows.read_as(player))
}

spec fn may_teach(state: State, viewer: Viewer, study_id: Str) -> Bool {
  state.studies.row(study_id) is some(study)
    and study.is_closed
    and study.convener == viewer.id()
    and study.players.has(viewer.id())
}

fn taught_study(state: State, viewer: Viewer, study_id: Str) -> Study {
  claim succeeds == may_teach(state, viewer, study_id)

  study = error.found(state.studies.get(study_id))
  if study.convener != viewer.reader.owner or not study.players.has(study.convener) {
    fail error.forbidden("Only its convener can see a study's class.", code: "not_convener")
  }

  if not study.is_closed { fail still_open() }
  study
}

pub fn permit_play(state: State, tx: Tx, study_id: Str) {
  if not error.found(state.studies.get(study_id)).is_open(tx.now) {
    fail error.conflict("This study has closed.", code: "closed")
  }
}

pub fn permit_early_close(state: State, tx: Tx, study_id: Str) {
  if error.found(state.studies.get(study_id)).convener != tx.user_id {
    fail error.forbidden("Only its convener can close a study.", code: "not_convener")
  }
}

// While a study is open, a player could leave and join again to get more searches.
pub fn permit_leaving(state: State, tx: Tx, study_id: Str) {
  if not joined_study(state, tx.user_id, study_id).is_closed { fail still_open() }
}

pub fn is_sharing(state: State, viewer: Viewer, study_id: Str) -> Bool {
  _ = joined_study(state, viewer.reader.owner, study_id)
  state.sharers.has((study_id, viewer.reader.owner))
}

// Shares the writer's debrief with the study's convener, or takes it back.
pub fn set_sharing(edit state: State, tx: Tx, study_id: Str, is_shared: Bool) {
  _ = joined_study(state, tx.user_id, study_id)
  if is_shared {
    state.sharers.put((study_id, tx.user_id), ())
  } else {
    state.sharers.remove((study_id, tx.user_id))
  }
}

fn joined_study(state: State, member: Str, study_id: Str) -> Study {
  study = error.found(state.studies.get(study_id))
  if not study.players.has(member) { fail not_joined() }
  study
}

fn not_joined() -> error.Error {
  error.forbidden("You aren't in this study.", code: "not_joined")
}

fn still_open() -> error.Error {
  error.conflict("This study is still open.", code: "still_open")
}

// Changes the writer's own desk, as long as the study is open.
pub fn edit_desk<T>(
  edit state: State,
  tx: Tx,
  study_id: Str,
  change: fn(edit Desk) -> T fails error.Error,
) -> T {
  var desk = desk_of(state, writer_for(tx), study_id)
  permit_play(state, tx, study_id)
  outcome = change(edit desk)
  state.desks.put((study_id, tx.user_id), Private(tx.user_id, desk))
  outcome
}
