// Proves that reading_room.stet gives away nothing about the records that a player hasn't ordered,
// or about the real family. Nothing calls this code.
import error
import server/private_rows
import server/saved_state { Tx }
import ./access { Viewer }
import ./label { Label }
import ./reading_room
import ./records { EntryId }
import ./search { Query }
import ./state { State }

// Two servers have the same study, with the same catalog, and this player has the same desk and
// holds the same records on both. Anything else may differ: other records, the real family, other
// desks.
spec fn look_alike(one: State, other: State, study_id: Str, player: Str) -> Bool {
  ones = one.stored_archive(study_id) else return false
  others = other.stored_archive(study_id) else return false
  stored = one.desks.row((study_id, player))
  identical(one.studies.row(study_id), other.studies.row(study_id))
    and identical(stored, other.desks.row((study_id, player)))
    and ones.surname == others.surname
    and ones.volumes == others.volumes
    and if stored?.read(private_rows.read_as(player)) is some(desk) {
      ones.records.filter(record => desk.notebook.has_found(record.id))
        == others.records.filter(record => desk.notebook.has_found(record.id))
    }
}

type Outcome<T> = replied(T) | refused(error.Error)

fn outcome<T>(ask: fn() -> T fails error.Error) -> Outcome<T> {
  :replied(ask() catch refusal { return :refused(refusal) })
}

pub fn catalog_is_the_same(one: State, other: State, player: Str, id: Str) -> ProofOnly<Bool>
    fails nothing {
  proved require look_alike(one, other, id, player)
  claim result

  ones = outcome(() => reading_room.catalog(one, id))
  others = outcome(() => reading_room.catalog(other, id))
  proof_only(identical(ones, others))
}

pub fn records_are_the_same(one: State, other: State, viewer: Viewer, id: Str) -> ProofOnly<Bool>
    fails nothing {
  proved require look_alike(one, other, id, viewer.id())
  claim result

  ones = outcome(() => reading_room.held_records(one, viewer, id))
  others = outcome(() => reading_room.held_records(other, viewer, id))
  proof_only(identical(ones, others))
}

pub fn warnings_are_the_same(one: State, other: State, viewer: Viewer, id: Str) -> ProofOnly<Bool>
    fails nothing {
  proved require look_alike(one, other, id, viewer.id())
  claim result

  ones = outcome(() => reading_room.warnings_for(one, viewer, id))
  others = outcome(() => reading_room.warnings_for(other, viewer, id))
  proof_only(identical(ones, others))
}

// So `not_held` doesn't tell whether the archive has such an entry.
pub fn putting_a_person_is_the_same(
  edit one: State,
  edit other: State,
  tx: Tx,
  id: Str,
  label: Label,
  entries: [EntryId],
) -> ProofOnly<Bool> fails nothing {
  proved require look_alike(one, other, id, tx.user_id)
  claim result

  ones = outcome(() => reading_room.put_person(edit one, tx, id, label, entries))
  others = outcome(() => reading_room.put_person(edit other, tx, id, label, entries))
  proof_only(identical(ones, others) and look_alike(one, other, id, tx.user_id))
}

// So `no_volume` and `no_searches_left` don't tell what a search would have found.
pub fn refusing_a_search_is_the_same(
  edit one: State,
  edit other: State,
  tx: Tx,
  id: Str,
  query: Query,
) -> ProofOnly<Bool> fails nothing {
  proved require look_alike(one, other, id, tx.user_id)
  claim result

  ones = outcome(() => reading_room.order(edit one, tx, id, query))
  others = outcome(() => reading_room.order(edit other, tx, id, query))
  proof_only(
    if ones is :refused(_) or others is :refused(_) {
      identical(ones, others) and look_alike(one, other, id, tx.user_id)
    }
  )
}

spec fn match_alike(one: State, other: State, study_id: Str, query: Query) -> Bool {
  ones = one.stored_archive(study_id) else return false
  others = other.stored_archive(study_id) else return false
  ones.records.filter(record => query.matches(record))
    == others.records.filter(record => query.matches(record))
}

// What a search returns and saves depends only on the records that match it.
pub fn a_search_tells_only_what_matches(
  edit one: State,
  edit other: State,
  tx: Tx,
  id: Str,
  query: Query,
) -> ProofOnly<Bool> fails nothing {
  proved require look_alike(one, other, id, tx.user_id) and match_alike(one, other, id, query)
  claim result

  ones = outcome(() => reading_room.order(edit one, tx, id, query))
  others = outcome(() => reading_room.order(edit other, tx, id, query))
  proof_only(
    identical(ones, others)
      and identical(one.desks.row((id, tx.user_id)), other.desks.row((id, tx.user_id)))
  )
}
