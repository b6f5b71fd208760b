// All that a route can do with an archive while its study is open.
import json { Json }
import server/saved_state { Tx }
import ./access { Viewer }
import ./archive { Volume }
import ./label { Label }
import ./notebook { day_of }
import ./records { EntryId, Record, RecordId }
import ./search { Query }
import ./state { State }
import ./warnings { Warning }

pub data Catalog is Json { surname: Text, volumes: List<Volume> }

pub fn catalog(state: State, study_id: Str) -> Catalog {
  shelves = state.archive_of(study_id)
  Catalog { surname: shelves.surname, volumes: shelves.volumes }
}

pub fn held_records(state: State, viewer: Viewer, study_id: Str) -> List<Record> {
  access.desk_of(state, viewer, study_id).notebook.held(state.archive_of(study_id).records)
}

pub fn warnings_for(state: State, viewer: Viewer, study_id: Str) -> List<Warning> {
  access.desk_of(state, viewer, study_id).warnings(state.archive_of(study_id))
}

pub fn put_person(edit state: State, tx: Tx, study_id: Str, label: Label, entries: [EntryId]) {
  shelves = state.archive_of(study_id)
  access.edit_desk(edit state, tx, study_id, desk => desk.put_person(shelves, label, entries))
}

pub data Receipt { found: List<RecordId>, searches_left: Int }

pub fn order(edit state: State, tx: Tx, study_id: Str, query: Query) -> Receipt {
  shelves = state.archive_of(study_id)
  access.edit_desk(edit state, tx, study_id, desk => {
    search = desk.order(shelves, query, tx.now)
    Receipt { found: search.found, searches_left: desk.notebook.searches_left(day_of(tx.now)) }
  })
}
