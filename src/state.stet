// The stored data, and the rules that it follows. Rows are kept in memory, and each change is
// synced to a log on disk before its response is sent.
import server/private_rows { Private }
import server/saved_state { Tx }
import server/store
import ./archive { AnswerKey, Archive }
import ./study { Study }

// An archive is stored whole, and not as its seed, so that a new release of the generator can't
// change a study that's under way.
pub type State {
  pub studies: store.Table<Text, Study> = store.Table(),

  // These are found by their study's id, which is also the owner of an answer key.
  pub archives: store.Table<Text, Archive> = store.Table(),
  pub answer_keys: store.Table<Text, Private<AnswerKey>> = store.Table(),
}

pub State is store.Tables

pub const database = saved_state.Database<State>.new()

pub fn State.archive_of(self, study_id: Str) -> Archive {
  @archives.get(study_id) else panic("every study has an archive")
}

// Deletes a removed member's rows. The library calls it as that member.
pub fn State.remove_member(edit self, edit _tx: Tx, _member_id: Str) {
  // A new table won't compile until it's listed here.
  State { studies: _, archives: _, answer_keys: _ } = self
}

pub State is saved_state.Stored {
  keeps_members = true

  // This runs after every change, whichever route or job made it. If a rule is broken, nothing is
  // saved. state.tests breaks each one.
  fn rules(before: State, after: State, edit tx: Tx) {
    // A new table won't compile until it's listed here.
    State { studies, archives, answer_keys } = after

    true_convener =
      studies.all_new_values(before.studies, it => it.convener, id => id == tx.user_id)
    tx.guard_rule("a study's convener is the member who opened it", true_convener)

    is_fixed = archives.all_changes(before.archives, (_, was, now) => was is none or now is none)
      and answer_keys.all_changes(before.answer_keys, (_, was, now) => was is none or now is none)
    tx.guard_rule("an archive and its answers are never rewritten", is_fixed)
  }
}
