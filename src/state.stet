// The stored data, and the rules that it follows. Rows are kept in memory, and each change is
// synced to a log on disk before its response is sent.
import server/saved_state { Tx }
import server/store
import ./study { Study }

pub type State { pub studies: store.Table<Text, Study> = store.Table() }
pub State is store.Tables

pub const database = saved_state.Database<State>.new()

// Deletes a removed member's rows. The library calls it as that member.
pub fn State.remove_member(edit self, edit _tx: Tx, _member_id: Str) {
  State { studies: _ } = self  // A new table won't compile until it's listed here.
}

pub State is saved_state.Stored {
  keeps_members = true

  // This runs after every change, whichever route or job made it. If a rule is broken, nothing is
  // saved. state.tests breaks each one.
  fn rules(before: State, after: State, edit tx: Tx) {
    State { studies } = after  // A new table won't compile until it's listed here.

    true_convener =
      studies.all_new_values(before.studies, it => it.convener, id => id == tx.user_id)
    tx.guard_rule("a study's convener is the member who opened it", true_convener)
  }
}
