// The stored data, and the rules that it follows. Rows are kept in memory, and each change is
// synced to a log on disk before its response is sent.
import error
import server/private_rows { Private, Reader }
import server/saved_state { Tx }
import server/store
import ./archive { AnswerKey, Archive }
import ./desk { Desk }
import ./desk_rules
import ./notebook { Notebook }
import ./study { Study, is_legible }

pub data StudyIndexes { player: store.Index<Text>, closes: store.Due }

pub StudyIndexes is store.Indexes<Text, Study> {
  fn add_keys(edit self, _id: Text, study: Study) {
    for id, _ in study.players { @player.add(id) }
    if not study.is_closed { @closes.add(study.closes_at) }
  }
}

// An archive is stored whole, and not as its seed, so that a new release of the generator can't
// change a study that's under way.
pub type State {
  pub studies: store.Table<Text, Study, store.InMemory, StudyIndexes> = store.Table(),

  // These are found by their study's id, which is also the owner of an answer key.
  archives: store.Table<Text, Frozen<Archive>> = store.Table(),
  pub answer_keys: store.Table<Text, Private<Frozen<AnswerKey>>> = store.Table(),

  // By study and player.
  pub desks: store.Table<(Text, Text), Private<Desk>> = store.Table(),

  // Those who share their debrief, by study and player. It's no part of a desk, since it can change
  // after the close.
  pub sharers: store.Table<(Text, Text), ()> = store.Table(),
}

pub State is store.Tables

pub const database = saved_state.Database<State>.new()

// Only the functions that main.stet lists may call this.
pub fn State.archive_of(self, study_id: Str) -> Frozen<Archive> {
  error.found(@archives.get(study_id))
}

pub spec fn State.stored_archive(self, study_id: Str) -> Frozen<Archive>? {
  @archives.row(study_id)
}

pub fn State.add_study(
  edit self,
  id: Str,
  take study: Study,
  archive: Frozen<Archive>,
  key: Frozen<AnswerKey>,
) {
  @studies.insert(id, study)
  @archives.insert(id, archive)
  @answer_keys.insert(id, Private(id, key))
}

pub fn State.enroll(edit self, tx: Tx, study_id: Str) {
  member = tx.members.get(tx.user_id) else fail error.new(401, "Your account has been deleted.")
  var study = error.found(@studies.get(study_id))
  if study.players.has(member.id) { return }

  desk = Desk { notebook: Notebook(study.searches_per_day) }
  @desks.insert((study_id, tx.user_id), Private(tx.user_id, desk))
  study.players[member.id] = member.name
  @studies.put(study_id, study)
}

// Takes a player out of a study. The study itself goes with its last player.
pub fn State.withdraw(edit self, study_id: Str, player: Str) {
  // A new table won't compile until it's listed here.
  State { studies: _, archives: _, answer_keys: _, desks: _, sharers: _ } = self

  @desks.remove((study_id, player))
  @sharers.remove((study_id, player))
  _ = @studies.update(study_id, study => study.players.retain((id, _) => id != player))
  if @studies.get(study_id) is some(study) and study.players.is_empty() {
    @studies.remove(study_id)
    @archives.remove(study_id)
    @answer_keys.remove(study_id)
  }
}

// Deletes a removed member's rows. The library calls it as that member.
pub fn State.remove_member(edit self, edit tx: Tx, _member_id: Str) {
  if tx.members.get(tx.user_id) is not none { panic("the member has been removed") }

  for study_id in @studies.all_with_key(it => it.player, tx.user_id).keys() {
    @withdraw(study_id, tx.user_id)
  }
}

pub State is saved_state.Stored {
  keeps_members = true

  // This runs after every change, whichever route or job made it. If a rule is broken, nothing is
  // saved. It's also proved that nothing breaks a `keeps_rule`. state.tests breaks each one.
  //
  // Keep at least one `proved require` in this function itself. Without one, it would have to prove
  // those of the functions that it calls, in place of leaving them to each route and job.
  fn rules(before: State, after: State, edit tx: Tx) {
    // A new table won't compile until it's listed here.
    State { studies, archives: _, answer_keys: _, desks: _, sharers } = after

    guard_studies(before, after, edit tx)
    guard_archives_and_answer_keys(before, after, edit tx)
    guard_desks(before, after, edit tx)
    guard_sharers(before, after, edit tx)

    // This rule guards both `studies` and `sharers`. Only the writer can have left, or begun to
    // share.
    shares_as_player = sharers.all_changes(before.sharers, ((study_id, _), _, _) => {
      after.shares_only_as_player(study_id, tx.user_id)
    })
      and studies.all_changes(before.studies, (study_id, was, _) => {
        was?.players.has(tx.user_id) != true or after.shares_only_as_player(study_id, tx.user_id)
      })

    kept_shares_as_player =
      tx.keeps_rule("nobody shares in a study that they aren't in", shares_as_player)
    proved require kept_shares_as_player
  }
}

fn State.shares_only_as_player(self, study_id: Str, member: Str) -> Bool {
  not @sharers.has((study_id, member)) or @studies.get(study_id)?.players.has(member) == true
}

fn guard_studies(before: State, after: State, edit tx: Tx) {
  State { studies, .. } = after

  true_convener = studies.all_new_values(before.studies, it => it.convener, id => id == tx.user_id)
  kept_true_convener =
    tx.keeps_rule("a study's convener is the member who opened it", true_convener)
  proved require kept_true_convener

  legible = studies.all_new_values(before.studies, it => it.title, title => is_legible(title))
  kept_legible = tx.keeps_rule("a new title is legible", legible)
  proved require kept_legible

  stays_closed = studies.all_changes(before.studies, (_, was, now) => {
    was?.is_closed != true or now?.is_closed != false
  })

  kept_stays_closed = tx.keeps_rule("a closed study never reopens", stays_closed)
  proved require kept_stays_closed

  same_terms = studies.all_changes(before.studies, (_, was, now) => {
    (earlier, later) = (was else return true, now else return true)
    later.convener == earlier.convener
      and later.searches_per_day == earlier.searches_per_day
      and later.closes_at <= earlier.closes_at
  })

  kept_same_terms =
    tx.keeps_rule("a study keeps its convener and allowance, and is never put off", same_terms)
  proved require kept_same_terms

  ended_by_convener = studies.all_changes(before.studies, (_, was, now) => {
    (earlier, later) = (was else return true, now else return true)
    is_cut_short =
      later.closes_at < earlier.closes_at or (later.is_closed and earlier.is_open(tx.now))
    not is_cut_short or tx.user_id == earlier.convener
  })

  kept_ended_by_convener = tx.keeps_rule("only its convener ends a study early", ended_by_convener)
  proved require kept_ended_by_convener

  // Deleting a study takes everyone out of it, so this also keeps it for as long as they stay.
  others_stay = studies.all_changes(before.studies, (_, was, now) => {
    earlier = was else return true
    earlier.players.all((id, _) => id == tx.user_id or now?.players.has(id) == true)
  })

  kept_others_stay = tx.keeps_rule("nobody takes another player out of a study", others_stay)
  proved require kept_others_stay

  // A request may break these, so they have messages, and get 409.
  has_room = studies.all_new_values(before.studies, it => it.players.size, size => size <= 100)
  tx.guard_rule("a study has at most 100 players", has_room, message: "This study is full.")
  tx.guard_rule(
    "a member is in at most 50 studies",
    studies.count_by(it => it.player, tx.user_id) <= 50,
    message: "You are in too many studies.",
  )
}

fn guard_archives_and_answer_keys(before: State, after: State, edit tx: Tx) {
  State { studies, archives, answer_keys, .. } = after

  is_fixed = archives.all_changes(before.archives, (_, was, now) => was is none or now is none)
    and answer_keys.all_changes(before.answer_keys, (_, was, now) => was is none or now is none)
  kept_is_fixed = tx.keeps_rule("an archive and its answers are never rewritten", is_fixed)
  proved require kept_is_fixed

  // Otherwise they could be rewritten in two changes.
  stays_with_study = archives.all_changes(
    before.archives,
    (id, _, now) => now is not none or not studies.has(id),
  )
    and answer_keys.all_changes(
      before.answer_keys,
      (id, _, now) => now is not none or not studies.has(id),
    )
  kept_stays_with_study =
    tx.keeps_rule("an archive and its answers last as long as their study", stays_with_study)
  proved require kept_stays_with_study
}

fn guard_desks(before: State, after: State, edit tx: Tx) {
  State { studies, archives, desks, .. } = after

  only_own_desk = desks.all_changes(before.desks, ((_, player), _, desk) => {
    player == tx.user_id and (desk is none or desk?.owner == player)
  })

  kept_only_own_desk = tx.keeps_rule("a player can change only their own desk", only_own_desk)
  proved require kept_only_own_desk

  only_while_open = desks.all_changes(before.desks, ((study_id, _), _, desk) => {
    desk is none or (studies.get(study_id) is some(study) and study.is_open(tx.now))
  })

  kept_only_while_open = tx.keeps_rule("no desk changes after the close", only_while_open)
  proved require kept_only_while_open

  // Otherwise a player could join again, and get an empty notebook.
  stays_while_open = desks.all_changes(before.desks, ((study_id, player), _, desk) => {
    desk is not none
      or before.studies.get(study_id)?.is_closed != false
      or tx.members.get(player) is none
  })

  kept_stays_while_open = tx.keeps_rule("a member's desk stays until the close", stays_while_open)
  proved require kept_stays_while_open

  // Only the writer's desks can have changed, so this reads them all.
  reader = private_rows.read_as(tx.user_id)
  within_allowance = all_desk_changes(before, after, reader, (study_id, was, now) => {
    studies.get(study_id) is some(study) and desk_rules.counts_every_search(was, now, study, tx.now)
  })

  kept_within_allowance =
    tx.keeps_rule("every search counts against the study's allowance", within_allowance)
  proved require kept_within_allowance

  true_finds = all_desk_changes(before, after, reader, (study_id, was, now) => {
    desk_rules.finds_what_was_ordered(was, now, archives.get(study_id))
  })

  kept_true_finds = tx.keeps_rule("a search finds just what it asked for", true_finds)
  proved require kept_true_finds

  only_held = all_desk_changes(before, after, reader, (study_id, was, now) => {
    desk_rules.takes_only_held_entries(was, now, archives.get(study_id))
  })

  kept_only_held = tx.keeps_rule("a tree takes only entries that its player holds", only_held)
  proved require kept_only_held
}

// Whether `rule` holds of each desk that was added or edited. It's given the study's id first.
inline fn all_desk_changes(
  before: State,
  after: State,
  reader: Reader,
  rule: fn(Str, read Desk?, Desk) -> Bool,
) -> Bool {
  after.desks.all_changes(before.desks, ((study_id, _), was, now) => {
    rule(study_id, was?.read(reader), now?.read(reader) else return true)
  })
}

fn guard_sharers(before: State, after: State, edit tx: Tx) {
  State { sharers, .. } = after

  own_choice = sharers.all_changes(before.sharers, ((_, player), _, _) => player == tx.user_id)
  kept_own_choice = tx.keeps_rule("only a player starts or ends their own sharing", own_choice)
  proved require kept_own_choice
}
