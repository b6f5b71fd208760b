// Studies whose archives are written by hand, for scenes that have to know what's in one. Run such
// a scene under `with_rigged_server`.
import server/rules
import server/saved_state
import server/scenarios { Reply, TestClient, kill, start }
import ../archive { AnswerKey, Archive, Volume }
import ../family { Family, Person }
import ../fixtures { sisters_family }
import ../household { Household }
import ../records { Entry, EntryId, Record, Register }
import ../state { database }
import ../study { Study }
import ./steps { add_person, add_players, draw, query_for, search_volume, sign_up }

pub type Rig =
  // These two have the same catalog and one baptism, but only the whole one has a burial, which is
  // entry 2. Their real families differ too.
  | whole
  | thinned
  // It has just that baptism's volume and people, since two_worlds tries every id that it sees in
  // every route.
  | tiny
  // It has the baptisms of John and Sarah's daughters, Ann (entries 0 to 2) and Mary (3 to 5).
  | sisters

pub const rigged_study = "/studies/rigged"

// Stops the server to add a study, and returns its path. `convener` is a member's name, or empty
// for nobody. They still have to join it.
pub fn plant(rig: Rig, convener: Str) -> Text {
  kill()
  expect scenarios.run_command("{rig.name} '{convener}'").exit_code == 0
  start([])
  rigged_study
}

// This is the command that `plant` runs.
pub fn add_study(rig: Rig, convener: Str) {
  (shelves, answers) = (Frozen.of(archive_for(rig)), Frozen.of(answers_for(rig)))
  with saved_state.Store = database.open() {
    database.change(rules.no_caller(), (state, tx) => {
      if not convener.is_empty() {
        member = tx.members.by_name(convener) else panic("the convener has signed up")
        saved_state.act_as(edit tx, member.id)
      }

      study = Study {
        title: "Rigged",
        convener: tx.user_id,
        searches_per_day: 1,
        closes_at: tx.now + 24h,
      }

      state.add_study("rigged", study, shelves, answers)
    })
  }
}

fn archive_for(rig: Rig) -> Archive {
  john = Entry { id: 0, role: :infant, forename: "John", surname: "Q.", sex: :male }
  entries: List<Entry> = [john, Entry { ..john, id: 1, role: :father }]
  baptism = Record { id: 0, register: :baptisms, parish: :aldwick, year: 1710, entries }
  burial = Record {
    ..baptism,
    id: 1,
    register: :burials,
    entries: [Entry { ..john, id: 2, role: :deceased }],
  }

  thinned = Archive { surname: "Q.", volumes: Register.all.map(first_volume), records: [baptism] }
  match rig {
    :whole => Archive { ..thinned, records: [baptism, burial] }
    :thinned => thinned
    :tiny => Archive { ..thinned, volumes: [first_volume(:baptisms)] }
    :sisters => Archive {
      surname: "Q.",
      volumes: [Volume { ..first_volume(:baptisms), from: 1800, to: 1824 }],
      records: [sisters_baptism(0, "Ann", 1800), sisters_baptism(1, "Mary", 1802)],
    }
  }
}

fn answers_for(rig: Rig) -> AnswerKey {
  match rig {
    :whole => archive.generate(1).1
    :thinned => archive.generate(2).1
    :tiny => {
      father = Person { forename: :john, surname: "Q.", born: 1680 }
      people: List<Person> = [father, Person { ..father, born: 1710, father: 0 }]
      AnswerKey { family: Family { surname: "Q.", people }, subjects: [1, 0] }
    }
    :sisters => AnswerKey { family: sisters_family(), subjects: [2, 0, 1, 3, 0, 1] }
  }
}

// Only the marriages are lost.
fn first_volume(register: Register) -> Volume {
  Volume { register, parish: :aldwick, from: 1700, to: 1724, survives: register is not :marriages }
}

fn sisters_baptism(id: Int, forename: Str, year: Int) -> Record {
  infant = Entry { id: 3 * id, role: :infant, forename, surname: "Q.", sex: :female }
  father = Entry { ..infant, id: infant.id + 1, role: :father, forename: "John", sex: :male }
  mother = Entry { ..infant, id: infant.id + 2, role: :mother, forename: "Sarah" }
  Record { id, register: :baptisms, parish: :aldwick, year, entries: [infant, father, mother] }
}

// Searches a register's first volume.
pub fn search_rigged(player: TestClient, register: Register) -> Reply {
  player.post("{rigged_study}/searches", query_for(first_volume(register)))
}

// Plants the sisters' study, and returns its path and its convener, Di, who holds both baptisms.
pub fn hold_sisters() -> (Text, TestClient) {
  di = sign_up("di")
  study = plant(:sisters, convener: "di")
  add_players(study, [di])
  expect search_volume(di, study, 0).int_at("records.size") == 2
  (study, di)
}

// Draws the sisters' family, but with a John for each baptism. That's worth 9 of its 12 points.
pub fn draw_two_johns(player: TestClient, study: Str) {
  people: List<(Text, List<EntryId>)> = [
    ("john-1", [1]),
    ("sarah", [2, 5]),
    ("john-2", [4]),
    ("ann", [0]),
    ("mary", [3]),
  ]
  for (label, entries) in people { add_person(player, study, label, entries) }

  draw(player, study, "first", Household { husband: "john-1", wife: "sarah", children: ["ann"] })
  draw(player, study, "second", Household { husband: "john-2", wife: "sarah", children: ["mary"] })
}
