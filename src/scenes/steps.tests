// The steps that scenes share. One that returns a `Reply` leaves its caller to judge it, and the
// rest expect to succeed.
import json
import server/scenarios { Reply, TestClient, anonymous, as_user, kill, start }
import ../archive { Volume }
import ../household { Household }
import ../records { EntryId, Record }

// Kills the server, and starts it again on the same disk.
pub fn restart() {
  kill()
  start([])
}

pub fn sign_up(name: Str) -> TestClient {
  as_user(name).with_login(anonymous().post("/join", "name={name}&password={name}+password", :form))
}

pub fn log_in(name: Str) -> TestClient {
  as_user(name)
    .with_login(anonymous().post("/login", "name={name}&password={name}+password", :form))
}

pub const generous = `{"title":"Autumn","searches_per_day":20}`

pub fn titled(title: Str) -> Text { json.object().put("title", title).finish() }

// Returns the new study's path.
pub fn open_study(convener: TestClient, terms: Str = `{"title":"Autumn"}`) -> Text {
  "/studies/{convener.post("/studies", terms).text_at("id")}"
}

pub fn join(player: TestClient, study: Str) -> Reply { player.post("{study}/players", "") }

pub fn add_players(study: Str, players: [TestClient]) {
  for player in players { expect join(player, study).status() == 200 }
}

pub fn close_study(convener: TestClient, study: Str) {
  expect convener.post("{study}/close", "").status() == 200
}

pub fn share(player: TestClient, study: Str) {
  expect player.put("{study}/sharing", "").status() == 204
}

pub fn volumes_of(player: TestClient, study: Str) -> List<Volume> {
  json.try_decode<List<Volume>>(player.get("{study}/catalog").json_at("volumes"))
    else panic("a catalog lists volumes")
}

pub fn query_for(volume: Volume) -> Text {
  json.object()
    .put("register", volume.register.name)
    .put("parish", volume.parish.name)
    .put("from", volume.from)
    .put("to", volume.to)
    .finish()
}

// A search of each volume that survives.
pub fn queries(player: TestClient, study: Str) -> List<Text> {
  volumes_of(player, study).filter(volume => volume.survives).map(volume => query_for(volume))
}

// Searches the nth of the volumes that survive. The catalog lists baptisms first.
pub fn search_volume(player: TestClient, study: Str, n: Int) -> Reply {
  player.post("{study}/searches", queries(player, study)[n])
}

pub fn records_of(player: TestClient, study: Str) -> List<Record> {
  json.try_decode<List<Record>>(player.get("{study}/records").json_at("records"))
    else panic("it lists records")
}

// Searches the index for every John, and returns the first one's baptism. The requests are
// the same for any archive, as the access test needs.
pub fn find_baptism(player: TestClient, study: Str) -> Record {
  for from in 1700..1900 by 25 {
    query = json.object()
      .put("register", "baptisms")
      .put("forename", "john")
      .put("from", from)
      .put("to", from + 24)
    _ = player.post("{study}/searches", query.finish())
  }

  records_of(player, study).first() else panic("some John's baptism survives")
}

pub fn put_person(player: TestClient, study: Str, label: Str, entries: [EntryId]) -> Reply {
  player.put("{study}/people/{label}", json.object().put("entries", entries).finish())
}

pub fn add_person(player: TestClient, study: Str, label: Str, entries: [EntryId]) {
  expect put_person(player, study, label, entries).status() == 204
}

// These people have no entries.
pub fn add_people(player: TestClient, study: Str, labels: [Str]) {
  for label in labels { add_person(player, study, label, []) }
}

pub fn draw(player: TestClient, study: Str, label: Str, household: Household) {
  expect player.put("{study}/households/{label}", json.encode(household)).status() == 204
}

pub fn merge(player: TestClient, study: Str, kept: Str, duplicate: Str) -> Reply {
  player.post("{study}/people/{kept}/merge", json.object().put("duplicate", duplicate).finish())
}
