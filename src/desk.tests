import ./archive { Volume }
import ./county

type TimeOfDay = Int where 0 <= it < 86_400_000_000  // In microseconds.

fn burials_of(year: county.Year) -> Query {
  Query { register: :burials, from: year, to: year, parish: :aldwick, forename: none }
}

// Orders a second search where one a day is allowed. Returns the refusal, if there is one.
fn second_search(first_at: Moment, second_at: Moment) -> error.Error? {
  volume = Volume { register: :burials, parish: :aldwick, from: 1700, to: 1724, survives: true }
  shelves = Archive { surname: "Q.", volumes: [volume], records: [] }
  var desk = Desk { notebook: Notebook(1) }
  _ = desk.order(shelves, burials_of(1700), first_at)
  _ = desk.order(shelves, burials_of(1701), second_at) catch refusal { return refusal }
  none
}

test "a client that waits as it's told gets its search, and a second sooner wouldn't" (
  day: u16,
  drawn: TimeOfDay,
) {
  time = each(drawn * 1us, 0s, 1us, 24h - 1s, 24h - 1us)
  now = Moment.epoch() + Int(day) * 24h + time
  told = second_search(now, now)?.retry_after()
  expect told is some(seconds)
    and second_search(now, now + seconds * 1s) is none
    and second_search(now, now + (seconds - 1) * 1s) is not none
}
