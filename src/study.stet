// A study is one round of the game: one invented family, which its players research until the
// close.

pub type Title = Text where 1 <= it.char_count() <= 80
pub type Allowance = Int where 1 <= it <= 20

pub data Study {
  title: Title,
  convener: Text,  // The id of the member who opened it.
  searches_per_day: Allowance,
  closes_at: Moment,
  players: Map<Text, Text> = Map(),  // Their names, by their ids.
}

pub fn Study.is_open(self, now: Moment) -> Bool { now < @closes_at }
