// A study is one round of the game: one invented family, which its players research until the
// close.

pub type Title = Text where 1 <= it.char_count() <= 80
pub type Allowance = Int where 1 <= it <= 20

pub data Study {
  title: Title,
  convener: Text,  // The id of the member who opened it.
  searches_per_day: Allowance,
  closes_at: Moment,
  // The close is saved, so that setting the clock back can't reopen a study whose answers are out.
  is_closed: Bool = false,
  players: Map<Text, Text> = Map(),  // Their names, by their ids.
}

pub fn Study.is_open(self, now: Moment) -> Bool { not @is_closed and now < @closes_at }

pub fn Study.close(edit self, now: Moment) {
  if @is_open(now) { @closes_at = now }
  @is_closed = true
}
