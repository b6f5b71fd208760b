// A study is one round of the game: one invented family, which its players research until the
// close.
import unicode

pub type Title = Text where 1 <= it.char_count() <= 80
pub type Allowance = Int where 1 <= it <= 20

// This is asked only of new titles. It's no part of `Title`, since a saved study may break it, and
// still has to open.
pub fn is_legible(title: Str) -> Bool {
  not unicode.trim(title).is_empty() and title.chars.all(it => unicode.category(it) is not :control)
}

test is_legible {
  " Winter class "         => true
  "Cours d'été"            => true
  "👩\u{200d}🏫"           => true
  "\u{200b}"               => true
  "   "                    => false
  "\u{a0}\u{2003}\u{3000}" => false
  "a\nb"                   => false
  "\tWinter"               => false
  "a\u{0}"                 => false
  "a\u{7f}"                => false
  "a\u{9b}"                => false
}

pub data Study {
  title: Title,
  convener: Text,  // The id of the member who opened it.
  searches_per_day: Allowance,
  closes_at: Moment,
  // The close is saved, so that setting the clock back can't reopen a study whose answers are out.
  is_closed: Bool = false,
  players: Map<Text, Text> = Map(),  // Their names, by their ids.
}

pub fn Study.is_open(self, now: Moment) -> Bool { not @is_closed and now < @closes_at }

pub fn Study.close(edit self, now: Moment) {
  if @is_open(now) { @closes_at = now }
  @is_closed = true
}
