// What some entries say about a life, if they're all taken to be about one person.
import ./records { Entry, EntryId, Record, RecordId, Role, age_error }

// The limits of what's possible, which are wider than what's likely.
pub const youngest_parent = 14
pub const oldest_mother = 50
pub const oldest_father = 80
const longest_life = 105

// An entry, with the record that it's in.
pub data Mention { entry: Entry, record: RecordId, year: Int, is_census: Bool }

pub fn mentions_in(held: [Record]) -> Map<EntryId, Mention> {
  claim every record in held {
    every entry in record.entries { result.has(entry.id) }
  }

  var mentions = Map<EntryId, Mention>()
  for record in held {
    is_census = record.register is :census
    for entry in record.entries {
      mentions[entry.id] = Mention { entry, record: record.id, year: record.year, is_census }
    }
  }

  mentions
}

// The fewest and the most years that can have passed since the birth of someone in this role.
// Relatives are named at a wedding or a burial even if they died long before.
table years_since_birth(role: Role) -> (Int, Int) {
  :infant                                     => (0, 0)
  :father                                     => (youngest_parent, oldest_father)
  :mother                                     => (youngest_parent, oldest_mother)
  :groom or :bride or :head or :wife          => (youngest_parent, longest_life)
  :deceased or :child or :lodger              => (0, longest_life)
  :grooms_father or :brides_father            => (2 * youngest_parent, oldest_father + longest_life)
  :father_of_deceased or :husband_of_deceased => (youngest_parent, oldest_father + longest_life)
}

// A year, and the entry that it rests on.
pub data Clue { year: Int, entry: EntryId }

fn Mention.clue(self, years_earlier: Int) -> Clue {
  Clue { year: @year - years_earlier, entry: @entry.id }
}

fn Mention.earliest_birth(self) -> Clue {
  (_, most) = years_since_birth(@entry.role)
  @clue(if @entry.age is some(age) { min(most, age + age_error(age)) } else { most })
}

fn Mention.latest_birth(self) -> Clue {
  (fewest, _) = years_since_birth(@entry.role)
  @clue(if @entry.age is some(age) { max(fewest, age - age_error(age)) } else { fewest })
}

fn Mention.seen_alive(self) -> Clue? {
  match @entry.role {
    :grooms_father | :brides_father | :father_of_deceased | :husband_of_deceased => none
    :father => @clue(1)  // He may have died before the birth.
    :infant | :mother | :groom | :bride | :deceased | :head | :wife | :child | :lodger => @clue(0)
  }
}

pub data Life {
  mentions: List<Mention>,
  earliest_birth: Clue,
  latest_birth: Clue,
  last_seen_alive: Clue?,
  burial: Clue?,  // The first, if there are several.
}

// Returns none if there are no entries to go on.
pub fn Life.from_mentions(mentions: [Mention]) -> Life? {
  burials = mentions.filter(it => it.entry.role is :deceased).map(it => it.clue(0))
  Life {
    mentions: copy mentions,
    earliest_birth: try mentions.map(it => it.earliest_birth()).max_by(clue => clue.year),
    latest_birth: try mentions.map(it => it.latest_birth()).min_by(clue => clue.year),
    last_seen_alive: mentions.filter_map(it => it.seen_alive()).max_by(clue => clue.year),
    burial: burials.min_by(clue => clue.year),
  }
}
