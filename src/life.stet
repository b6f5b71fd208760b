// What some entries say about a life, if they're all taken to be about one person.
import ./records { Entry, EntryId, Record, RecordId, Role, age_error }

// The limits of what's possible, which are wider than what's likely.
pub const youngest_parent = 14
pub const oldest_mother = 50
pub const oldest_father = 80
pub const longest_life = 105

// An entry, with the record that it's in.
pub data Mention { entry: Entry, record: RecordId, year: Int, is_census: Bool }

pub fn mentions_in(held: [Record]) -> Map<EntryId, Mention> {
  claim every record in held {
    every entry in record.entries { result.has(entry.id) }
  }

  var mentions = Map<EntryId, Mention>()
  for record in held {
    is_census = record.register is :census
    for entry in record.entries {
      mentions[entry.id] = Mention { entry, record: record.id, year: record.year, is_census }
    }
  }

  mentions
}

// The fewest and the most years that can have passed since the birth of someone in this role.
// Relatives are named at a wedding or a burial even if they died long before.
table years_since_birth(role: Role) -> (Int, Int) {
  :infant                                     => (0, 0)
  :father                                     => (youngest_parent, oldest_father)
  :mother                                     => (youngest_parent, oldest_mother)
  :groom or :bride or :head or :wife          => (youngest_parent, longest_life)
  :deceased or :child or :lodger              => (0, longest_life)
  :grooms_father or :brides_father            => (2 * youngest_parent, oldest_father + longest_life)
  :father_of_deceased or :husband_of_deceased => (youngest_parent, oldest_father + longest_life)
}

// A year, and the entries that it rests on.
pub data Clue { year: Int, entries: List<EntryId> }

fn Mention.clue(self, years_earlier: Int) -> Clue {
  Clue { year: @year - years_earlier, entries: [@entry.id] }
}

fn Mention.earliest_birth(self) -> Clue {
  (_, most) = years_since_birth(@entry.role)
  @clue(if @entry.age is some(age) { min(most, age + age_error(age)) } else { most })
}

fn Mention.latest_birth(self) -> Clue {
  (fewest, _) = years_since_birth(@entry.role)
  @clue(if @entry.age is some(age) { max(fewest, age - age_error(age)) } else { fewest })
}

// A father may die in the year before his child's birth, and a husband in the year of his wedding.
fn Mention.earliest_death(self) -> Clue {
  match @entry.role {
    :father => @clue(1)
    :grooms_father | :brides_father | :father_of_deceased => @clue(longest_life + 1)
    :husband_of_deceased => @clue(longest_life - youngest_parent)
    :infant | :mother | :groom | :bride | :deceased | :head | :wife | :child | :lodger => @clue(0)
  }
}

fn Mention.dead_by(self) -> Clue? {
  if @entry.role is :deceased or @entry.remarks.has(records.the_late) { @clue(0) } else { none }
}

fn Mention.is_of_an_adult(self) -> Bool { years_since_birth(@entry.role).0 >= youngest_parent }

pub data Life {
  mentions: List<Mention>,
  earliest_birth: Clue,
  latest_birth: Clue,
  earliest_death: Clue,
  dead_by: Clue?,       // None unless a record says that they died.
  adulthood: EntryId?,  // An entry that only someone who grew up could have.
}

// Returns none if there are no entries to go on.
pub fn Life.from_mentions(mentions: [Mention]) -> Life? {
  var known = Life {
    mentions: copy mentions,
    earliest_birth: try mentions.map(it => it.earliest_birth()).max_by(clue => clue.year),
    latest_birth: try mentions.map(it => it.latest_birth()).min_by(clue => clue.year),
    earliest_death: try mentions.map(it => it.earliest_death()).max_by(clue => clue.year),
    dead_by: mentions.filter_map(it => it.dead_by()).min_by(clue => clue.year),
    adulthood: mentions.first_where(it => it.is_of_an_adult())?.entry.id,
  }

  // An adult was born long enough before their death to grow up. If they can't have been, that gets
  // a warning of its own, and isn't held against their relatives too.
  if known.dead_by is some(death) and known.adulthood is some(adult) {
    year = death.year - youngest_parent
    if known.earliest_birth.year <= year < known.latest_birth.year {
      known.latest_birth = Clue { year, entries: death.entries + [adult] }
    }
  }

  known
}

// Without a record of their death, they may have lived as long as anyone does.
pub fn Life.latest_death(self) -> Clue {
  @dead_by else Clue { ..@latest_birth, year: @latest_birth.year + longest_life }
}
