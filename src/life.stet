// What some entries say about a life, if they're all taken to be about one person.
import ./names { Sex }
import ./records { Entry, EntryId, Record, RecordId, Role, age_error }

// The limits of what's possible, which are wider than what's likely.
pub const youngest_parent = 14
pub const longest_life = 105

// How old a parent may be in the year of a child's birth, and how long dead.
pub table Parenthood | sex: Sex | oldest: Int | most_years_dead: Int {
  fatherhood         | :male    | 80          | 1
  motherhood         | :female  | 50          | 0
}

// The fewest and the most years that can have passed since someone's birth.
pub data Ages { fewest: Int, most: Int }

const newborn = Ages { fewest: 0, most: 0 }
const grown_up = Ages { fewest: youngest_parent, most: longest_life }
const any_age = Ages { fewest: 0, most: longest_life }

// Those of these ages that could have been written as `stated`, if an age was written.
fn Ages.written_as(self, stated: Int?) -> Ages {
  age = stated else return self
  Ages { fewest: max(@fewest, age - age_error(age)), most: min(@most, age + age_error(age)) }
}

// What's known of someone in the year of a record that names them. Relatives are named at a wedding
// or a burial even if they died long before.
data Bounds { ages: Ages, most_years_dead: Int = 0 }

fn bounds_of(role: Role, record: Record) -> Bounds {
  match role {
    :infant => Bounds { ages: newborn }
    :groom | :bride | :head | :wife => Bounds { ages: grown_up }
    :deceased | :child | :lodger => Bounds { ages: any_age }
    :father => parent_of(newborn, :fatherhood)
    :mother => parent_of(newborn, :motherhood)
    :grooms_father => parent_of(grown_up.written_as(age_in(record, :groom)), :fatherhood)
    :brides_father => parent_of(grown_up.written_as(age_in(record, :bride)), :fatherhood)
    :father_of_deceased => parent_of(any_age.written_as(age_in(record, :deceased)), :fatherhood)
    :husband_of_deceased => husband_of(any_age.written_as(age_in(record, :deceased)))
  }
}

fn age_in(record: Record, role: Role) -> Int? {
  record.entries.first_where(it => it.role == role)?.age
}

fn parent_of(child: Ages, parenthood: Parenthood) -> Bounds {
  Bounds {
    ages: Ages { fewest: child.fewest + youngest_parent, most: child.most + parenthood.oldest },
    most_years_dead: child.most + parenthood.most_years_dead,
  }
}

// He may have married as soon as she was old enough, and died that year at any age. Her age doesn't
// limit how young he was, and he was born no earlier than anyone's father could have been.
fn husband_of(wife: Ages) -> Bounds {
  most_years_wed = wife.most - youngest_parent
  most = min(most_years_wed + longest_life, parent_of(any_age, :fatherhood).ages.most)
  Bounds { ages: Ages { fewest: youngest_parent, most }, most_years_dead: most_years_wed }
}

// An entry, with the record that it's in, and what that says of its person.
pub data Mention {
  entry: Entry,
  record: RecordId,
  year: Int,
  is_census: Bool,
  ages: Ages,
  most_years_dead: Int,
}

pub fn mentions_in(held: [Record]) -> Map<EntryId, Mention> {
  claim every record in held {
    every entry in record.entries { result.has(entry.id) }
  }

  var mentions = Map<EntryId, Mention>()
  for record in held {
    is_census = record.register is :census
    for entry in record.entries {
      Bounds { ages, most_years_dead } = bounds_of(entry.role, record)
      mentions[entry.id] = Mention {
        entry,
        record: record.id,
        year: record.year,
        is_census,
        ages: ages.written_as(entry.age),
        most_years_dead,
      }
    }
  }

  mentions
}

// A year, and the entries that it rests on.
pub data Clue { year: Int, entries: List<EntryId> }

fn Mention.clue(self, years_earlier: Int) -> Clue {
  Clue { year: @year - years_earlier, entries: [@entry.id] }
}

fn Mention.earliest_birth(self) -> Clue { @clue(@ages.most) }

fn Mention.latest_birth(self) -> Clue { @clue(@ages.fewest) }

fn Mention.earliest_death(self) -> Clue { @clue(@most_years_dead) }

fn Mention.dead_by(self) -> Clue? {
  if @entry.role is :deceased or @entry.remarks.has(records.the_late) { @clue(0) } else { none }
}

// This goes by the role alone, whatever age is written.
fn Mention.is_of_an_adult(self) -> Bool {
  @entry.role is not :infant | :deceased | :child | :lodger
}

pub data Life {
  mentions: List<Mention>,
  earliest_birth: Clue,
  latest_birth: Clue,
  earliest_death: Clue,
  dead_by: Clue?,       // None unless a record says that they died.
  adulthood: EntryId?,  // An entry that only someone who grew up could have.
}

// Returns none if there are no entries to go on.
pub fn Life.from_mentions(mentions: [Mention]) -> Life? {
  var known = Life {
    mentions: copy mentions,
    earliest_birth: try mentions.map(it => it.earliest_birth()).max_by(clue => clue.year),
    latest_birth: try mentions.map(it => it.latest_birth()).min_by(clue => clue.year),
    earliest_death: try mentions.map(it => it.earliest_death()).max_by(clue => clue.year),
    dead_by: mentions.filter_map(it => it.dead_by()).min_by(clue => clue.year),
    adulthood: mentions.first_where(it => it.is_of_an_adult())?.entry.id,
  }

  // An adult was born long enough before their death to grow up. If they can't have been, that gets
  // a warning of its own, and isn't held against their relatives too.
  if known.dead_by is some(death) and known.adulthood is some(adult) {
    year = death.year - youngest_parent
    if known.earliest_birth.year <= year < known.latest_birth.year {
      known.latest_birth = Clue { year, entries: death.entries + [adult] }
    }
  }

  known
}

// Without a record of their death, they may have lived as long as anyone does.
pub fn Life.latest_death(self) -> Clue {
  @dead_by else Clue { ..@latest_birth, year: @latest_birth.year + longest_life }
}
