// What some entries say about a life, if they're all taken to be about one person.
import ./records { Entry, EntryId, Record, RecordId, Role, age_error }

// The limits of what's possible, which are wider than what's likely.
pub const youngest_parent = 14
pub const oldest_mother = 50
pub const oldest_father = 80
pub const longest_life = 105

// The fewest and the most years that can have passed since someone's birth.
pub data Ages { fewest: Int, most: Int }

// An entry, with the record that it's in. At a wedding or a burial, a father's `relative` is his
// child, and a husband's is his wife.
pub data Mention { entry: Entry, record: RecordId, year: Int, is_census: Bool, relative: Ages? }

pub fn mentions_in(held: [Record]) -> Map<EntryId, Mention> {
  claim every record in held {
    every entry in record.entries { result.has(entry.id) }
  }

  var mentions = Map<EntryId, Mention>()
  for record in held {
    is_census = record.register is :census
    for entry in record.entries {
      relative = relatives_ages(record, entry.role)
      mentions[entry.id] = Mention {
        entry,
        record: record.id,
        year: record.year,
        is_census,
        relative,
      }
    }
  }

  mentions
}

// The fewest and the most years that can have passed since the birth of someone in this role.
// Relatives are named at a wedding or a burial even if they died long before.
table years_since_birth(role: Role) -> (Int, Int) {
  :infant                                     => (0, 0)
  :father                                     => (youngest_parent, oldest_father)
  :mother                                     => (youngest_parent, oldest_mother)
  :groom or :bride or :head or :wife          => (youngest_parent, longest_life)
  :deceased or :child or :lodger              => (0, longest_life)
  :grooms_father or :brides_father            => (2 * youngest_parent, oldest_father + longest_life)
  :father_of_deceased or :husband_of_deceased => (youngest_parent, oldest_father + longest_life)
}

fn ages_of(role: Role, stated: Int?) -> Ages {
  (fewest, most) = years_since_birth(role)
  age = stated else return Ages { fewest, most }
  Ages { fewest: max(fewest, age - age_error(age)), most: min(most, age + age_error(age)) }
}

// Whose father or husband someone in this role is, at a wedding or a burial.
table named_for(role: Role) -> Role? {
  :grooms_father                              => :groom
  :brides_father                              => :bride
  :father_of_deceased or :husband_of_deceased => :deceased
  else                                        => none
}

fn relatives_ages(record: Record, role: Role) -> Ages? {
  relative = try named_for(role)
  ages_of(relative, record.entries.first_where(it => it.role == relative)?.age)
}

// A year, and the entries that it rests on.
pub data Clue { year: Int, entries: List<EntryId> }

fn Mention.clue(self, years_earlier: Int) -> Clue {
  Clue { year: @year - years_earlier, entries: [@entry.id] }
}

fn Mention.is_of_a_husband(self) -> Bool { @entry.role is :husband_of_deceased }

fn Mention.earliest_birth(self) -> Clue {
  most = ages_of(@entry.role, @entry.age).most
  relative = @relative else return @clue(most)
  older_by = if @is_of_a_husband() { longest_life - youngest_parent } else { oldest_father }
  @clue(min(most, relative.most + older_by))
}

// A wife's age doesn't limit how young her husband was.
fn Mention.latest_birth(self) -> Clue {
  if @relative is some(child) and not @is_of_a_husband() {
    return @clue(child.fewest + youngest_parent)
  }

  @clue(ages_of(@entry.role, @entry.age).fewest)
}

// A father may die in the year before his child's birth, and a husband in the year of his wedding.
fn Mention.earliest_death(self) -> Clue {
  relative = @relative else return @clue(if @entry.role is :father { 1 } else { 0 })
  @clue(if @is_of_a_husband() { relative.most - youngest_parent } else { relative.most + 1 })
}

fn Mention.dead_by(self) -> Clue? {
  if @entry.role is :deceased or @entry.remarks.has(records.the_late) { @clue(0) } else { none }
}

fn Mention.is_of_an_adult(self) -> Bool { years_since_birth(@entry.role).0 >= youngest_parent }

pub data Life {
  mentions: List<Mention>,
  earliest_birth: Clue,
  latest_birth: Clue,
  earliest_death: Clue,
  dead_by: Clue?,       // None unless a record says that they died.
  adulthood: EntryId?,  // An entry that only someone who grew up could have.
}

// Returns none if there are no entries to go on.
pub fn Life.from_mentions(mentions: [Mention]) -> Life? {
  var known = Life {
    mentions: copy mentions,
    earliest_birth: try mentions.map(it => it.earliest_birth()).max_by(clue => clue.year),
    latest_birth: try mentions.map(it => it.latest_birth()).min_by(clue => clue.year),
    earliest_death: try mentions.map(it => it.earliest_death()).max_by(clue => clue.year),
    dead_by: mentions.filter_map(it => it.dead_by()).min_by(clue => clue.year),
    adulthood: mentions.first_where(it => it.is_of_an_adult())?.entry.id,
  }

  // An adult was born long enough before their death to grow up. If they can't have been, that gets
  // a warning of its own, and isn't held against their relatives too.
  if known.dead_by is some(death) and known.adulthood is some(adult) {
    year = death.year - youngest_parent
    if known.earliest_birth.year <= year < known.latest_birth.year {
      known.latest_birth = Clue { year, entries: death.entries + [adult] }
    }
  }

  known
}

// Without a record of their death, they may have lived as long as anyone does.
pub fn Life.latest_death(self) -> Clue {
  @dead_by else Clue { ..@latest_birth, year: @latest_birth.year + longest_life }
}
