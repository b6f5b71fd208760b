// Finds the impossible lives in a tree. It's given only the records that the player holds.
import json { Json }
import ./chronology
import ./household { Household }
import ./label { Label }
import ./life { Clue, Life, Mention, Parenthood, youngest_parent }
import ./names { Sex }
import ./records { EntryId, Record, Role }
import ./tree { Tree }

pub table Kind       | is_about_dates: Bool {
  two_baptisms       | false
  two_burials        | false
  twice_in_a_record  | false
  twice_in_a_census  | false
  mixed_sexes        | false
  no_year_of_birth   | true
  alive_after_burial | true
  died_too_young     | true
  wrong_sex          | false
  lives_never_met    | true
  parent_too_young   | true
  parent_too_old     | true
  born_after_burial  | true
  dates_cannot_fit   | true
}

// `entries` is the evidence.
pub data Warning { kind: Kind, people: List<Label>, entries: List<EntryId>, message: Text }
pub Warning is Json

type Review { lives: Map<Label, Life> = Map(), warnings: List<Warning> = [] }

pub fn find(tree: Tree, held: [Record]) -> List<Warning> {
  // No warning is listed twice.
  claim result.all_distinct(it => it)

  mentions = life.mentions_in(held)
  spouses = Set.of(tree.households.values().flat_map(household => household.parents()))
  var review = Review {}
  for label, entries in tree.grouping() {
    own = entries.map(entry => mentions.get(entry) else panic("a tree has only held entries"))
    known = Life.from_mentions(own) else continue
    review.check_entries(label, own)
    review.check_dates(label, known, is_spouse: spouses.has(label))
    review.lives[label] = known
  }

  for _, household in tree.households { review.check_household(household) }
  review.check_relatives(tree.households.values())
  Set.of(review.warnings).keys()  // Several households may give the same one.
}

fn Review.warn(edit self, kind: Kind, people: [Label], entries: [EntryId], message: Str) {
  @warnings.push(Warning { kind, people: copy people, entries: Set.of(entries).keys(), message })
}

// The first two entries that have the same key. Those whose key is none are left out.
fn first_clash(mentions: [Mention], key: fn(Mention) -> Int?) -> List<EntryId>? {
  var seen = Map<Int, EntryId>()
  for mention in mentions {
    shared = key(mention) else continue
    if seen.get(shared) is some(earlier) { return [earlier, mention.entry.id] }
    seen[shared] = mention.entry.id
  }

  none
}

fn entries_as(mentions: [Mention], role: Role) -> List<EntryId> {
  mentions.filter(it => it.entry.role == role).map(it => it.entry.id)
}

fn first_of_sex(mentions: [Mention], sex: Sex) -> EntryId? {
  mentions.first_where(it => it.entry.sex == sex)?.entry.id
}

fn Review.check_entries(edit self, label: Label, mentions: [Mention]) {
  baptisms = entries_as(mentions, :infant)
  if baptisms.size > 1 {
    @warn(:two_baptisms, [label], baptisms, "{label} is baptized more than once.")
  }

  burials = entries_as(mentions, :deceased)
  if burials.size > 1 {
    @warn(:two_burials, [label], burials, "{label} is buried more than once.")
  }

  if first_clash(mentions, it => it.record) is some(pair) {
    @warn(:twice_in_a_record, [label], pair, "{label} is two people in one record.")
  }

  if first_clash(mentions, it => if it.is_census { it.year } else { none }) is some(pair) {
    @warn(:twice_in_a_census, [label], pair, "{label} is counted twice in one census.")
  }

  if first_of_sex(mentions, :male) is some(man) and first_of_sex(mentions, :female) is some(woman) {
    @warn(:mixed_sexes, [label], [man, woman], "{label} is both male and female.")
  }
}

fn Review.check_dates(edit self, label: Label, known: Life, is_spouse: Bool) {
  (earliest, latest) = (known.earliest_birth, known.latest_birth)
  if earliest.year > latest.year {
    message = "{label} was born by {latest.year}, yet not before {earliest.year}."
    @warn(:no_year_of_birth, [label], latest.entries + earliest.entries, message)
  }

  death = known.dead_by else return
  seen = known.earliest_death
  if seen.year > death.year {
    message = "{label} was dead by {death.year}, yet has to be alive in {seen.year}."
    @warn(:alive_after_burial, [label], death.entries + seen.entries, message)
  } else if death.year - earliest.year < youngest_parent
      and (is_spouse or known.adulthood is not none) {
    var evidence = earliest.entries + death.entries
    if known.adulthood is some(entry) { evidence.push(entry) }
    message = "{label} was dead by {death.year}, too young to be a spouse or a parent."
    @warn(:died_too_young, [label], evidence, message)
  }
}

fn Review.check_household(edit self, household: Household) {
  places = [(household.husband, Parenthood.fatherhood), (household.wife, Parenthood.motherhood)]
  for (place, parenthood) in places {
    parent = place else continue
    @check_sex(parent, parenthood.sex)
    for child in household.children { @check_parent(parent, parenthood, child) }
  }

  if household.husband is some(husband) and household.wife is some(wife) {
    @check_couple(husband, wife)
    @check_couple(wife, husband)
  }
}

fn Review.check_sex(edit self, spouse: Label, sex: Sex) {
  known = @lives.get(spouse) else return
  (opposite, place) = if sex is :male { (Sex.female, "husband") } else { (Sex.male, "wife") }
  if first_of_sex(known.mentions, opposite) is some(entry) {
    @warn(:wrong_sex, [spouse], [entry], "{spouse} is {opposite.name}, yet is a {place}.")
  }
}

fn Review.check_couple(edit self, first: Label, second: Label) {
  death = @lives.get(first)?.latest_death() else return
  birth = @lives.get(second)?.earliest_birth else return
  if death.year < birth.year + youngest_parent {
    message = "{first} was dead by {death.year}, before {second} was old enough to marry."
    @warn(:lives_never_met, [first, second], death.entries + birth.entries, message)
  }
}

fn Review.check_parent(edit self, parent: Label, parenthood: Parenthood, child: Label) {
  (elder_earliest, elder_latest) = @birth_of(parent) else return
  (earliest, latest) = @birth_of(child) else return
  pair: List<Label> = [parent, child]

  if latest.year - elder_earliest.year < youngest_parent {
    message = "{parent} wasn't yet {youngest_parent} when {child} was born."
    @warn(:parent_too_young, pair, elder_earliest.entries + latest.entries, message)
  }

  if earliest.year - elder_latest.year > parenthood.oldest {
    message = "{parent} was over {parenthood.oldest} when {child} was born."
    @warn(:parent_too_old, pair, elder_latest.entries + earliest.entries, message)
  }

  if @lives.get(parent)?.dead_by is some(death)
      and earliest.year - death.year > parenthood.most_years_dead {
    message = "{parent} was dead by {death.year}, too early to be a parent of {child}."
    @warn(:born_after_burial, pair, death.entries + earliest.entries, message)
  }
}

// The earliest and the latest that it can have been.
fn Review.birth_of(self, person: Label) -> (Clue, Clue)? {
  known = try @lives.get(person)
  (known.earliest_birth, known.latest_birth)
}

// This comes last, and leaves out anyone whose dates have a warning already.
fn Review.check_relatives(edit self, households: [Household]) {
  named = Set.of(@warnings.filter(it => it.kind.is_about_dates).flat_map(it => it.people))
  for clash in chronology.clashes(households, @lives, left_out: named) {
    @warn(:dates_cannot_fit, clash.people, clash.entries, clash.message)
  }
}
