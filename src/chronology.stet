// Finds dates that can't fit across several relatives, by trying to give everyone in a household a
// year of birth and a year of death.
import ./household { Household }
import ./label { Label }
import ./life { Clue, Life, Parenthood, longest_life, youngest_parent }
import ./records { EntryId }
import ./timeline { Event, Limit, Ring, Timeline, Years }

// These people can't all have lived as their entries and households say, though any fewer could. If
// their households alone rule it out, no entries are named.
pub data Clash { people: List<Label>, entries: List<EntryId>, message: Text }

type Person = Int  // A position in `Chronology.people`.

// The events are the year 0, which the records' years count from, and each birth and death.
const year_zero: Event = 0

fn birth(person: Person) -> Event { 2 * person + 1 }

fn death(person: Person) -> Event { 2 * person + 2 }

fn person_at(event: Event) -> Person? {
  if event == year_zero { none } else { (event - 1) / 2 }
}

// Why there's a limit.
data Reason { text: Text, entries: List<EntryId> }

// There's a reason for each of the timeline's limits, in the same order.
type Chronology { people: List<Label>, timeline: Timeline, reasons: List<Reason> = [] }

// No two clashes share a person, and those who aren't in one or left out have dates that fit.
pub fn clashes(
  households: [Household],
  lives: Map<Label, Life>,
  left_out: Set<Label>,
) -> List<Clash> {
  members = Set.of(households.flat_map(household => household.members()))
  people = members.difference(left_out).keys()
  numbers = Map.of_pairs(List.filled_by(people.size, person => (people[person], person)))
  var chronology = Chronology { people, timeline: Timeline(1 + 2 * people.size) }
  for person, label in people { chronology.limit_life(person, lives.get(label)) }
  for household in households { chronology.limit_household(household, numbers) }

  var years = chronology.nobody_placed(), found = List<Clash>()
  for person in 0..people.size {
    ring = chronology.place(edit years, person) else continue
    smallest = chronology.narrow(ring, years, newcomer: person)
    for other in chronology.people_in(smallest) { leave_out(edit years, other) }
    found.push(chronology.explain(smallest))
  }

  found
}

fn Chronology.limit(
  edit self,
  from: Event,
  to: Event,
  gap: Int,
  take text: Text,
  entries: [EntryId] = [],
) {
  @timeline.add(Limit { from, to, gap })
  @reasons.push(Reason { text, entries: copy entries })
}

fn Chronology.limit_life(edit self, person: Person, known: read Life?) {
  (born, died, name) = (birth(person), death(person), @people[person])
  @limit(born, died, 0, "{name} can't have died before being born")
  @limit(died, born, -longest_life, "{name} lived to {longest_life} at most")

  Life { earliest_birth, latest_birth, earliest_death, dead_by, .. } = known else return
  @not_before(born, earliest_birth)
  @not_after(born, latest_birth)
  @not_before(died, earliest_death)
  if dead_by is some(clue) { @not_after(died, clue) }
}

fn Chronology.not_before(edit self, event: Event, clue: Clue) {
  @limit(year_zero, event, clue.year, "{@describe(event)} in {clue.year} or later", clue.entries)
}

fn Chronology.not_after(edit self, event: Event, clue: Clue) {
  @limit(event, year_zero, -clue.year, "{@describe(event)} by {clue.year}", clue.entries)
}

// `numbers` has only the people who aren't left out.
fn Chronology.limit_household(edit self, household: Household, numbers: Map<Label, Person>) {
  spouses = household.parents().filter_map(label => numbers.get(label))
  for spouse in spouses {
    grew_up = "{@people[spouse]} lived to be {youngest_parent}, as a spouse or a parent"
    @limit(birth(spouse), death(spouse), youngest_parent, grew_up)

    parenthood: Parenthood = if household.husband == @people[spouse] {
      :fatherhood
    } else {
      :motherhood
    }

    for label in household.children {
      @limit_parent(spouse, parenthood, numbers.get(label) else continue)
    }
  }

  if spouses is [husband, wife] {
    @limit_couple(husband, wife)
    @limit_couple(wife, husband)
  }
}

fn Chronology.limit_couple(edit self, first: Person, second: Person) {
  text = "{@people[first]} lived until {@people[second]} was {youngest_parent} and could marry"
  @limit(birth(second), death(first), youngest_parent, text)
}

fn Chronology.limit_parent(edit self, parent: Person, parenthood: Parenthood, child: Person) {
  (name, born) = (@people[parent], @describe(birth(child)))
  grown = "{name} was at least {youngest_parent} when {born}"
  @limit(birth(parent), birth(child), youngest_parent, grown)

  young_enough = "{name} was at most {parenthood.oldest} when {born}"
  @limit(birth(child), birth(parent), -parenthood.oldest, young_enough)

  alive = match parenthood {
    :fatherhood => "{name} was alive in the year before {born}"
    :motherhood => "{name} was alive when {born}"
  }

  @limit(birth(child), death(parent), -parenthood.most_years_dead, alive)
}

fn Chronology.nobody_placed(self) -> Years {
  var years = @timeline.no_years()
  years[year_zero] = 0
  years
}

fn Chronology.place(self, edit years: Years, person: Person) -> Ring? {
  @timeline.place(edit years, birth(person)) else @timeline.place(edit years, death(person))
}

fn leave_out(edit years: Years, person: Person) {
  years[birth(person)] = none
  years[death(person)] = none
}

fn Chronology.people_in(self, ring: Ring) -> Set<Person> {
  Set.of(ring.filter_map(at => person_at(@timeline.limits[at].from)))
}

// A ring may go through more people than it needs to, so this tries it without each in turn, and
// then without the records. All but the newcomer have years that fit already.
fn Chronology.narrow(self, take ring: Ring, years: Years, newcomer: Person) -> Ring {
  var people = @people_in(ring)
  for spared in people.keys() {
    if spared == newcomer or not people.has(spared) { continue }
    var fewer = @years_of(people, years)
    leave_out(edit fewer, spared)
    leave_out(edit fewer, newcomer)
    ring = @place(edit fewer, newcomer) else continue
    people = @people_in(ring)
  }

  if not ring.any(at => @timeline.limits[at].from == year_zero) { return ring }
  var undated = @years_of(people, years)
  undated[year_zero] = none
  leave_out(edit undated, newcomer)
  @place(edit undated, newcomer) else ring
}

// Leaves out everyone but these people.
fn Chronology.years_of(self, people: Set<Person>, years: Years) -> Years {
  var kept = @timeline.no_years()
  kept[year_zero] = years[year_zero]
  for person in people {
    for event in [birth(person), death(person)] { kept[event] = years[event] }
  }

  kept
}

fn Chronology.describe(self, event: Event) -> Text {
  person = person_at(event) else panic("it's a birth or a death")
  "{@people[person]} {if event == birth(person) { "was born" } else { "died" }}"
}

// Where to start telling a ring: at a record's year, or else at the birth that has to come first.
fn Chronology.start_of(self, ring: Ring) -> Int {
  limits = ring.map(at => @timeline.limits[at])
  if limits.find_where(limit => limit.from == year_zero) is some(at) { return at }

  var start = 0, total = 0
  for at, limit in limits {
    total += limit.gap
    if total <= 0 { (start, total) = (at + 1, 0) }
  }

  start
}

// The message follows the ring a link at a time, until it comes to the limit that can't be kept.
fn Chronology.explain(self, ring: Ring) -> Clash {
  start = @start_of(ring)
  steps = ring[start..] + ring[..start]
  origin = @timeline.limits[steps[0]].from
  var message = "These can't all be true:", total = 0
  for at in steps[..steps.size - 1] {
    limit = @timeline.limits[at]
    total += limit.gap
    message.add(" {@reasons[at].text}")
    if limit.from != year_zero {
      message.add(", so {@describe(limit.to)} {@at_least(total, after: origin)}")
    }

    message.add(";")
  }

  Clash {
    people: @people_in(steps).keys().map(person => @people[person]),
    entries: steps.flat_map(at => @reasons[at].entries),
    message: "{message} yet {@reasons[steps[steps.size - 1]].text}.",
  }
}

fn Chronology.at_least(self, years: Int, after: Event) -> Text {
  if after == year_zero { return "in {years} or later" }
  "at least {years.with_noun("year", "years")} after {@describe(after)}"
}
