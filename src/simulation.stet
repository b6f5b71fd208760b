// Invents a family, by living through two centuries a year at a time.
//
// As in a one-name study, it follows those who bear the surname. So a daughter drops out of sight
// when she marries another name, and a wife comes into sight at her wedding.
import random { Rng }
import ./county { Parish, Year, census_years, first_year, last_year }
import ./dice { pick }
import ./family { Event, Family, Happening, History, Person, PersonId }
import ./names { Forename, Sex }

// The number of men of an age to raise children is kept near this range, so that the name neither
// dies out nor swamps the archive.
const fewest_lines = 4
const most_lines = 6

const trades: List<Text> = [
  "labourer", "weaver", "blacksmith", "carpenter", "miller", "shoemaker", "farmer", "boatman",
]

type World {
  rng: Rng,
  year: Year = first_year,
  family: Family,
  events: List<Event> = [],
  homes: Map<PersonId, Parish> = Map(),  // Everyone who is alive and in sight.
}

pub fn simulate_history(edit rng: Rng) -> History {
  family = Family { surname: pick(edit rng, names.family_surnames) }
  var world = World { rng: random.new(rng.next()), family }
  for year in first_year..=last_year {
    world.year = year
    world.arrivals()
    world.weddings()
    world.births()
    world.moves()
    if census_years.has(year) { world.take_census() }
    world.deaths()
  }

  History { family: world.family, events: world.events }
}

fn World.person(self, id: PersonId) -> read Person { @family.people[id] }

fn World.age(self, id: PersonId) -> Int { @year - @person(id).born }

fn World.home(self, id: PersonId) -> Parish { @homes.get(id) else panic("they're in sight") }

fn World.spouse(self, id: PersonId) -> PersonId? {
  latest = try @person(id).spouses.last()
  if @homes.has(latest) { latest } else { none }
}

fn World.add(edit self, take person: Person) -> PersonId {
  @family.people.push(person)
  @family.people.size - 1
}

// Adds someone whose parents are unknown.
fn World.add_stranger(edit self, sex: Sex, surname: Str, age: Int) -> PersonId {
  forename = pick(edit @rng, names.forenames_for(sex))
  trade = @choose_trade(sex, father: none)
  @add(Person { forename, surname, born: @year - age, trade })
}

// The registers only give men's trades. A son tends to follow his father's.
fn World.choose_trade(edit self, sex: Sex, father: PersonId?) -> Text? {
  if sex is :female { return none }
  if father is some(id) and @rng.chance(0.6) { return @person(id).trade }
  pick(edit @rng, trades)
}

fn World.note(edit self, parish: Parish, take what: Happening) {
  @events.push(Event { year: @year, parish, what })
}

fn World.men_aged(self, youngest: Int, oldest: Int) -> Int {
  @homes.count((id, _) => @person(id).sex() is :male and youngest <= @age(id) <= oldest)
}

// The founders arrive like this, and so does an unrelated namesake whenever the family runs low.
fn World.arrivals(edit self) {
  while @men_aged(0, 45) < fewest_lines {
    man = @add_stranger(:male, copy @family.surname, age: @rng.between(21, 27))
    @homes[man] = if @year == first_year { :coldmere } else { pick(edit @rng, Parish.all) }
  }
}

fn World.weddings(edit self) {
  for id in @homes.keys() {
    if not @is_free_to_marry(id) or not @rng.chance(0.14) { continue }
    match @person(id).sex() {
      :male => @marry_in(id)
      :female => @marry_out(id)
    }
  }
}

fn World.is_free_to_marry(self, id: PersonId) -> Bool {
  match @person(id).sex() {
    :male => @spouse(id) is none and 21 <= @age(id) <= 55
    :female => @person(id).spouses.is_empty() and 19 <= @age(id) <= 36
  }
}

fn World.marry_in(edit self, groom: PersonId) {
  home = @home(groom)
  cousin = if @rng.chance(0.15) { @eligible_cousin(groom) } else { none }
  bride = cousin else {
    surname = pick(edit @rng, names.other_surnames)
    stranger = @add_stranger(:female, surname, age: @rng.between(19, min(@age(groom) + 2, 38)))
    @homes[stranger] = if @rng.chance(0.6) { home } else { pick(edit @rng, home.neighbors()) }
    stranger
  }

  @wed(groom, bride, grooms_parish: home)
  @homes[bride] = home
}

fn World.marry_out(edit self, bride: PersonId) {
  surname = pick(edit @rng, names.other_surnames)
  groom = @add_stranger(:male, surname, age: @age(bride) + @rng.between(2, 8))
  @wed(groom, bride, grooms_parish: @home(bride))
  _ = @homes.swap_remove(bride)
}

// A wedding is in the bride's parish.
fn World.wed(edit self, groom: PersonId, bride: PersonId, grooms_parish: Parish) {
  @family.people[groom].spouses.push(bride)
  @family.people[bride].spouses.push(groom)
  @note(@home(bride), :wedding(groom, bride, grooms_parish))
}

fn World.eligible_cousin(self, groom: PersonId) -> PersonId? {
  @homes.keys().first_where(id => {
    @person(id).sex() is :female
      and @is_free_to_marry(id)
      and (@age(id) - @age(groom)).abs() <= 10
      and not @is_close_kin(id, groom)
      and not @is_close_kin(groom, id)
  })
}

// Whether `elder` is the other's sibling, aunt or uncle.
fn World.is_close_kin(self, elder: PersonId, other: PersonId) -> Bool {
  parents = @person(other).parents()
  forebears = parents + parents.flat_map(parent => @person(parent).parents())
  @person(elder).parents().any(parent => forebears.has(parent))
}

fn World.births(edit self) {
  for mother in @homes.keys() {
    father = @spouse(mother) else continue
    if @person(mother).sex() is :male or @age(mother) > 43 { continue }
    children = @homes.keys().filter(id => @person(id).father == father)
    if children.any(child => @age(child) < 2) or not @rng.chance(0.36) { continue }

    forename = @choose_forename(father, mother, taken: children.map(id => @person(id).forename))
    trade = @choose_trade(forename.sex, father)
    birthplace = @home(mother)
    surname = @family.surname
    child = @add(Person { forename, surname, born: @year, birthplace, trade, father, mother })
    @homes[child] = birthplace
    @note(birthplace, :birth(child))
  }
}

// A child is usually named for a grandparent, and then for a parent. The name of a child who has
// died is free to be used again.
fn World.choose_forename(
  edit self,
  father: PersonId,
  mother: PersonId,
  taken: [Forename],
) -> Forename {
  suitable = names.forenames_for(pick(edit @rng, Sex.all))
  free = suitable.filter(name => not taken.has(name))
  honored = (@person(father).parents() + [father, mother]).map(id => @person(id).forename)
  if honored.first_where(name => free.has(name)) is some(name) and @rng.chance(0.8) { return name }
  pick(edit @rng, if free.is_empty() { suitable } else { free })
}

// A wife lives with her husband, and those who never married live with a parent while they have
// one.
fn World.head_of(self, id: PersonId) -> PersonId {
  person = @person(id)
  if person.sex() is :female and @spouse(id) is some(husband) { return husband }
  if not person.spouses.is_empty() { return id }
  person.parents().first_where(parent => @homes.has(parent)) else id
}

fn World.heads(self) -> List<PersonId> { @homes.keys().filter(id => @head_of(id) == id).sorted() }

// The others who live with `head`, oldest first.
fn World.dependents(self, head: PersonId) -> List<PersonId> {
  @homes.keys()
    .filter(id => id != head and @head_of(id) == head)
    .sorted_by(id => (@person(id).born, id))
}

fn World.moves(edit self) {
  for head in @heads() {
    if not @rng.chance(0.03) { continue }
    parish = pick(edit @rng, @home(head).neighbors())
    for id in @dependents(head) + [head] { @homes[id] = parish }
  }

  // When the county is crowded, single men leave it for good.
  for id in @homes.keys() {
    is_single_man = @person(id).sex() is :male and @person(id).spouses.is_empty() and @age(id) >= 18
    if is_single_man and @men_aged(18, 45) > most_lines and @rng.chance(0.5) {
      _ = @homes.swap_remove(id)
    }
  }
}

fn World.take_census(edit self) {
  for head in @heads() { @note(@home(head), :census(head, @dependents(head))) }
}

table yearly_risk_of_death(age: Int) -> F64 {
  0       => 0.12
  1..=4   => 0.03
  5..=44  => 0.009
  45..=64 => 0.025
  65..=79 => 0.09
  80..=94 => 0.25
  else    => 1.0
}

fn World.deaths(edit self) {
  for id in @homes.keys() {
    if not @rng.chance(yearly_risk_of_death(@age(id))) { continue }
    @family.people[id].died = @year
    @note(@home(id), :death(id))
    _ = @homes.swap_remove(id)
  }
}
