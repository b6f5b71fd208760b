import random
import ./archive
import ./dice { pick }
import ./fixtures { muddled_tree, true_tree }
import ./records { Entry }

// A record with one entry, for short.
data Line { role: Role, year: Int, age: Int? = none, sex: Sex = :male, remarks: List<Text> = [] }

fn he(role: Role, year: Int, age: Int? = none) -> Line { Line { role, year, age } }

fn she(role: Role, year: Int, age: Int? = none) -> Line { Line { role, year, age, sex: :female } }

fn late_husband(year: Int) -> Line {
  Line { role: :husband_of_deceased, year, remarks: ["miller", "the late"] }
}

fn record_of(id: Int, line: Line) -> Record {
  Line { role, year, age, sex, remarks } = line
  entry = Entry { id, role, forename: "J.", surname: "Q.", sex, age, remarks }
  register: records.Register = if role is :head | :child { :census } else { :baptisms }
  Record { id, register, parish: :aldwick, year, entries: [entry] }
}

// A tree and its records. An entry's id is its position in `lines`.
type Sketch { tree: Tree = Tree(), lines: List<Line> = [] }

// Entries are numbered from 0 in the order given, and so are households.
fn sketch(people: [(Label, List<Line>)], households: [Household]) -> Sketch {
  var drawn = Sketch {}
  for (label, lines) in people {
    drawn.tree.put_person(label, List.filled_by(lines.size, at => drawn.lines.size + at))
    drawn.lines.extend(lines)
  }

  for number, household in households { drawn.tree.put_household("{number}", household) }
  drawn
}

fn Sketch.warnings(self) -> List<Warning> {
  find(@tree, List.filled_by(@lines.size, id => record_of(id, @lines[id])))
}

// Each warning's kind, people and entries, the last two in sorted order.
fn Sketch.summary(self) -> List<Text> {
  @warnings().map(it => "{it.kind.name} {it.people.sorted().join(" ")} {it.entries.sorted()}")
}

// The warnings for a tree in which "a" has the first entries and "b" has the second.
fn warnings_for(first: [Line], second: [Line], household: Household) -> List<Warning> {
  sketch([("a", copy first), ("b", copy second)], [household]).warnings()
}

fn kinds(first: [Line], second: [Line] = [], household: Household = Household {}) -> List<Kind> {
  warnings_for(first, second, household).map(warning => warning.kind)
}

// Each warning's kind, people and entries.
fn evidence(first: [Line], second: [Line] = [], household: Household = Household {}) -> List<Text> {
  warnings_for(first, second, household)
    .map(it => "{it.kind.name} {it.people.join(" ")} {it.entries}")
}

test "some things happen only once in a life" {
  expect kinds([he(:infant, 1750), he(:infant, 1750)]) == [:two_baptisms]
  expect kinds([he(:deceased, 1750), he(:deceased, 1750)]) == [:two_burials]
  expect kinds([he(:head, 1851), he(:child, 1851)]) == [:twice_in_a_census]
  expect kinds([he(:head, 1851), he(:head, 1861), he(:groom, 1851), he(:groom, 1861)]) == []
  expect kinds([he(:infant, 1750), she(:bride, 1775)]) == [:mixed_sexes]
}

test "nobody is two people in one record" {
  var wedding = record_of(0, he(:groom, 1850)), tree = Tree()
  wedding.entries.extend(record_of(1, he(:grooms_father, 1850)).entries)
  tree.put_person("a", [0, 1])
  expect find(tree, [wedding]).map(it => (it.kind, it.entries)) == [(:twice_in_a_record, [0, 1])]
  expect find(tree, [wedding])[0].people == ["a"]
}

test "ages have to agree, as far as rounding allows" {
  expect kinds([he(:infant, 1800), he(:head, 1851, age: each(46, 56))]) == []
  expect kinds([he(:infant, 1800), he(:head, 1851, age: each(45, 57))]) == [:no_year_of_birth]
}

test "a child's age is nearly exact, and each role has its ages" {
  expect kinds([he(:infant, 1844), he(:child, 1851, age: 6)]) == []
  expect kinds([he(:infant, 1844), he(:child, 1851, age: 5)]) == [:no_year_of_birth]
  expect kinds([she(:infant, 1700), she(:bride, 1714), she(:mother, 1750)]) == []
  expect kinds([she(:infant, 1700), she(:bride, 1713)]) == [:no_year_of_birth]
  expect kinds([she(:infant, 1700), she(:mother, 1751)]) == [:no_year_of_birth]
  expect kinds([he(:infant, 1700), he(:deceased, 1806)]) == [:no_year_of_birth]
}

test "the dead may be named, but do nothing" {
  expect kinds([he(:deceased, 1840), he(:father, 1841), he(:brides_father, 1865)]) == []
  expect kinds([he(:deceased, 1840), he(:father, 1842)]) == [:alive_after_burial]
  expect kinds([she(:deceased, 1840), she(:mother, 1841)]) == [:alive_after_burial]
}

test "a parent has to be alive and of an age to have the child" {
  (fathered, borne) =
    (Household { husband: "a", children: ["b"] }, Household { wife: "a", children: ["b"] })
  expect kinds([he(:infant, 1700)], [he(:infant, each(1714, 1780))], fathered) == []
  expect kinds([he(:infant, 1700)], [he(:infant, 1713)], fathered) == [:parent_too_young]
  expect kinds([he(:infant, 1700)], [he(:infant, 1781)], fathered) == [:parent_too_old]
  expect kinds([she(:infant, 1700)], [he(:infant, 1751)], borne) == [:parent_too_old]
  expect kinds([he(:deceased, 1750)], [he(:infant, 1751)], fathered) == []
  expect kinds([he(:deceased, 1750)], [he(:infant, 1752)], fathered) == [:born_after_burial]
  expect kinds([she(:deceased, 1750)], [he(:infant, 1751)], borne) == [:born_after_burial]
  expect kinds([], [he(:infant, 1751)], borne) == []
}

test "a couple are a man and a woman whose lives met" {
  couple = Household { husband: "a", wife: "b" }
  expect kinds([he(:deceased, 1764)], [she(:infant, 1750)], couple) == []
  expect kinds([he(:deceased, 1763)], [she(:infant, 1750)], couple) == [:lives_never_met]
  expect kinds([he(:infant, 1750)], [she(:deceased, 1763)], couple) == [:lives_never_met]
  expect kinds([she(:infant, 1750)], [he(:infant, 1750)], couple) == [:wrong_sex, :wrong_sex]
}

test "someone who died as a child was nobody's spouse or parent" {
  baby = [he(:infant, 1828), he(:deceased, 1828, age: 0)]
  role = each(Role.grooms_father, :brides_father, :father_of_deceased, :husband_of_deceased)
  expect evidence(baby + [he(role, 1876)]) == ["died_too_young a [0, 1, 2]"]
  expect evidence(baby, [she(:bride, 1831)], Household { husband: "a", wife: "b" })
    == ["died_too_young a [0, 1]"]
  expect evidence(baby, [he(:deceased, 1857)], Household { husband: "a", children: ["b"] })
    == ["died_too_young a [0, 1]"]
}

test "someone who grew up was born at least 14 years before their burial" {
  (fathered, grown) =
    (Household { husband: "a", children: ["b"] }, [he(:deceased, 1800), he(:brides_father, 1840)])
  expect evidence([he(:infant, 1772)], grown, fathered) == []
  expect evidence([he(:infant, 1773)], grown, fathered) == ["parent_too_young a b [0, 1, 2]"]

  // His father isn't blamed if he can't have grown up at all.
  expect kinds([he(:infant, 1773)], grown + [he(:infant, 1799)], fathered) == [:died_too_young]
}

test "a couple's lives have to meet even if neither has a burial" {
  couple = Household { husband: "a", wife: "b" }
  expect kinds([he(:infant, 1709)], [she(:infant, 1800)], couple) == []
  expect kinds([he(:infant, 1709)], [she(:infant, each(1801, 1860))], couple) == [:lives_never_met]
}

test "a late husband had died by then" {
  expect kinds([late_husband(1762), he(:father, 1763)]) == []
  expect kinds([late_husband(1762), he(:father, each(1764, 1771))]) == [:alive_after_burial]
  expect kinds([he(:husband_of_deceased, 1762), he(:father, 1771)]) == []
}

// In these two tests, most people also have an entry that has no bearing, and so mustn't be named.
test "a warning about one life names that person, and the entries that clash" {
  (man, woman) = (he(:brides_father, 1860), she(:bride, 1830))
  (baptism, burial) = (he(:infant, 1800), he(:deceased, 1840))
  expect evidence([man, baptism, baptism, baptism]) == ["two_baptisms a [1, 2, 3]"]
  expect evidence([man], [man, burial, burial]) == ["two_burials b [2, 3]"]
  expect evidence([he(:head, 1841), he(:head, 1851), man, he(:child, 1851)])
    == ["twice_in_a_census a [1, 3]"]
  expect evidence([man], [woman, baptism]) == ["mixed_sexes b [2, 1]"]
  expect evidence([man, he(:head, 1851, age: 30), baptism]) == ["no_year_of_birth a [2, 1]"]
  expect evidence([baptism, he(:head, 1851), burial]) == ["alive_after_burial a [2, 1]"]
}

test "a warning about a household names the people concerned, and an entry of each" {
  couple = Household { husband: "a", wife: "b" }
  expect evidence([he(:infant, 1750)], [he(:infant, 1750)], couple) == ["wrong_sex b [1]"]
  expect evidence([he(:infant, 1750), she(:bride, 1775)], [], couple)
    == ["mixed_sexes a [0, 1]", "wrong_sex a [1]"]
  expect evidence(
    [he(:groom, 1740), he(:deceased, 1763)],
    [she(:bride, 1775), she(:infant, 1750)],
    couple,
  ) == ["lives_never_met a b [1, 3]"]
  expect evidence(
    [he(:groom, 1775), he(:infant, 1750)],
    [she(:bride, 1740), she(:deceased, 1763)],
    couple,
  ) == ["lives_never_met b a [3, 1]"]

  // Each was born in a range of years, whose start rests on one entry and whose end on another.
  fathered = Household { husband: "a", children: ["b"] }
  about_1750 = [he(:groom, 1780), he(:groom, 1765), he(:head, 1841, age: 90)]
  about_1850 = [he(:groom, 1880), he(:groom, 1865), he(:head, 1891, age: 40)]
  expect evidence(about_1850, about_1750, fathered) == ["parent_too_young a b [2, 4]"]
  expect evidence(about_1750, about_1850, fathered) == ["parent_too_old a b [1, 5]"]
  expect evidence([he(:groom, 1820), he(:deceased, 1830)], about_1850, fathered)
    == ["born_after_burial a b [1, 4]"]
}

fn baptized(year: Int) -> List<Line> { [he(:infant, year)] }

// "a" is the parent of "b" and "c", who are baptized in these years.
fn siblings(parent: [Line], sex: Sex, first: Int, second: Int) -> Sketch {
  var home = Household { children: ["b", "c"] }
  if sex is :male { home.husband = "a" } else { home.wife = "a" }
  sketch([("a", copy parent), ("b", baptized(first)), ("c", baptized(second))], [home])
}

test "a parent's children can't be too far apart, however little is known of the parent" {
  expect siblings([she(:bride, 1831)], :female, 1776, 1853).summary()
    == ["dates_cannot_fit a b c [1, 2]"]
  expect siblings([], :female, 1800, 1836).summary() == []
  expect siblings([], :female, 1800, 1837).summary() == ["dates_cannot_fit a b c [0, 1]"]
  expect siblings([], :male, 1800, 1866).summary() == []
  expect siblings([], :male, 1800, 1867).summary() == ["dates_cannot_fit a b c [0, 1]"]
}

fn grandchild_baptized(year: Int) -> Sketch {
  sketch(
    [("man", baptized(1800)), ("son", []), ("child", baptized(year))],
    [
      Household { husband: "man", children: ["son"] },
      Household { husband: "son", children: ["child"] },
    ],
  )
}

test "a man is at least 28 years older than his grandchild" {
  expect grandchild_baptized(1828).summary() == []

  var drawn = grandchild_baptized(1827)
  expect drawn.summary() == ["dates_cannot_fit child man son [0, 1]"]
  drawn.tree.remove_household("1")
  expect drawn.summary() == []
}

fn widows_child_baptized(year: Int) -> Sketch {
  sketch(
    [("man", [he(:infant, 1700), he(:deceased, 1740)]), ("wife", []), ("child", baptized(year))],
    [Household { husband: "man", wife: "wife" }, Household { wife: "wife", children: ["child"] }],
  )
}

test "a widow was old enough to marry before her husband died" {
  expect widows_child_baptized(1776).summary() == []
  expect widows_child_baptized(1777).summary() == ["dates_cannot_fit child man wife [1, 2]"]
}

test "separate slips in one family are each reported, without the relative who joins them" {
  drawn = sketch(
    [
      ("father", []),
      ("ann", []),
      ("ann-1", baptized(1800)),
      ("ann-2", baptized(1840)),
      ("mary", []),
      ("mary-1", baptized(1800)),
      ("mary-2", baptized(1840)),
    ],
    [
      Household { husband: "father", children: ["ann", "mary"] },
      Household { wife: "ann", children: ["ann-1", "ann-2"] },
      Household { wife: "mary", children: ["mary-1", "mary-2"] },
    ],
  )

  expect drawn.summary()
    == ["dates_cannot_fit ann ann-1 ann-2 [0, 1]", "dates_cannot_fit mary mary-1 mary-2 [2, 3]"]
}

test "a clash that has a kind of its own is reported once" {
  expect kinds(baptized(1800), baptized(1810), Household { husband: "a", children: ["b"] })
    == [:parent_too_young]
}

// The warning's people alone, with just the entries that it names.
fn cut_down_to(warning: Warning, tree: Tree) -> Tree {
  var cut = Tree()
  for person in warning.people {
    cut.put_person(person, warning.entries.filter(entry => tree.owners.get(entry) == person))
  }

  for label, household in tree.households {
    if not household.members().any(member => warning.people.has(member)) { continue }
    var kept = copy household
    for member in household.members() {
      if not warning.people.has(member) { kept = kept.without(member) }
    }

    cut.put_household(label, kept)
  }

  cut
}

test "every kind of warning names entries of its own people, which are enough to bring it about" {
  var seen = Set<Kind>()
  for seed in 0..4 {
    var rng = random.new(seed)
    (shelves, key) = archive.generate(u64(seed))
    tree = muddled_tree(edit rng, key, shelves.records)
    for warning in find(tree, shelves.records) {
      seen.add(warning.kind)
      expect Set.of(warning.entries.map(entry => tree.owners[entry])) == Set.of(warning.people)

      cited = shelves.records.filter(it => it.entries.any(entry => warning.entries.has(entry.id)))
      expect find(cut_down_to(warning, tree), cited).has(warning)
    }
  }

  expect seen == Set.of(Kind.all)
}

test "the real family never gets a warning, whether all of its records are held or a few" {
  for seed in 0..20 {
    (shelves, key) = archive.generate(u64(seed))
    held = shelves.records[..if seed % 2 == 0 { shelves.records.size } else { 100 }]
    expect find(true_tree(key, held), held) == []
  }
}

test "the real family gets no warning when any of its people are left with no entries" {
  for seed in 0..10 {
    var rng = random.new(seed)
    (shelves, key) = archive.generate(u64(seed))
    var tree = true_tree(key, shelves.records), people = tree.people.keys()
    rng.shuffle(edit people)
    for batch in people.chunks(40) {
      for person in batch { tree.put_person(person, []) }
      expect find(tree, shelves.records) == []
    }
  }
}

// A plain model of what's possible, which tries every year of birth and of death. Keep it apart
// from the code that it checks.
data Span { born: Int, died: Int }

fn Span.could_marry_in(self, year: Int) -> Bool { @born + 14 <= year <= @died }

fn Span.could_have_child_in(self, year: Int, sex: Sex) -> Bool {
  match sex {
    :male => 14 <= year - @born <= 80 and year <= @died + 1 and @died - @born >= 14
    :female => 14 <= year - @born <= 50 and year <= @died
  }
}

fn Span.fits(self, line: Line) -> Bool {
  Line { role, year, age, remarks, .. } = line
  if age is some(stated) and (year - @born - stated).abs() > if stated < 15 { 1 } else { 5 } {
    return false
  }

  if remarks.has("the late") and @died > year { return false }

  // For someone who is named beside a relative, the earliest that he could have had that child or
  // married that wife is the year that asks least of him.
  (fathered, married) = (max(@born + 14, year - 105), max(@born + 14, year - 105 + 14))
  match role {
    :infant => @born == year
    :deceased => @died == year
    :child | :lodger => @born <= year <= @died
    :groom | :bride | :head | :wife => @could_marry_in(year)
    :father => @could_have_child_in(year, :male)
    :mother => @could_have_child_in(year, :female)
    :grooms_father | :brides_father =>
      fathered <= year - 14 and @could_have_child_in(fathered, :male)
    :father_of_deceased => fathered <= year and @could_have_child_in(fathered, :male)
    :husband_of_deceased => married <= year and @could_marry_in(married) and year - @born <= 185
  }
}

// The longest life that fits these lines, for each year of birth that has one.
fn possible_spans(lines: [Line]) -> List<Span> {
  var spans = List<Span>()
  for born in 1500..2000 {
    if not lines.all(line => 0 <= line.year - born <= 200) { continue }  // This only saves time.
    for died in reverse born..=born + 105 {
      span = Span { born, died }
      if lines.all(line => span.fits(line)) {
        spans.push(span)
        break
      }
    }
  }

  spans
}

fn could_be(first: [Span], second: [Span], household: Household) -> Bool {
  if first.is_empty() or second.is_empty() { return false }
  if household.children.has("b") {
    sex: Sex = if household.husband == "a" { :male } else { :female }
    return first.any(a => second.any(b => a.could_have_child_in(b.born, sex)))
  }

  household.wife is none or first.any(a => second.any(b => {
    wedding = max(a.born, b.born) + 14
    a.could_marry_in(wedding) and b.could_marry_in(wedding)
  }))
}

// Most of the years are about one of the model's limits apart.
fn draw_lines(edit rng: random.Rng, count: Int) -> List<Line> {
  var lines = List<Line>()
  for _ in 0..count {
    gap = pick(edit rng, [0, 0, 14, 14, 28, 50, 80, 91, 105]) + rng.between(-2, 2)
    near = if lines.is_empty() {
      0
    } else {
      pick(edit rng, lines).year + pick(edit rng, [gap, -gap])
    }

    year = if 1700 <= near <= 1899 { near } else { rng.between(1700, 1899) }
    role = pick(edit rng, if rng.chance(0.4) { [Role.infant, :deceased][..] } else { Role.all[..] })
    has_age = role is :deceased | :groom | :bride | :head | :wife | :child | :lodger
    lines.push(
      if role is :husband_of_deceased and rng.chance(0.5) {
        late_husband(year)
      } else {
        he(role, year, age: if has_age and rng.chance(0.4) { rng.below(90) } else { none })
      }
    )
  }

  lines
}

test "one person, a couple, or a parent and child, are warned about dates exactly if none fit" {
  set_time_limit(2m)
  households: List<Household> = [
    Household {},
    Household { husband: "a", wife: "b" },
    Household { husband: "a", children: ["b"] },
    Household { wife: "a", children: ["b"] },
  ]

  var rng = random.new(1), possible = 0, impossible = 0, misjudged = List<Text>()
  for _ in 0..10_000 {
    lines = draw_lines(edit rng, rng.between(1, 5))
    cut = rng.between(0, min(lines.size, 3))
    (first, second) = (lines[..cut], lines[cut..])
    (firsts, seconds) = (possible_spans(first), possible_spans(second))
    for household in households {
      about_dates = kinds(first, second, household)
        .filter(it => it is not :two_baptisms | :two_burials | :twice_in_a_census | :wrong_sex)
      fits = could_be(firsts, seconds, household)
      if about_dates.is_empty() != fits { misjudged.push("{first} {second} {household}") }
      if fits { possible += 1 } else { impossible += 1 }
    }
  }

  expect misjudged.first_items(2).join("; ") == ""
  expect possible > 10_000 and impossible > 10_000
}
