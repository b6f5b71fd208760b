import random
import ./archive
import ./date_model { could_be, is_possible, possible_spans, relative_of }
import ./fixtures { muddled_tree, record_of, true_tree }
import ./random_sketches { draw_family, draw_lines, draw_ring }
import ./records { Entry }
import ./sketches { Line, Sketch, he, late_husband, she, sketch }

fn Sketch.warnings(self) -> List<Warning> { find(@tree, @held()) }

// Each warning's kind, people and entries, in the order in which it gives them.
fn Sketch.summary(self) -> List<Text> {
  @warnings().map(it => "{it.kind.name} {it.people.join(" ")} {it.entries}")
}

// A tree in which "a" has the first entries and "b" has the second.
fn pair(first: [Line], second: [Line], household: Household) -> Sketch {
  sketch([("a", copy first), ("b", copy second)], [household])
}

fn evidence(first: [Line], second: [Line] = [], household: Household = Household {}) -> List<Text> {
  pair(first, second, household).summary()
}

fn kinds(first: [Line], second: [Line] = [], household: Household = Household {}) -> List<Kind> {
  pair(first, second, household).warnings().map(warning => warning.kind)
}

fn messages(first: [Line], second: [Line] = [], household: Household = Household {}) -> List<Text> {
  pair(first, second, household).warnings().map(warning => warning.message)
}

// This is NOTES.md's list. It doesn't ask `Kind`, so that a slip in that table is noticed.
fn is_about_dates(warning: Warning) -> Bool {
  warning.kind is not :two_baptisms | :two_burials | :twice_in_a_record | :twice_in_a_census
    | :mixed_sexes | :wrong_sex
}

test "some things happen only once in a life" {
  expect kinds([he(:infant, 1750), he(:infant, 1750)]) == [:two_baptisms]
  expect kinds([he(:deceased, 1750), he(:deceased, 1750)]) == [:two_burials]
  expect kinds([he(:head, 1851), he(:child, 1851)]) == [:twice_in_a_census]
  expect kinds([he(:head, 1851), he(:head, 1861), he(:groom, 1851), he(:groom, 1861)]) == []
  expect kinds([he(:infant, 1750), she(:bride, 1775)]) == [:mixed_sexes]
}

test "nobody is two people in one record" {
  wedding = record_of(0, :marriages, 1850, [(0, :groom), (1, :grooms_father)])
  var tree = Tree()
  tree.put_person("a", [0, 1])
  expect find(tree, [wedding]).map(it => (it.kind, it.entries)) == [(:twice_in_a_record, [0, 1])]
  expect find(tree, [wedding])[0].people == ["a"]
}

test "ages have to agree, as far as rounding allows" {
  expect kinds([he(:infant, 1800), he(:head, 1851, age: each(46, 56))]) == []
  expect kinds([he(:infant, 1800), he(:head, 1851, age: each(45, 57))]) == [:no_year_of_birth]
}

test "a child's age is nearly exact, and each role has its ages" {
  expect kinds([he(:infant, 1844), he(:child, 1851, age: 6)]) == []
  expect kinds([he(:infant, 1844), he(:child, 1851, age: 5)]) == [:no_year_of_birth]
  expect kinds([she(:infant, 1700), she(:bride, 1714), she(:mother, 1750)]) == []
  expect kinds([she(:infant, 1700), she(:bride, 1713)]) == [:no_year_of_birth]
  expect kinds([she(:infant, 1700), she(:mother, 1751)]) == [:no_year_of_birth]
  expect kinds([he(:infant, 1700), he(:deceased, 1806)]) == [:no_year_of_birth]
}

test "the dead may be named, but do nothing" {
  expect kinds([he(:deceased, 1840), he(:father, 1841), he(:brides_father, 1865)]) == []
  expect kinds([he(:deceased, 1840), he(:father, 1842)]) == [:alive_after_burial]
  expect kinds([she(:deceased, 1840), she(:mother, 1841)]) == [:alive_after_burial]
}

test "a parent has to be alive and of an age to have the child" {
  (fathered, borne) =
    (Household { husband: "a", children: ["b"] }, Household { wife: "a", children: ["b"] })
  expect kinds([he(:infant, 1700)], [he(:infant, each(1714, 1780))], fathered) == []
  expect kinds([he(:infant, 1700)], [he(:infant, 1713)], fathered) == [:parent_too_young]
  expect kinds([he(:infant, 1700)], [he(:infant, 1781)], fathered) == [:parent_too_old]
  expect kinds([she(:infant, 1700)], [he(:infant, 1751)], borne) == [:parent_too_old]
  expect kinds([he(:deceased, 1750)], [he(:infant, 1751)], fathered) == []
  expect kinds([he(:deceased, 1750)], [he(:infant, 1752)], fathered) == [:born_after_burial]
  expect kinds([she(:deceased, 1750)], [he(:infant, 1751)], borne) == [:born_after_burial]
  expect kinds([], [he(:infant, 1751)], borne) == []
}

test "a couple are a man and a woman whose lives met" {
  couple = Household { husband: "a", wife: "b" }
  expect kinds([he(:deceased, 1764)], [she(:infant, 1750)], couple) == []
  expect kinds([he(:deceased, 1763)], [she(:infant, 1750)], couple) == [:lives_never_met]
  expect kinds([he(:infant, 1750)], [she(:deceased, 1763)], couple) == [:lives_never_met]
  expect kinds([she(:infant, 1750)], [he(:infant, 1750)], couple) == [:wrong_sex, :wrong_sex]
}

test "someone who died as a child was nobody's spouse or parent" {
  baby = [he(:infant, 1828), he(:deceased, 1828, age: 0)]
  role = each(Role.grooms_father, :brides_father, :father_of_deceased, :husband_of_deceased)
  expect evidence(baby + [he(role, 1876)]) == ["died_too_young a [0, 1, 2]"]
  expect evidence(baby, [she(:bride, 1831)], Household { husband: "a", wife: "b" })
    == ["died_too_young a [0, 1]"]
  expect evidence(baby, [he(:deceased, 1857)], Household { husband: "a", children: ["b"] })
    == ["died_too_young a [0, 1]"]
}

test "someone who grew up was born at least 14 years before their burial" {
  (fathered, grown) =
    (Household { husband: "a", children: ["b"] }, [he(:deceased, 1800), he(:brides_father, 1840)])
  expect evidence([he(:infant, 1772)], grown, fathered) == []
  expect evidence([he(:infant, 1773)], grown, fathered) == ["parent_too_young a b [0, 1, 2]"]

  // His father isn't blamed if he can't have grown up at all.
  expect kinds([he(:infant, 1773)], grown + [he(:infant, 1799)], fathered) == [:died_too_young]
}

test "a couple's lives have to meet even if neither has a burial" {
  couple = Household { husband: "a", wife: "b" }
  expect kinds([he(:infant, 1709)], [she(:infant, 1800)], couple) == []
  expect kinds([he(:infant, 1709)], [she(:infant, each(1801, 1860))], couple) == [:lives_never_met]
}

test "a late husband had died by then" {
  expect kinds([late_husband(1762), he(:father, 1763)]) == []
  expect kinds([late_husband(1762), he(:father, each(1764, 1771))]) == [:alive_after_burial]
  expect kinds([he(:husband_of_deceased, 1762), he(:father, 1771)]) == []
}

test "the age at a child's burial binds the father whom it names" {
  father = he(:father_of_deceased, 1872)
  of_a_baby = father.beside(:deceased, age: 0)
  expect evidence([he(:infant, each(1702, 1790)), of_a_baby]) == ["no_year_of_birth a [0, 1]"]
  expect evidence([he(:infant, 1791), of_a_baby]) == []
  expect evidence([he(:infant, 1702), father.beside(:deceased, age: none)]) == []
}

test "a groom's or a bride's age binds their own father, and not the other's" {
  (role, child, in_law) =
    each((Role.grooms_father, Role.groom, Role.bride), (:brides_father, :bride, :groom))
  wedding = he(role, 1860).beside(in_law, age: 50)
  father = wedding.beside(child, age: 30)
  for year in [1745, 1821] { expect evidence([he(:infant, year), father]) == [] }
  expect evidence([he(:infant, 1744), father]) == ["no_year_of_birth a [0, 1]"]
  expect evidence([he(:infant, 1822), father]) == ["no_year_of_birth a [1, 0]"]
  expect evidence([he(:deceased, 1824), father]) == []
  expect evidence([he(:deceased, 1823), father]) == ["alive_after_burial a [0, 1]"]
  expect evidence([he(:infant, 1822), wedding.beside(child, age: none)]) == []
}

test "the age at a wife's burial binds the husband whom it names" {
  husband = he(:husband_of_deceased, 1850).beside(:deceased, age: 40)
  expect evidence([he(:deceased, 1819), husband]) == []
  expect evidence([he(:deceased, 1818), husband]) == ["alive_after_burial a [0, 1]"]
  expect evidence([he(:infant, 1714), husband]) == []
  expect evidence([he(:infant, 1713), husband]) == ["no_year_of_birth a [0, 1]"]
}

test "a husband was born at most 185 years before his wife's burial, however old she was" {
  husband = he(:husband_of_deceased, 1890).beside(:deceased, age: 100)
  expect kinds([he(:infant, 1705), husband]) == []
  expect kinds([he(:infant, 1704), husband]) == [:no_year_of_birth]
}

test "an age in a baptism or a census binds nobody else" {
  expect kinds([he(:infant, 1830), he(:head, 1851).beside(:child, age: 20)]) == []
  expect kinds([he(:infant, 1830), he(:father, 1851).beside(:infant, age: 20)]) == []
}

// In these two tests, most people also have an entry that has no bearing, and so mustn't be named.
test "a warning about one life names that person, and the entries that clash" {
  (man, woman) = (he(:brides_father, 1860), she(:bride, 1830))
  (baptism, burial) = (he(:infant, 1800), he(:deceased, 1840))
  expect evidence([man, baptism, baptism, baptism]) == ["two_baptisms a [1, 2, 3]"]
  expect evidence([man], [man, burial, burial]) == ["two_burials b [2, 3]"]
  expect evidence([he(:head, 1841), he(:head, 1851), man, he(:child, 1851)])
    == ["twice_in_a_census a [1, 3]"]
  expect evidence([man], [woman, baptism]) == ["mixed_sexes b [2, 1]"]
  expect evidence([man, he(:head, 1851, age: 30), baptism]) == ["no_year_of_birth a [2, 1]"]
  expect evidence([baptism, he(:head, 1851), burial]) == ["alive_after_burial a [2, 1]"]
}

test "a warning about a household names the people concerned, and an entry of each" {
  couple = Household { husband: "a", wife: "b" }
  expect evidence([he(:infant, 1750)], [he(:infant, 1750)], couple) == ["wrong_sex b [1]"]
  expect evidence([he(:infant, 1750), she(:bride, 1775)], [], couple)
    == ["mixed_sexes a [0, 1]", "wrong_sex a [1]"]
  expect evidence(
    [he(:groom, 1740), he(:deceased, 1763)],
    [she(:bride, 1775), she(:infant, 1750)],
    couple,
  ) == ["lives_never_met a b [1, 3]"]
  expect evidence(
    [he(:groom, 1775), he(:infant, 1750)],
    [she(:bride, 1740), she(:deceased, 1763)],
    couple,
  ) == ["lives_never_met b a [3, 1]"]

  // Each was born in a range of years, whose start rests on one entry and whose end on another.
  fathered = Household { husband: "a", children: ["b"] }
  about_1750 = [he(:groom, 1780), he(:groom, 1765), he(:head, 1841, age: 90)]
  about_1850 = [he(:groom, 1880), he(:groom, 1865), he(:head, 1891, age: 40)]
  expect evidence(about_1850, about_1750, fathered) == ["parent_too_young a b [2, 4]"]
  expect evidence(about_1750, about_1850, fathered) == ["parent_too_old a b [1, 5]"]
  expect evidence([he(:groom, 1820), he(:deceased, 1830)], about_1850, fathered)
    == ["born_after_burial a b [1, 4]"]
}

test "a warning about a household gives the limit or the year that rules it out" {
  (fathered, couple) =
    (Household { husband: "a", children: ["b"] }, Household { husband: "a", wife: "b" })
  expect messages([he(:infant, 1700)], [he(:infant, 1713)], fathered)
    == ["a wasn't yet 14 when b was born."]
  expect messages([he(:infant, 1700)], [he(:infant, 1781)], fathered)
    == ["a was over 80 when b was born."]
  expect messages([he(:deceased, 1750)], [he(:infant, 1752)], fathered)
    == ["a was dead by 1750, too early to be a parent of b."]
  expect messages([he(:deceased, 1763)], [she(:infant, 1750)], couple)
    == ["a was dead by 1763, before b was old enough to marry."]
}

test "a warning about a father's or a husband's entry gives the year that it asks of him" {
  expect messages([he(:deceased, 1840), he(:father, 1842)])
    == ["a was dead by 1840, yet has to be alive in 1841."]
  expect messages([he(:infant, 1702), he(:father_of_deceased, 1872).beside(:deceased, age: 0)])
    == ["a was born by 1702, yet not before 1791."]
  expect messages([he(:deceased, 1823), he(:grooms_father, 1860).beside(:groom, age: 30)])
    == ["a was dead by 1823, yet has to be alive in 1824."]
  expect messages([he(:deceased, 1818), he(:husband_of_deceased, 1850).beside(:deceased, age: 40)])
    == ["a was dead by 1818, yet has to be alive in 1819."]
}

test "a slip that's repeated in several households is listed once, where it first was" {
  expect sketch([("ann", [she(:infant, 1800)])], List.filled(3, Household { husband: "ann" }))
      .summary()
    == ["wrong_sex ann [0]"]

  var drawn = sketch(
    [("john", [he(:infant, 1702)]), ("sarah", [she(:infant, 1858)])],
    List.filled(3, Household { husband: "john", wife: "sarah" }),
  )

  expect drawn.summary() == ["lives_never_met john sarah [0, 1]"]
  drawn.tree.put_household("3", Household { husband: "sarah", wife: "john" })
  expect drawn.summary()
    == ["lives_never_met john sarah [0, 1]", "wrong_sex sarah [1]", "wrong_sex john [0]"]
}

test "two warnings of one kind about one person are both listed if they differ" {
  drawn = sketch(
    [("pat", [he(:infant, 1800), she(:bride, 1825)])],
    [Household { husband: "pat" }, Household { wife: "pat" }],
  )

  expect drawn.summary() == ["mixed_sexes pat [0, 1]", "wrong_sex pat [1]", "wrong_sex pat [0]"]
}

test "someone with no entries may be both a husband and a wife" {
  expect sketch([("pat", [])], [Household { husband: "pat" }, Household { wife: "pat" }]).summary()
    == []
}

fn baptized(year: Int) -> List<Line> { [he(:infant, year)] }

// "a" is the parent of "b" and "c", who are baptized in these years.
fn siblings(parent: [Line], sex: Sex, first: Int, second: Int) -> Sketch {
  var home = Household { children: ["b", "c"] }
  if sex is :male { home.husband = "a" } else { home.wife = "a" }
  sketch([("a", copy parent), ("b", baptized(first)), ("c", baptized(second))], [home])
}

test "a parent's children can't be too far apart, however little is known of the parent" {
  expect siblings([she(:bride, 1831)], :female, 1776, 1853).summary()
    == ["dates_cannot_fit c a b [2, 1]"]
  expect siblings([], :female, 1800, 1836).summary() == []
  expect siblings([], :female, 1800, 1837).summary() == ["dates_cannot_fit c a b [1, 0]"]
  expect siblings([], :male, 1800, 1866).summary() == []
  expect siblings([], :male, 1800, 1867).summary() == ["dates_cannot_fit c a b [1, 0]"]
}

fn grandchild_baptized(year: Int) -> Sketch {
  sketch(
    [("man", baptized(1800)), ("son", []), ("child", baptized(year))],
    [
      Household { husband: "man", children: ["son"] },
      Household { husband: "son", children: ["child"] },
    ],
  )
}

test "a man is at least 28 years older than his grandchild" {
  expect grandchild_baptized(1828).summary() == []

  var drawn = grandchild_baptized(1827)
  expect drawn.summary() == ["dates_cannot_fit man son child [0, 1]"]
  drawn.tree.remove_household("1")
  expect drawn.summary() == []
}

fn widows_child_baptized(year: Int) -> Sketch {
  sketch(
    [("man", [he(:infant, 1700), he(:deceased, 1740)]), ("wife", []), ("child", baptized(year))],
    [Household { husband: "man", wife: "wife" }, Household { wife: "wife", children: ["child"] }],
  )
}

test "a widow was old enough to marry before her husband died" {
  expect widows_child_baptized(1776).summary() == []
  expect widows_child_baptized(1777).summary() == ["dates_cannot_fit child wife man [2, 1]"]
}

// "a" has this burial, and a son with no entries, whose child is baptized in `year`.
fn grandchild_of_the_dead(home: Household, burial: Line, year: Int) -> List<Text> {
  sketch(
    [("a", [burial]), ("b", []), ("c", baptized(year))],
    [home, Household { husband: "b", children: ["c"] }],
  ).summary()
}

test "someone with no entries was born by their mother's death, or the year after their father's" {
  (fathered, borne) =
    (Household { husband: "a", children: ["b"] }, Household { wife: "a", children: ["b"] })
  clash: List<Text> = ["dates_cannot_fit c b a [1, 0]"]
  expect grandchild_of_the_dead(fathered, he(:deceased, 1750), 1831) == []
  expect grandchild_of_the_dead(fathered, he(:deceased, 1750), 1832) == clash
  expect grandchild_of_the_dead(borne, she(:deceased, 1750), 1830) == []
  expect grandchild_of_the_dead(borne, she(:deceased, 1750), 1831) == clash
}

test "separate slips in one family are each reported, without the relative who joins them" {
  drawn = sketch(
    [
      ("father", []),
      ("ann", []),
      ("ann-1", baptized(1800)),
      ("ann-2", baptized(1840)),
      ("mary", []),
      ("mary-1", baptized(1800)),
      ("mary-2", baptized(1840)),
    ],
    [
      Household { husband: "father", children: ["ann", "mary"] },
      Household { wife: "ann", children: ["ann-1", "ann-2"] },
      Household { wife: "mary", children: ["mary-1", "mary-2"] },
    ],
  )

  expect drawn.summary()
    == ["dates_cannot_fit ann-2 ann ann-1 [1, 0]", "dates_cannot_fit mary-2 mary mary-1 [3, 2]"]
}

test "a clash across relatives is told a link at a time, with its years" {
  expect siblings([], :female, 1800, 1837).warnings()[0].message
    == "These can't all be true: c was born in 1837 or later;"
      + " a was at most 50 when c was born, so a was born in 1787 or later;"
      + " a was at least 14 when b was born, so b was born in 1801 or later;"
      + " yet b was born by 1800."
  expect widows_child_baptized(1777).warnings()[0].message
    == "These can't all be true: child was born in 1777 or later;"
      + " wife was at most 50 when child was born, so wife was born in 1727 or later;"
      + " man lived until wife was 14 and could marry, so man died in 1741 or later;"
      + " yet man died by 1740."
}

// A line of people with no entries, from "0" down to `last`, whose mother is "0" too.
fn mother_of_her_descendant(last: Int) -> Sketch {
  people: List<(Label, List<Line>)> = List.filled_by(last + 1, number => ("{number}", []))
  var households = List.filled_by(last, at => Household { wife: "{at}", children: ["{at + 1}"] })
  households[last - 1] = Household { ..households[last - 1], husband: "{last - 1}", wife: "0" }
  households.rotate_left(each(0..last))
  sketch(people, households)
}

test "people can clash with no entries at all, and then the message gives the gap" {
  expect mother_of_her_descendant(3).summary() == []

  drawn = mother_of_her_descendant(4)
  expect drawn.summary() == ["dates_cannot_fit 0 1 2 3 4 []"]
  expect drawn.warnings()[0].message
    == "These can't all be true:"
      + " 0 was at least 14 when 1 was born, so 1 was born at least 14 years after 0 was born;"
      + " 1 was at least 14 when 2 was born, so 2 was born at least 28 years after 0 was born;"
      + " 2 was at least 14 when 3 was born, so 3 was born at least 42 years after 0 was born;"
      + " 3 was at least 14 when 4 was born, so 4 was born at least 56 years after 0 was born;"
      + " yet 0 was at most 50 when 4 was born."
}

// Mary's great-grandson has a child "d", by `wife`. The households are saved in every order.
fn marys_line(wife: Label?, d_baptized: Int) -> Sketch {
  var households: List<Household> = [
    Household { wife: "mary", children: ["a"] },
    Household { husband: "a", children: ["b"] },
    Household { husband: "b", children: ["c"] },
    Household { husband: "c", wife, children: ["d"] },
  ]

  for at in 1..households.size { households.swap(at, each(0..at + 1)) }
  sketch(
    [("mary", [she(:infant, 1754)]), ("a", []), ("b", []), ("c", []), ("d", baptized(d_baptized))],
    households,
  )
}

test "links that no years could fit aren't blamed on the entries of those in them" {
  drawn = marys_line("mary", 1799)
  expect drawn.summary() == ["dates_cannot_fit mary a b c d []"]
  expect drawn.warnings()[0].message.ends_with(
    "d was born at least 56 years after mary was born; yet mary was at most 50 when d was born."
  )
}

test "entries are still named where other years would fit the people who are named" {
  expect marys_line(none, 1799).summary() == ["dates_cannot_fit mary a b c d [0, 1]"]
  expect marys_line("mary", 1814).summary() == ["parent_too_old mary d [0, 1]"]
}

test "a warning that isn't about dates doesn't hide one that is" {
  expect siblings([he(:groom, 1831)], :female, 1800, 1837).summary()
    == ["wrong_sex a [0]", "dates_cannot_fit c a b [2, 1]"]
}

test "a clash that has a kind of its own is reported once" {
  expect kinds(baptized(1800), baptized(1810), Household { husband: "a", children: ["b"] })
    == [:parent_too_young]
}

// The warning's people alone, with just the entries that it names.
fn cut_down_to(warning: Warning, tree: Tree) -> Tree {
  var cut = Tree()
  for person in warning.people {
    cut.put_person(person, warning.entries.filter(entry => tree.owners.get(entry) == person))
  }

  for label, household in tree.households {
    if not household.members().any(member => warning.people.has(member)) { continue }
    var kept = copy household
    for member in household.members() {
      if not warning.people.has(member) { kept = kept.without(member) }
    }

    cut.put_household(label, kept)
  }

  cut
}

test "every kind of warning names entries of its own people, which are enough to bring it about" {
  var seen = Set<Kind>()
  for seed in 0..8 {
    var rng = random.new(seed)
    (shelves, key) = archive.generate(u64(seed))
    var tree = muddled_tree(edit rng, key, shelves.records)
    for person in tree.people.keys() {
      if seed >= 4 and rng.chance(0.4) { tree.put_person(person, []) }
    }

    for warning in find(tree, shelves.records) {
      seen.add(warning.kind)
      (owners, named) = (Set.of(warning.entries.map(it => tree.owners[it])), Set.of(warning.people))
      expect if warning.kind is :dates_cannot_fit { named.has_all(owners) } else { owners == named }

      cited = shelves.records.filter(it => it.entries.any(entry => warning.entries.has(entry.id)))
      expect find(cut_down_to(warning, tree), cited).has(warning)
    }
  }

  expect seen == Set.of(Kind.all)
}

test "the real family never gets a warning, whether all of its records are held or a few" {
  for seed in 0..20 {
    (shelves, key) = archive.generate(u64(seed))
    held = shelves.records[..if seed % 2 == 0 { shelves.records.size } else { 100 }]
    expect find(true_tree(key, held), held) == []
  }
}

test "the real family gets no warning when any of its people are left with no entries" {
  for seed in 0..10 {
    var rng = random.new(seed)
    (shelves, key) = archive.generate(u64(seed))
    var tree = true_tree(key, shelves.records), people = tree.people.keys()
    rng.shuffle(edit people)
    for batch in people.chunks(40) {
      for person in batch { tree.put_person(person, []) }
      expect find(tree, shelves.records) == []
    }
  }
}

fn has_date_warning(tree: Tree, held: [Record]) -> Bool { find(tree, held).any(is_about_dates) }

// Whether a man with these records of his own is warned once he's given the entry `named`. The
// second answer is with the record cut in two, and its `relative` in his household instead.
fn warned_both_ways(own: [Record], record: Record, named: Entry, relative: Entry) -> (Bool, Bool) {
  var tree = Tree()
  tree.put_person("man", records.entries_in(own) + [named.id])
  by_record = has_date_warning(tree, own + [record])

  tree.put_person("relative", [relative.id])
  var home = Household { husband: "man" }
  if named.role is :husband_of_deceased {
    home.wife = "relative"
  } else {
    home.children = ["relative"]
  }

  tree.put_household("home", home)
  halves = [named, relative].map(entry => Record { ..record, entries: [entry] })
  (by_record, has_date_warning(tree, own + halves))
}

test "a father's or a husband's entry binds any namesake just as a household would" {
  var warned = 0, spared = 0, misjudged = 0
  for seed in 0..4 {
    (shelves, key) = archive.generate(u64(seed))
    lives = shelves.records
      .flat_map(record => record.entries.map(entry => Record { ..record, entries: [entry] }))
      .group_by(record => key.subjects[record.entries[0].id])

    for record in shelves.records {
      for named in record.entries {
        relative =
          record.entries.first_where(it => it.role == relative_of(named.role)) else continue
        forename = key.family.people[key.subjects[named.id]].forename
        for person, own in lives {
          if key.family.people[person].forename != forename { continue }
          others = own.filter(it => it.id != record.id)
          (by_record, by_household) = warned_both_ways(others, record, named, relative)
          if by_record != by_household { misjudged += 1 }
          if by_household { warned += 1 } else { spared += 1 }
        }
      }
    }
  }

  expect (misjudged, warned > 1_000, spared > 1_000) == (0, true, true)
}

test "one person, a couple, or a parent and child, are warned about dates exactly if none fit" {
  set_time_limit(2m)
  households: List<Household> = [
    Household {},
    Household { husband: "a", wife: "b" },
    Household { husband: "a", children: ["b"] },
    Household { wife: "a", children: ["b"] },
  ]

  var rng = random.new(1), possible = 0, impossible = 0, misjudged = List<Text>()
  for _ in 0..10_000 {
    lines = draw_lines(edit rng, rng.between(1, 5))
    cut = rng.between(0, min(lines.size, 3))
    (first, second) = (lines[..cut], lines[cut..])
    (firsts, seconds) = (possible_spans(first), possible_spans(second))
    for household in households {
      warnings = pair(first, second, household).warnings()

      // Each line is a man's, and in a record of its own.
      expect not warnings.any(it => it.kind is :mixed_sexes | :twice_in_a_record)

      fits = could_be(firsts, seconds, household)
      if warnings.any(is_about_dates) == fits { misjudged.push("{first} {second} {household}") }
      if fits { possible += 1 } else { impossible += 1 }
    }
  }

  expect misjudged.first_items(2).join("; ") == ""
  expect possible > 10_000 and impossible > 10_000
}

// Says how the model disagrees with a tree's warnings about dates, if it does.
fn Sketch.fault_in(self, warnings: [Warning]) -> Text? {
  named = warnings.flat_map(warning => warning.people)
  rest = @tree.people.keys().filter(person => not named.has(person))
  if not is_possible(self, rest, @tree.owners.keys()) {
    return "{rest} can't fit, and aren't named"
  }

  for warning in warnings {
    Warning { people, entries, .. } = warning
    if is_possible(self, people, entries) { return "{people} can fit with {entries}" }
    if not entries.all(entry => people.has(@tree.owners[entry])) {
      return "{entries} aren't theirs"
    }

    if not entries.is_empty() and not is_possible(self, people, []) {
      return "{entries} are blamed, though no years could fit {people}"
    }

    if warning.kind is not :dates_cannot_fit { continue }
    for person in people {
      if named.count(other => other == person) > 1 { return "{person} is named twice" }
      if not is_possible(self, people.filter(other => other != person), @tree.owners.keys()) {
        return "{people} clash without {person}"
      }
    }
  }

  none
}

// Draws this many trees, and returns each one's warnings about dates, which the model has to
// accept.
fn checked_warnings(
  count: Int,
  draw: fn(edit random.Rng) -> Sketch fails tree.Refusal,
) -> List<List<Warning>> {
  var rng = random.new(1), found = List<List<Warning>>(), misjudged = List<Text>()
  for _ in 0..count {
    drawn = draw(edit rng)
    warnings = drawn.warnings().filter(is_about_dates)
    if drawn.fault_in(warnings) is some(fault) {
      misjudged.push("{fault}: {drawn.lines} {drawn.tree.owners} {drawn.tree.households}")
    }

    found.push(warnings)
  }

  expect (misjudged.size, misjudged.first_items(1).join("")) == (0, "")
  found
}

test "each clash in a family is real and needs all its people, and everyone else's dates fit" {
  set_time_limit(3m)
  families = checked_warnings(8_000, draw_family)
  possible = families.count(warnings => warnings.is_empty())
  chains = families.count(warnings => warnings.any(it => it.people.size > 2))
  expect possible > 1_000 and chains > 500
}

test "in a ring of relatives, entries are named only if other years could fit" {
  set_time_limit(2m)
  warnings = checked_warnings(2_000, draw_ring).flat_map(of_one_ring => of_one_ring)
  for_links = warnings.count(it => it.entries.is_empty())
  for_entries = warnings.count(it => it.kind is :dates_cannot_fit and not it.entries.is_empty())
  expect for_links > 100 and for_entries > 100
}
