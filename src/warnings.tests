import ./archive
import ./fixtures { true_tree }
import ./records { Entry }

// A record with one entry, for short.
data Line { role: Role, year: Int, age: Int? = none, sex: Sex = :male }

fn he(role: Role, year: Int, age: Int? = none) -> Line { Line { role, year, age } }

fn she(role: Role, year: Int, age: Int? = none) -> Line { Line { role, year, age, sex: :female } }

fn record_of(id: Int, line: Line) -> Record {
  entry = Entry { id, role: line.role, forename: "J.", surname: "Q.", sex: line.sex, age: line.age }
  register: records.Register = if line.role is :head | :child { :census } else { :baptisms }
  Record { id, register, parish: :aldwick, year: line.year, entries: [entry] }
}

// The warnings for a tree in which "a" has the first entries and "b" has the second.
fn kinds(first: [Line], second: [Line] = [], household: Household = Household {}) -> List<Kind> {
  lines = first + second
  ids = List.filled_by(lines.size, id => id)
  var tree = Tree()
  tree.put_person("a", ids[..first.size])
  tree.put_person("b", ids[first.size..])
  tree.put_household("home", household)
  find(tree, ids.map(id => record_of(id, lines[id]))).map(warning => warning.kind)
}

test "some things happen only once in a life" {
  expect kinds([he(:infant, 1750), he(:infant, 1750)]) == [:two_baptisms]
  expect kinds([he(:deceased, 1750), he(:deceased, 1750)]) == [:two_burials]
  expect kinds([he(:head, 1851), he(:child, 1851)]) == [:twice_in_a_census]
  expect kinds([he(:head, 1851), he(:head, 1861), he(:groom, 1851), he(:groom, 1861)]) == []
  expect kinds([he(:infant, 1750), she(:bride, 1775)]) == [:mixed_sexes]
}

test "nobody is two people in one record" {
  var wedding = record_of(0, he(:groom, 1850)), tree = Tree()
  wedding.entries.extend(record_of(1, he(:grooms_father, 1850)).entries)
  tree.put_person("a", [0, 1])
  expect find(tree, [wedding]).map(it => (it.kind, it.entries)) == [(:twice_in_a_record, [0, 1])]
}

test "ages have to agree, as far as rounding allows" {
  expect kinds([he(:infant, 1800), he(:head, 1851, age: each(46, 56))]) == []
  expect kinds([he(:infant, 1800), he(:head, 1851, age: each(45, 57))]) == [:no_year_of_birth]
}

test "a child's age is nearly exact, and each role has its ages" {
  expect kinds([he(:infant, 1844), he(:child, 1851, age: 6)]) == []
  expect kinds([he(:infant, 1844), he(:child, 1851, age: 5)]) == [:no_year_of_birth]
  expect kinds([she(:infant, 1700), she(:bride, 1714), she(:mother, 1750)]) == []
  expect kinds([she(:infant, 1700), she(:bride, 1713)]) == [:no_year_of_birth]
  expect kinds([she(:infant, 1700), she(:mother, 1751)]) == [:no_year_of_birth]
  expect kinds([he(:infant, 1700), he(:deceased, 1806)]) == [:no_year_of_birth]
}

test "the dead may be named, but do nothing" {
  expect kinds([he(:deceased, 1840), he(:father, 1841), he(:brides_father, 1865)]) == []
  expect kinds([he(:deceased, 1840), he(:father, 1842)]) == [:alive_after_burial]
  expect kinds([she(:deceased, 1840), she(:mother, 1841)]) == [:alive_after_burial]
}

test "a parent has to be alive and of an age to have the child" {
  (fathered, borne) =
    (Household { husband: "a", children: ["b"] }, Household { wife: "a", children: ["b"] })
  expect kinds([he(:infant, 1700)], [he(:infant, each(1714, 1780))], fathered) == []
  expect kinds([he(:infant, 1700)], [he(:infant, 1713)], fathered) == [:parent_too_young]
  expect kinds([he(:infant, 1700)], [he(:infant, 1781)], fathered) == [:parent_too_old]
  expect kinds([she(:infant, 1700)], [he(:infant, 1751)], borne) == [:parent_too_old]
  expect kinds([he(:deceased, 1750)], [he(:infant, 1751)], fathered) == []
  expect kinds([he(:deceased, 1750)], [he(:infant, 1752)], fathered) == [:born_after_burial]
  expect kinds([she(:deceased, 1750)], [he(:infant, 1751)], borne) == [:born_after_burial]
  expect kinds([], [he(:infant, 1751)], borne) == []
}

test "a couple are a man and a woman whose lives met" {
  couple = Household { husband: "a", wife: "b" }
  expect kinds([he(:deceased, 1764)], [she(:infant, 1750)], couple) == []
  expect kinds([he(:deceased, 1763)], [she(:infant, 1750)], couple) == [:lives_never_met]
  expect kinds([he(:infant, 1750)], [she(:deceased, 1763)], couple) == [:lives_never_met]
  expect kinds([she(:infant, 1750)], [he(:infant, 1750)], couple) == [:wrong_sex, :wrong_sex]
}

test "the real family never gets a warning, whether all of its records are held or a few" {
  for seed in 0..20 {
    (shelves, key) = archive.generate(u64(seed))
    held = shelves.records[..if seed % 2 == 0 { shelves.records.size } else { 100 }]
    expect find(true_tree(key, held), held) == []
  }
}
