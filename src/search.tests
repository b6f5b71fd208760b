import ./archive { Volume }

fn baptism(id: Int, parish: Parish, year: Year, infant: Str) -> Record {
  entries: List<Entry> = [
    Entry { id: 2 * id, role: :infant, forename: infant, surname: "Quillick", sex: :male },
    Entry { id: 2 * id + 1, role: :father, forename: "Thomas", surname: "Quilik", sex: :male },
  ]
  Record { id, register: :baptisms, parish, year, entries }
}

fn sample() -> Archive {
  volumes: List<Volume> = [
    Volume { register: :baptisms, parish: :aldwick, from: 1700, to: 1724, survives: true },
    Volume { register: :baptisms, parish: :aldwick, from: 1725, to: 1749, survives: false },
    Volume { register: :baptisms, parish: :brindle, from: 1700, to: 1724, survives: true },
  ]
  records: List<Record> = [
    baptism(0, :aldwick, 1720, "William"),
    baptism(1, :aldwick, 1710, "John"),
    baptism(2, :brindle, 1715, "Wm."),
    baptism(3, :brindle, 1716, "Wiliam"),
  ]
  Archive { surname: "Quillick", volumes, records }
}

fn baptisms(from: Year, to: Year, parish: Parish?, forename: Forename? = none) -> Query {
  Query { register: :baptisms, from, to, parish, forename }
}

test "a parish's register is searched from the first year to the last, inclusive" {
  expect baptisms(1710, 1720, :aldwick).find(sample()) == [1, 0]
  expect baptisms(1711, 1719, :aldwick).find(sample()).is_empty()
  expect Query { ..baptisms(1710, 1720, :aldwick), register: :burials }.find(sample()).is_empty()
}

test "the index finds a name's variants, but not a slip of the pen or an infant's father" {
  expect baptisms(1700, 1724, none, :william).find(sample()) == [2, 0]
  expect baptisms(1700, 1724, :brindle, :william).find(sample()) == [2]
  expect Forename.william.is_known_as("Gulielmus")
  expect baptisms(1700, 1724, none, :thomas).find(sample()).is_empty()
}

test "there's nothing to read only if every volume is lost" {
  expect baptisms(1725, 1749, :aldwick).has_nothing_to_read(sample())
  expect not baptisms(1724, 1748, :aldwick).has_nothing_to_read(sample())
}
