// A short way to write down a tree and its records, for the tests of warnings and for their model.
import ./household { Household }
import ./label { Label }
import ./names { Sex }
import ./records { Entry, Record, Register, Role }
import ./tree { Tree }

// A record with one entry, for short. `others` are any more whom it names, with their ages. They
// aren't in the tree.
pub data Line {
  role: Role,
  year: Int,
  age: Int? = none,
  sex: Sex = :male,
  remarks: List<Text> = [],
  others: List<(Role, Int?)> = [],
}

pub fn he(role: Role, year: Int, age: Int? = none) -> Line { Line { role, year, age } }

pub fn she(role: Role, year: Int, age: Int? = none) -> Line {
  Line { role, year, age, sex: :female }
}

pub fn late_husband(year: Int) -> Line {
  Line { role: :husband_of_deceased, year, remarks: ["miller", "the late"] }
}

pub fn Line.beside(self, role: Role, age: Int?) -> Line {
  Line { ..self, others: @others + [(role, age)] }
}

// A tree and its records. An entry's id is its position in `lines`.
pub data Sketch { tree: Tree = Tree(), lines: List<Line> = [] }

// Entries are numbered from 0 in the order given, and so are households.
pub fn sketch(people: [(Label, List<Line>)], households: [Household]) -> Sketch {
  var drawn = Sketch {}
  for (label, lines) in people {
    drawn.tree.put_person(label, List.filled_by(lines.size, at => drawn.lines.size + at))
    drawn.lines.extend(lines)
  }

  for number, household in households { drawn.tree.put_household("{number}", household) }
  drawn
}

table register_of(role: Role) -> Register {
  :infant or :father or :mother                            => :baptisms
  :groom or :bride or :grooms_father or :brides_father     => :marriages
  :deceased or :father_of_deceased or :husband_of_deceased => :burials
  :head or :wife or :child or :lodger                      => :census
}

// A record for each line. The entries of its `others` are numbered after all of the tree's.
pub fn Sketch.held(self) -> List<Record> {
  var held = List<Record>(), spare_id = @lines.size
  for id, line in @lines {
    Line { role, year, age, sex, remarks, others } = line
    own = Entry { id, role, forename: "J.", surname: "Q.", sex, age, remarks }
    var entries = List<Entry>()
    for (other, stated) in others {
      entries.push(Entry { ..own, id: spare_id, role: other, age: stated, remarks: [] })
      spare_id += 1
    }

    entries.push(own)
    held.push(Record { id, register: register_of(role), parish: :aldwick, year, entries })
  }

  held
}
