import json
import ./family { Person }

fn twelve_johns() -> Family {
  Family {
    surname: "Q.",
    people: List.filled(12, Person { forename: :john, surname: "Q.", born: 1700 }),
  }
}

fn outline(player: Str, points: Int, costs: [(PersonId, Int)]) -> Outline {
  people = costs.map(((person, cost)) => {
    who = format.Flat { value: RealPerson(twelve_johns(), person, "john") }
    PersonCost { who, duplicates: [], misplaced: [], unplaced: [], cost }
  })

  Outline { player, points, within_reach: 9, people }
}

test "a class adds up each person's costs, and leaves out their labels" {
  taught =
    class_of([outline("bo", 1, [(4, 3), (2, 2)]), outline("cy", 5, [(2, 2)])], twelve_johns())
  expect json.encode(taught)
    == `{"players":[{"player":"cy","points":5,"within_reach":9},`
      + `{"player":"bo","points":1,"within_reach":9}],`
      + `"hardest":[{"person":2,"name":"John Q.","born":1700,"cost":4},`
      + `{"person":4,"name":"John Q.","born":1700,"cost":3}]}`
}

test "the hardest ten are chosen by their totals, and then by id" {
  // John 11 isn't among either player's first ten.
  bos = List.filled_by(10, at => (10 - at, 3)) + [(11, 2)]
  cys = List.filled_by(10, at => (at, 3)) + [(11, 2)]
  taught = class_of([outline("bo", 0, bos), outline("cy", 0, cys)], twelve_johns())
  expect taught.hardest.map(it => it.who.value.person) == [1, 2, 3, 4, 5, 6, 7, 8, 9, 11]
}
