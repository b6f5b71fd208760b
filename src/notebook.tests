fn search_on(day: Int, found: [RecordId] = []) -> Search {
  query = Query { register: :burials, from: 1700, to: 1700, parish: :aldwick, forename: none }
  Search { query, day, found: copy found }
}

test "each day has its own allowance, even if the clock goes back" {
  var notebook = Notebook(2)
  expect [5, 5, 5, 6, 5, 6, 6].map(day => notebook.add(search_on(day)))
    == [true, true, false, true, false, true, false]
  expect notebook.searches_left(6) == 0 and notebook.searches_left(7) == 2
}

test "a day ends at midnight UTC" {
  expect day_of(Moment.epoch() + 24h - 1ms) == 0 and day_of(Moment.epoch() + 24h) == 1
}

test "a record is held once, however many searches found it" {
  records = List.filled_by(4, id => Record {
    id,
    register: :burials,
    parish: :aldwick,
    year: 1700,
    entries: [],
  })

  var notebook = Notebook(2)
  expect notebook.add(search_on(1, [3, 1])) and notebook.add(search_on(1, [1]))
  expect notebook.held(records).map(record => record.id) == [1, 3]
}
