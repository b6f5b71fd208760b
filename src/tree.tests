test "an entry has to be freed before someone else can have it" {
  var tree = Tree()
  tree.put_person("john", [1, 2])
  expect tree.put_person("jack", [3, 2]) fails :entry_taken(2)
  expect tree.grouping().keys() == ["john"]

  tree.put_person("john", [1])
  tree.put_person("jack", [3, 2, 3])
  expect tree.grouping()["john"] == [1] and tree.grouping()["jack"] == [3, 2]

  tree.remove_person("jack")
  tree.put_person("john", [1, 2, 3])
  expect tree.grouping().entry_list().map(it => it.value) == [[1, 2, 3]]
}

test "a person may have no entries yet" {
  var tree = Tree()
  tree.put_person("unknown-mother", [])
  expect tree.grouping()["unknown-mother"].is_empty()
}
