import ./simulation

fn transcribed(seed: Int) -> (Family, Transcript) {
  var rng = random.new(seed)
  history = simulation.simulate_history(edit rng)
  transcript = transcribe(edit rng, history.family, history.events)
  (history.family, transcript)
}

test "each entry has its own id, and fits the person whom it's really about" {
  for seed in 0..30 {
    (family, transcript) = transcribed(seed)
    var next_id = 0
    for at, record in transcript.records {
      expect record.id == at
      for entry in record.entries {
        expect entry.id == next_id
        next_id += 1

        person = family.people[transcript.subjects[entry.id]]
        expect entry.sex == person.sex()
        if entry.age is some(age) {
          expect age >= 0 and (record.year - person.born - age).abs() <= 5
        }

        if entry.role is :infant { expect person.born == record.year }
        if entry.role is :deceased { expect person.died == record.year }
      }
    }

    expect transcript.subjects.size == next_id
  }
}

test "the family's name is spelled in several ways, and so are their forenames" {
  for seed in 0..30 {
    (_, transcript) = transcribed(seed)
    infants = transcript.records.flat_map(it => it.entries).filter(entry => entry.role is :infant)
    expect Set.of(infants.map(entry => entry.surname)).size >= 4
    expect Set.of(infants.map(entry => entry.forename)).size >= 24
  }
}

test "the census of 1841 rounds adults' ages down to a multiple of five" {
  var rng = random.new(1)
  expect [15, 19, 20, 44, 79].map(age => state_age(edit rng, age, 1841)) == [15, 15, 20, 40, 75]
}

test "other ages are sometimes rounded, and sometimes exact" {
  var rng = random.new(1)
  expect Set.of(List.filled_by(100, _ => state_age(edit rng, 66, 1861))) == Set.of([65, 66, 70])
  expect Set.of(List.filled_by(100, _ => state_age(edit rng, 7, 1861))) == Set.of([6, 7])
}

test "Latin is written only until 1733" {
  var rng = random.new(1)
  expect List.filled_by(100, _ => spell_forename(edit rng, :william, 1732)).has("Gulielmus")
  expect not List.filled_by(100, _ => spell_forename(edit rng, :william, 1733)).has("Gulielmus")
}
