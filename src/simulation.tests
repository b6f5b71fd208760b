fn history_from(seed: u64) -> History {
  var rng = random.new(seed)
  simulate_history(edit rng)
}

fn is_alive_in(person: Person, year: Int) -> Bool {
  person.born <= year and (person.died is none or (person.died is some(died) and year <= died))
}

test "a seed always gives the same family, and another seed gives another" {
  expect history_from(1) == history_from(1)
  expect history_from(1) != history_from(2)
}

test "the family lasts two centuries, moves about, and stays a size that can be researched" {
  for seed in 0..100 {
    history = history_from(u64(seed))
    expect 150 <= history.family.people.size <= 700
    expect Set.of(history.events.map(event => event.parish)).size >= 3
    for start in first_year..=last_year by 25 {
      expect history.events.any(event => event.what is :birth(_) and 0 <= event.year - start < 25)
    }
  }
}

test "every child is born to a living married couple of a likely age" {
  for seed in 0..100 {
    family = history_from(u64(seed)).family
    for child in family.people {
      [father, mother] = child.parents() else continue
      expect family.people[father].sex() is :male and family.people[mother].sex() is :female
      expect family.people[father].spouses.has(mother) and family.people[mother].spouses.has(father)
      expect is_alive_in(family.people[father], child.born)
        and is_alive_in(family.people[mother], child.born)
      expect 19 <= child.born - family.people[mother].born <= 43
        and child.born - family.people[father].born >= 21
    }
  }
}

test "only the living take part in events, and nobody marries a sibling or has two spouses" {
  for seed in 0..100 {
    History { family, events } = history_from(u64(seed))
    for event in events {
      present: List<PersonId> = match event.what {
        :birth(id) | :death(id) => [id]
        :wedding(groom, bride, _) => [groom, bride]
        :census(head, others) => others + [head]
      }

      expect present.all(id => is_alive_in(family.people[id], event.year))

      :wedding(groom, bride, _) = event.what else continue
      (husband, wife) = (family.people[groom], family.people[bride])
      expect husband.father is none or husband.father != wife.father
      expect wife.spouses == [groom]
      for earlier in husband.spouses[..husband.spouses.find(bride) else panic("they're married")] {
        expect not is_alive_in(family.people[earlier], event.year)
      }
    }
  }
}
