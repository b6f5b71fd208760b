import random

test "an event moves those that follow it, unless it would have to come after itself" {
  var timeline = Timeline(4), years = timeline.no_years()
  timeline.add(Limit { from: 0, to: 1, gap: 14 })
  timeline.add(Limit { from: 1, to: 2, gap: 14 })
  timeline.add(Limit { from: 2, to: 3, gap: 14 })
  timeline.add(Limit { from: 3, to: 0, gap: -41 })
  for event in [2, 1, 0] { expect timeline.place(edit years, event) is none }
  expect years == [0, 14, 28, none]
  expect timeline.place(edit years, 3) == [3, 0, 1, 2]
  expect years == [0, 14, 28, none]
}

// Either answer can be checked by itself, so this needs no model.
test "each event gets a year that keeps every limit, or a ring that shows why none would" {
  var rng = random.new(1), placed = 0, refused = 0
  for _ in 0..100 {
    size = rng.between(2, 60)
    var timeline = Timeline(size), years = timeline.no_years()
    for _ in 0..4 * size {
      (from, to) = (rng.below(size), rng.below(size))
      if from != to { timeline.add(Limit { from, to, gap: rng.between(-12, 6) }) }
    }

    for _ in 0..4 * size {
      event = rng.below(size)
      years[event] = none
      before = copy years
      if timeline.place(edit years, event) is some(ring) {
        refused += 1
        limits = ring.map(at => timeline.limits[at])
        expect years == before and limits.sum(limit => limit.gap) > 0
        expect limits[0].from == event and limits[1..].all(it => years[it.from] is not none)
        for at, limit in limits { expect limit.to == limits[(at + 1) % limits.size].from }
      } else {
        placed += 1
        for other, year in years {
          expect (year is none) == (other != event and before[other] is none)
        }

        for limit in timeline.limits {
          expect (years[limit.to] else continue) - (years[limit.from] else continue) >= limit.gap
        }
      }
    }
  }

  expect placed > 1_000 and refused > 1_000
}
