// Draws people and families at random, for warnings.tests to check against the model of dates.
import random { Rng }
import ./date_model { most_relatives, relative_of }
import ./dice { pick }
import ./household { Household }
import ./label { Label }
import ./records { Role }
import ./sketches { Line, Sketch, he, late_husband, sketch }

// Half of the fathers and husbands get a relative with an age. As in an archive, a bride, a groom
// or a wife is old enough to be one.
fn draw_relative(edit rng: Rng, line: Line) -> Line {
  relative = relative_of(line.role) else return line
  if rng.chance(0.5) { return line }
  youngest = if line.role is :father_of_deceased { 0 } else { 13 }
  line.beside(relative, age: rng.between(youngest, pick(edit rng, [16, 105])))
}

// Most of the years are about one of the model's limits apart.
pub fn draw_lines(edit rng: Rng, count: Int) -> List<Line> {
  var lines = List<Line>()
  for _ in 0..count {
    gap = pick(edit rng, [0, 0, 14, 14, 28, 50, 80, 91, 105]) + rng.between(-2, 2)
    near = if lines.is_empty() {
      0
    } else {
      pick(edit rng, lines).year + pick(edit rng, [gap, -gap])
    }

    year = if 1700 <= near <= 1899 { near } else { rng.between(1700, 1899) }
    role = pick(edit rng, if rng.chance(0.4) { [Role.infant, :deceased][..] } else { Role.all[..] })
    has_age = role is :deceased | :groom | :bride | :head | :wife | :child | :lodger
    line = if role is :husband_of_deceased and rng.chance(0.5) {
      late_husband(year)
    } else {
      he(role, year, age: if has_age and rng.chance(0.4) { rng.below(90) } else { none })
    }

    lines.push(draw_relative(edit rng, line))
  }

  lines
}

fn near_one_of(edit rng: Rng, gaps: [Int]) -> Int { pick(edit rng, gaps) + rng.between(-2, 2) }

// About half have no entries. The rest have some that roughly suit this year of birth.
fn draw_life(edit rng: Rng, born: Int) -> List<Line> {
  var lines = List<Line>()
  if rng.chance(0.45) { lines.push(he(:infant, born)) }
  if rng.chance(0.15) {
    lines.push(he(:deceased, born + near_one_of(edit rng, [16, 28, 50, 80])))
  }

  if rng.chance(0.15) {
    year = born + near_one_of(edit rng, [16, 30, 48])
    role = pick(edit rng, Role.all)
    line = if role is :husband_of_deceased { late_husband(year) } else { he(role, year) }
    lines.push(draw_relative(edit rng, line))
  }

  lines.filter(line => 1700 <= line.year <= 1899)
}

// Each person is the child, parent or spouse of an earlier one, and born about one of the model's
// limits away. Some households get another spouse at random, which may close a ring of relatives.
pub fn draw_family(edit rng: Rng) -> Sketch {
  labels: List<Label> = List.filled_by(rng.between(3, most_relatives), number => "p{number}")
  var born: List<Int> = [rng.between(1740, 1820)], households = List<Household>()
  for label in labels[1..] {
    other = rng.below(born.size)
    relative = labels[other]
    gap = near_one_of(edit rng, [14, 14, 14, 30, 50, 80])
    (household, year) = if rng.chance(0.2) {
      apart = near_one_of(edit rng, [0, -50, 50, -91, 91])
      (Household { husband: relative, wife: label }, born[other] + apart)
    } else if rng.chance(0.3) and not households.any(it => it.children.has(relative)) {
      (Household { husband: label, children: [relative] }, born[other] - gap)
    } else {
      (Household { husband: relative, children: [label] }, born[other] + gap)
    }

    is_swapped = gap < 70 and rng.chance(0.6)
    households.push(
      if is_swapped {
        Household { ..household, husband: household.wife, wife: household.husband }
      } else {
        household
      }
    )
    born.push(year)
  }

  rng.shuffle(edit households)
  var people = List<(Label, List<Line>)>()
  for at, label in labels { people.push((label, draw_life(edit rng, born[at]))) }
  var drawn = sketch(people, households)
  for number, household in households {
    spouse = pick(edit rng, labels)
    if rng.chance(0.6) or household.members().has(spouse) { continue }
    wider = Household {
      ..household,
      husband: household.husband else spouse,
      wife: household.wife else spouse,
    }

    drawn.tree.put_household("{number}", wider) catch :own_ancestor {}
  }

  drawn
}

// A line of descent whose founder is also the spouse of the last parent in it. That's impossible
// whatever the years once it's long enough, which `draw_family` seldom draws.
pub fn draw_ring(edit rng: Rng) -> Sketch {
  labels: List<Label> = List.filled_by(rng.between(4, most_relatives), number => "p{number}")
  var households = List<Household>(), people = List<(Label, List<Line>)>()
  for at in 1..labels.size {
    parent = some(labels[at - 1])
    spouse: Label? = if at == labels.size - 1 { labels[0] } else { none }
    (husband, wife) = if rng.chance(0.5) { (parent, spouse) } else { (spouse, parent) }
    households.push(Household { husband, wife, children: [labels[at]] })
  }

  (first, generation) = (rng.between(1720, 1780), rng.between(8, 18))
  for at, label in labels {
    people.push((label, draw_life(edit rng, first + at * generation)))
  }

  rng.shuffle(edit households)
  sketch(people, households)
}
