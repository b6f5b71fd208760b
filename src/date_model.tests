// A plain model of which dates are possible, which tries every year of birth and of death. It's
// written from NOTES.md, so keep it apart from life.stet, chronology.stet and warnings.stet.
import ./household { Household }
import ./label { Label }
import ./names { Sex }
import ./records { EntryId, Role }
import ./sketches { Line, Sketch, he }

// Whose father or husband each of these is named as.
pub table relative_of(role: Role) -> Role? {
  :grooms_father                              => :groom
  :brides_father                              => :bride
  :father_of_deceased or :husband_of_deceased => :deceased
  else                                        => none
}

pub data Span { born: Int, died: Int }

fn Span.could_marry_in(self, year: Int) -> Bool { @born + 14 <= year <= @died }

fn Span.could_have_child_in(self, year: Int, sex: Sex) -> Bool {
  match sex {
    :male => 14 <= year - @born <= 80 and year <= @died + 1 and @died - @born >= 14
    :female => 14 <= year - @born <= 50 and year <= @died
  }
}

fn Span.fits(self, line: Line) -> Bool {
  Line { role, year, age, remarks, .. } = line
  if age is some(stated) and (year - @born - stated).abs() > if stated < 15 { 1 } else { 5 } {
    return false
  }

  if remarks.has("the late") and @died > year { return false }
  for (other, stated) in line.others {
    if other != relative_of(role) or stated is none { continue }
    if not @fits_relative(role, he(other, year, stated)) { return false }
  }

  // For someone who is named beside a relative, the earliest that he could have had that child or
  // married that wife is the year that asks least of him.
  (fathered, married) = (max(@born + 14, year - 105), max(@born + 14, year - 105 + 14))
  match role {
    :infant => @born == year
    :deceased => @died == year
    :child | :lodger => @born <= year <= @died
    :groom | :bride | :head | :wife => @could_marry_in(year)
    :father => @could_have_child_in(year, :male)
    :mother => @could_have_child_in(year, :female)
    :grooms_father | :brides_father =>
      fathered <= year - 14 and @could_have_child_in(fathered, :male)
    :father_of_deceased => fathered <= year and @could_have_child_in(fathered, :male)
    :husband_of_deceased => married <= year and @could_marry_in(married) and year - @born <= 185
  }
}

// Whether he could be the husband or the father of someone who has just this line, with its age.
fn Span.fits_relative(self, role: Role, line: Line) -> Bool {
  about = line.year - (line.age else panic("it gives an age"))
  for born in about - 5..=about + 5 {
    relative = Span { born, died: line.year }
    wedding = max(@born, born) + 14
    are_related = if role is :husband_of_deceased {
      @could_marry_in(wedding) and relative.could_marry_in(wedding)
    } else {
      @could_have_child_in(born, :male)
    }

    if are_related and 0 <= line.year - born <= 105 and relative.fits(line) { return true }
  }

  false
}

// The longest life that fits these lines, for each year of birth that has one.
pub fn possible_spans(lines: [Line]) -> List<Span> {
  var spans = List<Span>()
  for born in 1400..2000 {
    if not lines.all(line => 0 <= line.year - born <= 200) { continue }  // This only saves time.
    for died in reverse born..=born + 105 {
      span = Span { born, died }
      if lines.all(line => span.fits(line)) {
        spans.push(span)
        break
      }
    }
  }

  spans
}

// Whether "a" and "b" could each have had one of these lives, given their household.
pub fn could_be(first: [Span], second: [Span], household: Household) -> Bool {
  if first.is_empty() or second.is_empty() { return false }
  if household.children.has("b") {
    sex: Sex = if household.husband == "a" { :male } else { :female }
    return first.any(a => second.any(b => a.could_have_child_in(b.born, sex)))
  }

  household.wife is none or first.any(a => second.any(b => {
    wedding = max(a.born, b.born) + 14
    a.could_marry_in(wedding) and b.could_marry_in(wedding)
  }))
}

// The rest of the model is for whole families. Its years leave room for eight generations.
pub const most_relatives = 8

// Whether these people could all have lived, given their places in households and only these
// entries. Each starts with the latest life that they could have had, and whoever is too late for a
// relative moves back a year, until everyone fits or someone runs out of years.
pub fn is_possible(drawn: Sketch, people: [Label], entries: [EntryId]) -> Bool {
  households = drawn.tree.households.values()
  var spans = people.map(person => {
    lines =
      entries.filter(entry => drawn.tree.owners[entry] == person).map(entry => drawn.lines[entry])
    is_spouse = households.any(it => it.husband == person or it.wife == person)
    possible_spans(lines).filter(span => not is_spouse or span.could_marry_in(span.died))
  })

  var couples = List<(Int, Int)>(), births = List<(Int, Sex, Int)>()
  for household in households {
    husband = people.find_where(person => household.husband == person)
    wife = people.find_where(person => household.wife == person)
    if husband is some(man) and wife is some(woman) { couples.push((man, woman)) }
    for child in household.children.filter_map(it => people.find(it)) {
      if husband is some(father) { births.push((father, :male, child)) }
      if wife is some(mother) { births.push((mother, :female, child)) }
    }
  }

  while spans.all(left => not left.is_empty()) {
    late = born_too_late(spans, couples, births) else return true
    spans[late].truncate(spans[late].size - 1)
  }

  false
}

// Someone whose latest life doesn't fit a relative's, and so can't fit an earlier one either.
fn born_too_late(spans: [List<Span>], couples: [(Int, Int)], births: [(Int, Sex, Int)]) -> Int? {
  for (husband, wife) in couples {
    (his, hers) = (latest(spans[husband]), latest(spans[wife]))
    if not his.could_marry_in(max(his.born, hers.born) + 14) { return wife }
    if not hers.could_marry_in(max(his.born, hers.born) + 14) { return husband }
  }

  for (parent, sex, child) in births {
    (elder, year) = (latest(spans[parent]), latest(spans[child]).born)
    if not elder.could_have_child_in(year, sex) {
      return if year - elder.born < 14 { parent } else { child }
    }
  }

  none
}

fn latest(spans: [Span]) -> Span { spans[spans.size - 1] }
