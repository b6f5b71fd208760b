// Scores a tree against the family that really generated the records.
import json { Json }
import ./archive { AnswerKey, Archive }
import ./family { PersonId }
import ./household { Household }
import ./identity { Identity, identify }
import ./label { Label }
import ./relationships { Attested, Bond, Relationship, attested }
import ./tree { Tree }

pub const points_per_relationship = 2

// A relationship as the player drew it.
pub data Link { first: Label, bond: Bond, second: Label }

pub data Score {
  identities: Map<Label, Identity>,
  possible_joins: Int,

  // Between them, these two are all that the score demands.
  found: List<Attested>,
  missed: List<Attested>,

  wrong: List<Link>,
}

pub Score is Json

// Bringing n entries of one real person together is n - 1 joins.
pub fn Score.joins(self) -> Int { @identities.values().sum(it => it.own_entries - 1) }

pub fn Score.points(self) -> Int {
  // This is the table in README.md, and `score` says what each list holds.
  claim result == entry_points(@identities) + 2 * @found.size - 2 * @wrong.size

  misplaced = @identities.values().sum(it => it.misplaced.size)
  @joins() - misplaced + points_per_relationship * (@found.size - @wrong.size)
}

pub spec fn entry_points(identities: Map<Label, Identity>) -> Int {
  identities.values().sum(it => it.own_entries - 1 - it.misplaced.size)
}

pub fn Score.possible_points(self) -> Int {
  @possible_joins + points_per_relationship * (@found.size + @missed.size)
}

pub fn score(tree: Tree, archive: Archive, key: AnswerKey) -> Score {
  // The first says where the identities come from, and the second what that makes them. The other
  // claims take each person to be who they say.
  claim identical(result.identities, identify(tree, key.subjects))
  claim identity.are_right(result.identities, tree, key.subjects)

  // Whatever is demanded cites a record in the archive, and that very record states it.
  claim every each in result.found { each.is_stated_in(archive.records, key.subjects) }
  claim every each in result.missed { each.is_stated_in(archive.records, key.subjects) }

  // Whatever a record states is demanded once.
  claim every each: Relationship {
    result.found.count(it => it.relationship == each)
        + result.missed.count(it => it.relationship == each)
      == Int(each.is_stated_in(archive.records, key.subjects))
  }

  // It's found if the tree shows it, and missed if it doesn't.
  claim result.found == attested(archive.records, key.subjects)
    .filter(it => is_shown(it.relationship, tree, result.identities))
  claim every each in result.missed { not is_shown(each.relationship, tree, result.identities) }

  // Each false link in the tree is counted as wrong, once. No true one is, even if no record of it
  // survived.
  claim every link: Link {
    result.wrong.count_of(link)
      == Int(is_drawn(link, tree) and is_false(link, result.identities, key))
  }

  // Everyone is marked out of the same total, which comes from the records and not from the family.
  claim result.possible_points()
    == key.subjects.size
      - Set.of(key.subjects).size
      + 2 * attested(archive.records, key.subjects).size

  identities = identify(tree, key.subjects)
  links = links_in(tree)
  drawn = shown_by(links, identities)
  demanded = attested(archive.records, key.subjects)
  proof filter_same(
    demanded,
    it => drawn.has(it.relationship),
    it => is_shown(it.relationship, tree, identities),
  )

  Score {
    identities,
    possible_joins: key.subjects.size - Set.of(key.subjects).size,
    found: demanded.filter(it => drawn.has(it.relationship)),
    missed: demanded.filter(it => not drawn.has(it.relationship)),
    wrong: links.filter(link => is_wrong(link, identities, key)),
  }
}

// A player who leaves out a true link of which no record survived does as well as one who draws it.
pub proof fn unrecorded_links_change_no_points(
  one: Tree,
  other: Tree,
  archive: Archive,
  key: AnswerKey,
) {
  require identical(identify(one, key.subjects), identify(other, key.subjects))
  require every link: Link {
    is_drawn(link, one) == is_drawn(link, other)
      or is_true_but_unrecorded(link, identify(one, key.subjects), archive, key)
  }

  claim if score(one, archive, key) returns ones and score(other, archive, key) returns others {
    ones.points() == others.points()
  }

  if score(one, archive, key) returns ones
      and score(other, archive, key) returns others
      and attested(archive.records, key.subjects) returns demanded {
    prove every each: Relationship {
      if each.is_stated_in(archive.records, key.subjects) {
        is_shown(each, one, ones.identities) == is_shown(each, other, ones.identities)
      }
    }

    filter_same(
      demanded,
      it => is_shown(it.relationship, one, ones.identities),
      it => is_shown(it.relationship, other, others.identities),
    )
    same_links_same_size(ones.wrong, others.wrong)
  }
}

proof fn same_links_same_size(ones: [Link], others: [Link]) {
  require every link: Link { ones.count_of(link) == others.count_of(link) }
  claim ones.size == others.size

  permutation_size(ones, others)
}

spec fn is_true_but_unrecorded(
  link: Link,
  identities: Map<Label, Identity>,
  archive: Archive,
  key: AnswerKey,
) -> Bool {
  first = identities.get(link.first)?.person else return false
  second = identities.get(link.second)?.person else return false
  not is_false(link, identities, key)
    and not Relationship { first, bond: link.bond, second }.is_stated_in(
      archive.records, key.subjects,
    )
}

spec fn is_drawn(link: Link, tree: Tree) -> Bool {
  any _, household in tree.households { is_in_household(link, household) }
}

spec fn is_in_household(link: Link, household: Household) -> Bool {
  match link.bond {
    :parent_of => (household.husband == link.first or household.wife == link.first)
      and household.children.has(link.second)
    :husband_of => household.husband == link.first and household.wife == link.second
  }
}

// The tree links these two real people in this way, and not by a duplicate of either.
spec fn is_shown(relationship: Relationship, tree: Tree, identities: Map<Label, Identity>) -> Bool {
  any link: Link {
    is_drawn(link, tree) and shows(link, relationship, identities)
  }
}

spec fn shows(link: Link, relationship: Relationship, identities: Map<Label, Identity>) -> Bool {
  link.bond == relationship.bond
    and stands_for(link.first, relationship.first, identities)
    and stands_for(link.second, relationship.second, identities)
}

spec fn stands_for(label: Label, person: PersonId, identities: Map<Label, Identity>) -> Bool {
  identities.get(label) is some(identity)
    and identity.person == person
    and not identity.is_duplicate
}

spec fn is_false(link: Link, identities: Map<Label, Identity>, key: AnswerKey) -> Bool {
  first = identities.get(link.first)?.person else return false
  second_id = identities.get(link.second)?.person else return false
  second = key.family.people.get(second_id) else return false
  match link.bond {
    :parent_of => second.father != first and second.mother != first
    :husband_of => not second.spouses.has(first)
  }
}

// A duplicate's links earn nothing. Otherwise, copying each record into the tree without sorting
// anyone out would find them all.
fn shown_by(links: [Link], identities: Map<Label, Identity>) -> Set<Relationship> {
  claim every each: Relationship {
    result.has(each) == any link in links { shows(link, each, identities) }
  }

  var shown = Set<Relationship>()
  for done, link in links {
    invariant every each: Relationship {
      shown.has(each) == any it in links[..done] { shows(it, each, identities) }
    }

    meaning = meaning_of(link, identities) else continue
    if identities[link.first].is_duplicate or identities[link.second].is_duplicate { continue }
    shown.add(meaning)
  }

  shown
}

fn is_wrong(link: Link, identities: Map<Label, Identity>, key: AnswerKey) -> Bool {
  claim result == is_false(link, identities, key)

  meaning_of(link, identities)?.is_true_of(key.family) == false
}

// Returns none if either person has no entries, and so could be anyone.
pub fn meaning_of(link: Link, identities: Map<Label, Identity>) -> Relationship? {
  first = try identities.get(link.first)
  second = try identities.get(link.second)
  Relationship { first: first.person, bond: link.bond, second: second.person }
}

// Each link is listed once, even if two households have the same couple.
pub fn links_in(tree: Tree) -> List<Link> {
  claim every link: Link { result.has(link) == is_drawn(link, tree) }
  claim every link: Link { result.count_of(link) <= 1 }

  Set.of(tree.households.values().flat_map(links_of)).keys()
}

fn links_of(household: Household) -> List<Link> {
  claim every link: Link { result.has(link) == is_in_household(link, household) }

  var links = List<Link>()
  if household.husband is some(first) and household.wife is some(second) {
    links.push(Link { first, bond: :husband_of, second })
  }

  links + household.parents().flat_map(first => {
    household.children.map(second => Link { first, bond: :parent_of, second })
  })
}
