// The links on which a player lost points, and those on which they beat their records.
import json { Json }
import ./family { Family, PersonId }
import ./identity { Identity }
import ./label { Label }
import ./real_person { RealPerson }
import ./records { RecordId }
import ./relationships { Attested, Bond, Relationship }
import ./scoring { Score, links_in, meaning_of }
import ./tree { Tree }

pub type Reason = not_in_tree | drawn_to_duplicate | swapped | not_drawn

pub data MissedLink {
  first: RealPerson,
  bond: Bond,
  second: RealPerson,
  record: RecordId,
  reason: Reason,
}

// Its `first` and `second` have the labels that it was drawn between, which may be duplicates.
pub data FalseLink { first: RealPerson, bond: Bond, second: RealPerson, truth: List<RealPerson> }

pub data InferredLink { first: RealPerson, bond: Bond, second: RealPerson }

pub MissedLink is Json
pub FalseLink is Json
pub InferredLink is Json

// `stated` is what the player's own records state.
pub fn missed_links(
  score: Score,
  stated: [Attested],
  tree: Tree,
  family: Family,
) -> List<MissedLink> {
  claim result.size == stated.count(it => is_among(it, score.missed))

  missed = Set.of(score.missed.map(it => it.relationship))
  proof count_same(stated, it => missed.has(it.relationship), it => is_among(it, score.missed))
  drawn = Set.of(links_in(tree).filter_map(link => meaning_of(link, score.identities)))
  labels = principal_labels(score.identities)
  links = stated.filter(it => missed.has(it.relationship)).map(it => {
    Relationship { first, bond, second } = it.relationship
    MissedLink {
      first: RealPerson(family, first, labels.get(first)),
      bond,
      second: RealPerson(family, second, labels.get(second)),
      record: it.record,
      reason: why_missed(it.relationship, labels, drawn),
    }
  })

  links.sorted_by(it => (it.first.person, it.second.person, Int(it.bond)))
}

// `drawn` has the links of duplicates too. A missed one can only be there by way of a duplicate.
fn why_missed(
  missed: Relationship,
  labels: Map<PersonId, Label>,
  drawn: Set<Relationship>,
) -> Reason {
  Relationship { first, bond, second } = missed
  if not labels.has(first) or not labels.has(second) { return :not_in_tree }
  if drawn.has(missed) { return :drawn_to_duplicate }

  swapped = Relationship { first: second, bond, second: first }
  if bond is :husband_of and drawn.has(swapped) { :swapped } else { :not_drawn }
}

pub fn false_links(score: Score, family: Family) -> List<FalseLink> {
  claim result.size == score.wrong.size

  labels = principal_labels(score.identities)
  links = score.wrong.sorted_by(it => (Int(it.bond), it.first[..], it.second[..])).map(link => {
    (first, second) = (score.identities[link.first].person, score.identities[link.second].person)
    truth = match link.bond {
      :parent_of => family.people[second].parents()
      :husband_of => family.people[second].spouses
    }

    FalseLink {
      first: RealPerson(family, first, link.first),
      bond: link.bond,
      second: RealPerson(family, second, link.second),
      truth: truth.map(person => RealPerson(family, person, labels.get(person))),
    }
  })

  links.sorted_by(it => (it.first.person, it.second.person))
}

pub fn inferred_links(score: Score, stated: [Attested], family: Family) -> List<InferredLink> {
  claim result.size == score.found.count(it => not is_among(it, stated))

  known = Set.of(stated.map(it => it.relationship))
  labels = principal_labels(score.identities)
  links = score.found.filter(it => not known.has(it.relationship)).map(it => {
    Relationship { first, bond, second } = it.relationship
    InferredLink {
      first: RealPerson(family, first, labels.get(first)),
      bond,
      second: RealPerson(family, second, labels.get(second)),
    }
  })

  links.sorted_by(it => (it.first.person, it.second.person, Int(it.bond)))
}

// The label of each real person's principal.
fn principal_labels(identities: Map<Label, Identity>) -> Map<PersonId, Label> {
  var labels = Map<PersonId, Label>()
  for label, part in identities {
    if not part.is_duplicate { labels[part.person] = label }
  }

  labels
}

pub spec fn is_among(one: Attested, others: [Attested]) -> Bool {
  others.any(it => it.relationship == one.relationship)
}
