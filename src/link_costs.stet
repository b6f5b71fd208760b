// The links on which a player lost points, and those on which they beat their records.
import json { Json }
import ./real_person { LabeledFamily, RealPerson }
import ./records { RecordId }
import ./relationships { Attested, Bond, Relationship }
import ./scoring { Score, links_in, meaning_of }
import ./tree { Tree }

pub type Reason = not_in_tree | drawn_to_duplicate | swapped | not_drawn

pub data MissedLink {
  first: RealPerson,
  bond: Bond,
  second: RealPerson,
  record: RecordId,
  reason: Reason,
}

// Its `first` and `second` have the labels that it was drawn between, which may be duplicates.
pub data FalseLink { first: RealPerson, bond: Bond, second: RealPerson, truth: List<RealPerson> }

pub data InferredLink { first: RealPerson, bond: Bond, second: RealPerson }

pub MissedLink is Json
pub FalseLink is Json
pub InferredLink is Json

// `stated` is what the player's own records state.
pub fn missed_links(
  score: Score,
  stated: [Attested],
  tree: Tree,
  real: LabeledFamily,
) -> List<MissedLink> {
  claim result.size == stated.count(it => is_among(it, score.missed))

  missed = Set.of(score.missed.map(it => it.relationship))
  proof count_same(stated, it => missed.has(it.relationship), it => is_among(it, score.missed))
  drawn = Set.of(links_in(tree).filter_map(link => meaning_of(link, score.identities)))
  links = stated.filter(it => missed.has(it.relationship)).map(it => {
    Relationship { first, bond, second } = it.relationship
    MissedLink {
      first: real.person(first),
      bond,
      second: real.person(second),
      record: it.record,
      reason: why_missed(it.relationship, real, drawn),
    }
  })

  links.sorted_by(it => (it.first.person, it.second.person, Int(it.bond)))
}

// `drawn` has the links of duplicates too. A missed one can only be there by way of a duplicate.
fn why_missed(missed: Relationship, real: LabeledFamily, drawn: Set<Relationship>) -> Reason {
  Relationship { first, bond, second } = missed
  if not real.is_in_tree(first) or not real.is_in_tree(second) { return :not_in_tree }
  if drawn.has(missed) { return :drawn_to_duplicate }

  swapped = Relationship { first: second, bond, second: first }
  if bond is :husband_of and drawn.has(swapped) { :swapped } else { :not_drawn }
}

pub fn false_links(score: Score, real: LabeledFamily) -> List<FalseLink> {
  claim result.size == score.wrong.size

  // The labels settle ties, since a link can be drawn between several parts of the same two people.
  links = score.wrong
    .map(link => (score.identities[link.first].person, score.identities[link.second].person, link))
    .sorted_by(((first, second, it)) => (first, second, Int(it.bond), it.first[..], it.second[..]))

  links.map(((first, second, link)) => {
    truth = match link.bond {
      :parent_of => real.family.people[second].parents()
      :husband_of => real.family.people[second].spouses
    }

    FalseLink {
      first: RealPerson(real.family, first, link.first),
      bond: link.bond,
      second: RealPerson(real.family, second, link.second),
      truth: truth.map(person => real.person(person)),
    }
  })
}

pub fn inferred_links(score: Score, stated: [Attested], real: LabeledFamily) -> List<InferredLink> {
  claim result.size == score.found.count(it => not is_among(it, stated))

  known = Set.of(stated.map(it => it.relationship))
  links = score.found.filter(it => not known.has(it.relationship)).map(it => {
    Relationship { first, bond, second } = it.relationship
    InferredLink { first: real.person(first), bond, second: real.person(second) }
  })

  links.sorted_by(it => (it.first.person, it.second.person, Int(it.bond)))
}

pub spec fn is_among(one: Attested, others: [Attested]) -> Bool {
  others.any(it => it.relationship == one.relationship)
}
