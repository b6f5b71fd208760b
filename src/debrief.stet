// Tells a player where their points went, apart from those that their records never put in reach.
import json { Json }
import ./archive { AnswerKey, Archive }
import ./desk { Desk }
import ./entry_costs { PersonCost }
import ./link_costs { FalseLink, InferredLink, MissedLink, is_among }
import ./marking { Marking, mark }
import ./reach { VolumeGain, best_volumes }
import ./real_person { LabeledFamily }
import ./records { entries_in }
import ./relationships { Attested, Relationship, attested }
import ./scoring { Score }
import ./sums

pub data Debrief {
  points: Int,
  possible_points: Int,
  within_reach: Int,
  people: List<PersonCost>,
  missed_links: List<MissedLink>,
  false_links: List<FalseLink>,
  inferred_links: List<InferredLink>,
  best_volumes: List<VolumeGain>,
}

pub Debrief is Json

pub fn debrief_of(desk: Desk, archive: Archive, key: AnswerKey) -> Debrief {
  claim result.points == scoring.score(desk.tree, archive, key).points()
  claim result.possible_points == scoring.score(desk.tree, archive, key).possible_points()

  // It accounts for every point, given that the tree has only held entries, each with its own id.
  claim if entry_costs.is_made_of(desk.tree, entries_in(desk.notebook.held(archive.records))) {
    result.points
      == result.within_reach
        + 2 * result.inferred_links.size
        - result.people.sum(it => it.cost)
        - 2 * result.missed_links.size
        - 2 * result.false_links.size
  }

  Marking { held, score, within_reach, people } = mark(desk, archive, key)
  stated = attested(held.sorted_by(record => (record.year, record.id)), key.subjects)

  // What the held records state, the archive states too, so the score has found it or missed it.
  prove every each: Relationship {
    stated.any(it => it.relationship == each) == each.is_stated_in(held, key.subjects)
  }

  prove every each: Relationship {
    if each.is_stated_in(held, key.subjects) { each.is_stated_in(archive.records, key.subjects) }
  }

  proof all_links(score, stated, attested(held, key.subjects))

  real = LabeledFamily(key.family, score.identities)
  Debrief {
    points: score.points(),
    possible_points: score.possible_points(),
    within_reach,
    people,
    missed_links: link_costs.missed_links(score, stated, desk.tree, real),
    false_links: link_costs.false_links(score, real),
    inferred_links: link_costs.inferred_links(score, stated, real),
    best_volumes: best_volumes(held, archive, key.subjects),
  }
}

// The links that earned are those that held records state, less the missed, plus the inferred.
// `stated` and `reached` list the first of those in two orders.
proof fn all_links(score: Score, stated: [Attested], reached: [Attested]) {
  require every each: Relationship {
    stated.count(it => it.relationship == each) == reached.count(it => it.relationship == each)
      and stated.count(it => it.relationship == each)
        <= score.found.count(it => it.relationship == each)
          + score.missed.count(it => it.relationship == each)
        <= 1
  }

  claim score.found.size
    == reached.size
      - stated.count(it => is_among(it, score.missed))
      + score.found.count(it => not is_among(it, stated))

  sums.overlap(stated, reached, it => it.relationship)
  count_same(stated, one => reached.any(it => it.relationship == one.relationship), _ => true)
  count_same(reached, one => stated.any(it => it.relationship == one.relationship), _ => true)
  prove stated.size == reached.size

  sums.overlap(stated, score.found, it => it.relationship)
  count_same(
    stated,
    one => score.found.any(it => it.relationship == one.relationship),
    one => not is_among(one, score.missed),
  )
  count_same(
    score.found,
    one => stated.any(it => it.relationship == one.relationship),
    one => is_among(one, stated),
  )
}
