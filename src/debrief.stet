// Tells a player where their points went, apart from those that their records never put in reach.
import json { Json }
import ./archive { AnswerKey, Archive }
import ./desk { Desk }
import ./entry_costs { PersonCost, costly_people }
import ./link_costs { FalseLink, InferredLink, MissedLink }
import ./reach { VolumeGain, best_volumes, within_reach }
import ./records { entries_in }
import ./relationships { attested }
import ./scoring

pub data Debrief {
  points: Int,
  possible_points: Int,
  within_reach: Int,
  people: List<PersonCost>,
  missed_links: List<MissedLink>,
  false_links: List<FalseLink>,
  inferred_links: List<InferredLink>,
  best_volumes: List<VolumeGain>,
}

pub Debrief is Json

pub fn debrief_of(desk: Desk, archive: Archive, key: AnswerKey) -> Debrief {
  held = desk.notebook.held(archive.records)
  score = scoring.score(desk.tree, archive, key)
  stated = attested(held.sorted_by(record => (record.year, record.id)), key.subjects)
  Debrief {
    points: score.points(),
    possible_points: score.possible_points(),
    within_reach: within_reach(held, key.subjects),
    people: costly_people(desk.tree, score.identities, entries_in(held), key),
    missed_links: link_costs.missed_links(score, stated, desk.tree, key.family),
    false_links: link_costs.false_links(score, key.family),
    inferred_links: link_costs.inferred_links(score, stated, key.family),
    best_volumes: best_volumes(held, archive, key.subjects),
  }
}
