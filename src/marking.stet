// What a player's debrief and the convener's class both start from, so that the two agree.
import ./archive { AnswerKey, Archive }
import ./desk { Desk }
import ./entry_costs { PersonCost, costly_people }
import ./reach { within_reach }
import ./records { Record, entries_in }
import ./scoring { Score }

pub data Marking { held: List<Record>, score: Score, within_reach: Int, people: List<PersonCost> }

pub fn mark(desk: Desk, archive: Archive, key: AnswerKey) -> Marking {
  held = desk.notebook.held(archive.records)
  score = scoring.score(desk.tree, archive, key)
  people = costly_people(desk.tree, score.identities, entries_in(held), key)
  Marking { within_reach: within_reach(held, key.subjects), held, score, people }
}
