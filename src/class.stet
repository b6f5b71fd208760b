// What a convener sees of the players who share their debriefs.
import format
import json { Json }
import ./archive { AnswerKey, Archive }
import ./desk { Desk }
import ./entry_costs { PersonCost }
import ./family { Family, PersonId }
import ./marking { Marking, mark }
import ./real_person { RealPerson }
import ./scoring

// The part of one player's debrief that the class needs. The rest takes far longer to work out.
pub data Outline { player: Text, points: Int, within_reach: Int, people: List<PersonCost> }

pub fn outline_of(player: Str, desk: Desk, archive: Archive, key: AnswerKey) -> Outline {
  claim result.player == player and result.points == scoring.score(desk.tree, archive, key).points()

  Marking { score, within_reach, people, .. } = mark(desk, archive, key)
  Outline { player, points: score.points(), within_reach, people }
}

pub data PlayerRow { player: Text, points: Int, within_reach: Int }
pub data HardPerson { who: format.Flat<RealPerson>, cost: Int }
pub data Class { players: List<PlayerRow>, hardest: List<HardPerson> }
pub Class is Json

// Players who tie stay in the order given, which is how the standings have them.
pub fn class_of(outlines: [Outline], family: Family) -> Class {
  // Each row is one player's own.
  claim result.players.size == outlines.size
  claim every row in result.players {
    any it in outlines {
      row.player == it.player and row.points == it.points and row.within_reach == it.within_reach
    }
  }

  var costs = Map<PersonId, Int>()
  for outline in outlines {
    for each in outline.people { costs.get_or_insert(each.who.value.person, 0) += each.cost }
  }

  costliest = costs.entry_list().sorted_by(it => (-it.value, it.key))
  players = outlines.map(it => {
    PlayerRow { player: it.player, points: it.points, within_reach: it.within_reach }
  })

  Class {
    players: players.sorted_by(it => -it.points),
    hardest: costliest.first_items(10).map(it => {
      HardPerson { who: format.Flat { value: RealPerson(family, it.key, none) }, cost: it.value }
    }),
  }
}
