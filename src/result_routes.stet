// The routes that open at the close: the standings, a player's own score, and the real family.
import format
import json { Json }
import server/http { Request, SignedIn }
import server/verbs { Verbs }
import ./access
import ./archive { AnswerKey }
import ./family { PersonId }
import ./records { EntryId, Record }
import ./scoring { Score }
import ./state { database }

pub fn add_routes(edit router: http.Router<Text>) {
  router.read("GET /studies/:id/standings", standings)
  router.read("GET /studies/:id/score", own_score)
  router.read("GET /studies/:id/family", real_family)
}

data Standing is Json { place: Int, player: Text, points: Int }
data Standings is Json { standings: List<Standing> }

// Players who tie share a place.
fn standings(_: SignedIn<Text>, request: Request, id: Str) -> Standings {
  database.read(request, state => {
    totals = access.final_points(state, id).sorted_by(((_, points)) => -points)
    Standings {
      standings: totals.map(((player, points)) => {
        Standing { place: 1 + totals.count(((_, other)) => other > points), player, points }
      }),
    }
  })
}

data ScoreView is Json {
  points: Int,
  possible_points: Int,
  joins: Int,
  details: format.Flat<Score>,
}

fn own_score(caller: SignedIn<Text>, request: Request, id: Str) -> ScoreView {
  database.read(request, state => {
    desk = access.desk_of(state, access.viewer_for(caller), id)
    score = scoring.score(desk.tree, access.whole_archive(state, id), access.answer_key(state, id))
    ScoreView {
      points: score.points(),
      possible_points: score.possible_points(),
      joins: score.joins(),
      details: format.Flat { value: score },
    }
  })
}

data PersonView {
  id: PersonId,
  name: Text,
  born: Int,
  died: Int?,
  father: PersonId?,
  mother: PersonId?,
  spouses: List<PersonId>,
  entries: List<EntryId> = [],
}

// It has every record that survived, so that players can see what they missed.
data FamilyView is Json { people: List<PersonView>, records: List<Record> }

fn real_family(_: SignedIn<Text>, request: Request, id: Str) -> FamilyView {
  database.read(request, state => {
    people = people_in(access.answer_key(state, id))
    FamilyView { people, records: access.whole_archive(state, id).records }
  })
}

fn people_in(key: AnswerKey) -> List<PersonView> {
  var people = List<PersonView>()
  for id, person in key.family.people {
    family.Person { born, died, father, mother, spouses, .. } = person
    people.push(PersonView { id, name: person.name(), born, died, father, mother, spouses })
  }

  for entry, subject in key.subjects { people[subject].entries.push(entry) }
  people
}
