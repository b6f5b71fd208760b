// The routes for studies.
import json { Json }
import server/http { Created, Reply, Request, Response, SignedIn }
import server/verbs { Verbs }
import ./state { database }
import ./study { Allowance, Study, Title }

pub fn add_routes(edit router: http.Router<Text>) { router.write("POST /studies", open) }

data StudyView is Json { id: Text, title: Text, searches_per_day: Int, closes_at: Moment }

fn view(id: Str, study: Study) -> StudyView {
  StudyView {
    id,
    title: study.title,
    searches_per_day: study.searches_per_day,
    closes_at: study.closes_at,
  }
}

type Days = Int where 1 <= it <= 90
data NewStudy is Json { title: Title, days: Days = 14, searches_per_day: Allowance = 5 }

fn open(caller: SignedIn<Text>, request: Request, new: NewStudy) -> Response {
  database.write(request, caller, (state, tx) => {
    id = tx.new_id()
    study = Study {
      title: new.title,
      convener: tx.user_id,
      searches_per_day: new.searches_per_day,
      closes_at: tx.now + 24h * new.days,
    }

    state.studies.insert(id, study)
    Created(view(id, study)).respond()
  })
}
