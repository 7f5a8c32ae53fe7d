// The routes that open divisions and show them.
import json { Json }
import sql { Row }
import server/db { Page }
import server/http { Anyone }
import server/owned
import server/verbs { Verbs }
import ./access

pub fn add_routes(edit router: http.Router<Text>) { router.read("GET /divisions", list_divisions) }

data Summary is Json, Row { id: Int, question: Text, opened_at: Moment, closes_at: Moment }

fn list_divisions(_: Anyone, paging: owned.Wanted<100>) -> Page<Summary> {
  db.page<Summary>(access.divisions(), "id desc", paging.page())
}
