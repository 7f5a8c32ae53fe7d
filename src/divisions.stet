// The routes that open divisions, move their closes and show them.
import error
import json { Json }
import sql { Row }
import server/db { Page, Tx }
import server/http { Anyone, Created }
import server/owned
import server/row
import server/row_ids { Id }
import server/verbs { Verbs }
import ./access { Clerk, Divisions }
import ./ballots { WindowSeconds }
import ./journal { Change }
import ./ledger
import ./logged_routes
import ./terms { Terms }

pub fn add_routes(edit router: http.Router<Text>) {
  // The longest question fits even if JSON escapes each character, which can take 12 bytes.
  router.with(
    http.Options { max_body: 131_072 },
    group => group.change("POST /divisions", open_division),
  )

  logged_routes.add(edit router, "PATCH /divisions/:id", move_close)
  router.query("GET /divisions", list_divisions)
  router.query("GET /divisions/:id", show_division)
}

type State = open | closed | published
State is Row

data Summary is Json, Row {
  id: Id<Divisions>,
  question: Text,
  state: State,
  opened_at: Moment,
  closes_at: Moment,
  terms: json.AsText<Terms>?,
  seats: Int?,
}

// Nothing has to run for a window to close, since a division's state follows from the time.
// That's the statement's time, as a change may have waited since its transaction began.
fn summaries() -> sql.Rows<Summary> {
  """
    select id, question, opened_at, closes_at, terms, seats,
      case
        when published_at is not null then 'published'
        when statement_timestamp() < closes_at then 'open'
        else 'closed'
      end as state
    from {access.divisions()} left join {access.results()} on result.division_id = division.id
    """
}

type Question = Text
  where not it.is_blank() and it.char_count() <= 10_000, "needs 1 to 10,000 characters"

data NewDivision { question: Question, window_seconds: WindowSeconds, terms: Terms? }
NewDivision is Json { null_is_none = false }

fn open_division(clerk: Clerk, edit tx: Tx, new: NewDivision) -> Created<Summary> {
  divisions = access.divisions_to_open(edit tx, clerk)

  stored_terms = new.terms.map(given => json.AsText(given))

  // The roll can't change while a clerk's entry is held, so these are the seats at the opening.
  seats = if new.terms is none { none } else { access.count_members(edit tx, clerk) }

  // Holding it may have waited, so a window that began with the transaction would be short.
  window = Duration.from_seconds(new.window_seconds)
  id = row.required(tx.execute_one<Int>("""
    insert into {divisions} (question, opened_at, closes_at, opened_by, terms, seats)
    values (
      {new.question}, statement_timestamp(), statement_timestamp() + {window}, {clerk.person.id},
      {stored_terms}, {seats})
    returning id
    """))

  Created(row.required(tx.find<Summary>(summaries(), id)))
}

// A close is given by the length of the whole window, from the opening.
data NewLength is Json { window_seconds: WindowSeconds }

fn move_close(
  clerk: Clerk,
  edit tx: Tx,
  edit changes: List<Change>,
  id: Int,
  new: NewLength,
) -> Summary {
  old_close = ledger.update(edit tx, id, clerk.person, (division, actor, now) => {
    division.move_close(actor, new.window_seconds, now)
  })

  summary = row.required(tx.find<Summary>(summaries(), id))
  if summary.closes_at != old_close {
    changes.push(:moved_close(clerk.person.id, id, old_close, summary.closes_at))
  }

  summary
}

fn list_divisions(_: Anyone, edit tx: Tx, paging: owned.Wanted<100>) -> Page<Summary> {
  tx.page<Summary>(summaries(), "id desc", paging.page())
}

fn show_division(_: Anyone, edit tx: Tx, id: Int) -> Summary {
  error.found(tx.find<Summary>(summaries(), id))
}
