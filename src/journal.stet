// The log's lines for changes that a clerk may have to answer for. Each is saved in its change's
// transaction, and deleted once it's in the log. So a failure can delay or repeat a line, but it
// can't lose one, or give one to a change that wasn't saved. logged_routes.stet calls this for
// each request.
import json { Json }
import sql { Row }
import server/db { Tx }
import ./access { Role }
import ./ballots { Side }

pub type Change =
  | moved_close(clerk_id: Int, division_id: Int, before: Moment, after: Moment)
  | struck_out(teller_id: Int, division_id: Int, member_id: Int, side: Side)
  | new_address(clerk_id: Int, entry_id: Int, before: Text, after: Text)
  | enrolled(clerk_id: Int, entry_id: Int, name: Text, email: Text, role: Role)
  | new_name(clerk_id: Int, entry_id: Int, before: Text, after: Text)
  | new_role(clerk_id: Int, entry_id: Int, before: Role, after: Role)
  | new_activity(clerk_id: Int, entry_id: Int, before: Bool, after: Bool)

pub Change is Json { is_saved = true }

pub Change is Shown {
  fn text(self) -> LogLine {
    match self {
      :moved_close(clerk, division, before, after) =>
        "clerk {clerk} moved the close of division {division} from {before} to {after}"
      :struck_out(teller, division, member, side) =>
        "teller {teller} struck out member {member} in division {division}, recorded as {side.name}"
      :new_address(clerk, entry, before, after) =>
        "clerk {clerk} changed the address of entry {entry} from {before} to {after}"
      :enrolled(clerk, entry, name, email, role) => "clerk {clerk} enrolled entry {entry}, named {name}, with the address {email} and the role {role.name}"
      :new_name(clerk, entry, before, after) =>
        "clerk {clerk} changed the name of entry {entry} from {before} to {after}"
      :new_role(clerk, entry, before, after) =>
        "clerk {clerk} changed the role of entry {entry} from {before.name} to {after.name}"
      :new_activity(clerk, entry, before, after) =>
        "clerk {clerk} changed is_active of entry {entry} from {before} to {after}"
    }
  }
}

// A row has one request's changes.
data Saved is Row { changes: json.AsText<List<Change>>, saved_at: Moment }

// How long a request has to log its own changes, before any copy may.
const grace = 10s

// Call this in the change's transaction, with an id that's new, and `log_promptly` after its
// commit.
pub fn save(edit tx: Tx, id: Str, take changes: List<Change>) {
  tx.must_change("""
    insert into {access.unlogged()} (id, changes, saved_at, due_at)
    values ({id}, {json.AsText(changes)}, clock_timestamp(), clock_timestamp() + {grace})
    """)
}

// The change has been saved, so its caller is told that, even if its lines have to wait. It doesn't
// matter if they have since been signed out.
pub fn log_promptly(id: Str) {
  db.beside_the_request(() => db.skip_caller_check(() => {
    db.transaction(tx => log(edit tx, id, is_late: false))
  })) catch e {
    Log.line("a request's lines may be logged late: {e}")
  }
}

// The row is only gone once this commits, which is after its lines have been written.
fn log(edit tx: Tx, id: Str, is_late: Bool) {
  saved =
    tx.execute_one<Saved>("delete from {access.unlogged()} where id = {id} returning *") else return

  // Later changes may have been logged meanwhile.
  if is_late {
    Log.line("logging late, and perhaps again, what was saved at {saved.saved_at}")
  }

  for change in saved.changes.value { Log.line("{change}") }
}

// Logs what a failure has left behind, on any copy. It runs until the server stops.
pub fn log_leftovers() {
  access.unlogged_times()
    .when_due((_: Text, edit tx: Tx, id: Str) => log(edit tx, id, is_late: true))
}
