// Who is calling, and which rows they may reach. A statement can name a table only through this
// module.
import error
import json { Json }
import sql { Row }
import server/db { Tx }
import server/http { SignedIn }
import server/row_ids
import server/tables
import server/verbs

// ## Callers
// No role includes another, so a clerk can neither vote nor record votes. That's why roles are kept
// on the roll, and not as the ranks of server/members.

pub type Role = member | teller | clerk
pub Role is Json
pub Role is Row

// The caller's entry on the roll.
pub data Identity is Row { id: Int, name: Text, role: Role }

pub fn not_on_roll() -> error.Error {
  error.forbidden("You aren't on the roll.", code: "not_on_roll")
}

fn identify(edit tx: Tx, by: SignedIn<Text>, allowed: [Role]) -> Identity {
  person = tx.one<Identity>("select id, name, role from {People.rows()} where account_id = {by.id}")
    else fail not_on_roll()

  if not allowed.has(person.role) {
    fail error.forbidden("Your role doesn't allow that.", code: "wrong_role")
  }

  person
}

pub check Clerk { pub readonly person: Identity }

pub Clerk is verbs.Caller<Text> {
  checks = ["clerk"]
  fn admit(take by: SignedIn<Text>, _: (), edit tx: Tx) -> Clerk {
    Clerk { person: identify(edit tx, by, [:clerk]) }
  }
}

// ## The roll

pub type People {}

People is tables.Shared {
  name = "person"
  fixed = ["role"]
}

pub People is row_ids.Table {
  Key = Int
  fn column() -> row_ids.Column { People.whole().ids_in("id") }
}

pub fn roll(_: Clerk) -> sql.Writable<People, sql.Everyone> { People.rows() }

// The roll, for code that runs before its person can sign in. package.stet says who may call this.
pub fn roll_for_accounts() -> sql.Writable<People, sql.Everyone> { People.rows() }

// ## Divisions

pub type Divisions {}

Divisions is tables.Shared {
  name = "division"
  fixed = ["question", "opened_at", "closes_at", "opened_by"]
}

pub Divisions is row_ids.Table {
  Key = Int
  fn column() -> row_ids.Column { Divisions.whole().ids_in("id") }
}

// Anyone may see which divisions have been called.
pub fn divisions() -> sql.Rows<Divisions> { Divisions.rows().read_only() }

pub fn divisions_to_open(_: Clerk) -> sql.Writable<Divisions, sql.Everyone> { Divisions.rows() }
