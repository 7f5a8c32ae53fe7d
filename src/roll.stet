// The roll: the chamber's members, tellers and clerks, as the clerks have entered them.
import error
import json { Json }
import sql { Row }
import server/db { Page, Tx }
import server/http { Created }
import server/owned
import server/row
import server/row_ids { Id }
import server/verbs { Verbs }
import ./access { Clerk, People, Role }
import ./accounts
import ./addresses { Email, as_stored, mailbox }
import ./journal { Change }
import ./logged_routes
import ./names { Name }
import ./roll_lookup

pub fn add_routes(edit router: http.Router<Text>) {
  logged_routes.add(edit router, "POST /people", add_person)
  router.query("GET /people", list_people)
  logged_routes.add(edit router, "PATCH /people/:id", amend_person)
}

data Person is Json, Row {
  id: Id<People>,
  name: Text,
  email: Text,
  role: Role,
  is_active: Bool,
  confirmed_at: Moment?,
}

fn Person.is_active_member(self) -> Bool { @role == :member and @is_active }

data NewPerson is Json { name: Name, email: Email, role: Role }

fn add_person(
  clerk: Clerk,
  edit tx: Tx,
  edit changes: List<Change>,
  new: NewPerson,
) -> Created<Person> {
  roll = access.roll_to_change(edit tx, clerk)
  reserve_address(edit tx, roll.read_only(), new.email)
  person = row.required(tx.execute_one<Person>("""
    insert into {roll} (name, email, role)
    values ({new.name}, {as_stored(new.email)}, {new.role}) returning *
    """))

  changes.push(:enrolled(clerk.person.id, person.id.value, person.name, person.email, person.role))
  Created(person)
}

// Readies an address for an entry. None of `others` may have it, and no code that has already been
// mailed to it may claim that entry.
fn reserve_address(edit tx: Tx, others: sql.Rows<People>, email: Str) {
  roll_lookup.require_free_address(edit tx, others, email)
  accounts.end_joining_codes(edit tx, email)
}

fn list_people(clerk: Clerk, edit tx: Tx, paging: owned.Wanted<1_000>) -> Page<Person> {
  tx.page<Person>(access.roll(clerk), "id", paging.page())
}

// ## Amending an entry

// An entry is never deleted. Someone who leaves is made inactive, and gets the same id if they come
// back, so that no division can count them under two.
data Amendment { name: Name?, email: Email?, role: Role?, is_active: Bool? }
Amendment is Json { null_is_none = false }

// What a clerk sees of an entry, and its account if its owner has joined.
data Entry is Row { person: Person, account_id: Text? }

// Another spelling of the same address only counts as new until its owner has joined.
fn Entry.is_new_address(self, email: Str) -> Bool {
  if @account_id is none { return as_stored(email) != @person.email }
  mailbox(email) != mailbox(@person.email)
}

fn Entry.amended(self, amendment: Amendment) -> Entry {
  person = Person {
    ..copy @person,
    name: amendment.name?.text else @person.name,
    role: amendment.role else @person.role,
    is_active: amendment.is_active else @person.is_active,
  }

  // It keeps its id and its votes, and waits for the new address's owner to join.
  if amendment.email is some(email) and @is_new_address(email) {
    unconfirmed = Person { ..person, email: as_stored(email), confirmed_at: none }
    return Entry { person: unconfirmed, account_id: none }
  }

  Entry { person, account_id: @account_id }
}

fn amend_person(
  clerk: Clerk,
  edit tx: Tx,
  edit changes: List<Change>,
  id: Int,
  amendment: Amendment,
) -> Person {
  if amendment.email is some(email) { sign_out_before_locking(clerk, edit tx, id, email) }
  roll = access.roll_to_change(edit tx, clerk)
  before = error.found(tx.find_for_update<Entry>(roll, id))
  after = before.amended(amendment)

  if after.person.email != before.person.email {
    reserve_address(edit tx, roll.where("id <> {id}").read_only(), after.person.email)
  }

  if before.person.is_active_member() and not after.person.is_active_member() {
    note_last_division(edit tx, roll, id)
  }

  tx.save(roll, before, after)
  if before.account_id is some(account_id) and after.account_id is none {
    accounts.close_account(edit tx, id, account_id, before.person.email)
  }

  changes.append(differences(clerk.person.id, before.person, after.person))
  after.person
}

// A write holds its caller's sessions, and then waits for their entry. This takes them in the same
// order, or a sign-in that kept writing would deadlock every try at changing its address. So it has
// to read the entry without a lock, and the change itself goes by a second reading.
fn sign_out_before_locking(clerk: Clerk, edit tx: Tx, id: Int, email: Str) {
  entry = error.found(tx.find<Entry>(access.roll(clerk), id))
  if entry.account_id is some(account_id) and entry.is_new_address(email) {
    accounts.end_sessions(edit tx, account_id)
  }
}

// Tellers may still record a former member in the divisions that opened before they left, so this
// saves the newest for `access.hold_member`. A clerk can't open a division while another has the
// roll, so ids tell which came first, even if the clock has been put back.
fn note_last_division(edit tx: Tx, roll: sql.Writable<People, sql.Everyone>, id: Int) {
  tx.must_change("""
    update {roll} set last_division_id = (select max(division.id) from {access.divisions()})
    where id = {id}
    """)
}

// They're logged in this order.
fn differences(clerk_id: Int, before: Person, after: Person) -> List<Change> {
  id = before.id.value
  var changes = List<Change>()
  if after.email != before.email {
    changes.push(:new_address(clerk_id, id, before.email, after.email))
  }

  if after.name != before.name {
    changes.push(:new_name(clerk_id, id, before.name, after.name))
  }

  if after.role != before.role {
    changes.push(:new_role(clerk_id, id, before.role, after.role))
  }

  if after.is_active != before.is_active {
    changes.push(:new_activity(clerk_id, id, before.is_active, after.is_active))
  }

  changes
}
