// The roll: the chamber's members, tellers and clerks, as the clerks have entered them.
import error
import json { Json }
import sql { Row }
import server/db { Page, Tx }
import server/http { Created }
import server/owned
import server/row
import server/row_ids { Id }
import server/verbs { Verbs }
import ./access { Clerk, People, Role }
import ./accounts
import ./addresses { Email, as_stored, mailbox }
import ./journal { Change }
import ./names { Name }
import ./roll_lookup { require_free_address }

pub fn add_routes(edit router: http.Router<Text>) {
  journal.add_route(edit router, "POST /people", add_person)
  router.query("GET /people", list_people)
  journal.add_route(edit router, "PATCH /people/:id", amend_person)
}

data Person is Json, Row {
  id: Id<People>,
  name: Text,
  email: Text,
  role: Role,
  is_active: Bool,
  confirmed_at: Moment?,
}

fn Person.is_active_member(self) -> Bool { @role == :member and @is_active }

data NewPerson is Json { name: Name, email: Email, role: Role }

fn add_person(
  clerk: Clerk,
  edit tx: Tx,
  edit changes: List<Change>,
  new: NewPerson,
) -> Created<Person> {
  roll = access.roll_to_change(edit tx, clerk)
  require_free_address(edit tx, roll.read_only(), new.email)
  accounts.end_joining_codes(edit tx, new.email)
  person = row.required(tx.execute_one<Person>("""
    insert into {roll} (name, email, role)
    values ({new.name}, {as_stored(new.email)}, {new.role}) returning *
    """))

  changes.push(:enrolled(clerk.person.id, person.id.value, person.name, person.email, person.role))
  Created(person)
}

fn list_people(clerk: Clerk, edit tx: Tx, paging: owned.Wanted<1_000>) -> Page<Person> {
  tx.page<Person>(access.roll(clerk), "id", paging.page())
}

// An entry is never deleted. Someone who leaves is made inactive, and gets the same id if they come
// back, so that no division can count them under two.
data Amendment { name: Name?, email: Email?, role: Role?, is_active: Bool? }
Amendment is Json { null_is_none = false }

fn amend_person(
  clerk: Clerk,
  edit tx: Tx,
  edit changes: List<Change>,
  id: Int,
  amendment: Amendment,
) -> Person {
  if amendment.email is some(email) { sign_out_before_change(clerk, edit tx, id, email) }
  roll = access.roll_to_change(edit tx, clerk)
  if amendment.email is some(email) {
    change_address(clerk, edit tx, edit changes, roll, id, as_stored(email))
  }

  before = error.found(tx.find_for_update<Person>(roll, id))
  after = Person {
    ..copy before,
    name: amendment.name?.text else before.name,
    role: amendment.role else before.role,
    is_active: amendment.is_active else before.is_active,
  }

  // A clerk can't open a division while another has the roll, so ids tell which came first, even
  // if the clock has been put back.
  if before.is_active_member() and not after.is_active_member() {
    tx.must_change("""
      update {roll} set last_division_id = (select max(division.id) from {access.divisions()})
      where id = {id}
      """)
  }

  by = clerk.person.id
  if after.name != before.name { changes.push(:new_name(by, id, before.name, after.name)) }
  if after.role != before.role { changes.push(:new_role(by, id, before.role, after.role)) }
  if after.is_active != before.is_active {
    changes.push(:new_activity(by, id, before.is_active, after.is_active))
  }

  tx.save(roll, before, after)
  after
}

data Holder is Row { id: Int, email: Text, account_id: Text? }

// A write holds its caller's sessions, and then waits for their entry. This takes them in the same
// order, or a sign-in that kept writing would deadlock every try at changing its address.
fn sign_out_before_change(clerk: Clerk, edit tx: Tx, id: Int, email: Str) {
  holder = error.found(tx.find<Holder>(access.roll(clerk), id))
  if holder.account_id is some(account_id) and mailbox(email) != mailbox(holder.email) {
    accounts.end_sessions(edit tx, account_id)
  }
}

// The entry keeps its id and its votes, and waits for the new address's owner to join.
fn change_address(
  clerk: Clerk,
  edit tx: Tx,
  edit changes: List<Change>,
  roll: sql.Writable<People, sql.Everyone>,
  id: Int,
  email: Str,
) {
  holder = error.found(tx.find_for_update<Holder>(roll, id))
  if email == holder.email { return }
  if holder.account_id is not none and mailbox(email) == mailbox(holder.email) { return }

  require_free_address(edit tx, roll.where("id <> {id}").read_only(), email)
  accounts.end_joining_codes(edit tx, email)
  tx.must_change(
    "update {roll} set email = {email}, account_id = null, confirmed_at = null where id = {id}"
  )

  if holder.account_id is some(account_id) {
    accounts.close_account(edit tx, id, account_id, holder.email)
  }

  changes.push(:new_address(clerk.person.id, id, holder.email, email))
}
