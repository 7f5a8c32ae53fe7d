// The roll: the chamber's members, tellers and clerks, as the clerks have entered them.
import error
import json { Json }
import smtp
import sql { Row }
import server/account
import server/db { Page, Tx }
import server/http { Created }
import server/owned
import server/row_ids { Id }
import server/verbs { Verbs }
import ./access { Clerk, People, Role }

pub fn add_routes(edit router: http.Router<Text>) {
  router.change("POST /people", add_person)
  router.query("GET /people", list_people)
  router.change("PATCH /people/:id", amend_person)
}

type Name = Text where not it.is_blank() and it.char_count() <= 200, "needs 1 to 200 characters"

// Both the accounts and the mail have to accept it, or its owner could never confirm it.
type Email = Text
  where account.is_email(it) and smtp.Address.parse_international(it) is not none,
    "isn't a mail address"

data Person is Json, Row {
  id: Id<People>,
  name: Text,
  email: Text,
  role: Role,
  is_active: Bool,
  confirmed_at: Moment?,
}

data NewPerson is Json { name: Name, email: Email, role: Role }

fn email_taken() -> error.Error {
  error.conflict("That address is already on the roll.", code: "email_taken")
}

fn add_person(clerk: Clerk, edit tx: Tx, new: NewPerson) -> Created<Person> {
  roll = access.roll_to_change(edit tx, clerk)
  person = tx.execute_one<Person>("""
    insert into {roll} (name, email, role)
    values ({new.name}, {new.email.lower_ascii()}, {new.role})
    on conflict (email) do nothing returning *
    """)
    else fail email_taken()

  Created(person)
}

fn list_people(clerk: Clerk, edit tx: Tx, paging: owned.Wanted<1_000>) -> Page<Person> {
  tx.page<Person>(access.roll(clerk), "id", paging.page())
}

// An entry is never deleted. Someone who leaves is made inactive, and gets the same id if they come
// back, so that no division can count them under two.
data Amendment { name: Name?, email: Email?, role: Role?, is_active: Bool? }
Amendment is Json { null_is_none = false }

fn amend_person(clerk: Clerk, edit tx: Tx, id: Int, amendment: Amendment) -> Person {
  roll = access.roll_to_change(edit tx, clerk)
  before = error.found(tx.find_for_update<Person>(roll, id))
  after = Person {
    ..copy before,
    name: amendment.name else before.name,
    email: amendment.email.map(email => email.lower_ascii()) else before.email,
    role: amendment.role else before.role,
    is_active: amendment.is_active else before.is_active,
  }

  if after.email != before.email {
    if tx.one<Int>("select id from {roll} where id = {id} and account_id is not null") is not none {
      fail error.conflict("They have already joined with their address.", code: "already_joined")
    }

    if tx.one<Int>("select id from {roll} where email = {after.email}") is not none {
      fail email_taken()
    }
  }

  tx.save(roll, before, after)
  after
}
