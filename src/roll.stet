// The roll: the chamber's members, tellers and clerks, as the clerks have entered them.
import error
import json { Json }
import smtp
import sql { Row }
import server/account
import server/db { Page, Tx }
import server/http { Created }
import server/owned
import server/row_ids { Id }
import server/verbs { Verbs }
import ./access { Clerk, People, Role }

pub fn add_routes(edit router: http.Router<Text>) {
  router.change("POST /people", add_person)
  router.query("GET /people", list_people)
}

type Name = Text where not it.is_blank() and it.char_count() <= 200, "needs 1 to 200 characters"

// Both the accounts and the mail have to accept it, or its owner could never confirm it.
type Email = Text
  where account.is_email(it) and smtp.Address.parse_international(it) is not none,
    "isn't a mail address"

data Person is Json, Row {
  id: Id<People>,
  name: Text,
  email: Text,
  role: Role,
  confirmed_at: Moment?,
}

data NewPerson is Json { name: Name, email: Email, role: Role }

fn add_person(clerk: Clerk, edit tx: Tx, new: NewPerson) -> Created<Person> {
  person = tx.execute_one<Person>("""
    insert into {access.roll(clerk)} (name, email, role)
    values ({new.name}, {new.email.lower_ascii()}, {new.role})
    on conflict (email) do nothing returning *
    """)
    else fail error.conflict("That address is already on the roll.", code: "email_taken")

  Created(person)
}

fn list_people(clerk: Clerk, edit tx: Tx, paging: owned.Wanted<1_000>) -> Page<Person> {
  tx.page<Person>(access.roll(clerk), "id", paging.page())
}
