// Every spelling that the roll counts as one address is that address, on each route that takes one.
import keys { FakeKeys }
import server/scenarios { as_user, becomes_true, checkpoint, wait }
import ./scenes {
  ask_for_code, email_of, is_refused, mailed_code, password_of, run_sql, seated, signed_in,
  spellings, try_enrol, try_join, try_login, try_reset, with_server,
}

with scenarios, Keys, KeyChecks = FakeKeys.with_keys([("DATABASE_URL", "".bytes)])

// Returns the address as the roll has it.
fn enrol_as(email: Str) -> Text {
  try_enrol(signed_in("clerk"), "A member", email, :member).text_at("email")
}

fn check_every_route(typed: Str, mailed_to: Str) {
  (first, second) = (password_of("first"), password_of("second"))
  expect try_join(typed, mailed_code(typed, to: mailed_to), first).status() == 201
  expect try_reset(mailed_code(typed, "/password/code", mailed_to), second).status() == 204
  expect try_login(typed, first).status() == 401
  expect try_login(typed, second).status() == 200
}

test "any spelling gets a code, joins, signs in and resets, and mail goes to the roll's" {
  enrolled = each("Émile@müller.example", "e\u{301}mile@xn--mller-kva.example")
  typed = each(spellings())
  with_server(() => {
    check_every_route(typed, mailed_to: enrol_as(enrolled))
    for other in spellings() {
      expect try_login(other, password_of("second")).status() == 200
    }
  })
}

// The Kelvin sign is a capital K.
test "a spelling works whether or not it, or the roll's, is ASCII" {
  names: List<Text> = ["kim", "KIM", "\u{212a}im"]
  hosts: List<Text> = ["müller", "xn--mller-kva"]
  (name, host, typed) = (each(names), each(hosts), "{each(names)}@{each(hosts)}.example")
  with_server(() => {
    on_roll = enrol_as("{name}@{host}.example")
    check_every_route(typed, if name.is_ascii() { "kim@xn--mller-kva.example" } else { on_roll })
  })
}

test "all the spellings share one limit on joining codes, and one on password codes" {
  with_server(() => {
    email = enrol_as("Émile@müller.example")
    code = mailed_code(email)
    for (path, allowed) in [("/join/code", 4), ("/password/code", 1)] {
      since = checkpoint()
      for typed in spellings() {
        expect ask_for_code(typed, path).status() == 202
        wait(1s)
      }

      expect since.outgoing_calls("MAIL").size == allowed
      _ = try_join(email, code, password_of("émile"))
    }
  })
}

// Otherwise the delay would tell a stranger who is on the roll.
test "guessing by one spelling slows down the others, whether or not it's on the roll" {
  is_on_roll = each(true, false)
  with_server(() => {
    if is_on_roll { _ = enrol_as("Émile@müller.example") }
    began = checkpoint().at
    for typed in spellings() { expect try_login(typed, "a guess at it").status() == 401 }
    expect checkpoint().at - began >= 14 * 1_500
  })
}

test "an address that only looks like the roll's gets no mail, and doesn't sign in" {
  with_server(() => {
    (email, password) = (enrol_as("émile@müller.example"), password_of("émile"))
    _ = try_join(email, mailed_code(email), password)
    since = checkpoint()
    for typed in ["emile@müller.example", "émile@muller.example", "émile+1@müller.example"] {
      expect ask_for_code(typed, "/password/code").status() == 202
      expect try_login(typed, password).status() == 401
    }

    wait(2s)
    expect since.outgoing_calls("MAIL").is_empty()
  })
}

test "what isn't an address is refused" {
  with_server(() => {
    for typed in ["clerk", "cl\u{0}erk@chamber.example", "a@b@chamber.example"] {
      expect ask_for_code(typed).status() == 400
      expect try_login(typed, password_of("clerk")).status() == 401
    }
  })
}

// No route saves such rows now.
test "two entries that share a mailbox each still sign in by their own spelling" {
  with_server(() => {
    _ = enrol_as("mu@müller.example")
    run_sql(
      "insert into person (name, email, role) values ('Mu', 'mu@xn--mller-kva.example', 'member')"
    )
    to = "mu@xn--mller-kva.example"
    for i, email in ["mu@müller.example", to] {
      expect try_join(email, mailed_code(email, to: to), password_of("{i}")).int_at("id") == i + 2
      expect try_login(email, password_of("{i}")).status() == 200
    }
  })
}

test "a password code goes to the roll's address, and not to what its owner typed when joining" {
  with_server(() => {
    email = enrol_as("ann@chamber.example")
    _ = try_join(email, mailed_code(email), password_of("ann"))

    // The first release named an account as it was typed.
    typed = "ANN@Chamber.example"
    run_sql("update st_member set name = {typed}, confirmed_name = {typed} where name = {email}")
    expect try_reset(mailed_code(email, "/password/code"), "her new password").status() == 204
  })
}

// In each pair, putting one letter in lower case lets it join its accent, or parts them.
test "a capital with a separate accent is the same address as the letter that has it built in" {
  (first, second) = each(
    ("I\u{307}pek@chamber.example", "\u{130}pek@chamber.example"),
    ("\u{1f0}an@chamber.example", "J\u{30c}an@chamber.example"),
    ("\u{390}@x.example", "\u{3aa}\u{301}@x.example"),
  )

  with_server(() => {
    (clerk, on_roll, password) = (signed_in("clerk"), enrol_as(first), password_of("her"))
    _ = mailed_code(second, to: on_roll)
    expect try_join(first, mailed_code(first, to: on_roll), password).status() == 201
    expect try_login(second, password).status() == 200
    expect is_refused(try_enrol(clerk, "Again", second, :member), 409, "email_taken")
    for name in ["ipek", "stra\u{df}e", "strasse"] {
      expect try_enrol(clerk, "Another", email_of(name), :member).status() == 201
    }
  })
}

test "a domain with a full-width letter is the plain one" {
  with_server(() => {
    _ = enrol_as("dee@chamber.example")
    again = try_enrol(signed_in("clerk"), "Dee", "dee@\u{ff43}hamber.example", :member)
    expect is_refused(again, 409, "email_taken")
  })
}

// Each row has spellings of one word, and no two rows are the same word.
const words: List<List<Text>> = [
  ["ipek", "IPEK"],
  ["\u{130}pek", "I\u{307}pek", "i\u{307}PEK"],
  ["\u{131}pek", "\u{131}PEK"],
  ["\u{1f0}an", "J\u{30c}an", "j\u{30c}AN"],
  ["\u{390}", "\u{1fd3}", "\u{3aa}\u{301}", "\u{399}\u{308}\u{301}", "\u{3ca}\u{301}"],
  ["vi\u{1ec7}t", "VI\u{ca}\u{323}T", "vie\u{302}\u{323}t", "vi\u{1eb8}\u{302}t"],
  ["stra\u{df}e", "STRA\u{1e9e}E"],
  ["strasse", "STRASSE"],
  ["dee", "Dee"],
  ["\u{ff44}ee", "\u{ff24}EE"],
]

// The same for a domain. The punycode is from Python's codec.
const host_words: List<List<Text>> = [
  ["chamber", "CHAMBER", "\u{ff43}hamber", "\u{ff23}hamber", "xn--hamber-2x68a"],
  ["müller", "MU\u{308}LLER", "XN--MLLER-KVA", "xn--muller-xyd", "\u{ff58}n--mller-kva"],
  ["muller", "Muller"],
  ["οδός", "ΟΔΌΣ", "οδόσ", "xn--pxavk3b", "xn--pxavn9a", "xn--kwap6as"],
  ["\u{130}zmir.例え", "I\u{307}ZMIR.xn--r8jz45g", "xn--izmir-7fd.例え"],
  ["izmir.例え", "IZMIR.XN--R8JZ45G"],
  ["weiß", "WEI\u{1e9e}", "xn--wei-7ka"],
  ["weiss", "WEISS"],
  ["xn--999999999999999999999999a", "XN--999999999999999999999999A"],  // It's no word's punycode.
]

// Returns a row's number, and one of its spellings.
fn pick(rows: List<List<Text>>, drawn: u8) -> (Int, Text) {
  all = List
    .filled_by(rows.size, i => rows[i].map(spelling => (i, copy spelling)))
    .flat_map(row => copy row)
  all[Int(drawn) % all.size]
}

test "two addresses are one just if their words are, on enrolling and on asking for a code" (
  names: [u8; 5],
  domains: [u8; 5],
) {
  set_time_limit(5m)
  with_server(() => {
    clerk = signed_in("clerk")
    var enrolled = Set<(Int, Int)>()
    for (word, name) in names.map(drawn => pick(words, drawn)) {
      for (host, domain) in domains.map(drawn => pick(host_words, drawn)) {
        email = "{name}@{domain}.example"
        reply = try_enrol(clerk, "A member", email, :member)
        if enrolled.add((word, host)) {
          expect reply.status() == 201
          since = checkpoint()
          _ = ask_for_code("{words[word][0]}@{host_words[host][0]}.example")
          expect becomes_true(20s, () => since.outgoing_calls("MAIL").size == 1)
        } else {
          expect is_refused(reply, 409, "email_taken")
        }
      }
    }
  })
}

// Only the second is a teller, who may list the members.
fn members_status(name: Str) -> Int {
  as_user(name).with_login(try_login(email_of(name), password_of("clerk"))).get("/members").status()
}

// The first four releases enrolled these as different people, and went by the second when it was
// typed with a capital I.
test "where the roll has one address twice, each spelling signs in to the entry that it did" {
  with_server(() => {
    first = seated([("i\u{307}pek", :member), ("\u{130}pek", :teller)])[0].id
    expect members_status("i\u{307}pek") == 403 and members_status("i\u{307}PEK") == 403
    expect members_status("\u{130}pek") == 200 and members_status("I\u{307}pek") == 200
    again = try_enrol(signed_in("clerk"), "Again", email_of("I\u{307}PEK"), :member)
    expect is_refused(again, 409, "email_taken")

    // Once the first is inactive and has no account, its spelling leads to the second.
    run_sql("update person set is_active = false, account_id = null where id = {first}")
    expect members_status("i\u{307}pek") == 200
  })
}

test "a spelling works even if it's too long to be enrolled" {
  with_server(() => {
    check_every_route(
      email_of("e\u{301}".repeat(30)),
      mailed_to: enrol_as(email_of("é".repeat(30))),
    )
  })
}
