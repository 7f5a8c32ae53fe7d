// Which spellings are one address, and that each of them works wherever an address is taken.
import keys { FakeKeys }
import unicode
import server/scenarios { becomes_true, checkpoint, wait }
import ./access { Role }
import ./scenes {
  ask_for_code, email_of, enrol, is_refused, mailed_code, password_of, run_sql, signed_in,
  spellings_of_emile, try_enrol, try_join, try_login, try_readdress, try_reset, with_server,
}

with scenarios, Keys, KeyChecks = FakeKeys.with_keys([("DATABASE_URL", "".bytes)])

// Returns the address as the roll has it.
fn enrol_as(email: Str) -> Text {
  try_enrol(signed_in("clerk"), "A member", email, :member).text_at("email")
}

// ## Which spellings are one address

// The dotless ı is left out, since its capital is also that of i.
test "every letter is the same address in each case and with its accents encoded either way" {
  for code in 0x80..0x20000 {
    letter = Char.of(u32(code)) else continue
    if letter == '\u{131}' or not (unicode.is_lower(letter) or unicode.is_upper(letter)) {
      continue
    }

    parts = unicode.nfd("{letter}").char_list()
    capitals = parts.map(part => "{unicode.upper_char(part)}").join("")
    smalls = parts.map(part => "{unicode.lower_char(part)}").join("")
    wanted = mailbox("{letter}@{letter}.example")
    for spelling in [capitals, smalls, unicode.nfc(capitals), unicode.nfc(smalls)] {
      expect mailbox("{spelling}@{spelling}.example") == wanted
    }
  }
}

test "an address is on the roll once, whatever its case, and in punycode or full-width letters" {
  (first, second, role) = each(
    ("ann@chamber.example", "Ann@Chamber.example", Role.teller),
    ("ann@müller.example", "ann@MÜLLER.example", Role.member),
    ("ann@müller.example", "ann@xn--mller-kva.example", Role.member),
    ("dee@chamber.example", "dee@\u{ff43}hamber.example", Role.member),
  )

  with_server(() => {
    clerk = signed_in("clerk")
    expect try_enrol(clerk, "A member", first, :member).status() == 201
    expect is_refused(try_enrol(clerk, "Again", second, role), 409, "email_taken")
  })
}

test "however an address is spelled, only one entry can have it" {
  first = each(spellings_of_emile())
  with_server(() => {
    clerk = signed_in("clerk")
    (owner, other) = (try_enrol(clerk, "Émile", first, :member).int_at("id"), enrol(clerk, "bo"))
    for email in spellings_of_emile() {
      expect is_refused(try_enrol(clerk, "Émile", email, :member), 409, "email_taken")
      expect is_refused(try_readdress(clerk, other, email), 409, "email_taken")
    }

    // Its own entry can be respelled, and an accent makes another address.
    expect try_readdress(clerk, owner, "Émile@xn--mller-kva.example").status() == 200
    expect try_readdress(clerk, other, "emile@müller.example").status() == 200
    expect try_enrol(clerk, "Émile", "émile@muller.example", :member).status() == 201
  })
}

test "addresses that only look alike are different people's" {
  with_server(() => {
    clerk = signed_in("clerk")
    for email in ["strauß@a.example", "strauss@a.example", "b@weiß.example", "b@weiss.example"] {
      expect try_enrol(clerk, "Strauss", email, :member).status() == 201
    }
  })
}

// In each pair, putting one letter in lower case lets it join its accent, or parts them.
test "a capital with a separate accent is the same address as the letter that has it built in" {
  (first, second) = each(
    ("I\u{307}pek@chamber.example", "\u{130}pek@chamber.example"),
    ("\u{1f0}an@chamber.example", "J\u{30c}an@chamber.example"),
    ("\u{390}@x.example", "\u{3aa}\u{301}@x.example"),
  )

  with_server(() => {
    (clerk, on_roll, password) = (signed_in("clerk"), enrol_as(first), password_of("her"))
    _ = mailed_code(second, to: on_roll)
    expect try_join(first, mailed_code(first, to: on_roll), password).status() == 201
    expect try_login(second, password).status() == 200
    expect is_refused(try_enrol(clerk, "Again", second, :member), 409, "email_taken")
    for name in ["ipek", "stra\u{df}e", "strasse"] {
      expect try_enrol(clerk, "Another", email_of(name), :member).status() == 201
    }
  })
}

// Each row has spellings of one word, and no two rows are the same word.
const words: List<List<Text>> = [
  ["ipek", "IPEK"],
  ["\u{130}pek", "I\u{307}pek", "i\u{307}PEK"],
  ["\u{131}pek", "\u{131}PEK"],
  ["\u{1f0}an", "J\u{30c}an", "j\u{30c}AN"],
  ["\u{390}", "\u{1fd3}", "\u{3aa}\u{301}", "\u{399}\u{308}\u{301}", "\u{3ca}\u{301}"],
  ["vi\u{1ec7}t", "VI\u{ca}\u{323}T", "vie\u{302}\u{323}t", "vi\u{1eb8}\u{302}t"],
  ["stra\u{df}e", "STRA\u{1e9e}E"],
  ["strasse", "STRASSE"],
  ["dee", "Dee"],
  ["\u{ff44}ee", "\u{ff24}EE"],
]

// The same for a domain. The punycode is from Python's codec.
const host_words: List<List<Text>> = [
  ["chamber", "CHAMBER", "\u{ff43}hamber", "\u{ff23}hamber", "xn--hamber-2x68a"],
  ["müller", "MU\u{308}LLER", "XN--MLLER-KVA", "xn--muller-xyd", "\u{ff58}n--mller-kva"],
  ["muller", "Muller"],
  ["οδός", "ΟΔΌΣ", "οδόσ", "xn--pxavk3b", "xn--pxavn9a", "xn--kwap6as"],
  ["\u{130}zmir.例え", "I\u{307}ZMIR.xn--r8jz45g", "xn--izmir-7fd.例え"],
  ["izmir.例え", "IZMIR.XN--R8JZ45G"],
  ["weiß", "WEI\u{1e9e}", "xn--wei-7ka"],
  ["weiss", "WEISS"],
  ["xn--999999999999999999999999a", "XN--999999999999999999999999A"],  // It's no word's punycode.
]

// Returns a row's number, and one of its spellings.
fn pick(rows: List<List<Text>>, drawn: u8) -> (Int, Text) {
  all = List
    .filled_by(rows.size, i => rows[i].map(spelling => (i, copy spelling)))
    .flat_map(row => copy row)
  all[Int(drawn) % all.size]
}

test "two addresses are one just if their words are, on enrolling and on asking for a code" (
  names: [u8; 5],
  domains: [u8; 5],
) {
  set_time_limit(5m)
  with_server(() => {
    clerk = signed_in("clerk")
    var enrolled = Set<(Int, Int)>()
    for (word, name) in names.map(drawn => pick(words, drawn)) {
      for (host, domain) in domains.map(drawn => pick(host_words, drawn)) {
        email = "{name}@{domain}.example"
        reply = try_enrol(clerk, "A member", email, :member)
        if enrolled.add((word, host)) {
          expect reply.status() == 201
          since = checkpoint()
          _ = ask_for_code("{words[word][0]}@{host_words[host][0]}.example")
          expect becomes_true(20s, () => since.outgoing_calls("MAIL").size == 1)
        } else {
          expect is_refused(reply, 409, "email_taken")
        }
      }
    }
  })
}

// ## Any spelling works on every route

fn check_every_route(typed: Str, mailed_to: Str) {
  (first, second) = (password_of("first"), password_of("second"))
  expect try_join(typed, mailed_code(typed, to: mailed_to), first).status() == 201
  expect try_reset(mailed_code(typed, "/password/code", mailed_to), second).status() == 204
  expect try_login(typed, first).status() == 401
  expect try_login(typed, second).status() == 200
}

test "only ASCII letters are stored in lower case, and an address may be typed in any case" {
  (enrolled, stored, typed) = each(
    ("Ann@Chamber.example", "ann@chamber.example", "aNN@chamber.EXAMPLE"),
    ("zoë@chämber.example", "zoë@chämber.example", "Zoë@chämber.example"),
    ("ÖZ@chamber.example", "Öz@chamber.example", "öz@chamber.example"),
  )

  with_server(() => {
    entry = try_enrol(signed_in("clerk"), "A member", enrolled, :member)
    expect entry.status() == 201 and entry.text_at("email") == stored
    joining = try_join(typed, mailed_code(typed, to: stored), password_of("her"))
    expect joining.status() == 201 and joining.int_at("id") == entry.int_at("id")
    for email in [typed, enrolled] { expect try_login(email, password_of("her")).status() == 200 }
  })
}

test "any spelling gets a code, joins, signs in and resets, and mail goes to the roll's" {
  enrolled = each("Émile@müller.example", "e\u{301}mile@xn--mller-kva.example")
  typed = each(spellings_of_emile())
  with_server(() => {
    check_every_route(typed, mailed_to: enrol_as(enrolled))
    for other in spellings_of_emile() {
      expect try_login(other, password_of("second")).status() == 200
    }
  })
}

// The Kelvin sign is a capital K.
test "a spelling works whether or not it, or the roll's, is ASCII" {
  names: List<Text> = ["kim", "KIM", "\u{212a}im"]
  hosts: List<Text> = ["müller", "xn--mller-kva"]
  (name, host, typed) = (each(names), each(hosts), "{each(names)}@{each(hosts)}.example")
  with_server(() => {
    on_roll = enrol_as("{name}@{host}.example")
    check_every_route(typed, if name.is_ascii() { "kim@xn--mller-kva.example" } else { on_roll })
  })
}

test "all the spellings share one limit on joining codes, and one on password codes" {
  with_server(() => {
    email = enrol_as("Émile@müller.example")
    code = mailed_code(email)
    for (path, allowed) in [("/join/code", 4), ("/password/code", 1)] {
      since = checkpoint()
      for typed in spellings_of_emile() {
        expect ask_for_code(typed, path).status() == 202
        wait(1s)
      }

      expect since.outgoing_calls("MAIL").size == allowed
      _ = try_join(email, code, password_of("émile"))
    }
  })
}

test "an address gets five codes an hour, however its domain is spelled" {
  with_server(() => {
    _ = try_enrol(signed_in("clerk"), "Mu", "mu@müller.example", :member)
    since = checkpoint()
    for email in ["mu@MÜLLER.example", "mu@xn--mller-kva.example"] {
      for _ in 0..3 {
        expect ask_for_code(email).status() == 202
        wait(2s)  // Requests that arrive together may share a mail.
      }
    }

    expect since.outgoing_calls("MAIL mu@xn--mller-kva.example").size == 5
    expect since.outgoing_calls("MAIL").size == 5
  })
}

// Otherwise the delay would tell a stranger who is on the roll.
test "guessing by one spelling slows down the others, whether or not it's on the roll" {
  is_on_roll = each(true, false)
  with_server(() => {
    if is_on_roll { _ = enrol_as("Émile@müller.example") }
    began = checkpoint().at
    for typed in spellings_of_emile() { expect try_login(typed, "a guess at it").status() == 401 }
    expect checkpoint().at - began >= 14 * 1_500
  })
}

test "an address that only looks like the roll's gets no mail, and doesn't sign in" {
  with_server(() => {
    (email, password) = (enrol_as("émile@müller.example"), password_of("émile"))
    _ = try_join(email, mailed_code(email), password)
    since = checkpoint()
    for typed in ["emile@müller.example", "émile@muller.example", "émile+1@müller.example"] {
      expect ask_for_code(typed, "/password/code").status() == 202
      expect try_login(typed, password).status() == 401
    }

    wait(2s)
    expect since.outgoing_calls("MAIL").is_empty()
  })
}

test "what isn't an address is refused" {
  with_server(() => {
    for typed in ["clerk", "cl\u{0}erk@chamber.example", "a@b@chamber.example"] {
      expect ask_for_code(typed).status() == 400
      expect try_login(typed, password_of("clerk")).status() == 401
    }
  })
}

test "a spelling works even if it's too long to be enrolled" {
  with_server(() => {
    check_every_route(
      email_of("e\u{301}".repeat(30)),
      mailed_to: enrol_as(email_of("é".repeat(30))),
    )
  })
}

test "a password code goes to the roll's address, and not to what its owner typed when joining" {
  with_server(() => {
    email = enrol_as("ann@chamber.example")
    _ = try_join(email, mailed_code(email), password_of("ann"))

    // The first release named an account as it was typed.
    typed = "ANN@Chamber.example"
    run_sql("update st_member set name = {typed}, confirmed_name = {typed} where name = {email}")
    expect try_reset(mailed_code(email, "/password/code"), "her new password").status() == 204
  })
}
