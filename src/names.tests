import csv
import json
import keys { FakeKeys }
import server/scenarios { TestClient, anonymous, move_clock }
import ./scenes {
  call_division, email_of, joined, names_under, record, seated, signed_in, try_enrol, try_publish,
  with_server,
}

with scenarios, Keys, KeyChecks = FakeKeys.with_keys([("DATABASE_URL", "".bytes)])

// ## Which names are taken

// Tries a name by enrolling it and by amending entry 1. `saved` is none if it should be refused.
fn check_name(clerk: TestClient, typed: Str, saved: Str?) {
  email = email_of("member{clerk.get("/people").int_at("items.size")}")
  enrolled = try_enrol(clerk, typed, email, :member)
  amended = clerk.patch("/people/1", json.object().put("name", typed).finish())
  if saved is some(name) {
    expect enrolled.text_at("name") == name and amended.text_at("name") == name
  } else {
    expect enrolled.status() == 400 and amended.status() == 400
  }
}

test "a name that can't be read is refused, and any other is saved without the spaces around it" {
  with_server(() => {
    clerk = signed_in("clerk")
    for name in ["Ann\nAbara", "Ann\tAbara", "\u{202e}Ann Abara", "\u{3164}"] {
      check_name(clerk, name, saved: none)
    }

    check_name(clerk, "  Lead ", saved: "Lead")
    persian = "\u{639}\u{644}\u{6cc}\u{200c}\u{631}\u{636}\u{627}"
    check_name(clerk, persian, saved: persian)
  })
}

test "each character that breaks a line or turns its direction is refused, and no neighbor is" {
  with_server(() => {
    clerk = signed_in("clerk")
    for (first, last) in [(0, 0x1f), (0x7f, 0x9f), (0x2028, 0x202e), (0x2066, 0x2069)] {
      for code in max(first - 1, 0)..=last + 1 {
        name = "A{Char.of(u32(code)) else panic("it's a character")}b"
        check_name(clerk, name, saved: if first <= code <= last { none } else { name[..] })
      }
    }
  })
}

test "a name's 200 characters are counted without the white space around it" {
  with_server(() => {
    clerk = signed_in("clerk")
    check_name(clerk, " {"é".repeat(200)}\u{3000}", saved: "é".repeat(200)[..])
    check_name(clerk, "é".repeat(201), saved: none)
    check_name(clerk, "", saved: none)
  })
}

// The columns are written from NOTES.md, and don't ask the Unicode library.
table Piece      | text: Str   | is_space: Bool | is_banned: Bool | shows: Bool {
  letter         | "a"         | false          | false           | true
  accent         | "\u{301}"   | false          | false           | true
  space          | " "         | true           | false           | false
  no_break_space | "\u{a0}"    | true           | false           | false
  wide_space     | "\u{3000}"  | true           | false           | false
  line_break     | "\n"        | true           | true            | false
  next_line      | "\u{85}"    | true           | true            | false
  line_separator | "\u{2028}"  | true           | true            | false
  escape         | "\u{1b}"    | false          | true            | false
  isolate        | "\u{2067}"  | false          | true            | false
  non_joiner     | "\u{200c}"  | false          | false           | false
  soft_hyphen    | "\u{ad}"    | false          | false           | false
  filler         | "\u{3164}"  | false          | false           | false
  tag            | "\u{e0041}" | false          | false           | false
}

test "a name is saved just if what's between its white space can be read" (
  names: [[Piece; 4]; 12],
) {
  set_time_limit(5m)
  with_server(() => {
    clerk = signed_in("clerk")
    for pieces in names {
      start = pieces.find_where(piece => not piece.is_space) else 0
      end = pieces.find_last_where(piece => not piece.is_space).map(at => at + 1) else 0
      kept = pieces[start..end]
      is_readable = kept.any(piece => piece.shows) and not kept.any(piece => piece.is_banned)
      (typed, name) = (text_of(pieces), text_of(kept))
      check_name(clerk, typed, saved: if is_readable { name[..] } else { none })
    }
  })
}

fn text_of(pieces: [Piece]) -> Text { pieces.map(piece => piece.text).join("") }

// ## Their order on a list

test "names are in alphabetical order, and two members of one name are both listed" {
  with_server(() => {
    clerk = signed_in("clerk")
    teller = joined(clerk, "tess", :teller).client
    division = call_division(clerk)
    for i, name in ["Zola", "Ezra", "Émile", "de Wit", "Zola"] {
      id = try_enrol(clerk, name, "member{i}@chamber.example", :member).int_at("id")
      _ = record(teller, division, id, :aye)
    }

    move_clock(8m)
    _ = try_publish(clerk, division)
    names = names_under(anonymous().get("{division}/result"), "ayes")
    expect names.join(", ").replace(" in_person", "") == "de Wit, Émile, Ezra, Zola, Zola"
  })
}

// Records these as ayes, and returns their names as the list and the sheet both have them.
fn published_order(names: [Text]) -> List<Text> {
  (teller, clerk) = (seated([("tess", :teller)])[0].client, signed_in("clerk"))
  division = call_division(clerk)
  ids = List.filled_by(names.size, i => {
    try_enrol(clerk, names[i], "member{i}@chamber.example", :member).int_at("id")
  })

  for id in reverse ids { _ = record(teller, division, id, :aye) }
  move_clock(8m)
  _ = try_publish(clerk, division)
  listed = names_under(anonymous().get("{division}/result"), "ayes")
    .map(name => name.replace(" in_person", ""))
  sheet = csv.rows(anonymous().get("{division}/result.csv").body, ',')
  expect sheet[8..].map(row => "{row[1]}") == listed
  listed
}

test "Ørsted is listed among the Os, and Łukasz among the Ls" {
  with_server(() => {
    expect published_order(["Zed", "Ørsted", "Olsen", "Owen", "Łukasz", "Lund"]).join(", ")
      == "Łukasz, Lund, Olsen, Ørsted, Owen, Zed"
  })
}

// Each letter, and the capitals that it's sorted as.
const letters: List<(Text, Text)> = [
  ("Ø", "O"),
  ("ø", "O"),
  ("Ł", "L"),
  ("ł", "L"),
  ("Đ", "D"),
  ("đ", "D"),
  ("Ð", "D"),
  ("ð", "D"),
  ("ı", "I"),
  ("İ", "I"),
  ("Æ", "AE"),
  ("æ", "AE"),
  ("Œ", "OE"),
  ("œ", "OE"),
  ("Þ", "TH"),
  ("þ", "TH"),
  ("ẞ", "SS"),
  ("ß", "SS"),
  ("Ǿ", "O"),
  ("ǣ", "AE"),
  ("é", "E"),
  ("o\u{308}", "O"),
]

// Equal names go by id, so a letter only stays between these two if it's equal to them.
test "each letter is sorted as its plain spelling, wherever it is in a name" {
  (letter, plain) = each(letters)
  with_server(() => {
    (first, last) = ([plain, letter, plain], ["Z{plain}", "Z{letter}", "Z{plain}"])
    expect published_order(last[..] + first[..]) == first[..] + last[..]
  })
}

type LetterIndex = Int where 0 <= it < 22

test "a list is in the order of its names' plain spellings, and then of their ids" (
  drawn: [[LetterIndex; 2]; 8],
) {
  set_time_limit(5m)
  with_server(() => {
    names = drawn.map(pair => letters[pair[0]].0 + letters[pair[1]].0)
    places = List.filled_by(8, i => (letters[drawn[i][0]].1 + letters[drawn[i][1]].1, i)).sorted()
    expect published_order(names) == places.map(place => names[place.1])
  })
}

test "curly apostrophes, other hyphens and spaces, and unseen marks don't put a name out of order" {
  names: List<Text> = [
    "Zed",
    "Owen",
    "Oakes",
    "O'Neill",
    "O\u{2019}Brien",
    "Lloyd-Bell",
    "Lloyd\u{2011}Ash",
    "Ann Cole",
    "Ann\u{a0}Bell",
    "\u{200e}Adam",
    "\u{feff}Abe",
  ]

  with_server(() => { expect published_order(names) == names.reversed() })
}

// What can come between letters, and what README.md says it's sorted as. The last three are their
// neighbors in Unicode, which stay where they are.
table Mark            | text: Str   | plain: Str {
  letter              | "m"         | "m"
  apostrophe          | "'"         | "'"
  left_quote          | "\u{2018}"  | "'"
  right_quote         | "\u{2019}"  | "'"
  modifier_apostrophe | "\u{2bc}"   | "'"
  hyphen_minus        | "-"         | "-"
  hyphen              | "\u{2010}"  | "-"
  no_break_hyphen     | "\u{2011}"  | "-"
  space               | " "         | " "
  no_break_space      | "\u{a0}"    | " "
  ogham_space         | "\u{1680}"  | " "
  narrow_space        | "\u{202f}"  | " "
  wide_space          | "\u{3000}"  | " "
  soft_hyphen         | "\u{ad}"    | ""
  zero_width_space    | "\u{200b}"  | ""
  left_to_right       | "\u{200e}"  | ""
  filler              | "\u{3164}"  | ""
  byte_order_mark     | "\u{feff}"  | ""
  tag                 | "\u{e0041}" | ""
  turned_comma        | "\u{2bb}"   | "\u{2bb}"
  figure_dash         | "\u{2012}"  | "\u{2012}"
  low_quote           | "\u{201a}"  | "\u{201a}"
}

// Each name starts with an unseen mark, so that a space after it isn't trimmed on enrolling.
test "a list is in the order of its names with each mark made plain, and no space at the start" (
  drawn: [[Mark; 2]; 16],
) {
  set_time_limit(5m)
  with_server(() => {
    names = drawn.map(marks => "\u{2060}{marks[0].text}{marks[1].text}a")
    places = List
      .filled_by(16, i => ("{"{drawn[i][0].plain}{drawn[i][1].plain}a".trim_start()}", i))
      .sorted()
    expect published_order(names) == places.map(place => names[place.1])
  })
}
