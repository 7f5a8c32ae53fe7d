import json
import keys { FakeKeys }
import server/scenarios { TestClient }
import ./scenes { email_of, signed_in, try_enrol, with_server }

with scenarios, Keys, KeyChecks = FakeKeys.with_keys([("DATABASE_URL", "".bytes)])

// Tries a name by enrolling it and by amending entry 1. `saved` is none if it should be refused.
fn check_name(clerk: TestClient, typed: Str, saved: Str?) {
  email = email_of("member{clerk.get("/people").int_at("items.size")}")
  enrolled = try_enrol(clerk, typed, email, :member)
  amended = clerk.patch("/people/1", json.object().put("name", typed).finish())
  if saved is some(name) {
    expect enrolled.text_at("name") == name and amended.text_at("name") == name
  } else {
    expect enrolled.status() == 400 and amended.status() == 400
  }
}

test "a name that can't be read is refused, and any other is saved without the spaces around it" {
  with_server(() => {
    clerk = signed_in("clerk")
    for name in ["Ann\nAbara", "Ann\tAbara", "\u{202e}Ann Abara", "\u{3164}"] {
      check_name(clerk, name, saved: none)
    }

    check_name(clerk, "  Lead ", saved: "Lead")
    persian = "\u{639}\u{644}\u{6cc}\u{200c}\u{631}\u{636}\u{627}"
    check_name(clerk, persian, saved: persian)
  })
}

test "each character that breaks a line or turns its direction is refused, and no neighbor is" {
  with_server(() => {
    clerk = signed_in("clerk")
    for (first, last) in [(0, 0x1f), (0x7f, 0x9f), (0x2028, 0x202e), (0x2066, 0x2069)] {
      for code in max(first - 1, 0)..=last + 1 {
        name = "A{Char.of(u32(code)) else panic("it's a character")}b"
        check_name(clerk, name, saved: if first <= code <= last { none } else { name[..] })
      }
    }
  })
}

test "a name's 200 characters are counted without the white space around it" {
  with_server(() => {
    clerk = signed_in("clerk")
    check_name(clerk, " {"é".repeat(200)}\u{3000}", saved: "é".repeat(200)[..])
    check_name(clerk, "é".repeat(201), saved: none)
    check_name(clerk, "", saved: none)
  })
}

// The columns are written from the ticket, and don't ask the Unicode library.
table Piece      | text: Str   | is_space: Bool | is_banned: Bool | shows: Bool {
  letter         | "a"         | false          | false           | true
  accent         | "\u{301}"   | false          | false           | true
  space          | " "         | true           | false           | false
  no_break_space | "\u{a0}"    | true           | false           | false
  wide_space     | "\u{3000}"  | true           | false           | false
  line_break     | "\n"        | true           | true            | false
  next_line      | "\u{85}"    | true           | true            | false
  line_separator | "\u{2028}"  | true           | true            | false
  escape         | "\u{1b}"    | false          | true            | false
  isolate        | "\u{2067}"  | false          | true            | false
  non_joiner     | "\u{200c}"  | false          | false           | false
  soft_hyphen    | "\u{ad}"    | false          | false           | false
  filler         | "\u{3164}"  | false          | false           | false
  tag            | "\u{e0041}" | false          | false           | false
}

test "a name is saved just if what's between its white space can be read" (
  names: [[Piece; 4]; 12],
) {
  set_time_limit(5m)
  with_server(() => {
    clerk = signed_in("clerk")
    for pieces in names {
      start = pieces.find_where(piece => not piece.is_space) else 0
      end = pieces.find_last_where(piece => not piece.is_space).map(at => at + 1) else 0
      kept = pieces[start..end]
      is_readable = kept.any(piece => piece.shows) and not kept.any(piece => piece.is_banned)
      (typed, name) = (text_of(pieces), text_of(kept))
      check_name(clerk, typed, saved: if is_readable { name[..] } else { none })
    }
  })
}

fn text_of(pieces: [Piece]) -> Text { pieces.map(piece => piece.text).join("") }
