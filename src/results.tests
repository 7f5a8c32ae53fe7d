import csv
import keys { FakeKeys }
import server/scenarios { Reply, anonymous, kill, move_clock, start }
import ./scenes {
  House, call_division, certify, enrol, is_refused, joined, record, seated, signed_in, strike,
  terms_json, try_enrol, try_open, try_publish, try_publish_casting, vote, with_server,
}

with scenarios, Keys, KeyChecks = FakeKeys.with_keys([("DATABASE_URL", "".bytes)])

// Returns the names under one side, each with how it was cast, and checks the side's total.
fn names_under(list: Reply, side: Str) -> List<Text> {
  size = list.int_at("{side}.members.size")
  expect list.int_at("{side}.total") == size
  List.filled_by(size, i => {
    "{list.text_at("{side}.members.{i}.name")} {list.text_at("{side}.members.{i}.manner")}"
  })
}

test "each member counts once, and the lobby wins whether it came before or after" {
  with_server(() => {
    clerk = signed_in("clerk")
    teller = joined(clerk, "tess", :teller).client
    (ann, bo, cy, di) =
      (joined(clerk, "ann"), joined(clerk, "bo"), joined(clerk, "cy"), joined(clerk, "di"))
    (ed, _absent) = (enrol(clerk, "ed"), enrol(clerk, "flo"))
    division = call_division(clerk)

    _ = vote(ann.client, division, :aye)
    _ = record(teller, division, ann.id, :no)
    _ = record(teller, division, bo.id, :no)
    _ = vote(bo.client, division, :aye)
    _ = vote(cy.client, division, :abstain)
    _ = vote(di.client, division, :no)
    _ = record(teller, division, di.id, :aye)
    _ = strike(teller, division, di.id)
    _ = record(teller, division, ed, :aye)
    move_clock(8m)
    expect try_publish(clerk, division).body == `{"ayes":1,"noes":3,"abstentions":1}`

    list = anonymous().get("{division}/result")
    expect names_under(list, "ayes") == ["ed in_person"]
    expect names_under(list, "noes") == ["ann in_person", "bo in_person", "di remotely"]
    expect names_under(list, "abstentions") == ["cy remotely"]
  })
}

test "nothing is published or shown until the window has closed" {
  with_server(() => {
    clerk = signed_in("clerk")
    division = call_division(clerk)
    move_clock(479s)
    expect is_refused(try_publish(clerk, division), 409, "window_open")
    move_clock(1s)
    expect is_refused(anonymous().get("{division}/result"), 404, "not_published")
    expect try_publish(clerk, division).body == `{"ayes":0,"noes":0,"abstentions":0}`
    expect anonymous().get(division).text_at("state") == "published"
    expect anonymous().get(call_division(clerk)).text_at("state") == "open"
    expect try_publish(clerk, "/divisions/99").status() == 404
  })
}

test "a published result stays as it is, even if the clock is put back into the window" {
  with_server(() => {
    clerk = signed_in("clerk")
    teller = joined(clerk, "tess", :teller).client
    (ann, bo) = (joined(clerk, "ann"), enrol(clerk, "bo"))
    division = call_division(clerk)
    _ = record(teller, division, bo, :aye)
    move_clock(8m)
    _ = try_publish(clerk, division)
    published = anonymous().get("{division}/result").body

    move_clock(-5m)
    expect is_refused(vote(ann.client, division, :no), 409, "published")
    expect is_refused(record(teller, division, ann.id, :no), 409, "published")
    expect is_refused(strike(teller, division, bo), 409, "published")
    expect is_refused(try_publish(clerk, division), 409, "published")
    kill()
    start([])
    expect anonymous().get("{division}/result").body == published
  })
}

test "names are in alphabetical order, and two members of one name are both listed" {
  with_server(() => {
    clerk = signed_in("clerk")
    teller = joined(clerk, "tess", :teller).client
    division = call_division(clerk)
    for i, name in ["Zola", "Ezra", "Émile", "de Wit", "Zola"] {
      id = try_enrol(clerk, name, "member{i}@chamber.example", :member).int_at("id")
      _ = record(teller, division, id, :aye)
    }

    move_clock(8m)
    _ = try_publish(clerk, division)
    names = names_under(anonymous().get("{division}/result"), "ayes")
    expect names.join(", ").replace(" in_person", "") == "de Wit, Émile, Ezra, Zola, Zola"
  })
}

test "anyone can download the list as a sheet, in which no name runs as a formula" {
  with_server(() => {
    clerk = signed_in("clerk")
    (teller, ann) = (joined(clerk, "tess", :teller).client, joined(clerk, "ann").client)
    division = call_division(clerk)
    _ = vote(ann, division, :abstain)
    for i, name in [`Bo "Jr", of Fife`, "=1+1", "Zoë"] {
      id = try_enrol(clerk, name, "member{i}@chamber.example", :member).int_at("id")
      _ = record(teller, division, id, if i == 0 { :aye } else { :no })
    }

    move_clock(8m)
    expect is_refused(anonymous().get("{division}/result.csv"), 404, "not_published")
    _ = try_publish(clerk, division)

    sheet = anonymous().get("{division}/result.csv")
    expect sheet.header("content-disposition").contains("division-1.csv")
    expect csv.rows(sheet.body, ',').map(row => row.join("|")).join("\n") == """
      Division|1||
      Question|That the Bill be read a second time||
      Published|{anonymous().get("{division}/result").text_at("published_at")}||
      Ayes|1||
      Noes|2||
      Abstentions|1||
      |||
      Side|Name|Member|Voted
      aye|Bo "Jr", of Fife|4|in person
      no|'=1+1|5|in person
      no|Zoë|6|in person
      abstain|ann|3|remotely
      """
  })
}

test "the sheet guards text that a spreadsheet would run or convert, and the JSON is exact" {
  with_server(() => {
    (clerk, question) = (signed_in("clerk"), "That this House:\n- notes the report")
    [tess, member, bo] = seated([("Tess", :teller), ("True", :member), ("Bo", :member)])
      else panic("three were seated")

    _ = try_open(clerk, 480, terms_json(:simple, quorum: 2, certificates: 1), question)
    division = "/divisions/1"
    _ = vote(member.client, division, :aye)
    _ = record(tess.client, division, bo.id, :no)
    move_clock(8m)
    _ = certify(tess.client, division, 0, 1, 0)
    _ = try_publish_casting(clerk, division, "no")

    list = anonymous().get("{division}/result")
    expect list.text_at("question") == question and list.text_at("ayes.members.0.name") == "True"
    expect anonymous().get("{division}/result.csv").body
      == "\u{feff}Division,1,,\r\n"
        + "\"Question\",\"That this House:\n'- notes the report\",\"\",\"\"\r\n"
        + "Published,{list.text_at("published_at")},,\r\n"
        + "Ayes,1,,\r\nNoes,1,,\r\nAbstentions,0,,\r\n"
        + "Outcome,not_carried,,\r\nMajority,simple,,\r\nQuorum,2,,\r\nSeats,2,,\r\n"
        + "Casting vote,no,,\r\nCertified by,Tess,2,\r\n"
        + ",,,\r\nSide,Name,Member,Voted\r\n"
        + "\"aye\",\"'True\",\"3\",\"remotely\"\r\nno,Bo,4,in person\r\n"
  })
}

test "two divisions that are open together each show only their own votes" {
  with_server(() => {
    clerk = signed_in("clerk")
    (teller, ann, bo) =
      (joined(clerk, "tess", :teller).client, joined(clerk, "ann"), joined(clerk, "bo"))
    (first, second) = (call_division(clerk), call_division(clerk))
    _ = vote(ann.client, first, :aye)
    _ = record(teller, first, bo.id, :no)
    _ = vote(bo.client, second, :abstain)
    expect ann.client.get("{first}/vote").body == `{"remote":"aye","in_person":null}`
    expect bo.client.get("{first}/vote").body == `{"remote":null,"in_person":"no"}`
    expect bo.client.get("{second}/vote").body == `{"remote":"abstain","in_person":null}`

    move_clock(8m)
    expect try_publish(clerk, first).body == `{"ayes":1,"noes":1,"abstentions":0}`
    expect is_refused(anonymous().get("{second}/result"), 404, "not_published")
    expect record(teller, second, ann.id, :no).status() == 204
    expect try_publish(clerk, second).body == `{"ayes":0,"noes":1,"abstentions":1}`

    lists = [first, second].map(division => anonymous().get("{division}/result"))
    expect lists.map(list => names_under(list, "ayes").join("")) == ["ann remotely", ""]
    expect lists.map(list => names_under(list, "noes").join(""))
      == ["bo in_person", "ann in_person"]
    expect lists.map(list => names_under(list, "abstentions").join("")) == ["", "bo remotely"]
  })
}

// Records these as ayes, and returns their names as the list and the sheet both have them.
fn published_order(names: [Text]) -> List<Text> {
  (teller, clerk) = (seated([("tess", :teller)])[0].client, signed_in("clerk"))
  division = call_division(clerk)
  ids = List.filled_by(names.size, i => {
    try_enrol(clerk, names[i], "member{i}@chamber.example", :member).int_at("id")
  })

  for id in reverse ids { _ = record(teller, division, id, :aye) }
  move_clock(8m)
  _ = try_publish(clerk, division)
  listed = names_under(anonymous().get("{division}/result"), "ayes")
    .map(name => name.replace(" in_person", ""))
  sheet = csv.rows(anonymous().get("{division}/result.csv").body, ',')
  expect sheet[8..].map(row => "{row[1]}") == listed
  listed
}

test "Ørsted is listed among the Os, and Łukasz among the Ls" {
  with_server(() => {
    expect published_order(["Zed", "Ørsted", "Olsen", "Owen", "Łukasz", "Lund"]).join(", ")
      == "Łukasz, Lund, Olsen, Ørsted, Owen, Zed"
  })
}

// Each letter, and the capitals that it's sorted as.
const letters: List<(Text, Text)> = [
  ("Ø", "O"),
  ("ø", "O"),
  ("Ł", "L"),
  ("ł", "L"),
  ("Đ", "D"),
  ("đ", "D"),
  ("Ð", "D"),
  ("ð", "D"),
  ("ı", "I"),
  ("İ", "I"),
  ("Æ", "AE"),
  ("æ", "AE"),
  ("Œ", "OE"),
  ("œ", "OE"),
  ("Þ", "TH"),
  ("þ", "TH"),
  ("ẞ", "SS"),
  ("ß", "SS"),
  ("Ǿ", "O"),
  ("ǣ", "AE"),
  ("é", "E"),
  ("o\u{308}", "O"),
]

// Equal names go by id, so a letter only stays between these two if it's equal to them.
test "each letter is sorted as its plain spelling, wherever it is in a name" {
  (letter, plain) = each(letters)
  with_server(() => {
    (first, last) = ([plain, letter, plain], ["Z{plain}", "Z{letter}", "Z{plain}"])
    expect published_order(last[..] + first[..]) == first[..] + last[..]
  })
}

type LetterIndex = Int where 0 <= it < 22

test "a list is in the order of its names' plain spellings, and then of their ids" (
  drawn: [[LetterIndex; 2]; 8],
) {
  set_time_limit(5m)
  with_server(() => {
    names = drawn.map(pair => letters[pair[0]].0 + letters[pair[1]].0)
    places = List.filled_by(8, i => (letters[drawn[i][0]].1 + letters[drawn[i][1]].1, i)).sorted()
    expect published_order(names) == places.map(place => names[place.1])
  })
}

test "curly apostrophes, other hyphens and spaces, and unseen marks don't put a name out of order" {
  names: List<Text> = [
    "Zed",
    "Owen",
    "Oakes",
    "O'Neill",
    "O\u{2019}Brien",
    "Lloyd-Bell",
    "Lloyd\u{2011}Ash",
    "Ann Cole",
    "Ann\u{a0}Bell",
    "\u{200e}Adam",
    "\u{feff}Abe",
  ]

  with_server(() => { expect published_order(names) == names.reversed() })
}

// What can come between letters, and what the ticket sorts it as. The last three are their
// neighbors in Unicode, which stay where they are.
table Mark            | text: Str   | plain: Str {
  letter              | "m"         | "m"
  apostrophe          | "'"         | "'"
  left_quote          | "\u{2018}"  | "'"
  right_quote         | "\u{2019}"  | "'"
  modifier_apostrophe | "\u{2bc}"   | "'"
  hyphen_minus        | "-"         | "-"
  hyphen              | "\u{2010}"  | "-"
  no_break_hyphen     | "\u{2011}"  | "-"
  space               | " "         | " "
  no_break_space      | "\u{a0}"    | " "
  ogham_space         | "\u{1680}"  | " "
  narrow_space        | "\u{202f}"  | " "
  wide_space          | "\u{3000}"  | " "
  soft_hyphen         | "\u{ad}"    | ""
  zero_width_space    | "\u{200b}"  | ""
  left_to_right       | "\u{200e}"  | ""
  filler              | "\u{3164}"  | ""
  byte_order_mark     | "\u{feff}"  | ""
  tag                 | "\u{e0041}" | ""
  turned_comma        | "\u{2bb}"   | "\u{2bb}"
  figure_dash         | "\u{2012}"  | "\u{2012}"
  low_quote           | "\u{201a}"  | "\u{201a}"
}

// Each name starts with an unseen mark, so that a space after it isn't trimmed on enrolling.
test "a list is in the order of its names with each mark made plain, and no space at the start" (
  drawn: [[Mark; 2]; 16],
) {
  set_time_limit(5m)
  with_server(() => {
    names = drawn.map(marks => "\u{2060}{marks[0].text}{marks[1].text}a")
    places = List
      .filled_by(16, i => ("{"{drawn[i][0].plain}{drawn[i][1].plain}a".trim_start()}", i))
      .sorted()
    expect published_order(names) == places.map(place => names[place.1])
  })
}
