import csv
import keys { FakeKeys }
import server/scenarios { anonymous, move_clock }
import ./scenes {
  House, call_division, certify, convene, is_refused, joined, record, seated, signed_in, terms_json,
  try_enrol, try_open, try_publish, try_publish_casting, vote, with_server,
}

with scenarios, Keys, KeyChecks = FakeKeys.with_keys([("DATABASE_URL", "".bytes)])

test "anyone can download the list as a sheet, in which no name runs as a formula" {
  with_server(() => {
    clerk = signed_in("clerk")
    (teller, ann) = (joined(clerk, "tess", :teller).client, joined(clerk, "ann").client)
    division = call_division(clerk)
    _ = vote(ann, division, :abstain)
    for i, name in [`Bo "Jr", of Fife`, "=1+1", "Zoë"] {
      id = try_enrol(clerk, name, "member{i}@chamber.example", :member).int_at("id")
      _ = record(teller, division, id, if i == 0 { :aye } else { :no })
    }

    move_clock(8m)
    expect is_refused(anonymous().get("{division}/result.csv"), 404, "not_published")
    _ = try_publish(clerk, division)

    sheet = anonymous().get("{division}/result.csv")
    expect sheet.header("content-disposition").contains("division-1.csv")
    expect csv.rows(sheet.body, ',').map(row => row.join("|")).join("\n") == """
      Division|1||
      Question|That the Bill be read a second time||
      Published|{anonymous().get("{division}/result").text_at("published_at")}||
      Ayes|1||
      Noes|2||
      Abstentions|1||
      |||
      Side|Name|Member|Voted
      aye|Bo "Jr", of Fife|4|in person
      no|'=1+1|5|in person
      no|Zoë|6|in person
      abstain|ann|3|remotely
      """
  })
}

test "the sheet guards text that a spreadsheet would run or convert, and the JSON is exact" {
  with_server(() => {
    (clerk, question) = (signed_in("clerk"), "That this House:\n- notes the report")
    [tess, member, bo] = seated([("Tess", :teller), ("True", :member), ("Bo", :member)])
      else panic("three were seated")

    _ = try_open(clerk, 480, terms_json(:simple, quorum: 2, certificates: 1), question)
    division = "/divisions/1"
    _ = vote(member.client, division, :aye)
    _ = record(tess.client, division, bo.id, :no)
    move_clock(8m)
    _ = certify(tess.client, division, 0, 1, 0)
    _ = try_publish_casting(clerk, division, "no")

    list = anonymous().get("{division}/result")
    expect list.text_at("question") == question and list.text_at("ayes.members.0.name") == "True"
    expect anonymous().get("{division}/result.csv").body
      == "\u{feff}Division,1,,\r\n"
        + "\"Question\",\"That this House:\n'- notes the report\",\"\",\"\"\r\n"
        + "Published,{list.text_at("published_at")},,\r\n"
        + "Ayes,1,,\r\nNoes,1,,\r\nAbstentions,0,,\r\n"
        + "Outcome,not_carried,,\r\nMajority,simple,,\r\nQuorum,2,,\r\nSeats,2,,\r\n"
        + "Casting vote,no,,\r\nCertified by,Tess,2,\r\n"
        + ",,,\r\nSide,Name,Member,Voted\r\n"
        + "\"aye\",\"'True\",\"3\",\"remotely\"\r\nno,Bo,4,in person\r\n"
  })
}

test "the sheet has the outcome and each certificate, even those that the terms didn't need" {
  with_server(() => {
    house = convene()
    division = call_division(house.clerk, terms: terms_json(:simple, quorum: 5))
    house.divide(division, 2, 2, 1)
    move_clock(8m)
    _ = house.clerk.patch("/people/{house.tom.id}", `{"name":"=Tom, \"T\""}`)
    for teller in [house.tom, house.tess] { _ = certify(teller.client, division, 2, 2, 1) }
    expect try_publish_casting(house.clerk, division, "aye").status() == 201

    sheet = anonymous().get("{division}/result.csv").body
    expect sheet.contains("Casting vote,aye,,\r\nCertified by,Tess,{house.tess.id},\r\n")
    expect csv.rows(sheet, ',')[3..].map(row => row.join("|")).join("\n") == """
      Ayes|2||
      Noes|2||
      Abstentions|1||
      Outcome|carried||
      Majority|simple||
      Quorum|5||
      Seats|6||
      Casting vote|aye||
      Certified by|Tess|8|
      Certified by|'=Tom, "T"|9|
      |||
      Side|Name|Member|Voted
      aye|Ann|2|in person
      aye|Bea|3|in person
      no|Cy|4|in person
      no|Di|5|in person
      abstain|Ed|6|in person
      """
  })
}
