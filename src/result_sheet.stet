// The route that gives anyone a published result as a sheet. An old result has to download as it
// always did, so no row that it has can be changed here.
import csv
import server/db { Tx }
import server/http { Anyone }
import server/sheets
import server/verbs { Verbs }
import ./ballots { Manner, Side }
import ./results { DivisionList, ListedMember }

pub fn add_routes(edit router: http.Router<Text>) {
  router.query("GET /divisions/:id/result.csv", download_sheet)
}

// The heading and the totals come first, and then a row for each member. Every row has four cells,
// since some readers refuse a ragged file.
fn download_sheet(_: Anyone, edit tx: Tx, id: Int) -> http.Response {
  list = results.published_list(edit tx, id)
  var sheet = csv.Writer.for_people(',', [:words, :words, :codes, :words])
  sheet.write_row(["Division", "{list.division_id}", "", ""])
  sheet.write_row(["Question", list.question, "", ""])
  sheet.write_row(["Published", "{list.published_at}", "", ""])
  sheet.write_row(["Ayes", "{list.ayes.total}", "", ""])
  sheet.write_row(["Noes", "{list.noes.total}", "", ""])
  sheet.write_row(["Abstentions", "{list.abstentions.total}", "", ""])
  write_decision(edit sheet, list)
  sheet.write_row(["", "", "", ""])

  sheet.write_row(["Side", "Name", "Member", "Voted"])
  write_members(edit sheet, :aye, list.ayes.members)
  write_members(edit sheet, :no, list.noes.members)
  write_members(edit sheet, :abstain, list.abstentions.members)
  sheets.download("division-{id}.csv", sheet)
}

fn write_decision(edit sheet: csv.Writer, list: DivisionList) {
  (some(outcome), some(agreed), some(seats)) = (list.outcome, list.terms, list.seats) else return
  sheet.write_row(["Outcome", outcome.name, "", ""])
  sheet.write_row(["Majority", agreed.majority.name, "", ""])
  sheet.write_row(["Quorum", "{agreed.quorum}", "", ""])
  sheet.write_row(["Seats", "{seats}", "", ""])
  if list.casting_vote is some(vote) { sheet.write_row(["Casting vote", vote.name, "", ""]) }
  for teller in list.certified_by else [] {
    sheet.write_row(["Certified by", teller.name, "{teller.teller_id}", ""])
  }
}

fn write_members(edit sheet: csv.Writer, side: Side, members: [ListedMember]) {
  for member in members {
    sheet.write_row([side.name, member.name, "{member.member_id}", in_words(member.manner)])
  }
}

table in_words(manner: Manner) -> Str {
  :in_person => "in person"
  :remotely  => "remotely"
}
