import keys { FakeKeys }
import server/scenarios { anonymous, move_clock }
import ./scenes {
  call_division, enrol, is_refused, joined, names_under, record, signed_in, strike, try_publish,
  vote, with_server,
}

with scenarios, Keys, KeyChecks = FakeKeys.with_keys([("DATABASE_URL", "".bytes)])

test "each member counts once, and the lobby wins whether it came before or after" {
  with_server(() => {
    clerk = signed_in("clerk")
    teller = joined(clerk, "tess", :teller).client
    (ann, bo, cy, di) =
      (joined(clerk, "ann"), joined(clerk, "bo"), joined(clerk, "cy"), joined(clerk, "di"))
    (ed, _absent) = (enrol(clerk, "ed"), enrol(clerk, "flo"))
    division = call_division(clerk)

    _ = vote(ann.client, division, :aye)
    _ = record(teller, division, ann.id, :no)
    _ = record(teller, division, bo.id, :no)
    _ = vote(bo.client, division, :aye)
    _ = vote(cy.client, division, :abstain)
    _ = vote(di.client, division, :no)
    _ = record(teller, division, di.id, :aye)
    _ = strike(teller, division, di.id)
    _ = record(teller, division, ed, :aye)
    move_clock(8m)
    expect try_publish(clerk, division).body == `{"ayes":1,"noes":3,"abstentions":1}`

    list = anonymous().get("{division}/result")
    expect names_under(list, "ayes") == ["ed in_person"]
    expect names_under(list, "noes") == ["ann in_person", "bo in_person", "di remotely"]
    expect names_under(list, "abstentions") == ["cy remotely"]
  })
}

test "two divisions that are open together each show only their own votes" {
  with_server(() => {
    clerk = signed_in("clerk")
    (teller, ann, bo) =
      (joined(clerk, "tess", :teller).client, joined(clerk, "ann"), joined(clerk, "bo"))
    (first, second) = (call_division(clerk), call_division(clerk))
    _ = vote(ann.client, first, :aye)
    _ = record(teller, first, bo.id, :no)
    _ = vote(bo.client, second, :abstain)
    expect ann.client.get("{first}/vote").body == `{"remote":"aye","in_person":null}`
    expect bo.client.get("{first}/vote").body == `{"remote":null,"in_person":"no"}`
    expect bo.client.get("{second}/vote").body == `{"remote":"abstain","in_person":null}`

    move_clock(8m)
    expect try_publish(clerk, first).body == `{"ayes":1,"noes":1,"abstentions":0}`
    expect is_refused(anonymous().get("{second}/result"), 404, "not_published")
    expect record(teller, second, ann.id, :no).status() == 204
    expect try_publish(clerk, second).body == `{"ayes":0,"noes":1,"abstentions":1}`

    lists = [first, second].map(division => anonymous().get("{division}/result"))
    expect lists.map(list => names_under(list, "ayes").join("")) == ["ann remotely", ""]
    expect lists.map(list => names_under(list, "noes").join(""))
      == ["bo in_person", "ann in_person"]
    expect lists.map(list => names_under(list, "abstentions").join("")) == ["", "bo remotely"]
  })
}
