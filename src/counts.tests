import keys { FakeKeys }
import tasks
import server/scenarios { move_clock, wait }
import ./scenes {
  after, call_division, convene, is_refused, move_close, record, run_sql_slowly, terms_json,
  try_publish_casting, vote, window_of, with_server,
}

with scenarios, Keys, KeyChecks = FakeKeys.with_keys([("DATABASE_URL", "".bytes)])

test "the count waits for the close, follows the records, and then stays as it was published" {
  with_server(() => {
    house = convene()
    (division, other) =
      (call_division(house.clerk, terms: terms_json(:simple)), call_division(house.clerk))
    count = "{division}/count"
    for member in [house.ann, house.bea] { _ = vote(member.client, division, :aye) }
    _ = vote(house.cy.client, other, :aye)
    house.divide(other, 0, 0, 2)
    move_clock(479s)
    expect is_refused(house.clerk.get(count), 409, "window_open")
    expect house.clerk.get("/divisions/99/count").status() == 404

    move_clock(1s)
    expect house.clerk.get(count).body == `{"ayes":2,"noes":0,"abstentions":0,"outcome":"carried"}`
    _ = record(house.tess.client, division, house.bea.id, :no)
    expect house.clerk.get(count).body == `{"ayes":1,"noes":1,"abstentions":0,"outcome":"tied"}`

    published = try_publish_casting(house.clerk, division, "no").body
    move_clock(-5m)
    expect house.clerk.get(count).body == published
  })
}

// ## A count that's asked for while a change is still being saved

// For two seconds, a change can have its turn at a division, but can't be saved.
fn hold_up_saving() {
  run_sql_slowly("lock table division, remote_vote in share mode")
}

test "a count waits for a vote that had its turn before the close" {
  with_server(() => {
    house = convene()
    division = call_division(house.clerk, 3, terms_json(:simple))
    _ = vote(house.ann.client, division, :aye)
    wait(2s)
    (_, voted, count) = tasks.all(
      () => hold_up_saving(),
      () => after(300ms, () => vote(house.cy.client, division, :no)),
      () => after(1.2s, () => house.clerk.get("{division}/count")),
    )

    expect voted.status() == 200
    expect count.body == `{"ayes":1,"noes":1,"abstentions":0,"outcome":"tied"}`
  })
}

test "there's no count while more time is being saved" {
  with_server(() => {
    clerk = convene().clerk
    division = call_division(clerk, 3, terms_json(:simple))
    wait(2s)
    (_, moved, count) = tasks.all(
      () => hold_up_saving(),
      () => after(300ms, () => move_close(clerk, division, 60)),
      () => after(1.2s, () => clerk.get("{division}/count")),
    )

    expect moved.status() == 200 and is_refused(count, 409, "window_open")
  })
}

type Late = vote | change_vote | lengthen | shorten
type Delay = Int where 0 <= it <= 25

// The change and the count each come at any time from a second before the close.
test "once a count has been given, its totals stay as they are, and the window stays closed" (
  late: Late,
  change_at: Delay,
  count_at: Delay,
) {
  set_time_limit(5m)
  with_server(() => {
    house = convene()
    (clerk, division) = (house.clerk, call_division(house.clerk, 3, terms_json(:simple)))
    _ = vote(house.ann.client, division, :aye)
    wait(2s)
    (_, _, count) = tasks.all(
      () => hold_up_saving(),
      () => after(50ms * change_at, () => match late {
        :vote => vote(house.cy.client, division, :no)
        :change_vote => vote(house.ann.client, division, :abstain)
        :lengthen => move_close(clerk, division, 60)
        :shorten => move_close(clerk, division, 1)
      }),
      () => after(100ms * count_at, () => clerk.get("{division}/count")),
    )

    if count.status() == 200 {
      expect is_refused(vote(house.bea.client, division, :no), 409, "window_closed")
      expect clerk.get("{division}/count").body == count.body
    } else {
      expect is_refused(count, 409, "window_open")
      expect count_at < 10 or window_of(clerk.get(division)) == 60s
    }
  })
}
