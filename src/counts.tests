// A count that's asked for while a change is still being saved.
import keys { FakeKeys }
import tasks
import server/scenarios { TestClient, wait }
import ./scenes { after, convene, is_refused, resize, run_sql_slowly, vote, with_server }

with scenarios, Keys, KeyChecks = FakeKeys.with_keys([("DATABASE_URL", "".bytes)])

fn open_for_three_seconds(clerk: TestClient) -> Text {
  agreed = `{"majority":"simple","quorum":0,"certificates":0}`
  opened = clerk.post("/divisions", `{"question":"Q","window_seconds":3,"terms":` + agreed + `}`)
  "/divisions/{opened.int_at("id")}"
}

// For two seconds, a change can have its turn at a division, but can't be saved.
fn hold_up_saving() {
  run_sql_slowly("lock table division, remote_vote in share mode")
}

test "a count waits for a vote that had its turn before the close" {
  with_server(() => {
    house = convene()
    division = open_for_three_seconds(house.clerk)
    _ = vote(house.ann.client, division, :aye)
    wait(2s)
    (_, voted, count) = tasks.all(
      () => hold_up_saving(),
      () => after(300ms, () => vote(house.cy.client, division, :no)),
      () => after(1.2s, () => house.clerk.get("{division}/count")),
    )

    expect voted.status() == 200
    expect count.body == `{"ayes":1,"noes":1,"abstentions":0,"outcome":"tied"}`
  })
}

test "there's no count while more time is being saved" {
  with_server(() => {
    clerk = convene().clerk
    division = open_for_three_seconds(clerk)
    wait(2s)
    (_, resized, count) = tasks.all(
      () => hold_up_saving(),
      () => after(300ms, () => resize(clerk, division, 60)),
      () => after(1.2s, () => clerk.get("{division}/count")),
    )

    expect resized.status() == 200 and is_refused(count, 409, "window_open")
  })
}
