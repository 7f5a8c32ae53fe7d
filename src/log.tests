// The log's lines for changes that a clerk may have to answer for.
import keys { FakeKeys }
import server/scenarios { anonymous, becomes_true, checkpoint }
import ./scenes { resize, sit, window_of, with_server }

with scenarios, Keys, KeyChecks = FakeKeys.with_keys([("DATABASE_URL", "".bytes)])

test "a new close is logged though the database's answer is lost and the clerk sends it again" {
  set_time_limit(5m)
  with_server(() => {
    chamber = sit()
    (opened, since) = (anonymous().get(chamber.division), checkpoint())
    _ = simulate(only: [:lost_reply], () => resize(chamber.clerk, chamber.division, 600))
    again = resize(chamber.clerk, chamber.division, 600)
    expect window_of(again) == 10m

    line = "clerk 1 moved the close of division 1 "
      + "from {opened.text_at("closes_at")} to {again.text_at("closes_at")}"
    expect becomes_true(1m, () => since.was_logged(line))
  })
}
