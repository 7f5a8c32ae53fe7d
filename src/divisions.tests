import keys { FakeKeys }
import tasks
import server/scenarios { anonymous, move_clock, wait }
import ./scenes { call_division, ids_on, run_sql_slowly, signed_in, try_open, with_server }

with scenarios, Keys, KeyChecks = FakeKeys.with_keys([("DATABASE_URL", "".bytes)])

test "anyone can list the divisions, newest first" {
  with_server(() => {
    clerk = signed_in("clerk")
    for question in ["First", "Second"] {
      expect try_open(clerk, question: question).status() == 201
    }

    page = anonymous().get("/divisions")
    expect page.int_at("items.size") == 2 and page.text_at("items.0.question") == "Second"
    expect anonymous().get("/divisions/3").status() == 404
  })
}

test "divisions come in pages of 100, or of a smaller limit" {
  with_server(() => {
    clerk = signed_in("clerk")
    for _ in 0..101 { _ = call_division(clerk) }
    first = anonymous().get("/divisions")
    expect ids_on(first) == List.filled_by(100, i => 101 - i)
    last = anonymous().get("/divisions?after={first.text_at("next")}")
    expect ids_on(last) == [1] and not last.contains("next")

    expect ids_on(anonymous().get("/divisions?limit=2")) == [101, 100]
    for query in ["limit=0", "limit=101", "after=zzz"] {
      expect anonymous().get("/divisions?{query}").status() == 400
    }
  })
}

test "a window lasts as long as the clerk set, and closes by itself" {
  with_server(() => {
    division = call_division(signed_in("clerk"))
    expect anonymous().get(division).is_time_near("closes_at", 8m)
    move_clock(479s)
    expect anonymous().get(division).text_at("state") == "open"
    move_clock(1s)
    expect anonymous().get(division).text_at("state") == "closed"
  })
}

test "a division needs a question, and a window of a second to a week" {
  with_server(() => {
    clerk = signed_in("clerk")
    expect try_open(clerk, question: " ").status() == 400
    for seconds in [-1, 0, 604_801] { expect try_open(clerk, seconds).status() == 400 }
    for seconds in [1, 604_800] { expect try_open(clerk, seconds).status() == 201 }
  })
}

test "a question has up to 10,000 characters" {
  with_server(() => {
    clerk = signed_in("clerk")
    expect try_open(clerk, question: "é".repeat(10_000)).status() == 201
    expect try_open(clerk, question: "é".repeat(10_001)).status() == 400
  })
}

test "a clerk's retry doesn't open a second division, even if a reply is lost" {
  with_server(() => {
    clerk = signed_in("clerk").with_header("idempotency-key", "k")
    _ = simulate(only: [:lost_reply], () => try_open(clerk))
    expect try_open(clerk).status() == 201
    expect anonymous().get("/divisions").int_at("items.size") == 1
  })
}

test "a window isn't cut short by the time that its clerk had to wait" {
  with_server(() => {
    clerk = signed_in("clerk")
    (_, division) = tasks.all(
      () => run_sql_slowly("select id from person for update"),
      () => {
        wait(100ms)
        call_division(clerk)
      },
    )

    move_clock(479s)
    expect anonymous().get(division).text_at("state") == "open"
  })
}
