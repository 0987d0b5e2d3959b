// The period is 10 days, the outer limit is 30, and a team has 5 days to ask for a repeat.
import ./days { Day, date_of }
import ./helpers { delivery, failure, link, request_repeat, short_policy, waive_repeat }
import ./report { DatasetRow, Readers, RepeatRow, SetRow, Withdrawal }

fn report_on(day: Day, history: [Event]) -> Report {
  replay(short_policy(), history, date_of(day)).report
}

fn shared_failure() -> List<Event> {
  [
    link(0, "a", "red", ["x"]),
    link(0, "b", "blue", ["x"]),
    delivery(1, "x"),
    failure(2, "x", "guide_star"),
  ]
}

test "an empty history has an empty report" {
  expect report_on(7, []) == Report { today: date_of(7), sets: [], repeats: [], datasets: [] }
}

test "a repeat is owed, and its set unfinished, until the time to ask runs out" {
  last_chance = report_on(7, shared_failure())
  expect last_chance.repeats == [
    RepeatRow {
      observation: "x",
      attempt: 2,
      cause: "guide_star",
      request_by: date_of(7),
      sets: ["a", "b"],
    },
  ]
  expect last_chance.sets[0].completed is none

  expired = report_on(8, shared_failure())
  expect expired.repeats.is_empty()
  expect expired.sets[0] == SetRow {
    set: "a",
    team: "red",
    completed: date_of(8),
    access_ends: date_of(18),
    basis: :period,
  }
}

test "an open repeat outlasts the outer limit, until every set has waived it" {
  history = shared_failure()
    + [request_repeat(3, "a", "x"), waive_repeat(4, "a", "x"), waive_repeat(100, "b", "x")]
  expect report_on(99, history).repeats == [
    RepeatRow { observation: "x", attempt: 2, cause: "guide_star", request_by: none, sets: ["b"] },
  ]
  expect report_on(100, history).repeats.is_empty()
}

test "each team is listed once, until the data is public" {
  history = shared_failure() + [link(3, "c", "red", ["x"])]
  expect report_on(17, history).datasets[0].readers == :teams(["red", "blue"])
  expect report_on(18, history).datasets[0].readers == :everyone
}

fn day_of(year: Int, month: Int, day: Int) -> Day {
  (time.Date.of(year, month, day) else panic("that's a date")).day_number()
}

test "under the earliest rule, another set's period can publish shared data before mine ends" {
  policy = Policy { ..short_policy(:earliest), exclusive_days: 365, outer_limit_days: 730 }
  history = [
    link(day_of(2025, 1, 1), "a", "red", ["x", "y"]),
    link(day_of(2025, 1, 1), "b", "blue", ["x"]),
    delivery(day_of(2025, 2, 1), "x"),
    delivery(day_of(2025, 12, 1), "y"),
  ]

  report = replay(policy, history, date_of(day_of(2026, 2, 1))).report
  expect report.sets[0].access_ends == date_of(day_of(2026, 12, 1))
  expect report.datasets.map(row => "{row.release}") == ["2026-02-01", "2026-12-01"]
  expect report.datasets.map(row => row.readers) == [Readers.everyone, :teams(["red"])]
}

test "a declined event is listed with its reason" {
  late = request_repeat(8, "a", "x")
  expect replay(short_policy(), shared_failure() + [late], date_of(8)).declined
    == [DeclinedEvent { date: late.date, action: late.action, reason: :too_late }]
}

test "a history that's out of order is refused, whichever day is asked about" {
  history = [link(0, "a", "red", ["x", "y"]), delivery(9, "x"), delivery(3, "y")]
  expect report_on(each(0, 5, 9), history) fails BadEvent { position: 2, problem: :backdated(_) }
}

test "an event that doesn't fit is reported by its position" {
  expect report_on(9, [link(0, "a", "red", ["x"]), delivery(9, "y")]) fails BadEvent {
    position: 1,
    problem: :unknown_observation("y"),
  }
}

test "a report can't take back an attempt that the last one published, even if another is public" {
  history = shared_failure() + [request_repeat(3, "a", "x"), delivery(40, "x", 2)]
  (before, after) = (report_on(39, history), report_on(40, history))
  after.check_keeps_public(before)
  expect before.check_keeps_public(after) fails Withdrawal {
    datasets: [DatasetRow { attempt: 2, .. }],
  }
}

test "a saved replay reads back, whatever its names and dates" (replayed: Replay) {
  expect Replay.parse(json.encode(replayed)) == replayed
}
