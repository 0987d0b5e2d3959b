#!/bin/sh
# Adds this library to a new project, as its users would. That project runs the example in
# README.md, and then tests that it can give every kind of input and read every kind of answer.
. "$(dirname "$0")/helpers.sh"

stet new caller tool empty > /dev/null
cd caller
stet add "$project" ops/embargo
cp -R "$project/demo" .

readme_block 'The library' stet > src/main.stet
printed=$(stet run)
[ "$printed" = "$(printf 'false\n2')" ] || fail "the example printed: $printed"

cat > src/main.tests <<'END'
import json
import ops/embargo
import time

fn day(number: Int) -> time.Date { time.Date.from_day_number(number) }

fn short_policy() -> embargo.Policy {
  embargo.Policy {
    exclusive_days: 10,
    outer_limit_days: 30,
    request_days: 5,
    shared_release: embargo.Sharing.latest,
    earns_repeat: Map.of_pairs([("guide_star", true)]),
  }
}

fn history() -> List<embargo.Event> {
  actions: List<embargo.Action> = [
    :link(embargo.Link { set: "a", team: "red", observations: ["x"] }),
    :link(embargo.Link { set: "b", team: "blue", observations: ["x"] }),
    :delivery(embargo.Delivery { observation: "x" }),
    :failure(embargo.FailureReport { observation: "x", cause: "guide_star" }),
    :request_repeat(embargo.Repeat { set: "a", observation: "x" }),
    :waive_repeat(embargo.Repeat { set: "b", observation: "x" }),
    :waive_access(embargo.AccessWaiver { set: "b" }),
    :waive_access(embargo.AccessWaiver { set: "b" }),
  ]

  actions.map(action => embargo.Event { date: day(1), action })
}

test "a replay gives release dates, repeats, readers and declined events" {
  replayed: embargo.Replay = embargo.replay(short_policy(), history(), day(2))
  sets: List<embargo.SetRow> = replayed.report.sets
  repeats: List<embargo.RepeatRow> = replayed.report.repeats
  datasets: List<embargo.DatasetRow> = replayed.report.datasets
  declined: List<embargo.DeclinedEvent> = replayed.declined
  expect sets[0].basis == embargo.Basis.outer_limit and sets[1].access_ends == day(1)
  expect repeats.size == 1 and repeats[0].sets == ["a"]
  expect datasets[0].release == day(31)
  expect datasets[0].readers == embargo.Readers.teams(["red", "blue"])
  expect declined.map(event => event.reason) == [embargo.Declined.already_waived]
}

test "a history that doesn't fit says where and why" {
  expect embargo.replay(short_policy(), history()[2..], day(2)) fails embargo.BadEvent {
    position: 0,
    problem: :unknown_observation("x"),
  }
}

test "a report can be checked against one that was saved" {
  saved = json.encode(embargo.replay(short_policy(), history(), day(31)))
  last = embargo.Replay.parse(saved).report
  embargo.replay(short_policy(), history(), day(32)).report.check_keeps_public(last)

  longer = embargo.Policy { ..short_policy(), outer_limit_days: 40 }
  next = embargo.replay(longer, history(), day(32)).report
  expect next.check_keeps_public(last) fails withdrawal
    and withdrawal == embargo.Withdrawal { datasets: last.datasets }
  expect last.check_none_early(next) fails early
    and early == embargo.EarlyRelease { datasets: last.datasets }
}

test "a set can have a program, and be extended" {
  policy = embargo.Policy {
    ..short_policy(),
    programs: Map.of_pairs([("survey", 0), ("small", 4)]),
    extension_days: 3,
  }

  days: embargo.ExtraDays = 2
  actions: List<embargo.Action> = [
    :link(embargo.Link { set: "a", team: "red", observations: ["x"], program: "small" }),
    :link(embargo.Link { set: "b", team: "blue", observations: ["x"], program: "survey" }),
    :delivery(embargo.Delivery { observation: "x" }),
    :extend_access(embargo.Extension { set: "a", days }),
    :extend_access(embargo.Extension { set: "a", days }),
    :extend_access(embargo.Extension { set: "b", days }),
  ]

  events = actions.map(action => embargo.Event { date: day(1), action })
  replayed = embargo.replay(policy, events, day(2))
  (small, survey) = (replayed.report.sets[0], replayed.report.sets[1])
  expect small.program == "small" and small.period_days == 6 and small.extended_days == 2
  expect survey.basis == embargo.Basis.no_period and replayed.report.datasets[0].release == day(7)
  expect replayed.declined.map(event => event.reason)
    == [embargo.Declined.over_allowance, embargo.Declined.access_ended]
  expect embargo.replay(short_policy(), events, day(2)) fails embargo.BadEvent {
    position: 0,
    problem: :unknown_program("small"),
  }
}

test "a failure's cause can be corrected" {
  policy = embargo.Policy {
    ..short_policy(),
    earns_repeat: Map.of_pairs([("guide_star", true), ("safe_mode", true)]),
  }

  correction = embargo.Event {
    date: day(2),
    action: :correct_cause(embargo.FailureReport { observation: "x", cause: "safe_mode" }),
  }

  replayed = embargo.replay(policy, history()[..4] + [correction, correction], day(2))
  expect replayed.report.repeats[0].cause == "safe_mode"
  expect replayed.declined.map(event => event.reason) == [embargo.Declined.same_cause]
}

test "an archive follows events as they come" {
  var archive = embargo.Archive.new(short_policy())
  for event in history() { _ = archive.record(event) }
  expect archive.dataset("x", 1)?.release == 31 and not archive.may_read("green", "x", 1)
  archive.advance(day(31))
  expect archive.may_read("green", "x", 1)
  expect archive.advance(day(30)) fails embargo.Problem.backdated(_)
  archive.set_real_day(day(31))
  expect archive.record(embargo.Event { ..history()[2], date: day(32) })
    fails embargo.Problem.in_the_future(_)
}
END

stet test
