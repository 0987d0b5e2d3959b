// Replays a whole history, and reports on one day of it.
part proofs/replay

import json { Json }
import time
import ./archive { Archive, Problem }
import ./declined { Declined }
import ./history { Action, Event }
import ./policy { Policy }
import ./recording { delivered_on, fits }
import ./report { Report, is_early }

pub data Replay { report: Report, declined: List<DeclinedEvent> }
pub data DeclinedEvent { date: time.Date, action: Action, reason: Declined }

pub Replay is Json

// Reads what the command prints with `--json`. It's strict, so that another file can't pass for a
// report with no public data.
pub fn Replay.parse(source: [u8]) -> Replay fails json.Error { json.decode_strict<Replay>(source) }

// `position` counts from 0.
pub data BadEvent { position: Size, problem: Problem }

// The history has to be in date order. Events after `today` are checked only for that.
pub fn replay(policy: Policy, history: [Event], today: time.Date) -> Replay fails BadEvent {
  // It reports on an Archive that has recorded each event up to today, so all its claims apply.
  claim if succeeds {
    is_in_order(history)
      and result.report.today == today
      and archive_on(policy, history, today) is some(archive)
      and Report.of(archive) returns _
      and result.report == Report.of(archive)
  }

  // It fails only at an event that's out of order, or that doesn't fit those before it.
  claim if fails bad {
    bad.position < history.size and is_bad(policy, history, bad.position, today)
  }

  var archive = Archive.new(policy), declined = List<DeclinedEvent>()
  for position, event in history {
    invariant is_in_order(history[..position])
    invariant identical(archive_after(policy, history[..position], today), archive)

    if position > 0 and event.date < history[position - 1].date {
      fail BadEvent { position, problem: :backdated(history[position - 1].date) }
    }

    if event.date > today { continue }
    outcome = archive.record(event) catch problem { fail BadEvent { position, problem } }
    if outcome is some(reason) {
      declined.push(DeclinedEvent { date: event.date, action: event.action, reason })
    }
  }

  archive.advance(today) catch _ { panic("no event after today was recorded") }
  Replay { report: Report.of(archive), declined }
}

// A later report keeps public, and with the same release date, all that an earlier one made public.
// The history may have grown meanwhile, by events that are dated no earlier than that report.
pub proof fn later_report_keeps_public(
  policy: Policy,
  history: [Event],
  today: time.Date,
  longer: [Event],
  later: time.Date,
) {
  require today <= later and history.is_prefix_of(longer)
  require every at in history.size..longer.size { longer[at].date >= today }

  claim if replay(policy, history, today) returns first
      and replay(policy, longer, later) returns second {
    keeps_public(first.report, second.report)
  }

  if is_in_order(history)
      and archive_on(policy, history, today) is some(was)
      and archive_on(policy, longer, later) is some(now) {
    later_events_keep_public(policy, history, today, longer, later)
    reports_keep_public(was, now)
  }
}

// If two histories have the same `past` before a report's day, nothing counts as released too
// early. So events from that day on can be added anywhere, and the next report can be for any day.
pub proof fn same_past_releases_none_early(
  policy: Policy,
  past: [Event],
  history: [Event],
  today: time.Date,
  other: [Event],
  other_day: time.Date,
) {
  require every event in past { event.date < today }
  require continues(past, history, today), continues(past, other, today)

  claim if replay(policy, history, today) returns first
      and replay(policy, other, other_day) returns second {
    every row in second.report.datasets { not is_early(row, first.report) }
  }

  if is_in_order(history)
      and archive_on(policy, history, today) is some(was)
      and archive_on(policy, other, other_day) is some(now) {
    later_events_release_nothing_earlier(policy, past, other, today, other_day)
    if other_day < today {
      later_events_keep_public(policy, past, other_day, history, today)
    } else {
      past_is_the_same(policy, past, today, other_day)
      later_events_keep_public(policy, past, today, history, today)
    }

    reports_release_none_early(was, now)
  }
}

// The history is `past`, and then only events of `day` or later.
spec fn continues(past: [Event], history: [Event], day: time.Date) -> Bool {
  past.is_prefix_of(history) and every at in past.size..history.size { history[at].date >= day }
}

spec fn keeps_public(first: Report, second: Report) -> Bool {
  every row in first.datasets {
    if row.readers is :everyone {
      any again in second.datasets {
        again.observation == row.observation
          and again.attempt == row.attempt
          and again.release == row.release
          and again.readers is :everyone
      }
    }
  }
}

spec fn is_in_order(history: [Event]) -> Bool {
  every at in 1..history.size { history[at - 1].date <= history[at].date }
}

spec fn is_bad(policy: Policy, history: [Event], at: Int, today: time.Date) -> Bool {
  event = history.get(at) else return false
  if at > 0 and event.date < history[at - 1].date { return true }
  event.date <= today
    and archive_after(policy, history[..at], today) is some(archive)
    and not fits(archive, event)
}

spec fn archive_on(policy: Policy, history: [Event], today: time.Date) -> Archive? {
  advanced(try archive_after(policy, history, today), today)
}

// The archive that has recorded each event up to `today`, or none if it refuses one.
spec fn archive_after(policy: Policy, history: [Event], today: time.Date) -> Archive? {
  event = history.last() else return Archive.new(policy)
  before = try archive_after(policy, history[..history.size - 1], today)
  if event.date > today { before } else { recorded(before, event) }
}

// A claim can't call a method that edits, so it calls these.
fn recorded(archive: Archive, event: Event) -> Archive? {
  var next = copy archive
  _ = next.record(event) catch _ { return none }
  next
}

fn advanced(archive: Archive, date: time.Date) -> Archive? {
  var next = copy archive
  next.advance(date) catch _ { return none }
  next
}
