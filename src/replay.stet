// Replays a whole history, and reports on one day of it.
import json { Json }
import time
import ./archive { Archive, Problem }
import ./history { Action, Event }
import ./observation { Declined }
import ./policy { Policy }
import ./report { Report }

pub data Replay { report: Report, declined: List<DeclinedEvent> }
pub data DeclinedEvent { date: time.Date, action: Action, reason: Declined }

pub Replay is Json

// `position` counts from 0.
pub data BadEvent { position: Size, problem: Problem }

// The history has to be in date order. Events after `today` are checked only for that.
pub fn replay(policy: Policy, history: [Event], today: time.Date) -> Replay fails BadEvent {
  var archive = Archive.new(policy), declined = List<DeclinedEvent>()
  for position, event in history {
    if position > 0 and event.date < history[position - 1].date {
      fail BadEvent { position, problem: :backdated(history[position - 1].date) }
    }

    if event.date > today { continue }
    outcome = archive.record(event) catch problem { fail BadEvent { position, problem } }
    if outcome is some(reason) {
      declined.push(DeclinedEvent { date: event.date, action: event.action, reason })
    }
  }

  archive.advance(today) catch _ { panic("no event after today was recorded") }
  Replay { report: Report.of(archive), declined }
}
