// The events that the operations center records.
import format
import json { Json }
import time
import ./policy { Name }

pub data Event { date: time.Date, action: Action }

pub type Action =
  | link(Link)
  | delivery(Delivery)
  | failure(FailureReport)
  | request_repeat(Repeat)
  | waive_repeat(Repeat)
  | waive_access(AccessWaiver)
  | extend_access(Extension)
  | correct_cause(FailureReport)

// The original is attempt 1, its repeat is attempt 2, and so on.
pub type AttemptNumber = Int where it >= 1

pub type ExtraDays = Int where it >= 1

pub type Names = List<Name> where not it.is_empty(), "can't be empty"

// Declares a set. An observation that an earlier set named is shared with that set.
pub data Link { set: Name, team: Name, observations: Names, program: Name? = none }

pub data Delivery { observation: Name, attempt: AttemptNumber = 1 }

// Gives the cause of an attempt's failure: the first one in `failure`, or a new one in
// `correct_cause`.
pub data FailureReport { observation: Name, attempt: AttemptNumber = 1, cause: Name }

pub data Repeat { set: Name, observation: Name }
pub data AccessWaiver { set: Name }
pub data Extension { set: Name, days: ExtraDays }

Action is Json { tag = :member("type") }

data Line is Json { date: time.Date, action: format.Flat<Action> }

// An unknown field is refused, since a misspelled "attempt" would otherwise mean attempt 1.
pub fn Event.parse(source: [u8]) -> Event fails json.Error {
  line = json.decode_strict<Line>(source)
  Event { date: line.date, action: line.action.value }
}
