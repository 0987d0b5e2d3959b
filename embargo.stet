// Decides when a team's exclusive access to its telescope data ends, and which repeats it's owed.
//
// This is all that the command, or another project, sees. The rules and their claims are in src/.
pub module

import time
import ./src/archive
import ./src/dataset
import ./src/days
import ./src/declined
import ./src/history
import ./src/linked_set
import ./src/policy as policies
import ./src/replay as replays
import ./src/report

// Replays a history that's in date order, and reports on one day of it.
pub fn replay(policy: Policy, events: [Event], today: time.Date) -> Replay fails BadEvent {
  // It adds nothing, so all the claims in src/replay.stet apply.
  claim if succeeds {
    replays.replay(policy, events, today) returns same and result == same
  }

  claim if fails bad {
    replays.replay(policy, events, today) fails same and bad == same
  }

  replays.replay(policy, events, today)
}

// The policy.
pub type Policy = policies.Policy
pub type Days = policies.Days
pub type Name = policies.Name
pub type Sharing = policies.Sharing

// The history.
pub type Event = history.Event
pub type Action = history.Action
pub type Link = history.Link
pub type Delivery = history.Delivery
pub type FailureReport = history.FailureReport
pub type Repeat = history.Repeat
pub type AccessWaiver = history.AccessWaiver
pub type Extension = history.Extension
pub type AttemptNumber = history.AttemptNumber
pub type ExtraDays = history.ExtraDays
pub type Names = history.Names

// The answers.
pub type Replay = replays.Replay
pub type BadEvent = replays.BadEvent
pub type DeclinedEvent = replays.DeclinedEvent
pub type Declined = declined.Declined
pub type Problem = archive.Problem
pub type Report = report.Report
pub type SetRow = report.SetRow
pub type RepeatRow = report.RepeatRow
pub type DatasetRow = report.DatasetRow
pub type Readers = report.Readers
pub type Basis = linked_set.Basis

// What `Report.check_keeps_public` and `Report.check_none_early` fail with. `Replay.parse` reads a
// report that was saved.
pub type Withdrawal = report.Withdrawal
pub type EarlyRelease = report.EarlyRelease

// For following events as they come. A Dataset's dates are day numbers, as in `Date.day_number`.
pub type Archive = archive.Archive
pub type Dataset = dataset.Dataset
pub type Day = days.Day
