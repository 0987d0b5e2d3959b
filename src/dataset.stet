// The data from one attempt at an observation, and the day that it becomes public.
import ./days { Day }

pub type Dataset {
  pub readonly delivered: Day,

  // The first public day. Until it comes, it's the day that applies if nothing else happens.
  pub readonly release: Day,

  // The release can never move past this day.
  pub readonly deadline: Day,
}
  claim @delivered <= @release <= @deadline

// Data that arrives after its outer limit is public at once.
pub fn Dataset.new(today: Day, outer_limit: Day) -> Dataset {
  deadline = max(today, outer_limit)
  Dataset { delivered: today, release: deadline, deadline }
}

pub fn Dataset.is_public(self, today: Day) -> Bool { @release <= today }

// Moves the release as close to `wanted` as it can go without changing the past.
pub fn Dataset.reschedule(edit self, wanted: Day, today: Day) {
  require @delivered <= today

  claim @delivered == old @delivered and @deadline == old @deadline
  claim if old @release <= today { @release == old @release } else { @release >= today }
  claim if old @release > today and wanted >= today { @release == min(wanted, @deadline) }
  claim if old @release > today and wanted < today { @release == today }

  if not @is_public(today) { @release = wanted.clamp(today, @deadline) }
}

test "a private dataset's release moves between today and its deadline" {
  var dataset = Dataset.new(10, 50)
  dataset.reschedule(30, 10)
  expect dataset.release == 30 and not dataset.is_public(29) and dataset.is_public(30)
  dataset.reschedule(70, 29)
  expect dataset.release == 50
  dataset.reschedule(15, 40)
  expect dataset.release == 40
}

test "a dataset stays public from its release day" {
  var dataset = Dataset.new(10, 50)
  dataset.reschedule(30, 10)
  dataset.reschedule(45, each(30, 31))
  expect dataset.release == 30
}

test "data that arrives after the outer limit is public at once" {
  expect Dataset.new(60, 50).release == 60
}
