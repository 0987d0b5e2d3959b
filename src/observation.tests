import ./helpers { short_policy }

const terms = short_policy()

// Returns an observation that sets "a" and "b" share, whose original failed on day 10.
fn failed(cause: Name, delivered: Day? = none) -> Observation {
  var observation = Observation.new("a")
  observation.join("b")
  if delivered is some(day) { observation.deliver(0, Dataset.new(day, 99)) }
  _ = observation.report_failure(0, Failure { day: 10, cause })
  observation
}

test "an observation is settled by its delivery, and earns no repeat" {
  var observation = Observation.new("a")
  expect observation.settled("a", terms) is none
  expect observation.request_repeat("a", terms, 1) == :not_failed
  observation.deliver(0, Dataset.new(3, 99))
  expect observation.request_repeat("a", terms, 4) == :not_failed
  expect observation.waive_repeat("a", terms, 4) == :not_failed
  expect observation.settled("a", terms) == 3
}

test "a repeat can be requested up to and including the last day" {
  var observation = failed("guide_star")
  expect observation.status(terms) == :earned_repeat(15)
  expect observation.settled("a", terms) == 16
  expect observation.request_repeat("a", terms, 16) == :too_late
  expect observation.request_repeat("a", terms, 15) is none
  expect observation.settled(each("a", "b"), terms) is none
}

test "two teams that ask get one repeat between them" {
  var observation = failed("guide_star")
  expect observation.request_repeat("a", terms, 11) is none
  expect observation.request_repeat(each("a", "b"), terms, 11) == :repeat_already_open
  expect observation.attempts.size == 2
}

test "a repeat that fails is judged by its own cause" {
  var observation = failed("guide_star")
  _ = observation.request_repeat("a", terms, 11)
  cause = each("guide_star", "wrong_target")
  expect observation.report_failure(1, Failure { day: 40, cause }) is none
  expect (observation.request_repeat("a", terms, 45) is none) == (cause == "guide_star")
}

test "a second report of a failure changes neither the cause nor the last day" {
  var observation = failed(each("guide_star", "wrong_target"))
  before = observation.status(terms)
  expect observation.report_failure(0, Failure { day: 14, cause: "guide_star" }) == :already_failed
  expect observation.status(terms) == before
}

test "a cause that doesn't qualify earns no repeat and no extra time" {
  var observation = failed("wrong_target", delivered: 4)
  expect observation.request_repeat("a", terms, 10) == :cause_not_eligible
  expect observation.settled("a", terms) == 4
  expect failed("wrong_target").settled("a", terms) == 10
}

test "late data from a failed attempt doesn't close its repeat" {
  var observation = failed("guide_star")
  _ = observation.request_repeat("a", terms, 11)
  observation.deliver(0, Dataset.new(12, 99))
  expect observation.status(terms) == :repeat_open
}

test "one set's waiver leaves the other's repeat alone" {
  var observation = failed("guide_star")
  expect observation.waive_repeat("a", terms, 11) is none
  expect observation.request_repeat("a", terms, 12) == :already_waived
  expect observation.request_repeat("b", terms, 12) is none
  expect observation.settled("a", terms) == 11 and observation.settled("b", terms) is none
  expect observation.waive_repeat("b", terms, 40) is none
  expect observation.waive_repeat("b", terms, 41) == :already_waived
  expect observation.settled("b", terms) == 40
}

test "a correction that earns a repeat starts the time to ask" {
  var observation = failed("wrong_target", delivered: each(none, 4))
  expect observation.correct_cause(0, "guide_star", terms, 40) is none
  expect observation.settled("a", terms) == 46
  expect observation.request_repeat("a", terms, 46) == :too_late
  expect observation.request_repeat("a", terms, 45) is none
}

test "a correction that earns nothing ends the wait, unless it had already ended" {
  var observation = failed("guide_star", delivered: each(none, 4))
  (day, settled): (Day, Int) = each((10, 10), (15, 15), (16, 16), (17, 16), (40, 16))
  expect observation.waive_repeat("b", terms, 10) is none
  expect observation.correct_cause(0, "wrong_target", terms, day) is none
  expect observation.request_repeat("a", terms, day) == :cause_not_eligible
  expect observation.settled("a", terms) == settled and observation.settled("b", terms) == 10

  expect observation.correct_cause(0, "wrong_filter", terms, 50) is none
  expect observation.settled("a", terms) == settled
}

test "a correction between causes of one kind changes only the name" {
  (first, second): (Name, Name) =
    each(("guide_star", "safe_mode"), ("wrong_target", "wrong_filter"))
  delivered: Day? = each(none, 4)
  var observation = failed(first, delivered)
  expect observation.correct_cause(0, second, terms, each(12, 40)) is none
  expect observation == failed(second, delivered)
}

test "a correction needs a failure, and a new cause" {
  var awaited = Observation.new("a"), observation = failed("guide_star")
  expect awaited.correct_cause(0, "guide_star", terms, 11) == :no_failure
  expect observation.correct_cause(0, "guide_star", terms, 11) == :same_cause
  expect observation == failed("guide_star")
}

test "an open repeat's cause has to qualify, until the repeat is delivered or fails" {
  var observation = failed("guide_star")
  _ = observation.request_repeat("a", terms, 11)
  expect observation.correct_cause(0, "safe_mode", terms, 12) is none
  expect observation.correct_cause(0, "wrong_target", terms, 12) == :repeat_already_open
  expect observation.status(terms) == :repeat_open

  if each(true, false) {
    observation.deliver(1, Dataset.new(20, 99))
  } else {
    _ = observation.report_failure(1, Failure { day: 20, cause: "guide_star" })
  }

  (status, settled) = (observation.status(terms), observation.settled("a", terms))
  for cause in ["wrong_target", "guide_star"] {
    expect observation.correct_cause(0, cause, terms, 22) is none
    expect observation.status(terms) == status and observation.settled("a", terms) == settled
  }
}
