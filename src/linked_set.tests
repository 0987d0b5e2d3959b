import ./helpers { short_policy }

fn term_of(started: Day?, completion: Int?, waived: Day? = none) -> Term? {
  set = LinkedSet { team: "red", observations: ["m31"], linked: 0, started, completion, waived }
  set.term(short_policy())
}

test "a set whose limit hasn't started has no term" { expect term_of(none, 5, waived: 3) is none }

test "the period runs from the day that the set is complete" {
  expect term_of(2, 7) == Term { end: 17, basis: :period }
  expect term_of(2, 22) == Term { end: 32, basis: :period }
}

test "the outer limit ends a set that's unfinished, or that finished late" {
  expect term_of(2, each(none, 23, 100)) == Term { end: 32, basis: :outer_limit }
}

test "a waiver can only shorten the term" {
  expect term_of(2, each(none, 7), waived: 9) == Term { end: 9, basis: :waiver }
  expect term_of(2, 7, waived: each(17, 18)) == Term { end: 17, basis: :period }
}

test "a program of 0 days ends the term on the day of the link, whatever else happens" {
  set = LinkedSet {
    team: "red",
    observations: ["m31"],
    linked: 3,
    program: Program { name: "survey", days: 0 },
    started: each(none, 3, 5),
    completion: each(none, 3, 7),
    waived: each(none, 3, 9),
  }

  expect set.term(short_policy()) == Term { end: 3, basis: :no_period }
}

test "the policy chooses among the sets that share an observation" {
  expect shared_end([20, 10, 30, 10], :earliest) == 10
  expect shared_end([20, 30, 10, 30], :latest) == 30
}
