// The period is 10 days, the outer limit is 30, and a team has 5 days to ask for a repeat. The
// programs give 0, 4 and 20 days, and a set may be extended by 8.
import ./helpers {
  correct_cause, delivery, extend_access, failure, link, request_repeat, short_policy, waive_access,
  waive_repeat,
}
import ./policy { Sharing }

// Starts with red's set "a" of x and y, and then records events that all have to be accepted.
fn after(events: [Event], sharing: Sharing = :latest) -> Archive {
  var archive = Archive.new(short_policy(sharing))
  expect archive.record(link(0, "a", "red", ["x", "y"])) is none
  for event in events { expect archive.record(event) is none }
  archive
}

fn Archive.release(self, observation: Str, attempt: Int = 1) -> Day? {
  @dataset(observation, attempt)?.release
}

test "a set is released together, a period after its last delivery" {
  var archive = after([delivery(1, "x"), delivery(8, "y")])
  expect archive.release("x") == 18 and archive.release("y") == 18
  archive.advance(date_of(17))
  expect archive.may_read("red", "x", 1) and not archive.may_read("blue", "x", 1)
  archive.advance(date_of(18))
  expect archive.may_read("blue", "x", 1)
  expect not archive.may_read("red", "x", each(Int.min_value(), 0, 2))
}

test "an unfinished set is public at the outer limit, and so is whatever comes later" {
  expect after([delivery(1, "x")]).release("x") == 31
  archive = after([delivery(1, "x"), delivery(40, "y")])
  expect archive.release("x") == 31 and archive.release("y") == 40
}

test "a qualifying failure reopens a set that's still private" {
  reopened = [delivery(1, "x"), delivery(2, "y"), failure(11, "y", "guide_star")]
  expect after(reopened).release("x") == 27
  expect after(reopened + [waive_repeat(13, "a", "y")]).release("x") == 23
  expect after(reopened + [request_repeat(13, "a", "y")]).release("x") == 31
  expect after(reopened + [request_repeat(13, "a", "y"), delivery(15, "y", 2)]).release("x") == 25
}

test "a failure that's found after release keeps only the repeat private" {
  archive = after([
    delivery(1, "x"),
    delivery(2, "y"),
    failure(12, "y", "guide_star"),
    request_repeat(12, "a", "y"),
    delivery(14, "y", 2),
  ])

  expect archive.release("x") == 12 and archive.release("y") == 12 and archive.release("y", 2) == 24
}

test "a second delivery or waiver is declined, and doesn't move the release" {
  var archive = after([delivery(1, "x"), delivery(2, "y")])
  expect archive.record(delivery(4, "y")) == :already_delivered
  expect archive.release("y") == 12
  expect archive.record(waive_access(5, "a")) is none
  expect archive.record(waive_access(6, "a")) == :already_waived
  expect archive.sets["a"].waived == 5
}

test "a waiver of access publishes what's here and what's to come" {
  archive = after([delivery(1, "x"), waive_access(3, "a"), delivery(5, "y")])
  expect archive.release("x") == 3 and archive.release("y") == 5
}

test "a shared observation follows the policy, and doesn't move the rest of either set" {
  events = [link(0, "b", "blue", ["y", "z"]), delivery(1, "x"), delivery(2, "y"), delivery(9, "z")]
  sharing = each(Sharing.all)
  archive = after(events, sharing)
  expect archive.release("y") == if sharing is :earliest { 12 } else { 19 }
  expect archive.release("x") == 12 and archive.release("z") == 19
  expect archive.may_read(each("red", "blue"), "y", 1) and not archive.may_read("blue", "x", 1)
}

test "one team's waiver publishes shared data only under the earliest rule" {
  events = [link(0, "b", "blue", ["x"]), delivery(1, "x"), waive_access(2, "a")]
  expect after(events, :earliest).release("x") == 2 and after(events, :latest).release("x") == 11
}

test "a set that's linked on the release day is too late to hold the data back" {
  complete = [delivery(1, "x"), delivery(2, "y")]
  expect after(complete + [link(11, "b", "blue", ["x"])]).release("x") == 21
  expect after(complete + [link(12, "b", "blue", ["x"])]).release("x") == 12
}

test "a later set can't hold shared data past the first set's outer limit" {
  archive = after([delivery(1, "x"), link(25, "b", "blue", ["x", "z"]), delivery(26, "z")])
  expect archive.release("x") == 31 and archive.release("z") == 36
}

test "a finished set's outer limit binds a shared repeat that it waived" {
  archive = after([
    delivery(1, "x"),
    delivery(1, "y"),
    link(50, "b", "blue", ["x"]),
    failure(51, "x", "guide_star"),
    waive_repeat(52, "a", "x"),
    request_repeat(52, "b", "x"),
    delivery(53, "x", 2),
  ])

  expect archive.release("x", 2) == 53
}

test "a set that joins public data leaves it public, and gets its own full limit" {
  archive = after([delivery(1, "x"), link(50, "b", "blue", ["x", "z", "w"]), delivery(51, "z")])
  expect archive.release("x") == 31 and archive.release("z") == 81
}

test "a set that joins private data starts its limit that day, even if the link publishes the data" {
  events = [delivery(1, "x"), link(30, "b", "blue", ["x", "z", "w"]), delivery(35, "z")]
  expect after(events).release("z") == 60

  var archive = Archive.new(Policy { ..short_policy(:earliest), exclusive_days: 0 })
  for event in [link(0, "a", "red", ["x", "y"]), delivery(1, "x"), link(2, "b", "blue", ["x"])] {
    expect archive.record(event) is none
  }

  expect archive.release("x") == 2 and archive.sets["b"].started == 2
}

test "on one day, the order of a waiver and a link decides whether the limit starts" {
  (waiver, joins) = (waive_access(5, "a"), link(5, "b", "blue", ["x", "z"]))
  expect after([delivery(1, "x"), waiver, joins]).sets["b"].started is none
  expect after([delivery(1, "x"), joins, waiver]).sets["b"].started == 5
}

test "after a link of public data, only a delivery starts the limit, even one that's public at once" {
  var archive = after([
    delivery(1, "x"),
    link(50, "b", "blue", ["x", "z"]),
    failure(51, "x", "guide_star"),
    request_repeat(52, "b", "x"),
  ])

  expect archive.record(delivery(53, "x")) == :already_delivered
  expect archive.sets["b"].started is none
  expect archive.record(delivery(54, "x", 2)) is none
  expect archive.sets["b"].started == 54 and archive.release("x", 2) == 54
}

test "an event that doesn't fit the history changes nothing" {
  var archive = after([delivery(5, "x")])
  before = copy archive
  expect archive.record(delivery(4, "y")) fails :backdated(_)
  expect archive.advance(date_of(4)) fails :backdated(_)
  expect archive.record(delivery(last_calendar_day - 29, "y")) fails :past_the_calendar
  expect archive.record(link(6, "a", "blue", ["z"])) fails :set_exists("a")
  expect archive.record(link(6, "b", "blue", ["z", "x", "z"])) fails :listed_twice("z")
  expect archive.record(link(6, "b", "blue", ["z"], "smal")) fails :unknown_program("smal")
  expect archive.record(delivery(6, "z")) fails :unknown_observation("z")
  expect archive.record(delivery(6, "x", 2)) fails :unknown_attempt("x", 2)
  expect archive.record(failure(6, "x", "guidestar")) fails :unknown_cause("guidestar")
  expect archive.record(request_repeat(6, "a", "z")) fails :not_in_set("z", "a")
  expect archive.record(waive_repeat(6, "b", "x")) fails :unknown_set("b")
  expect archive.record(waive_access(6, "b")) fails :unknown_set("b")
  expect archive.record(extend_access(6, "b", 1)) fails :unknown_set("b")
  expect archive.record(correct_cause(6, "z", "guide_star")) fails :unknown_observation("z")
  expect archive.record(correct_cause(6, "x", "guide_star", 2)) fails :unknown_attempt("x", 2)
  expect archive.record(correct_cause(6, "x", "guidestar")) fails :unknown_cause("guidestar")
  expect archive == before
}

test "an event after the real day is refused, and publishes nothing, even if it would be declined" {
  var archive = after([delivery(1, "x")])
  archive.set_real_day(date_of(5))
  before = copy archive
  expect archive.record(delivery(each(6, 10_000), each("x", "y"))) fails :in_the_future(day)
    and day == date_of(5)
  expect archive.advance(date_of(6)) fails :in_the_future(_)
  expect archive == before and not archive.may_read("blue", "x", 1)
  expect archive.record(delivery(5, "y")) is none
}

test "the real day can be moved either way, and lets no time pass" {
  var archive = after([delivery(1, "x"), delivery(2, "y")])
  archive.set_real_day(date_of(10_000))
  expect archive.today == 2 and not archive.may_read("blue", "x", 1)

  // An archive that's already past it takes nothing more until it catches up.
  archive.set_real_day(date_of(1))
  expect archive.record(waive_access(2, "a")) fails :in_the_future(_)
  archive.set_real_day(date_of(2))
  expect archive.record(waive_access(2, "a")) is none
}

test "a release can fall on the calendar's last day" {
  expect after([delivery(last_calendar_day - 30, "x")]).release("x") == last_calendar_day
}

test "a program's period replaces the usual one, each time that it starts" {
  small = [link(0, "b", "blue", ["z"], "small"), delivery(1, "z")]
  expect after(small).release("z") == 5
  repeated: List<Event> = [
    failure(2, "z", "guide_star"),
    request_repeat(2, "b", "z"),
    delivery(9, "z", 2),
  ]
  expect after(small + repeated).release("z", each(1, 2)) == 13
}

test "the outer limit cuts a long program's period short" {
  large = [link(0, "b", "blue", ["z", "w"], "large"), delivery(1, "z")]
  expect after(large + [delivery(10, "w")]).release("z") == 30
  expect after(large + [delivery(12, "w")]).release("z") == 31
}

test "shared data follows each set's own period" {
  (program, earliest, latest): (Name, Day, Day) = each(("small", 6, 12), ("large", 12, 22))
  events = [link(0, "b", "blue", ["x"], program), delivery(2, "x"), delivery(2, "y")]
  expect after(events, :earliest).release("x") == earliest
  expect after(events, :latest).release("x") == latest
}

test "a survey's data is public on delivery, even while it's unfinished or owed a repeat" {
  archive = after(
    [
      link(0, "b", "blue", ["z", "w"], "survey"),
      delivery(1, "z"),
      failure(2, "z", "guide_star"),
      request_repeat(3, "b", "z"),
      delivery(4, "z", 2),
    ],
    each(Sharing.all),
  )

  expect archive.release("z") == 1 and archive.release("z", 2) == 4
}

test "a set with no program still waits to be complete when exclusive_days is 0" {
  var archive = Archive.new(Policy { ..short_policy(), exclusive_days: 0 })
  for event in [link(0, "a", "red", ["x", "y"]), delivery(1, "x")] {
    expect archive.record(event) is none
  }

  expect archive.release("x") == 31
}

test "a survey's link publishes private data only under the earliest rule" {
  events = [delivery(1, "x"), delivery(2, "y"), link(5, "b", "blue", ["x", "z"], "survey")]
  expect after(events, :earliest).release("x") == 5
  expect after(events, :latest).release("x") == 12
  expect after(events, :latest).may_read("blue", "x", 1)
}

test "a survey's outer limit binds shared data, as any set's does" {
  survey: List<Event> = [link(0, "b", "blue", ["x", "z"], "survey"), delivery(1, "z")]
  archive = after(survey + [delivery(28, "x"), delivery(28, "y")])
  expect archive.release("x") == 31 and archive.release("y") == 38
}

test "an extension counts from before there's data, and again when the period restarts" {
  extended = [extend_access(0, "a", 3), delivery(1, "x"), delivery(2, "y")]
  expect after(extended).release("x") == 15
  expect after(extended + [extend_access(14, "a", 5)]).release("x") == 20
  expect after(extended + [failure(3, "y", "guide_star"), waive_repeat(6, "a", "y")]).release("x")
    == 19
}

test "two identical extensions are two grants" {
  extension = extend_access(3, "a", 4)
  expect after([delivery(1, "x"), delivery(2, "y"), extension, extension]).release("x") == 20
}

test "an extension past the allowance is declined whole, and uses up nothing" {
  var archive = after([delivery(1, "x"), delivery(2, "y"), extend_access(3, "a", 5)])
  expect archive.record(extend_access(4, "a", each(4, Int.max_value()))) == :over_allowance
  expect archive.release("x") == 17
  expect archive.record(extend_access(4, "a", 3)) is none
  expect archive.release("x") == 20
}

test "access that has ended can't be extended, by however many days" {
  (events, day): (List<Event>, Day) = each(
    ([link(0, "b", "blue", ["z"]), delivery(1, "z")], 11),
    ([link(0, "b", "blue", ["z", "w"]), delivery(1, "z")], 31),
    ([link(0, "b", "blue", ["z"]), waive_access(1, "b")], 1),
    ([link(0, "b", "blue", ["z"], "survey")], 0),
  )

  var archive = after(events)
  expect archive.record(extend_access(day, "b", each(1, 9))) == :access_ended
}

test "a reopened set can be extended again, which moves only its private data" {
  archive = after([
    delivery(1, "x"),
    delivery(2, "y"),
    failure(13, "y", "guide_star"),
    extend_access(13, "a", 2),
    request_repeat(13, "a", "y"),
    delivery(14, "y", 2),
  ])

  expect archive.release("x") == 12 and archive.release("y") == 12 and archive.release("y", 2) == 26
}

test "a set with only public data has no end of access, so it can be extended at any time" {
  archive = after([delivery(1, "x"), link(50, "b", "blue", ["x"]), extend_access(99, "b", 8)])
  expect archive.release("x") == 31 and archive.sets["b"].extended == 8
}

test "an extension may reach past the outer limit, which still ends the access" {
  expect after([delivery(1, "x"), delivery(18, "y"), extend_access(19, "a", 8)]).release("y") == 31
}

test "one set's extension holds shared data back only under the latest rule" {
  events = [
    link(0, "b", "blue", ["x"]),
    delivery(1, "x"),
    delivery(1, "y"),
    extend_access(2, "b", 8),
  ]
  expect after(events, :earliest).release("x") == 11
  expect after(events, :latest).release("x") == 19 and after(events, :latest).release("y") == 11
}

test "a correction that earns a repeat reopens the set, and moves only its private data" {
  failed = [delivery(1, "x"), failure(2, "y", "wrong_target")]
  expect after(failed + [correct_cause(11, "y", "guide_star")]).release("x") == 27

  archive = after(
    failed
      + [correct_cause(12, "y", "guide_star"), request_repeat(17, "a", "y"), delivery(18, "y", 2)]
  )

  expect archive.release("x") == 12 and archive.release("y", 2) == 28
}

test "after a correction that earns nothing, the period runs from it, or from later data" {
  corrected = [
    delivery(1, "x"),
    failure(2, "y", "guide_star"),
    correct_cause(4, "y", "wrong_target"),
  ]
  expect after(corrected).release("x") == 14
  expect after(corrected + [delivery(9, "y")]).release("x") == 19
}

test "a correction can't take away a repeat that's open, even one that every set has waived" {
  asked = [failure(2, "y", "guide_star"), request_repeat(3, "a", "y")]
  var archive = after(if each(true, false) { asked + [waive_repeat(3, "a", "y")] } else { asked })
  before = copy archive
  expect archive.record(correct_cause(3, "y", "wrong_target")) == :repeat_already_open
  expect archive == before
}

test "a correction gives a new time to ask, but doesn't undo a waiver" {
  var archive = after([
    link(0, "b", "blue", ["y"]),
    failure(2, "y", "guide_star"),
    waive_repeat(3, "b", "y"),
    correct_cause(20, "y", "wrong_target"),
    correct_cause(20, "y", "guide_star"),
  ])

  expect archive.record(request_repeat(25, "b", "y")) == :already_waived
  expect archive.record(request_repeat(25, "a", "y")) is none
  expect archive.sets["b"].completion == 3
}
