// The attempts at one observation, and the repeats that their failures earn.
import ./dataset { Dataset }
import ./days { Day, has_come }
import ./declined { Declined }
import ./policy { Name, Policy }

pub data Failure {
  // The day of its report, or of the last correction that made it qualify.
  day: Day,
  cause: Name,

  // The day that a correction made it stop qualifying. It's none again if another undoes that.
  disqualified: Day? = none,
}

// An attempt can fail before its data arrives, after it, or with no data at all.
pub data Attempt { dataset: Dataset? = none, failure: Failure? = none }

pub type Observation {
  // The first is the original, and the others are repeats.
  pub readonly attempts: List<Attempt>,

  // The sets that include it, in the order of their links.
  pub readonly sets: Set<Name>,

  // The sets that have waived its repeat, each with the day that it gave up any further attempts.
  waivers: Map<Name, Day> = Map(),
}
  claim @attempts.size >= 1
  claim every set, _ in @waivers { @sets.has(set) }

  // Only the last attempt can be awaited, so there's never more than one open repeat.
  claim every at in 0..@attempts.size - 1 { @attempts[at].failure is not none }

// Every repeat follows a failure whose cause qualifies, unless the repeat is no longer open and the
// cause has been corrected.
pub spec fn Observation.has_only_earned_repeats(self, policy: Policy) -> Bool {
  every at in 0..@attempts.size - 1 {
    repeat = @attempts[at + 1]
    is_over = repeat.dataset is not none or repeat.failure is not none
    @attempts[at].failure is some(failure)
      and (policy.earns_repeat.get(failure.cause) == true
        or (is_over and failure.disqualified is not none))
  }
}

// Every dataset that `before` had made public by `today` is still here, with the same dates.
pub spec fn Observation.keeps_public(self, before: Observation, today: Int) -> Bool {
  @attempts.size >= before.attempts.size and every at in 0..before.attempts.size {
    if before.attempts[at].dataset is some(dataset) and dataset.release <= today {
      @attempts[at].dataset == dataset
    }
  }
}

// Where the latest attempt stands.
pub type Status =
  | awaited      // the original has no outcome yet
  | repeat_open  // a repeat was approved, and has no outcome yet
  | succeeded
  | earned_repeat(Int)  // a team may ask for it up to and including this day
  | failed_for_good

pub fn Observation.new(set: Name) -> Observation {
  Observation { attempts: [Attempt {}], sets: Set.of([set]) }
}

pub fn Observation.join(edit self, set: Name) {
  require not @sets.has(set)

  @sets.add(set)
}

pub fn Observation.has_waived(self, set: Name) -> Bool { @waivers.has(set) }

pub fn Observation.status(self, policy: Policy) -> Status {
  latest = @attempts[@attempts.size - 1]
  if latest.failure is some(failure) {
    if not policy.qualifies(failure.cause) { return :failed_for_good }
    return :earned_repeat(failure.day + policy.request_days)
  }

  if latest.dataset is not none { return :succeeded }
  if @attempts.size == 1 { :awaited } else { :repeat_open }
}

// `at` is the attempt's position, so the original is 0.
pub fn Observation.deliver(edit self, at: Size, dataset: Dataset) {
  require at < @attempts.size and @attempts[at].dataset is none

  @attempts[at].dataset = dataset
}

// The first report stands, so that a second can't extend the time to ask or change the cause.
pub fn Observation.report_failure(edit self, at: Size, failure: Failure) -> Declined? {
  require at < @attempts.size

  if @attempts[at].failure is not none { return :already_failed }
  @attempts[at].failure = failure
  none
}

// A date moves only if one of the two causes qualifies and the other doesn't.
pub fn Observation.correct_cause(
  edit self,
  at: Size,
  cause: Name,
  policy: Policy,
  today: Day,
) -> Declined? {
  require at < @attempts.size

  claim @has_same_sets(old self) and @attempts.size == old @attempts.size
  claim if result is not none { identical(self, old self) }
  claim every other, attempt in @attempts {
    before = (old @attempts)[other]
    attempt.dataset == before.dataset
      and attempt.failure
        == if other == at and result is none {
          corrected(before.failure, cause, policy, today)
        } else {
          before.failure
        }
  }

  claim if (old self).has_only_earned_repeats(policy) { @has_only_earned_repeats(policy) }

  // It never ends a wait in the past.
  claim every waiver: Day?, day: Int {
    if day < today and are_settled(@attempts, waiver, policy, day) {
      are_settled(old @attempts, waiver, policy, day)
    }
  }

  standing = @attempts[at].failure else return :no_failure
  if cause == standing.cause { return :same_cause }

  // An open repeat needs a cause that qualifies, and can't be taken from the team that asked.
  is_repeat_open = at == @attempts.size - 2 and @status(policy) is :repeat_open
  if is_repeat_open and not policy.qualifies(cause) { return :repeat_already_open }

  @attempts[at].failure = match (policy.qualifies(standing.cause), policy.qualifies(cause)) {
    (false, true) => Failure { day: today, cause }
    (true, false) => Failure { day: standing.day, cause, disqualified: today }
    (true, true) | (false, false) => Failure { ..standing, cause }
  }

  none
}

// A failure that comes to qualify is as if it were reported today. One that stops qualifying does
// so today. Otherwise only the name changes.
pub spec fn corrected(failure: Failure?, cause: Name, policy: Policy, today: Day) -> Failure? {
  standing = try failure
  did_qualify = policy.earns_repeat.get(standing.cause) == true
  does_qualify = policy.earns_repeat.get(cause) == true
  if does_qualify == did_qualify { return Failure { ..standing, cause } }
  if does_qualify { return Failure { day: today, cause } }
  Failure { ..standing, cause, disqualified: today }
}

// Says why `set` can't have a new repeat today, or returns none if it can.
fn Observation.reason_to_decline(self, set: Name, policy: Policy, today: Day) -> Declined? {
  require @sets.has(set)

  if @has_waived(set) { return :already_waived }
  match @status(policy) {
    :awaited | :succeeded => :not_failed
    :repeat_open => :repeat_already_open
    :failed_for_good => :cause_not_eligible
    :earned_repeat(request_by) => if today > request_by { :too_late } else { none }
  }
}

// The repeat serves every set that includes the observation, whichever of them asked.
pub fn Observation.request_repeat(edit self, set: Name, policy: Policy, today: Day) -> Declined? {
  require @sets.has(set)

  // It's granted exactly when a set that hasn't waived it asks in time, and the cause qualifies.
  claim (result is none)
    == (@waiver(set) is none
      and (old @attempts)[old @attempts.size - 1].failure is some(failure)
      and policy.earns_repeat.get(failure.cause) == true
      and today - failure.day <= policy.request_days)

  claim @attempts == if result is none { old @attempts + [Attempt {}] } else { old @attempts }
  claim @has_same_sets(old self)

  if @reason_to_decline(set, policy, today) is some(reason) { return reason }
  @attempts.push(Attempt {})
  none
}

// A set can give up a repeat that's open, or one that it could still ask for.
pub fn Observation.waive_repeat(edit self, set: Name, policy: Policy, today: Day) -> Declined? {
  require @sets.has(set)

  // One set's waiver takes nothing from another.
  claim @attempts == old @attempts and identical(@sets, old @sets)
  claim every other: Name { other == set or @waiver(other) == (old self).waiver(other) }

  reason = @reason_to_decline(set, policy, today)
  if reason is not none and reason != :repeat_already_open { return reason }
  @waivers[set] = today
  none
}

pub fn Observation.has_private_data(self, today: Day) -> Bool {
  @attempts.any(attempt => attempt.dataset is some(dataset) and not dataset.is_public(today))
}

// One of its datasets had arrived by `day`, and wasn't public before that day.
pub spec fn Observation.had_unreleased_data(self, day: Int) -> Bool {
  any attempt in @attempts {
    attempt.dataset is some(dataset) and dataset.delivered <= day <= dataset.release
  }
}

// If nothing else happens, `set` has nothing more to wait for here on `day`.
pub spec fn Observation.is_settled(self, set: Name, policy: Policy, day: Int) -> Bool {
  are_settled(@attempts, @waiver(set), policy, day)
}

// The day that `set` gave up any further attempts.
pub spec fn Observation.waiver(self, set: Name) -> Day? { @waivers.get(set) }

// No set has joined since `before`, and none has waived the repeat.
spec fn Observation.has_same_sets(self, before: Observation) -> Bool {
  identical(@sets, before.sets) and identical(@waivers, before.waivers)
}

// The wait ends with the set's waiver, the last day to ask for a repeat, a correction that takes
// the repeat away, or else the latest attempt's outcome, and never before all the data that's here
// had arrived.
spec fn are_settled(attempts: [Attempt], waiver: Day?, policy: Policy, day: Int) -> Bool {
  opaque

  latest = attempts.last() else return false
  has_all_data = every attempt in attempts {
    if attempt.dataset is some(dataset) { dataset.delivered <= day }
  }

  if not has_all_data { return false }
  if waiver is some(waived) { waived <= day } else { is_decided(latest, policy, day) }
}

spec fn is_decided(latest: Attempt, policy: Policy, day: Int) -> Bool {
  failure = latest.failure else return latest.dataset is not none
  if policy.earns_repeat.get(failure.cause) == true {
    return day - failure.day > policy.request_days
  }

  if failure.disqualified is some(corrected) {
    return corrected <= day or day - failure.day > policy.request_days
  }

  latest.dataset is not none or failure.day <= day
}

// Returns the day from which `set` has nothing more to wait for here, if nothing else happens, or
// none while it's waiting for an attempt.
pub fn Observation.settled(self, set: Name, policy: Policy) -> Int? {
  require @sets.has(set)

  claim every day: Int { has_come(result, day) == @is_settled(set, policy, day) }

  var day: Int = @waivers.get(set) else try @outcome_day(policy)

  // Data from a failed attempt can arrive late, and it gets the whole period too.
  spec first = day
  for at, attempt in @attempts {
    invariant day >= first and every earlier in @attempts[..at] {
      if earlier.dataset is some(dataset) { dataset.delivered <= day }
    }

    invariant day == first or any earlier in @attempts[..at] { earlier.dataset?.delivered == day }

    if attempt.dataset is some(dataset) { day = max(day, dataset.delivered) }
  }

  day
}

fn Observation.outcome_day(self, policy: Policy) -> Int? {
  if @status(policy) is :earned_repeat(request_by) { return request_by + 1 }

  // A correction ends the wait for a repeat, unless the time to ask had already run out.
  latest = @attempts[@attempts.size - 1]
  if latest.failure is some(failure) and failure.disqualified is some(corrected) {
    return min(corrected, failure.day + policy.request_days + 1)
  }

  // The delivery comes first, so that a failure that earns nothing can't restart the period.
  latest.dataset?.delivered else latest.failure?.day
}

pub fn Observation.reschedule(edit self, wanted: Day, today: Day) {
  claim @only_releases_moved(old self, today)
  claim every at, attempt in @attempts {
    if (old @attempts)[at].dataset is some(before) and before.release > today {
      attempt.dataset?.release == min(max(wanted, today), before.deadline)
    }
  }

  for edit attempt in @attempts {
    if edit attempt.dataset is some(dataset) { dataset.reschedule(wanted, today) }
  }
}

// The two differ only in the release dates of data that was still private on `today`.
pub spec fn Observation.only_releases_moved(self, before: Observation, today: Int) -> Bool {
  @keeps_public(before, today)
    and @attempts.size == before.attempts.size
    and @has_same_sets(before)
    and every at, attempt in @attempts {
      attempt.failure == before.attempts[at].failure
        and attempt.dataset?.delivered == before.attempts[at].dataset?.delivered
        and attempt.dataset?.deadline == before.attempts[at].dataset?.deadline
    }
}

// Moving a release doesn't change what any set is waiting for.
pub proof fn releases_settle_nothing(before: Observation, after: Observation, today: Int) {
  about after.only_releases_moved(before, today)

  require after.only_releases_moved(before, today)

  claim every waiver: Day?, policy: Policy, day: Int {
    are_settled(after.attempts, waiver, policy, day)
      == are_settled(before.attempts, waiver, policy, day)
  }
}
