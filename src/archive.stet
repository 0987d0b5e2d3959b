// The state of every set and observation, which moves forward one event at a time.
//
// Each dataset holds the day that it becomes public if nothing else happens. So the passing of time
// changes nothing but `today`, and only an event can move a release.
part proofs/archive

import time
import ./corrections {
  backdates_no_set, effect_gives_time_to_ask, gives_time_to_ask, hastens_no_release,
  kept_periods_keep_releases, shortens_no_period, unmoved_past_keeps_periods,
}
import ./dataset { Dataset }
import ./days { Day, date_of, first_calendar_day, last_calendar_day }
import ./declined { Declined }
import ./exclusive_period { due_releases_are_not_early, publishes_nothing_early }
import ./history { AccessWaiver, Action, Delivery, Event, Extension, Link }
import ./linked_set { LinkedSet, Program }
import ./observation { Attempt, Failure, Observation }
import ./outer_limits {
  all_started_with_data, are_within_limits, deadlines_are_limits, had_unreleased_data, limits_hold,
  reaches_a_limit, start_limits, with_limit,
}
import ./policy { Name, Policy }
import ./recording {
  accepts_day, can_reach, effect_loses_no_repeat, fits, has_effect, has_no_access, has_open_repeat,
  has_the_attempts, has_the_limits, has_the_periods, has_the_sets, has_the_waivers, is_owed,
  is_private, loses_no_repeat, names_fit, took_effect,
}
import ./schedule {
  Change, Observations, Sets, are_joined, delays_at_most, is_completion, is_scheduled,
  other_sets_move_nothing, releases_only_due,
}

pub type Archive {
  pub readonly policy: Policy,

  // The day that it has reached, by its latest event or `advance`. That needn't be the real day.
  pub readonly today: Day,
  pub readonly real_day: Day? = none,  // none until the caller says what day it really is
  internal readonly sets: Map<Name, LinkedSet> = Map(),
  internal readonly observations: Map<Name, Observation> = Map(),
}
  // Data that has become public never becomes private again.
  claim every method { @keeps_public(old self) }

  // Nothing takes it past the day that it really is.
  claim every method {
    if @real_day is some(day) { @today <= max(day, old @today) }
  }

  // An observation is repeated only for a cause that qualifies, and that stays so while the repeat
  // is open.
  claim every _, observation in @observations { observation.has_only_earned_repeats(@policy) }

  // No set, finished or not, has data that's private beyond the set's outer limit, and a set with
  // private data always has one running.
  claim are_within_limits(@sets, @observations, @policy)

  // A set is complete from the first day that it has nothing more to wait for, and no sooner.
  claim every name, set in @sets {
    is_completion(set.completion, name, set, @observations, @policy)
  }

  // Private data is to be released on the first day that its sets allow, and no sooner.
  claim every _, observation in @observations { is_scheduled(observation, @sets, @policy, @today) }
  claim every method {
    releases_only_due(old @observations, @observations, @sets, @policy, @today)
  }

  // A set's outer limit never starts in the future, before it's linked, or before it has data.
  claim every _, set in @sets {
    set.linked <= @today and if set.started is some(day) { set.linked <= day <= @today }
  }

  // Data that was public before that day never starts it.
  claim all_started_with_data(@sets, @observations)

  // A dataset's deadline is no sooner than the outer limit of one of its sets.
  claim deadlines_are_limits(@sets, @observations, @policy)

  // No dataset is private for longer than the limit, whichever sets join it later.
  claim every _, observation in @observations {
    every attempt in observation.attempts {
      if attempt.dataset is some(dataset) {
        dataset.delivered <= @today
          and dataset.deadline <= dataset.delivered + @policy.outer_limit_days
      }
    }
  }

  // A set's extensions never add up to more than the policy allows, and one with no period gets
  // none.
  claim every _, set in @sets {
    set.extended <= @policy.extension_days and if set.has_no_period() { set.extended == 0 }
  }

  // An observation knows exactly which sets include it, so the claims above miss none.
  claim are_joined(@sets, @observations)

// This goes by the new day, so it also covers data whose release day came between two events.
pub spec fn Archive.keeps_public(self, was: Archive) -> Bool {
  @today >= was.today
    and identical(@policy, was.policy)
    and every name, observation in was.observations {
      @observations.has(name) and @observations[name].keeps_public(observation, @today)
    }
}

// Why an event doesn't fit the history so far.
pub type Problem =
  | backdated(reached: time.Date)
  | in_the_future(real_day: time.Date)
  | past_the_calendar
  | set_exists(set: Name)
  | listed_twice(observation: Name)
  | unknown_set(set: Name)
  | unknown_observation(observation: Name)
  | unknown_attempt(observation: Name, attempt: Int)
  | unknown_cause(cause: Name)
  | unknown_program(program: Name)
  | not_in_set(observation: Name, set: Name)

pub Problem is Shown {
  fn text(self) -> Text {
    match self {
      :backdated(reached) => "the history has already reached {reached}"
      :in_the_future(real_day) => "it's only {real_day}"
      :past_the_calendar => "the policy's limits would run past the year 9999"
      :set_exists(set) => "set {set} already exists"
      :listed_twice(name) => "observation {name} is listed twice"
      :unknown_set(set) => "there's no set {set}"
      :unknown_observation(name) => "no set includes observation {name}"
      :unknown_attempt(name, attempt) => "observation {name} has no approved attempt {attempt}"
      :unknown_cause(cause) => "the policy doesn't list the cause {cause}"
      :unknown_program(program) => "the policy doesn't list the program {program}"
      :not_in_set(name, set) => "set {set} doesn't include observation {name}"
    }
  }
}

pub fn Archive.new(policy: Policy) -> Archive {
  claim identical(result.policy, policy)
    and result.today == first_calendar_day
    and result.sets.is_empty()
  claim result.real_day is none

  Archive { policy, today: first_calendar_day }
}

// Says what day it really is, in place of any day that was given before. From then on, `record` and
// `advance` refuse any later date. It lets no time pass, so earlier events can still be recorded.
pub fn Archive.set_real_day(edit self, date: time.Date) {
  claim @real_day == date.day_number() and @today == old @today
  claim identical(@sets, old @sets) and identical(@observations, old @observations)

  @real_day = date.day_number()
}

// Lets time pass. It never runs backward, since that could make public data private, and never
// past the real day, since that could make private data public.
pub fn Archive.advance(edit self, date: time.Date) fails Problem {
  claim succeeds == can_reach(old self, date.day_number())
  claim @today == if succeeds { date.day_number() } else { old @today }
  claim @real_day == old @real_day
  claim identical(@sets, old @sets) and identical(@observations, old @observations)
  claim publishes_nothing_early(old self, self) by { due_releases_are_not_early(old self, self) }

  if date.day_number() < @today { fail :backdated(date_of(@today)) }
  if @real_day is some(day) and date.day_number() > day { fail :in_the_future(date_of(day)) }
  @today = date.day_number()
}

// Applies the next event. Returns the reason if it's declined, and then only the date moves on. If
// it fails, nothing changes.
pub fn Archive.record(edit self, event: Event) -> Declined? fails Problem {
  // It takes just the events that fit, and each changes only the fact that it names.
  claim succeeds == fits(old self, event)
  claim if succeeds {
    @today == event.date.day_number()
      and (result is none) == has_effect(old self, event.action, @today)
  }

  claim if succeeds and result is none { took_effect(old self, self, event.action) }
  claim if fails { identical(self, old self) }
  claim @real_day == old @real_day
  claim if succeeds and result is not none {
    identical(@sets, old @sets) and identical(@observations, old @observations)
  }

  // A set that asks in time for a repeat that it has earned gets it, whoever else has asked.
  claim if event.action is :request_repeat(asked)
      and accepts_day(old self, event.date.day_number())
      and is_owed(old self, asked.set, asked.observation, event.date.day_number()) {
    succeeds
      and has_open_repeat(self, asked.observation)
      and is_owed(self, asked.set, asked.observation, @today)
  }

  // No other team can waive it, or take it away by any other event.
  claim if succeeds { loses_no_repeat(old self, self, event.action) } by {
    effect_loses_no_repeat(old self, self, event.action)
  }

  // An extension brings no release forward, and delays none by more than its days.
  claim if event.action is :extend_access(asked) {
    delays_at_most(old @observations, @observations, asked.days)
  }

  // One that's declined gets the first reason that applies.
  claim if succeeds and event.action is :extend_access(asked) and result is some(reason) {
    reason
      == if has_no_access(old self, asked.set, @today) { :access_ended } else { :over_allowance }
  }

  // A correction that earns a repeat gives the whole time to ask, and none shortens a period that
  // has begun.
  claim if succeeds and event.action is :correct_cause(report) {
    gives_time_to_ask(old self, self, report)
      and backdates_no_set(old self, self)
      and shortens_no_period(old self, self)
      and hastens_no_release(old self, self)
  }

  // No data is released before its sets' access allows.
  claim publishes_nothing_early(old self, self) by { due_releases_are_not_early(old self, self) }

  longest_span = max(@policy.outer_limit_days, @policy.request_days)
  if event.date.day_number() + longest_span > last_calendar_day { fail :past_the_calendar }
  @check(event.action)
  @advance(event.date)

  // Each of these records one fact, and has `schedule.update` move the dates that depend on it.
  match event.action {
    :link(link) => {
      @link(link)
      none
    }
    :delivery(delivery) => @deliver(delivery)
    :failure(report) | :correct_cause(report) => @amend(report.observation, event.action)
    :request_repeat(repeat) | :waive_repeat(repeat) => @amend(repeat.observation, event.action)
    :waive_access(waiver) => @waive_access(waiver)
    :extend_access(extension) => @extend_access(extension)
  }
}

// Checks every name in an action, so that applying it can't fail halfway.
fn Archive.check(self, action: Action) fails Problem {
  claim succeeds == names_fit(self, action)

  match action {
    :link(link) => {
      if @sets.has(link.set) { fail :set_exists(link.set) }
      var seen = Set<Name>()
      for name in link.observations {
        if not seen.add(name) { fail :listed_twice(name) }
      }

      if link.program is some(program) and not @policy.programs.has(program) {
        fail :unknown_program(program)
      }
    }
    :delivery(delivery) => @check_attempt(delivery.observation, delivery.attempt)
    :failure(report) | :correct_cause(report) => {
      @check_attempt(report.observation, report.attempt)
      if not @policy.earns_repeat.has(report.cause) { fail :unknown_cause(report.cause) }
    }
    :request_repeat(repeat) | :waive_repeat(repeat) => {
      if not @sets.has(repeat.set) { fail :unknown_set(repeat.set) }
      if @observations.get(repeat.observation)?.sets.has(repeat.set) != true {
        fail :not_in_set(repeat.observation, repeat.set)
      }
    }
    :waive_access(waiver) => if not @sets.has(waiver.set) { fail :unknown_set(waiver.set) }
    :extend_access(asked) => if not @sets.has(asked.set) { fail :unknown_set(asked.set) }
  }
}

fn Archive.check_attempt(self, name: Name, attempt: Int) fails Problem {
  observation = @observations.get(name) else fail :unknown_observation(name)
  if attempt > observation.attempts.size { fail :unknown_attempt(name, attempt) }
}

fn Archive.link(edit self, link: Link) {
  require not @sets.has(link.set)

  // These are the parts of `took_effect`, which is slow to prove here as a whole.
  claim has_the_sets(old self, self, :link(link))
  claim has_the_periods(old self, self, :link(link))
  claim has_the_attempts(old self, self, :link(link))
  claim has_the_waivers(old self, self, :link(link))
  claim has_the_limits(old self, self, :link(link))

  // Joining private data starts the limit today, and not from its delivery. Public data doesn't.
  has_private_data =
    link.observations.any(name => @observations.get(name)?.has_private_data(@today) == true)
  @sets[link.set] = LinkedSet {
    team: link.team,
    observations: link.observations,
    linked: @today,
    program: link.program.map(name => Program { name, days: @policy.programs[name] }),
    started: if has_private_data { @today } else { none },
  }

  join_all(edit @observations, link.observations, link.set)
  @sets[link.set].completion = schedule.completion(@sets, @observations, link.set, @policy)

  // The link has left nothing out of date but the releases of this set's data.
  proof new_set_keeps_claims(old self, @sets, @observations, link)
  schedule.update(edit @sets, edit @observations, :term(link.set), @policy, @today)
}

// Adds `set` to each of the named observations, and creates those that are new.
fn join_all(edit observations: Observations, names: [Name], set: Name) {
  claim has_joined(old observations, observations, names, set)

  for at, name in names {
    invariant has_joined(old observations, observations, names[..at], set)

    if edit observations.get(name) is some(observation) {
      observation.join(set)
    } else {
      observations[name] = Observation.new(set)
    }
  }
}

spec fn has_joined(before: Observations, after: Observations, names: [Name], set: Name) -> Bool {
  every name: Name {
    if not names.has(name) {
      identical(after.get(name), before.get(name))
    } else {
      after.has(name)
        and after[name].sets.has(set)
        and after[name].waiver(set) is none
        and after[name].attempts
          == (if before.has(name) { before[name].attempts } else { [Attempt {}] })
        and every other: Name {
          if other != set {
            had = before.has(name) and before[name].sets.has(other)
            after[name].sets.has(other) == had
              and if had { after[name].waiver(other) == before[name].waiver(other) }
          }
        }
    }
  }
}

fn Archive.deliver(edit self, delivery: Delivery) -> Declined? {
  claim (result is none) == has_effect(old self, :delivery(delivery), @today)
  claim if result is none { took_effect(old self, self, :delivery(delivery)) }
  claim if result is not none { identical(self, old self) }

  edit observation = @observations[delivery.observation]
  at = delivery.attempt - 1
  if observation.attempts[at].dataset is not none { return :already_delivered }

  deadline = start_limits(edit @sets, observation, @policy, @today)
  observation.deliver(at, Dataset.new(@today, deadline))

  // The limits hold as soon as the dataset is here, whatever its release turns out to be.
  proof delivery_keeps_limits(old self, @sets, @observations, delivery)
  schedule.update(edit @sets, edit @observations, :attempts(delivery.observation), @policy, @today)
  none
}

// Applies a failure, a correction, or a request or waiver of a repeat, to the named observation.
fn Archive.amend(edit self, name: Name, action: Action) -> Declined? {
  proved require match action {
    :failure(report) | :correct_cause(report) => report.observation == name
    :request_repeat(repeat) | :waive_repeat(repeat) => repeat.observation == name
    :link(_) | :delivery(_) | :waive_access(_) | :extend_access(_) => false
  }

  claim (result is none) == has_effect(old self, action, @today)
  claim if result is not none { identical(self, old self) }

  // These are the parts of `took_effect`, as in `link`.
  claim if result is none { has_the_sets(old self, self, action) }
  claim if result is none { has_the_periods(old self, self, action) }
  claim if result is none { has_the_attempts(old self, self, action) }
  claim if result is none { has_the_waivers(old self, self, action) }
  claim if result is none { has_the_limits(old self, self, action) }

  claim if action is :correct_cause(report) { gives_time_to_ask(old self, self, report) } by {
    if action is :correct_cause(report) and result is none {
      effect_gives_time_to_ask(old self, self, report)
    }
  }

  claim if action is :correct_cause(_) {
    backdates_no_set(old self, self)
      and shortens_no_period(old self, self)
      and hastens_no_release(old self, self)
  } by {
    if result is none {
      unmoved_past_keeps_periods(old self, self)
      kept_periods_keep_releases(old self, self)
    }
  }

  edit observation = @observations[name]
  declined = match action {
    :failure(report) =>
      observation.report_failure(report.attempt - 1, Failure { day: @today, cause: report.cause })
    :correct_cause(report) =>
      observation.correct_cause(report.attempt - 1, report.cause, @policy, @today)
    :request_repeat(repeat) => observation.request_repeat(repeat.set, @policy, @today)
    :waive_repeat(repeat) => observation.waive_repeat(repeat.set, @policy, @today)
    :link(_) | :delivery(_) | :waive_access(_) | :extend_access(_) => panic("that amends nothing")
  }

  if declined is not none { return declined }

  change: Change = if action is :waive_repeat(repeat) {
    :waiver(name, repeat.set)
  } else {
    :attempts(name)
  }

  // None of the four delivers anything, so none starts or moves an outer limit.
  proof same_data_keeps_limits(old self, @sets, @observations)
  schedule.update(edit @sets, edit @observations, change, @policy, @today)
  none
}

fn Archive.waive_access(edit self, waiver: AccessWaiver) -> Declined? {
  claim (result is none) == has_effect(old self, :waive_access(waiver), @today)
  claim if result is none { took_effect(old self, self, :waive_access(waiver)) }
  claim if result is not none { identical(self, old self) }

  set = waiver.set
  if @sets[set].waived is not none { return :already_waived }
  @sets[set].waived = @today

  // That moves no outer limit, and no release outside this set.
  proof same_data_keeps_limits(old self, @sets, @observations)
  proof other_sets_move_nothing(old @sets, @sets, @observations, @policy, @today)
  schedule.update(edit @sets, edit @observations, :term(set), @policy, @today)
  none
}

fn Archive.extend_access(edit self, extension: Extension) -> Declined? {
  claim (result is none) == has_effect(old self, :extend_access(extension), @today)
  claim if result is none { took_effect(old self, self, :extend_access(extension)) }
  claim if result is not none { identical(self, old self) }
  claim delays_at_most(old @observations, @observations, extension.days) by {
    if result is none { longer_periods_delay_little(old self, self, extension.days) }
  }

  claim if result is some(reason) {
    reason
      == if has_no_access(old self, extension.set, @today) {
        :access_ended
      } else {
        :over_allowance
      }
  }

  edit set = @sets[extension.set]
  if set.waived is not none { return :access_ended }
  if set.term(@policy) is some(term) and term.end <= @today { return :access_ended }
  if extension.days > @policy.extension_days - set.extended { return :over_allowance }

  set.extended += extension.days

  // That moves no outer limit, and no release outside this set.
  proof same_data_keeps_limits(old self, @sets, @observations)
  proof other_sets_move_nothing(old @sets, @sets, @observations, @policy, @today)
  schedule.update(edit @sets, edit @observations, :term(extension.set), @policy, @today)
  none
}

// Returns the dataset of an attempt, numbered from 1, or none if it hasn't been delivered.
pub fn Archive.dataset(self, observation: Str, attempt: Int) -> Dataset? {
  if attempt < 1 { return none }
  @observations.get(observation)?.attempts.get(attempt - 1)?.dataset
}

// The team has a set that includes the observation.
pub spec fn Archive.is_owner(self, team: Str, observation: Str) -> Bool {
  any _, set in @sets {
    set.team == team and any name in set.observations { name == observation }
  }
}

// Says whether a team may read a dataset today. Nobody may read one that doesn't exist.
pub fn Archive.may_read(self, team: Str, observation: Str, attempt: Int) -> Bool {
  claim result
    == (@observations.get(observation) is some(found)
      and 1 <= attempt <= found.attempts.size
      and found.attempts[attempt - 1].dataset is some(dataset)
      and (dataset.release <= @today or @is_owner(team, observation)))

  dataset = @dataset(observation, attempt) else return false
  dataset.is_public(@today) or @observations[observation].sets.any(set => @sets[set].team == team)
}
