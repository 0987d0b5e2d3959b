// Compares the library with a slow model that schedules nothing. The model lives through each day,
// and asks of each dataset whether anything still keeps it private. It calls none of the library.
import json
import random
import ./archive { Archive }
import ./days { date_of, first_calendar_day, last_calendar_day }
import ./helpers {
  correct_cause, delivery, extend_access, failure, link, request_repeat, waive_access, waive_repeat,
}
import ./history { Action, Event }
import ./policy { Name, Policy, Sharing }
import ./replay { DeclinedEvent, Replay, replay }
import ./report { DatasetRow, Readers, RepeatRow, Report }

data ModelSet {
  name: Name,
  team: Name,
  observations: List<Name>,
  linked: Int,
  program: Name?,
  given_up: List<Name> = [],
  has_waived: Bool = false,
  extensions: List<Int> = [],
  limit_since: Int? = none,
  complete_since: Int? = none,
}

data Try {
  observation: Name,
  number: Int,
  delivered: Int? = none,
  failed: (Int, Name)? = none,
  public_since: Int? = none,
}

data Model { policy: Policy, today: Int = 0, sets: List<ModelSet> = [], tries: List<Try> = [] }

fn Model.latest(self, observation: Name) -> Try {
  @tries.last_where(one => one.observation == observation) else panic("it was linked")
}

fn is_qualifying(cause: Name) -> Bool { cause == "guide_star" or cause == "safe_mode" }

fn Model.may_request(self, one: Try) -> Bool {
  (day, cause) = one.failed else return false
  is_qualifying(cause) and @today - day <= @policy.request_days
}

fn Try.is_pending(self) -> Bool { @delivered is none and @failed is none }

fn Try.is_private(self) -> Bool { @delivered is not none and @public_since is none }

fn Model.is_waiting(self, set: ModelSet, observation: Name) -> Bool {
  latest = @latest(observation)
  not set.given_up.has(observation) and (latest.is_pending() or @may_request(latest))
}

fn Model.is_owed(self, set: ModelSet, observation: Name) -> Bool {
  latest = @latest(observation)
  set.observations.has(observation)
    and @is_waiting(set, observation)
    and (latest.number > 1 or latest.failed is not none)
}

fn Model.is_past_limit(self, set: ModelSet) -> Bool {
  set.limit_since is some(day) and @today - day >= @policy.outer_limit_days
}

fn Model.period(self, set: ModelSet) -> Int {
  base = if set.program is some(name) { @policy.programs[name] } else { @policy.exclusive_days }
  base + set.extensions.sum()
}

fn Model.is_survey(self, set: ModelSet) -> Bool {
  set.program is some(name) and @policy.programs[name] == 0
}

fn Model.is_exclusive(self, set: ModelSet) -> Bool {
  is_over = set.complete_since is some(day) and @today - day >= @period(set)
  not (@is_survey(set) or is_over or set.has_waived or @is_past_limit(set))
}

// Notices what has become true since the last look.
fn Model.look(edit self) {
  for at in 0..@sets.size {
    set = copy @sets[at]
    is_complete = not set.observations.any(name => @is_waiting(set, name))
    @sets[at].complete_since = if is_complete { set.complete_since else @today } else { none }
  }

  for at in 0..@tries.size {
    if not @tries[at].is_private() { continue }
    owners = @sets.filter(set => set.observations.has(@tries[at].observation))
    holders = owners.count(set => @is_exclusive(set))
    needed = if @policy.shared_release is :earliest { owners.size } else { 1 }
    if holders < needed or owners.any(set => @is_past_limit(set)) {
      @tries[at].public_since = @today
    }
  }
}

fn Model.next_day(edit self) {
  @today += 1
  @look()
}

fn Model.try_at(self, observation: Name, number: Int) -> Int? {
  @tries.find_where(one => one.observation == observation and one.number == number)
}

fn Model.set_at(self, set: Name) -> Int? { @sets.find_where(one => one.name == set) }

// Returns whether the action has an effect, or none if it doesn't fit the history.
fn Model.apply(edit self, action: Action) -> Bool? {
  if last_calendar_day - @today < max(@policy.outer_limit_days, @policy.request_days) {
    return none
  }

  match action {
    :link(new) => {
      if @set_at(new.set) is not none { return none }
      if new.program is some(name) and not @policy.programs.has(name) { return none }
      joins_private_data =
        @tries.any(one => new.observations.has(one.observation) and one.is_private())
      @sets.push(ModelSet {
        name: new.set,
        team: new.team,
        observations: new.observations,
        linked: @today,
        program: new.program,
        limit_since: if joins_private_data { @today } else { none },
      })

      for observation in new.observations {
        if @try_at(observation, 1) is none { @tries.push(Try { observation, number: 1 }) }
      }
    }
    :delivery(sent) => {
      at = try @try_at(sent.observation, sent.attempt)
      if @tries[at].delivered is not none { return false }
      @tries[at].delivered = @today
      for edit set in @sets {
        if not set.observations.has(sent.observation) { continue }
        set.complete_since = none
        set.limit_since = set.limit_since else @today
      }
    }
    :failure(report) => {
      at = try @try_at(report.observation, report.attempt)
      if @tries[at].failed is not none { return false }
      @tries[at].failed = (@today, report.cause)
    }
    :correct_cause(report) => {
      at = try @try_at(report.observation, report.attempt)
      (day, cause) = @tries[at].failed else return false
      if cause == report.cause { return false }
      repeat = @try_at(report.observation, report.attempt + 1)
      if repeat is some(next) and @tries[next].is_pending() and not is_qualifying(report.cause) {
        return false
      }

      is_newly_earned = is_qualifying(report.cause) and not is_qualifying(cause)
      @tries[at].failed = (if is_newly_earned { @today } else { day }, report.cause)
    }
    :request_repeat(asked) | :waive_repeat(asked) => {
      at = try @set_at(asked.set)
      if not @sets[at].observations.has(asked.observation) { return none }
      if not @is_owed(@sets[at], asked.observation) { return false }
      latest = @latest(asked.observation)
      if action is :waive_repeat(_) {
        @sets[at].given_up.push(asked.observation)
      } else if latest.is_pending() {
        return false
      } else {
        @tries.push(Try { observation: asked.observation, number: latest.number + 1 })
      }
    }
    :waive_access(waiver) => {
      at = try @set_at(waiver.set)
      if @sets[at].has_waived { return false }
      @sets[at].has_waived = true
    }
    :extend_access(asked) => {
      at = try @set_at(asked.set)
      set = copy @sets[at]
      has_ended = set.limit_since is not none and not @is_exclusive(set)
      if set.has_waived or @is_survey(set) or has_ended { return false }
      if set.extensions.sum() + asked.days > @policy.extension_days { return false }
      @sets[at].extensions.push(asked.days)
    }
  }

  @look()
  true
}

// Finds each release date by waiting for it.
fn Model.datasets(self) -> List<DatasetRow> {
  var future = copy self
  for _ in 0..@policy.outer_limit_days { future.next_day() }

  var rows = List<DatasetRow>()
  for at, one in @tries {
    delivered = one.delivered else continue
    var teams = List<Name>()
    for set in @sets {
      if set.observations.has(one.observation) { teams.push_unique(set.team) }
    }

    rows.push(DatasetRow {
      observation: one.observation,
      attempt: one.number,
      has_failed: one.failed is not none,
      delivered: date_of(delivered),
      release: date_of(future.tries[at].public_since else panic("it outlasted the outer limit")),
      readers: if one.public_since is none { Readers.teams(teams) } else { :everyone },
    })
  }

  rows.sorted_by(row => (@try_at(row.observation, 1) else panic("it was linked"), row.attempt))
}

fn Model.repeat(self, observation: Name) -> RepeatRow? {
  sets = @sets.filter(set => @is_owed(set, observation)).map(set => set.name)
  if sets.is_empty() { return none }
  failed = try @tries.last_where(one => one.observation == observation and one.failed is not none)
  (day, cause) = try failed.failed
  is_approved = @latest(observation).is_pending()
  request_by = if is_approved { none } else { date_of(day + @policy.request_days) }
  RepeatRow { observation, attempt: failed.number + 1, cause, request_by, sets }
}

const observation_names: List<Name> = ["x", "y", "z"]

fn expect_same(archive: Archive, model: Model) {
  report = Report.of(archive)
  datasets = model.datasets()
  originals = model.tries.filter(one => one.number == 1)
  expect report.datasets == datasets
  expect report.repeats == originals.filter_map(one => model.repeat(one.observation))
  expect report.sets.map(row => row.set) == model.sets.map(set => set.name)
  for at, set in model.sets {
    row = report.sets[at]
    expect row.completed == set.complete_since.map(day => date_of(day))
    expect (row.basis == :no_period) == model.is_survey(set)
    if model.is_survey(set) {
      expect row.access_ends == date_of(set.linked)
    } else {
      expect (row.access_ends is none) == (set.limit_since is none)
    }

    if row.access_ends is some(end) { expect (report.today < end) == model.is_exclusive(set) }
    expect row.team == set.team and row.program == set.program
    is_extended = not set.extensions.is_empty()
    expect row.extended_days == if is_extended { set.extensions.sum() } else { none }
    expect row.period_days
      == if is_extended or set.program is not none { model.period(set) } else { none }
  }

  for row in datasets {
    for team in ["red", "blue", "green"] {
      is_reader = row.readers is not :teams(teams) or teams.has(team)
      expect archive.may_read(team, row.observation, row.attempt) == is_reader
    }
  }
}

// Most events name an observation's latest attempt, so that chains of repeats are common.
fn random_event(edit rng: random.Rng, model: Model) -> Event {
  sets: List<Name> = ["a", "b", "c"]
  set = sets[rng.below(3)]
  observation = observation_names[rng.below(3)]
  tried = max(1, model.tries.count(one => one.observation == observation))
  attempt = if rng.below(4) > 0 { tried } else { 1 + rng.below(tried + 1) }
  day = model.today
  match rng.below(33) {
    0..=3 => {
      team = if rng.below(2) == 0 { "red" } else { "blue" }
      programs: List<Name> = ["survey", "first", "first", "second", "unlisted"]
      link(
        day,
        set,
        team,
        observation_names.filter(name => name == observation or rng.below(2) == 0),
        if rng.below(2) == 0 { programs[rng.below(programs.size)] } else { none },
      )
    }
    4..=9 => delivery(day, observation, attempt)
    10..=13 => failure(day, observation, "guide_star", attempt)
    14 => failure(day, observation, "wrong_target", attempt)
    15..=20 => request_repeat(day, set, observation)
    21..=22 => waive_repeat(day, set, observation)
    23..=25 => extend_access(day, set, 1 + rng.below(5))
    26..=31 => {
      // An open repeat has no failure of its own, so this often names the attempt before.
      causes: List<Name> = ["guide_star", "safe_mode", "wrong_target", "wrong_filter"]
      correct_cause(day, observation, causes[rng.below(4)], max(1, attempt - rng.below(2)))
    }
    else => waive_access(day, set)
  }
}

// A run starts on one of these days. One near the end has its last events refused.
table Era        | start: Int {
  ordinary       | 0
  calendar_start | first_calendar_day
  calendar_end   | last_calendar_day - 40
}

type Span = Int where 0 <= it <= 15

test "the library agrees with the model after every event and on every day" (
  seed: u32,
  exclusive_days: Span,
  extra_days: Span,
  request_days: Span,
  extension_days: Span,
  shared_release: Sharing,
  era: Era,
  knows_real_day: Bool,
) {
  var rng = random.new(seed)
  outer_limit_days = exclusive_days + extra_days
  policy = Policy {
    exclusive_days,
    outer_limit_days,
    request_days,
    shared_release,
    earns_repeat: Map.of_pairs([
      ("guide_star", true),
      ("safe_mode", true),
      ("wrong_target", false),
      ("wrong_filter", false),
    ]),
    programs: Map.of_pairs([
      ("survey", 0),
      ("first", rng.below(outer_limit_days + 1)),
      ("second", rng.below(outer_limit_days + 1)),
    ]),
    extension_days,
  }

  var archive = Archive.new(policy)
  var model = Model { policy, today: era.start }
  var history = List<Event>(), daily_reports = List<Report>(), declined = List<DeclinedEvent>()
  archive.advance(date_of(model.today))
  for _ in 0..125 {
    if rng.below(3) == 0 and model.today < last_calendar_day {
      daily_reports.push(Report.of(archive))
      model.next_day()
      if knows_real_day { archive.set_real_day(date_of(model.today)) }
      archive.advance(date_of(model.today))
    } else {
      event = random_event(edit rng, model)

      // The model never sees the mistyped event, so it has to change nothing.
      if archive.real_day is not none and model.today < last_calendar_day {
        mistyped = date_of(min(model.today + 1 + rng.below(40), last_calendar_day))
        expect archive.record(Event { ..event, date: mistyped }) fails _
      }

      has_effect: Bool? = {
        outcome = archive.record(event)
        if outcome is some(reason) {
          declined.push(DeclinedEvent { date: event.date, action: event.action, reason })
        }

        outcome is none
      } catch _ {
        none
      }

      expect has_effect == model.apply(event.action)
      if has_effect is not none { history.push(event) }
    }

    expect_same(archive, model)
  }

  // Later events never change what the history says about an earlier day.
  for report in daily_reports {
    replayed = replay(policy, history, report.today)
    expect replayed.report == report
    expect replayed.declined == declined.filter(event => event.date <= report.today)
    expect Replay.parse(json.encode(replayed)) == replayed
  }
}
