// A team's set of linked observations, which share one period of exclusive access.
import ./days { Day, has_come }
import ./policy { Days, Name, Policy, Sharing }

// One of the policy's programs, and the period that it gives.
pub data Program { name: Name, days: Days }

pub data LinkedSet {
  team: Name,
  observations: List<Name>,
  linked: Day,
  program: Program? = none,

  // The day that its outer limit started, when it linked private data or else with its next
  // delivery.
  started: Day? = none,

  // This is none while an observation is awaited. It's in the future while the set is only waiting
  // for the time to ask for a repeat to run out.
  completion: Int? = none,

  // The day that the team gave up its exclusive access.
  waived: Day? = none,

  // The days that its extensions have added to its period, in all.
  extended: Days = 0,
}

// What decides the end of a set's exclusive access.
pub type Basis = period | outer_limit | waiver | no_period

// `end` is the first day on which the set no longer keeps data private.
pub data Term { end: Day, basis: Basis }

pub fn LinkedSet.outer_limit(self, policy: Policy) -> Day? {
  (try @started) + policy.outer_limit_days
}

// The days that the set's access lasts once it's complete, if nothing ends it sooner.
pub spec fn LinkedSet.period(self, policy: Policy) -> Int {
  match @program {
    some(program) => program.days + @extended
    none => policy.exclusive_days + @extended
  }
}

pub fn LinkedSet.period_days(self, policy: Policy) -> Int {
  claim result == @period(policy)

  (@program?.days else policy.exclusive_days) + @extended
}

// The set's program gives no exclusive access. An `exclusive_days` of 0 doesn't count.
pub spec fn LinkedSet.has_no_period(self) -> Bool {
  @program is some(program) and program.days == 0
}

// On `day` the set has reached its outer limit, waived its access or had its whole period. One with
// no period has ended from its link on.
pub spec fn LinkedSet.has_ended(self, policy: Policy, day: Int) -> Bool {
  if @has_no_period() { return @linked <= day }
  has_come(@started, day - policy.outer_limit_days)
    or has_come(@waived, day)
    or has_come(@completion, day - @period(policy))
}

// `basis` ends the set's access on exactly this day.
pub spec fn LinkedSet.ends_by(self, basis: Basis, policy: Policy, end: Int) -> Bool {
  match basis {
    :period => @completion is some(day) and end == day + @period(policy)
    :outer_limit => @started is some(day) and end == day + policy.outer_limit_days
    :waiver => @waived is some(day) and end == day
    :no_period => @has_no_period() and end == @linked
  }
}

// A set has no term until its outer limit starts, unless it has no period.
pub fn LinkedSet.term(self, policy: Policy) -> Term? {
  claim (result is none) == (@started is none and not @has_no_period())
  claim if @has_no_period() { result == Term { end: @linked, basis: :no_period } }
  claim if result is some(term) and @started is some(started) and not @has_no_period() {
    // Nothing takes the end past the outer limit, a waiver or the end of the period.
    term.end <= started + policy.outer_limit_days
      and (if @waived is some(day) { term.end <= day })
      and (if @completion is some(day) { term.end <= day + @period(policy) })
  }

  // And nothing else ends it.
  claim if result is some(term) { @ends_by(term.basis, policy, term.end) }

  if @program?.days == 0 { return Term { end: @linked, basis: :no_period } }

  var term = Term { end: try @outer_limit(policy), basis: :outer_limit }
  period = @period_days(policy)
  if @completion is some(day) and day + period <= term.end {
    term = Term { end: day + period, basis: :period }
  }

  if @waived is some(day) and day < term.end { term = Term { end: day, basis: :waiver } }

  term
}

// Chooses the release day of an observation from the ends of its sets' terms.
pub fn shared_end(ends: [Day], sharing: Sharing) -> Day {
  require not ends.is_empty()

  claim ends.has(result)
  claim every end in ends {
    if sharing is :earliest { result <= end } else { result >= end }
  }

  chosen = match sharing {
    :earliest => ends.min()
    :latest => ends.max()
  }

  chosen else panic("there's at least one set")
}
