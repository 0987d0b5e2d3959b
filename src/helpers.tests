import ./days { Day, date_of }
import ./history { AccessWaiver, Delivery, Event, Extension, FailureReport, Link, Repeat }
import ./policy { Name, Policy, Sharing }

// The spans are short, so that a test's days are easy to add up.
pub fn short_policy(shared_release: Sharing = :latest) -> Policy {
  Policy {
    exclusive_days: 10,
    outer_limit_days: 30,
    request_days: 5,
    shared_release,
    earns_repeat: Map.of_pairs([
      ("guide_star", true),
      ("safe_mode", true),
      ("wrong_target", false),
      ("wrong_filter", false),
    ]),
    programs: Map.of_pairs([("survey", 0), ("small", 4), ("large", 20)]),
    extension_days: 8,
  }
}

pub fn link(
  day: Day,
  set: Name,
  team: Name,
  observations: List<Name>,
  program: Name? = none,
) -> Event {
  Event { date: date_of(day), action: :link(Link { set, team, observations, program }) }
}

pub fn delivery(day: Day, observation: Name, attempt: Int = 1) -> Event {
  Event { date: date_of(day), action: :delivery(Delivery { observation, attempt }) }
}

pub fn failure(day: Day, observation: Name, cause: Name, attempt: Int = 1) -> Event {
  Event { date: date_of(day), action: :failure(FailureReport { observation, attempt, cause }) }
}

pub fn correct_cause(day: Day, observation: Name, cause: Name, attempt: Int = 1) -> Event {
  Event {
    date: date_of(day),
    action: :correct_cause(FailureReport { observation, attempt, cause }),
  }
}

pub fn request_repeat(day: Day, set: Name, observation: Name) -> Event {
  Event { date: date_of(day), action: :request_repeat(Repeat { set, observation }) }
}

pub fn waive_repeat(day: Day, set: Name, observation: Name) -> Event {
  Event { date: date_of(day), action: :waive_repeat(Repeat { set, observation }) }
}

pub fn waive_access(day: Day, set: Name) -> Event {
  Event { date: date_of(day), action: :waive_access(AccessWaiver { set }) }
}

pub fn extend_access(day: Day, set: Name, days: Int) -> Event {
  Event { date: date_of(day), action: :extend_access(Extension { set, days }) }
}
