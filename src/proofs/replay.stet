// The lemmas behind `later_report_keeps_public` and `same_past_releases_none_early`.
part of replay

proof fn later_events_keep_public(
  policy: Policy,
  history: [Event],
  today: time.Date,
  longer: [Event],
  later: time.Date,
) {
  require today <= later and history.is_prefix_of(longer) and is_in_order(history)
  require every at in history.size..longer.size { longer[at].date >= today }
  decreases longer.size

  claim if archive_after(policy, history, today) is some(was)
      and archive_after(policy, longer, later) is some(now) {
    every name, observation in was.observations {
      now.observations.has(name)
        and now.observations[name].keeps_public(observation, today.day_number())
    }
  }

  if longer.size > history.size {
    later_events_keep_public(policy, history, today, longer[..longer.size - 1], later)
  } else if history.last() is some(event) and event.date > today {
    later_events_keep_public(
      policy,
      history[..history.size - 1],
      today,
      longer[..longer.size - 1],
      later,
    )
  } else {
    past_is_the_same(policy, history, today, later)
  }
}

proof fn past_is_the_same(policy: Policy, history: [Event], today: time.Date, later: time.Date) {
  require today <= later and is_in_order(history)
  require if history.last() is some(event) { event.date <= today }

  claim identical(archive_after(policy, history, today), archive_after(policy, history, later))

  if not history.is_empty() {
    past_is_the_same(policy, history[..history.size - 1], today, later)
  }
}

proof fn reports_keep_public(was: Archive, now: Archive) {
  require was.today <= now.today
  require every name, observation in was.observations {
    now.observations.has(name) and now.observations[name].keeps_public(observation, was.today)
  }

  claim if Report.of(was) returns first and Report.of(now) returns second {
    keeps_public(first, second)
  }

  if Report.of(was) returns first {
    prove every row in first.datasets {
      if row.readers is :everyone { delivered_on(now, row.observation, row.attempt) is not none }
    }
  }
}

proof fn later_events_release_nothing_earlier(
  policy: Policy,
  past: [Event],
  history: [Event],
  day: time.Date,
  today: time.Date,
) {
  require continues(past, history, day)
  decreases history.size

  claim if archive_after(policy, history, today) is some(now) {
    archive_after(policy, past, today) is some(was) and had_releases(was, now, day.day_number() - 1)
  }

  if history.size > past.size {
    later_events_release_nothing_earlier(policy, past, history[..history.size - 1], day, today)
    if archive_after(policy, history[..history.size - 1], today) is some(before) {
      event_releases_nothing_earlier(before, history[history.size - 1], day.day_number() - 1)
    }
  }
}

proof fn event_releases_nothing_earlier(was: Archive, event: Event, day: Int) {
  require day < event.date.day_number()

  claim if recorded(was, event) is some(now) { had_releases(was, now, day) }
}

// Each dataset that `now` has released by `day` is in `was` too, with the same dates.
spec fn had_releases(was: Archive, now: Archive, day: Int) -> Bool {
  every name, observation in now.observations {
    every at, attempt in observation.attempts {
      if attempt.dataset is some(dataset) and dataset.release <= day {
        was.observations.get(name)?.attempts.get(at)?.dataset == dataset
      }
    }
  }
}

proof fn reports_release_none_early(was: Archive, now: Archive) {
  require had_releases(was, now, min(was.today - 1, now.today))

  claim if Report.of(was) returns first and Report.of(now) returns second {
    every row in second.datasets { not is_early(row, first) }
  }
}
