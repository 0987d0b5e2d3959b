// Derives the rule in a team's terms from the claims about an Archive's stored dates.
part of exclusive_period

pub proof fn due_releases_are_not_early(was: Archive, now: Archive) {
  require releases_only_due(was.observations, now.observations, now.sets, now.policy, now.today)

  claim publishes_nothing_early(was, now)

  // A release that came before this call is judged by `was`, and one that the call made by `now`.
  all_due_are_fair(was)
  all_due_are_fair(now)
}

proof fn all_due_are_fair(archive: Archive) {
  claim every name, observation in archive.observations {
    every at, attempt in observation.attempts {
      if attempt.dataset is some(dataset)
          and may_release(observation, dataset, archive.sets, archive.policy) {
        is_fair_release(archive, name, dataset)
      }
    }
  } by {
    if attempt.dataset is some(dataset)
        and may_release(observation, dataset, archive.sets, archive.policy) {
      due_is_fair(archive, name, at, dataset)
    }
  }
}

proof fn due_is_fair(archive: Archive, name: Name, at: Size, dataset: Dataset) {
  require archive.observations.has(name)
  require archive.observations[name].attempts.get(at)?.dataset == dataset
  require may_release(archive.observations[name], dataset, archive.sets, archive.policy)

  claim is_fair_release(archive, name, dataset)

  observation = archive.observations[name]
  day = dataset.release
  prove every set in observation.sets {
    if has_come(archive.sets[set].completion, day - archive.sets[set].period(archive.policy)) {
      day - dataset.delivered >= archive.sets[set].period(archive.policy)
    }
  } by {
    prove observation.is_settled(
      set,
      archive.policy,
      day - archive.sets[set].period(archive.policy),
    )
  }

  prove reaches_a_limit(observation, archive.sets, archive.policy, dataset.deadline)
  prove any set in observation.sets { archive.sets[set].has_ended(archive.policy, day) }
}
