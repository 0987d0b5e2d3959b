// Finds the day that each set is complete, and passes the end of its access on to its datasets.
//
// These run partway through an event, while an Archive's claims don't hold, so they take its
// fields.
import ./dataset { Dataset }
import ./days { Day, has_come }
import ./linked_set { LinkedSet, shared_end }
import ./observation { Observation }
import ./outer_limits { limits_hold, update_keeps_limits }
import ./policy { Name, Policy }

pub type Sets = Map<Name, LinkedSet>
pub type Observations = Map<Name, Observation>

// Each observation is in a set, and lists exactly the sets that list it.
pub spec fn are_joined(sets: Sets, observations: Observations) -> Bool {
  (every _, observation in observations { not observation.sets.is_empty() })
    and (every name, set in sets {
      every member in set.observations {
        observations.has(member) and observations[member].sets.has(name)
      }
    })
    and every member, observation in observations {
      every name in observation.sets { sets.has(name) and sets[name].observations.has(member) }
    }
}

// The set's `completion` is the first day, since it was linked, that it has nothing to wait for.
pub spec fn is_completion(
  completion: Int?,
  name: Name,
  set: LinkedSet,
  observations: Observations,
  policy: Policy,
) -> Bool {
  every day: Int {
    has_come(completion, day)
      == (set.linked <= day and every member in set.observations {
        observations.has(member) and observations[member].is_settled(name, policy, day)
      })
  }
}

// By `day` access has ended for one of the observation's sets, or under `latest`, for all of them.
pub spec fn is_due(members: Set<Name>, sets: Sets, policy: Policy, day: Int) -> Bool {
  opaque

  match policy.shared_release {
    :earliest => any name in members { sets.has(name) and sets[name].has_ended(policy, day) }
    :latest => every name in members { sets.has(name) and sets[name].has_ended(policy, day) }
  }
}

// The dataset's release date is its deadline, or a day on which it's due.
pub spec fn may_release(
  observation: Observation,
  dataset: Dataset,
  sets: Sets,
  policy: Policy,
) -> Bool {
  dataset.release == dataset.deadline or is_due(observation.sets, sets, policy, dataset.release)
}

// Each dataset that's still private is to be released on the first such day.
pub spec fn is_scheduled(observation: Observation, sets: Sets, policy: Policy, today: Day) -> Bool {
  every attempt in observation.attempts {
    if attempt.dataset is some(dataset) and dataset.release > today {
      may_release(observation, dataset, sets, policy)
        and not is_due(observation.sets, sets, policy, dataset.release - 1)
    }
  }
}

// Each public dataset has the date that it had, or has just been released on such a day.
pub spec fn releases_only_due(
  old_observations: Observations,
  observations: Observations,
  sets: Sets,
  policy: Policy,
  today: Day,
) -> Bool {
  every name, observation in observations {
    every at, attempt in observation.attempts {
      if attempt.dataset is some(dataset) and dataset.release <= today {
        old_observations.get(name)?.attempts.get(at)?.dataset == dataset
          or (dataset.release == today and may_release(observation, dataset, sets, policy))
      }
    }
  }
}

// Every dataset is still here, and is released on the day that it was to be, or up to `days` later.
pub spec fn delays_at_most(
  old_observations: Observations,
  observations: Observations,
  days: Int,
) -> Bool {
  every name, observation in old_observations {
    every at, attempt in observation.attempts {
      if attempt.dataset is some(before) {
        observations.get(name)?.attempts.get(at)?.dataset is some(after)
          and before.release <= after.release <= before.release + days
      }
    }
  }
}

// What an event has changed, which says how much has to be worked out again.
pub type Change =
  | attempts(observation: read Name)                // which all of its sets wait for
  | waiver(observation: read Name, set: read Name)  // which ends only that set's wait
  | term(set: read Name)                            // of a set whose completion is up to date

// The change may have moved the day that the set is complete.
spec fn Change.moves_completion(self, set: Name, observations: Observations) -> Bool {
  match self {
    :attempts(name) => observations.has(name) and observations[name].sets.has(set)
    :waiver(_, waiving) => set == waiving
    :term(_) => false
  }
}

// The change may have moved the observation's release, even if it moves no set's completion.
spec fn Change.moves_release(self, observation: Name, sets: Sets) -> Bool {
  match self {
    :attempts(name) | :waiver(name, _) => observation == name
    :term(set) => sets.has(set) and sets[set].observations.has(observation)
  }
}

// Brings up to date every completion and release that depends on a change.
pub fn update(
  edit sets: Sets,
  edit observations: Observations,
  change: Change,
  policy: Policy,
  today: Day,
) {
  proved require are_joined(sets, observations), limits_hold(sets, observations, policy, today)
  proved require every name, set in sets {
    change.moves_completion(name, observations)
      or is_completion(set.completion, name, set, observations, policy)
  }

  proved require every name, observation in observations {
    change.moves_release(name, sets) or is_scheduled(observation, sets, policy, today)
  }

  claim every name, set in sets {
    is_completion(set.completion, name, set, observations, policy)
  }

  claim every _, observation in observations { is_scheduled(observation, sets, policy, today) }
  claim releases_only_due(old observations, observations, sets, policy, today)
  claim only_completions_moved(old sets, sets)
  claim only_releases_moved(old observations, observations, today)
  claim limits_hold(sets, observations, policy, today) by {
    update_keeps_limits(old sets, old observations, sets, observations, policy, today)
  }

  claim if change is :term(_) { identical(sets, old sets) }

  var affected: Set<Name> = match change {
    :attempts(name) | :waiver(name, _) => Set.of([name])
    :term(set) => Set.of(sets[set].observations)
  }

  match change {
    :attempts(name) => {
      observation = observations[name]
      for set in observation.sets {
        invariant only_completions_moved(old sets, sets)
        invariant affected.has(name) and covers_moved_sets(affected, old sets, sets)
        invariant every other, each in sets {
          _rest.has(other) or is_completion(each.completion, other, each, observations, policy)
        }

        update_completion(edit sets, observations, set, policy, edit affected)
      }
    }

    // The observation's other sets may be many and large, so they mustn't be worked out again.
    :waiver(_, set) => update_completion(edit sets, observations, set, policy, edit affected)
    :term(_) => {}
  }

  // An observation that isn't affected is in no set that has changed.
  proof other_sets_move_nothing(old sets, sets, observations, policy, today)

  // This has to wait for all the sets, since a release on a stale date couldn't be undone.
  reschedule(sets, edit observations, affected, policy, today)
}

// Works out the set's completion again. If that has moved, its observations are `affected`.
fn update_completion(
  edit sets: Sets,
  observations: Observations,
  set: Name,
  policy: Policy,
  edit affected: Set<Name>,
) {
  day = completion(sets, observations, set, policy)
  if day == sets[set].completion { return }
  sets[set].completion = day
  affected.extend(sets[set].observations)
}

// `names` has the observations of every set that has changed.
spec fn covers_moved_sets(names: Set<Name>, old_sets: Sets, sets: Sets) -> Bool {
  every name, set in sets {
    old_sets.get(name) == set or every member in set.observations { names.has(member) }
  }
}

// Returns the day that the set is complete if nothing else happens, or none while it awaits an
// attempt.
pub fn completion(sets: Sets, observations: Observations, set: Name, policy: Policy) -> Int? {
  claim sets.has(set) and is_completion(result, set, sets[set], observations, policy)

  var day: Int = sets[set].linked

  // Observations are mostly made in order, so the last is the likeliest to end the search.
  for name in reverse sets[set].observations {
    day = max(day, try observations[name].settled(set, policy))
  }

  day
}

// Moves the private datasets of the named observations to the day that their sets now give.
// Finding that day takes a look at each of the sets, so `names` is a Set, which has no name twice.
fn reschedule(
  sets: Sets,
  edit observations: Observations,
  names: Set<Name>,
  policy: Policy,
  today: Day,
) {
  proved require every name, observation in observations {
    names.has(name) or is_scheduled(observation, sets, policy, today)
  }

  claim every _, observation in observations { is_scheduled(observation, sets, policy, today) }
  claim releases_only_due(old observations, observations, sets, policy, today)
  claim only_releases_moved(old observations, observations, today)

  for name in names {
    invariant only_releases_moved(old observations, observations, today)
    invariant releases_only_due(old observations, observations, sets, policy, today)
    invariant every other, observation in observations {
      _rest.has(other) or is_scheduled(observation, sets, policy, today)
    }

    edit observation = observations[name]
    if observation.has_private_data(today) {
      observation.reschedule(due_day(observation, sets, policy), today)
    }
  }
}

fn due_day(observation: Observation, sets: Sets, policy: Policy) -> Day {
  claim every day: Int {
    (result <= day) == is_due(observation.sets, sets, policy, day)
  }

  ends = observation.sets.map(set => {
    (sets[set].term(policy) else panic("a set with private data has a term")).end
  })

  shared_end(ends, policy.shared_release)
}

// An observation's schedule depends only on its own sets.
pub proof fn other_sets_move_nothing(
  old_sets: Sets,
  sets: Sets,
  observations: Observations,
  policy: Policy,
  today: Day,
) {
  claim every _, observation in observations {
    if is_scheduled(observation, old_sets, policy, today)
        and (every name in observation.sets { sets.get(name) == old_sets.get(name) }) {
      is_scheduled(observation, sets, policy, today)
    }
  }
}

pub spec fn only_completions_moved(old_sets: Sets, sets: Sets) -> Bool {
  every name: Name {
    sets.has(name) == old_sets.has(name)
      and if old_sets.has(name) {
        sets[name] == LinkedSet { ..old_sets[name], completion: sets[name].completion }
      }
  }
}

pub spec fn only_releases_moved(
  old_observations: Observations,
  observations: Observations,
  today: Day,
) -> Bool {
  every name: Name {
    observations.has(name) == old_observations.has(name)
      and if old_observations.has(name) {
        observations[name].only_releases_moved(old_observations[name], today)
      }
  }
}
