// The lemmas behind an Archive's claims.
part of archive

// A set that joins existing data starts its limit today, which is late enough for all of that data.
proof fn new_set_keeps_limits(
  old_sets: Sets,
  was: Observations,
  sets: Sets,
  now: Observations,
  link: Link,
  policy: Policy,
  today: Day,
) {
  require are_within_limits(old_sets, was, policy), not old_sets.has(link.set)
  require has_joined(was, now, link.observations, link.set)
  require every name: Name { name == link.set or sets.get(name) == old_sets.get(name) }
  require sets.has(link.set) and sets[link.set].linked == today
  require every name in link.observations {
    if was.has(name) {
      every attempt in was[name].attempts {
        if attempt.dataset is some(dataset) {
          sets[link.set].started == today and dataset.deadline <= today + policy.outer_limit_days
        }
      }
    }
  }

  claim are_within_limits(sets, now, policy)
}
