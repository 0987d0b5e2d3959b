// Derives that no repeat is lost from what each event changes.
part of recording

pub proof fn effect_loses_no_repeat(was: Archive, now: Archive, action: Action) {
  claim if identical(now.policy, was.policy)
      and names_fit(was, action)
      and has_effect(was, action, now.today)
      and took_effect(was, now, action) {
    loses_no_repeat(was, now, action)
  }

  if names_fit(was, action) and took_effect(was, now, action) {
    prove every name, observation in was.observations {
      every set in observation.sets { now.sets.has(set) and now.sets[set].observations.has(name) }
    }

    prove every name, observation in was.observations {
      every set in observation.sets { now.observations.get(name)?.sets.has(set) == true }
    }
  }
}
