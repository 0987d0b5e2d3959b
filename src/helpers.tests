import ./policy { Policy, Sharing }

// The spans are short, so that a test's days are easy to add up.
pub fn short_policy(shared_release: Sharing = :latest) -> Policy {
  Policy {
    exclusive_days: 10,
    outer_limit_days: 30,
    request_days: 5,
    shared_release,
    earns_repeat: Map.of_pairs([("guide_star", true), ("wrong_target", false)]),
  }
}
