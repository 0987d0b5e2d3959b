// Why an event that fits the history has no effect. One that doesn't fit is refused instead, with a
// `Problem`.
pub table Declined    | message: Str {
  already_delivered   | "its data was already delivered"
  already_failed      | "its failure was already reported"
  already_waived      | "the set already waived this"
  not_failed          | "the observation hasn't failed"
  repeat_already_open | "a repeat is already open"
  cause_not_eligible  | "the cause doesn't earn a repeat"
  too_late            | "the time to ask for a repeat has run out"
  access_ended        | "its access has already ended"
  over_allowance      | "that's more than the policy allows"
  no_failure          | "that attempt hasn't failed"
  same_cause          | "that's already its cause"
}
