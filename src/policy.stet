// The terms that the operations center sets.
import json { Json }

// The name of a team, a set, an observation, a cause or a program. Names are compared exactly.
pub type Name = Text where not it.is_blank(), "can't be blank"

// No span is longer than the calendar, which runs from the year 0 to 9999.
pub type Days = Int where 0 <= it <= 3_652_424

// Which set's date applies to an observation that's in several.
pub type Sharing = earliest | latest

pub data Policy {
  exclusive_days: Days,    // counted from the day that a set is complete
  outer_limit_days: Days,  // counted from the day that a set first has new or private data

  // The time to ask for a repeat, counted from the report of the failure, or from a correction that
  // makes its cause qualify.
  request_days: Days,
  shared_release: Sharing,

  // This lists every cause, so that a misspelled one is noticed and doesn't cost a team its repeat.
  earns_repeat: Map<Name, Bool>,

  // Each program's period, which replaces `exclusive_days` for its sets.
  programs: Map<Name, Days> = Map(),

  // The most that one set's extensions may add up to.
  extension_days: Days = 0,
}
  where exclusive_days <= outer_limit_days, "outer_limit_days can't be less than exclusive_days",
    programs.all((_, days) => days <= outer_limit_days),
    "a period in programs can't be more than outer_limit_days"

pub Policy is Json

pub fn Policy.parse(source: [u8]) -> Policy fails json.Error { json.decode_strict<Policy>(source) }

pub fn Policy.qualifies(self, cause: Str) -> Bool { @earns_repeat.get(cause) == true }
