# Functions that print a history's lines, for `events` in helpers.sh. Set number n is named sn, and
# belongs to team tn.

function event(date, type, fields) {
  printf "{\"date\":\"%s\",\"type\":\"%s\",%s}\n", date, type, fields
}

function field(key, text) { return "\"" key "\":\"" text "\"" }
function set(n) { return field("set", "s" n) }
function observation(name) { return field("observation", name) }

# The quoted names of `count` observations, which are numbered from `first`.
function numbered(prefix, first, count,    n, names) {
  for (n = first; n < first + count; n++) names = names ",\"" prefix n "\""
  return substr(names, 2)
}

function link(date, n, names) {
  event(date, "link", set(n) "," field("team", "t" n) ",\"observations\":[" names "]")
}

function delivery(date, name) { event(date, "delivery", observation(name)) }
function repeat_delivery(date, name) { event(date, "delivery", observation(name) ",\"attempt\":2") }

function failure(date, name, cause) {
  event(date, "failure", observation(name) "," field("cause", cause))
}

function correct_cause(date, name, cause) {
  event(date, "correct_cause", observation(name) "," field("cause", cause))
}

function request_repeat(date, n, name) {
  event(date, "request_repeat", set(n) "," observation(name))
}

function waive_repeat(date, n, name) { event(date, "waive_repeat", set(n) "," observation(name)) }
function waive_access(date, n) { event(date, "waive_access", set(n)) }
function extend_access(date, n, days) { event(date, "extend_access", set(n) ",\"days\":" days) }

# A history the size of a whole mission's: 200,000 observations in sets of 1,000, with one more that
# every set shares. One in ten fails, and its repeat is granted. Only the first 150 sets get theirs.
function mission(    n) {
  for (n = 0; n < 200; n++) link("2025-01-01", n, "\"flat\"," numbered("o", n * 1000, 1000))
  delivery("2025-01-01", "flat")
  for (n = 0; n < 200000; n++) delivery("2025-02-01", "o" n)
  for (n = 0; n < 200000; n += 10) {
    failure("2025-03-01", "o" n, "guide_star")
    request_repeat("2025-03-01", int(n / 1000), "o" n)
  }

  for (n = 0; n < 150000; n += 10) repeat_delivery("2025-04-01", "o" n)
}
