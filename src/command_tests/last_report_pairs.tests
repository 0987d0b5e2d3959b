// Tries `--last-report` on random pairs of runs, and works out from their JSON what it should say.
import embargo { Archive, Event, Name, Policy, Sharing }
import json
import random
import time
import server/scenarios { CommandResult, read_file, run_command, write_file }
import ../days { date_of }
import ../helpers {
  correct_cause, delivery, extend_access, failure, link, request_repeat, short_policy, waive_access,
}
import ../main { complaint, with_tool }
import ./last_report { too_far }

// Draws events for two sets that share y. Some of them won't fit the history.
fn random_events(edit rng: random.Rng) -> List<Event> {
  names: List<Name> = ["x", "y", "z"]
  programs: List<Name?> = [none, none, "survey", "small", "large"]
  var events: List<Event> = [
    link(0, "a", "red", ["x", "y"]),
    link(0, "b", "blue", ["y", "z"], programs[rng.below(programs.size)]),
  ]

  for day in 0..30 {
    set: Name = if rng.below(2) == 0 { "a" } else { "b" }
    observation = names[rng.below(3)]
    events.push(match rng.below(26) {
      0..=9 => delivery(day, observation, 1 + rng.below(2))
      10..=13 => failure(day, observation, "guide_star")
      14..=18 => request_repeat(day, set, observation)
      19..=21 => extend_access(day, set, 1 + rng.below(5))
      22..=23 => correct_cause(day, observation, "wrong_target")
      24 => correct_cause(day, observation, "guide_star")
      else => waive_access(day, set)
    })
  }

  events
}

// Writes a policy and most of the events, so that two calls give a changed policy, late entries,
// lost lines and another day. Returns the arguments of a run on them.
fn random_run(edit rng: random.Rng, events: [Event]) -> Text {
  sharing = Sharing.all[rng.below(2)]
  policy = Policy {
    ..short_policy(sharing),
    exclusive_days: 5 * rng.below(3),
    extension_days: 5 * rng.below(3),
  }

  var archive = Archive.new(policy), history = ""
  for event in events {
    if rng.below(10) == 0 { continue }
    _ = archive.record(event) catch _ { continue }
    history.add(`{"date":"` + "{event.date}\",{json.encode(event.action)[1..]}\n")
  }

  write_file("policy", json.encode(policy))
  write_file("history", history)
  "policy history --today {date_of(15 + rng.below(25))}"
}

data Listed { name: Text, release: Text, is_public: Bool }

// Reads the JSON as a user would, without the library's types.
fn datasets_in(printed: Str) -> List<Listed> {
  var datasets = List<Listed>()
  document = json.parse(printed)
  for row in document.at("report").at("datasets").items() {
    datasets.push(Listed {
      name: "{row.at("observation").text()} attempt {row.at("attempt").int()}",
      release: row.at("release").text(),
      is_public: row.at("readers").as_text() == "everyone",
    })
  }

  datasets
}

fn day_in(printed: Str) -> Text {
  document = json.parse(printed)
  document.at("report").at("today").text()
}

fn day_before(date: Str) -> Text {
  "{date_of(json.decode<time.Date>("\"{date}\"").day_number() - 1)}"
}

// The datasets that a refusal lists under the line that has `heading`.
fn named_under(refusal: Str, heading: Str) -> List<Text> {
  (_, some(rest)) = refusal.cut_text(heading) else return []
  rest.cut_text("To go on").0
    .lines()
    .filter_map(one => one.strip_prefix("  "))
    .map(name => "{name}")
}

test "whatever has changed, a run is refused just for a far date, or data that's taken back or early" (
  seed: u32,
  is_json: Bool,
) with scenarios {
  with_tool(() => {
    var rng = random.new(seed)
    events = random_events(edit rng)
    last = run_command("{random_run(edit rng, events)} --json").stdout
    write_file("last", last)

    arguments = random_run(edit rng, events)
    unchecked = run_command("{arguments} --json").stdout
    (last_report_day, today) = (day_in(last), day_in(unchecked))
    dates = (read_file("history") else panic("it was written")).lines().map(one => "{one[9..19]}")
    far = dates.find_where(date => day_before(date) > last_report_day and day_before(date) > today)

    before = datasets_in(last)
    public = datasets_in(unchecked).filter(now => now.is_public)
    lost = before.filter(was => was.is_public and not public.any(now => now.name == was.name))
    early = public.filter(now => {
      now.release < last_report_day
        and before.any(was => was.name == now.name and not was.is_public)
    })

    flags = if is_json { "--json" } else { "" }
    checked = run_command("{arguments} {flags} --last-report last")
    if far is some(at) {
      expect checked == complaint(too_far(at + 1, dates[at], today, last_report_day))
    } else if lost.is_empty() and early.is_empty() {
      expect checked == CommandResult { stdout: run_command("{arguments} {flags}").stdout }
    } else {
      expect checked.exit_code == 1 and checked.stdout == ""
      expect named_under(checked.stderr, "showed these as public") == lost.map(was => was.name)
      expect named_under(checked.stderr, "showed these as private") == early.map(now => now.name)
    }
  })
}
