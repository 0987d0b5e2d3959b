// A set's period, as its program and its extensions decide it.
import server/scenarios { CommandResult }
import ../main { complaint, line, plain_policy, program_policy, run, with_tool }

// Three sets with different periods share m31 and m32.
const mixed_history: List<Text> = [
  line(
    "2025-01-01",
    "link",
    `"set":"a","team":"red","observations":["m31","m32"],"program":"small"`,
  ),
  line("2025-01-01", "link", `"set":"b","team":"blue","observations":["m32"]`),
  line("2025-02-01", "delivery", `"observation":"m31"`),
  line("2025-02-01", "delivery", `"observation":"m32"`),
  line(
    "2025-03-01",
    "link",
    `"set":"wide","team":"green","observations":["m31","f1"],"program":"survey"`,
  ),
  line("2025-04-01", "extend_access", `"set":"b","days":30`),
]

test "each program has its own period, and a survey has none" with scenarios {
  history = [
    line("2025-01-01", "link", `"set":"plain","team":"red","observations":["m31"]`),
    line(
      "2025-01-01",
      "link",
      `"set":"quick","team":"blue","observations":["m32"],"program":"small"`,
    ),
    line(
      "2025-01-01",
      "link",
      `"set":"wide","team":"green","observations":["f1","f2"],"program":"survey"`,
    ),
    line(
      "2025-01-01",
      "link",
      `"set":"later","team":"green","observations":["f3"],"program":"survey"`,
    ),
    line("2025-02-01", "delivery", `"observation":"m31"`),
    line("2025-02-01", "delivery", `"observation":"m32"`),
    line("2025-02-01", "delivery", `"observation":"f1"`),
    line("2025-07-01", "failure", `"observation":"f1","cause":"guide_star"`),
  ]

  with_tool(() => {
    expect run(history, "2025-07-31", policy: program_policy) == CommandResult {
      stdout: """
        As of 2025-07-31

        Sets
        set    team   completed   access ends  by
        plain  red    2025-02-01  2026-02-01   period
        quick  blue   2025-02-01  2025-07-31   period
        wide   green  unfinished  2025-01-01   no period
        later  green  unfinished  2025-01-01   no period

        Periods
        set    program  days  of which extended
        quick  small    180   0
        wide   survey   0     0
        later  survey   0     0

        Outstanding repeats
        observation  attempt  cause       status                 owed to
        f1           2        guide_star  request by 2025-09-29  wide

        Datasets
        observation  attempt  quality  delivered   release     readers
        m31          1        good     2025-02-01  2026-02-01  only red
        m32          1        good     2025-02-01  2025-07-31  everyone
        f1           1        failed   2025-02-01  2025-02-01  everyone

        Declined events: none

        """,
    }
  })
}

test "under the latest rule, a shorter period doesn't publish another set's data" with scenarios {
  expected = `{"report":{"today":"2025-06-01","sets":[{"set":"a","team":"red",`
    + `"program":"small","period_days":180,"completed":"2025-02-01",`
    + `"access_ends":"2025-07-31","basis":"period"},{"set":"b","team":"blue",`
    + `"period_days":395,"extended_days":30,"completed":"2025-02-01",`
    + `"access_ends":"2026-03-03","basis":"period"},{"set":"wide","team":"green",`
    + `"program":"survey","period_days":0,"access_ends":"2025-03-01",`
    + `"basis":"no_period"}],"repeats":[],"datasets":[{"observation":"m31","attempt":1,`
    + `"has_failed":false,"delivered":"2025-02-01","release":"2025-07-31",`
    + `"readers":{"teams":["red","green"]}},{"observation":"m32","attempt":1,`
    + `"has_failed":false,"delivered":"2025-02-01","release":"2026-03-03",`
    + `"readers":{"teams":["red","blue"]}}]},"declined":[]}`
  with_tool(() => {
    expect run(mixed_history, "2025-06-01", "--json", policy: program_policy)
      == CommandResult { stdout: expected + "\n" }
  })
}

test "under the earliest rule, a survey's link publishes private data at once" with scenarios {
  policy = program_policy.replace("latest", "earliest")
  with_tool(() => {
    expect run(mixed_history, "2025-06-01", policy: policy) == CommandResult {
      stdout: """
        As of 2025-06-01

        Sets
        set   team   completed   access ends  by
        a     red    2025-02-01  2025-07-31   period
        b     blue   2025-02-01  2026-03-03   period
        wide  green  unfinished  2025-03-01   no period

        Periods
        set   program  days  of which extended
        a     small    180   0
        b              395   30
        wide  survey   0     0

        Outstanding repeats: none

        Datasets
        observation  attempt  quality  delivered   release     readers
        m31          1        good     2025-02-01  2025-03-01  everyone
        m32          1        good     2025-02-01  2025-07-31  only red, blue

        Declined events: none

        """,
    }
  })
}

test "a misspelled program stops the replay" with scenarios {
  history = [
    line("2025-01-01", "link", `"set":"a","team":"red","observations":["m31"],"program":"smal"`),
  ]

  with_tool(() => {
    expect run(history, "2025-06-01", policy: program_policy)
      == complaint("line 1: the policy doesn't list the program smal")
  })
}

test "extensions add up to the allowance, until the day that access ends" with scenarios {
  history = [
    line("2025-01-01", "link", `"set":"a","team":"red","observations":["m31"]`),
    line("2025-01-01", "link", `"set":"b","team":"blue","observations":["m32"],"program":"small"`),
    line("2025-01-01", "link", `"set":"c","team":"green","observations":["m33"],"program":"small"`),
    line("2025-01-15", "extend_access", `"set":"a","days":100`),
    line("2025-02-01", "delivery", `"observation":"m31"`),
    line("2025-02-01", "delivery", `"observation":"m32"`),
    line("2025-02-01", "delivery", `"observation":"m33"`),
    line("2025-03-01", "extend_access", `"set":"a","days":81`),
    line("2025-03-01", "extend_access", `"set":"a","days":80`),
    line("2025-07-30", "extend_access", `"set":"b","days":30`),
    line("2025-07-31", "extend_access", `"set":"c","days":200`),
  ]

  with_tool(() => {
    expect run(history, "2025-08-01", policy: program_policy) == CommandResult {
      stdout: """
        As of 2025-08-01

        Sets
        set  team   completed   access ends  by
        a    red    2025-02-01  2026-07-31   period
        b    blue   2025-02-01  2025-08-30   period
        c    green  2025-02-01  2025-07-31   period

        Periods
        set  program  days  of which extended
        a             545   180
        b    small    210   30
        c    small    180   0

        Outstanding repeats: none

        Datasets
        observation  attempt  quality  delivered   release     readers
        m31          1        good     2025-02-01  2026-07-31  only red
        m32          1        good     2025-02-01  2025-08-30  only blue
        m33          1        good     2025-02-01  2025-07-31  everyone

        Declined events
        date        event                     reason
        2025-03-01  a asks for 81 more days   that's more than the policy allows
        2025-07-31  c asks for 200 more days  its access has already ended

        """,
    }
  })
}

test "identical extensions are separate grants, until the allowance runs out" with scenarios {
  history: List<Text> = [
    line("2025-01-01", "link", `"set":"a","team":"red","observations":["x"]`),
    "",
    line("2025-01-02", "delivery", `"observation":"x"`),
    line("2025-06-01", "extend_access", `"set":"a","days":70`),
    line("2025-06-01", "extend_access", `"set":"a","days":70`),
    line("2025-06-01", "extend_access", `"set":"a","days":70`),
    line("2052-01-01", "waive_access", `"set":"a"`),
  ]

  with_tool(() => {
    expect run(history, "2026-01-02") == CommandResult {
      stdout: """
        As of 2026-01-02

        Sets
        set  team  completed   access ends  by
        a    red   2025-01-02  2026-05-22   period

        Periods
        set  program  days  of which extended
        a             505   140

        Outstanding repeats: none

        Datasets
        observation  attempt  quality  delivered   release     readers
        x            1        good     2025-01-02  2026-05-22  only red

        Declined events
        date        event                    reason
        2025-06-01  a asks for 70 more days  that's more than the policy allows

        """,
    }
  })
}

test "a reopened set can be extended, but not a waived one or a survey" with scenarios {
  history = [
    line("2024-01-01", "link", `"set":"a","team":"red","observations":["m31"],"program":"small"`),
    line(
      "2024-01-01",
      "link",
      `"set":"b","team":"blue","observations":["m32","m33"],"program":"large"`,
    ),
    line("2024-01-01", "link", `"set":"c","team":"green","observations":["m34"]`),
    line(
      "2024-01-01",
      "link",
      `"set":"wide","team":"green","observations":["f1"],"program":"survey"`,
    ),
    line("2024-02-01", "delivery", `"observation":"m31"`),
    line("2024-02-01", "delivery", `"observation":"m32"`),
    line("2024-03-01", "waive_access", `"set":"c"`),
    line("2024-03-01", "extend_access", `"set":"c","days":10`),
    line("2024-03-01", "extend_access", `"set":"wide","days":10`),
    line("2024-06-01", "delivery", `"observation":"m33"`),
    line("2024-07-01", "extend_access", `"set":"b","days":120`),
    line("2024-09-01", "failure", `"observation":"m31","cause":"guide_star"`),
    line("2024-09-02", "request_repeat", `"set":"a","observation":"m31"`),
    line("2024-09-03", "extend_access", `"set":"a","days":60`),
    line("2024-12-01", "delivery", `"observation":"m31","attempt":2`),
  ]

  expected = `{"report":{"today":"2025-01-09","sets":[{"set":"a","team":"red",`
    + `"program":"small","period_days":240,"extended_days":60,"completed":"2024-12-01",`
    + `"access_ends":"2025-07-29","basis":"period"},{"set":"b","team":"blue",`
    + `"program":"large","period_days":660,"extended_days":120,`
    + `"completed":"2024-06-01","access_ends":"2026-01-31","basis":"outer_limit"},`
    + `{"set":"c","team":"green"},{"set":"wide","team":"green","program":"survey",`
    + `"period_days":0,"access_ends":"2024-01-01","basis":"no_period"}],"repeats":[],`
    + `"datasets":[{"observation":"m31","attempt":1,"has_failed":true,`
    + `"delivered":"2024-02-01","release":"2024-07-30","readers":"everyone"},`
    + `{"observation":"m31","attempt":2,"has_failed":false,"delivered":"2024-12-01",`
    + `"release":"2025-07-29","readers":{"teams":["red"]}},{"observation":"m32",`
    + `"attempt":1,"has_failed":false,"delivered":"2024-02-01","release":"2026-01-31",`
    + `"readers":{"teams":["blue"]}},{"observation":"m33","attempt":1,`
    + `"has_failed":false,"delivered":"2024-06-01","release":"2026-01-31",`
    + `"readers":{"teams":["blue"]}}]},"declined":[{"date":"2024-03-01",`
    + `"action":{"type":"extend_access","set":"c","days":10},"reason":"access_ended"},`
    + `{"date":"2024-03-01","action":{"type":"extend_access","set":"wide","days":10},`
    + `"reason":"access_ended"}]}`
  with_tool(() => {
    expect run(history, "2025-01-09", "--json", policy: program_policy)
      == CommandResult { stdout: expected + "\n" }
  })
}

test "a policy in the old form allows no extension, and gets no table of periods" with scenarios {
  history = [
    line("2025-01-01", "link", `"set":"a","team":"red","observations":["m31"]`),
    line("2025-02-01", "delivery", `"observation":"m31"`),
    line("2025-03-01", "extend_access", `"set":"a","days":1`),
  ]

  with_tool(() => {
    expect run(history, "2025-06-01", policy: plain_policy) == CommandResult {
      stdout: """
        As of 2025-06-01

        Sets
        set  team  completed   access ends  by
        a    red   2025-02-01  2026-02-01   period

        Outstanding repeats: none

        Datasets
        observation  attempt  quality  delivered   release     readers
        m31          1        good     2025-02-01  2026-02-01  only red

        Declined events
        date        event                  reason
        2025-03-01  a asks for 1 more day  that's more than the policy allows

        """,
    }
  })
}
