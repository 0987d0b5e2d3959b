// Correcting the cause of a failure.
import server/scenarios { CommandResult }
import ../main { complaint, demo_policy, line, plain_policy, run, with_tool }

test "a correction that earns a repeat starts the time to ask" with scenarios {
  history = [
    line("2025-01-01", "link", `"set":"a","team":"rubin","observations":["m31","m32"]`),
    line("2025-02-01", "delivery", `"observation":"m32"`),
    line("2025-03-01", "failure", `"observation":"m31","cause":"wrong_target"`),
    line("2025-03-10", "request_repeat", `"set":"a","observation":"m31"`),
    line("2025-07-01", "correct_cause", `"observation":"m31","cause":"guide_star"`),
  ]

  with_tool(() => {
    expect run(history, "2025-07-02", policy: plain_policy) == CommandResult {
      stdout: """
        As of 2025-07-02

        Sets
        set  team   completed   access ends  by
        a    rubin  unfinished  2026-09-30   period

        Outstanding repeats
        observation  attempt  cause       status                 owed to
        m31          2        guide_star  request by 2025-09-29  a

        Datasets
        observation  attempt  quality  delivered   release     readers
        m32          1        good     2025-02-01  2026-09-30  only rubin

        Declined events
        date        event                 reason
        2025-03-10  a asks to repeat m31  the cause doesn't earn a repeat

        """,
    }
  })
}

test "a repeat that a correction earned can be asked for on the last day" with scenarios {
  history = [
    line("2025-01-01", "link", `"set":"a","team":"rubin","observations":["m31","m32"]`),
    line("2025-02-01", "delivery", `"observation":"m32"`),
    line("2025-03-01", "failure", `"observation":"m31","cause":"wrong_target"`),
    line("2025-03-10", "request_repeat", `"set":"a","observation":"m31"`),
    line("2025-07-01", "correct_cause", `"observation":"m31","cause":"guide_star"`),
    line("2025-09-29", "request_repeat", `"set":"a","observation":"m31"`),
    line("2025-11-01", "delivery", `"observation":"m31","attempt":2`),
  ]

  expected = `{"report":{"today":"2026-03-01","sets":[{"set":"a","team":"rubin",`
    + `"completed":"2025-11-01","access_ends":"2026-11-01","basis":"period"}],"repeats":[],`
    + `"datasets":[{"observation":"m31","attempt":2,"has_failed":false,`
    + `"delivered":"2025-11-01","release":"2026-11-01","readers":{"teams":["rubin"]}},`
    + `{"observation":"m32","attempt":1,"has_failed":false,"delivered":"2025-02-01",`
    + `"release":"2026-11-01","readers":{"teams":["rubin"]}}]},`
    + `"declined":[{"date":"2025-03-10","action":{"type":"request_repeat","set":"a",`
    + `"observation":"m31"},"reason":"cause_not_eligible"}]}`
  with_tool(() => {
    expect run(history, "2026-03-01", "--json", policy: plain_policy)
      == CommandResult { stdout: expected + "\n" }
  })
}

test "a correction that earns nothing ends the wait on its own day" with scenarios {
  history = [
    line("2025-01-01", "link", `"set":"a","team":"rubin","observations":["m31","m32"]`),
    line("2025-02-01", "delivery", `"observation":"m32"`),
    line("2025-02-10", "delivery", `"observation":"m31"`),
    line("2025-03-01", "failure", `"observation":"m31","cause":"guide_star"`),
    line("2025-04-01", "correct_cause", `"observation":"m31","cause":"wrong_target"`),
    line("2025-04-01", "request_repeat", `"set":"a","observation":"m31"`),
  ]

  with_tool(() => {
    expect run(history, "2025-05-01", policy: plain_policy) == CommandResult {
      stdout: """
        As of 2025-05-01

        Sets
        set  team   completed   access ends  by
        a    rubin  2025-04-01  2026-04-01   period

        Outstanding repeats: none

        Datasets
        observation  attempt  quality  delivered   release     readers
        m31          1        failed   2025-02-10  2026-04-01  only rubin
        m32          1        good     2025-02-01  2026-04-01  only rubin

        Declined events
        date        event                 reason
        2025-04-01  a asks to repeat m31  the cause doesn't earn a repeat

        """,
    }
  })
}

test "a set that had stopped waiting keeps its dates after a correction" with scenarios {
  history = [
    line("2025-01-01", "link", `"set":"a","team":"rubin","observations":["m31","m32"]`),
    line("2025-01-01", "link", `"set":"b","team":"bell","observations":["m31"]`),
    line("2025-02-10", "delivery", `"observation":"m31"`),
    line("2025-02-11", "delivery", `"observation":"m32"`),
    line("2025-03-01", "failure", `"observation":"m31","cause":"guide_star"`),
    line("2025-03-15", "waive_repeat", `"set":"b","observation":"m31"`),
    line("2025-08-01", "correct_cause", `"observation":"m31","cause":"wrong_target"`),
  ]

  with_tool(() => {
    expect run(history, "2025-09-01", policy: plain_policy) == CommandResult {
      stdout: """
        As of 2025-09-01

        Sets
        set  team   completed   access ends  by
        a    rubin  2025-05-31  2026-05-31   period
        b    bell   2025-03-15  2026-03-15   period

        Outstanding repeats: none

        Datasets
        observation  attempt  quality  delivered   release     readers
        m31          1        failed   2025-02-10  2026-05-31  only rubin, bell
        m32          1        good     2025-02-11  2026-05-31  only rubin

        Declined events: none

        """,
    }
  })
}

test "a correction between qualifying causes changes only the name" with scenarios {
  history = [
    line("2025-01-01", "link", `"set":"a","team":"rubin","observations":["m31","m32"]`),
    line("2025-03-01", "failure", `"observation":"m31","cause":"guide_star"`),
    line("2025-03-01", "failure", `"observation":"m32","cause":"safe_mode"`),
    line("2025-03-05", "request_repeat", `"set":"a","observation":"m32"`),
    line("2025-05-01", "correct_cause", `"observation":"m31","cause":"safe_mode"`),
    line("2025-05-01", "correct_cause", `"observation":"m32","cause":"guide_star"`),
  ]

  with_tool(() => {
    expect run(history, "2025-05-02", policy: plain_policy) == CommandResult {
      stdout: """
        As of 2025-05-02

        Sets
        set  team   completed   access ends  by
        a    rubin  unfinished  not started

        Outstanding repeats
        observation  attempt  cause       status                 owed to
        m31          2        safe_mode   request by 2025-05-30  a
        m32          2        guide_star  open                   a

        Datasets: none

        Declined events: none

        """,
    }
  })
}

test "a repeat's cause can be corrected more than once" with scenarios {
  history = [
    line("2025-01-01", "link", `"set":"a","team":"rubin","observations":["m31"]`),
    line("2025-02-01", "failure", `"observation":"m31","cause":"guide_star"`),
    line("2025-02-02", "request_repeat", `"set":"a","observation":"m31"`),
    line("2025-04-01", "delivery", `"observation":"m31","attempt":2`),
    line("2025-04-10", "failure", `"observation":"m31","attempt":2,"cause":"safe_mode"`),
    line("2025-04-20", "correct_cause", `"observation":"m31","attempt":2,"cause":"wrong_target"`),
    line("2025-08-01", "correct_cause", `"observation":"m31","attempt":2,"cause":"guide_star"`),
    line("2025-08-05", "correct_cause", `"observation":"m31","cause":"guide_star"`),
  ]

  expected = `{"report":{"today":"2025-08-10","sets":[{"set":"a","team":"rubin",`
    + `"access_ends":"2026-10-31","basis":"period"}],"repeats":[{"observation":"m31",`
    + `"attempt":3,"cause":"guide_star","request_by":"2025-10-30","sets":["a"]}],`
    + `"datasets":[{"observation":"m31","attempt":2,"has_failed":true,`
    + `"delivered":"2025-04-01","release":"2026-10-31","readers":{"teams":["rubin"]}}]},`
    + `"declined":[{"date":"2025-08-05","action":{"type":"correct_cause",`
    + `"observation":"m31","attempt":1,"cause":"guide_star"},"reason":"same_cause"}]}`
  with_tool(() => {
    expect run(history, "2025-08-10", "--json", policy: plain_policy)
      == CommandResult { stdout: expected + "\n" }
  })
}

test "a correction earns no second repeat once the first has been delivered" with scenarios {
  history = [
    line("2025-01-01", "link", `"set":"a","team":"red","observations":["x"]`),
    line("2025-02-01", "failure", `"observation":"x","cause":"guide_star"`),
    line("2025-02-02", "request_repeat", `"set":"a","observation":"x"`),
    line("2025-04-01", "delivery", `"observation":"x","attempt":2`),
    line("2025-05-01", "correct_cause", `"observation":"x","cause":"wrong_target"`),
    line("2025-06-01", "correct_cause", `"observation":"x","cause":"safe_mode"`),
    line("2025-06-02", "request_repeat", `"set":"a","observation":"x"`),
  ]

  with_tool(() => {
    expect run(history, "2025-06-03") == CommandResult {
      stdout: """
        As of 2025-06-03

        Sets
        set  team  completed   access ends  by
        a    red   2025-04-01  2026-04-01   period

        Outstanding repeats: none

        Datasets
        observation  attempt  quality  delivered   release     readers
        x            2        good     2025-04-01  2026-04-01  only red

        Declined events
        date        event               reason
        2025-06-02  a asks to repeat x  the observation hasn't failed

        """,
    }
  })
}

test "after a release, a correction that earns a repeat keeps only the repeat private"
    with scenarios {
  history = [
    line("2024-01-01", "link", `"set":"a","team":"red","observations":["x","y"],"program":"small"`),
    line("2024-02-01", "delivery", `"observation":"x"`),
    line("2024-03-01", "failure", `"observation":"y","cause":"wrong_target"`),
    line("2024-10-01", "correct_cause", `"observation":"y","cause":"guide_star"`),
    line("2024-10-02", "request_repeat", `"set":"a","observation":"y"`),
    line("2025-01-15", "delivery", `"observation":"y","attempt":2`),
  ]

  with_tool(() => {
    expect run(history, "2025-02-01") == CommandResult {
      stdout: """
        As of 2025-02-01

        Sets
        set  team  completed   access ends  by
        a    red   2025-01-15  2025-07-14   period

        Periods
        set  program  days  of which extended
        a    small    180   0

        Outstanding repeats: none

        Datasets
        observation  attempt  quality  delivered   release     readers
        x            1        good     2024-02-01  2024-08-28  everyone
        y            2        good     2025-01-15  2025-07-14  only red

        Declined events: none

        """,
    }
  })
}

test "a correction gives a new time to ask, except to a set that has waived the repeat"
    with scenarios {
  history = [
    line("2025-01-01", "link", `"set":"a","team":"red","observations":["x"]`),
    line("2025-01-01", "link", `"set":"b","team":"blue","observations":["x"]`),
    line("2025-02-01", "delivery", `"observation":"x"`),
    line("2025-02-10", "failure", `"observation":"x","cause":"guide_star"`),
    line("2025-02-15", "waive_repeat", `"set":"a","observation":"x"`),
    line("2025-06-01", "correct_cause", `"observation":"x","cause":"wrong_target"`),
    line("2025-07-01", "correct_cause", `"observation":"x","cause":"safe_mode"`),
    line("2025-07-02", "request_repeat", `"set":"a","observation":"x"`),
  ]

  expected = `{"report":{"today":"2025-07-03","sets":[{"set":"a","team":"red",`
    + `"completed":"2025-02-15","access_ends":"2026-02-15","basis":"period"},{"set":"b",`
    + `"team":"blue","access_ends":"2026-09-30","basis":"period"}],`
    + `"repeats":[{"observation":"x","attempt":2,"cause":"safe_mode",`
    + `"request_by":"2025-09-29","sets":["b"]}],"datasets":[{"observation":"x","attempt":1,`
    + `"has_failed":true,"delivered":"2025-02-01","release":"2026-09-30",`
    + `"readers":{"teams":["red","blue"]}}]},"declined":[{"date":"2025-07-02",`
    + `"action":{"type":"request_repeat","set":"a","observation":"x"},`
    + `"reason":"already_waived"}]}`
  with_tool(() => {
    expect run(history, "2025-07-03", "--json") == CommandResult { stdout: expected + "\n" }
  })
}

test "under the earliest rule, a correction can bring another set's data forward" with scenarios {
  history = [
    line("2025-01-01", "link", `"set":"a","team":"red","observations":["x"]`),
    line(
      "2025-01-01",
      "link",
      `"set":"b","team":"blue","observations":["x","y"],"program":"small"`,
    ),
    line("2025-02-01", "delivery", `"observation":"x"`),
    line("2025-03-01", "failure", `"observation":"y","cause":"guide_star"`),
    line("2025-03-02", "correct_cause", `"observation":"y","cause":"wrong_target"`),
  ]

  policy = demo_policy.replace("latest", "earliest")
  with_tool(() => {
    expect run(history, "2025-08-29", policy: policy) == CommandResult {
      stdout: """
        As of 2025-08-29

        Sets
        set  team  completed   access ends  by
        a    red   2025-02-01  2026-02-01   period
        b    blue  2025-03-02  2025-08-29   period

        Periods
        set  program  days  of which extended
        b    small    180   0

        Outstanding repeats: none

        Datasets
        observation  attempt  quality  delivered   release     readers
        x            1        good     2025-02-01  2025-08-29  everyone

        Declined events: none

        """,
    }
  })
}

test "a correction needs a failure and a new cause, and a second failure is still declined"
    with scenarios {
  history = [
    line("2025-01-01", "link", `"set":"a","team":"rubin","observations":["m31","m32"]`),
    line("2025-02-01", "delivery", `"observation":"m32"`),
    line("2025-03-01", "failure", `"observation":"m31","cause":"wrong_target"`),
    line("2025-03-02", "correct_cause", `"observation":"m32","cause":"guide_star"`),
    line("2025-03-03", "correct_cause", `"observation":"m31","cause":"wrong_target"`),
    line("2025-03-04", "failure", `"observation":"m31","cause":"guide_star"`),
  ]

  with_tool(() => {
    expect run(history, "2025-04-01", policy: plain_policy) == CommandResult {
      stdout: """
        As of 2025-04-01

        Sets
        set  team   completed   access ends  by
        a    rubin  2025-03-01  2026-03-01   period

        Outstanding repeats: none

        Datasets
        observation  attempt  quality  delivered   release     readers
        m32          1        good     2025-02-01  2026-03-01  only rubin

        Declined events
        date        event                                       reason
        2025-03-02  m32 attempt 1 is corrected to guide_star    that attempt hasn't failed
        2025-03-03  m31 attempt 1 is corrected to wrong_target  that's already its cause
        2025-03-04  m31 attempt 1 fails                         its failure was already reported

        """,
    }
  })
}

test "a correction that would leave an open repeat unearned is declined" with scenarios {
  history = [
    line("2025-01-01", "link", `"set":"a","team":"rubin","observations":["m31"]`),
    line("2025-02-01", "failure", `"observation":"m31","cause":"guide_star"`),
    line("2025-02-02", "request_repeat", `"set":"a","observation":"m31"`),
    line("2025-03-01", "correct_cause", `"observation":"m31","cause":"wrong_target"`),
  ]

  with_tool(() => {
    expect run(history, "2025-03-02", policy: plain_policy) == CommandResult {
      stdout: """
        As of 2025-03-02

        Sets
        set  team   completed   access ends  by
        a    rubin  unfinished  not started

        Outstanding repeats
        observation  attempt  cause       status  owed to
        m31          2        guide_star  open    a

        Datasets: none

        Declined events
        date        event                                       reason
        2025-03-01  m31 attempt 1 is corrected to wrong_target  a repeat is already open

        """,
    }
  })
}

test "a repeat that every set has waived still blocks a correction that earns nothing"
    with scenarios {
  repeat = `"set":"a","observation":"x"`
  history = [
    line("2025-01-01", "link", `"set":"a","team":"red","observations":["x"]`),
    line("2025-02-01", "failure", `"observation":"x","cause":"guide_star"`),
    line("2025-02-02", "request_repeat", repeat),
    line("2025-02-03", "waive_repeat", repeat),
    line("2025-03-01", "correct_cause", `"observation":"x","cause":"wrong_target"`),
  ]

  with_tool(() => {
    expect run(history, "2025-03-02") == CommandResult {
      stdout: """
        As of 2025-03-02

        Sets
        set  team  completed   access ends  by
        a    red   2025-02-03  not started

        Outstanding repeats: none

        Datasets: none

        Declined events
        date        event                                     reason
        2025-03-01  x attempt 1 is corrected to wrong_target  a repeat is already open

        """,
    }
  })
}

test "a correction to a misspelled cause stops the replay" with scenarios {
  history = [
    line("2025-01-01", "link", `"set":"a","team":"rubin","observations":["m31","m32"]`),
    line("2025-03-01", "failure", `"observation":"m31","cause":"wrong_target"`),
    line("2025-04-01", "correct_cause", `"observation":"m31","cause":"guidestar"`),
  ]

  with_tool(() => {
    expect run(history, "2025-05-01", policy: plain_policy)
      == complaint("line 3: the policy doesn't list the cause guidestar")
  })
}
