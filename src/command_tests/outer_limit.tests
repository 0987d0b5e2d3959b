// When a set's outer limit starts.
import server/scenarios { CommandResult }
import ../main { line, run, with_tool }

test "linking old public data doesn't cost a team its period" with scenarios {
  history = [
    line("2020-01-01", "link", `"set":"old","team":"red","observations":["m31"]`),
    line("2020-01-02", "delivery", `"observation":"m31"`),
    line("2024-06-01", "link", `"set":"new","team":"blue","observations":["m31","m32"]`),
    line("2026-07-01", "delivery", `"observation":"m32"`),
  ]

  with_tool(() => {
    expect run(history, "2026-07-01") == CommandResult {
      stdout: """
        As of 2026-07-01

        Sets
        set  team  completed   access ends  by
        old  red   2020-01-02  2021-01-01   period
        new  blue  2026-07-01  2027-07-01   period

        Outstanding repeats: none

        Datasets
        observation  attempt  quality  delivered   release     readers
        m31          1        good     2020-01-02  2021-01-01  everyone
        m32          1        good     2026-07-01  2027-07-01  only blue

        Declined events: none

        """,
    }
  })
}

test "a link starts the outer limit on the eve of a release, but not on its day" with scenarios {
  history = [
    line("2025-01-01", "link", `"set":"old","team":"red","observations":["m31","crab"]`),
    line("2025-01-02", "delivery", `"observation":"m31"`),
    line("2025-01-02", "delivery", `"observation":"crab"`),
    line("2026-01-01", "link", `"set":"eve","team":"blue","observations":["m31","m32"]`),
    line("2026-01-02", "link", `"set":"day","team":"green","observations":["crab","vela"]`),
    line("2026-01-02", "link", `"set":"reuse","team":"gold","observations":["crab"]`),
  ]

  with_tool(() => {
    expect run(history, "2026-02-01") == CommandResult {
      stdout: """
        As of 2026-02-01

        Sets
        set    team   completed   access ends  by
        old    red    2025-01-02  2026-01-02   period
        eve    blue   unfinished  2028-01-01   outer limit
        day    green  unfinished  not started
        reuse  gold   2026-01-02  not started

        Outstanding repeats: none

        Datasets
        observation  attempt  quality  delivered   release     readers
        m31          1        good     2025-01-02  2027-01-02  only red, blue
        crab         1        good     2025-01-02  2026-01-02  everyone

        Declined events: none

        """,
    }

    expect run(history, "2026-02-01", "--json").stdout.contains(
      `{"set":"day","team":"green"},{"set":"reuse","team":"gold","completed":"2026-01-02"}]`
    )
  })
}
