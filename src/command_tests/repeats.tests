// Which sets a repeat is owed to, and for how long.
import server/scenarios { CommandResult }
import ../main { line, run, with_tool }

test "an open repeat is owed to each set that hasn't waived it, even one that joins later"
    with scenarios {
  history = [
    line("2025-01-01", "link", `"set":"a","team":"red","observations":["x","flat"]`),
    line("2025-01-01", "link", `"set":"b","team":"blue","observations":["y","flat"]`),
    line("2025-02-01", "delivery", `"observation":"x"`),
    line("2025-02-01", "delivery", `"observation":"y"`),
    line("2025-03-01", "failure", `"observation":"flat","cause":"guide_star"`),
    line("2025-03-02", "request_repeat", `"set":"a","observation":"flat"`),
    line("2025-03-10", "waive_repeat", `"set":"a","observation":"flat"`),
    line("2025-04-01", "link", `"set":"c","team":"green","observations":["flat"]`),
  ]

  with_tool(() => {
    expect run(history, "2025-04-02") == CommandResult {
      stdout: """
        As of 2025-04-02

        Sets
        set  team   completed   access ends  by
        a    red    2025-03-10  2026-03-10   period
        b    blue   unfinished  2027-02-01   outer limit
        c    green  unfinished  not started

        Outstanding repeats
        observation  attempt  cause       status  owed to
        flat         2        guide_star  open    b, c

        Datasets
        observation  attempt  quality  delivered   release     readers
        x            1        good     2025-02-01  2026-03-10  only red
        y            1        good     2025-02-01  2027-02-01  only blue

        Declined events: none

        """,
    }
  })
}

test "a repeat is still owed after the outer limit, when new data is public at once"
    with scenarios {
  history = [
    line("2023-01-01", "link", `"set":"a","team":"red","observations":["x","y","z"]`),
    line("2023-02-01", "delivery", `"observation":"x"`),
    line("2023-03-01", "failure", `"observation":"y","cause":"safe_mode"`),
    line("2023-03-02", "request_repeat", `"set":"a","observation":"y"`),
    line("2025-03-01", "delivery", `"observation":"z"`),
  ]

  with_tool(() => {
    expect run(history, "2025-03-01") == CommandResult {
      stdout: """
        As of 2025-03-01

        Sets
        set  team  completed   access ends  by
        a    red   unfinished  2025-01-31   outer limit

        Outstanding repeats
        observation  attempt  cause      status  owed to
        y            2        safe_mode  open    a

        Datasets
        observation  attempt  quality  delivered   release     readers
        x            1        good     2023-02-01  2025-01-31  everyone
        z            1        good     2025-03-01  2025-03-01  everyone

        Declined events: none

        """,
    }
  })
}
