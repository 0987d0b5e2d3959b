// The report, as tables and as JSON.
import server/scenarios { CommandResult, run_command, start_command }
import ../main { delivery_line, demo_report, line, link_line, run, with_tool }

test "the demo prints its report" with scenarios {
  with_tool(() => {
    expect run_command("policy history --today 2027-01-09") == CommandResult { stdout: demo_report }
  })
}

test "data is printed as private on its last exclusive day, and as public on the next"
    with scenarios {
  history = [link_line, link_line.replace(`"a"`, `"b"`).replace("red", "everyone"), delivery_line]

  with_tool(() => {
    expect run(history, "2028-01-01").stdout
      .contains("2027-01-02  2028-01-02  only red, everyone\n")
    expect run(history, "2028-01-02").stdout.contains("2027-01-02  2028-01-02  everyone\n")
  })
}

test "each declined event is printed with its own reason" with scenarios {
  repeat = `"set":"a","observation":"x"`
  failure = `"observation":"x","cause":"guide_star"`
  history = [
    line("2026-01-01", "link", `"set":"a","team":"red","observations":["x","y"]`),
    line("2026-01-02", "request_repeat", repeat),
    line("2026-01-03", "delivery", `"observation":"x"`),
    line("2026-01-04", "delivery", `"observation":"x"`),
    line("2026-01-05", "failure", failure),
    line("2026-01-06", "failure", failure),
    line("2026-01-07", "request_repeat", repeat),
    line("2026-01-08", "request_repeat", repeat),
    line("2026-01-09", "waive_repeat", repeat),
    line("2026-01-10", "waive_repeat", repeat),
    line("2026-01-11", "waive_access", `"set":"a"`),
    line("2026-01-12", "waive_access", `"set":"a"`),
    line("2026-01-13", "failure", failure.replace(`"x"`, `"y"`)),
    line("2026-04-14", "request_repeat", repeat.replace(`"x"`, `"y"`)),
  ]

  with_tool(() => {
    expect run(history, "2027-01-09").stdout.cut_text("Declined events\n").1 == """
      date        event                          reason
      2026-01-02  a asks to repeat x             the observation hasn't failed
      2026-01-04  x attempt 1 is delivered       its data was already delivered
      2026-01-06  x attempt 1 fails              its failure was already reported
      2026-01-08  a asks to repeat x             a repeat is already open
      2026-01-10  a waives the repeat of x       the set already waived this
      2026-01-12  a waives its exclusive access  the set already waived this
      2026-04-14  a asks to repeat y             the time to ask for a repeat has run out

      """
  })
}

test "a name can't add a row to a table" with scenarios {
  with_tool(() => {
    expect run([link_line.replace("red", `red\nb`)], "2027-01-09").stdout
      .contains("a    red\u{fffd}b  unfinished  not started\n")
  })
}

test "the report can be JSON" with scenarios {
  expected = `{"report":{"today":"2027-01-09","sets":[{"set":"a","team":"red",`
    + `"completed":"2027-01-02","access_ends":"2028-01-02","basis":"period"}],"repeats":[],`
    + `"datasets":[{"observation":"x","attempt":1,"has_failed":false,"delivered":"2027-01-02",`
    + `"release":"2028-01-02","readers":{"teams":["red"]}}]},"declined":[{"date":"2027-01-02",`
    + `"action":{"type":"delivery","observation":"x","attempt":1},"reason":"already_delivered"}]}`
  with_tool(() => {
    expect run([link_line, delivery_line, delivery_line], "2027-01-09", "--json")
      == CommandResult { stdout: expected + "\n" }
  })
}

test "the JSON has each repeat's sets and last day, and says who may read" with scenarios {
  with_tool(() => {
    printed = run_command("policy history --today 2027-01-09 --json").stdout
    expect printed.contains(
      `"repeats":[{"observation":"m110","attempt":2,"cause":"guide_star","sets":["dwarfs"]},`
        + `{"observation":"vela","attempt":2,"cause":"safe_mode","request_by":"2027-02-18",`
        + `"sets":["pulsars"]}]`
    )
    expect printed.contains(`"release":"2026-07-10","readers":"everyone"`)
    expect printed.contains(`"release":"2027-07-01","readers":{"teams":["rubin","leavitt"]}`)
  })
}

test "a reader that goes away ends the tool with 141" with scenarios {
  with_tool(() => {
    process = start_command("policy history")
    process.close_output()
    expect process.wait_for_exit(1m) == 141
  })
}
