// The command line, the policy and the history, and what's said of a mistake in them.
import time
import server/scenarios { CommandResult, run_command, write_file }
import ../main {
  complaint, delivery_line, demo_history, demo_report, line, link_line, run, with_tool,
}

test "the day comes from the clock unless it's given" with scenarios {
  with_tool(() => {
    expect run_command("policy -", input: "").stdout
      == "As of {time.date(Clock.now())}\n\nSets: none\n\nOutstanding repeats: none\n\n"
        + "Datasets: none\n\nDeclined events: none\n"
  })
}

test "a history may have a byte-order mark, CR LF and no last line ending" with scenarios {
  history = "\u{feff}" + demo_history.trim().replace("\n", "\r\n")
  with_tool(() => {
    write_file("history", history)
    expect run_command("policy history --today 2027-01-09") == CommandResult { stdout: demo_report }
  })
}

test "a wrong policy exits with 1, and a wrong command line with 2" with scenarios {
  with_tool(() => {
    wrong_policy = run_command("history history")
    expect wrong_policy.exit_code == 1 and wrong_policy.stderr.starts_with("embargo: policy: ")
    expect run_command("policy absent")
      == CommandResult { exit_code: 2, stderr: "embargo: \"absent\": no such file or folder\n" }
    expect run_command("policy history --today 2027-02-30").exit_code == 2
  })
}

test "a mistake in the history is reported by its line, and nothing is printed" with scenarios {
  with_tool(() => {
    expect run([link_line, "", " ", link_line], "2027-01-09")
      == complaint("line 4: set a already exists")
    expect run([link_line, delivery_line, link_line], "2027-01-09")
      == complaint("line 3: the history has already reached 2027-01-02")
    expect run([link_line, delivery_line.replace("}", `,"atempt":2}`)], "2027-01-09")
      == complaint("line 2: atempt isn't allowed here. Did you mean attempt?")
  })
}

test "each event that doesn't fit is explained" with scenarios {
  (kind, fields, message): (Str, Str, Str) = each(
    ("link", `"set":"b","team":"red","observations":["y","y"]`, "observation y is listed twice"),
    (
      "link",
      `"set":"b","team":"red","observations":["y"],"program":"smal"`,
      "the policy doesn't list the program smal",
    ),
    ("waive_access", `"set":"b"`, "there's no set b"),
    ("extend_access", `"set":"b","days":1`, "there's no set b"),
    ("delivery", `"observation":"y"`, "no set includes observation y"),
    ("delivery", `"observation":"x","attempt":2`, "observation x has no approved attempt 2"),
    ("failure", `"observation":"x","cause":"rain"`, "the policy doesn't list the cause rain"),
    ("request_repeat", `"set":"a","observation":"y"`, "set a doesn't include observation y"),
  )

  with_tool(() => {
    expect run([link_line, line("2027-01-02", kind, fields)], "2027-01-09")
      == complaint("line 2: {message}")
  })
}

test "an event too near the end of the calendar is explained" with scenarios {
  with_tool(() => {
    expect run([link_line.replace("2027", "9999")], "9999-12-31")
      == complaint("line 1: the policy's limits would run past the year 9999")
  })
}
