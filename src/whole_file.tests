import sim
import server/scenarios { CommandResult, run_command, write_file }

fn print_file() -> u8 {
  io.write_stdout(read("file")) catch e { return io.report(2, "{e}") }
  0
}

test "a save that begins during the read is noticed, even if it stalls" with scenarios {
  before = "a".repeat(30_000)
  unfinished = each("", before[..20_000], before[..20_000] + "b".repeat(10_000))

  // The first three open the file and look at it. A save that began before that isn't noticed.
  operation = each(4..=20)
  scenarios.run(print_file, autostart: false, () => {
    write_file("file", before)
    (result, saved) = sim.pause_at_file_operation(
      operation,
      1m,
      () => run_command(""),
      _ => write_file("file", unfinished),
    )

    if operation == 20 { expect saved is none }  // So no operation was left out.
    expect result == CommandResult { stdout: before }
      or (result.exit_code == 2 and result.stdout == "")
  })
}
