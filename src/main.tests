// These tests run the real main on a simulated machine.
import server/scenarios { CommandResult, run_command }

fn with_tool(scene: fn()) {
  scenarios.run(main, autostart: false, files: [("gaps", "100\n2000\n")], scene)
}

fn refusal(message: Str) -> CommandResult {
  CommandResult { exit_code: 2, stderr: "sleepfit: {message}\n" }
}

test "a file and standard input give the same report" with scenarios {
  with_tool(() => {
    from_file = run_command("gaps")
    expect from_file.exit_code == 0 and from_file.stderr == ""
    expect run_command("", input: "100\r\n\r\n2000") == from_file
    expect run_command("-", input: "2000\n100\n") == from_file
  })
}

test "bad lines are reported by number, and the rest are used" with scenarios {
  with_tool(() => {
    run = run_command("", input: "gap_us\n100\n\n-5\n2000\n")
    expect run.exit_code == 1
    expect run.stdout.starts_with("Read 2 gaps into 2 buckets, and skipped 2 lines.\n")
    expect run.stderr == """
      sleepfit: skipped line 1: expected a whole number of microseconds
      sleepfit: skipped line 4: the gap is negative

      """
  })
}

test "there's no report without gaps" with scenarios {
  with_tool(() => {
    expect run_command("", input: "\n") == refusal("there are no gaps to fit")
    expect run_command("missing") == refusal("\"missing\": no such file or folder")
  })
}

// Gaps that average 10 microseconds are likeliest at a rate of ln 1.1 per microsecond.
test "the fitted components are printed" with scenarios {
  with_tool(() => {
    expect run_command("", input: "0\n4\n10\n26\n").stdout.starts_with("""
      Read 4 gaps into 4 buckets.

      Fitted components
        weight  mean gap  rate (1/s)
         1.000   10.49us       953
      """)
  })
}
