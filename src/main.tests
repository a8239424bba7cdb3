// These tests run the real main on a simulated machine.
import server/scenarios { CommandResult, run_command }

fn tether(program: Str, arguments: Str = "a.tet") -> CommandResult {
  var ended = CommandResult {}
  scenarios.run(main, autostart: false, files: [("a.tet", program)], () => {
    ended = run_command(arguments)
  })

  ended
}

test "a correct program prints only its own output" with scenarios {
  expect tether(`fn main() { print(6 * 7); }`) == CommandResult { stdout: "42\n" }
}

test "a mistake in the text is shown, and nothing runs" with scenarios {
  stderr = `
    a.tet:1: error: there's no function named 'pritn'
      1 │ fn main() { print(1); pritn(2); }
        │                       ^^^^^

    `.replace("'pritn'", "`pritn`")
  expect tether(`fn main() { print(1); pritn(2); }`) == CommandResult { exit_code: 2, stderr }
}

test "a missing file is reported" with scenarios {
  expect tether("", "b.tet")
    == CommandResult { exit_code: 2, stderr: "tether: \"b.tet\": no such file or folder\n" }
}
