// These tests run the real main on a simulated machine.
import server/scenarios { CommandResult, run_command }

fn tether(program: Str, arguments: Str = "a.tet") -> CommandResult {
  var ended = CommandResult {}
  scenarios.run(main, autostart: false, files: [("a.tet", program)], () => {
    ended = run_command(arguments)
  })

  ended
}

test "a correct program prints only its own output" with scenarios {
  expect tether(`fn main() { print(6 * 7); }`) == CommandResult { stdout: "42\n" }
}

test "a mistake in the text is shown, and nothing runs" with scenarios {
  stderr = `
    a.tet:1: error: there's no function named 'pritn'
      1 │ fn main() { print(1); pritn(2); }
        │                       ^^^^^

    `.replace("'pritn'", "`pritn`")
  expect tether(`fn main() { print(1); pritn(2); }`) == CommandResult { exit_code: 2, stderr }
}

test "C's `--` is refused, with what to write instead" with scenarios {
  program = `
    fn main() {
      var a: [3]int = {10, 20, 30};
      var top = 2;
      print("start");
      print(a[--top]);
    }
    `
  stderr = """
    a.tet:5: error: the language has no `--`, so write `-= 1` as a statement
      5 │   print(a[--top]);
        │           ^^

    """
  expect tether(program) == CommandResult { exit_code: 2, stderr }
}

test "signs that don't touch are worked out as usual" with scenarios {
  program = `fn main() { var x = 3; x-=-1; print(- -x, " ", 5 - -2, " ", -(-x), " --x++"); } // x++`
  expect tether(program) == CommandResult { stdout: "4 7 4 --x++\n" }
}

test "what C would read as octal is refused" with scenarios {
  argument = each("0644", `"a\012b"`)
  ended = tether("fn main() \{ print(1); print({argument}); }")
  expect ended.exit_code == 2 and ended.stdout == ""
  expect ended.stderr.starts_with("a.tet:1: error: the language has no octal")
}

test "a missing file is reported" with scenarios {
  expect tether("", "b.tet")
    == CommandResult { exit_code: 2, stderr: "tether: \"b.tet\": no such file or folder\n" }
}

test "unfreed blocks are listed at a normal exit, even those that can still be reached"
    with scenarios {
  program = `
    var kept = alloc(i32);
    fn main() {
      free(alloc(int));
      var list = alloc(*byte);
      *list = alloc(byte, 0);
      print("done");
      exit();
    }
    `
  ended = tether(program)
  expect ended.exit_code == 3 and ended.stdout == "done\n"
  expect ended.stderr == """
    a.tet: memory leak: the program ended with 3 unfreed blocks, of 12 bytes in all

    still reachable: 3 blocks, 12 bytes

    block #1: i32, 4 bytes at 0x110020
      reachable from global `kept`
               ┌─────────────────────────┐
      0x110020 │ ?? ?? ?? ??             │ uninitialized
               └─────────────────────────┘
      line 1  created  var kept = alloc(i32);

    block #3: *byte, 8 bytes at 0x110030
      reachable from variable `list`
               ┌─────────────────────────┐
      0x110030 │ 40 00 11 00 00 00 00 00 │ → block #4
               └─────────────────────────┘
      line 4  created          var list = alloc(*byte);
      line 5  wrote bytes 0-7  *list = alloc(byte, 0);

    block #4: [0]byte, 0 bytes at 0x110040
      reachable from variable `list`
       ┌─────────────────────────┐
       └─────────────────────────┘
      line 5  created  *list = alloc(byte, 0);

    """
}

test "of many leaks, the first are drawn, and each is listed once" with scenarios {
  ended = tether("fn main() \{ for var i = 0; i < 12; i += 1 \{\n*alloc(int) = i; } }")
  for number in 1..=12 { expect ended.stderr.count("block #{number}:") == 1 }
  expect ended.stderr.count("┌") == 10
  expect ended.stderr.ends_with(
    "\nblock #12: int, 8 bytes at 0x1100b0, created at line 2, touched at line 2; "
      + "lost when its pointer was a value that wasn't kept\n"
  )
}

test "a stopped run keeps its output, and lists no leaks" with scenarios {
  ended =
    tether(`fn main() { var p = alloc(int); var q = alloc(int); print(1); p[1] = 0; print(2); }`)
  expect ended.exit_code == 1 and ended.stdout == "1\n"
  expect ended.stderr.starts_with("a.tet:1: out of bounds\n") and not ended.stderr.contains("#2")
}

test "the stack and the heap can be given other sizes" with scenarios {
  program = `fn main() { var a: [1000]byte; free(alloc(byte, 2048)); }`
  expect tether(program, "--stack 1K --heap 2K a.tet") == CommandResult {}
  expect tether(program, "--stack 1015 a.tet").stderr.starts_with("a.tet:1: stack overflow")
  expect tether(program, "--heap 2047 a.tet").stderr.starts_with("a.tet:1: out of memory")

  refused = tether(program, "--heap 4G a.tet")
  expect refused.exit_code == 2 and refused.stderr.contains("must be a size under 4G")
}

test "a small stack overflows at the variable that doesn't fit" with scenarios {
  program = `
    fn down(n: int) {
      var room: [29]int;
      print(n);
      down(n + 1);
    }
    fn main() { down(1); }
    `
  ended = tether(program, "--stack 1K a.tet")
  expect ended.exit_code == 1 and ended.stdout == "1\n2\n3\n"
  expect ended.stderr.starts_with("a.tet:2: stack overflow\n")
}
