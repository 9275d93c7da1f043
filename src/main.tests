// These tests run the real main on a simulated machine.
import server/scenarios { CommandResult, run_command, write_file }

fn with_tool(scene: fn()) { scenarios.run(main, autostart: false, scene) }

test "reads a file or standard input, and prints the entries in match order" with scenarios {
  input = "home: A\naway: B\n46 Restart.\n45+3 Late chance.\n# a comment\n\n45+3 Saved.\n"
  printed = CommandResult {
    stdout: "A v B\n\n  45+3'  0-0  Late chance.\n  45+3'  0-0  Saved.\n    46'  0-0  Restart.\n"
      + "\nSummary: A 0-0 B (half-time 0-0)\n",
  }

  with_tool(() => {
    write_file("match.txt", input)
    expect run_command("match.txt") == printed
    expect run_command("", input: input) == printed
    expect run_command("-", input: input) == printed
  })
}

test "lists every mistake, and prints no account" with scenarios {
  with_tool(() => {
    expect run_command("", input: "home: A\naway: B\n1 Fine.\nsoon\u{1b} Goal.\n3\n")
      == CommandResult {
        exit_code: 1,
        stderr: """
          commentary: line 4: expected a time such as 12', 45+2', HT or FT, but found "soon�"
          commentary: line 5: the entry has a time but no commentary

          """,
      }
  })
}

test "a missing file or a wrong option exits with 2" with scenarios {
  with_tool(() => {
    expect run_command("x")
      == CommandResult { exit_code: 2, stderr: "commentary: \"x\": no such file or folder\n" }
    expect run_command("--loud").exit_code == 2
    expect run_command("--help").stdout.contains("usage")
  })
}
