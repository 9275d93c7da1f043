// These tests run the real main on a simulated machine.
import server/scenarios { CommandResult, run_command, write_file }

fn with_tool(scene: fn()) { scenarios.run(main, autostart: false, scene) }

test "reads a file or standard input, and prints the entries in match order" with scenarios {
  input = "home: A\naway: B\n46 Restart.\n45+3 Late chance.\n# a comment\n\n45+3 Saved.\n"
  printed = CommandResult {
    stdout: "A v B\n\n  45+3'  0-0  Late chance.\n  45+3'  0-0  Saved.\n    46'  0-0  Restart.\n"
      + "\nSummary: A 0-0 B (half-time 0-0)\n",
  }

  with_tool(() => {
    write_file("match.txt", input)
    expect run_command("match.txt") == printed
    expect run_command("", input: input) == printed
    expect run_command("-", input: input) == printed
  })
}

test "reads a file with CR LF, a late entry and two changes to one goal" with scenarios {
  file = """
    home: Town
    starting: 4 Tom Ashby, 7 Ben Okafor
    bench: 12 Jin Park, 14 Leo Brandt
    away: Rovers
    starting: 5 Ed Novak, 9 Rui Silva

    # The first half's last goal reached the desk late.
    10 \{goal: Okafor} scores.
    HT It's \{score}.
    47 \{goal: Silva} scores: \{score}.
    45+10' \{own goal: Novak} slices it in: \{score}.
    80 The opener was by \{change 10 to goal: Ashby}.
    50 The opener was by \{change 10 to own goal: Okafor}.

    """
  account = """
    Town v Rovers

        10'  0-1  Ben Okafor scores.
                  * Changed at 80' from Ben Okafor's goal to Tom Ashby's goal.
                  * Changed at 50' from Tom Ashby's goal to Ben Okafor's own goal.
     45+10'  1-1  Ed Novak slices it in: 1-1.
         HT  1-1  It's 1-1.
        47'  1-2  Rui Silva scores: 1-2.
        50'  1-2  The opener was by Ben Okafor.
        80'  1-2  The opener was by Tom Ashby.

    Summary: Town 1-2 Rovers (half-time 1-1)

    Goals
        10'  Rovers  Ben Okafor (own goal)
     45+10'  Town    Ed Novak (own goal)
        47'  Rovers  Rui Silva

    """
  with_tool(() => {
    write_file("match.txt", file.replace("\n", "\r\n"))
    expect run_command("match.txt") == CommandResult { stdout: account }
  })
}

test "lists every mistake, and prints no account" with scenarios {
  with_tool(() => {
    expect run_command("", input: "home: A\naway: B\n1 Fine.\nsoon\u{1b} Goal.\n3\n")
      == CommandResult {
        exit_code: 1,
        stderr: """
          commentary: line 4: expected a time such as 12', 45+2', HT or FT, but found "soon�"
          commentary: line 5: the entry has a time but no commentary

          """,
      }
  })
}

test "a missing file or a wrong option exits with 2" with scenarios {
  with_tool(() => {
    expect run_command("x")
      == CommandResult { exit_code: 2, stderr: "commentary: \"x\": no such file or folder\n" }
    expect run_command("--loud").exit_code == 2
    expect run_command("--help").stdout.contains("usage")
  })
}
