// These tests run the real main on a simulated machine.
import server/scenarios { CommandResult, run_command }

const sabbath = """
  1 The sabbath was made
    tags: sabbath
  2 for man,
    tags: man
  3 and not man
    tags: man
  4 for the sabbath.
    tags: sabbath
  """

fn with_tool(scene: fn()) {
  scenarios.run(main, autostart: false, files: [("in", sabbath)], scene)
}

test "reads a file or standard input" with scenarios {
  with_tool(() => {
    expect run_command("in") == CommandResult { stdout: "4 lines\n" }
    expect run_command("", input: sabbath) == run_command("in")
    expect run_command("-", input: sabbath) == run_command("in")
  })
}

test "a mistake in the passage exits with 1, and a missing file with 2" with scenarios {
  with_tool(() => {
    expect run_command("", input: "1 a\n\n1 b") == CommandResult {
      exit_code: 1,
      stderr: "chiasm: row 3: an earlier line has the same number\n",
    }

    expect run_command("", input: "")
      == CommandResult { exit_code: 1, stderr: "chiasm: the passage has no numbered lines\n" }
    expect run_command("x")
      == CommandResult { exit_code: 2, stderr: "chiasm: \"x\": no such file or folder\n" }
  })
}
