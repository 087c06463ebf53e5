// These tests run the real main on a simulated machine.
import server/scenarios { CommandResult, run_command }

const sample: [u8] = embed "../examples/tea.jsonl"

fn with_tool(scene: fn()) {
  scenarios.run(main, autostart: false, files: [("in", sample.utf8_lossy())], scene)
}

test "the export comes from a file or from standard input" with scenarios {
  with_tool(() => {
    expect run_command("in") == CommandResult { stdout: "discussions: 1\n" }
    expect run_command("-", input: sample) == CommandResult { stdout: "discussions: 1\n" }
  })
}

test "a bad export exits with 1, and one that can't be read with 2" with scenarios {
  with_tool(() => {
    expect run_command("-", input: "\n[]")
      == CommandResult { exit_code: 1, stderr: "shallow: line 2: must be an object\n" }
    expect run_command("x")
      == CommandResult { exit_code: 2, stderr: "shallow: \"x\": no such file or folder\n" }
  })
}
