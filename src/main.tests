// These tests run the real main on a simulated machine.
import server/scenarios { CommandResult, run_command }

const van = """
  battery B
  load H1 "Horn" horn
  relay K1 "Horn relay"
  """

fn with_tool(scene: fn()) {
  scenarios.run(main, autostart: false, files: [("van", van)], scene)
}

fn failed(exit_code: Int, message: Str) -> CommandResult {
  CommandResult { exit_code, stderr: "circuit-sheet: {message}\n" }
}

test "it lists the loads and relays" with scenarios {
  with_tool(() => {
    expect run_command("van") == CommandResult { stdout: "H1 Horn\nK1 Horn relay\n" }
    expect run_command("-", input: van) == run_command("van")
  })
}

test "a list that can't be read is reported" with scenarios {
  with_tool(() => {
    expect run_command("bus") == failed(2, "\"bus\": no such file or folder")
    expect run_command("-", input: "") == failed(1, "-: the list has no battery")
    expect run_command("-", input: [0xff]) == failed(1, "-: the list isn't UTF-8 text")
    expect run_command("-", input: "battery B\nfuse") == failed(1, "-:2: a fuse needs an id")
  })
}
