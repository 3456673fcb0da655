// These tests run the real main on a simulated machine.
import server/scenarios { CommandResult, run_command, write_file }

fn with_tool(scene: fn()) {
  scenarios.run(main, autostart: false, files: [("dockets", "nysd | 1:24-cv-1\n")], scene)
}

fn refusal(message: Str) -> CommandResult {
  CommandResult { exit_code: 2, stderr: "lineage: {message}\n" }
}

test "a docket list that can't be used is refused" with scenarios {
  with_tool(() => {
    expect run_command("dockets") == CommandResult { stdout: "1 docket\n" }
    expect run_command("x") == refusal("x: no such file or folder")
    write_file("bad", "nysd | 1:24-cv-1\nnysd\n")
    expect run_command("bad") == refusal("bad: line 2: expected COURT | DOCKET NUMBER | TITLE")
  })
}
