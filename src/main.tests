// These tests run the real main on a simulated machine.
import server/scenarios { CommandResult, run_command }

test "a file's imports are listed" with scenarios {
  scenarios.run(main, autostart: false, files: [("a.py", "import b")], () => {
    expect run_command("a.py") == CommandResult { stdout: "1: b\n" }
  })
}
