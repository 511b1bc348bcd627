// These tests run the real main on a simulated machine.
import server/scenarios { CommandResult, run_command }

test "a folder's imports are listed" with scenarios {
  scenarios.run(main, autostart: false, files: [("src/a.py", "import b"), ("src/b.py", "")], () => {
    expect run_command("src") == CommandResult { stdout: "a.py:1: imports b\n" }
  })
}
