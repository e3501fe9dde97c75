// These tests run the real main on a simulated machine.
import server/scenarios { CommandResult, run_command }

test "it prints a volume's words" with scenarios {
  scenarios.run(main, autostart: false, files: [("one", "To be,\nor not")], () => {
    expect run_command("one") == CommandResult { stdout: "To\nbe\nor\nnot\n" }
  })
}
