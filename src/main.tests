// These tests run the real main on a simulated machine.
import server/scenarios { CommandResult, run_command }

test "it counts the words of all the volumes" with scenarios {
  scenarios.run(
    main,
    autostart: false,
    files: [("one", "To be,\nor not"), ("two", "to be")],
    () => {
      expect run_command("one two") == CommandResult { stdout: "be (2)\nnot (1)\nor (1)\nto (2)\n" }
    },
  )
}
