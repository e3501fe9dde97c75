// These tests run the real main on a simulated machine.
import server/scenarios { CommandResult, run_command, start_command, write_file }

fn with_tool(scene: fn()) {
  files: List<(Str, [u8])> = [
    ("one", "To be, or not\nto be\n\u{c}Not I\n"),
    ("two", "\u{c}\u{c}\r\nI, I\r\n"),
    ("empty", ""),
  ]

  scenarios.run(main, autostart: false, files: files, scene)
}

const listed = """
  be (2): 1.1.1 1.1.2
  i (3): 1.2.1 3.3.2 3.3.2
  not (2): 1.1.1 1.2.1
  or (1): 1.1.1
  to (2): 1.1.1 1.1.2

  """

// With 8 bytes every repeated word is streamed, with 16 only "i" is, and with 80 there's one load.
test "a concordance worked by hand, whatever the memory" with scenarios {
  memory = each("", "-m 8", "-m 16", "-m 31", "-m 40", "-m 80", "--memory 1T")
  with_tool(() => {
    expect run_command("one empty two {memory}") == CommandResult { stdout: listed }
  })
}

test "an edition with no words has an empty concordance" with scenarios {
  with_tool(() => { expect run_command("empty") == CommandResult {} })
}

test "a bad volume is reported before anything is printed" with scenarios {
  with_tool(() => {
    write_file("latin1", concat(["\u{c}\n\ncaf", [u8(0xe9)]]))
    expect run_command("one latin1") == CommandResult {
      exit_code: 1,
      stderr: "concord: latin1: page 2, line 3: the text isn't UTF-8\n",
    }

    expect run_command("one lost")
      == CommandResult { exit_code: 3, stderr: "concord: \"lost\": no such file or folder\n" }
  })
}

test "a bad command line is refused" with scenarios {
  with_tool(() => {
    for arguments in ["", "one -m 7", "one -m 0", "one -m lots", "one -m 1000P"] {
      result = run_command(arguments)
      expect result.exit_code == 2 and result.stdout == ""
    }
  })
}

test "a reader that goes away ends the tool with 141" with scenarios {
  with_tool(() => {
    process = start_command("one")
    process.close_output()
    expect process.wait_for_exit(1m) == 141
  })
}
