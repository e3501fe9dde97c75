// Runs the real main on a simulated machine, for these tests of the command line and for those in
// end_to_end/.
import server/scenarios { CommandResult, read_file, run_command, write_file }

fn sample_files() -> List<(Str, [u8])> {
  [("one", "To be, or not\nto be\n\u{c}Not I\n"), ("two", "\u{c}\u{c}\r\nI, I\r\n"), ("empty", "")]
}

pub fn with_tool(scene: fn()) {
  scenarios.run(main, autostart: false, files: sample_files(), scene)
}

// Runs the tool on this many cores, whatever `--memory` is. The real main only uses several if each
// gets 2M, and then a small edition is a single load.
pub fn with_cores(core_count: Size, scene: fn()) {
  scenarios.run(() => main_on_cores(core_count), autostart: false, files: sample_files(), scene)
}

fn main_on_cores(core_count: Size) -> u8 {
  options = read_options() catch e { return cli.report(e) }
  run(options, core_count)
}

pub const listed = """
  be (2): 1.1.1 1.1.2
  i (3): 1.2.1 3.3.2 3.3.2
  not (2): 1.1.1 1.2.1
  or (1): 1.1.1
  to (2): 1.1.1 1.1.2

  """

// With 8 bytes every word is streamed, with 21 only "i" is, and with 100 there's one load.
test "a concordance worked by hand, whatever the memory" with scenarios {
  memory =
    each("", "-m 8", "-m 16", "-m 21", "-m 31", "-m 40", "-m 80", "-m 96", "-m 100", "--memory 1T")

  with_tool(() => {
    expect run_command("one empty two {memory}") == CommandResult { stdout: listed }
  })
}

test "an edition with no words has an empty concordance" with scenarios {
  with_tool(() => { expect run_command("empty") == CommandResult {} })
}

test "a bad command line is refused" with scenarios {
  with_tool(() => {
    for arguments in ["", "one -m 7", "one -m 0", "one -m lots", "one -m 1000P"] {
      result = run_command(arguments)
      expect result.exit_code == 2 and result.stdout == ""
    }
  })
}

test "a second table, list of exclusions or map is refused, and the first is unharmed"
    with scenarios {
  with_tool(() => {
    write_file("first", "")
    write_file("second", "")
    option = each("--spellings", "--exclude", "--pages")
    expect run_command("one {option} first {option} second {each("", "-o first")}")
      == CommandResult { exit_code: 2, stderr: "concord: {option} was given twice (see --help)\n" }
    expect read_file("first") == ""
  })
}
