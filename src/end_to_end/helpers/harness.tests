// Helpers that write the inputs on the simulated machine, and run the tool on them.
import server/scenarios { CommandResult, run_command, write_file }

// Writes the files "v0", "v1" and so on, and any "table", "stop" and "map". Returns the arguments
// that name them.
pub fn write_inputs(
  volumes: [Text],
  spellings: Str? = none,
  exclusions: Str? = none,
  map: Str? = none,
) -> Text {
  var arguments = List<Text>()
  for (option, name, given) in [
    ("-s", "table", spellings),
    ("-x", "stop", exclusions),
    ("-p", "map", map),
  ] {
    text = given else continue
    write_file(name, text)
    arguments.push("{option} {name}")
  }

  for index, volume in volumes {
    write_file("v{index}", volume)
    arguments.push("v{index}")
  }

  arguments.join(" ")
}

pub fn run_on(
  volumes: [Text],
  options: Str = "",
  spellings: Str? = none,
  exclusions: Str? = none,
  map: Str? = none,
) -> CommandResult {
  run_command("{options} {write_inputs(volumes, spellings, exclusions, map)}")
}

// Whatever fails, what's printed is the start of the concordance, and all of it if the exit code
// is 0.
pub fn expect_whole_or_failed(arguments: Str, whole: Str) {
  result = simulate(() => run_command(arguments))
  expect whole.starts_with(result.stdout)
  expect result.exit_code != 0 or result.stdout == whole
}
