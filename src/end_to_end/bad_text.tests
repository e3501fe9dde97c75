// Inputs that are missing, aren't UTF-8, have a zero byte or have only carriage returns.
import server/scenarios { CommandResult, read_file, run_command, write_file }
import ../main { with_tool }
import ../words
import ./helpers/harness { run_on }

const old_mac = "lines have to end with line feeds, and not only with carriage returns"

// The arguments that make the file "input" each kind of input.
table Role   | arguments: Str {
  volume     | "one input"
  joined     | "one input -j"
  skipped    | "one input -p skipping"
  spellings  | "one -s input"
  exclusions | "one -x input"
  map        | "one -p input"
}

fn Role.is_volume(self) -> Bool { self is :volume | :joined | :skipped }

// Returns the exit code and the message. A run that's refused has to leave the old output.
fn verdict_on(text: [u8], role: Role, is_saved: Bool) -> (Int, Text) {
  write_file("input", text)
  write_file("skipping", "volume 2\npage 1 skip\n")
  write_file("out", "last year's")
  result = run_command(role.arguments + (if is_saved { " -o out" } else { "" }))
  expect result.exit_code == 0 or (result.stdout == "" and read_file("out") == "last year's")
  (result.exit_code, result.stderr)
}

// Any of these make a good volume, and good comments in the editor's files.
type Filler = word | long_word | long_gap | line_feed | carriage_return | form_feed

type Fillers = List<Filler> where it.size <= 6

fn filled(fillers: [Filler]) -> Text {
  var text = ""
  for filler in fillers {
    text.add(match filler {
      :word => "#né"
      :long_word => "#" + "w".repeat(words.window_bytes)
      :long_gap => " ".repeat(words.window_bytes - 2)
      :line_feed => "\n"
      :carriage_return => "\r"
      :form_feed => "\u{c}"
    })
  }

  text
}

const zero_byte = "the text isn't UTF-8: it has a zero byte, as UTF-16 does"

test "a bad volume is reported before anything is printed" with scenarios {
  with_tool(() => {
    write_file("latin1", concat(["\u{c}\n\ncaf", [u8(0xe9)]]))
    expect run_command("one latin1") == CommandResult {
      exit_code: 1,
      stderr: "concord: latin1: page 2, line 3: the text isn't UTF-8\n",
    }

    expect run_command("one lost")
      == CommandResult { exit_code: 3, stderr: "concord: \"lost\": no such file or folder\n" }
  })
}

test "an input whose lines end only with carriage returns is refused" with scenarios {
  with_tool(() => {
    write_file("a", "love\r\n")
    write_file("b", "the love\ris\rlove\r")
    expect run_command("a b")
      == CommandResult { exit_code: 1, stderr: "concord: b: page 1, line 1: {old_mac}\n" }

    write_file("a", "the love\nis\n")
    write_file("x", "# small words\rthe\ris\r")
    expect run_command("a -x x")
      == CommandResult { exit_code: 1, stderr: "concord: x: line 1: {old_mac}\n" }
  })
}

test "any input is refused just if it has a carriage return and no line feed" (
  fillers: Fillers,
  is_saved: Bool,
) with scenarios {
  is_refused = fillers.has(:carriage_return) and not fillers.has(:line_feed)
  with_tool(() => {
    for role in Role.all {
      place = if role.is_volume() { "page 1, line 1" } else { "line 1" }
      expect verdict_on(filled(fillers), role, is_saved)
        == (if is_refused { (1, "concord: input: {place}: {old_mac}\n") } else { (0, "") })
    }
  })
}

test "UTF-16 with no byte-order mark is refused, even where the map leaves it out" with scenarios {
  with_tool(() => {
    write_file("a", "love\n")
    write_file("wide", "l\0o\0v\0e\0 \0i\0s\0\n\0")
    write_file("m", "volume 2\npage 1 skip\n")
    expect run_command(each("a wide", "a wide -p m"))
      == CommandResult { exit_code: 1, stderr: "concord: wide: page 1, line 1: {zero_byte}\n" }
  })
}

test "a zero byte is reported ahead of lines that end only with carriage returns" with scenarios {
  with_tool(() => {
    expect run_on(["the love\n"], exclusions: "# small words\rthe\0\r")
      == CommandResult { exit_code: 1, stderr: "concord: stop: line 1: {zero_byte}\n" }
  })
}

test "a missing volume is reported ahead of a later one that has a zero byte" with scenarios {
  with_tool(() => {
    write_file("a", "love\n")
    write_file("wide", "l\0o\0")
    expect run_command("a lost wide")
      == CommandResult { exit_code: 3, stderr: "concord: \"lost\": no such file or folder\n" }
  })
}

test "a zero byte anywhere in any input is refused, with its place" (
  before: Fillers,
  after: Fillers,
  is_saved: Bool,
) with scenarios {
  start = filled(before)
  pages = start.split('\u{c}').list()
  in_volume = "page {pages.size}, line {1 + pages[pages.size - 1].count("\n")}"
  with_tool(() => {
    for role in Role.all {
      place = if role.is_volume() { in_volume } else { "line {1 + start.count("\n")}" }
      expect verdict_on("{start}\0{filled(after)}", role, is_saved)
        == (1, "concord: input: {place}: {zero_byte}\n")
    }
  })
}
