// These tests run the real main on a simulated machine.
import file_details
import sim
import server/scenarios {
  CommandResult, check_all_or_nothing, main_host, read_file, run_command, start_command, write_file,
}
import ./roman
import ./words

fn sample_files() -> List<(Str, [u8])> {
  [("one", "To be, or not\nto be\n\u{c}Not I\n"), ("two", "\u{c}\u{c}\r\nI, I\r\n"), ("empty", "")]
}

fn with_tool(scene: fn()) {
  scenarios.run(main, autostart: false, files: sample_files(), scene)
}

// Runs the tool on this many cores, whatever `--memory` is. The real main only uses several if each
// gets 2M, and then a small edition is a single load.
fn with_cores(core_count: Size, scene: fn()) {
  scenarios.run(() => main_on_cores(core_count), autostart: false, files: sample_files(), scene)
}

fn main_on_cores(core_count: Size) -> u8 {
  options = read_options() catch e { return cli.report(e) }
  run(options, core_count)
}

// Writes the files "v0", "v1" and so on, and any "table", "stop" and "map". Returns the arguments
// that name them.
fn write_inputs(
  volumes: [Text],
  spellings: Str? = none,
  exclusions: Str? = none,
  map: Str? = none,
) -> Text {
  var arguments = List<Text>()
  for (option, name, given) in [
    ("-s", "table", spellings),
    ("-x", "stop", exclusions),
    ("-p", "map", map),
  ] {
    text = given else continue
    write_file(name, text)
    arguments.push("{option} {name}")
  }

  for index, volume in volumes {
    write_file("v{index}", volume)
    arguments.push("v{index}")
  }

  arguments.join(" ")
}

fn run_on(
  volumes: [Text],
  options: Str = "",
  spellings: Str? = none,
  exclusions: Str? = none,
  map: Str? = none,
) -> CommandResult {
  run_command("{options} {write_inputs(volumes, spellings, exclusions, map)}")
}

// Whatever fails, what's printed is the start of the concordance, and all of it if the exit code
// is 0.
fn expect_whole_or_failed(arguments: Str, whole: Str) {
  result = simulate(() => run_command(arguments))
  expect whole.starts_with(result.stdout)
  expect result.exit_code != 0 or result.stdout == whole
}

const listed = """
  be (2): 1.1.1 1.1.2
  i (3): 1.2.1 3.3.2 3.3.2
  not (2): 1.1.1 1.2.1
  or (1): 1.1.1
  to (2): 1.1.1 1.1.2

  """

// With 8 bytes every word is streamed, with 21 only "i" is, and with 100 there's one load.
test "a concordance worked by hand, whatever the memory" with scenarios {
  memory =
    each("", "-m 8", "-m 16", "-m 21", "-m 31", "-m 40", "-m 80", "-m 96", "-m 100", "--memory 1T")

  with_tool(() => {
    expect run_command("one empty two {memory}") == CommandResult { stdout: listed }
  })
}

test "the editor's table and exclusions" with scenarios {
  with_tool(() => {
    write_file("table", "ego: I\nbe: bee\nnor: or, not")
    write_file("stop", "to")
    expect run_command("one two -s table -x stop") == CommandResult {
      stdout: "be (2): 1.1.1 1.1.2\nego (3): 1.2.1 2.3.2 2.3.2\nnor (3): 1.1.1 1.1.1 1.2.1\n",
    }

    write_file("stop", "to be or not I")
    expect run_command("one two -x stop") == CommandResult {}
  })
}

test "a mistake in the table or the exclusions is reported with its line" with scenarios {
  with_tool(() => {
    write_file("table", "than: then\nthem: then")
    expect run_command("one -s table") == CommandResult {
      exit_code: 1,
      stderr: "concord: table: line 2: \"then\" can't be under both \"than\" and \"them\"\n",
    }

    write_file("stop", "to-day")
    expect run_command("one -x stop") == CommandResult {
      exit_code: 1,
      stderr: "concord: stop: line 1: \"to-day\" isn't one word\n",
    }
  })
}

test "excluding a spelling excludes its headword, and one that never occurs isn't listed"
    with scenarios {
  with_tool(() => {
    expect run_on(
      ["the ye Ye love\nloue and\n"],
      spellings: "the: ye\nlove: loue\nzeal: ardour\n",
      exclusions: "ye\n",
    ) == CommandResult { stdout: "and (1): 1.1.2\nlove (2): 1.1.1 1.1.2\n" }
  })
}

test "a table's line with two words before its colon has no headword" with scenarios {
  with_tool(() => {
    expect run_on(["love\n"], spellings: "love: loue\ntrue love: truloue\n") == CommandResult {
      exit_code: 1,
      stderr: "concord: table: line 2: expected a headword, a colon and its other spellings\n",
    }
  })
}

test "a spelling of two words is refused" with scenarios {
  with_tool(() => {
    spellings = "love: loue\nmyself: myselfe, my selfe\n"
    expect run_on(["my love\nI my selfe come\n"], spellings: spellings) == CommandResult {
      exit_code: 1,
      stderr: "concord: table: line 2: \"my selfe\" isn't one word\n",
    }
  })
}

test "spacing around an item, empty items and spaces between exclusions are allowed"
    with scenarios {
  with_tool(() => {
    spellings = "love:\tloue ,, luv,  # two old ones\r\nmyself : myselfe\nalone:\n"
    volume = "my loue\nI myselfe come\nluv my selfe\n"
    expect run_on([volume], spellings: spellings, exclusions: "I come\n") == CommandResult {
      stdout: "love (2): 1.1.1 1.1.3\nmy (2): 1.1.1 1.1.3\nmyself (1): 1.1.2\nselfe (1): 1.1.3\n",
    }
  })
}

test "an apostrophe of any style inside a word belongs to it" with scenarios {
  with_tool(() => {
    expect run_on(["don't don’t don‘t don\u{2bc}t\nM‘Donald and M'Donald\n"]) == CommandResult {
      stdout: "and (1): 1.1.2\ndon't (4): 1.1.1 1.1.1 1.1.1 1.1.1\nm'donald (2): 1.1.2 1.1.2\n",
    }
  })
}

test "no apostrophe belongs at a word's end or beside another, but an ʻokina does" with scenarios {
  with_tool(() => {
    volume = "‘Love,’ \u{2bc}tis dogs\u{2bc} \u{2bc}\nx‘’y x\u{2bc}\u{2bc}y Hawai\u{2bb}i\n"
    expect run_on([volume]) == CommandResult {
      stdout: "dogs (1): 1.1.1\nhawai\u{2bb}i (1): 1.1.2\nlove (1): 1.1.1\ntis (1): 1.1.1\n"
        + "x (2): 1.1.2 1.1.2\ny (2): 1.1.2 1.1.2\n",
    }
  })
}

test "the table and the exclusions may have apostrophes of any style" with scenarios {
  with_tool(() => {
    write_file("a", "o’er don't\u{c}over\n")
    write_file("b", "don‘t\no\u{2bc}er ne'er\n")
    write_file("t", "over: o‘er\nne\u{2bc}er: nere\n")
    write_file("x", "don\u{2bc}t\n")
    expect run_command("a b -s t -x x")
      == CommandResult { stdout: "ne'er (1): 2.1.2\nover (3): 1.1.1 1.2.1 2.1.2\n" }

    expect run_on(["tis\n"], spellings: "tis: \u{2bc}tis\n") == CommandResult {
      exit_code: 1,
      stderr: "concord: table: line 1: \"\u{2bc}tis\" isn't one word\n",
    }
  })
}

test "invisible joiners don't divide a word, however many there are" with scenarios {
  with_tool(() => {
    volume = "o’\u{ad}clock o\u{ad}’clock o'clock\n"
      + "con\u{ad}\u{ad}cord con\u{200d}\u{ad}\u{2060}\u{200c}cord\n"
    expect run_on([volume])
      == CommandResult { stdout: "concord (2): 1.1.2 1.1.2\no'clock (3): 1.1.1 1.1.1 1.1.1\n" }
  })
}

test "an invisible joiner doesn't keep an apostrophe in a word" with scenarios {
  with_tool(() => {
    volume = "cats'\u{34f} cats'\u{ad} \u{ad}cats\nx'\u{ad}'y \u{ad}\u{200d} x'\u{34f}'y\n"
    expect run_on([volume]) == CommandResult {
      stdout: "cats (3): 1.1.1 1.1.1 1.1.1\nx (2): 1.1.2 1.1.2\ny (2): 1.1.2 1.1.2\n",
    }
  })
}

test "invisible joiners in the table and the exclusions are passed over" with scenarios {
  with_tool(() => {
    (spellings, exclusions) = ("\u{2060}love: loue\u{ad}\n\u{ad}\n", "o’\u{ad}clock, \u{200d}\n")
    expect run_on(["loue o'clock love\n"], spellings: spellings, exclusions: exclusions)
      == CommandResult { stdout: "love (2): 1.1.1 1.1.1\n" }
  })
}

// Texts of these have letters, marks and apostrophes side by side in every order.
table Scrap  | text: Str {
  letter     | "a"
  capital    | "B"
  sigma      | "Σ"
  mark       | "\u{301}"
  apostrophe | "'"
  inside     | "a'b"
  space      | " "
  line       | "\r\n"
  page       | "\u{c}"
}

data Inputs { volume: List<Scrap>, headword: List<Scrap>, variant: List<Scrap>, stop: List<Scrap> }

fn joined(scraps: [Scrap]) -> Text { scraps.map(scrap => scrap.text).join("") }

// Has `retype` change the files. The editor's words are in the volume too. A drawn table or
// list of exclusions is often refused, and then it has to stay so.
fn expect_no_difference(inputs: Inputs, retype: fn(Str) -> Text) {
  (headword, variant, stop) = (joined(inputs.headword), joined(inputs.variant), joined(inputs.stop))
  volume = "{joined(inputs.volume)} x{headword}x y{variant}y {stop}"
  spellings = "\u{feff}x{headword}x: y{variant}y, a'b # a comment\n\n"
  for (table, exclusions) in [("", ""), (spellings[..], ""), ("", stop[..])] {
    plain = run_on([volume], spellings: table, exclusions: exclusions)
    retyped = run_on([retype(volume)], spellings: retype(table), exclusions: retype(exclusions))
    expect (retyped.exit_code, retyped.stdout) == (plain.exit_code, plain.stdout)
  }
}

table Apostrophe | text: Str {
  straight       | "'"
  closing        | "’"
  opening        | "‘"
  modifier       | "\u{2bc}"
}

type Styles = List<Apostrophe> where it.size > 0

fn restyled(text: Str, styles: Styles) -> Text {
  var changed = ""
  for index, char in text.char_list() {
    changed.add(if char == '\'' { styles[index % styles.size].text } else { "{char}" })
  }

  changed
}

test "changing the style of any apostrophes changes nothing" (inputs: Inputs, styles: Styles)
    with scenarios {
  with_tool(() => expect_no_difference(inputs, text => restyled(text, styles)))
}

table Invisible   | text: Str {
  soft_hyphen     | "\u{ad}"
  grapheme_joiner | "\u{34f}"
  non_joiner      | "\u{200c}"
  joiner          | "\u{200d}"
  word_joiner     | "\u{2060}"
}

type Run = List<Invisible> where it.size <= 3
type Runs = List<Run> where it.size > 0

// Puts the runs in turn before each character, and at the end.
fn sprinkled(text: Str, runs: Runs) -> Text {
  var changed = ""
  for index, piece in text.char_list().map(char => "{char}") + [""] {
    for invisible in runs[index % runs.size] { changed.add(invisible.text) }
    changed.add(piece)
  }

  changed
}

test "adding invisible joiners anywhere changes nothing" (
  inputs: Inputs,
  runs: Runs,
  styles: Styles,
) with scenarios {
  with_tool(() => expect_no_difference(inputs, text => sprinkled(restyled(text, styles), runs)))
}

test "a run of invisible joiners changes nothing, even if it's longer than a window"
    with scenarios {
  with_tool(() => {
    plain = "a'b c''d e' \u{301}f\ng"
    expected = run_on([plain])
    invisible = each(Invisible.soft_hyphen, Invisible.word_joiner).text
    for size in [words.window_bytes - 4, words.window_bytes, 2 * words.window_bytes + 4] {
      run = invisible.repeat(size / invisible.size)
      for at in 0..=plain.size {
        before = plain.first_bytes(at)
        expect run_on([before + run + plain[before.size..]]) == expected
      }
    }
  })
}

test "bytes that aren't UTF-8 aren't mended by passing over a joiner between them" with scenarios {
  with_tool(() => {
    write_file("split", concat(["a: ", "é".bytes[..1], each(Invisible.all).text, "é".bytes[1..]]))
    result = run_command(each("split", "one -s split", "one -x split"))
    expect result.exit_code == 1 and result.stderr.ends_with("line 1: the text isn't UTF-8\n")
  })
}

// What the editor would say of each of these, given `sample_table` and with "the" left out.
table Word | form: Str      | headword: Str? {
  love     | "love"         | "love"
  loue     | "Loue"         | "love"
  lovers   | "lovers"       | "lovers"
  the      | "The"          | none
  ye       | "ye"           | none
  ardour   | "ardour"       | "zeal"
  oer      | "o’er"         | "over"
  elan     | "ÉLAN"         | "élan"
  long     | "Handkerchief" | "handkerchief"
}

const sample_table = "love: loue\nthe: ye\nzeal: ardour\nover: o'er"
const alphabetical = ["élan", "handkerchief", "love", "lovers", "over", "zeal"]

table Gap | text: Str {
  space   | " "
  dash    | "—"
  quote   | "’ "
  line    | "\n"
  crlf    | ".\r\n"
  page    | "\u{c}"
}

type Volume = List<(Word, Gap)>
type Edition = List<Volume> where 1 <= it.size <= 4
type SmallMemory = Int where 8 <= it <= 200

// Reads through the whole edition once for each headword.
fn plain_concordance(edition: [Volume]) -> Text {
  var output = ""
  for headword in alphabetical {
    var references = List<Text>()
    for index, volume in edition {
      var page = 1, line = 1
      for (word, gap) in volume {
        if word.headword == headword { references.push("{index + 1}.{page}.{line}") }
        if gap is :line | :crlf { line += 1 }
        if gap is :page { (page, line) = (page + 1, 1) }
      }
    }

    if not references.is_empty() {
      output.add("{headword} ({references.size}): {references.join(" ")}\n")
    }
  }

  output
}

fn text_of(volume: Volume) -> Text { volume.map(((word, gap)) => word.form + gap.text).join("") }

// Writes an edition's files, and returns the arguments that name them.
fn write_edition(edition: [Volume]) -> Text {
  write_inputs(edition.map(text_of), sample_table, "the")
}

test "a drawn edition's concordance matches a plain one" (edition: Edition, memory: SmallMemory)
    with scenarios {
  with_tool(() => {
    expect run_command("{write_edition(edition)} -m {memory}")
      == CommandResult { stdout: plain_concordance(edition) }
  })
}

type SeveralCores = Int where 2 <= it <= 5
type Order = List<u8> where 5 <= it.size <= 16

// The drawn volumes are repeated, so that a core has several runs, with other cores' between them.
test "on several cores, in any order, the concordance matches a plain one" (
  volumes: Edition,
  order: Order,
  memory_each: SmallMemory,
  core_count: SeveralCores,
  is_saved: Bool,
) with scenarios {
  edition = order.map(index => volumes[Int(index) % volumes.size])
  expected = plain_concordance(edition)
  simulate(only: [], () => with_cores(core_count, () => {
    arguments = "{write_edition(edition)} -m {core_count * memory_each}"
    if is_saved {
      expect run_command("{arguments} -o out") == CommandResult {}
      expect read_file("out") == expected
    } else {
      expect run_command(arguments) == CommandResult { stdout: expected }
    }
  }))
}

test "a word whose letters take four bytes is listed" with scenarios {
  with_tool(() => {
    expect run_on(["guth 𐌲𐌿𐌸 guth\n"])
      == CommandResult { stdout: "guth (2): 1.1.1 1.1.1\n𐌲𐌿𐌸 (1): 1.1.1\n" }
  })
}

test "a letter that would be spelled out with a space stays as it's written" with scenarios {
  with_tool(() => {
    write_file("a", "\u{fdfa} b \u{37a}\rα\u{37a}\r\nyᵉ \u{fdfb} \u{fe70}\n")
    write_file("b", "\u{fdfa}")
    write_file("t", "praise: \u{fdfb}\n")
    write_file("x", "\u{fe70}\n")
    expect run_command("a b -s t -x x") == CommandResult {
      stdout: "b (1): 1.1.1\npraise (1): 1.1.2\nye (1): 1.1.2\n"
        + "\u{37a} (1): 1.1.1\nα\u{37a} (1): 1.1.1\n\u{fdfa} (2): 1.1.1 2.1.1\n",
    }
  })
}

test "ß and œ are letters of their own, though ß is ordered as ss" with scenarios {
  with_tool(() => {
    expect run_on(["Straße STRASSE cœur coeur\nmast maße masse czar\n"]) == CommandResult {
      stdout: "coeur (1): 1.1.1\nczar (1): 1.1.2\ncœur (1): 1.1.1\nmasse (1): 1.1.2\n"
        + "maße (1): 1.1.2\nmast (1): 1.1.2\nstrasse (1): 1.1.1\nstraße (1): 1.1.1\n",
    }
  })
}

test "brackets divide a word, and a raised letter joins its word, but a raised digit doesn't"
    with scenarios {
  with_tool(() => {
    expect run_on(["l[ov]e loveᵃ\nlove²\n"]) == CommandResult {
      stdout: "e (1): 1.1.1\nl (1): 1.1.1\nlove (1): 1.1.2\nlovea (1): 1.1.1\nov (1): 1.1.1\n",
    }
  })
}

test "an edition with no words has an empty concordance" with scenarios {
  with_tool(() => { expect run_command("empty") == CommandResult {} })
}

test "a bad volume is reported before anything is printed" with scenarios {
  with_tool(() => {
    write_file("latin1", concat(["\u{c}\n\ncaf", [u8(0xe9)]]))
    expect run_command("one latin1") == CommandResult {
      exit_code: 1,
      stderr: "concord: latin1: page 2, line 3: the text isn't UTF-8\n",
    }

    expect run_command("one lost")
      == CommandResult { exit_code: 3, stderr: "concord: \"lost\": no such file or folder\n" }
  })
}

const old_mac = "lines have to end with line feeds, and not only with carriage returns"

test "an input whose lines end only with carriage returns is refused" with scenarios {
  with_tool(() => {
    write_file("a", "love\r\n")
    write_file("b", "the love\ris\rlove\r")
    expect run_command("a b")
      == CommandResult { exit_code: 1, stderr: "concord: b: page 1, line 1: {old_mac}\n" }

    write_file("a", "the love\nis\n")
    write_file("x", "# small words\rthe\ris\r")
    expect run_command("a -x x")
      == CommandResult { exit_code: 1, stderr: "concord: x: line 1: {old_mac}\n" }
  })
}

// The arguments that make the file "input" each kind of input.
table Role   | arguments: Str {
  volume     | "one input"
  joined     | "one input -j"
  skipped    | "one input -p skipping"
  spellings  | "one -s input"
  exclusions | "one -x input"
  map        | "one -p input"
}

fn Role.is_volume(self) -> Bool { self is :volume | :joined | :skipped }

// Returns the exit code and the message. A run that's refused has to leave the old output.
fn verdict_on(text: [u8], role: Role, is_saved: Bool) -> (Int, Text) {
  write_file("input", text)
  write_file("skipping", "volume 2\npage 1 skip\n")
  write_file("out", "last year's")
  result = run_command(role.arguments + (if is_saved { " -o out" } else { "" }))
  expect result.exit_code == 0 or (result.stdout == "" and read_file("out") == "last year's")
  (result.exit_code, result.stderr)
}

// Any of these make a good volume, and good comments in the editor's files.
type Filler = word | long_word | long_gap | line_feed | carriage_return | form_feed

type Fillers = List<Filler> where it.size <= 6

fn filled(fillers: [Filler]) -> Text {
  var text = ""
  for filler in fillers {
    text.add(match filler {
      :word => "#né"
      :long_word => "#" + "w".repeat(words.window_bytes)
      :long_gap => " ".repeat(words.window_bytes - 2)
      :line_feed => "\n"
      :carriage_return => "\r"
      :form_feed => "\u{c}"
    })
  }

  text
}

test "any input is refused just if it has a carriage return and no line feed" (
  fillers: Fillers,
  is_saved: Bool,
) with scenarios {
  is_refused = fillers.has(:carriage_return) and not fillers.has(:line_feed)
  with_tool(() => {
    for role in Role.all {
      place = if role.is_volume() { "page 1, line 1" } else { "line 1" }
      expect verdict_on(filled(fillers), role, is_saved)
        == (if is_refused { (1, "concord: input: {place}: {old_mac}\n") } else { (0, "") })
    }
  })
}

const zero_byte = "the text isn't UTF-8: it has a zero byte, as UTF-16 does"

test "UTF-16 with no byte-order mark is refused, even where the map leaves it out" with scenarios {
  with_tool(() => {
    write_file("a", "love\n")
    write_file("wide", "l\0o\0v\0e\0 \0i\0s\0\n\0")
    write_file("m", "volume 2\npage 1 skip\n")
    expect run_command(each("a wide", "a wide -p m"))
      == CommandResult { exit_code: 1, stderr: "concord: wide: page 1, line 1: {zero_byte}\n" }
  })
}

test "a zero byte is reported ahead of lines that end only with carriage returns" with scenarios {
  with_tool(() => {
    expect run_on(["the love\n"], exclusions: "# small words\rthe\0\r")
      == CommandResult { exit_code: 1, stderr: "concord: stop: line 1: {zero_byte}\n" }
  })
}

test "a missing volume is reported ahead of a later one that has a zero byte" with scenarios {
  with_tool(() => {
    write_file("a", "love\n")
    write_file("wide", "l\0o\0")
    expect run_command("a lost wide")
      == CommandResult { exit_code: 3, stderr: "concord: \"lost\": no such file or folder\n" }
  })
}

test "a zero byte anywhere in any input is refused, with its place" (
  before: Fillers,
  after: Fillers,
  is_saved: Bool,
) with scenarios {
  start = filled(before)
  pages = start.split('\u{c}').list()
  in_volume = "page {pages.size}, line {1 + pages[pages.size - 1].count("\n")}"
  with_tool(() => {
    for role in Role.all {
      place = if role.is_volume() { in_volume } else { "line {1 + start.count("\n")}" }
      expect verdict_on("{start}\0{filled(after)}", role, is_saved)
        == (1, "concord: input: {place}: {zero_byte}\n")
    }
  })
}

// Runs a command once for each of its file operations, and calls `change` just before that one.
fn interrupt_each_operation(
  arguments: Str,
  set_up: fn(),
  change: fn() fails io.Error,
  judge: fn(CommandResult),
) {
  for operation in 1..100 {
    set_up()
    (result, changed) =
      sim.pause_at_file_operation(operation, 1m, () => run_command(arguments), _ => change())
    if changed is none { return }
    judge(result)
  }

  panic("some operations weren't tried")
}

fn overwrite(path: Path, text: [u8]) { io.open_to_write(path).write_at(0, text) }

test "a volume that's saved over while it's read gives no word that nobody wrote" with scenarios {
  text = "love\n".repeat(4000)
  with_tool(
    () => interrupt_each_operation(
      "a",
      () => write_file("a", text),
      () => overwrite("a", "O\n{text}"),
      result => {
        expect result.exit_code == 3 or result.stdout.starts_with("love (4000):")
      },
    )
  )
}

test "a mixture that isn't UTF-8 is reported as a change, and not as a mistake" with scenarios {
  word = "é".repeat(4000)
  with_tool(
    () => interrupt_each_operation(
      "a",
      () => write_file("a", "{word} "),
      () => overwrite("a", " {word}"),
      result => {
        expect result.exit_code == 3 or result.stdout == "{word} (1): 1.1.1\n"
      },
    )
  )
}

// The ways to put a new text in place of an old one that has the same size.
type Saving = same_size | longer | emptied_first | shorter | renamed

fn save_over(path: Path, text: Str, way: Saving) {
  if way is :renamed { return io.save(path, text) }
  if way is :emptied_first | :shorter { io.open_to_write(path).resize(0) }
  overwrite(path, match way {
    :longer => "{text}  "
    :shorter => text.trim_chars(" ")
    else => text
  })
}

// The spaces make it take several reads, and the first ends near the start of the second copy.
fn twice_over(volume: Volume, cut: u8) -> Text {
  text = text_of(volume)
  (text + " ".repeat(4096 - Int(cut) % 16 - text.size)).repeat(2)
}

type ShortVolume = Volume where it.size <= 20

test "whenever a volume is saved over, the run gives the old text or the new, or is refused" (
  before: ShortVolume,
  after: ShortVolume,
  cut: u8,
  way: Saving,
  is_saved: Bool,
) with scenarios {
  (of_old, of_new) = (plain_concordance([before + before]), plain_concordance([after + after]))
  with_tool(
    () => interrupt_each_operation(
      write_edition([before]) + (if is_saved { " -o out" } else { "" }),
      () => {
        write_file("v0", twice_over(before, cut))
        write_file("out", "last year's")
      },
      () => save_over("v0", twice_over(after, cut), way),
      result => {
        if result.exit_code == 0 or way is :renamed {
          given = if is_saved { read_file("out") } else { result.stdout }
          expect result.exit_code == 0 and (given == of_old or given == of_new)
        } else {
          message = "concord: \"v0\": it has changed since it was read\n"
          expect result == CommandResult { exit_code: 3, stderr: message }
          expect read_file("out") == "last year's"
        }
      },
    )
  )
}

test "a table, a list of exclusions or a map that's saved over is never read as a mixture"
    with scenarios {
  (option, before, after) = each(
    ("-s", ("nor: or", "am: be"), ("and: or", "is: be")),
    ("-x", ("or", "be"), ("to", "I ")),
    ("-p", ("volume 1 as A", "page 1 as 5"), ("volume 1 as B", "page 1 as 7")),
  )

  spacing = "\n".repeat(100_000)
  (old_text, new_text) = (before.0 + spacing + before.1, after.0 + spacing + after.1)
  with_tool(() => {
    arguments = "one {option} file"
    whole = [old_text, new_text].map(text => {
      write_file("file", text)
      run_command(arguments)
    })

    way = each(Saving.all)
    interrupt_each_operation(
      arguments,
      () => write_file("file", old_text),
      () => save_over("file", new_text, way),
      result => { expect whole.has(result) },
    )
  })
}

test "a bad command line is refused" with scenarios {
  with_tool(() => {
    for arguments in ["", "one -m 7", "one -m 0", "one -m lots", "one -m 1000P"] {
      result = run_command(arguments)
      expect result.exit_code == 2 and result.stdout == ""
    }
  })
}

test "a second table, list of exclusions or map is refused, and the first is unharmed"
    with scenarios {
  with_tool(() => {
    write_file("first", "")
    write_file("second", "")
    option = each("--spellings", "--exclude", "--pages")
    expect run_command("one {option} first {option} second {each("", "-o first")}")
      == CommandResult { exit_code: 2, stderr: "concord: {option} was given twice (see --help)\n" }
    expect read_file("first") == ""
  })
}

test "a reader that goes away ends the tool with 141" with scenarios {
  with_tool(() => {
    process = start_command("one")
    process.close_output()
    expect process.wait_for_exit(1m) == 141
  })
}

test "--out replaces a file only with a whole concordance" with scenarios {
  with_tool(() => {
    write_file("out", "last year's")
    expect run_command("one lost -o out").exit_code == 3
    expect read_file("out") == "last year's"
    expect run_command("one empty two -o out") == CommandResult {}
    expect read_file("out") == listed
  })
}

test "--out can't be one of the inputs" with scenarios {
  with_tool(() => {
    write_file("table", "be: bee")
    write_file("stop", "to")
    write_file("map", "volume 1 as I\n")
    out = each("two", "./table", "stop", "map")
    before = read_file(out)
    expect run_command("one two -s table -x stop -p map -o {out}") == CommandResult {
      exit_code: 2,
      stderr: "concord: --out is one of the inputs (see --help)\n",
    }

    expect read_file(out) == before
  })
}

// The simulated machine has no /dev/stdout of its own.
fn redirect_stdout(to: Path) {
  io.make_folders("/dev")
  file_details.make_symlink(to, "/dev/stdout")
}

test "standard output can't be one of the inputs" with scenarios {
  with_tool(() => {
    write_file("table", "be: bee")
    write_file("stop", "to")
    redirect_stdout(each("/here/two", "/here/table", "/here/stop", "/here/empty"))
    expect run_command("one two -s table -x stop -p empty") == CommandResult {
      exit_code: 2,
      stderr: "concord: standard output is one of the inputs (see --help)\n",
    }
  })
}

test "whatever fails, nothing is printed into an input" with scenarios {
  with_tool(() => {
    redirect_stdout("/here/two")
    result = simulate(() => run_command("one two"))
    expect result.exit_code != 0 and result.stdout == ""
  })
}

test "whatever fails, the saved output is the old one or the new one" with scenarios {
  with_tool(() => {
    write_file("out", "last year's")
    check_all_or_nothing("one two -m 24 -o out")
  })
}

test "on several cores, whatever fails, the saved output is the old one or the new one"
    with scenarios {
  with_cores(3, () => {
    write_file("out", "last year's")
    check_all_or_nothing("one empty two -m 72 -o out")
  })
}

// The headword is long enough for the output to be synced while it's being written.
test "a sync that fails just once makes the run exit with 3, and leaves the old output"
    with scenarios {
  with_tool(() => {
    write_file("out", "last year's")
    write_file("long", "a".repeat(17 << 20) + " b")
    Disk.sync.answer_next(:failed(:other))
    expect run_command("long -o out").exit_code == 3
    expect read_file("out") == "last year's"
  })
}

test "whatever fails, only a run that prints the whole concordance exits with 0" with scenarios {
  core_count = each(1, 3)
  with_cores(core_count, () => {
    expect_whole_or_failed("one empty two -m {24 * core_count}", listed)
  })
}

test "--scratch names the folder for scratch files" with scenarios {
  with_tool(() => {
    expect run_command("one empty two --scratch .") == CommandResult { stdout: listed }
    result = run_command("one --scratch lost")
    expect result.exit_code == 3 and result.stderr.contains("lost") and result.stdout == ""
  })
}

// The transcript takes 70 bytes, and then the loads take 30 more.
test "a scratch disk that fills up in either pass fails the run" with scenarios {
  with_tool(() => {
    free_bytes = each(0, 40, 80, 99)
    main_host().edit_disk(disk => { disk.free_bytes = free_bytes })
    result = run_command("one empty two -m 24")
    expect result.exit_code == 3 and result.stdout == ""
  })
}

test "a map gives references as they're printed, without front matter, heads or feet"
    with scenarios {
  with_tool(() => {
    volume = "POEMS\u{c}\u{c}Of loue\n\nv\n\u{c}read on\nvi\n\u{c}1 POEMS\n\nLove is\n\nnot love\n"
      + "\u{c}2 POEMS\nis love\n\u{c}"
    map = "# The first edition\nvolume 1 as IIa\npage 1 skip\npage 3 as v foot 1  # the preface\n\n"
      + "page 5 as 1 head 1 foot 0\n"
    expect run_on([volume], spellings: "love: loue\n", map: map) == CommandResult {
      stdout: "is (2): IIa.1.1 IIa.2.1\nlove (4): IIa.v.1 IIa.1.1 IIa.1.2 IIa.2.1\n"
        + "not (1): IIa.1.2\nof (1): IIa.v.1\non (1): IIa.vi.1\nread (1): IIa.vi.1\n",
    }
  })
}

test "even with an empty map, only lines that have a word are counted" with scenarios {
  with_tool(() => {
    write_file("a", "\n\nrose\r\n \t\r\n* * *\nthe\n\u{ad}\n12\nrose\u{c}\u{c}\nrose\n")
    write_file("b", "\n—\nthe rose\n")
    write_file("x", "the\n")
    expect run_command("a b --pages empty -x x")
      == CommandResult { stdout: "12 (1): 1.1.3\nrose (4): 1.1.1 1.1.4 1.3.1 2.1.1\n" }
  })
}

test "a line of dots isn't counted, and a map's line for a page past the end is ignored"
    with scenarios {
  with_tool(() => {
    expect run_on(["rose\n. . . . .\nrose\u{c}thorn\n"], map: "volume 1 as I\npage 9 as 1\n")
      == CommandResult { stdout: "rose (2): I.1.1 I.1.2\nthorn (1): I.2.1\n" }
  })
}

test "lists stay in reading order, whatever the labels and numbers" with scenarios {
  with_tool(() => {
    map = "volume 3 as A\npage 1 as 20\npage 2 as 3\npage 3 as iii\n"
      + "volume 2 as Z\npage 1 as 11\npage 40 skip\nvolume 1 as Z\npage 1 as 9\n"
    expect run_on(["sea\u{c}sea\u{c}", "sea\u{c}\n", "sea\u{c}sea\u{c}sea", "sea"], map: map)
      == CommandResult { stdout: "sea (7): Z.9.1 Z.10.1 Z.11.1 A.20.1 A.3.1 A.iii.1 4.1.1\n" }
  })
}

test "a setting holds through skipped pages, but not into the next volume" with scenarios {
  with_tool(() => {
    volume =
      "top\nsun\nend\nend\u{c}plate\nplate\nplate\nplate\u{c}top\nplate\u{c}end\nend\u{c}\u{c}"
        + "top\n\nsun\nmoon\n\nend\n\nend\n\n"
    map = "volume 1\npage 1 foot 2 head 1\npage 2 skip\npage 3 foot 0\npage 4 foot 2 as 2\n"
    expect run_on([volume, "top\nsun\n"], map: map)
      == CommandResult { stdout: "moon (1): 1.4.2\nsun (3): 1.1.1 1.4.1 2.1.2\ntop (1): 2.1.1\n" }
  })
}

test "the longest labels and numbers fill their space, streamed or not" with scenarios {
  with_tool(() => {
    map = "volume 1 as Supplement12\npage 1 as xxxviii\npage 4 as 9999\npage 6 as mmmcmxcviii\n"
      + "page 8 as 999999999\n"
    numbers = "xxxviii xxxix xl 9999 10000 10000 mmmcmxcviii mmmcmxcix 999999999"
    references = numbers.words().map(number => " Supplement12.{number}.1").join("")
    expect run_on(
      ["o\u{c}o\u{c}o\u{c}o\u{c}o o\u{c}o\u{c}o\u{c}o ah\u{c}"],
      each("-m 8", ""),
      map: map,
    ) == CommandResult { stdout: "ah (1): Supplement12.999999999.1\no (9):{references}\n" }
  })
}

test "a map that's refused prints nothing, and leaves the old output" with scenarios {
  with_tool(() => {
    write_file("out", "last year's")
    (map, message) = each(
      (
        "volume 1 as II\npage 1 as 5\nvolume 2 as II\npage 1 as 7\n",
        "two pages would both be II.7",
      ),
      ("volume 1\npage 2 as mmmcmxcix\n", "page 3 of volume 1 would pass mmmcmxcix"),
      ("\nvolume 3\n", "map: line 2: that volume wasn't named"),
      ("volume 1\npage 1 as iiii\n", "map: line 2: {map_file.Mistake.bad_page_number.message}"),
    )

    expect run_on(["one\u{c}two\u{c}three\n", "four\n"], each("", "-o out"), map: map)
      == CommandResult { exit_code: 1, stderr: "concord: {message}\n" }
    expect read_file("out") == "last year's"
  })
}

test "text that isn't UTF-8 is refused where it's left out, with the file's own page and line"
    with scenarios {
  with_tool(() => {
    write_file("latin1", concat(["a\u{c}\n\nb\n\ncaf", [u8(0xe9)]]))
    write_file(
      "map",
      "volume 1 as I\npage 1 as x\npage 2 {each("skip", "head 9", "foot 1", "as 7")}",
    )
    expect run_command("latin1 -p map") == CommandResult {
      exit_code: 1,
      stderr: "concord: latin1: page 2, line 5: the text isn't UTF-8\n",
    }
  })
}

// The first words would have the cues' forms, if those weren't set aside.
test "without --join, no word is taken for a cue" with scenarios {
  with_tool(() => {
    volume = "a b c\nc b a\n"
    expect run_on([volume], map: "volume 1\npage 1 {each("head 1", "foot 1")}")
      == CommandResult { stdout: "a (1): 1.1.1\nb (1): 1.1.1\nc (1): 1.1.1\n" }
  })
}

test "a headword is counted without its forms that are only left out" with scenarios {
  with_tool(() => {
    expect run_on(
      ["Loue ardour Élan\nlove\nélan loue"],
      spellings: "love: loue\nzeal: ardour",
      map: "volume 1\npage 1 head 1 foot 1",
    ) == CommandResult { stdout: "love (1): 1.1.1\n" }
    expect run_on(["a b"], map: "volume 1\npage 1 skip") == CommandResult {}
  })
}

test "a volume's last word may be one that's excluded or left out" with scenarios {
  with_tool(() => {
    (volume, settings) = each(
      ("a\u{c}the", "page 2 as 1"),
      ("a\u{c}b", "page 2 as 1 head 1"),
      ("a\u{c}\u{c}b", "page 2 as 1\npage 3 skip"),
    )

    expect run_on([volume], exclusions: "the", map: "volume 1\n{settings}")
      == CommandResult { exit_code: 1, stderr: "concord: two pages would both be 1.1\n" }
    expect run_on(["a\u{c}* *\n\u{c}"], map: "volume 1\n{settings}")
      == CommandResult { stdout: "a (1): 1.1.1\n" }
  })
}

test "a line is counted once, even if it or its word is longer than a window" with scenarios {
  with_tool(() => {
    size = words.window_bytes + each(-2, 0, 1, words.window_bytes)
    (long, gap) = ("w".repeat(size), " ".repeat(size))
    volume = "{long}\n{gap}\n{long} a\nb{gap}{gap}\n{gap}c{gap}d\n{long}"
    expect run_on([volume], map: "volume 1 as IV\npage 1 as iii head 1 foot 1") == CommandResult {
      stdout: "a (1): IV.iii.1\nb (1): IV.iii.2\nc (1): IV.iii.3\nd (1): IV.iii.3\n"
        + "{long} (1): IV.iii.1\n",
    }
  })
}

type Few = Int where 0 <= it <= 2
type Numbering = keep | skip | arabic(Few) | roman(Few) | near_last_roman(Few)

// What the map says at one page. A book has one for each of its first pages.
data PageLine { numbering: Numbering, head: Few?, foot: Few? }

// A page is a list of lines, and a line of words. A line with none has a row of stars.
data Book { pages: List<List<List<Word>>>, label: Few?, lines: List<PageLine> }
type Books = List<Book> where 1 <= it.size <= 3

const labels = ["2", "IIa", "Supplement12"]

// Returns whether the number is roman, and its value.
fn first_number(numbering: Numbering) -> (Bool, Int)? {
  match numbering {
    :arabic(step) => (false, 1 + 4 * step)
    :roman(step) => (true, 1 + 3 * step)
    :near_last_roman(step) => (true, 3999 - 5 * step)
    :keep | :skip => none
  }
}

fn number_text(is_roman: Bool, number: Int) -> Text {
  if is_roman { roman.spell(number) } else { "{number}" }
}

fn map_of(books: [Book]) -> Text {
  var map = ""
  for index, book in reverse books {
    map.add("volume {index + 1}{book.label.map(label => " as {labels[label]}") else ""}\n")
    for page, line in book.lines {
      var settings = if line.numbering is :skip { " skip" } else { "" }
      if line.foot is some(foot) { settings.add(" foot {foot}") }
      if first_number(line.numbering) is some((is_roman, number)) {
        settings.add(" as {number_text(is_roman, number)}")
      }

      if line.head is some(head) { settings.add(" head {head}") }
      if not settings.is_empty() { map.add("page {page + 1}{settings}\n") }
    }
  }

  map
}

// Returns each word on a counted line with its reference, or none if the map has to be refused.
fn plain_occurrences(books: [Book]) -> List<(Word, Text)>? {
  var found = List<(Word, Text)>(), names = List<Text>()
  for index, book in books {
    label = book.label.map(chosen => "{labels[chosen]}") else "{index + 1}"
    last = book.pages.find_last_where(page => page.any(line => not line.is_empty())) else continue
    var numbering: (Bool, Int)? = (false, 1), head = 0, foot = 0
    for page in 0..=last {
      if book.lines.get(page) is some(line) {
        if line.numbering is not :keep { numbering = first_number(line.numbering) }
        (head, foot) = (line.head else head, line.foot else foot)
      }

      (is_roman, number) = numbering else continue
      numbering = (is_roman, number + 1)
      name = "{label}.{number_text(is_roman, number)}"
      if names.has(name) or (is_roman and number > 3999) { return none }
      names.push(name)
      lines = book.pages[page].filter(line => not line.is_empty())
      for line in head..lines.size - foot {
        for word in lines[line] { found.push((word, "{name}.{line - head + 1}")) }
      }
    }
  }

  found
}

// Returns the exit code and the concordance.
fn plain_result(books: [Book]) -> (Int, Text) {
  occurrences = plain_occurrences(books) else return (1, "")
  var output = ""
  for headword in alphabetical {
    references = occurrences.filter(((word, _)) => word.headword == headword).map(pair => pair.1)
    if not references.is_empty() {
      output.add("{headword} ({references.size}): {references.join(" ")}\n")
    }
  }

  (0, output)
}

fn line_text(line: [Word]) -> Text {
  if line.is_empty() { "* * *" } else { line.map(word => word.form).join(" ") }
}

fn real_result(books: [Book], memory: Int) -> (Int, Text) {
  volumes = books.map(book => book.pages.map(page => page.map(line_text).join("\n")).join("\u{c}"))
  result = run_on(volumes, "-m {memory}", sample_table, "the", map_of(books))
  (result.exit_code, result.stdout)
}

test "with a map, the concordance matches a plain one" (books: Books, memory: SmallMemory)
    with scenarios {
  with_tool(() => { expect real_result(books, memory) == plain_result(books) })
}

// The books are repeated without their labels, so that a core has several, and few of them clash.
test "with a map, on several cores, in any order, the concordance matches a plain one" (
  drawn: Books,
  memory_each: SmallMemory,
  core_count: SeveralCores,
) with scenarios {
  unlabelled = drawn.map(book => Book { ..book, label: none })
  books = unlabelled + unlabelled + drawn
  expected = plain_result(books)
  simulate(only: [], () => with_cores(core_count, () => {
    expect real_result(books, core_count * memory_each) == expected
  }))
}

// The first page is too long to be held in memory.
test "with a map, whatever fails, only a run that prints the whole concordance exits with 0"
    with scenarios {
  with_tool(() => {
    volume = "head\nb\n" + "a ".repeat(20_000) + "\u{c}head\nc\nfoot"
    arguments = write_inputs([volume], map: "volume 1 as I\npage 1 head 1 foot 1")
    expect_whole_or_failed(arguments, "b (1): I.1.1\nc (1): I.2.1\n")
  })
}

// Returns what's printed for some volumes, with --join.
fn rejoined(volumes: [Text], options: Str = "", map: Str? = none) -> Text {
  result = run_on(volumes, "--join {options}", map: map)
  expect result.exit_code == 0 and result.stderr == ""
  result.stdout
}

test "a broken word is listed whole at the line where it begins, but only with -j" with scenarios {
  with_tool(() => {
    write_file("a", "A con-\ncordance of love,\nand a concordance.\n")
    (first, last) = ("a (2): 1.1.1 1.1.3\nand (1): 1.1.3\n", "love (1): 1.1.2\nof (1): 1.1.2\n")
    expect run_command("-j a")
      == CommandResult { stdout: "{first}concordance (2): 1.1.1 1.1.3\n{last}" }
    expect run_command("a") == CommandResult {
      stdout: "{first}con (1): 1.1.1\nconcordance (1): 1.1.3\ncordance (1): 1.1.2\n{last}",
    }
  })
}

test "spacing, blank lines and page breaks may come between the parts" with scenarios {
  with_tool(() => {
    volume = "true al- \t\r\n\r\n \tters not\r\nbrief ho\u{2010}\n\n\u{c}urs and we-\u{c}eks go\n"
    expect rejoined([volume])
      == "alters (1): 1.1.1\nand (1): 1.2.1\nbrief (1): 1.1.4\n"
        + "go (1): 1.3.1\nhours (1): 1.1.4\nnot (1): 1.1.3\ntrue (1): 1.1.1\nweeks (1): 1.2.1\n"
  })
}

test "the table and the exclusions see the whole word, and not its parts" with scenarios {
  with_tool(() => {
    write_file("s", "love: loue\nbehold: lo\n")
    write_file("x", "the upon me\n")
    expect rejoined(["the THE-\natre lo-\nue up-\non the-\nme lo\n"], "-s s -x x")
      == "behold (1): 1.1.5\nlove (1): 1.1.2\ntheatre (1): 1.1.1\ntheme (1): 1.1.4\n"
  })
}

test "a word may be broken twice, and is spelled as if it had been written whole" with scenarios {
  with_tool(() => {
    volume = "im-\npedi-\nment's self-\nlove self-love ΚΟΣ-\nΜΟΣ κοσμος café-\ns end\n"
    expect rejoined([volume], "-m 8")
      == "cafés (1): 1.1.5\nend (1): 1.1.6\n"
        + "impediment's (1): 1.1.1\nlove (1): 1.1.4\nself (1): 1.1.4\nselflove (1): 1.1.3\n"
        + "κοσμος (2): 1.1.4 1.1.5\n"
  })
}

test "nothing is joined across a dash, other punctuation or a digit" with scenarios {
  with_tool(() => {
    volume = "a—\nb--\nc\u{2011}\nd -\ne-\n“f-\n* * *\ng 1914-\n18 h-\n2 3-\ni\n"
    expect rejoined([volume])
      == "18 (1): 1.1.9\n1914 (1): 1.1.8\n2 (1): 1.1.10\n3 (1): 1.1.10\n"
        + "a (1): 1.1.1\nb (1): 1.1.2\nc (1): 1.1.3\nd (1): 1.1.4\ne (1): 1.1.5\nf (1): 1.1.6\n"
        + "g (1): 1.1.8\nh (1): 1.1.9\ni (1): 1.1.11\n"
  })
}

test "nothing is joined from one volume to the next" with scenarios {
  with_tool(() => {
    expect rejoined(["some-\nthing some-\n", "thing some-"])
      == "some (2): 1.1.2 2.1.1\nsomething (1): 1.1.1\nthing (1): 2.1.1\n"
    expect rejoined(["a-", "", "\nb", "-\nc"]) == "a (1): 1.1.1\nb (1): 3.1.2\nc (1): 4.1.2\n"
  })
}

fn rejoined_with_map(volume: Str, settings: Str) -> Text {
  rejoined([volume], map: "volume 1\n{settings}")
}

test "with a map, a word is joined across a foot, a skipped page and a head" with scenarios {
  with_tool(() => {
    volume = "POEMS\na con-\n— 7 —\n\u{c}A plate\n* * *\n\u{c}8 POEMS\n\ncordance\nends\n[8]"
    expect rejoined_with_map(volume, "page 1 as 7 head 1 foot 1\npage 2 skip\npage 3 as 8")
      == "a (1): 1.7.1\nconcordance (1): 1.7.1\nends (1): 1.8.2\n"
  })
}

test "with a map, a first part that's an excluded word is still joined" with scenarios {
  with_tool(() => {
    volume = "POEMS\nin the the-\n7\n\u{c}A plate\n* * *\n\u{c}POEMS\natre the end\n8\n"
    map = "volume 1 as II\npage 1 as 7 head 1 foot 1\npage 2 skip\npage 3 as 8\n"
    expect run_on([volume], "-j", exclusions: "the\n", map: map)
      == CommandResult { stdout: "end (1): II.8.1\nin (1): II.7.1\ntheatre (1): II.7.1\n" }
  })
}

test "a word that the map leaves out is never a part" with scenarios {
  with_tool(() => {
    expect rejoined_with_map("head-\na\nfoot-\u{c}head\nb-\nfoot", "page 1 head 1 foot 1")
      == "a (1): 1.1.1\nb (1): 1.2.1\n"
    expect rejoined_with_map("title-\u{c}a", "page 1 skip\npage 2 as 1") == "a (1): 1.1.1\n"
  })
}

test "with a map, a line that has no word keeps the parts apart, unless it's by a head or a foot"
    with scenarios {
  with_tool(() => {
    expect rejoined_with_map("a-\n* * *\nb", "") == "a (1): 1.1.1\nb (1): 1.1.2\n"
    between = each(
      "*\nfoot\u{c}head\n",
      "foot\n*\u{c}head\n",
      "foot\u{c}*\u{c}head\n",
      "foot\u{c}*\nhead\n",
      "foot\u{c}head\n*\n",
    )

    expect rejoined_with_map("head\na-\n{between}b\nfoot", "page 1 head 1 foot 1")
      == "ab (1): 1.1.1\n"
  })
}

test "a word is joined across a rule under a running head or over the footnotes" with scenarios {
  with_tool(() => {
    volume = "HEAD\nthe con-\n______\nA note\n* * *\n\u{c}===\nHEAD\n______\ncordance is al-\n"
      + "* * *\nways so-\nnote\n\u{c}HEAD\n______\nnote\n\u{c}HEAD\nber\nnote\n"
    expect rejoined_with_map(volume, "page 1 head 1 foot 1\n")
      == "al (1): 1.2.1\nconcordance (1): 1.1.1\nis (1): 1.2.1\nsober (1): 1.2.2\n"
        + "the (1): 1.1.1\nways (1): 1.2.2\n"
  })
}

test "a rule is only passed over at the end of a page that has a head or a foot there"
    with scenarios {
  with_tool(() => {
    volume = "HEAD\nbe-\n___\n\u{c}HEAD\n___\ncome for-\n\u{c}HEAD\n___\nget up-\n"
      + "\u{c}___\non to-\n___\nnote\n\u{c}day\nnote\n"
    expect rejoined_with_map(volume, "page 1 head 1\npage 4 head 0 foot 1\n")
      == "be (1): 1.1.1\ncome (1): 1.2.1\nforget (1): 1.2.1\non (1): 1.4.1\n"
        + "today (1): 1.4.1\nup (1): 1.3.1\n"
  })
}

test "a page that has only a second part still has a word, and so can clash" with scenarios {
  with_tool(() => {
    expect run_on(["con-\u{c}cordance"], "-j", map: "volume 1\npage 2 as 1")
      == CommandResult { exit_code: 1, stderr: "concord: two pages would both be 1.1\n" }
  })
}

test "a break is found wherever a window ends in it" with scenarios {
  with_tool(() => {
    text = "né\u{2010} \r\n\u{c} e’s b’-\nc"
    options = each("", "-p empty")
    for cut in 0..=text.size {
      expect rejoined([" ".repeat(words.window_bytes - cut) + text], options)
        == "b (1): 1.2.1\nc (1): 1.2.2\nnée's (1): 1.1.1\n"
    }
  })
}

test "a part, or the space between two, may be longer than a window" with scenarios {
  with_tool(() => {
    size = words.window_bytes + each(-1, 0, 1, words.window_bytes)
    (long, gap) = ("W".repeat(size), " ".repeat(size))
    volume = "{long}-{gap}\n{gap}{long}-\nb {long}1-\nc-\n1{long} d-\n{gap}“{long}"
    expected = "1{long} (1): 1.1.5\nc (1): 1.1.4\nd (1): 1.1.5\n{long} (1): 1.1.6\n"
      + "{long}1 (1): 1.1.3\n{long}{long}b (1): 1.1.1\n"
    expect rejoined([volume], each("", "-p empty")) == expected.lower_ascii()
  })
}

test "a run of invisible joiners changes no join, even if it's longer than a window"
    with scenarios {
  with_tool(() => {
    plain = "a-\nb'-\nc1-\nd-\n2"
    expected = "2 (1): 1.1.5\nab (1): 1.1.1\nc1 (1): 1.1.3\nd (1): 1.1.4\n"
    run = "\u{ad}".repeat(each(1, words.window_bytes))
    for at in 0..=plain.size {
      before = plain.first_bytes(at)
      expect rejoined([before + run + plain[before.size..]]) == expected
    }
  })
}

test "text that isn't UTF-8 is refused at its own line, even in a second part" with scenarios {
  with_tool(() => {
    write_file("latin1", concat(["a-\nb-\n\u{c}\nf", [u8(0xe9)]]))
    expect run_command("latin1 -j") == CommandResult {
      exit_code: 1,
      stderr: "concord: latin1: page 2, line 2: the text isn't UTF-8\n",
    }
  })
}

test "with --join, whatever fails, only a run that prints the whole concordance exits with 0"
    with scenarios {
  with_tool(() => {
    volume = "head\na con-\n\u{c}head\ncord-\nance"
    arguments = write_inputs([volume], map: "volume 1\npage 1 head 1")
    expect_whole_or_failed("-j {arguments}", "a (1): 1.1.1\nconcordance (1): 1.1.1\n")
  })
}

// Breaks the last word of every line and page, which leaves each word beginning where it did.
fn with_broken_words(volume: Volume, cut: Size) -> Text {
  var text = ""
  for index, (word, gap) in volume {
    first = word.form.first_bytes(1 + (cut + index) % (word.form.size - 1))
    second = word.form[first.size..]
    is_broken = gap is :line | :crlf | :page
      and not first.is_empty()
      and not first.ends_with("’")
      and not second.starts_with("’")
    end = gap.text.trim_prefix(".")
    text.add(if is_broken { "{first}-{end}{second} " } else { word.form + gap.text })
  }

  text
}

test "with --join, breaking words changes nothing, on any cores and in any order" (
  volumes: Edition,
  cut: u8,
  memory_each: SmallMemory,
  core_count: SeveralCores,
) with scenarios {
  edition = volumes + volumes
  broken = edition.map(volume => with_broken_words(volume, cut))
  expected = plain_concordance(edition)
  simulate(only: [], () => with_cores(core_count, () => {
    expect run_on(broken, "-j -m {core_count * memory_each}", sample_table, "the")
      == CommandResult { stdout: expected }
  }))
}

fn hyphenated(scraps: [(Scrap, Bool)]) -> Text {
  scraps
    .map(((scrap, has_hyphen)) => if has_hyphen { "{scrap.text}-\n" } else { "{scrap.text}" })
    .join("")
}

// Counts a letter in every occurrence that a concordance lists.
fn times_listed(letter: Str, output: Str) -> Int {
  output.lines().sum(line => line.cut(' ').0.count(letter) * (line.words().count() - 2))
}

test "with --join, no letter is lost or listed twice" (scraps: List<(Scrap, Bool)>) with scenarios {
  with_tool(() => {
    volume = hyphenated(scraps)
    expect times_listed("b", rejoined([volume], each("", "-p empty")))
      == volume.lower_ascii().count("b")
  })
}

test "with --join, apostrophes' styles and invisible joiners change nothing" (
  scraps: List<(Scrap, Bool)>,
  runs: Runs,
  styles: Styles,
) with scenarios {
  with_tool(() => {
    volume = hyphenated(scraps)
    expect rejoined([sprinkled(restyled(volume, styles), runs)]) == rejoined([volume])
  })
}
