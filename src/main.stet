// The command line, its messages and its exit codes.
import cli
import cores
import file_changes
import io
import settings
import sockets
import system
import unix
import ./census { BadText }
import ./clashes { Clash }
import ./concordance { Concordance }
import ./counting { Rules }
import ./editorial { Editorial }
import ./editors_file { BadLine }
import ./input_guard { OutputIsInput }
import ./map_file
import ./output
import ./pages { PageMap }
import ./reading
import ./sharing { Budget }
import ./workload { Workload }

// Lists every word of an edition, with the volume, page and line of each occurrence. Each VOLUME is
// a UTF-8 text, in which a form feed ends a page.
data Options {
  volumes: Volumes,
  spellings: cli.File?,  // a table of equivalent spellings, with lines like "love: loue, luv"
  exclude: cli.File?,  // a list of words to leave out
  pages: cli.File?,  // a map of the printed pages, with lines like "page 25 as 1 head 1"
  join: Bool,  // rejoin words that a hyphen breaks at the end of a line or a page
  memory: Memory = Memory { bytes: 8 << 20 },  // the memory for occurrences, such as 512K or 64M
  out: cli.File?,  // save the concordance here, instead of printing it
  scratch: cli.File?,  // the folder for scratch files, instead of $TMPDIR or /tmp
}

Options is cli.Cli {
  volumes as "VOLUME"
  spellings as "-s --spellings FILE"
  exclude as "-x --exclude FILE"
  pages as "-p --pages FILE"
  join as "-j --join"
  memory as "-m --memory SIZE"
  out as "-o --out FILE"
  scratch as "--scratch FOLDER"
}

type Volumes = List<cli.File> where it.size > 0

const least_memory = 8

data Memory { bytes: Size }

Memory is Shown {
  fn text(self) -> Text {
    if @bytes % (1 << 20) == 0 { "{@bytes >> 20}M" } else { "{@bytes}" }
  }
}

Memory is FromText {
  misfit = "must be a size of at least 8 bytes, such as 512K or 64M"

  fn read(text: Str) -> Memory? {
    bytes = try Size.of(try settings.SizeBase.binary.parse_size(text))
    if bytes < least_memory { none } else { Memory { bytes } }
  }
}

// Something is wrong in one of the editor's files.
data BadInput { message: Text }

fn Options.inputs(self) -> List<Path> {
  var inputs = @volumes.map(volume => volume.path())
  if @spellings is some(table) { inputs.push(table.path()) }
  if @exclude is some(list) { inputs.push(list.path()) }
  if @pages is some(map) { inputs.push(map.path()) }
  inputs
}

fn bad_line<M: Shown>(file: cli.File, line: BadLine<M>) -> BadInput {
  reason = match line.fault {
    :in_text(flaw) => "{flaw.message}"
    :mistake(mistake) => "{mistake}"
  }

  BadInput { message: "{file}: line {line.number}: {reason}" }
}

fn read_editorial(options: Options) -> Editorial {
  var decisions = Editorial()
  if options.spellings is some(file) {
    decisions = Editorial.from_table(reading.whole(file.path())) catch BadLine(line) {
      fail bad_line(file, line)
    }
  }

  if options.exclude is some(file) {
    decisions.exclude(reading.whole(file.path())) catch BadLine(line) { fail bad_line(file, line) }
  }

  decisions
}

fn read_map(options: Options) -> PageMap? {
  file = try options.pages
  map_file.parse(reading.whole(file.path()), options.volumes.size) catch BadLine(line) {
    fail bad_line(file, line)
  }
}

fn prepare(
  options: Options,
  take decisions: Editorial,
  take map: PageMap?,
  core_count: Size,
) -> Concordance {
  claim if succeeds { result.budget.total == options.memory.bytes }
  claim before Concordance.prepare(_, _, _, _, used) {
    if used is some(given) { clashes.check(given, _) returned _ }
  }

  work = Workload.of(options.volumes.map(volume => volume.path()), core_count)
  scratch = options.scratch?.path() else io.temp_folder()
  file_count = min(core_count, work.shares.size)
  files = List.filled_by(file_count, _ => file_changes.create_unnamed(scratch))
  rules = Rules { leaving_out: decisions.excluded_spellings(), map, joins: options.join }
  census = counting.count(work, rules, files, scratch) catch BadText { at, flaw } {
    volume = options.volumes[at.volume - 1]
    fail BadInput { message: "{volume}: page {at.page}, line {at.line}: {flaw.message}" }
  }

  if map is some(given) { clashes.check(given, census.last_word_pages) }
  Concordance.prepare(census, decisions, Budget(options.memory.bytes, core_count), files, map)
}

fn build(options: Options, core_count: Size) {
  claim before output.save_or_print(out, _) {
    if out is some(path) {
      input_guard.is_an_input(path, options.inputs()) returned false
    }
  }

  claim before output.print(_) {
    input_guard.prints_into_an_input(options.inputs(), :give_up) returned false
  }

  claim never uses Stdout except [output.print, io.save_or_print]
  claim if succeeds { output.save_or_print returned _ }

  out = options.out?.path()
  input_guard.check_before_reading(out, options.inputs())
  var decisions = read_editorial(options), map = read_map(options)
  output.save_or_print(out, () => {
    // A closure doesn't own these, so passing them would copy them, and the originals would take up
    // memory until the run ends.
    prepared = prepare(options, replace(edit decisions, Editorial()), map.take(), core_count)
    if out is none { input_guard.check_before_printing(options.inputs()) }
    prepared
  })
}

fn run(options: Options, core_count: Size) -> u8 {
  claim result != 0 or build returned _

  build(options, core_count) catch failure {
    return match failure {
      BadInput(bad) => io.report(1, "concord: {system.unquoted_line(bad.message)}")
      Clash(clash) => io.report(1, "concord: {system.unquoted_line("{clash}")}")
      concordance.ReferencesTooLarge(_) =>
        io.report(1, "concord: the largest volume, page and line numbers need more than 63 bits")
      OutputIsInput(:saved) => cli.report(cli.invalid("concord", "--out is one of the inputs"))
      OutputIsInput(:printed) =>
        cli.report(cli.invalid("concord", "standard output is one of the inputs"))
      // A reader that goes away, as `| head` does, ends the tool quietly.
      io.Error { reason: :closed, .. } if options.out is none => unix.SignalKind.pipe.exit_code()
      io.Error(error) => io.report(3, "concord: {error}")
    }
  }

  0
}

// If a repeated option took its last value, one of the editor's files would be ignored, and --out
// could replace it.
fn read_options() -> Options { cli.read<Options>("concord", reject_repeats: true) }

fn main() -> u8 {
  options = read_options() catch e { return cli.report(e) }
  core_count = sharing.core_count(options.memory.bytes, cores.count())
  if options.out is none { return run(options, core_count) }

  // A signal cancels the run, so that the unfinished output's temporary file is removed.
  (exit_code, received) =
    sockets.until_signal([:int, :term, :hup], 5s, () => run(options, core_count))
  if received is some(signal) { Signals.exit_with_signal(signal) }
  exit_code
}
