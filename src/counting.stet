// The first pass, which reads each volume once, counts its words and transcribes it.
import cores
import file_changes
import io
import ./breaks { Breaks }
import ./census { BadText, Census, Sheet, Work }
import ./cues
import ./finding { Finder }
import ./flaws { LineEnds }
import ./joining { Joiner }
import ./ledger { Ledger }
import ./lexicon { Known }
import ./long_word
import ./pages { PageMap }
import ./places { Reference }
import ./reading
import ./sieve { Sieve }
import ./stages { Stages }
import ./stretch { Stretch }
import ./trimming { Trimmer }
import ./words { Window }
import ./workload { Workload }

// What the editor has asked for, as far as counting has to know.
pub data Rules {
  leaving_out: List<Text> = [],  // spellings that needn't be counted
  map: read PageMap? = none,
  joins: Bool = false,  // whether broken words are rejoined
}

// Counts the volumes on a core for each of the files, which gets that core's transcript. With a
// map, each core makes one more file in `scratch`, for as long as it's counting.
pub fn count(work: Workload, rules: Rules, files: [io.File], scratch: Path) -> Census {
  var known = cues.new_lexicon(work.expected_forms)
  exclusions = Sieve(edit known, rules.leaving_out)
  with Known = take known, Work = Sheet(work.shares, files.size) {
    cores.each(files.size, core => {
      ledger = Ledger(files[core], rules.map, work.expected_forms)
      count_shares(work.volumes, core, Counter(rules, exclusions, ledger, scratch))
    })

    Work.finish(Known.finish())
  }
}

fn count_shares(volumes: [Path], core: Size, take counter: Counter) {
  while Work.next_share() is some(share) {
    for index in share.first..share.end {
      reading.in_pieces(volumes[index], (edit reader) => {
        counter.add_volume(index, edit reader)
      }) catch failure {
        return Work.give_up(index, match failure {
          BadText(bad) => :bad_text(bad)
          io.Error(error) => :failed(error)
        })
      }
    }
  }

  stages = take counter.stages
  counted = stages.finish() catch error { return Work.give_up(volumes.size, :failed(error)) }
  Work.hand_in(core, counted)
}

// Finds the words in one core's volumes, a window at a time, and gives them to the stages.
type Counter {
  stages: Stages,
  at: Reference = places.before_first_volume,  // with the file's own page and line
  window: Box<Window> = Box.of(Window()),
  finder: Box<Finder>,
}

fn Counter.new(rules: Rules, exclusions: Sieve, take ledger: Ledger, scratch: Path) -> Counter {
  // A word that's left out may be a part of one that isn't, so with --join it's dropped by the
  // joiner, and not as soon as it's found.
  on_finding = if rules.joins { sieve.keeping_all } else { exclusions }
  joiner = if rules.joins { some(Joiner(exclusions)) } else { none }
  stages = Stages(new_trimmer(rules.map, scratch), joiner, ledger)
  Counter { stages, finder: Box.of(Finder(on_finding)) }
}

fn new_trimmer(map: read PageMap?, scratch: Path) -> Trimmer? {
  Trimmer(try map, file_changes.create_unnamed(scratch))
}

fn Counter.add_volume(edit self, index: Size, edit reader: io.Reader) {
  @at = places.start_of_volume(index)
  @stages.begin_volume(index)
  var line_ends = LineEnds.neither
  loop {
    is_last = reader.fill(words.window_bytes) < words.window_bytes
    piece = reader.buffered().first_items(words.window_bytes)
    line_ends = line_ends.after(piece)
    covered = @add_piece(piece, is_last)
    if is_last { break }
    reader.skip(covered)
    if covered == 0 { @add_long_word(edit reader) }
  }

  if line_ends is :only_returns {
    fail BadText { at: places.start_of_volume(index), flaw: :only_returns }
  }

  @stages.end_volume()
  if @stages.last_word_page() is some(page) { Work.end_volume(index, page) }
}

// Returns the number of the piece's bytes that were counted.
fn Counter.add_piece(edit self, piece: [u8], is_last: Bool) -> Size {
  covered = @window.value.scan(piece, is_last) catch words.Flawed { offset, flaw } {
    fail BadText { at: reference_after(piece[..offset], @at), flaw }
  }

  @finder.value.find(@window.value)
  found = Stretch {
    breaks: @window.value.breaks,
    forms: @finder.value.found_forms(),
    lines: @finder.value.found_lines(),
    form_count: @finder.value.form_count,
  }

  @stages.add(found, :window(@window.value, covered))
  @at = end_of(found.breaks, @at)
  covered
}

// Counts a word that's too long for a window.
fn Counter.add_long_word(edit self, edit reader: io.Reader) {
  (text, size) = long_word.read(edit reader)
  form = @finder.value.find_long(text[..size])
  (no_breaks, forms, lines) = (Breaks {}, [form], [u32(0)])
  found = Stretch { breaks: no_breaks, forms, lines, form_count: Int(form) + 1 }
  @stages.add(found, :long_word(text[..size], text[size..]))
}

fn end_of(breaks: Breaks, start: Reference) -> Reference {
  require breaks.are_in_order()

  breaks.last_line(start)
}

fn reference_after(text: [u8], start: Reference) -> Reference {
  var at = start
  for byte in text {
    if byte == '\n' { at = at.after(:line) }
    if byte == words.form_feed { at = at.after(:page) }
  }

  at
}
