// The way that one core's words take, once they've been found:
//
//   prompter (with --join) -> trimmer (with a map) -> joiner (with --join) -> ledger
//
// A stage that isn't needed is passed by.
import ./cues { Prompter }
import ./joining { Joiner }
import ./ledger { Counted, Ledger }
import ./stretch { Stretch }
import ./trimming { Trimmer }
import ./words { Window }

// The text that a stretch's words were found in.
pub type Source =
  | window(read Window, size: Size)
  | long_word(word: [u8], gap: [u8])  // one word, and any text that was read after it

fn Source.lines_with_words(self) -> List<Bool> {
  match self {
    :window(window, _) => window.lines_with_words()
    :long_word(_, _) => [true]
  }
}

pub type Stages { prompter: Prompter?, trimmer: Trimmer?, recorder: Recorder }

pub fn Stages.new(take trimmer: Trimmer?, take joiner: Joiner?, take ledger: Ledger) -> Stages {
  prompter = joiner.map(_ => Prompter())
  Stages { prompter, trimmer, recorder: Recorder { joiner, ledger } }
}

pub fn Stages.begin_volume(edit self, index: Size) {
  if edit @prompter is some(prompter) { prompter = Prompter() }
  if edit @trimmer is some(trimmer) { trimmer.begin_volume(index) }
  @recorder.begin_volume(index)
}

pub fn Stages.add(edit self, found: Stretch, source: Source) {
  var stretch = found
  if edit @prompter is some(prompter) {
    match source {
      :window(window, size) => prompter.read_window(window, size, found.forms, found.lines)
      :long_word(word, gap) => prompter.read_word(word, found.forms[0], gap)
    }

    stretch = Stretch { ..found, forms: prompter.forms, lines: prompter.lines }
  }

  edit trimmer = @trimmer else return @recorder.add(stretch)
  trimmer.add(stretch, source.lines_with_words(), kept => @recorder.add(kept))
}

// Passes on all that the stages still hold.
pub fn Stages.end_volume(edit self) {
  if edit @trimmer is some(trimmer) { trimmer.end_volume(kept => @recorder.add(kept)) }
  @recorder.end_volume()
}

// With a map, returns the page of the latest volume's last word, or 0 if it has none.
pub fn Stages.last_word_page(self) -> Size? { @trimmer?.last_word_page }

pub fn Stages.finish(take self) -> Counted {
  ledger = take @recorder.ledger
  ledger.finish()
}

// The stages after the trimmer, which only see the lines that are counted.
type Recorder { joiner: Joiner?, ledger: Ledger }

fn Recorder.begin_volume(edit self, index: Size) {
  if edit @joiner is some(joiner) { joiner.begin_volume(index) }
  @ledger.begin_volume(index)
}

fn Recorder.add(edit self, stretch: Stretch) {
  edit joiner = @joiner else return @ledger.add(stretch)
  joiner.add(stretch, whole => @ledger.add(whole))
}

fn Recorder.end_volume(edit self) {
  if edit @joiner is some(joiner) { joiner.end_volume(whole => @ledger.add(whole)) }
}
