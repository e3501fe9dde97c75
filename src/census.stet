// Hands the volumes out to the cores, a share at a time, and gathers what they count.
import io
import ./flaws { Flaw }
import ./ledger { Counted }
import ./lexicon { Forms }
import ./places { Reference }
import ./sharing { Share }
import ./tally { Tally }
import ./transcript { Transcript }

pub data BadText { at: Reference, flaw: Flaw }

pub data Census {
  forms: Forms,
  tally: Tally,
  transcripts: List<Transcript>,  // one for each core
  largest: Reference,             // the largest volume, page and line, which needn't occur together
  last_word_pages: List<Size>,    // with a map, the page of each volume's last word, or 0
}

pub locked port Work = Sheet { next_share, end_volume, give_up, hand_in, finish }

// The shares that are still to be counted, and what has come of the others.
pub type Sheet {
  waiting: List<Share>,  // the last is next
  tally: Tally = Tally(),
  transcripts: List<Transcript>,
  largest: Reference = places.before_first_volume,
  last_word_pages: List<Size> = [],
  first_failure: (Size, Failure)? = none,  // with its volume
}

pub type Failure = bad_text(BadText) | failed(io.Error)

pub fn Sheet.new(shares: [Share], core_count: Size) -> Sheet {
  Sheet { waiting: shares.reversed(), transcripts: List.filled(core_count, Transcript()) }
}

pub fn Sheet.next_share(edit self) -> Share? { @waiting.pop() }

pub fn Sheet.end_volume(edit self, index: Size, last_word_page: Size) {
  @last_word_pages.grow_to(index + 1, 0)
  @last_word_pages[index] = last_word_page
}

// The earlier shares have all begun, and go on. So the failure that's reported is the one that a
// single core would have met.
pub fn Sheet.give_up(edit self, volume: Size, take failure: Failure) {
  @waiting.clear()
  if @first_failure is some((earlier, _)) and earlier < volume { return }
  @first_failure = (volume, failure)
}

pub fn Sheet.hand_in(edit self, core: Size, take counted: Counted) {
  @tally.merge(take counted.tally)
  @transcripts[core] = take counted.transcript
  @largest = @largest.widened_to(counted.largest)
}

pub fn Sheet.finish(edit self, take forms: Forms) -> Census fails BadText | io.Error {
  match @first_failure {
    some((_, :bad_text(bad))) => fail bad
    some((_, :failed(error))) => fail error
    none => Census {
      forms,
      tally: replace(edit @tally, Tally()),
      transcripts: replace(edit @transcripts, []),
      largest: @largest,
      last_word_pages: @last_word_pages,
    }
  }
}
