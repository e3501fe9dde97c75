import file_changes
import system { FakeDisk }
import ./scratch
import ./sharing { Share }
import ./tally

with Fs, Disk, FileInfo, FileControl = FakeDisk.new()

data Counted { census: Census, files: List<io.File> }

// Each volume is a share, and there's a core for each.
fn counted(volumes: [[u8]]) -> Counted {
  for index, volume in volumes { io.save("./volume{index}", volume) }
  paths = List<Path>.filled_by(volumes.size, index => "./volume{index}")
  shares = List.filled_by(volumes.size, index => Share { first: index, end: index + 1 })
  files = shares.map(_ => file_changes.create_unnamed("."))
  census = count(Workload { volumes: paths, shares }, Rules {}, files, ".")
  Counted { census, files }
}

fn census_of(volumes: [[u8]]) -> Census { counted(volumes).census }

fn Census.total(self, word: Str) -> tally.Total {
  for form in 1..@forms.count() {
    if @forms.at(u32(form)) == word.bytes { return @tally.total(u32(form)) }
  }

  tally.Total {}
}

fn Counted.replayed(self) -> List<Text> {
  var volumes = List.filled(@census.largest.volume, List<Text>()), volume = 0
  for core, transcribed in @census.transcripts {
    transcribed.replay(@files[core], passage => {
      volume = passage.new_volume else volume
      edit found = volumes[volume]
      if passage.new_volume is not none { found.push("<volume>") }
      var lines = List.filled(passage.breaks.count + 1, List<Text>())
      passage.each_word(
        _ => {},
        (form, line) => lines[line].push(@census.forms.at(form).utf8_lossy()),
      )
      for number, line in lines {
        if number > 0 {
          found.push(if passage.breaks.page_ends.has(number - 1) { "<page>" } else { "<line>" })
        }

        found.extend(line)
      }
    })
  }

  volumes.flatten()
}

test "the transcript has every word and break, and no word runs on into the next volume" {
  found = counted(["a b\n\na\u{c}a", "", "b"])
  census = found.census
  expect found.replayed().join(" ") == "<volume> a b <line> <line> a <page> a <volume> <volume> b"
  expect census.total("a") == tally.Total { count: 3, bytes: " 1.1.1 1.1.3 1.2.1".size }
  expect census.total("b") == tally.Total { count: 2, bytes: " 1.1.1 3.1.1".size }
  expect census.largest == Reference { volume: 3, page: 2, line: 3 }
}

test "a word that crosses the end of a piece is counted once" {
  padding = " ".repeat(words.window_bytes - each(0..=9))
  expect counted([padding + "né’er x"]).replayed() == ["<volume>", "né’er", "x"]
}

test "a word can be longer than a piece" {
  long = "a".repeat(2 * scratch.piece_bytes + 1)
  expect counted(["b {long} c"]).replayed() == ["<volume>", "b", long, "c"]
}

test "a long word is read whole, wherever its characters and its end fall among the pieces" {
  (middle, end) = (each("é", "’a", "\u{2060}𝔞"), each("", "’", "’\u{ad} z", "’’z"))
  for size in 0..12 {
    long = "a".repeat(size) + "a{middle}".repeat(words.window_bytes)
    found = counted([long + end]).replayed().map(word => words.without_invisible(word))
    expect found[1] == words.without_invisible(long)
    expect found[2..].join(" ") == (if end.has('z') { "z" } else { "" })
  }
}

test "text that isn't UTF-8 is refused after a long run of invisible joiners" {
  start = each("\na", "\na'") + "\u{ad}".repeat(each(1, 4) * words.window_bytes)
  expect census_of([concat([start, [u8(each(0xa9, 0xc3))], each("", "b")])]) fails BadText {
    at: Reference { volume: 1, page: 1, line: 2 },
    flaw: :not_utf8,
  }
}

test "a word that's longer than a window is counted with the size of its own reference" {
  long = "a".repeat(words.window_bytes + each(-1, 0, 1))
  census = census_of(["\u{c}".repeat(9) + "\n".repeat(99) + "{long}\u{c}{long}"])
  expect census.total(long) == tally.Total { count: 2, bytes: " 1.10.100 1.11.1".size }
}

test "text that isn't UTF-8 is refused, with its reference" {
  expect census_of(["a", concat(["\u{c}\n\nb", [u8(0xe9)]])]) fails BadText {
    at: Reference { volume: 2, page: 2, line: 3 },
    flaw: :not_utf8,
  }
}

test "a reference's size is counted as its numbers gain digits" {
  census = census_of([" a\n".repeat(10_001) + "\u{c}a".repeat(100)])
  lines = List.filled_by(10_001, i => " 1.1.{i + 1}") + List.filled_by(100, i => " 1.{i + 2}.1")
  expect census.total("a") == tally.Total { count: lines.size, bytes: lines.join("").size }
}

test "the first bad volume is the one that's reported" {
  bad = concat(["\n", [u8(0xe9)]])
  simulate(only: [], () => {
    expect census_of(["a", concat([" ".repeat(words.window_bytes), bad]), bad]) fails BadText {
      at: Reference { volume: 2, page: 1, line: 2 },
      flaw: :not_utf8,
    }
  })
}

test "the first bad volume is reported even if its flaw is only known at its end" {
  old_mac = "\r" + " ".repeat(3 * words.window_bytes)
  simulate(only: [], () => {
    expect census_of(["a\r\n", old_mac, [0xe9]]) fails BadText {
      at: Reference { volume: 2, page: 1, line: 1 },
      flaw: :only_returns,
    }
  })
}

test "cores that meet the same new words at once give each one form" {
  simulate(only: [], () => {
    found = counted(["a b c", "c b d", "d a b"])
    census = found.census
    expect census.forms.count() == 1 + cues.Cue.all.size + 4 and census.total("b").count == 3
    expect found.replayed().join(" ") == "<volume> a b c <volume> c b d <volume> d a b"
  })
}
