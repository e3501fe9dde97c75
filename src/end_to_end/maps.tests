// The map of pages, on editions that were worked by hand.
import server/scenarios { CommandResult, read_file, run_command, write_file }
import ../main { with_tool }
import ../map_file
import ../words
import ./helpers/harness { expect_whole_or_failed, run_on, write_inputs }

test "a map gives references as they're printed, without front matter, heads or feet"
    with scenarios {
  with_tool(() => {
    volume = "POEMS\u{c}\u{c}Of loue\n\nv\n\u{c}read on\nvi\n\u{c}1 POEMS\n\nLove is\n\nnot love\n"
      + "\u{c}2 POEMS\nis love\n\u{c}"
    map = "# The first edition\nvolume 1 as IIa\npage 1 skip\npage 3 as v foot 1  # the preface\n\n"
      + "page 5 as 1 head 1 foot 0\n"
    expect run_on([volume], spellings: "love: loue\n", map: map) == CommandResult {
      stdout: "is (2): IIa.1.1 IIa.2.1\nlove (4): IIa.v.1 IIa.1.1 IIa.1.2 IIa.2.1\n"
        + "not (1): IIa.1.2\nof (1): IIa.v.1\non (1): IIa.vi.1\nread (1): IIa.vi.1\n",
    }
  })
}

test "even with an empty map, only lines that have a word are counted" with scenarios {
  with_tool(() => {
    write_file("a", "\n\nrose\r\n \t\r\n* * *\nthe\n\u{ad}\n12\nrose\u{c}\u{c}\nrose\n")
    write_file("b", "\n—\nthe rose\n")
    write_file("x", "the\n")
    expect run_command("a b --pages empty -x x")
      == CommandResult { stdout: "12 (1): 1.1.3\nrose (4): 1.1.1 1.1.4 1.3.1 2.1.1\n" }
  })
}

test "a line of dots isn't counted, and a map's line for a page past the end is ignored"
    with scenarios {
  with_tool(() => {
    expect run_on(["rose\n. . . . .\nrose\u{c}thorn\n"], map: "volume 1 as I\npage 9 as 1\n")
      == CommandResult { stdout: "rose (2): I.1.1 I.1.2\nthorn (1): I.2.1\n" }
  })
}

test "lists stay in reading order, whatever the labels and numbers" with scenarios {
  with_tool(() => {
    map = "volume 3 as A\npage 1 as 20\npage 2 as 3\npage 3 as iii\n"
      + "volume 2 as Z\npage 1 as 11\npage 40 skip\nvolume 1 as Z\npage 1 as 9\n"
    expect run_on(["sea\u{c}sea\u{c}", "sea\u{c}\n", "sea\u{c}sea\u{c}sea", "sea"], map: map)
      == CommandResult { stdout: "sea (7): Z.9.1 Z.10.1 Z.11.1 A.20.1 A.3.1 A.iii.1 4.1.1\n" }
  })
}

test "a setting holds through skipped pages, but not into the next volume" with scenarios {
  with_tool(() => {
    volume =
      "top\nsun\nend\nend\u{c}plate\nplate\nplate\nplate\u{c}top\nplate\u{c}end\nend\u{c}\u{c}"
        + "top\n\nsun\nmoon\n\nend\n\nend\n\n"
    map = "volume 1\npage 1 foot 2 head 1\npage 2 skip\npage 3 foot 0\npage 4 foot 2 as 2\n"
    expect run_on([volume, "top\nsun\n"], map: map)
      == CommandResult { stdout: "moon (1): 1.4.2\nsun (3): 1.1.1 1.4.1 2.1.2\ntop (1): 2.1.1\n" }
  })
}

test "the longest labels and numbers fill their space, streamed or not" with scenarios {
  with_tool(() => {
    map = "volume 1 as Supplement12\npage 1 as xxxviii\npage 4 as 9999\npage 6 as mmmcmxcviii\n"
      + "page 8 as 999999999\n"
    numbers = "xxxviii xxxix xl 9999 10000 10000 mmmcmxcviii mmmcmxcix 999999999"
    references = numbers.words().map(number => " Supplement12.{number}.1").join("")
    expect run_on(
      ["o\u{c}o\u{c}o\u{c}o\u{c}o o\u{c}o\u{c}o\u{c}o ah\u{c}"],
      each("-m 8", ""),
      map: map,
    ) == CommandResult { stdout: "ah (1): Supplement12.999999999.1\no (9):{references}\n" }
  })
}

test "a map that's refused prints nothing, and leaves the old output" with scenarios {
  with_tool(() => {
    write_file("out", "last year's")
    (map, message) = each(
      (
        "volume 1 as II\npage 1 as 5\nvolume 2 as II\npage 1 as 7\n",
        "two pages would both be II.7",
      ),
      ("volume 1\npage 2 as mmmcmxcix\n", "page 3 of volume 1 would pass mmmcmxcix"),
      ("\nvolume 3\n", "map: line 2: that volume wasn't named"),
      ("volume 1\npage 1 as iiii\n", "map: line 2: {map_file.Mistake.bad_page_number.message}"),
    )

    expect run_on(["one\u{c}two\u{c}three\n", "four\n"], each("", "-o out"), map: map)
      == CommandResult { exit_code: 1, stderr: "concord: {message}\n" }
    expect read_file("out") == "last year's"
  })
}

test "text that isn't UTF-8 is refused where it's left out, with the file's own page and line"
    with scenarios {
  with_tool(() => {
    write_file("latin1", concat(["a\u{c}\n\nb\n\ncaf", [u8(0xe9)]]))
    write_file(
      "map",
      "volume 1 as I\npage 1 as x\npage 2 {each("skip", "head 9", "foot 1", "as 7")}",
    )
    expect run_command("latin1 -p map") == CommandResult {
      exit_code: 1,
      stderr: "concord: latin1: page 2, line 5: the text isn't UTF-8\n",
    }
  })
}

// The first words would have the cues' forms, if those weren't set aside.
test "without --join, no word is taken for a cue" with scenarios {
  with_tool(() => {
    volume = "a b c\nc b a\n"
    expect run_on([volume], map: "volume 1\npage 1 {each("head 1", "foot 1")}")
      == CommandResult { stdout: "a (1): 1.1.1\nb (1): 1.1.1\nc (1): 1.1.1\n" }
  })
}

test "a headword is counted without its forms that are only left out" with scenarios {
  with_tool(() => {
    expect run_on(
      ["Loue ardour Élan\nlove\nélan loue"],
      spellings: "love: loue\nzeal: ardour",
      map: "volume 1\npage 1 head 1 foot 1",
    ) == CommandResult { stdout: "love (1): 1.1.1\n" }
    expect run_on(["a b"], map: "volume 1\npage 1 skip") == CommandResult {}
  })
}

test "a volume's last word may be one that's excluded or left out" with scenarios {
  with_tool(() => {
    (volume, settings) = each(
      ("a\u{c}the", "page 2 as 1"),
      ("a\u{c}b", "page 2 as 1 head 1"),
      ("a\u{c}\u{c}b", "page 2 as 1\npage 3 skip"),
    )

    expect run_on([volume], exclusions: "the", map: "volume 1\n{settings}")
      == CommandResult { exit_code: 1, stderr: "concord: two pages would both be 1.1\n" }
    expect run_on(["a\u{c}* *\n\u{c}"], map: "volume 1\n{settings}")
      == CommandResult { stdout: "a (1): 1.1.1\n" }
  })
}

test "a line is counted once, even if it or its word is longer than a window" with scenarios {
  with_tool(() => {
    size = words.window_bytes + each(-2, 0, 1, words.window_bytes)
    (long, gap) = ("w".repeat(size), " ".repeat(size))
    volume = "{long}\n{gap}\n{long} a\nb{gap}{gap}\n{gap}c{gap}d\n{long}"
    expect run_on([volume], map: "volume 1 as IV\npage 1 as iii head 1 foot 1") == CommandResult {
      stdout: "a (1): IV.iii.1\nb (1): IV.iii.2\nc (1): IV.iii.3\nd (1): IV.iii.3\n"
        + "{long} (1): IV.iii.1\n",
    }
  })
}

// The first page is too long to be held in memory.
test "with a map, whatever fails, only a run that prints the whole concordance exits with 0"
    with scenarios {
  with_tool(() => {
    volume = "head\nb\n" + "a ".repeat(20_000) + "\u{c}head\nc\nfoot"
    arguments = write_inputs([volume], map: "volume 1 as I\npage 1 head 1 foot 1")
    expect_whole_or_failed(arguments, "b (1): I.1.1\nc (1): I.2.1\n")
  })
}
