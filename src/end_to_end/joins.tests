// Rejoining broken words, with --join.
import server/scenarios { CommandResult, run_command, write_file }
import ../main { with_cores, with_tool }
import ../words
import ./helpers/editions {
  Edition, SeveralCores, SmallMemory, Volume, plain_concordance, sample_table,
}
import ./helpers/harness { expect_whole_or_failed, run_on, write_inputs }
import ./helpers/retyping { Runs, Scrap, Styles, restyled, sprinkled }

// Returns what's printed for some volumes, with --join.
fn rejoined(volumes: [Text], options: Str = "", map: Str? = none) -> Text {
  result = run_on(volumes, "--join {options}", map: map)
  expect result.exit_code == 0 and result.stderr == ""
  result.stdout
}

fn rejoined_with_map(volume: Str, settings: Str) -> Text {
  rejoined([volume], map: "volume 1\n{settings}")
}

// Breaks the last word of every line and page, which leaves each word beginning where it did.
fn with_broken_words(volume: Volume, cut: Size) -> Text {
  var text = ""
  for index, (word, gap) in volume {
    first = word.form.first_bytes(1 + (cut + index) % (word.form.size - 1))
    second = word.form[first.size..]
    is_broken = gap is :line | :crlf | :page
      and not first.is_empty()
      and not first.ends_with("’")
      and not second.starts_with("’")
    end = gap.text.trim_prefix(".")
    text.add(if is_broken { "{first}-{end}{second} " } else { word.form + gap.text })
  }

  text
}

fn hyphenated(scraps: [(Scrap, Bool)]) -> Text {
  scraps
    .map(((scrap, has_hyphen)) => if has_hyphen { "{scrap.text}-\n" } else { "{scrap.text}" })
    .join("")
}

// Counts a letter in every occurrence that a concordance lists.
fn times_listed(letter: Str, output: Str) -> Int {
  output.lines().sum(line => line.cut(' ').0.count(letter) * (line.words().count() - 2))
}

test "a broken word is listed whole at the line where it begins, but only with -j" with scenarios {
  with_tool(() => {
    write_file("a", "A con-\ncordance of love,\nand a concordance.\n")
    (first, last) = ("a (2): 1.1.1 1.1.3\nand (1): 1.1.3\n", "love (1): 1.1.2\nof (1): 1.1.2\n")
    expect run_command("-j a")
      == CommandResult { stdout: "{first}concordance (2): 1.1.1 1.1.3\n{last}" }
    expect run_command("a") == CommandResult {
      stdout: "{first}con (1): 1.1.1\nconcordance (1): 1.1.3\ncordance (1): 1.1.2\n{last}",
    }
  })
}

test "spacing, blank lines and page breaks may come between the parts" with scenarios {
  with_tool(() => {
    volume = "true al- \t\r\n\r\n \tters not\r\nbrief ho\u{2010}\n\n\u{c}urs and we-\u{c}eks go\n"
    expect rejoined([volume])
      == "alters (1): 1.1.1\nand (1): 1.2.1\nbrief (1): 1.1.4\n"
        + "go (1): 1.3.1\nhours (1): 1.1.4\nnot (1): 1.1.3\ntrue (1): 1.1.1\nweeks (1): 1.2.1\n"
  })
}

test "the table and the exclusions see the whole word, and not its parts" with scenarios {
  with_tool(() => {
    write_file("s", "love: loue\nbehold: lo\n")
    write_file("x", "the upon me\n")
    expect rejoined(["the THE-\natre lo-\nue up-\non the-\nme lo\n"], "-s s -x x")
      == "behold (1): 1.1.5\nlove (1): 1.1.2\ntheatre (1): 1.1.1\ntheme (1): 1.1.4\n"
  })
}

test "a word may be broken twice, and is spelled as if it had been written whole" with scenarios {
  with_tool(() => {
    volume = "im-\npedi-\nment's self-\nlove self-love ΚΟΣ-\nΜΟΣ κοσμος café-\ns end\n"
    expect rejoined([volume], "-m 8")
      == "cafés (1): 1.1.5\nend (1): 1.1.6\n"
        + "impediment's (1): 1.1.1\nlove (1): 1.1.4\nself (1): 1.1.4\nselflove (1): 1.1.3\n"
        + "κοσμος (2): 1.1.4 1.1.5\n"
  })
}

test "nothing is joined across a dash, other punctuation or a digit" with scenarios {
  with_tool(() => {
    volume = "a—\nb--\nc\u{2011}\nd -\ne-\n“f-\n* * *\ng 1914-\n18 h-\n2 3-\ni\n"
    expect rejoined([volume])
      == "18 (1): 1.1.9\n1914 (1): 1.1.8\n2 (1): 1.1.10\n3 (1): 1.1.10\n"
        + "a (1): 1.1.1\nb (1): 1.1.2\nc (1): 1.1.3\nd (1): 1.1.4\ne (1): 1.1.5\nf (1): 1.1.6\n"
        + "g (1): 1.1.8\nh (1): 1.1.9\ni (1): 1.1.11\n"
  })
}

test "nothing is joined from one volume to the next" with scenarios {
  with_tool(() => {
    expect rejoined(["some-\nthing some-\n", "thing some-"])
      == "some (2): 1.1.2 2.1.1\nsomething (1): 1.1.1\nthing (1): 2.1.1\n"
    expect rejoined(["a-", "", "\nb", "-\nc"]) == "a (1): 1.1.1\nb (1): 3.1.2\nc (1): 4.1.2\n"
  })
}

test "with a map, a word is joined across a foot, a skipped page and a head" with scenarios {
  with_tool(() => {
    volume = "POEMS\na con-\n— 7 —\n\u{c}A plate\n* * *\n\u{c}8 POEMS\n\ncordance\nends\n[8]"
    expect rejoined_with_map(volume, "page 1 as 7 head 1 foot 1\npage 2 skip\npage 3 as 8")
      == "a (1): 1.7.1\nconcordance (1): 1.7.1\nends (1): 1.8.2\n"
  })
}

test "with a map, a first part that's an excluded word is still joined" with scenarios {
  with_tool(() => {
    volume = "POEMS\nin the the-\n7\n\u{c}A plate\n* * *\n\u{c}POEMS\natre the end\n8\n"
    map = "volume 1 as II\npage 1 as 7 head 1 foot 1\npage 2 skip\npage 3 as 8\n"
    expect run_on([volume], "-j", exclusions: "the\n", map: map)
      == CommandResult { stdout: "end (1): II.8.1\nin (1): II.7.1\ntheatre (1): II.7.1\n" }
  })
}

test "a word that the map leaves out is never a part" with scenarios {
  with_tool(() => {
    expect rejoined_with_map("head-\na\nfoot-\u{c}head\nb-\nfoot", "page 1 head 1 foot 1")
      == "a (1): 1.1.1\nb (1): 1.2.1\n"
    expect rejoined_with_map("title-\u{c}a", "page 1 skip\npage 2 as 1") == "a (1): 1.1.1\n"
  })
}

test "with a map, a line that has no word keeps the parts apart, unless it's by a head or a foot"
    with scenarios {
  with_tool(() => {
    expect rejoined_with_map("a-\n* * *\nb", "") == "a (1): 1.1.1\nb (1): 1.1.2\n"
    between = each(
      "*\nfoot\u{c}head\n",
      "foot\n*\u{c}head\n",
      "foot\u{c}*\u{c}head\n",
      "foot\u{c}*\nhead\n",
      "foot\u{c}head\n*\n",
    )

    expect rejoined_with_map("head\na-\n{between}b\nfoot", "page 1 head 1 foot 1")
      == "ab (1): 1.1.1\n"
  })
}

test "a word is joined across a rule under a running head or over the footnotes" with scenarios {
  with_tool(() => {
    volume = "HEAD\nthe con-\n______\nA note\n* * *\n\u{c}===\nHEAD\n______\ncordance is al-\n"
      + "* * *\nways so-\nnote\n\u{c}HEAD\n______\nnote\n\u{c}HEAD\nber\nnote\n"
    expect rejoined_with_map(volume, "page 1 head 1 foot 1\n")
      == "al (1): 1.2.1\nconcordance (1): 1.1.1\nis (1): 1.2.1\nsober (1): 1.2.2\n"
        + "the (1): 1.1.1\nways (1): 1.2.2\n"
  })
}

test "a rule is only passed over at the end of a page that has a head or a foot there"
    with scenarios {
  with_tool(() => {
    volume = "HEAD\nbe-\n___\n\u{c}HEAD\n___\ncome for-\n\u{c}HEAD\n___\nget up-\n"
      + "\u{c}___\non to-\n___\nnote\n\u{c}day\nnote\n"
    expect rejoined_with_map(volume, "page 1 head 1\npage 4 head 0 foot 1\n")
      == "be (1): 1.1.1\ncome (1): 1.2.1\nforget (1): 1.2.1\non (1): 1.4.1\n"
        + "today (1): 1.4.1\nup (1): 1.3.1\n"
  })
}

test "a page that has only a second part still has a word, and so can clash" with scenarios {
  with_tool(() => {
    expect run_on(["con-\u{c}cordance"], "-j", map: "volume 1\npage 2 as 1")
      == CommandResult { exit_code: 1, stderr: "concord: two pages would both be 1.1\n" }
  })
}

test "a break is found wherever a window ends in it" with scenarios {
  with_tool(() => {
    text = "né\u{2010} \r\n\u{c} e’s b’-\nc"
    options = each("", "-p empty")
    for cut in 0..=text.size {
      expect rejoined([" ".repeat(words.window_bytes - cut) + text], options)
        == "b (1): 1.2.1\nc (1): 1.2.2\nnée's (1): 1.1.1\n"
    }
  })
}

test "a part, or the space between two, may be longer than a window" with scenarios {
  with_tool(() => {
    size = words.window_bytes + each(-1, 0, 1, words.window_bytes)
    (long, gap) = ("W".repeat(size), " ".repeat(size))
    volume = "{long}-{gap}\n{gap}{long}-\nb {long}1-\nc-\n1{long} d-\n{gap}“{long}"
    expected = "1{long} (1): 1.1.5\nc (1): 1.1.4\nd (1): 1.1.5\n{long} (1): 1.1.6\n"
      + "{long}1 (1): 1.1.3\n{long}{long}b (1): 1.1.1\n"
    expect rejoined([volume], each("", "-p empty")) == expected.lower_ascii()
  })
}

test "a run of invisible joiners changes no join, even if it's longer than a window"
    with scenarios {
  with_tool(() => {
    plain = "a-\nb'-\nc1-\nd-\n2"
    expected = "2 (1): 1.1.5\nab (1): 1.1.1\nc1 (1): 1.1.3\nd (1): 1.1.4\n"
    run = "\u{ad}".repeat(each(1, words.window_bytes))
    for at in 0..=plain.size {
      before = plain.first_bytes(at)
      expect rejoined([before + run + plain[before.size..]]) == expected
    }
  })
}

test "text that isn't UTF-8 is refused at its own line, even in a second part" with scenarios {
  with_tool(() => {
    write_file("latin1", concat(["a-\nb-\n\u{c}\nf", [u8(0xe9)]]))
    expect run_command("latin1 -j") == CommandResult {
      exit_code: 1,
      stderr: "concord: latin1: page 2, line 2: the text isn't UTF-8\n",
    }
  })
}

test "with --join, whatever fails, only a run that prints the whole concordance exits with 0"
    with scenarios {
  with_tool(() => {
    volume = "head\na con-\n\u{c}head\ncord-\nance"
    arguments = write_inputs([volume], map: "volume 1\npage 1 head 1")
    expect_whole_or_failed("-j {arguments}", "a (1): 1.1.1\nconcordance (1): 1.1.1\n")
  })
}

test "with --join, breaking words changes nothing, on any cores and in any order" (
  volumes: Edition,
  cut: u8,
  memory_each: SmallMemory,
  core_count: SeveralCores,
) with scenarios {
  edition = volumes + volumes
  broken = edition.map(volume => with_broken_words(volume, cut))
  expected = plain_concordance(edition)
  simulate(only: [], () => with_cores(core_count, () => {
    expect run_on(broken, "-j -m {core_count * memory_each}", sample_table, "the")
      == CommandResult { stdout: expected }
  }))
}

test "with --join, no letter is lost or listed twice" (scraps: List<(Scrap, Bool)>) with scenarios {
  with_tool(() => {
    volume = hyphenated(scraps)
    expect times_listed("b", rejoined([volume], each("", "-p empty")))
      == volume.lower_ascii().count("b")
  })
}

test "with --join, apostrophes' styles and invisible joiners change nothing" (
  scraps: List<(Scrap, Bool)>,
  runs: Runs,
  styles: Styles,
) with scenarios {
  with_tool(() => {
    volume = hyphenated(scraps)
    expect rejoined([sprinkled(restyled(volume, styles), runs)]) == rejoined([volume])
  })
}
