// What counts as a word, and which words are spelled the same.
import server/scenarios { CommandResult, run_command, write_file }
import ../main { with_tool }
import ../words
import ./helpers/harness { run_on }
import ./helpers/retyping { Invisible, Runs, Scrap, Styles, restyled, sprinkled }

data Inputs { volume: List<Scrap>, headword: List<Scrap>, variant: List<Scrap>, stop: List<Scrap> }

fn joined(scraps: [Scrap]) -> Text { scraps.map(scrap => scrap.text).join("") }

// Has `retype` change the files. The editor's words are in the volume too. A drawn table or
// list of exclusions is often refused, and then it has to stay so.
fn expect_no_difference(inputs: Inputs, retype: fn(Str) -> Text) {
  (headword, variant, stop) = (joined(inputs.headword), joined(inputs.variant), joined(inputs.stop))
  volume = "{joined(inputs.volume)} x{headword}x y{variant}y {stop}"
  spellings = "\u{feff}x{headword}x: y{variant}y, a'b # a comment\n\n"
  for (table, exclusions) in [("", ""), (spellings[..], ""), ("", stop[..])] {
    plain = run_on([volume], spellings: table, exclusions: exclusions)
    retyped = run_on([retype(volume)], spellings: retype(table), exclusions: retype(exclusions))
    expect (retyped.exit_code, retyped.stdout) == (plain.exit_code, plain.stdout)
  }
}

test "an apostrophe of any style inside a word belongs to it" with scenarios {
  with_tool(() => {
    expect run_on(["don't don’t don‘t don\u{2bc}t\nM‘Donald and M'Donald\n"]) == CommandResult {
      stdout: "and (1): 1.1.2\ndon't (4): 1.1.1 1.1.1 1.1.1 1.1.1\nm'donald (2): 1.1.2 1.1.2\n",
    }
  })
}

test "no apostrophe belongs at a word's end or beside another, but an ʻokina does" with scenarios {
  with_tool(() => {
    volume = "‘Love,’ \u{2bc}tis dogs\u{2bc} \u{2bc}\nx‘’y x\u{2bc}\u{2bc}y Hawai\u{2bb}i\n"
    expect run_on([volume]) == CommandResult {
      stdout: "dogs (1): 1.1.1\nhawai\u{2bb}i (1): 1.1.2\nlove (1): 1.1.1\ntis (1): 1.1.1\n"
        + "x (2): 1.1.2 1.1.2\ny (2): 1.1.2 1.1.2\n",
    }
  })
}

test "the table and the exclusions may have apostrophes of any style" with scenarios {
  with_tool(() => {
    write_file("a", "o’er don't\u{c}over\n")
    write_file("b", "don‘t\no\u{2bc}er ne'er\n")
    write_file("t", "over: o‘er\nne\u{2bc}er: nere\n")
    write_file("x", "don\u{2bc}t\n")
    expect run_command("a b -s t -x x")
      == CommandResult { stdout: "ne'er (1): 2.1.2\nover (3): 1.1.1 1.2.1 2.1.2\n" }

    expect run_on(["tis\n"], spellings: "tis: \u{2bc}tis\n") == CommandResult {
      exit_code: 1,
      stderr: "concord: table: line 1: \"\u{2bc}tis\" isn't one word\n",
    }
  })
}

test "invisible joiners don't divide a word, however many there are" with scenarios {
  with_tool(() => {
    volume = "o’\u{ad}clock o\u{ad}’clock o'clock\n"
      + "con\u{ad}\u{ad}cord con\u{200d}\u{ad}\u{2060}\u{200c}cord\n"
    expect run_on([volume])
      == CommandResult { stdout: "concord (2): 1.1.2 1.1.2\no'clock (3): 1.1.1 1.1.1 1.1.1\n" }
  })
}

test "an invisible joiner doesn't keep an apostrophe in a word" with scenarios {
  with_tool(() => {
    volume = "cats'\u{34f} cats'\u{ad} \u{ad}cats\nx'\u{ad}'y \u{ad}\u{200d} x'\u{34f}'y\n"
    expect run_on([volume]) == CommandResult {
      stdout: "cats (3): 1.1.1 1.1.1 1.1.1\nx (2): 1.1.2 1.1.2\ny (2): 1.1.2 1.1.2\n",
    }
  })
}

test "invisible joiners in the table and the exclusions are passed over" with scenarios {
  with_tool(() => {
    (spellings, exclusions) = ("\u{2060}love: loue\u{ad}\n\u{ad}\n", "o’\u{ad}clock, \u{200d}\n")
    expect run_on(["loue o'clock love\n"], spellings: spellings, exclusions: exclusions)
      == CommandResult { stdout: "love (2): 1.1.1 1.1.1\n" }
  })
}

test "changing the style of any apostrophes changes nothing" (inputs: Inputs, styles: Styles)
    with scenarios {
  with_tool(() => expect_no_difference(inputs, text => restyled(text, styles)))
}

test "adding invisible joiners anywhere changes nothing" (
  inputs: Inputs,
  runs: Runs,
  styles: Styles,
) with scenarios {
  with_tool(() => expect_no_difference(inputs, text => sprinkled(restyled(text, styles), runs)))
}

test "a run of invisible joiners changes nothing, even if it's longer than a window"
    with scenarios {
  with_tool(() => {
    plain = "a'b c''d e' \u{301}f\ng"
    expected = run_on([plain])
    invisible = each(Invisible.soft_hyphen, Invisible.word_joiner).text
    for size in [words.window_bytes - 4, words.window_bytes, 2 * words.window_bytes + 4] {
      run = invisible.repeat(size / invisible.size)
      for at in 0..=plain.size {
        before = plain.first_bytes(at)
        expect run_on([before + run + plain[before.size..]]) == expected
      }
    }
  })
}

test "bytes that aren't UTF-8 aren't mended by passing over a joiner between them" with scenarios {
  with_tool(() => {
    write_file("split", concat(["a: ", "é".bytes[..1], each(Invisible.all).text, "é".bytes[1..]]))
    result = run_command(each("split", "one -s split", "one -x split"))
    expect result.exit_code == 1 and result.stderr.ends_with("line 1: the text isn't UTF-8\n")
  })
}

test "a word whose letters take four bytes is listed" with scenarios {
  with_tool(() => {
    expect run_on(["guth 𐌲𐌿𐌸 guth\n"])
      == CommandResult { stdout: "guth (2): 1.1.1 1.1.1\n𐌲𐌿𐌸 (1): 1.1.1\n" }
  })
}

test "a letter that would be spelled out with a space stays as it's written" with scenarios {
  with_tool(() => {
    write_file("a", "\u{fdfa} b \u{37a}\rα\u{37a}\r\nyᵉ \u{fdfb} \u{fe70}\n")
    write_file("b", "\u{fdfa}")
    write_file("t", "praise: \u{fdfb}\n")
    write_file("x", "\u{fe70}\n")
    expect run_command("a b -s t -x x") == CommandResult {
      stdout: "b (1): 1.1.1\npraise (1): 1.1.2\nye (1): 1.1.2\n"
        + "\u{37a} (1): 1.1.1\nα\u{37a} (1): 1.1.1\n\u{fdfa} (2): 1.1.1 2.1.1\n",
    }
  })
}

test "ß and œ are letters of their own, though ß is ordered as ss" with scenarios {
  with_tool(() => {
    expect run_on(["Straße STRASSE cœur coeur\nmast maße masse czar\n"]) == CommandResult {
      stdout: "coeur (1): 1.1.1\nczar (1): 1.1.2\ncœur (1): 1.1.1\nmasse (1): 1.1.2\n"
        + "maße (1): 1.1.2\nmast (1): 1.1.2\nstrasse (1): 1.1.1\nstraße (1): 1.1.1\n",
    }
  })
}

test "brackets divide a word, and a raised letter joins its word, but a raised digit doesn't"
    with scenarios {
  with_tool(() => {
    expect run_on(["l[ov]e loveᵃ\nlove²\n"]) == CommandResult {
      stdout: "e (1): 1.1.1\nl (1): 1.1.1\nlove (1): 1.1.2\nlovea (1): 1.1.1\nov (1): 1.1.1\n",
    }
  })
}
