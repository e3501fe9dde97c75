// The editor's table and exclusions.
import server/scenarios { CommandResult, run_command, write_file }
import ../main { with_tool }
import ./helpers/harness { run_on }

test "the editor's table and exclusions" with scenarios {
  with_tool(() => {
    write_file("table", "ego: I\nbe: bee\nnor: or, not")
    write_file("stop", "to")
    expect run_command("one two -s table -x stop") == CommandResult {
      stdout: "be (2): 1.1.1 1.1.2\nego (3): 1.2.1 2.3.2 2.3.2\nnor (3): 1.1.1 1.1.1 1.2.1\n",
    }

    write_file("stop", "to be or not I")
    expect run_command("one two -x stop") == CommandResult {}
  })
}

test "a mistake in the table or the exclusions is reported with its line" with scenarios {
  with_tool(() => {
    write_file("table", "than: then\nthem: then")
    expect run_command("one -s table") == CommandResult {
      exit_code: 1,
      stderr: "concord: table: line 2: \"then\" can't be under both \"than\" and \"them\"\n",
    }

    write_file("stop", "to-day")
    expect run_command("one -x stop") == CommandResult {
      exit_code: 1,
      stderr: "concord: stop: line 1: \"to-day\" isn't one word\n",
    }
  })
}

test "excluding a spelling excludes its headword, and one that never occurs isn't listed"
    with scenarios {
  with_tool(() => {
    expect run_on(
      ["the ye Ye love\nloue and\n"],
      spellings: "the: ye\nlove: loue\nzeal: ardour\n",
      exclusions: "ye\n",
    ) == CommandResult { stdout: "and (1): 1.1.2\nlove (2): 1.1.1 1.1.2\n" }
  })
}

test "a table's line with two words before its colon has no headword" with scenarios {
  with_tool(() => {
    expect run_on(["love\n"], spellings: "love: loue\ntrue love: truloue\n") == CommandResult {
      exit_code: 1,
      stderr: "concord: table: line 2: expected a headword, a colon and its other spellings\n",
    }
  })
}

test "a spelling of two words is refused" with scenarios {
  with_tool(() => {
    spellings = "love: loue\nmyself: myselfe, my selfe\n"
    expect run_on(["my love\nI my selfe come\n"], spellings: spellings) == CommandResult {
      exit_code: 1,
      stderr: "concord: table: line 2: \"my selfe\" isn't one word\n",
    }
  })
}

test "spacing around an item, empty items and spaces between exclusions are allowed"
    with scenarios {
  with_tool(() => {
    spellings = "love:\tloue ,, luv,  # two old ones\r\nmyself : myselfe\nalone:\n"
    volume = "my loue\nI myselfe come\nluv my selfe\n"
    expect run_on([volume], spellings: spellings, exclusions: "I come\n") == CommandResult {
      stdout: "love (2): 1.1.1 1.1.3\nmy (2): 1.1.1 1.1.3\nmyself (1): 1.1.2\nselfe (1): 1.1.3\n",
    }
  })
}
