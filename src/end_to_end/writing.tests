// Printing and saving the concordance, and scratch files, even when the disk fails.
import file_details
import io
import server/scenarios {
  CommandResult, check_all_or_nothing, main_host, read_file, run_command, start_command, write_file,
}
import ../main { listed, with_cores, with_tool }
import ./helpers/harness { expect_whole_or_failed }

// The simulated machine has no /dev/stdout of its own.
fn redirect_stdout(to: Path) {
  io.make_folders("/dev")
  file_details.make_symlink(to, "/dev/stdout")
}

test "a reader that goes away ends the tool with 141" with scenarios {
  with_tool(() => {
    process = start_command("one")
    process.close_output()
    expect process.wait_for_exit(1m) == 141
  })
}

test "--out replaces a file only with a whole concordance" with scenarios {
  with_tool(() => {
    write_file("out", "last year's")
    expect run_command("one lost -o out").exit_code == 3
    expect read_file("out") == "last year's"
    expect run_command("one empty two -o out") == CommandResult {}
    expect read_file("out") == listed
  })
}

test "--out can't be one of the inputs" with scenarios {
  with_tool(() => {
    write_file("table", "be: bee")
    write_file("stop", "to")
    write_file("map", "volume 1 as I\n")
    out = each("two", "./table", "stop", "map")
    before = read_file(out)
    expect run_command("one two -s table -x stop -p map -o {out}") == CommandResult {
      exit_code: 2,
      stderr: "concord: --out is one of the inputs (see --help)\n",
    }

    expect read_file(out) == before
  })
}

test "standard output can't be one of the inputs" with scenarios {
  with_tool(() => {
    write_file("table", "be: bee")
    write_file("stop", "to")
    redirect_stdout(each("/here/two", "/here/table", "/here/stop", "/here/empty"))
    expect run_command("one two -s table -x stop -p empty") == CommandResult {
      exit_code: 2,
      stderr: "concord: standard output is one of the inputs (see --help)\n",
    }
  })
}

test "whatever fails, nothing is printed into an input" with scenarios {
  with_tool(() => {
    redirect_stdout("/here/two")
    result = simulate(() => run_command("one two"))
    expect result.exit_code != 0 and result.stdout == ""
  })
}

test "whatever fails, the saved output is the old one or the new one" with scenarios {
  with_tool(() => {
    write_file("out", "last year's")
    check_all_or_nothing("one two -m 24 -o out")
  })
}

test "on several cores, whatever fails, the saved output is the old one or the new one"
    with scenarios {
  with_cores(3, () => {
    write_file("out", "last year's")
    check_all_or_nothing("one empty two -m 72 -o out")
  })
}

// The headword is long enough for the output to be synced while it's being written.
test "a sync that fails just once makes the run exit with 3, and leaves the old output"
    with scenarios {
  with_tool(() => {
    write_file("out", "last year's")
    write_file("long", "a".repeat(17 << 20) + " b")
    Disk.sync.answer_next(:failed(:other))
    expect run_command("long -o out").exit_code == 3
    expect read_file("out") == "last year's"
  })
}

test "whatever fails, only a run that prints the whole concordance exits with 0" with scenarios {
  core_count = each(1, 3)
  with_cores(core_count, () => {
    expect_whole_or_failed("one empty two -m {24 * core_count}", listed)
  })
}

test "--scratch names the folder for scratch files" with scenarios {
  with_tool(() => {
    expect run_command("one empty two --scratch .") == CommandResult { stdout: listed }
    result = run_command("one --scratch lost")
    expect result.exit_code == 3 and result.stderr.contains("lost") and result.stdout == ""
  })
}

// The transcript takes 70 bytes, and then the loads take 30 more.
test "a scratch disk that fills up in either pass fails the run" with scenarios {
  with_tool(() => {
    free_bytes = each(0, 40, 80, 99)
    main_host().edit_disk(disk => { disk.free_bytes = free_bytes })
    result = run_command("one empty two -m 24")
    expect result.exit_code == 3 and result.stdout == ""
  })
}
