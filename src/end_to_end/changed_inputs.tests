// Inputs that are saved over during a run.
import io
import sim
import server/scenarios { CommandResult, read_file, run_command, write_file }
import ../main { with_tool }
import ./helpers/editions { Volume, plain_concordance, text_of, write_edition }

// Runs a command once for each of its file operations, and calls `change` just before that one.
fn interrupt_each_operation(
  arguments: Str,
  set_up: fn(),
  change: fn() fails io.Error,
  judge: fn(CommandResult),
) {
  for operation in 1..100 {
    set_up()
    (result, changed) =
      sim.pause_at_file_operation(operation, 1m, () => run_command(arguments), _ => change())
    if changed is none { return }
    judge(result)
  }

  panic("some operations weren't tried")
}

fn overwrite(path: Path, text: [u8]) { io.open_to_write(path).write_at(0, text) }

// The ways to put a new text in place of an old one that has the same size.
type Saving = same_size | longer | emptied_first | shorter | renamed

fn save_over(path: Path, text: Str, way: Saving) {
  if way is :renamed { return io.save(path, text) }
  if way is :emptied_first | :shorter { io.open_to_write(path).resize(0) }
  overwrite(path, match way {
    :longer => "{text}  "
    :shorter => text.trim_chars(" ")
    else => text
  })
}

// The spaces make it take several reads, and the first ends near the start of the second copy.
fn twice_over(volume: Volume, cut: u8) -> Text {
  text = text_of(volume)
  (text + " ".repeat(4096 - Int(cut) % 16 - text.size)).repeat(2)
}

type ShortVolume = Volume where it.size <= 20

test "a volume that's saved over while it's read gives no word that nobody wrote" with scenarios {
  text = "love\n".repeat(4000)
  with_tool(
    () => interrupt_each_operation(
      "a",
      () => write_file("a", text),
      () => overwrite("a", "O\n{text}"),
      result => {
        expect result.exit_code == 3 or result.stdout.starts_with("love (4000):")
      },
    )
  )
}

test "a mixture that isn't UTF-8 is reported as a change, and not as a mistake" with scenarios {
  word = "é".repeat(4000)
  with_tool(
    () => interrupt_each_operation(
      "a",
      () => write_file("a", "{word} "),
      () => overwrite("a", " {word}"),
      result => {
        expect result.exit_code == 3 or result.stdout == "{word} (1): 1.1.1\n"
      },
    )
  )
}

test "whenever a volume is saved over, the run gives the old text or the new, or is refused" (
  before: ShortVolume,
  after: ShortVolume,
  cut: u8,
  way: Saving,
  is_saved: Bool,
) with scenarios {
  (of_old, of_new) = (plain_concordance([before + before]), plain_concordance([after + after]))
  with_tool(
    () => interrupt_each_operation(
      write_edition([before]) + (if is_saved { " -o out" } else { "" }),
      () => {
        write_file("v0", twice_over(before, cut))
        write_file("out", "last year's")
      },
      () => save_over("v0", twice_over(after, cut), way),
      result => {
        if result.exit_code == 0 or way is :renamed {
          given = if is_saved { read_file("out") } else { result.stdout }
          expect result.exit_code == 0 and (given == of_old or given == of_new)
        } else {
          message = "concord: \"v0\": it has changed since it was read\n"
          expect result == CommandResult { exit_code: 3, stderr: message }
          expect read_file("out") == "last year's"
        }
      },
    )
  )
}

test "a table, a list of exclusions or a map that's saved over is never read as a mixture"
    with scenarios {
  (option, before, after) = each(
    ("-s", ("nor: or", "am: be"), ("and: or", "is: be")),
    ("-x", ("or", "be"), ("to", "I ")),
    ("-p", ("volume 1 as A", "page 1 as 5"), ("volume 1 as B", "page 1 as 7")),
  )

  spacing = "\n".repeat(100_000)
  (old_text, new_text) = (before.0 + spacing + before.1, after.0 + spacing + after.1)
  with_tool(() => {
    arguments = "one {option} file"
    whole = [old_text, new_text].map(text => {
      write_file("file", text)
      run_command(arguments)
    })

    way = each(Saving.all)
    interrupt_each_operation(
      arguments,
      () => write_file("file", old_text),
      () => save_over("file", new_text, way),
      result => { expect whole.has(result) },
    )
  })
}
