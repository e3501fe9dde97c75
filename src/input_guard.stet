// Keeps the concordance out of the files that it's made from, whatever names they go by.
import io

pub type OutputIsInput = saved | printed

// Refuses `out`, or standard output if there's none, before any input is read. An input that can't
// be compared with standard output is passed over, so that reading it reports the failure in its
// turn.
pub fn check_before_reading(out: Path?, inputs: [Path]) {
  match out {
    some(path) => if is_an_input(path, inputs) { fail OutputIsInput.saved }
    none => if prints_into_an_input(inputs, :pass_over) { fail OutputIsInput.printed }
  }
}

// An input that was passed over may have been read after all, so they're all compared again.
pub fn check_before_printing(inputs: [Path]) {
  if prints_into_an_input(inputs, :give_up) { fail OutputIsInput.printed }
}

pub fn is_an_input(out: Path, inputs: [Path]) -> Bool {
  inputs.any(input => io.is_same_file(out, input))
}

// What to do about an input that can't be compared, such as a link to itself.
pub type InDoubt = pass_over | give_up

pub fn prints_into_an_input(inputs: [Path], in_doubt: InDoubt) -> Bool {
  inputs.any(input => prints_into(input) catch error {
    if in_doubt is :give_up { fail error }
    false
  })
}

// A terminal, a pipe or a device may be both read and printed to.
fn prints_into(input: Path) -> Bool {
  some(printed) = io.stat("/dev/stdout") else return false
  printed.kind is :file and io.stat(input) is some(stat) and stat.is_same_file(printed)
}
