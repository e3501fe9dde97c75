// The volumes that are to be counted, and what their sizes say about the work.
import io
import ./sharing { Share }

pub data Workload {
  volumes: List<Path>,
  shares: List<Share>,
  expected_forms: Size = 0,  // a guess, for reserving memory
}

pub fn Workload.of(take volumes: List<Path>, core_count: Size) -> Workload {
  // Unless they're all ordinary files, they're read in turn, since two may be the same pipe.
  some(sizes) = sizes_of(volumes)
    else return Workload { shares: [Share { first: 0, end: volumes.size }], volumes }

  expected_forms = guess_forms(sizes.sum(size => F64(size)))
  Workload { volumes, shares: sharing.divide(sizes, core_count), expected_forms }
}

// Returns none unless the volumes are all ordinary files.
fn sizes_of(volumes: [Path]) -> List<Size>? {
  var sizes = List<Size>()
  for volume in volumes {
    stat = io.stat(volume) catch _ { none }  // Reading it will report the failure, in its turn.
    some(io.Stat { kind: :file, size, .. }) = stat else return none
    sizes.push(Size(size))
  }

  sizes
}

// Guesses how many forms a text of this size has, by Heaps' law. A larger vocabulary is left to
// grow.
fn guess_forms(bytes: F64) -> Size { Size((12.0 * bytes.sqrt()).to_int_clamped(0, 350_000)) }
