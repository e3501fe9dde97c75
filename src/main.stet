// The command line, its messages and its exit codes.
import cli
import file_changes
import io
import ./counting
import ./editorial { Editorial }
import ./vocabulary { Vocabulary }

// Counts the words of an edition.
data Options { volumes: Volumes }

Options is cli.Cli { volumes as "VOLUME" }

type Volumes = List<cli.File> where it.size > 0

fn run(options: Options) {
  var counter = counting.Counter(file_changes.create_unnamed(io.temp_folder()))
  for volume in options.volumes { counter.add_volume(io.reader(volume.path())) }
  found = Vocabulary.of(counter.finish().counts, Editorial())
  for headword, count in found.counts {
    Console.print("{found.headwords.at(headword).utf8_lossy()} ({count})")
  }
}

fn main() -> u8 {
  options = cli.read<Options>("concord") catch e { return cli.report(e) }
  run(options) catch failure {
    return match failure {
      counting.NotUtf8(_) => io.report(1, "concord: the text isn't UTF-8")
      io.Error(error) => io.report(3, "concord: {error}")
    }
  }

  0
}
