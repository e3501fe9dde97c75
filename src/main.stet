// The command line, its messages and its exit codes.
import cli
import io
import ./words

// Prints the words of a volume.
data Options { volume: cli.File }

Options is cli.Cli { volume as "VOLUME" }

fn run(options: Options) {
  _ = words.scan(io.read(options.volume.path()), true, token => {
    if token is :word(word) { Console.print(word.utf8_lossy()) }
  })
}

fn main() -> u8 {
  options = cli.read<Options>("concord") catch e { return cli.report(e) }
  run(options) catch failure {
    return match failure {
      words.NotUtf8(_) => io.report(1, "concord: the text isn't UTF-8")
      io.Error(error) => io.report(3, "concord: {error}")
    }
  }

  0
}
