// Are You Still Holding On: connects the game to standard input and output.
import cli
import io
import system
import unicode/wrapping
import ./game
import ./prompts { Player }

const columns = 78.0

// A bluffing game about teaching three children to ride a bicycle.
data Options {
  seed: u64?,  // replay the afternoon that has this number
}

Options is cli.Cli { seed as "--seed N" }

type Lines { read_error: io.Error? = none }

Lines is Player {
  fn tell(self, paragraph: Str) {
    if paragraph.is_empty() { return Console.print("") }
    for row in wrapping.at_spaces(paragraph, columns, word => F64(word.size)) { Console.print(row) }
  }

  fn reply(edit self) -> Player.reply {
    line = io.read_stdin_line(system.no_limit) catch e {
      @read_error = e
      return :gone
    }

    if line is some(bytes) { :line(bytes.utf8_lossy()) } else { :gone }
  }
}

fn main() -> u8 {
  options = cli.read<Options>("holding-on") catch e { return cli.report(e) }
  var lines = Lines {}
  with Player = edit lines {
    _ = game.play(options.seed else u64(Random.below(1_000_000)))
  }

  if lines.read_error is some(e) { io.report(1, "holding-on: {e}") } else { 0 }
}
