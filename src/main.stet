import cli
import io
import ./calendar
import ./game { Game }
import ./screens
import ./session
import ./wording { Lines }

// Everybody Moves on Saturday: run a town's housing office, where every lease ends on the same day.
data Options {
  seed: Int?,  // play town number N, and not a random one
}

Options is cli.Cli { seed as "--seed N" }

const random_towns = 100_000

fn show(lines: Lines) {
  for line in lines { Console.print(line) }
  Console.print("")
}

fn play(seed: Int) {
  var game = Game.new(seed), input = io.stdin()
  show(screens.welcome(seed))
  show(calendar.monday(game))
  while input.read_line() is some(bytes) {
    line = bytes.utf8_lossy()
    if line.is_blank() { continue }

    reply = session.respond(edit game, line)
    show(reply.lines)
    if reply.is_last { return }
  }
}

fn main() -> u8 {
  options = cli.read<Options>("saturday") catch e { return cli.report(e) }
  play(options.seed else Random.below(random_towns)) catch e {
    return io.report(2, "saturday: {e}")
  }

  0
}
