// The terminal: reads a line, prints the reply, and goes on until the game or the input ends.
import cli
import io
import ./game { Game }
import ./session

// Direct a youth choir for ten years. Type help in the game for its commands.
data Options {
  seed: u64?,  // play the town with this number, and not a random one
}

Options is cli.Cli { seed as "--seed N" }

fn play(seed: u64) {
  var game = Game.new(seed), input = io.stdin()
  Console.print(session.welcome(game) + "\n")
  while input.read_line() is some(line) {
    reply = session.respond(edit game, line.utf8_lossy()) else continue
    Console.print(reply.text + "\n")
    if reply.is_last { return }
  }
}

fn main() -> u8 {
  options = cli.read<Options>("choir") catch e { return cli.report(e) }

  // A random seed is kept short, so that it's easy to note down.
  play(options.seed else u64(Random.below(1_000_000))) catch e { return io.report(1, "choir: {e}") }
  0
}
