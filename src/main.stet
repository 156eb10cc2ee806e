// Passes each line of standard input to the session, and prints its answer.
import cli
import io
import ./company { Company }
import ./game
import ./session { Session }

// A duel between a canal company and a road company, for the tolls on the same freight.
data Options {
  play: Side = :canal,  // the company that you run, against the computer
  seed: u64?,           // the same seed gives the same countryside and cargo
}

Options is cli.Cli { play as "--play", seed as "--seed N" }

type Side = canal | road | both | neither

table companies(side: Side) -> List<Company> {
  :canal   => [:canal]
  :road    => [:road]
  :both    => [:canal, :road]
  :neither => []
}

fn play(options: Options) {
  seed = options.seed else u64(Random.below(1_000_000))
  var sitting = Session(game.generate(seed), companies(options.play)), input = io.stdin()
  io.write_stdout("Canal Over Turnpike, seed {seed}\n{sitting.start()}")
  while not sitting.is_finished() {
    typed: Text = if input.read_line() is some(line) { line.utf8_lossy() } else { "quit" }
    io.write_stdout(sitting.answer(typed))
  }
}

fn main() -> u8 {
  options = cli.read<Options>("canal-over-turnpike") catch e { return cli.report(e) }
  play(options) catch e { return io.report(1, "canal-over-turnpike: {e}") }
  0
}
