import cli
import random
import ./land { Town }

// A duel between a canal company and a road company.
data Options {
  seed: u64?,  // the same seed gives the same countryside
}

Options is cli.Cli { seed as "--seed N" }

fn main() -> u8 {
  options = cli.read<Options>("canal-over-turnpike") catch e { return cli.report(e) }
  var rng = random.new(options.seed else u64(Random.below(1_000_000)))
  countryside = land.generate(edit rng)
  for town in Town.all {
    Console.print("{town.title} {land.site_name(countryside.site_of(town))}")
  }

  0
}
