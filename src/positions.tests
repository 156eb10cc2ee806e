// Random positions, for the tests that take a seed.
// - `draw` gives a game on any map, for the computer, the surveyor and the session.
// - `draw_crowded` gives a game with cheap cargo, so that the tests of advice and appraisals can
//   try every toll that matters.
// - `draw_tangle` gives only a network, for comparing freight and the accounts with model.tests.
import random { Rng }
import ./company { Company }
import ./fixtures { plain }
import ./freight { Trade }
import ./game { Game, Move }
import ./land { Land, Site, Town, site_count }
import ./network { Line, Network, max_toll }

// On the plain, these stand at the corners of the nine sites where lines are crowded.
const crowded_towns: [Town; 4] = [:ashby, :burslem, :elland, :frome]
pub const crowded_worth = 20

// A course that wanders for this many miles, or until it's stuck. It passes no site twice, and
// `may_go` says which steps it may take from one site to the next.
pub fn walk(start: Site, miles: Int, edit rng: Rng, may_go: fn(Site, Site) -> Bool) -> List<Site> {
  var course: List<Site> = [start]
  for i in 0..miles {
    from = course[i]
    onward = land.neighbors(from).filter(to => not course.has(to) and may_go(from, to))
    course.push(rng.choice(onward) else break)
  }

  course
}

// The start of any turn of the game, after both companies have wandered about at random.
pub fn draw(edit rng: Rng) -> Game {
  // The plain's towns are close together, so its lines cross often and take each other's miles.
  countryside = if rng.chance(0.5) { plain() } else { land.generate(edit rng) }
  var duel = Game(countryside, draw_trades(edit rng))
  for _ in 0..rng.below(2 * game.rounds) {
    for _ in 0..6 {
      duel.play(draw_move(duel, edit rng)) catch _ {}  // A person's move may be refused.
    }

    duel.end_turn()
  }

  duel
}

// Only a few, since the computer's work grows with them.
fn draw_trades(edit rng: Rng) -> List<Trade> {
  var trades = List<Trade>()
  for _ in 0..3 {
    towns = rng.sample(Town.all, 2)
    trades.push(Trade {
      from: towns[0],
      to: towns[1],
      tons: u32(rng.between(2, 9)),
      worth: u16(rng.between(20, 300)),
    })
  }

  trades
}

fn draw_move(duel: Game, edit rng: Rng) -> Move {
  built = duel.network
  toll = [0, 1, 5, 10, 40, max_toll][rng.below(6)]
  if rng.chance(0.1) and rng.choice(built.bridges) is some(site) { return :wharf(site) }
  if rng.chance(0.3) { return :toll(rng.below(built.lines.size + 1), toll) }

  starts = built.lines.flat_map(line => line.course) + built.land.town_sites
  start = starts[rng.below(starts.size)]
  :line(walk(start, rng.between(1, 6), edit rng, (_, _) => true), toll)
}

// Two to five places for a line. Most are towns, and one may come up twice.
pub fn draw_places(built: Network, edit rng: Rng) -> List<Site> {
  var places = rng.sample(built.land.town_sites, rng.between(2, 5))
  for edit place in places {
    if rng.chance(0.3) { place = rng.below(site_count) }
  }

  places
}

// The start of any turn, with short lines crowded among four towns. Routes have many rivals there,
// and ties are common. No cargo is worth more than `crowded_worth`.
pub fn draw_crowded(edit rng: Rng) -> Game {
  var trades = List<Trade>()
  for _ in 0..4 {
    ends = rng.sample(crowded_towns, 2)
    worth = u16(rng.between(5, crowded_worth))
    trades.push(Trade { from: ends[0], to: ends[1], tons: u32(rng.between(1, 3)), worth })
  }

  var duel = Game(plain(), trades)
  for _ in 0..rng.between(2, 2 * game.rounds - 1) {
    for _ in 0..8 {
      duel.play(draw_crowded_move(duel, edit rng)) catch _ {}
    }

    duel.end_turn()
  }

  duel
}

fn draw_crowded_move(duel: Game, edit rng: Rng) -> Move {
  if rng.chance(0.1) and rng.choice(duel.network.bridges) is some(site) { return :wharf(site) }
  :line(draw_crowded_course(edit rng), [0, 1, 2, 5][rng.below(4)])
}

pub fn draw_crowded_course(edit rng: Rng) -> List<Site> {
  walk(draw_crowded_site(edit rng), rng.between(1, 4), edit rng, (_, to) => is_crowded(to))
}

fn draw_crowded_site(edit rng: Rng) -> Site { land.site_at(rng.between(1, 3), rng.between(1, 3)) }

fn is_crowded(site: Site) -> Bool {
  1 <= site % land.columns <= 3 and 1 <= site / land.columns <= 3
}

// Lines among the same towns, but more of them than a game's turns and cash would allow, and free
// to stray outside. Their tolls are multiples of the transfer fee, so that mixed routes often tie.
pub fn draw_tangle(edit rng: Rng) -> Network {
  var built = Network(plain())
  for _ in 0..rng.between(10, 60) {
    course = walk(draw_crowded_site(edit rng), rng.between(1, 2), edit rng, (_, _) => true)
    if built.obstacle_to_line(course) is none {
      built.add_line(Line { owner: Company.all[rng.below(2)], course, toll: 5 * rng.below(3) })
    }

    if built.obstacle_to_wharf(course[0]) is none and rng.chance(0.3) { built.add_wharf(course[0]) }
  }

  built
}

// Cargo from each of a tangle's four towns to each of them.
pub fn tangle_trades() -> List<Trade> {
  crowded_towns.flat_map(from => crowded_towns.map(to => Trade { from, to, tons: 2, worth: 25 }))
}
