// Positions that careless people might reach, for the computer or the surveyor to answer.
import random { Rng }
import ./fixtures { plain }
import ./freight { Trade }
import ./game { Game, Move }
import ./land { Land, Site, site_count }
import ./network { Network, max_toll }

// The start of any turn of the game, after both companies have wandered about at random.
pub fn draw(edit rng: Rng) -> Game {
  // The plain's towns are close together, so its lines cross often and take each other's miles.
  countryside = if rng.chance(0.5) { plain() } else { land.generate(edit rng) }
  var duel = Game(countryside, draw_trades(edit rng))
  for _ in 0..rng.below(2 * game.rounds) {
    for _ in 0..6 {
      duel.play(draw_move(duel, edit rng)) catch _ {}  // A person's move may be refused.
    }

    duel.end_turn()
  }

  duel
}

// Only a few, since the computer's work grows with them.
fn draw_trades(edit rng: Rng) -> List<Trade> {
  var trades = List<Trade>()
  for _ in 0..3 {
    towns = rng.sample(land.Town.all, 2)
    trades.push(Trade {
      from: towns[0],
      to: towns[1],
      tons: u32(rng.between(2, 9)),
      worth: u16(rng.between(20, 300)),
    })
  }

  trades
}

fn draw_move(duel: Game, edit rng: Rng) -> Move {
  built = duel.network
  toll = [0, 1, 5, 10, 40, max_toll][rng.below(6)]
  if rng.chance(0.1) and rng.choice(built.bridges) is some(site) { return :wharf(site) }
  if rng.chance(0.3) { return :toll(rng.below(built.lines.size + 1), toll) }

  starts = built.lines.flat_map(line => line.course) + built.land.town_sites
  var course: List<Site> = [starts[rng.below(starts.size)]]
  for i in 0..rng.between(1, 6) {
    onward = land.neighbors(course[i]).filter(site => not course.has(site))
    course.push(rng.choice(onward) else break)
  }

  :line(course, toll)
}

// Two to five places for a line. Most are towns, and one may come up twice.
pub fn draw_places(built: Network, edit rng: Rng) -> List<Site> {
  var places = rng.sample(built.land.town_sites, rng.between(2, 5))
  for edit place in places {
    if rng.chance(0.3) { place = rng.below(site_count) }
  }

  places
}

// The start of any turn, with short lines crowded among four towns. Routes have many rivals there,
// and ties are common. No cargo is worth more than `crowded_worth`.
pub fn draw_crowded(edit rng: Rng) -> Game {
  towns: [land.Town; 4] = [:ashby, :burslem, :elland, :frome]
  var trades = List<Trade>()
  for _ in 0..4 {
    ends = rng.sample(towns, 2)
    worth = u16(rng.between(5, crowded_worth))
    trades.push(Trade { from: ends[0], to: ends[1], tons: u32(rng.between(1, 3)), worth })
  }

  var duel = Game(plain(), trades)
  for _ in 0..rng.between(2, 2 * game.rounds - 1) {
    for _ in 0..8 {
      duel.play(draw_crowded_move(duel, edit rng)) catch _ {}
    }

    duel.end_turn()
  }

  duel
}

pub const crowded_worth = 20

fn draw_crowded_move(duel: Game, edit rng: Rng) -> Move {
  if rng.chance(0.1) and rng.choice(duel.network.bridges) is some(site) { return :wharf(site) }
  :line(draw_crowded_course(edit rng), [0, 1, 2, 5][rng.below(4)])
}

pub fn draw_crowded_course(edit rng: Rng) -> List<Site> {
  var course: List<Site> = [land.site_at(rng.between(1, 3), rng.between(1, 3))]
  for i in 0..rng.between(1, 4) {
    onward = land.neighbors(course[i]).filter(site => not course.has(site) and is_crowded(site))
    course.push(rng.choice(onward) else break)
  }

  course
}

fn is_crowded(site: Site) -> Bool {
  1 <= site % land.columns <= 3 and 1 <= site / land.columns <= 3
}
