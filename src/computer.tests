import random
import ./fixtures { at, coal_game, plain, sites }
import ./freight { Trade }
import ./positions

test "it builds the one link that cargo can't do without, and charges all it can" {
  var duel = Game(plain(), [Trade { from: :ashby, to: :dudley, tons: 9, worth: 109 }])
  duel.play(:line(sites("b2 c2 d2 e2 f2"), 1))
  duel.end_turn()
  for move in plan_turn(duel) { duel.play(move) }
  expect duel.network.lines[1].course == sites("f2 g2 h2")
  expect freight.income(duel.forecast(), :road) == 9 * (109 - 4 - 5)
}

test "it opens a wharf that brings it traffic" {
  var duel = Game(plain(), [Trade { from: :ashby, to: :burslem, tons: 9, worth: 50 }])
  duel.play(:line(sites("b2 c2"), 1))
  duel.end_turn()
  duel.play(:line(sites("c2 d2"), 40))
  duel.end_turn()
  expect plan_turn(duel) == [:wharf(at("c2")), :toll(1, 44)]
}

test "it builds a line and the wharf at its end in one turn" {
  var duel = Game(plain(), [Trade { from: :ashby, to: :dudley, tons: 9, worth: 110 }])
  duel.play(:line(sites("b2 b1 c1 d1 e1 f1 g1 h1"), 0))
  duel.end_turn()
  expect plan_turn(duel) == [:line(sites("h2 h1"), 105), :wharf(at("h1"))]
}

test "a line that's built for next round's cargo gets its wharf too" {
  later = Trade { from: :ashby, to: :dudley, tons: 9, worth: 110 }
  var duel = Game(plain(), List.filled(10, Trade { ..later, worth: 0, to: :elland }) + [later])
  duel.play(:line(sites("b2 b1 c1 d1 e1 f1 g1 h1"), 0))
  duel.end_turn()
  expect plan_turn(duel) == [:line(sites("h2 h1"), 105), :wharf(at("h1"))]
}

test "it buys no wharf where a branch joins its own line at a bridge" {
  var duel = Game(plain(), [Trade { from: :ashby, to: :elland, tons: 9, worth: 110 }])
  duel.play(:line(sites("b2 b3"), 0))
  duel.end_turn()
  duel.play(:line(sites("a3 b3 c3"), 10))
  for _ in 0..2 { duel.end_turn() }
  moves = plan_turn(duel)
  expect moves[0] is :line(course, _) and course == sites("b4 b3")
  expect not moves.any(move => move is :wharf(_))
}

test "it builds nothing that can't pay for itself in the rounds that are left" {
  var duel = coal_game()
  expect plan_turn(duel) == [:line(sites("b2 c2 d2"), 25)]
  while duel.round() < game.rounds { duel.end_turn() }
  expect plan_turn(duel) == []
}

test "it weighs a trade of any size over all the rounds ahead" (tons: u8) {
  duel = Game(plain(), [Trade { from: :ashby, to: :burslem, tons, worth: 50 }])
  expect plan_turn(duel)
    == if 6 * 50 * Int(tons) > 400 { [:line(sites("b2 c2 d2"), 25)] } else { [] }
}

test "it serves today's cargo before a richer trade that opens later" {
  today = fixtures.coal
  later = Trade { from: :goole, to: :hythe, tons: 9, worth: 50 }
  worthless = List.filled(12, Trade { ..today, worth: 0 })
  expect plan_turn(Game(plain(), [today] + worthless + [later])) == [:line(sites("b2 c2 d2"), 25)]
}

// Plays the computer's turn, and then tries each of its lines at every toll that cargo could pay.
fn check_turn(take duel: Game) {
  for move in plan_turn(duel) { expect duel.play(move) succeeds }
  if duel.is_leaders_turn { return }

  income = freight.income(duel.forecast(), duel.mover())
  highest_worth = duel.trades.map(trade => Int(trade.worth)).max() else panic("there are trades")
  for id in duel.network.lines_of(duel.mover()) {
    for toll in 0..=highest_worth + 1 {
      expect freight.income(after_moves(duel, [:toll(id, toll)]).forecast(), duel.mover()) <= income
    }
  }
}

test "its plan is allowed in any position, and its last word can't be bettered by one toll" (
  seed: u64,
) {
  var rng = random.new(seed)
  check_turn(positions.draw(edit rng))
}

test "a wharf that it thinks better of doesn't hold its toll down" {
  var rng = random.new(9710)
  duel = positions.draw(edit rng)

  // Few positions show this, so the test has to notice if the seed ever gives another.
  expect duel.trades.map(trade => trade.worth) == [71, 264, 231]
  expect duel.network.lines.map(line => line.toll) == [999, 10, 40, 999, 999, 5, 40, 1, 0, 999, 40]
  check_turn(duel)
}

// All of a drawn position's trades are open, so no wharf is bought for cargo that's yet to come.
test "with the last word, it buys a wharf only where cargo then changes carriers" (seed: u64) {
  var rng = random.new(seed)
  var duel = positions.draw(edit rng)
  if duel.is_leaders_turn { duel.end_turn() }
  before = duel.network.wharves.size
  for move in plan_turn(duel) { duel.play(move) }
  for site in duel.network.wharves[before..] {
    expect duel.forecast().any(shipment => {
      :carried(route) = shipment.outcome else return false
      route.any(leg => leg.line is none and leg.from.site == site)
    })
  }
}

// What the leader earns in this round, if the rival then puts its one line at the toll that suits
// it best. No cargo in these tests can pay more than 50 a mile on that line.
fn leaders_income_after_reply(take duel: Game) -> Int {
  duel.end_turn()
  [id] = duel.network.lines_of(duel.mover()) else panic("the rival has one line")
  var replies = List<List<freight.Shipment>>()
  for toll in 0..=50 {
    replies.push(after_moves(duel, [:toll(id, toll)]).forecast())
  }

  best = replies.max_by(reply => freight.income(reply, duel.mover())) else panic("there are tolls")
  freight.income(best, duel.leader())
}

test "when it leads, it gives up some toll so that the reply won't take its cargo" {
  // The road has Elland's wool to itself, and would have to charge that less to win the coal too.
  coal = Trade { from: :ashby, to: :burslem, tons: 2, worth: 100 }
  var duel = Game(plain(), [coal, Trade { ..coal, from: :elland, to: :ashby }])
  duel.play(:line(sites("b2 c2 d2"), 50))
  duel.end_turn()
  duel.play(:line(sites("b4 b3 b2 b1 c1 d1 d2"), 50))

  // By round 9, no new line could pay for itself.
  while duel.round() < 9 { duel.end_turn() }
  expect freight.income(duel.forecast(), :canal) == 200
  expect leaders_income_after_reply(duel) == 0

  for move in plan_turn(duel) { duel.play(move) }
  expect leaders_income_after_reply(duel) == 120
}

test "leading round 2 of seed 1, it takes less before the reply so as to keep more after it" {
  var duel = game.generate(1)
  towns = [duel.network.land.site_of(:burslem), duel.network.land.site_of(:hythe)]
  duel.play(:line(survey.course_through(duel.network, :canal, towns), 14))
  for _ in 0..2 {
    duel.end_turn()
    for move in plan_turn(duel) { duel.play(move) }
  }

  // This is what it would charge on R1 if the canal couldn't reply.
  unguarded = after_moves(duel, [:toll(1, 14)])
  expect freight.income(duel.forecast(), :road) < freight.income(unguarded.forecast(), :road)
  expect leaders_income_after_reply(duel) > leaders_income_after_reply(unguarded)
  expect duel.network.lines[1].toll == 5
}
