import ./fixtures { at, plain, sites }
import ./freight { Trade }

test "it builds the one link that cargo can't do without, and charges all it can" {
  var duel = Game(plain(), [Trade { from: :ashby, to: :dudley, tons: 9, worth: 109 }])
  duel.play(:line(sites("b2 c2 d2 e2 f2"), 1))
  duel.end_turn()
  for move in plan_turn(duel) { duel.play(move) }
  expect duel.network.lines[1].course == sites("f2 g2 h2")
  expect freight.income(duel.forecast(), :road) == 9 * (109 - 4 - 5)
}

test "it opens a wharf that brings it traffic" {
  var duel = Game(plain(), [Trade { from: :ashby, to: :burslem, tons: 9, worth: 50 }])
  duel.play(:line(sites("b2 c2"), 1))
  duel.end_turn()
  duel.play(:line(sites("c2 d2"), 40))
  duel.end_turn()
  expect plan_turn(duel) == [:wharf(at("c2")), :toll(1, 44)]
}

test "it builds nothing that can't pay for itself in the rounds that are left" {
  var duel = Game(plain(), [Trade { from: :ashby, to: :burslem, tons: 5, worth: 50 }])
  expect plan_turn(duel) == [:line(sites("b2 c2 d2"), 25)]
  while duel.round() < game.rounds { duel.end_turn() }
  expect plan_turn(duel) == []
}

test "it serves today's cargo before a richer trade that opens later" {
  today = Trade { from: :ashby, to: :burslem, tons: 5, worth: 50 }
  later = Trade { from: :goole, to: :hythe, tons: 9, worth: 50 }
  worthless = List.filled(12, Trade { ..today, worth: 0 })
  expect plan_turn(Game(plain(), [today] + worthless + [later])) == [:line(sites("b2 c2 d2"), 25)]
}
