import random
import ./fixtures { at, plain, sites }
import ./freight { Trade }
import ./game { Move }
import ./positions

// What the mover's accounts show in each round that's left, if nobody does anything more.
fn played_out(take duel: Game) -> List<Int> {
  company = duel.mover()
  finished = duel.accounts.size
  while not duel.is_over() { duel.end_turn() }
  duel.accounts[finished..].map(shipments => freight.income(shipments, company))
}

// Makes the move, and compares the accounts with those of a game in which it isn't made.
fn outcome_of(duel: Game, move: Move) -> Appraisal {
  var changed = copy duel
  changed.play(move)
  cost = duel.cash(duel.mover()) - changed.cash(duel.mover())
  (with_it, without) = (played_out(changed), played_out(duel))
  running = List.filled_by(with_it.size, i => with_it[..=i].sum() - without[..=i].sum())
  value = with_it.sum() - without.sum()
  Appraisal {
    toll: if move is :line(_, toll) { toll } else { none },
    value,
    payback: running.find_where(sum => value >= cost and sum >= cost).map(i => duel.round() + i),
  }
}

test "a line's appraisal comes true, and no toll does better" (seed: u64) {
  var rng = random.new(seed)
  duel = positions.draw_crowded(edit rng)
  for _ in 0..10 {
    course = positions.draw_crowded_course(edit rng)
    if duel.network.obstacle_to_line(course) is not none { continue }
    if duel.cost_of(:line(course, 0)) > duel.cash(duel.mover()) { continue }

    // No cargo can pay the last of these tolls, so it stands for all the higher ones.
    outcomes =
      List.filled_by(positions.crowded_worth + 2, toll => outcome_of(duel, :line(course, toll)))
    expect of_line(duel, course) == outcomes.sorted_by(outcome => -outcome.value)[0]
    return
  }
}

test "a wharf's appraisal comes true" (seed: u64) {
  var rng = random.new(seed)
  duel = positions.draw_crowded(edit rng)
  if duel.cash(duel.mover()) < network.wharf_cost { return }
  for site in duel.network.bridges {
    if duel.network.wharves.has(site) { continue }
    expect of_wharf(duel, site) == outcome_of(duel, :wharf(site))
  }
}

test "a line pays for itself in the round in which it has earned exactly its cost" {
  // Two miles cost 400.
  (worth, value, payback) = each((u16(100), 1000, some(4)), (40, 400, 10), (39, 380, none))
  duel = Game(plain(), [Trade { from: :ashby, to: :burslem, tons: 1, worth }])
  expect of_line(duel, sites("b2 c2 d2")) == Appraisal { toll: Int(worth) / 2, value, payback }
}

test "a line wins the ties in the rounds that its company leads" {
  var duel = Game(plain(), [Trade { from: :ashby, to: :burslem, tons: 1, worth: 50 }])
  duel.play(:line(sites("b2 b1 c1 d1 d2"), 1))
  duel.end_turn()
  expect of_line(duel, sites("b2 b3 c3 d3 d2"))
    == Appraisal { toll: 1, value: 5 * 4, payback: none }
}

test "a wharf that repays its cost and then loses it again doesn't pay for itself" {
  // The wharf brings the wool to a mile of the road, for 100 a round. From round 5 it lets the
  // china leave the road a mile early, which loses 140 a round.
  idle = Trade { from: :goole, to: :hythe, tons: 1, worth: 1 }
  wool = Trade { from: :elland, to: :burslem, tons: 5, worth: 25 }
  china = Trade { from: :burslem, to: :ashby, tons: 7, worth: 100 }
  var duel = Game(plain(), [wool] + List.filled(12, idle) + [china])
  duel.play(:line(sites("b4 c4 c3 c2 c1 b1 b2"), 0))
  duel.end_turn()
  duel.play(:line(sites("b2 c2 d2"), 20))
  expect of_wharf(duel, at("c2"))
    == Appraisal { toll: none, value: 10 * 100 - 6 * 140, payback: none }
}
