import ./fixtures { at, coal_game, plain, sites }

test "the lead alternates, and the game ends after ten rounds" {
  var duel = coal_game(), movers = ""
  while not duel.is_over() {
    movers += duel.mover().title.first_bytes(1)
    duel.end_turn()
  }

  expect movers == "CRRC".repeat(5)
  expect duel.richer() is none
}

test "building is paid for at once, and tolls come in after both turns" {
  var duel = coal_game()
  duel.play(:line(sites("b2 c2 d2"), 10))
  duel.play(:toll(0, 25))
  duel.end_turn()
  expect duel.cash(:canal) == 5600

  duel.play(:line(sites("c1 c2 c3"), 10))
  duel.play(:wharf(at("c2")))
  duel.end_turn()
  expect (duel.cash(:canal), duel.cash(:road)) == (5850, 4800)
  expect duel.richer() == :canal
}

test "a company builds one line a turn, and sets only its own tolls" {
  var duel = coal_game()
  duel.play(:line(sites("b2 c2"), 10))
  expect duel.play(:line(sites("c2 d2"), 10)) fails Refusal.already_built
  duel.end_turn()
  expect duel.play(:toll(each(0, 1), 0)) fails Refusal.not_your_line
}

test "a toll or a wharf in between doesn't allow a second line" {
  var duel = coal_game()
  duel.play(:line(sites("b2 c2 d2"), 10))
  duel.end_turn()
  duel.play(:line(sites("c1 c2 c3"), 10))
  duel.play(each(Move.toll(1, 5), Move.wharf(at("c2"))))
  expect duel.play(:line(sites("c3 c4"), 10)) fails Refusal.already_built
}

test "a company may spend its last pound, and no more" {
  var duel = coal_game()
  thirty_miles =
    "a1 b1 c1 d1 e1 f1 g1 h1 i1 j1 k1 l1 m1 n1 o1 o2 o3 o4 o5 o6 o7 o8 o9 n9 m9 l9 k9 j9 i9 h9 g9"
  expect duel.play(:line(sites("{thirty_miles} f9"), 1)) fails Refusal.too_poor(6200, 6000)
  duel.play(:line(sites(thirty_miles), 1))
  expect duel.cash(:canal) == 0
}

test "ten trades open at the start, and one more in each round" (seed: u64) {
  duel = generate(seed)
  for round in 1..=rounds {
    open = duel.trades_in(round).size
    expect open == 9 + round
    expect opening_round(open - 1) == round and opening_round(open) == round + 1
  }

  expect duel.trades.all(trade => trade.from != trade.to)
}

test "each trade opens by the last round, and has its own pair of towns" (seed: u64) {
  trades = generate(seed).trades
  pairs =
    trades.map(trade => (min(Int(trade.from), Int(trade.to)), max(Int(trade.from), Int(trade.to))))
  expect trades.size == 19 and Set.of(pairs).size == 19
  expect trades.all(trade => 2 <= trade.tons <= 9)
}

test "a trade first moves in the round that it opens, and then in every round" {
  coal = Trade { from: :ashby, to: :burslem, tons: 1, worth: 50 }
  var duel =
    Game(plain(), List.filled_by(20, position => Trade { ..coal, tons: u32(position + 1) }))
  duel.play(:line(sites("b2 c2 d2"), 1))
  while not duel.is_over() { duel.end_turn() }

  // Round 1 ships 1 + 2 + ... + 10 tons, for two miles. The twentieth trade never opens.
  expect duel.accounts.map(shipments => freight.income(shipments, :canal))
    == [110, 132, 156, 182, 210, 240, 272, 306, 342, 380]
}

test "a dead heat goes to each round's leader" {
  var duel = coal_game()
  duel.play(:line(sites("b2 b1 c1 d1 d2"), 10))
  duel.end_turn()
  duel.play(:line(sites("b2 b3 c3 d3 d2"), 10))
  for _ in 0..3 { duel.end_turn() }
  expect duel.accounts.map(shipments => freight.income(shipments, :canal)) == [200, 0]
  expect duel.accounts.map(shipments => freight.income(shipments, :road)) == [0, 200]
}
