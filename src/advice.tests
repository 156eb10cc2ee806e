import random { Rng }
import ./company { Company }
import ./fixtures { plain }
import ./freight { Shipment }
import ./network { Network }
import ./positions
import ./routes

// A slow model of `advise`, as README.md describes it. It posts each toll and reads the forecast.
fn slow_advice(duel: Game, lines: [LineId]) -> Advice {
  mover = duel.mover()
  forecasts = List.filled_by(max_toll + 1, toll => with_toll(duel, lines, toll).forecast())
  var rows = List<Row>(), best = Choice { toll: 0, earnings: -1 }
  for toll, shipments in forecasts {
    var lost = List<Trade>()
    if forecasts.get(toll + 1) is some(next) {
      for i, shipment in shipments {
        if way_of(shipment) != way_of(next[i]) { lost.push(shipment.trade) }
      }
    }

    incomes = incomes_from(shipments, mover)
    if incomes.own > best.earnings { best = Choice { toll, earnings: incomes.own } }
    if lost.size > 0 or toll == 999 { rows.push(Row { up_to: toll, incomes, lost }) }
  }

  Advice {
    rows,
    best,
    earned_now: freight.income(duel.forecast(), mover),
    after_reply: if duel.is_leaders_turn { slow_guard(duel, lines) } else { none },
  }
}

// Plays out every toll against every reply, and reads the accounts. No cargo here can pay the last
// of these tolls for even a mile, so that stands for all the higher ones.
fn slow_guard(duel: Game, lines: [LineId]) -> Choice {
  mover = duel.mover()
  var choices = List<Choice>()
  for toll in 0..=positions.crowded_worth + 1 {
    var posted = with_toll(duel, lines, toll)
    posted.end_turn()
    var outcomes: List<Incomes> = [settled(posted, mover)]
    for id in posted.network.lines_of(mover.rival()) {
      for reply in 0..=positions.crowded_worth + 1 {
        outcomes.push(settled(with_toll(posted, [id], reply), mover))
      }
    }

    worst = outcomes.sorted_by(outcome => (-outcome.rival, outcome.own))[0]
    choices.push(Choice { toll, earnings: worst.own })
  }

  choices.sorted_by(choice => (-choice.earnings, choice.toll))[0]
}

fn settled(take duel: Game, company: Company) -> Incomes {
  duel.end_turn()
  incomes_from(duel.accounts[duel.accounts.size - 1], company)
}

fn incomes_from(shipments: [Shipment], company: Company) -> Incomes {
  Incomes {
    own: freight.income(shipments, company),
    rival: freight.income(shipments, company.rival()),
  }
}

fn way_of(shipment: Shipment) -> List<routes.Stop> {
  :carried(route) = shipment.outcome else return []
  route.map(leg => leg.to)
}

fn with_toll(duel: Game, lines: [LineId], toll: Toll) -> Game {
  var changed = copy duel
  for id in lines {
    changed.play(:toll(id, toll)) catch _ { panic("it's the mover's line") }
  }

  changed
}

fn some_lines(duel: Game, edit rng: Rng) -> List<LineId> {
  own = duel.network.lines_of(duel.mover())
  rng.sample(own, rng.between(min(1, own.size), own.size))
}

test "the advice is what trying every toll gives" (seed: u64) {
  var rng = random.new(seed)
  duel = positions.draw_crowded(edit rng)
  lines = some_lines(duel, edit rng)
  expect advise(duel, lines) == slow_advice(duel, lines)
}

test "the highest toll may be the best" {
  var duel = Game(plain(), [Trade { from: :ashby, to: :burslem, tons: 2, worth: 5000 }])
  duel.play(:line(fixtures.sites("b2 c2 d2"), 1))
  expect advise(duel, [0]).rows
    == [Row { up_to: 999, incomes: Incomes { own: 3996, rival: 0 }, lost: [] }]
  expect advise(duel, [0]).best == Choice { toll: 999, earnings: 3996 }
}

test "of two replies that earn the rival the same, the one that's worse for the leader is assumed" {
  // The road earns 40 from the wool alone at 10, or from the wool and the coal at 5.
  var duel = Game(plain(), [
    Trade { from: :ashby, to: :burslem, tons: 1, worth: 100 },
    Trade { from: :elland, to: :frome, tons: 1, worth: 40 },
  ])
  duel.play(:line(fixtures.sites("b2 c2 d2"), 1))
  duel.end_turn()
  duel.play(:line(fixtures.sites("d2 d1 c1 b1 b2 a2 a3 a4 b4 b5 c5 d5 d4"), 10))
  for _ in 0..3 { duel.end_turn() }

  // At 11 the canal's fare is 22, and the road could take the coal for 20. At 10 it needs 16.
  expect advise(duel, [0]).best == Choice { toll: 20, earnings: 40 }
  expect advise(duel, [0]).after_reply == Choice { toll: 10, earnings: 20 }
}
