import random { Rng }
import ./fixtures { plain }
import ./freight { Shipment }
import ./network { Network }
import ./positions
import ./routes

// The ticket's words, one toll at a time.
fn slow_advice(duel: Game, lines: [LineId]) -> Advice {
  mover = duel.mover()
  forecasts = List.filled_by(max_toll + 1, toll => with_toll(duel, lines, toll).forecast())
  var rows = List<Row>(), best = Choice { toll: 0, earnings: -1 }
  for toll, shipments in forecasts {
    var lost = List<Trade>()
    if forecasts.get(toll + 1) is some(next) {
      for i, shipment in shipments {
        if way_of(shipment) != way_of(next[i]) { lost.push(shipment.trade) }
      }
    }

    own = freight.income(shipments, mover)
    if own > best.earnings { best = Choice { toll, earnings: own } }
    if lost.size > 0 or toll == 999 {
      rows.push(Row { up_to: toll, own, rival: freight.income(shipments, mover.rival()), lost })
    }
  }

  Advice { rows, best, earned_now: freight.income(duel.forecast(), mover) }
}

fn way_of(shipment: Shipment) -> List<routes.Stop> {
  :carried(route) = shipment.outcome else return []
  route.map(leg => leg.to)
}

fn with_toll(duel: Game, lines: [LineId], toll: Toll) -> Game {
  var changed = copy duel
  for id in lines {
    changed.play(:toll(id, toll)) catch _ { panic("it's the mover's line") }
  }

  changed
}

fn some_lines(duel: Game, edit rng: Rng) -> List<LineId> {
  own = duel.network.lines_of(duel.mover())
  rng.sample(own, rng.between(min(1, own.size), own.size))
}

test "the advice is what trying every toll gives" (seed: u64) {
  var rng = random.new(seed)
  duel = positions.draw_crowded(edit rng)
  lines = some_lines(duel, edit rng)
  expect advise(duel, lines) == slow_advice(duel, lines)
}

test "the highest toll may be the best" {
  var duel = Game(plain(), [Trade { from: :ashby, to: :burslem, tons: 2, worth: 5000 }])
  duel.play(:line(fixtures.sites("b2 c2 d2"), 1))
  expect advise(duel, [0]).rows == [Row { up_to: 999, own: 3996, rival: 0, lost: [] }]
  expect advise(duel, [0]).best == Choice { toll: 999, earnings: 3996 }
}
