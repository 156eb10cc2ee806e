// Works out what each toll on some lines would earn in this round, and which is best.
import ./bands { Band }
import ./freight { Trade }
import ./game { Game }
import ./network { LineId, Toll, max_toll }
import ./takings { Takings, Trial }

pub data Choice { toll: Toll, earnings: Int }

// Both companies' incomes at a toll, and the trades that a pound more would move.
pub data Row { up_to: Toll, own: Int, rival: Int, lost: List<Trade> }

pub data Advice { rows: List<Row>, best: Choice, earned_now: Int }

// The lines are the mover's own.
pub fn advise(duel: Game, lines: [LineId]) -> Advice {
  trial = Trial { built: duel.network, favored: duel.leader(), company: duel.mover(), lines }
  trades = duel.trades_in(duel.round())
  table = trades.map(trade => trial.by_toll(trade))
  every_row = List.filled_by(max_toll + 1, toll => row_at(trades, table, toll))
  Advice {
    rows: every_row.filter(row => not row.lost.is_empty() or row.up_to == max_toll),
    best: best_of(every_row.map(row => row.own)),
    earned_now: freight.income(duel.forecast(), duel.mover()),
  }
}

fn row_at(trades: [Trade], table: [List<Band<Takings>>], toll: Toll) -> Row {
  var row = Row { up_to: toll, own: 0, rival: 0, lost: [] }
  for position, found in table {
    paid = bands.value_at(found, toll)
    row.own += paid.own.at(toll)
    row.rival += paid.rival.at(0)
    if toll < max_toll and bands.value_at(found, toll + 1) != paid {
      row.lost.push(trades[position])
    }
  }

  row
}

// Takes the earnings at each toll. Of equally good tolls, the lowest is the best.
pub fn best_of(earnings: [Int]) -> Choice {
  require earnings.size == max_toll + 1

  var best = Choice { toll: 0, earnings: earnings[0] }
  for toll in 1..earnings.size {
    if earnings[toll] > best.earnings { best = Choice { toll, earnings: earnings[toll] } }
  }

  best
}
