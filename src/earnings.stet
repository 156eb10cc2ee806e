// What a company would earn at each toll on some of its lines, and which toll is best. Advice,
// appraisals and the computer all find their tolls here.
import ./bands { Band }
import ./freight { Shipment, Trade }
import ./network { Toll, max_toll }
import ./takings { Incomes, Posting, Takings, Trial }

// The answer to a trial: a toll, and what the company then earns from all its lines.
pub data Choice { toll: Toll, earnings: Int }

// The choice earns what it says, no other toll earns more, and no lower one earns as much.
pub spec fn Choice.stands_against(self, toll: Toll, earnings: Int) -> Bool {
  if toll == @toll {
    earnings == @earnings
  } else if toll < @toll {
    earnings < @earnings
  } else {
    earnings <= @earnings
  }
}

// The best toll earns what's said, and no other does better.
pub spec fn Choice.is_best_for(self, trial: Trial, trades: [Trade]) -> Bool {
  every toll: Toll {
    every shipments: [Shipment] {
      if trial.settles(trades, Posting { toll }, shipments) {
        @stands_against(toll, freight.earned(shipments, trial.company))
      }
    }
  }
}

pub fn best_toll(trial: Trial, trades: [Trade]) -> Choice {
  claim result.is_best_for(trial, trades)

  best_for_owner(incomes_by_toll(trial, trades, trades.map(trade => trial.by_toll(trade))))
}

// The table has each trade's takings, in bands of tolls.
pub fn incomes_by_toll(
  trial: Trial,
  trades: [Trade],
  table: [List<Band<Takings>>],
) -> List<Incomes> {
  proved require table.size == trades.size
  proved require every i, found in table { trial.foretells_tolls(trades[i], found) }
  claim result.size == max_toll + 1
  claim every toll: Toll { trial.yields(trades, Posting { toll }, result[toll]) }

  var incomes = List<Incomes>()
  for toll in 0..max_toll + 1 {
    invariant incomes.size == toll

    current = table.map(found => bands.band_at(found, toll))
    paid = current.map(band => band.value)
    sum = takings.total(paid, toll, 0)
    proof takings.total_is_yielded(trial, trades, Posting { toll }, paid, sum)
    incomes.push(sum)

    // Once all the cargo has left the lines for good, a higher toll changes nothing.
    if current.all(band => band.up_to == max_toll and band.value.own.miles == 0) {
      prove every higher: Toll {
        if higher > toll { trial.yields(trades, Posting { toll: higher }, sum) }
      } by {
        takings.total_is_yielded(trial, trades, Posting { toll: higher }, paid, sum)
      }

      incomes.grow_to(max_toll + 1, sum)
      return incomes
    }
  }

  incomes
}

pub fn best_for_owner(incomes: [Incomes]) -> Choice {
  require incomes.size == max_toll + 1
  claim every toll: Toll { result.stands_against(toll, incomes[toll].own) }

  best_of(incomes.map(both => both.own))
}

// Takes the earnings at each toll.
pub fn best_of(earnings: [Int]) -> Choice {
  require earnings.size == max_toll + 1
  claim every toll: Toll { result.stands_against(toll, earnings[toll]) }

  var best = Choice { toll: 0, earnings: earnings[0] }
  for toll in 1..earnings.size {
    if earnings[toll] > best.earnings { best = Choice { toll, earnings: earnings[toll] } }
  }

  best
}
