// Why the incomes that an appraisal works out are the only ones that the freight rules allow.
part of appraisal

// Any network with the same lines and wharves has this future, and no other.
spec fn is_only_future(duel: Game, built: Network, future: [Int]) -> Bool {
  every same: Network {
    every incomes: [Int] {
      if is_extended(built, [], [], same) and is_future(duel, same, incomes) { incomes == future }
    }
  }
}

proof fn one_future(duel: Game, built: Network, future: [Int]) {
  require future.size == rounds_left(duel)
  require every i, income in future { is_income_in(duel, built, duel.round() + i, income) }
  claim is_only_future(duel, built, future)

  prove every same: Network {
    every incomes: [Int] {
      if is_extended(built, [], [], same) and is_future(duel, same, incomes) {
        every i in 0..future.size { incomes[i] == future[i] }
      }
    }
  } by {
    prove every i in 0..future.size { incomes[i] == future[i] } by {
      one_income(duel, built, same, duel.round() + i, future[i], incomes[i])
    }
  }
}

proof fn one_income(duel: Game, built: Network, same: Network, round: Int, a: Int, b: Int) {
  require 1 <= round <= published_rounds, is_extended(built, [], [], same)
  require is_income_in(duel, built, round, a), is_income_in(duel, same, round, b)
  claim a == b

  (trades, leader) = (duel.trades_in(round), game.leader_in(round))
  prove every xs: [Shipment] {
    every ys: [Shipment] {
      if freight.are_shipped(built, trades, leader, xs)
          and freight.are_shipped(same, trades, leader, ys) {
        freight.earned(xs, duel.mover()) == freight.earned(ys, duel.mover())
      }
    }
  } by {
    freight.same_tolls_earn_the_same(built, same, trades, leader, xs, ys, duel.mover())
  }
}

spec fn are_earnings_in(duel: Game, asked: Trial, round: Int, by_toll: [Int]) -> Bool {
  by_toll.size == max_toll + 1 and every toll: Toll {
    every priced: Network {
      every income: Int {
        if asked.posts(Posting { toll }, priced) and is_income_in(duel, priced, round, income) {
          income == by_toll[toll]
        }
      }
    }
  }
}

spec fn are_futures_by_toll(duel: Game, asked: Trial, futures: [List<Int>]) -> Bool {
  every toll: Toll {
    every priced: Network {
      every incomes: [Int] {
        if asked.posts(Posting { toll }, priced) and is_future(duel, priced, incomes) {
          futures.get(toll) is some(future) and incomes == future
        }
      }
    }
  }
}
