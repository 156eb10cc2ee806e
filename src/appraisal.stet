// Values new works by what they'd add to the mover's income for the rest of the duel, if all the
// posted tolls stayed and nothing else were built.
import ./earnings { Choice }
import ./freight { Shipment }
import ./game { Game }
import ./land { Site }
import ./network { Line, LineId, Network, Toll, max_toll }
import ./takings { Posting, Trial }

// A line has the toll that it's valued at. `payback` is the round in which the works have paid for
// themselves.
pub data Appraisal { toll: Toll?, value: Int, payback: Int? }

// The freight rules give the mover this income on this network, with that round's cargo and leader.
spec fn is_income_in(duel: Game, built: Network, round: Int, income: Int) -> Bool {
  any shipments: [Shipment] {
    freight.are_shipped(built, duel.trades_in(round), game.leader_in(round), shipments)
      and freight.earned(shipments, duel.mover()) == income
  }
}

// The mover's incomes from this round through round 10, if the network stays like this.
spec fn is_future(duel: Game, built: Network, incomes: [Int]) -> Bool {
  incomes.size == 10 - duel.accounts.size and every round in 1..11 {
    if round >= duel.round() {
      is_income_in(duel, built, round, incomes[round - duel.round()])
    }
  }
}

spec fn gain(with_works: [Int], without: [Int], rounds: Size) -> Int {
  with_works.first_items(rounds).sum() - without.first_items(rounds).sum()
}

// The value is the whole gain. If that covers the cost, the works are paid for in the first round
// by which the gain does.
spec fn Appraisal.is_true_of(
  self,
  duel: Game,
  with_works: [Int],
  without: [Int],
  cost: Int,
) -> Bool {
  @value == with_works.sum() - without.sum()
    and (@payback is not none) == (@value >= cost)
    and (@payback is not some(round)
      or is_payback(with_works, without, cost, round - duel.accounts.size))
}

spec fn is_payback(with_works: [Int], without: [Int], cost: Int, rounds: Int) -> Bool {
  1 <= rounds <= with_works.size
    and gain(with_works, without, rounds) >= cost
    and every sooner in 1..rounds { gain(with_works, without, sooner) < cost }
}

spec fn is_extended(built: Network, lines: [Line], wharves: [Site], after: Network) -> Bool {
  after.land.town_sites == built.land.town_sites
    and after.lines == built.lines + lines
    and after.wharves == built.wharves + wharves
}

pub fn of_line(duel: Game, course: [Site]) -> Appraisal {
  require not duel.is_over()

  // The appraisal comes true at its toll, and no other toll does better.
  claim succeeds == duel.network.has_room_for_line(course)
  claim if succeeds {
    result.toll is some(best) and every toll: Toll {
      every after: Network {
        every with_line: [Int] {
          every without: [Int] {
            if is_extended(duel.network, [Line { owner: duel.mover(), course, toll }], [], after)
                and is_future(duel, after, with_line)
                and is_future(duel, duel.network, without) {
              Choice { toll: best, earnings: result.value }.stands_against(
                toll,
                with_line.sum() - without.sum(),
              )
                and (toll != best
                  or result.is_true_of(
                    duel,
                    with_line,
                    without,
                    duel.network.price_of_line(duel.mover(), course),
                  ))
            }
          }
        }
      }
    }
  }

  var built = copy duel.network
  built.add_line(Line { owner: duel.mover(), course, toll: 0 })
  futures = futures_by_toll(duel, built, duel.network.lines.size)

  // The income without the line is the same at every toll, so it has no part in choosing one.
  toll = earnings.best_of(futures.map(incomes => incomes.sum())).toll
  appraise(duel, futures[toll], duel.cost_of(:line(course, toll)), toll)
}

pub fn of_wharf(duel: Game, site: Site) -> Appraisal {
  require not duel.is_over()

  // The appraisal comes true.
  claim succeeds == duel.network.has_room_for_wharf(site)
  claim if succeeds {
    every after: Network {
      every with_wharf: [Int] {
        every without: [Int] {
          if is_extended(duel.network, [], [site], after)
              and is_future(duel, after, with_wharf)
              and is_future(duel, duel.network, without) {
            result.is_true_of(duel, with_wharf, without, network.wharf_cost)
          }
        }
      }
    }
  }

  var built = copy duel.network
  built.add_wharf(site)
  appraise(duel, future_of(duel, built), duel.cost_of(:wharf(site)), none)
}

fn appraise(duel: Game, with_works: [Int], cost: Int, toll: Toll?) -> Appraisal {
  proved require with_works.size == 10 - duel.accounts.size, not duel.is_over()
  claim result.toll == toll
  claim every without: [Int] {
    if is_future(duel, duel.network, without) { result.is_true_of(duel, with_works, without, cost) }
  }

  as_it_is = future_of(duel, duel.network)
  var value = 0, payback: Int? = none
  for i, income in with_works {
    invariant value == gain(with_works, as_it_is, i)
    invariant if payback is some(round) {
      is_payback(with_works, as_it_is, cost, round - duel.accounts.size)
    } else {
      every sooner in 1..i + 1 { gain(with_works, as_it_is, sooner) < cost }
    }

    value += income - as_it_is[i]
    if payback is none and value >= cost { payback = duel.round() + i }
  }

  // Later losses can take back what the works had repaid.
  Appraisal { toll, value, payback: if value >= cost { payback } else { none } }
}

// The mover's income in each round that's left.
fn future_of(duel: Game, built: Network) -> List<Int> {
  claim result.size == 10 - duel.accounts.size
  claim every same: Network {
    every incomes: [Int] {
      if is_extended(built, [], [], same) and is_future(duel, same, incomes) { incomes == result }
    }
  }

  var future = List<Int>()
  for round in duel.round()..game.rounds + 1 {
    invariant future.size == round - duel.round()
    invariant every i, income in future { is_income_in(duel, built, duel.round() + i, income) }

    shipments = freight.ship_all(built, duel.trades_in(round), game.leader_in(round))
    future.push(freight.income(shipments, duel.mover()))
  }

  prove every same: Network {
    every incomes: [Int] {
      if is_extended(built, [], [], same) and is_future(duel, same, incomes) {
        every i in 0..future.size { incomes[i] == future[i] }
      }
    }
  } by {
    prove every i in 0..future.size { incomes[i] == future[i] } by {
      one_income(duel, built, same, duel.round() + i, future[i], incomes[i])
    }
  }

  future
}

proof fn one_income(duel: Game, built: Network, same: Network, round: Int, a: Int, b: Int) {
  require 1 <= round <= 10, is_extended(built, [], [], same)
  require is_income_in(duel, built, round, a), is_income_in(duel, same, round, b)
  claim a == b

  (trades, leader) = (duel.trades_in(round), game.leader_in(round))
  prove every xs: [Shipment] {
    every ys: [Shipment] {
      if freight.are_shipped(built, trades, leader, xs)
          and freight.are_shipped(same, trades, leader, ys) {
        freight.earned(xs, duel.mover()) == freight.earned(ys, duel.mover())
      }
    }
  } by {
    freight.same_tolls_earn_the_same(built, same, trades, leader, xs, ys, duel.mover())
  }
}

// The same, for each toll on one of the mover's lines.
fn futures_by_toll(duel: Game, built: Network, id: LineId) -> List<List<Int>> {
  require takings.owns(built, duel.mover(), [id])
  spec asked = Trial { built, favored: duel.leader(), company: duel.mover(), lines: [id] }
  claim result.size == max_toll + 1,
    every future in result { future.size == 10 - duel.accounts.size }
  claim every toll: Toll {
    every priced: Network {
      every incomes: [Int] {
        if asked.posts(Posting { toll }, priced) and is_future(duel, priced, incomes) {
          incomes == result[toll]
        }
      }
    }
  }

  var by_round = List<List<Int>>()
  for round in duel.round()..game.rounds + 1 {
    invariant by_round.size == round - duel.round()
    invariant every i, by_toll in by_round {
      are_earnings_in(duel, asked, duel.round() + i, by_toll)
    }

    by_round.push(earnings_in(duel, built, id, round))
  }

  List.filled_by(max_toll + 1, toll => by_round.map(by_toll => by_toll[toll]))
}

spec fn are_earnings_in(duel: Game, asked: Trial, round: Int, by_toll: [Int]) -> Bool {
  by_toll.size == max_toll + 1 and every toll: Toll {
    every priced: Network {
      every income: Int {
        if asked.posts(Posting { toll }, priced) and is_income_in(duel, priced, round, income) {
          income == by_toll[toll]
        }
      }
    }
  }
}

fn earnings_in(duel: Game, built: Network, id: LineId, round: Int) -> List<Int> {
  require takings.owns(built, duel.mover(), [id]), 1 <= round <= game.rounds
  claim are_earnings_in(
    duel,
    Trial { built, favored: duel.leader(), company: duel.mover(), lines: [id] },
    round,
    result,
  )

  trial = Trial { built, favored: game.leader_in(round), company: duel.mover(), lines: [id] }
  trades = duel.trades_in(round)
  incomes = earnings.incomes_by_toll(trial, trades, trades.map(trade => trial.by_toll(trade)))
  incomes.map(both => both.own)
}
