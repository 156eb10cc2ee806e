// Values new works by what they'd add to the mover's income for the rest of the duel, if all the
// posted tolls stayed and nothing else were built.
import ./earnings { Choice }
import ./freight { Shipment }
import ./game { Game, published_rounds }
import ./land { Site }
import ./network { Line, LineId, Network, Toll, max_toll }
import ./takings { Posting, Trial }

part proofs/futures

// A line has the toll that it's valued at. `payback` is the round in which the works have paid for
// themselves.
pub data Appraisal { toll: Toll?, value: Int, payback: Int? }

pub fn of_line(duel: Game, course: [Site]) -> Appraisal {
  require not duel.is_over()
  claim succeeds == duel.network.has_room_for_line(course)
  claim if succeeds { result.is_right_for_line(duel, course) }

  var built = copy duel.network
  built.add_line(Line { owner: duel.mover(), course, toll: 0 })
  futures = futures_by_toll(duel, built, duel.network.lines.size)

  // The income without the line is the same at every toll, so it has no part in choosing one.
  toll = earnings.best_of(futures.map(incomes => incomes.sum())).toll
  appraise(duel, futures[toll], duel.cost_of(:line(course, toll)), toll)
}

pub fn of_wharf(duel: Game, site: Site) -> Appraisal {
  require not duel.is_over()
  claim succeeds == duel.network.has_room_for_wharf(site)
  claim if succeeds { result.is_right_for_wharf(duel, site) }

  var built = copy duel.network
  built.add_wharf(site)
  appraise(duel, future_of(duel, built), duel.cost_of(:wharf(site)), none)
}

fn appraise(duel: Game, with_works: [Int], cost: Int, toll: Toll?) -> Appraisal {
  proved require with_works.size == rounds_left(duel), not duel.is_over()
  claim result.toll == toll
  claim every without: [Int] {
    if is_future(duel, duel.network, without) { result.is_true_of(duel, with_works, without, cost) }
  }

  as_it_is = future_of(duel, duel.network)
  var value = 0, payback: Int? = none
  for i, income in with_works {
    invariant value == gain(with_works, as_it_is, i)
    invariant if payback is some(round) {
      is_payback(with_works, as_it_is, cost, round - duel.accounts.size)
    } else {
      every sooner in 1..i + 1 { gain(with_works, as_it_is, sooner) < cost }
    }

    value += income - as_it_is[i]
    if payback is none and value >= cost { payback = duel.round() + i }
  }

  // Later losses can take back what the works had repaid.
  Appraisal { toll, value, payback: if value >= cost { payback } else { none } }
}

// The mover's income in each round that's left.
fn future_of(duel: Game, built: Network) -> List<Int> {
  claim result.size == rounds_left(duel)
  claim is_only_future(duel, built, result)

  var future = List<Int>()
  for round in duel.round()..game.rounds + 1 {
    invariant future.size == round - duel.round()

    shipments = freight.ship_all(built, duel.trades_in(round), game.leader_in(round))
    future.push(freight.income(shipments, duel.mover()))
  }

  proof one_future(duel, built, future)
  future
}

// For each toll on one of the mover's lines, its income in each round that's left.
fn futures_by_toll(duel: Game, built: Network, id: LineId) -> List<List<Int>> {
  require takings.owns(built, duel.mover(), [id])
  spec asked = Trial { built, favored: duel.leader(), company: duel.mover(), lines: [id] }
  claim result.size == max_toll + 1, every future in result { future.size == rounds_left(duel) }
  claim are_futures_by_toll(duel, asked, result)

  var by_round = List<List<Int>>()
  for round in duel.round()..game.rounds + 1 {
    invariant by_round.size == round - duel.round()
    invariant every i, by_toll in by_round {
      are_earnings_in(duel, asked, duel.round() + i, by_toll)
    }

    by_round.push(earnings_in(duel, built, id, round))
  }

  List.filled_by(max_toll + 1, toll => by_round.map(by_toll => by_toll[toll]))
}

// The mover's income in one round, at each toll on one of its lines.
fn earnings_in(duel: Game, built: Network, id: LineId, round: Int) -> List<Int> {
  require takings.owns(built, duel.mover(), [id]), 1 <= round <= game.rounds
  claim are_earnings_in(
    duel,
    Trial { built, favored: duel.leader(), company: duel.mover(), lines: [id] },
    round,
    result,
  )

  trial = Trial { built, favored: game.leader_in(round), company: duel.mover(), lines: [id] }
  trades = duel.trades_in(round)
  incomes = earnings.incomes_by_toll(trial, trades, trades.map(trade => trial.by_toll(trade)))
  incomes.map(both => both.own)
}

// The rest of this file states what an appraisal promises, apart from the code.

// The appraisal comes true at its toll, and no other toll does better.
spec fn Appraisal.is_right_for_line(self, duel: Game, course: List<Site>) -> Bool {
  cost = duel.network.price_of_line(duel.mover(), course)
  @toll is some(best) and every toll: Toll {
    every after: Network {
      every with_line: [Int] {
        every without: [Int] {
          if is_extended(duel.network, [Line { owner: duel.mover(), course, toll }], [], after)
              and is_future(duel, after, with_line)
              and is_future(duel, duel.network, without) {
            value = with_line.sum() - without.sum()
            Choice { toll: best, earnings: @value }.stands_against(toll, value)
              and (toll != best or @is_true_of(duel, with_line, without, cost))
          }
        }
      }
    }
  }
}

// The appraisal comes true.
spec fn Appraisal.is_right_for_wharf(self, duel: Game, site: Site) -> Bool {
  every after: Network {
    every with_wharf: [Int] {
      every without: [Int] {
        if is_extended(duel.network, [], [site], after)
            and is_future(duel, after, with_wharf)
            and is_future(duel, duel.network, without) {
          @is_true_of(duel, with_wharf, without, network.wharf_cost)
        }
      }
    }
  }
}

spec fn rounds_left(duel: Game) -> Int { published_rounds - duel.accounts.size }

// The freight rules give the mover this income on this network, with that round's cargo and leader.
spec fn is_income_in(duel: Game, built: Network, round: Int, income: Int) -> Bool {
  any shipments: [Shipment] {
    freight.are_shipped(built, duel.trades_in(round), game.leader_in(round), shipments)
      and freight.earned(shipments, duel.mover()) == income
  }
}

// The mover's incomes from this round through round 10, if the network stays like this.
spec fn is_future(duel: Game, built: Network, incomes: [Int]) -> Bool {
  incomes.size == rounds_left(duel) and every round in 1..published_rounds + 1 {
    if round >= duel.round() {
      is_income_in(duel, built, round, incomes[round - duel.round()])
    }
  }
}

spec fn gain(with_works: [Int], without: [Int], rounds: Size) -> Int {
  with_works.first_items(rounds).sum() - without.first_items(rounds).sum()
}

// The value is the whole gain. If that covers the cost, the works are paid for in the first round
// by which the gain does.
spec fn Appraisal.is_true_of(
  self,
  duel: Game,
  with_works: [Int],
  without: [Int],
  cost: Int,
) -> Bool {
  @value == with_works.sum() - without.sum()
    and (@payback is not none) == (@value >= cost)
    and (@payback is not some(round)
      or is_payback(with_works, without, cost, round - duel.accounts.size))
}

spec fn is_payback(with_works: [Int], without: [Int], cost: Int, rounds: Int) -> Bool {
  1 <= rounds <= with_works.size
    and gain(with_works, without, rounds) >= cost
    and every sooner in 1..rounds { gain(with_works, without, sooner) < cost }
}

spec fn is_extended(built: Network, lines: [Line], wharves: [Site], after: Network) -> Bool {
  after.land.town_sites == built.land.town_sites
    and after.lines == built.lines + lines
    and after.wharves == built.wharves + wharves
}
