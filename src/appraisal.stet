// Values new works by what they'd add to the mover's income for the rest of the duel, if all the
// posted tolls stayed and nothing else were built.
import ./advice
import ./freight
import ./game { Game }
import ./land { Site }
import ./network { Line, LineId, Network, Toll, max_toll }
import ./takings { Trial }

// A line has the toll that it's valued at. `payback` is the round in which the works have paid for
// themselves.
pub data Appraisal { toll: Toll?, value: Int, payback: Int? }

pub fn of_line(duel: Game, course: [Site]) -> Appraisal {
  company = duel.mover()
  lines: List<LineId> = [duel.network.lines.size]
  var built = copy duel.network
  built.add_line(Line { owner: company, course, toll: 0 })

  // The income without the line is the same at every toll, so it has no part in choosing one.
  var earnings = List.filled(max_toll + 1, 0)
  for round in duel.round()..=game.rounds {
    trial = Trial { built: copy built, favored: game.leader_in(round), company, lines: copy lines }
    trades = duel.trades_in(round)
    incomes = advice.incomes_by_toll(trial, trades, trades.map(trade => trial.by_toll(trade)))
    for toll, both in incomes { earnings[toll] += both.own }
  }

  toll = advice.best_of(earnings).toll
  appraise(duel, built.with_toll(lines, toll), duel.cost_of(:line(course, toll)), toll)
}

pub fn of_wharf(duel: Game, site: Site) -> Appraisal {
  var built = copy duel.network
  built.add_wharf(site)
  appraise(duel, built, duel.cost_of(:wharf(site)), none)
}

fn appraise(duel: Game, with_works: Network, cost: Int, toll: Toll?) -> Appraisal {
  var value = 0, payback: Int? = none
  for round in duel.round()..=game.rounds {
    value += income_in(duel, with_works, round) - income_in(duel, duel.network, round)
    if payback is none and value >= cost { payback = round }
  }

  // Later losses can take back what the works had repaid.
  Appraisal { toll, value, payback: if value >= cost { payback } else { none } }
}

fn income_in(duel: Game, built: Network, round: Int) -> Int {
  freight.income(
    freight.ship_all(built, duel.trades_in(round), game.leader_in(round)),
    duel.mover(),
  )
}
