// Works out what each toll on some lines would earn in this round, and which is best.
import ./bands { Band }
import ./freight { Trade }
import ./game { Game }
import ./network { LineId, Toll, max_toll }
import ./takings { Incomes, Takings, Trial }

pub data Choice { toll: Toll, earnings: Int }

// The incomes at a toll, and the trades that a pound more would move.
pub data Row { up_to: Toll, incomes: Incomes, lost: List<Trade> }

// Only the leader has a reply to fear, and so a best toll after it.
pub data Advice { rows: List<Row>, best: Choice, earned_now: Int, after_reply: Choice? }

// The lines are the mover's own.
pub fn advise(duel: Game, lines: [LineId]) -> Advice {
  trial = Trial { built: duel.network, favored: duel.leader(), company: duel.mover(), lines }
  trades = duel.trades_in(duel.round())
  table = trades.map(trade => trial.by_toll(trade))
  incomes = List.filled_by(max_toll + 1, toll => incomes_at(table, toll))
  Advice {
    rows: rows_of(trades, table, incomes),
    best: best_for_owner(incomes),
    earned_now: freight.income(duel.forecast(), duel.mover()),
    after_reply: if duel.is_leaders_turn {
      best_for_owner(after_replies(trial, trades, incomes))
    } else {
      none
    },
  }
}

pub fn incomes_at(table: [List<Band<Takings>>], toll: Toll) -> Incomes {
  takings.total(table.map(found => bands.band_at(found, toll).value), toll, 0)
}

fn rows_of(trades: [Trade], table: [List<Band<Takings>>], incomes: [Incomes]) -> List<Row> {
  var rows = List<Row>()
  for toll in 0..max_toll {
    var lost = List<Trade>()
    for position, found in table {
      if found.any(band => band.up_to == toll) { lost.push(trades[position]) }
    }

    if not lost.is_empty() { rows.push(Row { up_to: toll, incomes: incomes[toll], lost }) }
  }

  rows + [Row { up_to: max_toll, incomes: incomes[max_toll], lost: [] }]
}

// Takes the incomes at each toll, and returns them as they'd be once the rival had replied.
fn after_replies(trial: Trial, trades: [Trade], take incomes: List<Incomes>) -> List<Incomes> {
  for id in trial.built.lines_of(trial.company.rival()) {
    table = trades.map(trade => trial.by_toll_and_reply(trade, id))
    for toll in 0..=max_toll {
      by_reply = table.map(found => copy bands.band_at(found, toll).value)
      incomes[toll] = best_reply(by_reply, toll, incomes[toll])
    }
  }

  incomes
}

// The rival can raise its toll to the top of a band without moving any cargo. That costs it nothing
// and leaves the leader's income alone, so only those tolls need trying.
fn best_reply(by_reply: [List<Band<Takings>>], toll: Toll, so_far: Incomes) -> Incomes {
  var best = so_far, from: Toll = 0
  loop {
    current = by_reply.map(found => bands.band_at(found, from))
    reply = current.map(band => band.up_to).min() else max_toll
    incomes = takings.total(current.map(band => band.value), toll, reply)
    if is_better_reply(incomes, best) { best = incomes }
    if reply == max_toll { return best }
    from = reply + 1
  }
}

// Of equally good replies, the rival makes the one that's worst for the leader.
fn is_better_reply(a: Incomes, b: Incomes) -> Bool {
  a.rival > b.rival or (a.rival == b.rival and a.own < b.own)
}

fn best_for_owner(incomes: [Incomes]) -> Choice { best_of(incomes.map(both => both.own)) }

// Takes the earnings at each toll. Of equally good tolls, the lowest is the best.
pub fn best_of(earnings: [Int]) -> Choice {
  require earnings.size == max_toll + 1

  var best = Choice { toll: 0, earnings: earnings[0] }
  for toll in 1..earnings.size {
    if earnings[toll] > best.earnings { best = Choice { toll, earnings: earnings[toll] } }
  }

  best
}
