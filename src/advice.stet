// Works out what each toll on some lines would earn in this round, and which is best.
import ./bands { Band }
import ./company { Company }
import ./earnings { Choice }
import ./freight { Shipment, Trade }
import ./game { Game }
import ./network { LineId, Toll, max_toll }
import ./takings { Incomes, Posting, Takings, Trial }

part proofs/best_reply

// The incomes at a toll, and the trades that a pound more would move.
pub data Row { up_to: Toll, incomes: Incomes, lost: List<Trade> }

// Only the leader has a reply to fear, and so a best toll after it.
pub data Advice { rows: List<Row>, best: Choice, earned_now: Int, after_reply: Choice? }

pub fn advise(duel: Game, lines: [LineId]) -> Advice {
  require takings.owns(duel.network, duel.mover(), lines)
  spec asked = Trial { built: duel.network, favored: duel.leader(), company: duel.mover(), lines }
  spec cargo = duel.trades_in(duel.round())

  // Each row's incomes are what the cargo would pay at its toll.
  claim every row in result.rows {
    asked.yields(cargo, Posting { toll: row.up_to }, row.incomes)
  }

  // The best toll earns what's said, and no other does better.
  claim result.best.is_best_for(asked, cargo)

  // The same goes for the leader's best toll after the rival's best reply.
  claim (result.after_reply is not none) == duel.is_leaders_turn
  claim if result.after_reply is some(guarded) { is_best_after_reply(guarded, asked, cargo) }

  trial = Trial { built: duel.network, favored: duel.leader(), company: duel.mover(), lines }
  trades = duel.trades_in(duel.round())
  table = trades.map(trade => trial.by_toll(trade))
  incomes = earnings.incomes_by_toll(trial, trades, table)
  Advice {
    rows: rows_of(trades, table, incomes),
    best: earnings.best_for_owner(incomes),
    earned_now: freight.income(duel.forecast(), duel.mover()),
    after_reply: if duel.is_leaders_turn {
      earnings.best_for_owner(after_replies(trial, trades, incomes))
    } else {
      none
    },
  }
}

fn rows_of(trades: [Trade], table: [List<Band<Takings>>], incomes: [Incomes]) -> List<Row> {
  claim every row in result { incomes.get(row.up_to) == row.incomes }

  var rows = List<Row>()
  for toll in 0..max_toll {
    var lost = List<Trade>()
    for position, found in table {
      if found.any(band => band.up_to == toll) { lost.push(trades[position]) }
    }

    if not lost.is_empty() { rows.push(Row { up_to: toll, incomes: incomes[toll], lost }) }
  }

  rows + [Row { up_to: max_toll, incomes: incomes[max_toll], lost: [] }]
}

// Takes the incomes at each toll, and returns them as they'd be once the rival had replied.
fn after_replies(trial: Trial, trades: [Trade], unanswered: [Incomes]) -> List<Incomes> {
  proved require unanswered.size == max_toll + 1
  proved require every toll: Toll { trial.yields(trades, Posting { toll }, unanswered[toll]) }
  claim result.size == max_toll + 1
  claim every toll: Toll { follows_best_reply(trial, trades, toll, result[toll]) }

  rival_lines = trial.built.lines_of(trial.company.rival())
  tables = rival_lines.map(id => trades.map(trade => trial.by_toll_and_reply(trade, id)))
  var answered = List<Incomes>()
  for toll in 0..max_toll + 1 {
    invariant answered.size == toll
    invariant every done: Toll {
      if done < toll { follows_best_reply(trial, trades, done, answered[done]) }
    }

    var best = unanswered[toll]
    for at, id in rival_lines {
      invariant follows_a_reply(trial, trades, toll, best)
      invariant is_no_better_reply(trial, trades, Posting { toll }, best)
      invariant every tried in rival_lines[..at] {
        is_unbeaten_on(trial, trades, toll, tried, max_toll + 1, best)
      }

      by_reply = tables[at].map(found => copy bands.band_at(found, toll).value)
      incomes = best_reply_on(trial, trades, toll, id, by_reply)
      if is_better_reply(incomes, best) { best = incomes }
    }

    answered.push(best)
  }

  answered
}

// The rival can raise its toll to the top of a band without moving any cargo. That costs it nothing
// and leaves the leader's income alone, so only those tolls need trying.
fn best_reply_on(
  trial: Trial,
  trades: [Trade],
  toll: Toll,
  id: LineId,
  by_reply: [List<Band<Takings>>],
) -> Incomes {
  proved require by_reply.size == trades.size,
    trial.built.lines.get(id)?.owner == trial.company.rival()
  proved require every i, found in by_reply { trial.foretells_replies(trades[i], toll, id, found) }
  claim follows_a_reply(trial, trades, toll, result)
  claim is_unbeaten_on(trial, trades, toll, id, max_toll + 1, result)

  var best: Incomes? = none, from: Toll = 0
  loop {
    invariant if best is some(known) {
      follows_a_reply(trial, trades, toll, known)
        and is_unbeaten_on(trial, trades, toll, id, from, known)
    } else {
      from == 0
    }

    current = by_reply.map(found => bands.band_at(found, from))
    reply = current.map(band => band.up_to).min() else max_toll
    paid = current.map(band => band.value)
    incomes = takings.total(paid, toll, reply)
    proof top_of_band_is_best(trial, trades, toll, id, from, reply, paid, incomes)
    chosen = if best is some(known) and not is_better_reply(incomes, known) {
      known
    } else {
      incomes
    }

    if reply == max_toll { return chosen }
    best = chosen
    from = reply + 1
  }
}

// Of equally good replies, the rival makes the one that's worst for the leader.
fn is_better_reply(a: Incomes, b: Incomes) -> Bool {
  a.rival > b.rival or (a.rival == b.rival and a.own < b.own)
}

// The rest of this file states the rule about replies apart from the code, for the claims above.

// The rival has changed no toll, or the toll on one of its own lines.
spec fn is_reply(trial: Trial, toll: Toll, posting: Posting) -> Bool {
  posting == Posting { toll }
    or (posting.toll == toll
      and posting.rival_lines is [id]
      and trial.built.lines.get(id)?.owner == trial.company.rival())
}

// The posting earns the rival less than these incomes, or as much and the leader no less.
spec fn is_no_better_reply(
  trial: Trial,
  trades: [Trade],
  posting: Posting,
  incomes: Incomes,
) -> Bool {
  every shipments: [Shipment] {
    if trial.settles(trades, posting, shipments) {
      rival = freight.earned(shipments, trial.company.rival())
      rival < incomes.rival
        or (rival == incomes.rival and freight.earned(shipments, trial.company) >= incomes.own)
    }
  }
}

spec fn follows_a_reply(trial: Trial, trades: [Trade], toll: Toll, incomes: Incomes) -> Bool {
  any posting: Posting {
    is_reply(trial, toll, posting) and trial.yields(trades, posting, incomes)
  }
}

spec fn follows_best_reply(trial: Trial, trades: [Trade], toll: Toll, incomes: Incomes) -> Bool {
  follows_a_reply(trial, trades, toll, incomes) and every posting: Posting {
    if is_reply(trial, toll, posting) { is_no_better_reply(trial, trades, posting, incomes) }
  }
}

spec fn is_best_after_reply(guarded: Choice, trial: Trial, trades: [Trade]) -> Bool {
  every toll: Toll {
    any incomes: Incomes {
      follows_best_reply(trial, trades, toll, incomes) and guarded.stands_against(toll, incomes.own)
    }
  }
}
