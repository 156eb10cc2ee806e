// Why the rival's best reply is found by trying only the top of each band of tolls.
part of advice

// No toll below `end` on this line of the rival's is a better reply.
spec fn is_unbeaten_on(
  trial: Trial,
  trades: [Trade],
  toll: Toll,
  id: LineId,
  end: Int,
  incomes: Incomes,
) -> Bool {
  every reply: Toll {
    if reply < end {
      is_no_better_reply(trial, trades, Posting { toll, rival_lines: [id], reply }, incomes)
    }
  }
}

// If the takings hold for every reply from `from` to `top`, none of those is better than `top`.
proof fn top_of_band_is_best(
  trial: Trial,
  trades: [Trade],
  toll: Toll,
  id: LineId,
  from: Toll,
  top: Toll,
  paid: [Takings],
  incomes: Incomes,
) {
  require paid.size == trades.size, from <= top
  require every i, one in paid {
    every reply: Toll {
      if from <= reply <= top {
        trial.foretells(trades[i], Posting { toll, rival_lines: [id], reply }, one)
      }
    }
  }

  require incomes.own == paid.sum(one => one.own.due(toll))
  require incomes.rival == paid.sum(one => one.rival.due(top))
  claim trial.yields(trades, Posting { toll, rival_lines: [id], reply: top }, incomes)
  claim every reply: Toll {
    if from <= reply <= top {
      is_no_better_reply(trial, trades, Posting { toll, rival_lines: [id], reply }, incomes)
    }
  } by {
    posting = Posting { toll, rival_lines: [id], reply }
    lower_reply_is_no_better(trial, trades, posting, top, paid, incomes)
  }

  takings.total_is_yielded(
    trial,
    trades,
    Posting { toll, rival_lines: [id], reply: top },
    paid,
    incomes,
  )
}

proof fn lower_reply_is_no_better(
  trial: Trial,
  trades: [Trade],
  posting: Posting,
  higher: Toll,
  paid: [Takings],
  incomes: Incomes,
) {
  require paid.size == trades.size, posting.reply <= higher
  require every i, one in paid { trial.foretells(trades[i], posting, one) }
  require incomes.own == paid.sum(one => one.own.due(posting.toll))
  require incomes.rival == paid.sum(one => one.rival.due(higher))
  claim is_no_better_reply(trial, trades, posting, incomes)

  prove every shipments: [Shipment] {
    if trial.settles(trades, posting, shipments) {
      freight.earned(shipments, trial.company.rival()) <= incomes.rival
        and freight.earned(shipments, trial.company) == incomes.own
    }
  } by {
    takings.shipments_add_up(trial, trades, posting, paid, shipments)
  }
}
