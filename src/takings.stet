// What one shipment would pay each company, whatever the toll on some lines.
import ./bands { Band }
import ./company { Company }
import ./freight { Shipment, Trade }
import ./network { LineId, Network, Toll, max_toll }
import ./routes { Leg }

part proofs/skipped_tolls

// Some of one company's lines, which are to be tried at every toll, the same on all.
pub data Trial { built: Network, favored: Company, company: Company, lines: List<LineId> }
  where owns(built, company, lines)

pub fn owns(built: Network, company: Company, ids: [LineId]) -> Bool {
  ids.all(id => built.lines.get(id) is some(line) and line.owner == company)
}

// A toll on the trial's lines, and perhaps the rival's reply to it.
pub data Posting { toll: Toll, rival_lines: List<LineId> = [], reply: Toll = 0 }

// What a company takes from a shipment. Each ton pays `fixed` on the lines whose tolls stay, and
// travels `miles` on those that are being tried.
pub data Share { tons: u32, fixed: Int, miles: Size }

pub spec fn Share.due(self, toll: Toll) -> Int { @tons * (@fixed + @miles * toll) }

pub fn Share.at(self, toll: Toll) -> Int {
  claim result == @due(toll)

  @tons * (@fixed + @miles * toll)
}

// A higher toll only ever sends cargo to a route with fewer miles on the lines that charge it, or
// keeps it home. So its takings change exactly where its route does, and never change back.
pub data Takings { own: Share, rival: Share }

pub data Incomes { own: Int, rival: Int }

// The network has these tolls, and is otherwise as it stands.
pub spec fn Trial.posts(self, posting: Posting, priced: Network) -> Bool {
  freight.differ_only_in_tolls(@built, priced) and every id, line in priced.lines {
    line.toll
      == if posting.rival_lines.has(id) {
        posting.reply
      } else if @lines.has(id) {
        posting.toll
      } else {
        @built.lines[id].toll
      }
  }
}

// The freight rules send the cargo this way, at these tolls.
pub spec fn Trial.allows(self, posting: Posting, shipment: Shipment) -> Bool {
  opaque
  any priced: Network {
    @posts(posting, priced) and freight.is_lawful(priced, @favored, shipment)
  }
}

pub spec fn Trial.is_paid(self, posting: Posting, shipment: Shipment, paid: Takings) -> Bool {
  freight.tolls_due(shipment, @company) == paid.own.due(posting.toll)
    and freight.tolls_due(shipment, @company.rival()) == paid.rival.due(posting.reply)
}

// At these tolls, the freight rules would have the trade pay exactly these takings.
pub spec fn Trial.foretells(self, trade: Trade, posting: Posting, paid: Takings) -> Bool {
  opaque
  every shipment: Shipment {
    if shipment.trade == trade and @allows(posting, shipment) { @is_paid(posting, shipment, paid) }
  }
}

pub spec fn Trial.foretells_tolls(self, trade: Trade, found: [Band<Takings>]) -> Bool {
  every band in found {
    every toll: Toll {
      if band.from <= toll <= band.up_to { @foretells(trade, Posting { toll }, band.value) }
    }
  }
}

pub spec fn Trial.foretells_replies(
  self,
  trade: Trade,
  toll: Toll,
  id: LineId,
  found: [Band<Takings>],
) -> Bool {
  every band in found {
    every reply: Toll {
      if band.from <= reply <= band.up_to {
        @foretells(trade, Posting { toll, rival_lines: [id], reply }, band.value)
      }
    }
  }
}

pub spec fn Trial.foretells_both(
  self,
  trade: Trade,
  id: LineId,
  found: [Band<List<Band<Takings>>>],
) -> Bool {
  every band in found {
    every toll: Toll {
      if band.from <= toll <= band.up_to { @foretells_replies(trade, toll, id, band.value) }
    }
  }
}

// These are the accounts that the freight rules give for the trades, at these tolls.
pub spec fn Trial.settles(self, trades: [Trade], posting: Posting, shipments: [Shipment]) -> Bool {
  shipments.size == trades.size and every i, shipment in shipments {
    shipment.trade == trades[i] and @allows(posting, shipment)
  }
}

// At these tolls, the accounts would show exactly these incomes.
pub spec fn Trial.yields(self, trades: [Trade], posting: Posting, incomes: Incomes) -> Bool {
  every shipments: [Shipment] {
    if @settles(trades, posting, shipments) {
      freight.earned(shipments, @company) == incomes.own
        and freight.earned(shipments, @company.rival()) == incomes.rival
    }
  }
}

pub proof fn shipments_add_up(
  trial: Trial,
  trades: [Trade],
  posting: Posting,
  paid: [Takings],
  shipments: [Shipment],
) {
  require paid.size == trades.size, trial.settles(trades, posting, shipments)
  require every i, one in paid { trial.foretells(trades[i], posting, one) }
  claim freight.earned(shipments, trial.company) == paid.sum(one => one.own.due(posting.toll))
  claim freight.earned(shipments, trial.company.rival())
    == paid.sum(one => one.rival.due(posting.reply))

  if paid.size > 0 {
    last = paid.size - 1
    shipments_add_up(trial, trades[..last], posting, paid[..last], shipments[..last])
    prove trial.is_paid(posting, shipments[last], paid[last])
  }
}

pub proof fn total_is_yielded(
  trial: Trial,
  trades: [Trade],
  posting: Posting,
  paid: [Takings],
  incomes: Incomes,
) {
  require paid.size == trades.size
  require every i, one in paid { trial.foretells(trades[i], posting, one) }
  require incomes.own == paid.sum(one => one.own.due(posting.toll))
  require incomes.rival == paid.sum(one => one.rival.due(posting.reply))
  claim trial.yields(trades, posting, incomes)

  prove every shipments: [Shipment] {
    if trial.settles(trades, posting, shipments) {
      freight.earned(shipments, trial.company) == incomes.own
        and freight.earned(shipments, trial.company.rival()) == incomes.rival
    }
  } by {
    shipments_add_up(trial, trades, posting, paid, shipments)
  }
}

// What the shipments pay in all, at a toll on the trial's lines and a reply on the rival's.
pub fn total(paid: [Takings], toll: Toll, reply: Toll) -> Incomes {
  claim result.own == paid.sum(one => one.own.due(toll))
  claim result.rival == paid.sum(one => one.rival.due(reply))

  Incomes { own: paid.sum(one => one.own.at(toll)), rival: paid.sum(one => one.rival.at(reply)) }
}

pub fn Trial.by_toll(self, trade: Trade) -> List<Band<Takings>> {
  claim @foretells_tolls(trade, result)

  var found =
    bands.start(@takings(trade, Posting { toll: 0 }), @takings(trade, Posting { toll: max_toll }))
  while bands.next_toll(found) is some(toll) {
    invariant every band in found {
      @has_seen(trade, Posting { toll: band.from }, band.value)
        and @has_seen(trade, Posting { toll: band.up_to }, band.value)
    }

    bands.record(edit found, toll, @takings(trade, Posting { toll }))
  }

  prove every band in found {
    every toll: Toll {
      if band.from <= toll <= band.up_to { @foretells(trade, Posting { toll }, band.value) }
    }
  } by {
    holds_between(
      self,
      trade,
      band.from,
      band.up_to,
      Band { from: 0, up_to: 0, value: band.value },
      Posting { toll },
    )
  }

  found
}

// For each toll on the trial's lines, the takings at each toll on one of the rival's.
pub fn Trial.by_toll_and_reply(self, trade: Trade, id: LineId) -> List<Band<List<Band<Takings>>>> {
  require owns(@built, @company.rival(), [id])
  claim @foretells_both(trade, id, result)

  var found = bands.start(@by_reply(trade, 0, id), @by_reply(trade, max_toll, id))
  while bands.next_toll(found) is some(toll) {
    invariant every band in found {
      @has_seen_replies(trade, band.from, id, band.value)
        and @has_seen_replies(trade, band.up_to, id, band.value)
    }

    bands.record(edit found, toll, @by_reply(trade, toll, id))
  }

  prove every band in found {
    every toll: Toll {
      if band.from <= toll <= band.up_to { @foretells_replies(trade, toll, id, band.value) }
    }
  } by {
    replies_hold_between(self, trade, id, band, toll)
  }

  found
}

fn Trial.by_reply(self, trade: Trade, toll: Toll, id: LineId) -> List<Band<Takings>> {
  claim @has_seen_replies(trade, toll, id, result)

  var found = bands.start(
    @takings(trade, Posting { toll, rival_lines: [id], reply: 0 }),
    @takings(trade, Posting { toll, rival_lines: [id], reply: max_toll }),
  )
  while bands.next_toll(found) is some(reply) {
    bands.record(edit found, reply, @takings(trade, Posting { toll, rival_lines: [id], reply }))
  }

  found
}

fn Trial.takings(self, trade: Trade, posting: Posting) -> Takings {
  claim @has_seen(trade, posting, result)

  priced = @built.with_toll(@lines, posting.toll).with_toll(posting.rival_lines, posting.reply)
  shipment = freight.ship_all(priced, [trade], @favored)[0]
  paid = Takings {
    own: share(shipment, @company, @lines),
    rival: share(shipment, @company.rival(), posting.rival_lines),
  }

  prove @posts(posting, priced)
  paid
}

fn share(shipment: Shipment, company: Company, tried: [LineId]) -> Share {
  claim is_share(result, shipment.trade.tons, freight.route_of(shipment), company, tried)

  var paid = Share { tons: shipment.trade.tons, fixed: 0, miles: 0 }
  :carried(route) = shipment.outcome else return paid
  for leg in route {
    if leg.line is some(id) and leg.from.carrier == company {
      if tried.has(id) { paid.miles += 1 } else { paid.fixed += leg.price }
    }
  }

  paid
}
