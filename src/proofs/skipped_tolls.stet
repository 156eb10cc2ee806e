// Why the tolls inside a band needn't be tried.
part of takings

spec fn is_tried(leg: Leg, company: Company, tried: [LineId]) -> Bool {
  leg.line is some(id) and leg.from.carrier == company and tried.has(id)
}

spec fn tried_miles(route: [Leg], company: Company, tried: [LineId]) -> Int {
  route.count(leg => is_tried(leg, company, tried))
}

spec fn fixed_tolls(route: [Leg], company: Company, tried: [LineId]) -> Int {
  route.sum(leg => if leg.line is some(id) and leg.from.carrier == company and not tried.has(id) {
    Int(leg.price)
  } else {
    0
  })
}

spec fn is_share(paid: Share, tons: Int, route: [Leg], company: Company, tried: [LineId]) -> Bool {
  paid.tons == tons
    and paid.fixed == fixed_tolls(route, company, tried)
    and paid.miles == tried_miles(route, company, tried)
}

spec fn Trial.describes(self, posting: Posting, shipment: Shipment, paid: Takings) -> Bool {
  route = freight.route_of(shipment)
  is_share(paid.own, shipment.trade.tons, route, @company, @lines)
    and is_share(paid.rival, shipment.trade.tons, route, @company.rival(), posting.rival_lines)
}

// These takings came from shipping the trade at these tolls.
spec fn Trial.has_seen(self, trade: Trade, posting: Posting, paid: Takings) -> Bool {
  opaque
  any shipment: Shipment {
    shipment.trade == trade and @allows(posting, shipment) and @describes(posting, shipment, paid)
  }
}

// How much more a ton pays for the route at the second posting than at the first.
spec fn Trial.rise(self, route: [Leg], first: Posting, second: Posting) -> Int {
  tried_miles(route, @company, @lines) * (second.toll - first.toll)
    + tried_miles(route, @company.rival(), first.rival_lines) * (second.reply - first.reply)
}

spec fn Trial.are_two_postings(
  self,
  first: Posting,
  a: Network,
  second: Posting,
  b: Network,
) -> Bool {
  first.rival_lines == second.rival_lines
    and owns(@built, @company.rival(), first.rival_lines)
    and @posts(first, a)
    and @posts(second, b)
}

proof fn leg_follows_tolls(
  trial: Trial,
  first: Posting,
  a: Network,
  second: Posting,
  b: Network,
  leg: Leg,
) {
  require trial.are_two_postings(first, a, second, b), freight.is_open(a, leg)
  claim freight.repriced_leg(a, leg) == leg
  claim if is_tried(leg, trial.company, trial.lines) {
    leg.price == first.toll and freight.repriced_leg(b, leg).price == second.toll
  } else if is_tried(leg, trial.company.rival(), first.rival_lines) {
    leg.price == first.reply and freight.repriced_leg(b, leg).price == second.reply
  } else {
    freight.repriced_leg(b, leg) == leg
  }
}

proof fn fare_follows_tolls(
  trial: Trial,
  first: Posting,
  a: Network,
  second: Posting,
  b: Network,
  route: [Leg],
) {
  require trial.are_two_postings(first, a, second, b)
  require every leg in route { freight.is_open(a, leg) }
  claim routes.rank(freight.repriced(b, route)).0
    == routes.rank(freight.repriced(a, route)).0 + trial.rise(route, first, second)

  if route.size > 0 {
    earlier = route[..route.size - 1]
    fare_follows_tolls(trial, first, a, second, b, earlier)
    leg_follows_tolls(trial, first, a, second, b, route[route.size - 1])
  }
}

// Only the legs that are being tried change their price, so a route's share stays the same.
proof fn share_ignores_tolls(route: [Leg], other: [Leg], company: Company, tried: [LineId]) {
  require route.size == other.size
  require every i in 0..route.size {
    route[i].line == other[i].line
      and route[i].from == other[i].from
      and (route[i].from.carrier != company
        or is_tried(route[i], company, tried)
        or route[i].price == other[i].price)
  }

  claim tried_miles(route, company, tried) == tried_miles(other, company, tried)
  claim fixed_tolls(route, company, tried) == fixed_tolls(other, company, tried)

  if route.size > 0 {
    share_ignores_tolls(route[..route.size - 1], other[..other.size - 1], company, tried)
  }
}

proof fn share_adds_up(route: [Leg], company: Company, tried: [LineId], toll: Toll) {
  require every leg in route {
    if is_tried(leg, company, tried) { leg.price == toll }
  }

  claim route
      .filter(leg => leg.line is not none and leg.from.carrier == company)
      .sum(leg => leg.price)
    == fixed_tolls(route, company, tried) + tried_miles(route, company, tried) * toll

  if route.size > 0 { share_adds_up(route[..route.size - 1], company, tried, toll) }
}

// Cargo only leaves its route for one whose fare has risen by less.
proof fn cargo_moves_for_a_saving(
  trial: Trial,
  first: Posting,
  a: Network,
  x: Shipment,
  second: Posting,
  b: Network,
  y: Shipment,
  paid: Takings,
) {
  require trial.are_two_postings(first, a, second, b), x.trade == y.trade
  require freight.is_lawful(a, trial.favored, x), freight.is_lawful(b, trial.favored, y)
  require trial.describes(first, x, paid)
  claim trial.rise(freight.route_of(y), first, second)
      < trial.rise(freight.route_of(x), first, second)
    or trial.is_paid(second, y, paid)

  freight.shippers_are_consistent(a, b, trial.favored, x, y)
  (before, after) = (freight.route_of(x), freight.route_of(y))
  fare_follows_tolls(trial, first, a, second, b, before)
  fare_follows_tolls(trial, second, b, first, a, after)
  prove freight.sacrifice(b, x) == freight.sacrifice(a, x) + 2 * trial.rise(before, first, second)
  prove freight.sacrifice(b, y) == freight.sacrifice(a, y) + 2 * trial.rise(after, first, second)
  if trial.rise(after, first, second) >= trial.rise(before, first, second) {
    same_way_pays_the_same(trial, first, a, second, b, y, paid)
  }
}

proof fn same_way_pays_the_same(
  trial: Trial,
  first: Posting,
  a: Network,
  second: Posting,
  b: Network,
  y: Shipment,
  paid: Takings,
) {
  require trial.are_two_postings(second, b, first, a)
  require every leg in freight.route_of(y) { freight.is_open(b, leg) }
  require is_share(
    paid.own,
    y.trade.tons,
    freight.repriced(a, freight.route_of(y)),
    trial.company,
    trial.lines,
  )
  require is_share(
    paid.rival,
    y.trade.tons,
    freight.repriced(a, freight.route_of(y)),
    trial.company.rival(),
    second.rival_lines,
  )
  claim trial.is_paid(second, y, paid)

  route = freight.route_of(y)

  share_ignores_tolls(route, freight.repriced(a, route), trial.company, trial.lines)
  share_ignores_tolls(route, freight.repriced(a, route), trial.company.rival(), second.rival_lines)
  share_adds_up(route, trial.company, trial.lines, second.toll)
  share_adds_up(route, trial.company.rival(), second.rival_lines, second.reply)
}

// Whether going from one posting to the other does this route no favor against those takings.
spec fn Trial.gains_nothing(
  self,
  route: [Leg],
  paid: Takings,
  first: Posting,
  second: Posting,
) -> Bool {
  (tried_miles(route, @company, @lines) - paid.own.miles) * (second.toll - first.toll) >= 0
    and (tried_miles(route, @company.rival(), first.rival_lines) - paid.rival.miles)
        * (second.reply - first.reply)
      >= 0
}

proof fn takings_stay(trial: Trial, first: Posting, second: Posting, y: Shipment, paid: Takings) {
  require first.rival_lines == second.rival_lines,
    owns(trial.built, trial.company.rival(), first.rival_lines)
  require trial.has_seen(y.trade, first, paid), trial.allows(second, y)
  require trial.gains_nothing(freight.route_of(y), paid, first, second)
  claim trial.is_paid(second, y, paid)

  prove every x: Shipment {
    every a: Network {
      every b: Network {
        if x.trade == y.trade
            and trial.describes(first, x, paid)
            and trial.posts(first, a)
            and freight.is_lawful(a, trial.favored, x)
            and trial.posts(second, b)
            and freight.is_lawful(b, trial.favored, y) {
          trial.is_paid(second, y, paid)
        }
      }
    }
  } by {
    cargo_moves_for_a_saving(trial, first, a, x, second, b, y, paid)
  }
}

// The takings were seen at both ends of the band of replies.
spec fn Trial.has_seen_ends(
  self,
  trade: Trade,
  toll: Toll,
  rival_lines: List<LineId>,
  band: Band<Takings>,
) -> Bool {
  @has_seen(trade, Posting { toll, rival_lines, reply: band.from }, band.value)
    and @has_seen(trade, Posting { toll, rival_lines, reply: band.up_to }, band.value)
}

// Takings that are seen at the four corners of a rectangle of tolls and replies hold all through
// it. Whatever other route is thought of, it gains nothing on the way from one of the corners.
proof fn holds_between(
  trial: Trial,
  trade: Trade,
  low: Toll,
  high: Toll,
  band: Band<Takings>,
  posting: Posting,
) {
  require owns(trial.built, trial.company.rival(), posting.rival_lines)
  require trial.has_seen_ends(trade, low, posting.rival_lines, band)
  require trial.has_seen_ends(trade, high, posting.rival_lines, band)
  require low <= posting.toll <= high, band.from <= posting.reply <= band.up_to
  claim trial.foretells(trade, posting, band.value)

  prove every y: Shipment {
    if y.trade == trade and trial.allows(posting, y) { trial.is_paid(posting, y, band.value) }
  } by {
    route = freight.route_of(y)
    has_more_own = tried_miles(route, trial.company, trial.lines) >= band.value.own.miles
    has_more_rival =
      tried_miles(route, trial.company.rival(), posting.rival_lines) >= band.value.rival.miles
    corner = Posting {
      ..posting,
      toll: if has_more_own { low } else { high },
      reply: if has_more_rival { band.from } else { band.up_to },
    }

    takings_stay(trial, corner, posting, y, band.value)
  }
}

spec fn Trial.has_seen_replies(
  self,
  trade: Trade,
  toll: Toll,
  id: LineId,
  found: [Band<Takings>],
) -> Bool {
  every band in found { @has_seen_ends(trade, toll, [id], band) }
}

proof fn replies_hold_between(
  trial: Trial,
  trade: Trade,
  id: LineId,
  tolls: Band<List<Band<Takings>>>,
  toll: Toll,
) {
  require owns(trial.built, trial.company.rival(), [id]), tolls.from <= toll <= tolls.up_to
  require trial.has_seen_replies(trade, tolls.from, id, tolls.value)
  require trial.has_seen_replies(trade, tolls.up_to, id, tolls.value)
  claim trial.foretells_replies(trade, toll, id, tolls.value)

  prove every band in tolls.value {
    every reply: Toll {
      if band.from <= reply <= band.up_to {
        trial.foretells(trade, Posting { toll, rival_lines: [id], reply }, band.value)
      }
    }
  } by {
    holds_between(trial, trade, tolls.from, tolls.up_to, band, Posting {
      toll,
      rival_lines: [id],
      reply,
    })
  }
}
