// How one trade's shipments compare, on two networks that differ only in their tolls.
part of freight

pub spec fn differ_only_in_tolls(a: Network, b: Network) -> Bool {
  a.land.town_sites == b.land.town_sites
    and a.wharves == b.wharves
    and a.lines.size == b.lines.size
    and every id in 0..a.lines.size {
      a.lines[id].owner == b.lines[id].owner and a.lines[id].course == b.lines[id].course
    }
}

pub spec fn repriced_leg(network: Network, leg: Leg) -> Leg {
  if leg.line is some(id) and network.lines.get(id) is some(line) {
    Leg { ..leg, price: line.toll }
  } else {
    leg
  }
}

// The same way, at this network's tolls.
pub spec fn repriced(network: Network, route: [Leg]) -> [Leg] {
  route.map(leg => repriced_leg(network, leg))
}

// It's empty if the cargo stays home.
pub spec fn route_of(shipment: Shipment) -> [Leg] {
  :carried(route) = shipment.outcome else return []
  route
}

// What a ton would give up by doing the same on this network, in half pounds. Staying home counts
// as a little more than its worth, since it moves at a fare of exactly that.
pub spec fn sacrifice(network: Network, shipment: Shipment) -> Int {
  :carried(route) = shipment.outcome else return 2 * shipment.trade.worth + 1
  2 * routes.rank(repriced(network, route)).0
}

proof fn route_stays_open(
  a: Network,
  a_legs: [Leg],
  b: Network,
  b_legs: [Leg],
  route: [Leg],
  start: Stop,
  destination: Site,
) {
  require differ_only_in_tolls(a, b), lists_open_legs(a, a_legs), lists_open_legs(b, b_legs)
  require routes.is_route(a_legs, route, start, destination)
  claim routes.is_route(b_legs, repriced(b, route), start, destination)
  claim every leg in route { is_open(a, leg) }

  if route.size > 0 {
    route_stays_open(a, a_legs, b, b_legs, route[1..], route[0].to, destination)
  }
}

proof fn only_the_fare_changes(network: Network, route: [Leg]) {
  claim routes.rank(repriced(network, route)).1 == routes.rank(route).1
  claim routes.rank(repriced(network, route)).2 == routes.rank(route).2
  claim routes.rank(route).1 + routes.rank(route).2 == route.size
}

// Tolls have no part in step 4 of the tie rule, so two routes can't each win it.
proof fn one_route_is_older(a: Network, b: Network, first: [Leg], second: [Leg]) {
  require differ_only_in_tolls(a, b), first.size == second.size
  require takes_older_leg(a, first, repriced(a, second))
  require takes_older_leg(b, second, repriced(b, first))
  require repriced(a, first) == first, repriced(b, second) == second
  claim first == repriced(a, second)

  if first.size > 0 {
    prove date_of(a, first[0]) == date_of(b, repriced_leg(b, first[0]))
    prove date_of(b, second[0]) == date_of(a, repriced_leg(a, second[0]))
    one_route_is_older(a, b, first[1..], second[1..])
  }
}

proof fn route_is_on_offer(
  a: Network,
  a_legs: [Leg],
  b: Network,
  b_legs: [Leg],
  favored: Company,
  shipment: Shipment,
) {
  require differ_only_in_tolls(a, b), lists_open_legs(a, a_legs), lists_open_legs(b, b_legs)
  require obeys_rules(a, a_legs, favored, shipment), shipment.outcome is :carried(_)
  claim routes.joins(
    b_legs,
    repriced(b, route_of(shipment)),
    b.land.site_of(shipment.trade.from),
    b.land.site_of(shipment.trade.to),
  )
  claim every leg in route_of(shipment) { is_open(a, leg) }
  claim repriced(a, route_of(shipment)) == route_of(shipment)

  origin = a.land.site_of(shipment.trade.from)
  destination = a.land.site_of(shipment.trade.to)
  afloat = Stop { site: origin, carrier: :canal }
  start = if routes.is_route(a_legs, route_of(shipment), afloat, destination) {
    afloat
  } else {
    Stop { site: origin, carrier: :road }
  }

  route_stays_open(a, a_legs, b, b_legs, route_of(shipment), start, destination)
}

proof fn choice_is_no_worse(
  a: Network,
  a_legs: [Leg],
  b: Network,
  b_legs: [Leg],
  favored: Company,
  x: Shipment,
  y: Shipment,
) {
  require differ_only_in_tolls(a, b), lists_open_legs(a, a_legs), lists_open_legs(b, b_legs)
  require obeys_rules(a, a_legs, favored, x), obeys_rules(b, b_legs, favored, y), x.trade == y.trade
  claim sacrifice(a, x) <= sacrifice(a, y)
  claim every leg in route_of(x) { is_open(a, leg) }
  claim repriced(a, route_of(x)) == route_of(x)
  claim if x.outcome is :carried(_) and y.outcome is :carried(_) {
    routes.is_preferred(a_legs, favored, route_of(x), repriced(a, route_of(y)))
      and wins_last_tie(a, route_of(x), repriced(a, route_of(y)))
  }

  if x.outcome is :carried(_) { route_is_on_offer(a, a_legs, b, b_legs, favored, x) }
  if y.outcome is :carried(_) { route_is_on_offer(b, b_legs, a, a_legs, favored, y) }
}

// Each shipment is the better on its own network. If they're as good on both, they're the same.
pub spec fn are_consistent(a: Network, b: Network, x: Shipment, y: Shipment) -> Bool {
  sacrifice(a, x) <= sacrifice(a, y)
    and sacrifice(b, y) <= sacrifice(b, x)
    and (every leg in route_of(x) { is_open(a, leg) })
    and (every leg in route_of(y) { is_open(b, leg) })
    and (sacrifice(a, x) < sacrifice(a, y)
      or sacrifice(b, y) < sacrifice(b, x)
      or route_of(x) == repriced(a, route_of(y)))
}

proof fn choices_are_consistent(
  a: Network,
  a_legs: [Leg],
  b: Network,
  b_legs: [Leg],
  favored: Company,
  x: Shipment,
  y: Shipment,
) {
  require differ_only_in_tolls(a, b), lists_open_legs(a, a_legs), lists_open_legs(b, b_legs)
  require obeys_rules(a, a_legs, favored, x), obeys_rules(b, b_legs, favored, y), x.trade == y.trade
  claim are_consistent(a, b, x, y)

  choice_is_no_worse(a, a_legs, b, b_legs, favored, x, y)
  choice_is_no_worse(b, b_legs, a, a_legs, favored, y, x)
  if x.outcome is :carried(first)
      and y.outcome is :carried(second)
      and sacrifice(a, x) == sacrifice(a, y)
      and sacrifice(b, x) == sacrifice(b, y) {
    only_the_fare_changes(b, first)
    only_the_fare_changes(a, second)
    prove routes.rank(first) == routes.rank(repriced(a, second))
    prove routes.rank(second) == routes.rank(repriced(b, first))
    prove first.first()?.from == second.first()?.from
    one_route_is_older(a, b, first, second)
  }
}

pub proof fn shippers_are_consistent(
  a: Network,
  b: Network,
  favored: Company,
  x: Shipment,
  y: Shipment,
) {
  require differ_only_in_tolls(a, b), x.trade == y.trade
  require is_lawful(a, favored, x), is_lawful(b, favored, y)
  claim are_consistent(a, b, x, y)

  prove every a_legs: [Leg] {
    every b_legs: [Leg] {
      if lists_open_legs(a, a_legs)
          and lists_open_legs(b, b_legs)
          and obeys_rules(a, a_legs, favored, x)
          and obeys_rules(b, b_legs, favored, y) {
        are_consistent(a, b, x, y)
      }
    }
  } by {
    choices_are_consistent(a, a_legs, b, b_legs, favored, x, y)
  }
}

// The rules leave shippers no choice that would change a company's income.
pub proof fn same_tolls_earn_the_same(
  a: Network,
  b: Network,
  trades: [Trade],
  favored: Company,
  xs: [Shipment],
  ys: [Shipment],
  company: Company,
) {
  require differ_only_in_tolls(a, b), a.lines == b.lines
  require are_shipped(a, trades, favored, xs), are_shipped(b, trades, favored, ys)
  claim earned(xs, company) == earned(ys, company)

  if trades.size > 0 {
    last = trades.size - 1
    same_tolls_earn_the_same(a, b, trades[..last], favored, xs[..last], ys[..last], company)
    shippers_are_consistent(a, b, favored, xs[last], ys[last])
    prove repriced(a, route_of(ys[last])) == route_of(ys[last])
  }
}
