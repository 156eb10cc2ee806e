// Sends cargo over the network, and adds up the tolls that it pays.
import ./company { Company }
import ./land { Site, Town }
import ./network { Line, LineId, Network }
import ./routes { Leg, Stop }

part proofs/repricing

// Pounds a ton for changing carriers. It goes to the wharf's porters, and to neither company.
pub const transfer_fee = 5

// Cargo that's offered every round. Its worth is the most that a ton will pay for the whole trip.
pub data Trade { from: Town, to: Town, tons: u32, worth: u16 }

pub type Outcome = carried(route: List<Leg>) | too_dear(fare: Int) | no_route

pub data Shipment { trade: Trade, outcome: Outcome }

// Cargo may go either way along any mile at its line's toll, and change carriers at any wharf.
pub spec fn is_open(network: Network, leg: Leg) -> Bool {
  id = leg.line else return network.wharves.has(leg.from.site) and is_transfer(leg)
  network.lines.get(id) is some(line) and is_mile_of(line, leg)
}

spec fn is_transfer(leg: Leg) -> Bool {
  leg.to.site == leg.from.site and leg.to.carrier != leg.from.carrier and leg.price == transfer_fee
}

spec fn is_mile_of(line: Line, leg: Leg) -> Bool {
  leg.from.carrier == line.owner
    and leg.to.carrier == line.owner
    and leg.price == line.toll
    and line.has_mile(leg.from.site, leg.to.site)
}

// When a leg was built: its line, and then how far along that line it is. Transfers come last.
spec fn date_of(network: Network, leg: Leg) -> (Int, Int) {
  id = leg.line else return (network.lines.size, 0)
  line = network.lines.get(id) else return (id, 0)
  (id, miles_before(line, leg))
}

spec fn miles_before(line: Line, leg: Leg) -> Int {
  min(line.course.find(leg.from.site) else 0, line.course.find(leg.to.site) else 0)
}

spec fn is_oldest_first(network: Network, legs: [Leg]) -> Bool {
  every later in 0..legs.size {
    every earlier in 0..later {
      date_of(network, legs[earlier]) <= date_of(network, legs[later])
    }
  }
}

// Miles come in the order that they were built, and then transfers. The tie rule depends on that.
pub fn open_legs(network: Network) -> List<Leg> {
  claim every leg: Leg { result.has(leg) == is_open(network, leg) }
  claim is_oldest_first(network, result)

  var legs = List<Leg>()
  for id, line in network.lines {
    invariant every leg: Leg {
      legs.has(leg) == (leg.line is some(own) and own < id and is_open(network, leg))
    }

    invariant is_oldest_first(network, legs)

    legs.append(miles_of(line, id))
  }

  legs + transfers_at(network.wharves)
}

fn miles_of(line: Line, id: LineId) -> List<Leg> {
  proved require network.is_unbroken(line.course)
  claim every leg: Leg {
    result.has(leg) == (leg.line == id and is_mile_of(line, leg))
  }

  claim every at, leg in result { miles_before(line, leg) == at / 2 }

  var legs = List<Leg>()
  for i in 1..line.course.size {
    invariant legs.size == 2 * (i - 1)  // Each mile has a leg in each direction.

    legs.push(mile(line, id, line.course[i - 1], line.course[i]))
    legs.push(mile(line, id, line.course[i], line.course[i - 1]))
  }

  legs
}

fn mile(line: Line, id: LineId, from: Site, to: Site) -> Leg {
  carrier = line.owner
  Leg {
    from: Stop { site: from, carrier },
    to: Stop { site: to, carrier },
    price: line.toll,
    line: id,
  }
}

fn transfers_at(wharves: [Site]) -> List<Leg> {
  claim every leg: Leg {
    result.has(leg) == (leg.line is none and wharves.has(leg.from.site) and is_transfer(leg))
  }

  var legs = List<Leg>()
  for site in wharves {
    afloat = Stop { site, carrier: :canal }
    ashore = Stop { site, carrier: :road }
    legs.push(Leg { from: afloat, to: ashore, price: transfer_fee, line: none })
    legs.push(Leg { from: ashore, to: afloat, price: transfer_fee, line: none })
  }

  legs
}

// What one ton pays for the whole route.
pub fn fare(route: [Leg]) -> Int {
  claim result == routes.rank(route).0

  route.sum(leg => leg.price)
}

// Step 4 of the tie rule: where the two routes first part, if they do, `route` takes the older leg.
spec fn takes_older_leg(network: Network, route: [Leg], other: [Leg]) -> Bool {
  if route.size == 0 or other.size == 0 { return true }
  if route[0] == other[0] { return takes_older_leg(network, route[1..], other[1..]) }
  date_of(network, route[0]) < date_of(network, other[0])
}

// Of two routes that steps 1 to 3 can't tell apart, `route` is the one that step 4 chooses.
spec fn wins_last_tie(network: Network, route: [Leg], other: [Leg]) -> Bool {
  routes.rank(route) != routes.rank(other)
    or route.first()?.from != other.first()?.from
    or takes_older_leg(network, route, other)
}

spec fn lists_open_legs(network: Network, legs: [Leg]) -> Bool {
  is_oldest_first(network, legs) and every leg: Leg { legs.has(leg) == is_open(network, leg) }
}

proof fn earlier_fork_is_older(
  network: Network,
  legs: [Leg],
  route: [Leg],
  other: [Leg],
  start: Stop,
  destination: Site,
) {
  require lists_open_legs(network, legs)
  require routes.is_route(legs, route, start, destination),
    routes.is_route(legs, other, start, destination)
  require routes.forks_earlier(legs, route, other)
  claim takes_older_leg(network, route, other)

  if route.size > 0 and other.size > 0 {
    if route[0] == other[0] {
      earlier_fork_is_older(network, legs, route[1..], other[1..], route[0].to, destination)
    } else {
      no_two_ways_are_as_old(network, route[0], other[0])
    }
  }
}

proof fn no_two_ways_are_as_old(network: Network, a: Leg, b: Leg) {
  require is_open(network, a), is_open(network, b), a.from == b.from, a != b
  claim date_of(network, a) != date_of(network, b)
}

// What the rules say becomes of the cargo.
pub spec fn obeys_rules(
  network: Network,
  legs: [Leg],
  favored: Company,
  shipment: Shipment,
) -> Bool {
  origin = network.land.site_of(shipment.trade.from)
  destination = network.land.site_of(shipment.trade.to)
  match shipment.outcome {
    :carried(route) => routes.joins(legs, route, origin, destination)
      and routes.rank(route).0 <= shipment.trade.worth
      and every other: [Leg] {
        if routes.joins(legs, other, origin, destination) {
          routes.is_preferred(legs, favored, route, other) and wins_last_tie(network, route, other)
        }
      }
    :too_dear(price) =>
      price > shipment.trade.worth and routes.is_lowest_fare(legs, origin, destination, price)
    :no_route => every other: [Leg] { not routes.joins(legs, other, origin, destination) }
  }
}

// The same, for a network whose open legs nobody has listed.
pub spec fn is_lawful(network: Network, favored: Company, shipment: Shipment) -> Bool {
  opaque
  any legs: [Leg] {
    lists_open_legs(network, legs) and obeys_rules(network, legs, favored, shipment)
  }
}

// There's one shipment for each trade, and each goes as the rules say.
pub spec fn are_shipped(
  network: Network,
  trades: [Trade],
  favored: Company,
  shipments: [Shipment],
) -> Bool {
  shipments.size == trades.size and every i, shipment in shipments {
    shipment.trade == trades[i] and is_lawful(network, favored, shipment)
  }
}

// Ships every trade. The favored company wins dead heats.
pub fn ship_all(network: Network, trades: [Trade], favored: Company) -> List<Shipment> {
  claim result.map(shipment => shipment.trade) == trades
  claim every shipment in result { obeys_rules(network, open_legs(network), favored, shipment) }
  claim are_shipped(network, trades, favored, result)

  legs = open_legs(network)
  trades.map(trade => ship(network, legs, trade, favored))
}

fn ship(network: Network, legs: [Leg], trade: Trade, favored: Company) -> Shipment {
  proved require lists_open_legs(network, legs)
  claim result.trade == trade, obeys_rules(network, legs, favored, result)

  route = routes.cheapest(
    legs,
    network.land.site_of(trade.from),
    network.land.site_of(trade.to),
    favored,
  ) else return Shipment { trade, outcome: :no_route }
  spec origin = network.land.site_of(trade.from)
  spec destination = network.land.site_of(trade.to)
  prove every other: [Leg] {
    if routes.joins(legs, other, origin, destination)
        and route.size > 0
        and other.size > 0
        and routes.rank(route) == routes.rank(other)
        and route[0].from == other[0].from {
      takes_older_leg(network, route, other)
    }
  } by {
    earlier_fork_is_older(network, legs, route, other, route[0].from, destination)
  }

  price = fare(route)
  Shipment { trade, outcome: if price <= trade.worth { :carried(route) } else { :too_dear(price) } }
}

// Each ton pays the price of each of the company's miles that it travels.
pub spec fn tolls_due(shipment: Shipment, company: Company) -> Int {
  claim result >= 0

  :carried(route) = shipment.outcome else return 0
  shipment.trade.tons
    * route
      .filter(leg => leg.line is not none and leg.from.carrier == company)
      .sum(leg => leg.price)
}

pub fn Shipment.paid_to(self, company: Company) -> Int {
  claim result == tolls_due(self, company)

  :carried(route) = @outcome else return 0
  var tolls = 0
  for leg in route {
    if leg.line is not none and leg.from.carrier == company { tolls += leg.price }
  }

  @trade.tons * tolls
}

pub fn Shipment.paid_to_porters(self) -> Int {
  :carried(route) = @outcome else return 0
  @trade.tons * route.filter(leg => leg.line is none).sum(leg => leg.price)
}

pub spec fn earned(shipments: [Shipment], company: Company) -> Int {
  shipments.sum(shipment => tolls_due(shipment, company))
}

pub fn income(shipments: [Shipment], company: Company) -> Int {
  claim result == shipments.sum(shipment => tolls_due(shipment, company))

  shipments.sum(shipment => shipment.paid_to(company))
}

// No money appears or vanishes on the way, and cargo that stays home pays nothing.
pub proof fn fares_are_shared_exactly(shipment: Shipment) {
  claim shipment.paid_to(:canal) + shipment.paid_to(:road) + shipment.paid_to_porters()
    == if shipment.outcome is :carried(route) { shipment.trade.tons * fare(route) } else { 0 }

  if shipment.outcome is :carried(route) { each_leg_has_one_payee(route) }
}

proof fn each_leg_has_one_payee(route: [Leg]) {
  claim route.sum(leg => leg.price)
    == route
        .filter(leg => leg.line is not none and leg.from.carrier == :canal)
        .sum(leg => leg.price)
      + route
        .filter(leg => leg.line is not none and leg.from.carrier == :road)
        .sum(leg => leg.price)
      + route.filter(leg => leg.line is none).sum(leg => leg.price)

  if route.size > 0 { each_leg_has_one_payee(route[..route.size - 1]) }
}
