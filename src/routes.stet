// Finds the route that a shipper chooses. The spec functions here are the published rule.
import ./company { Company }
import ./land { Site, site_count }
import ./network { LineId, Toll }

// Where cargo is, and which company is carrying it.
pub data Stop { site: Site, carrier: Company }

// A mile along a line or, if it has no line, a transfer at a wharf. The price is for one ton.
pub data Leg { from: Stop, to: Stop, price: Toll, line: LineId? }

// Shippers compare routes by their price, then their transfers, and then their miles.
type Rank = (Int, Int, Int)

// The route is an unbroken chain of these legs, from the stop to the destination.
pub spec fn is_route(legs: [Leg], route: [Leg], start: Stop, destination: Site) -> Bool {
  first = route.first() else return start.site == destination
  legs.has(first) and first.from == start and is_route(legs, route[1..], first.to, destination)
}

pub spec fn rank(route: [Leg]) -> (Int, Int, Int) {
  (
    route.sum(leg => leg.price),
    route.count(leg => leg.line is none),
    route.count(leg => leg.line is not none),
  )
}

// Where the two routes first part, if they do, `route` takes the leg that's listed earlier.
pub spec fn forks_earlier(legs: [Leg], route: [Leg], other: [Leg]) -> Bool {
  if route.size == 0 or other.size == 0 { return true }
  if route[0] == other[0] { return forks_earlier(legs, route[1..], other[1..]) }
  is_listed_first(legs, route[0], other[0])
}

spec fn is_listed_first(legs: [Leg], leg: Leg, other: Leg) -> Bool {
  legs.find(leg) is some(position) and not legs[..position].has(other)
}

// The whole rule. The best rank wins. Among equals, a route that starts with the favored company
// does, and after that the one that takes the earlier leg at a fork.
pub spec fn is_preferred(legs: [Leg], favored: Company, route: [Leg], other: [Leg]) -> Bool {
  if rank(route) != rank(other) { return rank(route) < rank(other) }
  if route.first() is some(a) and other.first() is some(b) and a.from != b.from {
    return a.from.carrier == favored
  }

  forks_earlier(legs, route, other)
}

// Cargo may be loaded with either company.
pub spec fn joins(legs: [Leg], route: [Leg], origin: Site, destination: Site) -> Bool {
  is_route(legs, route, Stop { site: origin, carrier: :canal }, destination)
    or is_route(legs, route, Stop { site: origin, carrier: :road }, destination)
}

// Some route has this fare, and none has a lower one.
pub spec fn is_lowest_fare(legs: [Leg], origin: Site, destination: Site, fare: Int) -> Bool {
  (any route: [Leg] {
    joins(legs, route, origin, destination) and rank(route).0 == fare
  })
    and every route: [Leg] {
      if joins(legs, route, origin, destination) { rank(route).0 >= fare }
    }
}

// Returns the route that's preferred to every other, or none if there's no route at all.
pub fn cheapest(legs: [Leg], origin: Site, destination: Site, favored: Company) -> List<Leg>? {
  claim if result is some(route) { joins(legs, route, origin, destination) }
  claim every other: [Leg] {
    if joins(legs, other, origin, destination) {
      result is some(route) and is_preferred(legs, favored, route, other)
    }
  }

  best = best_ranks(legs, destination)
  first = Stop { site: origin, carrier: favored }
  second = Stop { site: origin, carrier: favored.rival() }
  start = if is_better(best[second.index()], best[first.index()]) { second } else { first }
  prove every other: [Leg] {
    bounds(legs, best, other, first, destination) and bounds(legs, best, other, second, destination)
  } by {
    no_route_is_better(legs, best, other, first, destination)
    no_route_is_better(legs, best, other, second, destination)  // Both starts need the bound.
  }

  if best[start.index()] is none { return none }
  follow(legs, best, start, destination)
}

// For each stop, the best rank of any route from there to one destination.
type Ranks = [Rank?; 2 * site_count]

fn Stop.index(self) -> Int {
  2 * @site + if @carrier is :canal { 0 } else { 1 }
}

fn is_better(a: Rank?, b: Rank?) -> Bool {
  found = a else return false
  known = b else return true
  found < known
}

// The rank of taking this leg, and then the best route onward.
fn rank_by(leg: Leg, best: Ranks) -> Rank? {
  claim result == exact_rank_by(leg, best)

  (price, transfers, miles) = try best[leg.to.index()]
  if leg.line is none {
    (price + leg.price, transfers + 1, miles)
  } else {
    (price + leg.price, transfers, miles + 1)
  }
}

spec fn exact_rank_by(leg: Leg, best: Ranks) -> (Int, Int, Int)? {
  (price, transfers, miles) = try best[leg.to.index()]
  if leg.line is none {
    (price + leg.price, transfers + 1, miles)
  } else {
    (price + leg.price, transfers, miles + 1)
  }
}

spec fn is_no_shortcut(leg: Leg, best: Ranks) -> Bool {
  by_leg = exact_rank_by(leg, best) else return true
  best[leg.from.index()] is some(known) and known <= by_leg
}

spec fn has_arrived(best: Ranks, destination: Site) -> Bool {
  every stop: Stop {
    if stop.site == destination { best[stop.index()] == (0, 0, 0) }
  }
}

spec fn is_settled(legs: [Leg], best: Ranks, destination: Site) -> Bool {
  has_arrived(best, destination) and every leg in legs { is_no_shortcut(leg, best) }
}

// Each stop with a rank, short of the destination, has a leg that does at least that well.
spec fn is_attainable(legs: [Leg], best: Ranks, destination: Site) -> Bool {
  every stop: Stop {
    if stop.site != destination and best[stop.index()] is some(known) {
      any leg in legs {
        leg.from == stop and exact_rank_by(leg, best) is some(by_leg) and by_leg <= known
      }
    }
  }
}

spec fn has_no_negative_rank(best: Ranks) -> Bool {
  every entry in best {
    if entry is some(known) { known >= (0, 0, 0) }
  }
}

// The Bellman-Ford algorithm, working back from the destination.
fn best_ranks(legs: [Leg], destination: Site) -> Ranks {
  claim is_settled(legs, result, destination), is_attainable(legs, result, destination)

  var best: Ranks = [none; 2 * site_count]
  for carrier in Company.all {
    best[Stop { site: destination, carrier }.index()] = (0, 0, 0)
  }

  loop {
    invariant has_arrived(best, destination) and has_no_negative_rank(best)

    var is_changed = false
    for at, leg in legs {
      invariant has_arrived(best, destination) and has_no_negative_rank(best)
      invariant is_attainable(legs, best, destination)  // Each rank so far came from a leg.
      invariant is_changed or every done in legs[..at] { is_no_shortcut(done, best) }

      by_leg = rank_by(leg, best)
      if is_better(by_leg, best[leg.from.index()]) {
        best[leg.from.index()] = by_leg
        is_changed = true
      }
    }

    if not is_changed { return best }
  }
}

// Takes the first leg that keeps to the best rank, at each stop.
fn follow(legs: [Leg], best: Ranks, start: Stop, destination: Site) -> List<Leg> {
  proved require is_settled(legs, best, destination), is_attainable(legs, best, destination)
  proved require best[start.index()] is not none
  claim is_route(legs, result, start, destination)
  claim best[start.index()] == rank(result)
  claim every other: [Leg] {
    if is_route(legs, other, start, destination) and rank(other) == rank(result) {
      forks_earlier(legs, result, other)
    }
  }

  if start.site == destination { return [] }
  leg = next_leg(legs, best, start, destination)
  onward = follow(legs, best, leg.to, destination)
  prove every other: [Leg] {
    if is_route(legs, other, start, destination) and best[start.index()] == rank(other) {
      keeps_rank(other[0], best) and best[other[0].to.index()] == rank(other[1..])
    }
  } by {
    best_route_keeps_rank(legs, best, other, start, destination)
  }

  [leg] + onward
}

spec fn keeps_rank(leg: Leg, best: Ranks) -> Bool {
  exact_rank_by(leg, best) == best[leg.from.index()]
}

fn next_leg(legs: [Leg], best: Ranks, start: Stop, destination: Site) -> Leg {
  proved require is_settled(legs, best, destination), is_attainable(legs, best, destination)
  proved require best[start.index()] is not none, start.site != destination
  claim legs.has(result), result.from == start, keeps_rank(result, best)
  claim every other: Leg {
    if other.from == start and keeps_rank(other, best) { is_listed_first(legs, result, other) }
  }

  found = legs.first_where(leg => leg.from == start and rank_by(leg, best) == best[start.index()])
  prove found is not none  // So the panic below can't happen.
  found else panic("every rank came from a leg")
}

proof fn best_route_keeps_rank(
  legs: [Leg],
  best: Ranks,
  route: [Leg],
  start: Stop,
  destination: Site,
) {
  require is_settled(legs, best, destination), start.site != destination
  require is_route(legs, route, start, destination), best[start.index()] == rank(route)
  claim keeps_rank(route[0], best) and best[route[0].to.index()] == rank(route[1..])

  no_route_is_better(legs, best, route[1..], route[0].to, destination)
}

spec fn bounds(legs: [Leg], best: Ranks, route: [Leg], start: Stop, destination: Site) -> Bool {
  not is_route(legs, route, start, destination)
    or (best[start.index()] is some(known) and known <= rank(route))
}

proof fn no_route_is_better(
  legs: [Leg],
  best: Ranks,
  route: [Leg],
  start: Stop,
  destination: Site,
) {
  require is_settled(legs, best, destination)
  claim bounds(legs, best, route, start, destination)

  if route.size > 0 {
    no_route_is_better(legs, best, route[1..], route[0].to, destination)
  }
}
