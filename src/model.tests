// A slow model of the shippers, which the tests share. It tries every journey over the lines
// themselves, and sorts them by the published rule.
import ./company { Company }
import ./freight { Trade }
import ./land { Site }
import ./network { Network }
import ./routes { Stop }

// `ages` says when each of its miles was built, with transfers last of all.
pub data Journey {
  stops: List<Stop>,
  tolls: [Int; 2] = [0, 0],
  transfers: Int = 0,
  ages: List<(Int, Int)> = [],
}

pub fn Journey.price(self) -> Int { @tolls[0] + @tolls[1] + 5 * @transfers }

fn journeys(built: Network, so_far: Journey, destination: Site) -> List<Journey> {
  here = so_far.stops[so_far.stops.size - 1]
  if so_far.stops.count(stop => stop == here) > 1 { return [] }
  if here.site == destination { return [so_far] }
  var found = List<Journey>()
  for age, way in built.lines {
    i = way.course.find(here.site) else continue
    if way.owner != here.carrier { continue }
    for j in [i - 1, i + 1] {
      site = way.course.get(j) else continue
      var next = copy so_far
      next.stops.push(Stop { ..here, site })
      next.tolls[Int(way.owner)] += way.toll
      next.ages.push((age, min(i, j)))
      found.append(journeys(built, next, destination))
    }
  }

  if built.wharves.has(here.site) {
    var next = copy so_far
    next.stops.push(Stop { ..here, carrier: if here.carrier is :road { :canal } else { :road } })
    next.transfers += 1
    next.ages.push((built.lines.size, 0))
    found.append(journeys(built, next, destination))
  }

  found
}

pub fn every_journey(built: Network, trade: Trade) -> List<Journey> {
  origin = built.land.site_of(trade.from)
  Company.all.flat_map(carrier => {
    journeys(
      built,
      Journey { stops: [Stop { site: origin, carrier }] },
      built.land.site_of(trade.to),
    )
  })
}

pub fn chosen(possible: [Journey], favored: Company) -> Journey? {
  possible.min_by(
    way => (
      way.price(),
      way.transfers,
      way.stops.size,
      way.stops[0].carrier != favored,
      way.ages[..],
    )
  )
}
