import random { Rng }
import ./fixtures { at, line, network_of, plain }

fn coal(to: Town, worth: u16) -> Trade { Trade { from: :ashby, to, tons: 3, worth } }

test "cargo pays up to its worth, and no more" {
  built = network_of([line(:road, "d2 c2 b2", 10)])
  expect income(ship_all(built, [coal(:burslem, 20)], :canal), :road) == 60
  refused = ship_all(built, [coal(:burslem, 19), coal(:cromford, 999)], :canal)
  expect refused.map(shipment => shipment.outcome) == [:too_dear(20), :no_route]
  expect income(refused, :road) == 0
}

test "cargo changes carriers at a bridge only once it has a wharf" {
  var built = network_of([line(:canal, "b2 c2", 7), line(:road, "c2 d2", 10)])
  expect ship_all(built, [coal(:burslem, 99)], :canal)[0].outcome is :no_route
  built.add_wharf(at("c2"))
  shipment = ship_all(built, [coal(:burslem, 22)], :canal)[0]
  expect (shipment.paid_to(:canal), shipment.paid_to(:road), shipment.paid_to_porters())
    == (21, 30, 15)
  expect ship_all(built, [coal(:burslem, 21)], :canal)[0].outcome == :too_dear(22)
}

// The model tries every journey over the lines themselves, and sorts them by the published rule.
// `ages` says when each of its miles was built, with transfers last of all.
data Journey {
  stops: List<Stop>,
  tolls: [Int; 2] = [0, 0],
  transfers: Int = 0,
  ages: List<(Int, Int)> = [],
}

fn Journey.price(self) -> Int { @tolls[0] + @tolls[1] + 5 * @transfers }

fn journeys(built: Network, so_far: Journey, destination: Site) -> List<Journey> {
  here = so_far.stops[so_far.stops.size - 1]
  if so_far.stops.count(stop => stop == here) > 1 { return [] }
  if here.site == destination { return [so_far] }
  var found = List<Journey>()
  for age, way in built.lines {
    i = way.course.find(here.site) else continue
    if way.owner != here.carrier { continue }
    for j in [i - 1, i + 1] {
      site = way.course.get(j) else continue
      var next = copy so_far
      next.stops.push(Stop { ..here, site })
      next.tolls[Int(way.owner)] += way.toll
      next.ages.push((age, min(i, j)))
      found.append(journeys(built, next, destination))
    }
  }

  if built.wharves.has(here.site) {
    var next = copy so_far
    next.stops.push(Stop { ..here, carrier: if here.carrier is :road { :canal } else { :road } })
    next.transfers += 1
    next.ages.push((built.lines.size, 0))
    found.append(journeys(built, next, destination))
  }

  found
}

// Short lines crowded among four towns, with few different tolls, so that ties are common.
fn tangle(edit rng: Rng) -> Network {
  var built = Network(plain())
  for _ in 0..rng.between(10, 60) {
    var course: List<Site> = [land.site_at(rng.between(1, 3), rng.between(1, 3))]
    for i in 0..rng.between(1, 2) {
      if Site.of(course[i] + [1, -1, 15, -15][rng.below(4)]) is some(site) { course.push(site) }
    }

    if built.obstacle_to_line(course) is none {
      built.add_line(Line { owner: Company.all[rng.below(2)], course, toll: 5 * rng.below(3) })
    }

    if built.obstacle_to_wharf(course[0]) is none and rng.chance(0.3) { built.add_wharf(course[0]) }
  }

  built
}

test "routes, ties and tolls match a model that tries every journey" (seed: u64, favored: Company) {
  var rng = random.new(seed)
  built = tangle(edit rng)
  towns: [Town; 4] = [:ashby, :burslem, :elland, :frome]
  trades = towns.flat_map(from => towns.map(to => Trade { from, to, tons: 2, worth: 25 }))
  for shipment in ship_all(built, trades, favored) {
    origin = built.land.site_of(shipment.trade.from)
    possible = Company.all.flat_map(carrier => {
      journeys(
        built,
        Journey { stops: [Stop { site: origin, carrier }] },
        built.land.site_of(shipment.trade.to),
      )
    })

    match possible.min_by(
      way => (
        way.price(),
        way.transfers,
        way.stops.size,
        way.stops[0].carrier != favored,
        way.ages[..],
      )
    ) {
      none => expect shipment.outcome is :no_route
      some(best) if best.price() > 25 => expect shipment.outcome == :too_dear(best.price())
      some(best) => {
        expect shipment.outcome is :carried(route) and route.map(leg => leg.to) == best.stops[1..]
        expect [shipment.paid_to(:canal), shipment.paid_to(:road)]
          == [2 * best.tolls[0], 2 * best.tolls[1]]
      }
    }
  }
}
