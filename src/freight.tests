import random
import ./fixtures { at, line, network_of }
import ./model
import ./positions

fn coal(to: Town, worth: u16) -> Trade { Trade { from: :ashby, to, tons: 3, worth } }

test "cargo pays up to its worth, and no more" {
  built = network_of([line(:road, "d2 c2 b2", 10)])
  expect income(ship_all(built, [coal(:burslem, 20)], :canal), :road) == 60
  refused = ship_all(built, [coal(:burslem, 19), coal(:cromford, 999)], :canal)
  expect refused.map(shipment => shipment.outcome) == [:too_dear(20), :no_route]
  expect income(refused, :road) == 0
}

test "cargo changes carriers at a bridge only once it has a wharf" {
  var built = network_of([line(:canal, "b2 c2", 7), line(:road, "c2 d2", 10)])
  expect ship_all(built, [coal(:burslem, 99)], :canal)[0].outcome is :no_route
  built.add_wharf(at("c2"))
  shipment = ship_all(built, [coal(:burslem, 22)], :canal)[0]
  expect (shipment.paid_to(:canal), shipment.paid_to(:road), shipment.paid_to_porters())
    == (21, 30, 15)
  expect ship_all(built, [coal(:burslem, 21)], :canal)[0].outcome == :too_dear(22)
}

test "routes, ties and tolls match a model that tries every journey" (seed: u64, favored: Company) {
  var rng = random.new(seed)
  built = positions.draw_tangle(edit rng)
  for shipment in ship_all(built, positions.tangle_trades(), favored) {
    match model.chosen(model.every_journey(built, shipment.trade), favored) {
      none => expect shipment.outcome is :no_route
      some(best) if best.price() > 25 => expect shipment.outcome == :too_dear(best.price())
      some(best) => {
        expect shipment.outcome is :carried(route) and route.map(leg => leg.to) == best.stops[1..]
        expect [shipment.paid_to(:canal), shipment.paid_to(:road)]
          == [2 * best.tolls[0], 2 * best.tolls[1]]
      }
    }
  }
}
