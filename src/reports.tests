import random
import ./fixtures { at, coal_game, line, network_of, plain, sites }
import ./model { Journey }
import ./positions

test "the accounts show each shipment won, shared, lost or left at home" {
  built = network_of([
    line(:canal, "b2 c2 d2", 4),
    line(:road, "b2 b1 c1 d1 d2", 5),
    line(:road, "d2 e2 f2", 10),
    line(:canal, "b4 c4 d4", 2),
    line(:road, "b4 b5 c5 d5 d4", 1),
  ])
  offered = [
    Trade { from: :ashby, to: :burslem, tons: 3, worth: 50 },
    Trade { from: :ashby, to: :cromford, tons: 2, worth: 50 },
    Trade { from: :elland, to: :frome, tons: 1, worth: 50 },
    Trade { from: :cromford, to: :burslem, tons: 9, worth: 19 },
    Trade { from: :hythe, to: :ashby, tons: 9, worth: 200 },
  ]
  expect accounts(built, freight.ship_all(built, offered, :road)).lines() == [
    "Cargo    From      To        Worth  Fare  Canal   Road        Route",
    "3t coal  Ashby     Burslem      50     8  won 24  lost by 12  C1",
    "2t coal  Ashby     Cromford     50    33  won 16  won 40      C1 [B] R2",
    "1t wool  Elland    Frome        50     4  won 4   lost a tie  C2",
    "9t yarn  Cromford  Burslem      19    20  lost    lost        home: too dear",
    "9t salt  Hythe     Ashby       200     -  -       -           home: no route",
    "Tolls: Canal £44, Road £40. Porters' fees: £10.",
  ]
}

test "a loss by one pound isn't called a tie" {
  (last_toll, expected) = each((0, "lost a tie"), (1, "lost by 1"), (999, "lost by 999"))
  built = network_of([
    line(:canal, "b2 c2 d2", 3),
    line(:road, "b2 b1 c1 d1", 2),
    line(:road, "d1 d2", last_toll),
  ])
  offered = [Trade { from: :ashby, to: :burslem, tons: 3, worth: 50 }]
  expect verdict(built, freight.ship_all(built, offered, :road)[0], :road) == expected
}

// What the accounts should tell a company, given every journey and the one that the cargo took.
fn expected_verdict(possible: [Journey], taken: Journey, tons: Int, company: Company) -> Text {
  if taken.stops.any(stop => stop.carrier == company) {
    return "won {tons * taken.tolls[Int(company)]}"
  }

  own = possible.filter(way => way.stops.all(stop => stop.carrier == company))
  lowest = own.map(way => way.price()).min() else return "lost"
  if lowest == taken.price() { "lost a tie" } else { "lost by {lowest - taken.price()}" }
}

fn expected_itinerary(built: Network, taken: Journey) -> Text {
  var names = List<Text>()
  for step, (id, _) in taken.ages {
    site = taken.stops[step].site
    wharf: Text = if built.land.town_at(site) is some(town) {
      town.initial()
    } else {
      land.site_name(site)
    }

    name = if id < built.lines.size { built.line_name(id) } else { "[{wharf}]" }
    if names.last() != name { names.push(name) }
  }

  names.join(" ")
}

// Columns are at least two spaces apart.
fn cells(row: Str) -> List<Text> {
  row.split_text("  ").filter(cell => not cell.is_blank()).map(cell => "{cell.trim()}")
}

test "each printed fare, verdict, route and total matches a model that tries every journey" (
  seed: u64,
  favored: Company,
  has_odd_tolls: Bool,
) {
  var rng = random.new(seed)
  var built = positions.draw_tangle(edit rng)

  // A tangle's tolls are multiples of five, which would leave out the narrow losses.
  if has_odd_tolls {
    for id in 0..built.lines.size { built.set_toll(id, rng.below(12)) }
  }

  offered = positions.tangle_trades().filter(trade => trade.from != trade.to)
  page = accounts(built, freight.ship_all(built, offered, favored))
  var canal = 0, road = 0, porters = 0
  for position, trade in offered {
    printed = cells(page.lines()[position + 1])[4..]
    possible = model.every_journey(built, trade)
    match model.chosen(possible, favored) {
      none => expect printed == ["-", "-", "-", "home: no route"]
      some(best) if best.price() > trade.worth =>
        expect printed == ["{best.price()}", "lost", "lost", "home: too dear"]
      some(best) => {
        expect printed == [
          "{best.price()}",
          expected_verdict(possible, best, trade.tons, :canal),
          expected_verdict(possible, best, trade.tons, :road),
          expected_itinerary(built, best),
        ]
        canal += trade.tons * best.tolls[0]
        road += trade.tons * best.tolls[1]
        porters += trade.tons * best.transfers * 5
      }
    }
  }

  expect page.lines()[offered.size + 1..]
    == ["Tolls: Canal £{canal}, Road £{road}. Porters' fees: £{porters}."]
}

test "an estimate names each kind of work" {
  var countryside = plain()
  countryside.heights[at("c3")] = 2
  countryside.crags = sites("c1")
  var built = Network(countryside)
  built.add_line(line(:road, "a2 b2 c2 d2", 7))
  expect estimate(built, :canal, sites("c1 c2 c3"))
    == "£3,300 for 2 miles, 2 locks, 1 tunnel, 1 bridge"
  expect lines(built).lines()[1] == "R1        3     7  a2 - Ashby - Burslem"
}

test "the cargo list says when each trade opens" {
  var duel = Game(plain(), List.filled(13, fixtures.coal))
  for _ in 0..2 { duel.end_turn() }
  expect trades(duel).lines()[10..].map(row => cells(row)[4])
    == ["every round", "every round", "from round 3", "from round 4"]
}

test "the standings explain each company's cash" {
  var duel = coal_game()
  expect final_result(duel) == "The duel is a draw.\n"
  duel.play(:line(sites("b2 c2 d2"), 25))
  for _ in 0..2 { duel.end_turn() }
  expect standings(duel).lines()[1] == "Canal     £6,000   £250   £400  £5,850"
  expect final_result(duel) == "The Road company wins by £150.\n"
}
