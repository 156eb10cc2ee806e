import ./fixtures { line, network_of }

fn coal_market(favored: Company) -> Market {
  Market { trades: [Trade { from: :ashby, to: :cromford, tons: 2, worth: 100 }], favored }
}

test "a bottleneck takes all that the cargo has left to pay" {
  built = network_of([line(:road, "b2 c2 d2", 10), line(:canal, "d2 e2 f2")])
  expect coal_market(:road).best_toll(built, 1) == Trial { toll: 37, ton_miles: 4, income: 148 }
}

test "a rival is undercut, or matched if the tie is won" {
  var built =
    network_of([line(:road, "b2 b1 c1 d1 e1 f1 f2", 9), line(:canal, "b2 b3 c3 d3 e3 f3 f2", 999)])
  expect coal_market(:canal).best_toll(built, 1).toll == 9
  coal_market(:road).tune_tolls(edit built, :canal)
  expect built.lines.map(way => way.toll) == [9, 8]
}

test "a rival is undercut by two lines end to end, though neither could do it alone" {
  var built = network_of([
    line(:road, "b2 b1 c1 d1 e1 f1 f2", 3),
    line(:canal, "b2 c2 d2", 25),
    line(:canal, "d2 e2 f2", 25),
  ])
  coal_market(:road).tune_tolls(edit built, :canal)

  // Matching the road's 18 is enough, since the canal is the shorter.
  expect coal_market(:road).income(built, :canal) == 2 * 18
}

test "a company that holds both ways to a town doesn't undercut itself" {
  var built =
    network_of([line(:canal, "b2 c2 d2 e2 f2", 3), line(:canal, "b2 b1 c1 d1 e1 f1 f2", 2)])
  coal_market(:road).tune_tolls(edit built, :canal)
  expect coal_market(:road).income(built, :canal) == 2 * 100
}

test "a leader cuts its toll until undercutting it no longer pays" {
  // The road has Elland's wool to itself, and would have to charge that less to win the coal too.
  var built = network_of([line(:canal, "b2 c2 d2", 50), line(:road, "b4 b3 b2 b1 c1 d1 d2", 50)])
  trades: List<Trade> = [
    Trade { from: :ashby, to: :burslem, tons: 2, worth: 100 },
    Trade { from: :elland, to: :ashby, tons: 2, worth: 100 },
  ]
  market = Market { trades, favored: :canal }
  expect market.income_after_reply(built, :canal) == 0
  market.guard_tolls(edit built, :canal)
  expect built.lines[0].toll == 30 and market.income_after_reply(built, :canal) == 120
}

type SmallToll = Int where 0 <= it <= 15
type SmallWorth = u16 where it <= 60

test "skipping tolls never misses the best one" (
  tolls: [SmallToll; 3],
  worths: [SmallWorth; 3],
  favored: Company,
) {
  var built = network_of([
    line(:canal, "b2 c2 d2"),
    line(:canal, "d2 e2 f2", tolls[0]),
    line(:road, "b2 b1 c1 d1 d2", tolls[1]),
    line(:road, "b2 b3 b4", tolls[2]),
  ])
  trades: List<Trade> = [
    Trade { from: :ashby, to: :burslem, tons: 2, worth: worths[0] },
    Trade { from: :ashby, to: :cromford, tons: 5, worth: worths[1] },
    Trade { from: :cromford, to: :elland, tons: 3, worth: worths[2] },
  ]
  market = Market { trades, favored }

  // No cargo here can pay more than 30 a mile for two miles.
  var most = 0
  for toll in 0..=31 {
    built.set_toll(0, toll)
    most = max(most, market.income(built, :canal))
  }

  expect market.best_toll(built, 0).income == most
}
