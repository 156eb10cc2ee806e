import random { Rng }
import ./fixtures { line, network_of, sites }
import ./network { Line }

fn coal_market(favored: Company) -> Market {
  Market { trades: [Trade { from: :ashby, to: :cromford, tons: 2, worth: 100 }], favored }
}

test "a bottleneck takes all that the cargo has left to pay" {
  built = network_of([line(:road, "b2 c2 d2", 10), line(:canal, "d2 e2 f2")])
  expect coal_market(:road).best_toll(built, [1]) == Choice { toll: 37, earnings: 2 * 2 * 37 }
}

test "a rival is undercut, or matched if the tie is won" {
  var built =
    network_of([line(:road, "b2 b1 c1 d1 e1 f1 f2", 9), line(:canal, "b2 b3 c3 d3 e3 f3 f2", 999)])
  expect coal_market(:canal).best_toll(built, [1]).toll == 9
  coal_market(:road).tune_tolls(edit built, :canal)
  expect built.lines.map(way => way.toll) == [9, 8]
}

test "a rival is undercut by two lines end to end, though neither could do it alone" {
  var built = network_of([
    line(:road, "b2 b1 c1 d1 e1 f1 f2", 3),
    line(:canal, "b2 c2 d2", 25),
    line(:canal, "d2 e2 f2", 25),
  ])
  coal_market(:road).tune_tolls(edit built, :canal)

  // Matching the road's 18 is enough, since the canal is the shorter.
  expect coal_market(:road).income(built, :canal) == 2 * 18
}

test "a company that holds both ways to a town doesn't undercut itself" {
  var built =
    network_of([line(:canal, "b2 c2 d2 e2 f2", 3), line(:canal, "b2 b1 c1 d1 e1 f1 f2", 2)])
  coal_market(:road).tune_tolls(edit built, :canal)
  expect coal_market(:road).income(built, :canal) == 2 * 100
}

test "a leader cuts its toll until undercutting it no longer pays" {
  // The road has Elland's wool to itself, and would have to charge that less to win the coal too.
  var built = network_of([line(:canal, "b2 c2 d2", 50), line(:road, "b4 b3 b2 b1 c1 d1 d2", 50)])
  trades: List<Trade> = [
    Trade { from: :ashby, to: :burslem, tons: 2, worth: 100 },
    Trade { from: :elland, to: :ashby, tons: 2, worth: 100 },
  ]
  market = Market { trades, favored: :canal }
  expect market.income_after_reply(built, :canal) == 0
  market.guard_tolls(edit built, :canal)
  expect built.lines[0].toll == 30 and market.income_after_reply(built, :canal) == 120
}

type SmallToll = Int where 0 <= it <= 15
type SmallWorth = u16 where it <= 60

test "skipping tolls never misses the best one" (
  tolls: [SmallToll; 3],
  worths: [SmallWorth; 3],
  favored: Company,
) {
  group: List<LineId> = each([0], [0, 1])
  var built = network_of([
    line(:canal, "b2 c2 d2"),
    line(:canal, "d2 e2 f2", tolls[0]),
    line(:road, "b2 b1 c1 d1 d2", tolls[1]),
    line(:road, "b2 b3 b4", tolls[2]),
  ])
  trades: List<Trade> = [
    Trade { from: :ashby, to: :burslem, tons: 2, worth: worths[0] },
    Trade { from: :ashby, to: :cromford, tons: 5, worth: worths[1] },
    Trade { from: :cromford, to: :elland, tons: 3, worth: worths[2] },
  ]
  market = Market { trades, favored }

  // No cargo here can pay more than 30 a mile for two miles.
  var most = 0
  for toll in 0..=31 {
    for id in group { built.set_toll(id, toll) }
    most = max(most, market.income(built, :canal))
  }

  expect market.best_toll(built, group).earnings == most
}

// One way by canal, cut into lines at random, each at any toll.
fn in_pieces(names: Str, edit rng: Rng) -> List<Line> {
  course = sites(names)
  var pieces = List<Line>(), start = 0
  for end in 1..course.size {
    if end < course.size - 1 and rng.chance(0.6) { continue }
    pieces.push(Line { owner: :canal, course: copy course[start..=end], toll: rng.below(40) })
    start = end
  }

  pieces
}

test "each market pays all it can, whatever lines serve it and whatever their tolls were" (
  seed: u64,
  has_second_way: Bool,
  favored: Company,
) {
  var rng = random.new(seed)
  road_toll = rng.between(1, 40)
  var lines = in_pieces("b2 b1 c1 d1 e1 f1 f2", edit rng) + in_pieces("f4 g4 h4", edit rng)
  if has_second_way { lines.append(in_pieces("b2 b3 c3 d3 e3 f3 f2", edit rng)) }
  var built = network_of(lines + [line(:road, "b2 c2 d2 e2 f2", road_toll)])
  coal = Trade { from: :ashby, to: :cromford, tons: 2, worth: u16(rng.between(20, 150)) }
  grain = Trade { from: :goole, to: :hythe, tons: 5, worth: u16(rng.between(20, 150)) }
  market = Market { trades: [coal, grain], favored }
  market.tune_tolls(edit built, :canal)

  // The coal's six miles have to cost less than the road's four. The grain's two have no rival.
  coal_toll = min(Int(coal.worth), 4 * road_toll - 1) / 6
  grain_toll = Int(grain.worth) / 2
  expect market.income(built, :canal) >= 2 * 6 * coal_toll + 5 * 2 * grain_toll
}
