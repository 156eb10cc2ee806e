import ./fixtures { at, line, network_of, plain, sites }

test "the accounts show each shipment won, shared, lost or left at home" {
  built = network_of([
    line(:canal, "b2 c2 d2", 4),
    line(:road, "b2 b1 c1 d1 d2", 5),
    line(:road, "d2 e2 f2", 10),
    line(:canal, "b4 c4 d4", 2),
    line(:road, "b4 b5 c5 d5 d4", 1),
  ])
  offered = [
    Trade { from: :ashby, to: :burslem, tons: 3, worth: 50 },
    Trade { from: :ashby, to: :cromford, tons: 2, worth: 50 },
    Trade { from: :elland, to: :frome, tons: 1, worth: 50 },
    Trade { from: :cromford, to: :burslem, tons: 9, worth: 19 },
    Trade { from: :hythe, to: :ashby, tons: 9, worth: 200 },
  ]
  expect accounts(built, freight.ship_all(built, offered, :road)).lines() == [
    "Cargo    From      To        Worth  Fare  Canal   Road        Route",
    "3t coal  Ashby     Burslem      50     8  won 24  lost by 12  C1",
    "2t coal  Ashby     Cromford     50    33  won 16  won 40      C1 [B] R2",
    "1t wool  Elland    Frome        50     4  won 4   lost a tie  C2",
    "9t yarn  Cromford  Burslem      19    20  lost    lost        home: too dear",
    "9t salt  Hythe     Ashby       200     -  -       -           home: no route",
    "Tolls: Canal £44, Road £40. Porters' fees: £10.",
  ]
}

test "an estimate names each kind of work" {
  var countryside = plain()
  countryside.heights[at("c3")] = 2
  countryside.crags = sites("c1")
  var built = Network(countryside)
  built.add_line(line(:road, "a2 b2 c2 d2", 7))
  expect estimate(built, :canal, sites("c1 c2 c3"))
    == "£3,300 for 2 miles, 2 locks, 1 tunnel, 1 bridge"
  expect lines(built).lines()[1] == "R1        3     7  a2 - Ashby - Burslem"
}

test "the standings explain each company's cash" {
  var duel = Game(plain(), [Trade { from: :ashby, to: :burslem, tons: 5, worth: 50 }])
  expect final_result(duel) == "The duel is a draw.\n"
  duel.play(:line(sites("b2 c2 d2"), 25))
  for _ in 0..2 { duel.end_turn() }
  expect standings(duel).lines()[1] == "Canal     £6,000   £250   £400  £5,850"
  expect final_result(duel) == "The Road company wins by £150.\n"
}
