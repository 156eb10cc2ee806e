// What `survey` shows, and what `build` does with the places that are named.
import random
import ./company { Company }
import ./fixtures { names_of, plain }
import ./game { Game }
import ./land
import ./positions
import ./quotes { Quote }
import ./reports { pounds }
import ./session { Session, answer_all, ask, bad_toll, no_course, printed_quote, two_people }

const burslem_is_shut = "Every mile into Burslem already has a line."

test "a course is surveyed and priced for the company whose turn it is" {
  var hilly = plain()
  for site in fixtures.sites("c1 c2") { hilly.heights[site] = 1 }
  var sitting = Session(Game(hilly, []), Company.all)
  expect sitting.answer("survey A B") == "b2 b3 c3 d3 d2\nIt would cost £800 for 4 miles.\n"
  expect answer_all(edit sitting, "done; survey A B")
    .ends_with("b2 c2 d2\nIt would cost £700 for 2 miles, 2 cuttings.\n")
}

test "the surveyor doesn't deny that a course exists when it has only shut itself in" {
  var sitting = two_people(1, "")
  expect sitting.answer("survey D f8 F A G").contains("It would cost")
  expect sitting.answer("survey D F A G")
    == "The surveyor reached Ashby, and found no way on to Goole. Try naming more places.\n"
  expect sitting.answer("survey G A F D")
    == "The surveyor reached Frome, and found no way on to Dudley. Try naming more places.\n"
  expect sitting.answer("survey A B A") == "{no_course}\n"
}

test "a town that's shut is given as the reason, to either company and for any command" {
  var sitting = two_people(1, "done; build a2 B c2; done")
  expect ask(edit sitting, "survey A B")[1].starts_with("It would cost")
  _ = sitting.answer("build b1 B b3")
  expect ask(edit sitting, "survey B H") == [burslem_is_shut]
  _ = sitting.answer("done")
  for typed in ["survey A B", "survey b2 A", "appraise A B H", "build Ashby Burslem at 9"] {
    expect ask(edit sitting, typed) == [burslem_is_shut]
  }

  expect ask(edit sitting, "build A B at 1000") == [bad_toll]
  expect ask(edit sitting, "survey A C A") == [no_course]
}

test "the first shut place that's typed is named, and one free mile isn't shut" {
  var sitting = two_people(1, "build a2 a1 b1; done; build a2 B c2; done; build b1 B; done")
  expect ask(edit sitting, "survey A B C")
    == ["The surveyor reached Burslem, and found no way on to Cromford. Try naming more places."]
  _ = answer_all(edit sitting, "build A B; done")
  expect ask(edit sitting, "survey C a1 B") == ["Every mile into a1 already has a line."]
  expect ask(edit sitting, each("survey C B a1", "survey B B")) == [burslem_is_shut]
}

test "the cheaper end's course is taken, and runs from the first place named" {
  var sitting = two_people(5, "")
  expect sitting.answer("survey H G B")
    == "k6 k7 k8 j8 j7 j6 i6 h6 g6 f6\nIt would cost £3,300 for 9 miles, 3 locks.\n"
  expect sitting.answer("survey B G H")
    == "f6 g6 h6 i6 j6 j7 j8 k8 k7 k6\nIt would cost £3,300 for 9 miles, 3 locks.\n"
  expect sitting.answer("build Hythe Goole Burslem at 12")
    == "Canal builds C1, Hythe - Goole - Burslem, at a toll of 12.\n"
      + "  It costs £3,300 for 9 miles, 3 locks.\nThat leaves £2,700.\n"
  expect sitting.duel.network.lines[0].course == fixtures.sites("k6 k7 k8 j8 j7 j6 i6 h6 g6 f6")
  expect sitting.answer("lines").ends_with("\nC1        9    12  Hythe - Goole - Burslem\n")
  expect sitting.answer("forecast")
    .contains("\n9t grain  Goole     Burslem      80    72  won 648  lost  C1\n")
}

test "at the same price, the course from the first place named is taken" {
  var sitting = two_people(1, "")
  expect sitting.answer("survey C G F")
    == "f4 g4 h4 i4 j4 j5 k5 k4 k3 l3 l2\nIt would cost £2,000 for 10 miles.\n"
  expect sitting.answer("survey F G C")
    == "l2 l3 k3 k4 j4 j5 i5 i4 h4 g4 f4\nIt would cost £2,000 for 10 miles.\n"
}

test "a course that's only found from the far end is taken" {
  var sitting = two_people(1, "")
  expect sitting.answer("survey A E B D")
    == "c6 c7 c8 d8 d9 e9 f9 f8 g8 h8 i8 j8 k8 k7 l7 l6 m6 n6 n5 n4 m4 l4 k4 j4 i4 h4 h3 h2 g2 g1 "
      + "f1 e1 d1 c1 b1 b2 c2 d2 e2 e3 e4 e5 e6 e7 e8\nIt would cost £11,800 for 44 miles, 6 locks.\n"
  expect sitting.answer("build A E B D") == "That costs £11,800, and you have £6,000.\n"
}

test "a company that can only afford the far end's course builds it" {
  var sitting = two_people(1, "")
  expect sitting.answer("build A G B at 7")
    == "Canal builds C1, Ashby - Goole - Burslem, at a toll of 7.\n"
      + "  It costs £6,000 for 25 miles, 2 locks.\nThat leaves £0.\n"
  expect sitting.answer("cash").lines()[1] == "Canal     £6,000     £0  £6,000      £0"
}

test "the two courses are compared at the builder's own prices, bridges and all" {
  var sitting = two_people(5, "build C B H at 9; done")
  expect sitting.answer("survey C B A")
    == "b6 b7 b8 c8 d8 e8 f8 f7 f6 f5 f4 f3 e3 d3 d2\nIt would cost £3,600 for 14 miles, 1 cutting.\n"
  estimate = "£4,250 for 13 miles, 6 cuttings, 1 bridge"
  expect sitting.answer("survey F G E")
    == "l2 k2 j2 j3 j4 j5 j6 j7 j8 k8 k7 l7 m7 n7\nIt would cost {estimate}.\n"
  expect sitting.answer("build F G E at 11")
    == "Road builds R1, Frome - Goole - Elland, at a toll of 11.\n"
      + "  It costs {estimate}.\nThat leaves £1,750.\n"
  expect sitting.answer("done").contains("\nRoad      £6,000   £704  £4,250  £2,454\n")
}

test "build builds the course that survey shows, at the price shown" (seed: u64) {
  var rng = random.new(seed)
  duel = positions.draw(edit rng)
  cash = duel.cash(duel.mover())
  for _ in 0..5 {
    var sitting = Session(duel, Company.all)
    places = names_of(positions.draw_places(duel.network, edit rng))
    shown = sitting.answer("survey {places}")
    reply = sitting.answer("build {places}")
    Quote { course, price } = printed_quote(shown) else {
      expect reply == shown and sitting.duel == duel
      continue
    }

    if price > cash {
      expect reply == "That costs {pounds(price)}, and you have {pounds(cash)}.\n"
    } else {
      expect sitting.duel.network.lines.last()?.course == course
      expect sitting.duel.cash(duel.mover()) == cash - price
    }
  }
}

test "a course that exists is never denied, and naming all its sites gets just that course" (
  seed: u64,
) {
  var rng = random.new(seed)
  var sitting = Session(positions.draw(edit rng), Company.all)
  built = sitting.duel.network
  start = rng.below(land.site_count)
  course = positions.walk(start, 60, edit rng, (from, to) => built.owner_of_mile(from, to) is none)
  if course.size < 2 { return }
  expect sitting.answer("survey {names_of(course)}").lines()[0] == names_of(course)
  for gap in 2..10 {
    reply = sitting.answer("survey {names_of(course.chunks(gap).map(stretch => stretch[0]))}")
    expect not reply.starts_with("No free course") and not reply.starts_with("Every mile")
  }
}

test "help doesn't promise the cheapest line, since naming one more place may cost less" {
  var sitting = two_people(1, "")
  expect sitting.answer("survey F C G").contains("£5,100")
  expect sitting.answer("survey F C g4 G").contains("£4,500")
  expect not sitting.answer("help").contains("cheapest line")
}
