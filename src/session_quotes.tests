// What a `build` with no places does with the line that was last priced.
import random
import ./company { Company }
import ./fixtures { names_of, plain }
import ./game { Game }
import ./land { site_name }
import ./quotes { Quote }
import ./reports { pounds }
import ./session {
  Session, answer_all, ask, bad_toll, coal_session, if_nothing_changes, printed_quote, two_people,
}

const name_places = "Name at least two places, as in: build Ashby Burslem"
const one_a_turn = "You can build one line a turn. Type undo to choose another."

fn Session.newest_course(self) -> Text {
  line = @duel.network.lines.last() else panic("a line has been built")
  names_of(line.course)
}

fn price_rise(quoted: Str, now: Str) -> Text {
  "That line was priced at {quoted}, and would now cost {now}. Price it again first."
}

// Anything that a person might do between pricing a line and building it. Lines are drawn among a
// few sites, so that they often cross and take each other's miles.
fn draw_command(edit rng: random.Rng) -> Text {
  sites = fixtures.sites("b2 c2 d2 b3 c3 d3 c4")
  places = names_of(List.filled_by(rng.between(1, 3), _ => sites[rng.below(sites.size)]))
  choices: List<Text> = [
    "survey {places}",
    "survey {places}",
    "appraise {places}",
    "build {places}",
    "done",
    "done",
    "undo",
    "wharf c2",
    "appraise wharf c2",
    "toll all 3",
    "advise all",
  ]
  choices[rng.below(choices.size)]
}

test "build with no places builds the surveyed course, as the turn's one line" {
  var sitting = two_people(1, "survey j5 j4 k4 l4 m4 n4 n5 n6")
  expect sitting.answer("build")
    == "Canal builds C1, Goole - Elland, at a toll of 10.\n"
      + "  It costs £1,900 for 7 miles, 1 lock.\nThat leaves £4,100.\n"
  expect sitting.newest_course() == "j5 j4 k4 l4 m4 n4 n5 n6"
  expect ask(edit sitting, each("build at 12", "build A C")) == [one_a_turn]
}

test "an appraisal replaces the last priced line, and its toll isn't used" {
  var sitting = two_people(1, "survey A C; appraise Hythe Elland Goole")
  expect ask(edit sitting, "build at 1000") == [bad_toll]
  cost = "  It costs £2,400 for 7 miles, 2 locks.\nThat leaves £3,600.\n"
  expect sitting.answer("build")
    == "Canal builds C1, Hythe - Elland - Goole, at a toll of 10.\n{cost}"
  _ = sitting.answer("undo")
  expect sitting.answer("BUILD AT 14")
    == "Canal builds C1, Hythe - Elland - Goole, at a toll of 14.\n{cost}"
  expect sitting.newest_course() == "n8 n7 n6 m6 m5 l5 k5 j5"
}

test "a company that has priced nothing is asked for places, whatever its rival has priced" {
  var sitting = two_people(1, each("", "survey A A", "build G E", "survey G E; done"))
  expect ask(edit sitting, each("build", "build at 8", "build at 1000")) == [name_places]
}

test "one place is too few, even after a survey" {
  var sitting = two_people(1, "survey G E")
  expect ask(edit sitting, each("build A", "build A at 8", "build at")) == [name_places]
}

test "each company keeps its own line, through mistakes, other builds and later turns" {
  var sitting = two_people(1, "survey G E; survey A zz; appraise A A; build B C at 9")
  expect ask(edit sitting, "build") == [one_a_turn]
  _ = answer_all(edit sitting, "done; survey A D; done")
  expect sitting.answer("build at 7")
    == "Road builds R1, Ashby - Dudley, at a toll of 7.\n"
      + "  It costs £1,200 for 4 miles, 2 cuttings.\nThat leaves £4,800.\n"
  _ = sitting.answer("done")
  expect sitting.answer("build at 13")
    == "Canal builds C2, Goole - Elland, at a toll of 13.\n"
      + "  It costs £1,500 for 5 miles, 1 lock.\nThat leaves £3,300.\n"
  _ = sitting.answer("done")
  expect ask(edit sitting, "build") == ["There's already a line between j5 and k5."]
}

test "a company can save up for the line that it priced" {
  var sitting = two_people(1, "build G E H at 14; survey D A B C F; done; done; done")
  expect ask(edit sitting, "build at 12") == ["That costs £6,600, and you have £4,678."]
  _ = sitting.answer("done")
  expect ask(edit sitting, "build at 12") == ["That costs £6,600, and you have £5,756."]
  _ = answer_all(edit sitting, "done; done; done")
  expect sitting.answer("build at 12")
    == "Canal builds C2, Dudley - Ashby - Burslem - Cromford - Frome, at a toll of 12.\n"
      + "  It costs £6,600 for 23 miles, 4 locks.\nThat leaves £234.\n"
}

test "neither undo nor appraising a wharf changes the last priced line" {
  var sitting = two_people(1, "survey A C; done; build G E at 12; done; done; survey k4 k7; undo")
  cost = "  It costs £1,500 for 3 miles, 1 lock, 1 bridge.\nThat leaves £4,500.\n"
  expect sitting.answer("build at 6") == "Canal builds C1, k4 - k7, at a toll of 6.\n{cost}"
  expect ask(edit sitting, "appraise wharf k5")
    == ["It would cost £300.", "It would add nothing.", if_nothing_changes]
  _ = sitting.answer("undo")
  expect sitting.answer("build at 7") == "Canal builds C1, k4 - k7, at a toll of 7.\n{cost}"
}

test "tolls and advice don't change the last priced line" {
  var sitting = two_people(1, "build G E H at 14; done; done; done")
  _ = answer_all(edit sitting, "appraise F E; toll C1 6; appraise F E; advise C1")
  expect sitting.answer("build at 9")
    == "Canal builds C2, Frome - Elland, at a toll of 9.\n"
      + "  It costs £1,700 for 6 miles, 1 lock.\nThat leaves £2,978.\n"
  expect ask(edit sitting, "advise C2").last()
    == "A toll of 11 is best, and earns £594. You now earn £570."
}

test "the computer's turns don't change the last priced line" {
  var sitting = Session(game.generate(1), [:canal])
  expect answer_all(edit sitting, "build G E H at 14; appraise A D; done")
    .contains("Road builds R2")
  expect sitting.answer("build at 11")
    == "Canal builds C2, Ashby - Dudley, at a toll of 11.\n"
      + "  It costs £1,800 for 4 miles, 2 locks.\nThat leaves £2,388.\n"
}

test "a priced line that the rival has since crossed pays for the bridge once that's quoted" {
  var sitting = coal_session()
  expect sitting.answer("survey A B") == "b2 c2 d2\nIt would cost £400 for 2 miles.\n"
  _ = answer_all(edit sitting, "done; build c2 c3; done; done")
  expect ask(edit sitting, each("build", "build at 12")) == [price_rise("£400", "£800")]
  _ = sitting.answer("survey A c2 B")
  expect sitting.answer("build")
    == "Canal builds C1, Ashby - Burslem, at a toll of 10.\n"
      + "  It costs £800 for 2 miles, 1 bridge.\nThat leaves £5,200.\n"
  expect sitting.newest_course() == "b2 c2 d2"
  expect sitting.duel.network.bridges == fixtures.sites("c2")
}

test "a priced line that the computer has since crossed is refused until it's priced again" {
  var sitting = Session(game.generate(5), [:canal])
  _ = answer_all(edit sitting, "survey A B; done")
  refusal = price_rise("£1,200", "£1,600")
  expect ask(edit sitting, "build") == [refusal]
  _ = sitting.answer("undo")
  expect ask(edit sitting, "build") == [refusal]
  expect answer_all(edit sitting, "appraise A B; build at 9")
    .ends_with("  It costs £1,600 for 6 miles, 1 bridge.\nThat leaves £4,400.\n")
}

test "a priced line that undo has made dearer is refused, and one that's cheaper is built" {
  var sitting = two_people(1, "build h4 h5; survey g5 h5 i5; undo")
  expect ask(edit sitting, "build") == [price_rise("£400", "£1,900")]
  expect ask(edit sitting, "survey g5 h5 i5")[1] == "It would cost £1,900 for 2 miles, 1 tunnel."
  _ = answer_all(edit sitting, "build h4 h5; done; done; done")
  expect sitting.answer("build at 8")
    == "Canal builds C2, g5 - i5, at a toll of 8.\n  It costs £400 for 2 miles.\nThat leaves £3,900.\n"
}

test "a higher price is reported after a bad toll, a second line or a taken mile, and before cash" {
  var sitting = two_people(1, "appraise G E; done; build k4 k5 k6; done; done")
  expect ask(edit sitting, "build at 1000") == [bad_toll]
  expect sitting.answer("build B C D A at 999").ends_with("That leaves £1,000.\n")
  expect ask(edit sitting, "build") == [one_a_turn]
  _ = sitting.answer("done")
  expect ask(edit sitting, "build") == [price_rise("£1,500", "£1,900")]
  _ = answer_all(edit sitting, "done; build l5 m5; done; done")
  expect ask(edit sitting, "build") == ["There's already a line between l5 and m5."]
}

test "a priced line that has since lost a mile is refused, and no way round is built" {
  var sitting = coal_session()
  _ = answer_all(edit sitting, "survey A B; done; build d2 c2; done; done")
  expect ask(edit sitting, "build") == ["There's already a line between c2 and d2."]
}

test "build with no places is the same as naming each site last printed, unless that's dearer" (
  seed: u64,
) {
  var rng = random.new(seed), sitting = coal_session()
  var printed = List.filled(2, Quote { course: [], price: 0 })
  for _ in 0..40 {
    if sitting.is_finished() { return }
    company = Int(sitting.duel.mover())
    if rng.chance(0.7) {
      reply = sitting.answer(draw_command(edit rng))
      if printed_quote(reply) is some(quoted) { printed[company] = quoted }
      continue
    }

    Quote { course, price } = printed[company]
    names = names_of(course)
    toll = ["", "at 0", "at 14", "at 999", "at 1000"][rng.below(5)]
    before = copy sitting
    var by_hand = copy sitting
    in_full = by_hand.answer("build {names} {toll}")
    var asked_again = copy sitting
    price_now = printed_quote(asked_again.answer("survey {names}"))?.price
    reply = sitting.answer("build {toll}")

    // Named sites would send the surveyor round a mile that's taken, and the short form never does.
    obstacle = before.duel.network.obstacle_to_line(course)
    if obstacle is some(:mile_taken(from, to)) and toll != "at 1000" {
      taken = "There's already a line between {site_name(from)} and {site_name(to)}.\n"
      expect reply == if before.duel.has_built_line { "{one_a_turn}\n" } else { taken }
      expect sitting == before
    } else if price_now is some(cost)
        and cost > price
        and toll != "at 1000"
        and not before.duel.has_built_line {
      expect reply == "{price_rise(pounds(price), pounds(cost))}\n" and sitting == before
    } else {
      expect reply == in_full and sitting == by_hand
      expect reply.contains(" builds ") or sitting == before
      if course.is_empty() { expect reply == "{name_places}\n" }
    }
  }
}

test "whatever happens after a quote, build with no places costs no more than was printed" (
  seed: u64,
) {
  // With a crag among the drawn sites, a company's own lines and its undos change prices too.
  var rugged = plain()
  rugged.crags = fixtures.sites("c3")
  var rng = random.new(seed), sitting = Session(Game(rugged, []), Company.all)
  var printed = [0, 0]
  for _ in 0..40 {
    company = sitting.duel.mover()
    reply = sitting.answer(draw_command(edit rng))
    if printed_quote(reply) is some(quoted) { printed[Int(company)] = quoted.price }
    if sitting.is_finished() { return }

    builder = sitting.duel.mover()
    var tried = copy sitting
    _ = tried.answer("build")
    expect sitting.duel.cash(builder) - tried.duel.cash(builder) <= printed[Int(builder)]
  }
}
