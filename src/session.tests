import random
import ./fixtures { plain }
import ./freight { Trade }
import ./positions

fn coal_session(people: [Company] = Company.all) -> Session {
  Session(Game(plain(), [Trade { from: :ashby, to: :burslem, tons: 5, worth: 50 }]), people)
}

fn Session.answer_all(edit self, script: Str) -> Text {
  script.split(';').map(typed => @answer(typed)).join("")
}

test "two owners share a shipment through a new wharf" {
  var sitting = coal_session()
  expect sitting.answer("build Ashby c2 at 20")
    == "Canal builds C1, Ashby - c2, at a toll of 20.\n  It costs £200 for 1 mile.\nThat leaves £5,800.\n"
  printed = sitting.answer_all("done; build c2 B; wharf c2; toll all 25; done")
  expect printed.contains("5t coal  Ashby  Burslem     50    50  won 100  won 125  C1 [c2] R1\n")
  expect printed.contains("Road      £6,000   £125   £950  £5,175\n")
  expect printed.contains("== Round 2 of 10: Road leads ==")
}

test "the computer takes its turns, and says what it did" {
  var sitting = coal_session([:road])
  opening = sitting.start()
  expect opening.contains("Canal leads ==\nCanal builds C1, Ashby - Burslem, at a toll of 25.\n")
  expect opening.ends_with("Road has £6,000. Build, set your tolls, and type done.\n")

  printed = sitting.answer_all("build A B at 10; done; done")
  expect printed.contains("lost by 10  won 200")

  // Matching the fare is enough, since the canal is the shorter.
  expect printed.contains("Canal sets the toll on C1 to 20 (it was 25).\n")
}

test "the computer answers any position that people built, and hands the turn back" (seed: u64) {
  var rng = random.new(seed)
  duel = positions.draw(edit rng)
  person = duel.mover().rival()
  var sitting = Session(duel, [person])
  expect sitting.start().ends_with("\n")
  expect sitting.is_finished() or sitting.duel.mover() == person
}

test "the forecast is what the accounts then show, in every round" {
  var sitting = Session(game.generate(1), Company.all)
  _ = sitting.answer_all("build Goole Elland Hythe at 4; done; build Burslem Cromford at 4")
  for round in 1..=game.rounds {
    forecast = sitting.answer("forecast")
    _ = sitting.answer("done")
    expect sitting.printed_accounts[round - 1].lines()[1..] == forecast.lines()[1..]
    if round < game.rounds { _ = sitting.answer("done") }
  }
}

test "toll all sets each of the mover's tolls, and cash shows what it has just spent" {
  var sitting = coal_session()
  _ = sitting.answer_all("build a1 b1; done; build a9 b9; done; done; build c1 d1; toll all 999")
  expect sitting.duel.network.lines.map(line => line.toll) == [999, 10, 999]
  expect sitting.answer("cash").lines()[1] == "Canal     £6,000     £0   £400  £5,600"
}

test "a course is surveyed and priced for the company whose turn it is" {
  var hilly = plain()
  for site in fixtures.sites("c1 c2") { hilly.heights[site] = 1 }
  var sitting = Session(Game(hilly, []), Company.all)
  expect sitting.answer("survey A B") == "b2 b3 c3 d3 d2\nIt would cost £800 for 4 miles.\n"
  expect sitting.answer_all("done; survey A B")
    .ends_with("b2 c2 d2\nIt would cost £700 for 2 miles, 2 cuttings.\n")
}

test "the surveyor doesn't deny that a course exists when it has only shut itself in" {
  var sitting = Session(game.generate(1), Company.all)
  expect sitting.answer("survey D B E A").contains("It would cost")
  expect sitting.answer("survey A E B D")
    == "The surveyor reached Burslem, and found no way on to Dudley. Try naming more places.\n"
}

test "a course that exists is never denied, and naming all its sites gets just that course" (
  seed: u64,
) {
  var rng = random.new(seed)
  var sitting = Session(positions.draw(edit rng), Company.all)
  built = sitting.duel.network
  var course: List<Site> = [rng.below(land.site_count)]
  for i in 0..60 {
    onward =
      land.neighbors(course[i]).filter(site => built.obstacle_to_line(course + [site]) is none)
    course.push(rng.choice(onward) else break)
  }

  names = course.map(site => site_name(site))
  if names.size < 2 { return }
  expect sitting.answer("survey {names.join(" ")}").lines()[0] == names.join(" ")
  for gap in 2..10 {
    some_names = names.chunks(gap).map(stretch => stretch[0])
    expect not sitting.answer("survey {some_names.join(" ")}").starts_with("No free course")
  }
}

test "help doesn't promise the cheapest line, since another order of the places may cost less" {
  var sitting = Session(game.generate(5), Company.all)
  expect sitting.answer("survey H G B").contains("£4,800")
  expect sitting.answer("survey B G H").contains("£3,300")
  expect not sitting.answer("help").contains("cheapest line")
}

test "old accounts don't change with the tolls" {
  var sitting = coal_session()
  _ = sitting.answer_all("build A B; done; build A B; done")
  first = sitting.answer("accounts")
  expect first.contains("lost by 20")
  _ = sitting.answer_all("toll R1 1; done; done")
  expect sitting.answer("accounts 1") == first
  expect sitting.answer("accounts").contains("lost by 16")
}

test "undo goes back to the start of the turn, and no further" {
  var sitting = coal_session()
  _ = sitting.answer_all("build A B; done")
  before = sitting.duel
  _ = sitting.answer_all("build c1 c3; wharf c2; undo; undo")
  expect sitting.duel == before
}

test "undo stays within the turn, in every turn, whoever plays" {
  var sitting = coal_session(each(copy Company.all[..], [:canal], [:road]))
  _ = sitting.start()
  var north = fixtures.at("a7")
  while not sitting.is_finished() {
    before = sitting.duel
    build = "build {site_name(north)} {site_name(north + land.columns)}"
    expect sitting.answer(build).contains(" builds ")
    _ = sitting.answer("undo")
    expect sitting.duel == before
    expect sitting.answer(build).contains(" builds ")
    _ = sitting.answer("done")
    north += 1
  }
}

test "a refusal or a survey explains itself, and changes nothing" {
  var sitting = coal_session()
  _ = sitting.answer_all("build A B; done")
  before = sitting.duel
  (typed, reply) = each(
    ("survey c1 c3", "c1 c2 c3\nIt would cost £900 for 2 miles, 1 bridge."),
    ("survey A A", "No free course runs through those places without touching itself."),
    ("build a1 o1 o9 a9", "That costs £9,000, and you have £6,000."),
    ("build A C A", "No free course runs through those places without touching itself."),
    ("toll C1 0", "That line is your rival's."),
    ("toll all 0", "You have no lines yet."),
    ("wharf c2", "A wharf needs a bridge, and there's none at c2."),
    ("accounts", "That round hasn't been played."),
    ("accounts -9223372036854775808", "That round hasn't been played."),
  )
  expect sitting.answer(typed) == "{reply}\n"
  expect sitting.duel == before
}

const phrases = [
  "done", "done", "done", "undo", "forecast", "map", "lines", "cargo", "cash", "rules", "help",
  "accounts", "build A B", "build c1 c3 at 0", "build A E F B at 3", "wharf c2", "toll all 7",
  "toll C1 999",
]

test "whatever is typed, the answer is whole lines" (script: List<(u8, Text?)>) {
  var sitting = coal_session()
  for (choice, junk) in script {
    if sitting.is_finished() { return }
    expect sitting.answer("{phrases[choice % phrases.size]} {junk else ""}").ends_with("\n")
  }
}
