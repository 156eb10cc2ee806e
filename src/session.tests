// The helpers for any test that types commands, and then the tests of turns, undo and refusals.
// Surveys, advice, appraisals and quotes each have a session_*.tests file.
import random
import ./fixtures { coal_game }
import ./land { site_name }
import ./positions
import ./quotes { Quote }

pub const bad_toll = "A toll is a whole number of pounds, from 0 to 999."
pub const no_course = "No free course runs through those places without touching itself."
pub const if_nothing_changes = "That holds only if no toll changes and nothing else is built."

// The starts of commands, for a test that types anything.
const phrases = [
  "done", "done", "done", "undo", "forecast", "map", "lines", "cargo", "cash", "rules", "help",
  "accounts", "build A B", "build c1 c3 at 0", "build A E F B at 3", "wharf c2", "toll all 7",
  "toll C1 999", "advise all", "advise C1", "appraise A F", "appraise wharf c2", "build",
  "build at",
]

pub fn coal_session(people: [Company] = Company.all) -> Session { Session(coal_game(), people) }

// A seed's game between two people, after they have typed the script.
pub fn two_people(seed: u64, script: Str) -> Session {
  var sitting = Session(game.generate(seed), Company.all)
  _ = answer_all(edit sitting, script)
  sitting
}

// A script has semicolons between its commands.
pub fn answer_all(edit sitting: Session, script: Str) -> Text {
  script.split(';').map(typed => sitting.answer(typed)).join("")
}

// Asks a question, which has to leave the whole session as it was, except that a quote that it
// prints is remembered.
pub fn ask(edit sitting: Session, typed: Str) -> List<Text> {
  var expected = copy sitting
  reply = sitting.answer(typed)
  if printed_quote(reply) is some(quoted) { expected.quotes.last[sitting.duel.mover()] = quoted }
  expect sitting == expected
  reply.lines().map(line => Text(line))
}

// The course and the price that a reply to survey or appraise begins with, if it has them.
pub fn printed_quote(reply: Str) -> Quote? {
  [course, estimate, ..] = reply.lines() else return none
  (amount, _) = (try estimate.strip_prefix("It would cost £")).cut(' ')
  price = amount.replace(",", "").to_int() else panic("an estimate has a price")
  Quote { course: fixtures.sites(course), price }
}

// Turns and accounts

test "two owners share a shipment through a new wharf" {
  var sitting = coal_session()
  expect sitting.answer("build Ashby c2 at 20")
    == "Canal builds C1, Ashby - c2, at a toll of 20.\n  It costs £200 for 1 mile.\nThat leaves £5,800.\n"
  printed = answer_all(edit sitting, "done; build c2 B; wharf c2; toll all 25; done")
  expect printed.contains("5t coal  Ashby  Burslem     50    50  won 100  won 125  C1 [c2] R1\n")
  expect printed.contains("Road      £6,000   £125   £950  £5,175\n")
  expect printed.contains("== Round 2 of 10: Road leads ==")
}

test "toll all sets each of the mover's tolls, and cash shows what it has just spent" {
  var sitting = coal_session()
  _ = answer_all(
    edit sitting,
    "build a1 b1; done; build a9 b9; done; done; build c1 d1; toll all 999",
  )
  expect sitting.duel.network.lines.map(line => line.toll) == [999, 10, 999]
  expect sitting.answer("cash").lines()[1] == "Canal     £6,000     £0   £400  £5,600"
}

test "the forecast is what the accounts then show, in every round" {
  var sitting = two_people(1, "build Goole Elland Hythe at 4; done; build Burslem Cromford at 4")
  for round in 1..=game.rounds {
    forecast = sitting.answer("forecast")
    _ = sitting.answer("done")
    expect sitting.printed_accounts[round - 1].lines()[1..] == forecast.lines()[1..]
    if round < game.rounds { _ = sitting.answer("done") }
  }
}

test "accounts shows the round that's named, or the last, and only one that's been played" {
  var sitting = two_people(1, "build G E H at 13; done; build G H at 13; done")
  _ = answer_all(edit sitting, "toll R1 12; done; done")
  expect ask(edit sitting, "accounts 1").last()
    == "Tolls: Canal £1,001, Road £0. Porters' fees: £0."
  expect ask(edit sitting, "accounts").last() == "Tolls: Canal £546, Road £420. Porters' fees: £0."
  expect ask(edit sitting, "accounts 3") == ["That round hasn't been played."]
}

test "old accounts don't change with the tolls" {
  var sitting = coal_session()
  _ = answer_all(edit sitting, "build A B; done; build A B; done")
  first = sitting.answer("accounts")
  expect first.contains("lost by 20")
  _ = answer_all(edit sitting, "toll R1 1; done; done")
  expect sitting.answer("accounts 1") == first
  expect sitting.answer("accounts").contains("lost by 16")
}

test "help, rules and cargo each show their own page" {
  var sitting = two_people(1, "")
  expect sitting.answer("help") == help.command_list()
  expect sitting.answer("rules") == help.rules()
  expect ask(edit sitting, "cargo").last() == "4t iron   Dudley   Cromford     65  from round 10"
}

test "a duel in which nobody builds is a draw" {
  var sitting = two_people(3, "done;".repeat(19))
  expect sitting.answer("done").ends_with("\n\nThe duel is a draw.\n")
  expect sitting.is_finished()
}

// Undo

test "undo goes back to the start of the turn, and no further" {
  var sitting = coal_session()
  _ = answer_all(edit sitting, "build A B; done")
  before = sitting.duel
  _ = answer_all(edit sitting, "build c1 c3; wharf c2; undo; undo")
  expect sitting.duel == before
}

test "undo stays within the turn, in every turn, whoever plays" {
  var sitting = coal_session(each(copy Company.all[..], [:canal], [:road]))
  _ = sitting.start()
  var north = fixtures.at("a7")
  while not sitting.is_finished() {
    before = sitting.duel
    build = "build {site_name(north)} {site_name(north + land.columns)}"
    expect sitting.answer(build).contains(" builds ")
    _ = sitting.answer("undo")
    expect sitting.duel == before
    expect sitting.answer(build).contains(" builds ")
    _ = sitting.answer("done")
    north += 1
  }
}

// Refusals

test "a refusal or a survey explains itself, and changes nothing" {
  var sitting = coal_session()
  _ = answer_all(edit sitting, "build A B; done")
  before = sitting.duel
  (typed, reply) = each(
    ("survey c1 c3", "c1 c2 c3\nIt would cost £900 for 2 miles, 1 bridge."),
    ("survey A A", no_course),
    ("build a1 o1 o9 a9", "That costs £9,000, and you have £6,000."),
    ("build A C A", no_course),
    ("toll C1 0", "That line is your rival's."),
    ("toll all 0", "You have no lines yet."),
    ("advise", "Name your lines, as in: advise C1"),
    ("advise C1", "That line is your rival's."),
    ("advise R1", "There's no such line. Type lines to see them."),
    ("advise all", "You have no lines yet."),
    ("wharf c2", "A wharf needs a bridge, and there's none at c2."),
    ("accounts", "That round hasn't been played."),
    ("accounts -9223372036854775808", "That round hasn't been played."),
  )
  expect sitting.answer(typed) == "{reply}\n"
  expect sitting.duel == before
}

test "a mistake in typing says what to type" {
  var sitting = coal_session()
  expect ask(edit sitting, "accounts last") == ["Name a round by its number, as in: accounts 2"]
  expect ask(edit sitting, "toll R1") == ["Name a line and a toll, as in: toll C1 12"]
  expect ask(edit sitting, "dig") == ["That isn't a command. Type help to see them."]
}

test "whatever is typed, the answer is whole lines" (script: List<(u8, Text?)>) {
  var sitting = coal_session()
  for (choice, junk) in script {
    if sitting.is_finished() { return }
    expect sitting.answer("{phrases[choice % phrases.size]} {junk else ""}").ends_with("\n")
  }
}

// The computer's turns

test "the computer takes its turns, and says what it did" {
  var sitting = coal_session([:road])
  opening = sitting.start()
  expect opening.contains("Canal leads ==\nCanal builds C1, Ashby - Burslem, at a toll of 25.\n")
  expect opening.ends_with("Road has £6,000. Build, set your tolls, and type done.\n")

  printed = answer_all(edit sitting, "build A B at 10; done; done")
  expect printed.contains("lost by 10  won 200")

  // Matching the fare is enough, since the canal is the shorter.
  expect printed.contains("Canal sets the toll on C1 to 20 (it was 25).\n")
}

test "the computer reports each line, wharf and toll of its turn, or that it has changed nothing" {
  var sitting = Session(game.generate(16), [:canal])
  printed =
    answer_all(edit sitting, "build A B C at 8; done; build E G at 9; done; done; done; done")
  for news in [
    "Road leads ==\nRoad builds R2, Elland - n6, at a toll of 2.\n  It costs £750 for 3 miles.\n"
      + "Road builds a wharf at e6 for £300.\nRoad sets the toll on R1 to 10 (it was 12).\n\n",
    "last word ==\nRoad builds R5, Ashby - Dudley, at a toll of 1.\n"
      + "  It costs £1,700 for 6 miles, 2 cuttings.\nRoad sets the toll on R2 to 4 (it was 2).\n"
      + "Road sets the toll on R4 to 5 (it was 4).\n\n",
    "== Round 6 of 10: Road leads ==\nRoad changes nothing.\n",
  ] {
    expect printed.contains(news)
  }
}

test "with the last word, the computer charges all it can on the line that it has just built" {
  var sitting = Session(game.generate(1851), [:road])
  _ = sitting.start()
  _ = answer_all(edit sitting, "build e5 f2 at 3; toll all 0; done; build e5 k3 m2 at 7")
  printed = sitting.answer("done")
  expect printed.contains("Canal builds C2, Dudley - Frome, at a toll of 3.\n  It costs £3,600 ")
  expect printed.contains("\nTolls: Canal £3,298, Road £0.")
}

test "the computer answers any position that people built, and hands the turn back" (seed: u64) {
  var rng = random.new(seed)
  duel = positions.draw(edit rng)
  person = duel.mover().rival()
  var sitting = Session(duel, [person])
  expect sitting.start().ends_with("\n")
  expect sitting.is_finished() or sitting.duel.mover() == person
}
