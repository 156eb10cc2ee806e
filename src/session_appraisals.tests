// What `appraise` prints, for a line and for a wharf.
import random
import ./company { Company }
import ./fixtures { names_of }
import ./game
import ./land { site_name }
import ./positions
import ./session { Session, answer_all, ask, if_nothing_changes, two_people }

test "a line is surveyed and valued" {
  var sitting = two_people(1, "")
  expect ask(edit sitting, "appraise Goole Elland Hythe") == [
    "j5 k5 l5 m5 m6 n6 n7 n8",
    "It would cost £2,400 for 7 miles, 2 locks.",
    "At a toll of 14 it would add £10,780 by round 10, and pay for itself in round 3.",
    if_nothing_changes,
  ]
  expect ask(edit sitting, "appraise B D")[2]
    == "At a toll of 11 it would add £5,940 by round 10, and pay for itself in round 5."
  expect ask(edit sitting, "appraise A D")[2]
    == "At a toll of 17 it would add £1,224 by round 10, and not pay for itself."
  expect ask(edit sitting, "appraise a9 b9")
    == ["a9 b9", "It would cost £200 for 1 mile.", "It would add nothing.", if_nothing_changes]

  expect answer_all(edit sitting, "build G E H at 14" + "; done".repeat(20))
    .contains("\nCanal     £6,000  £10,780  £2,400  £14,380\n")
}

test "a line is valued though the company has built this turn, and can't pay" {
  var sitting = two_people(1, "build G E H at 14")
  expect ask(edit sitting, each("appraise B H", "appraise H B"))[1..] == [
    "It would cost £4,600 for 18 miles, 2 locks.",
    "At a toll of 14 it would add £17,640 by round 10, and pay for itself in round 3.",
    if_nothing_changes,
  ]

  _ = answer_all(edit sitting, "done; done")
  expect ask(edit sitting, "appraise B G H")[1..] == [
    "It would cost £4,700 for 18 miles, 2 cuttings.",
    "At a toll of 13 it would add £18,837 by round 10, and pay for itself in round 4.",
    if_nothing_changes,
  ]
}

test "an appraisal starts from what has been built and posted in this turn" {
  var sitting = two_people(1, "build G E H at 14")
  expect ask(edit sitting, "appraise B G")[2]
    == "At a toll of 14 it would add £17,640 by round 10, and pay for itself in round 2."
  _ = sitting.answer("toll C1 5")
  expect ask(edit sitting, "appraise B G")[2]
    == "At a toll of 19 it would add £17,080 by round 10, and pay for itself in round 2."
  _ = sitting.answer("undo")
  expect ask(edit sitting, "appraise B G")[2] == "It would add nothing."
}

test "a line is valued in the direction that it's named, since that can settle a tie" {
  var sitting = two_people(6, "done; build H C F at 8; done; done")
  expect ask(edit sitting, "appraise H E F")[..3] == [
    "m2 n2 n3 n4 n5 n6 m6 m7 l7 k7",
    "It would cost £3,300 for 9 miles, 3 locks.",
    "At a toll of 8 it would add £9,160 by round 10, and pay for itself in round 5.",
  ]
  expect ask(edit sitting, "appraise F E H")[..3] == [
    "k7 l7 m7 m6 n6 n5 n4 n3 n2 m2",
    "It would cost £3,300 for 9 miles, 3 locks.",
    "At a toll of 8 it would add £9,376 by round 10, and pay for itself in round 5.",
  ]
}

test "a line may be best free of toll, for the cargo that it brings to the others" {
  var sitting = two_people(2, "build E D C at 9; done; build A C at 12")
  expect ask(edit sitting, "appraise wharf d4") == [
    "It would cost £300.",
    "It would add £4,176 by round 10, and pay for itself in round 2.",
    if_nothing_changes,
  ]

  _ = answer_all(edit sitting, "wharf d4; done; done")
  expect ask(edit sitting, "appraise F E")[2]
    == "At a toll of 0 it would add £10,773 by round 10, and pay for itself in round 4."
}

test "a wharf may lose money, add too little or add nothing" {
  var sitting = two_people(3, "build C F at 10; done; build G F A at 10")
  loss: List<Text> = [
    "It would cost £300.",
    "It would lose £1,120 by round 10.",
    if_nothing_changes,
  ]
  expect ask(edit sitting, "appraise wharf h4") == loss
  _ = answer_all(edit sitting, "done; build A C at 4")
  expect ask(edit sitting, "appraise wharf h4")[1]
    == "It would add £256 by round 10, and not pay for itself."
  _ = answer_all(edit sitting, "wharf h4; undo")
  expect ask(edit sitting, "appraise wharf h4") == loss
  _ = answer_all(edit sitting, "done; toll C1 999")
  expect ask(edit sitting, "appraise wharf h4")[1] == "It would add nothing."
}

test "late works are valued over only the rounds that are left" {
  var sitting = two_people(1, "done;".repeat(16))
  expect ask(edit sitting, "appraise E G C")[2]
    == "At a toll of 14 it would add £3,780 by round 10, and pay for itself in round 10."
  expect ask(edit sitting, "appraise B H")[2]
    == "At a toll of 14 it would add £3,864 by round 10, and not pay for itself."

  _ = sitting.answer("build B H at 14")
  _ = sitting.answer("done")
  for _ in 0..2 {
    _ = sitting.answer("done")
    expect ask(edit sitting, "appraise A D")[2]
      == "At a toll of 17 it would add £408 by round 10, and not pay for itself."
  }
}

test "an appraisal that the computer's reply will spoil says what it assumes" {
  var sitting = Session(game.generate(1), [:canal])
  expect ask(edit sitting, "appraise B H")[2..] == [
    "At a toll of 14 it would add £19,320 by round 10, and pay for itself in round 3.",
    if_nothing_changes,
  ]
}

test "any appraisal ends with what it assumes, unless it's refused" (seed: u64) {
  var rng = random.new(seed)
  var sitting = Session(positions.draw_crowded(edit rng), Company.all)
  built = sitting.duel.network
  for site in built.bridges {
    reply = ask(edit sitting, "appraise wharf {site_name(site)}")
    if built.wharves.has(site) {
      expect reply == ["There's already a wharf at {site_name(site)}."]
    } else {
      expect reply[2..] == [if_nothing_changes]
    }
  }

  places = names_of(positions.draw_crowded_course(edit rng))
  surveyed = ask(edit sitting, "survey {places}")
  reply = ask(edit sitting, "appraise {places}")
  if surveyed is [_refusal] {
    expect reply == surveyed
  } else {
    expect reply[..2] == surveyed and reply[3..] == [if_nothing_changes]
  }
}

test "a mistake in an appraisal gets only the message that survey or wharf gives" {
  var sitting = two_people(1, "")
  for places in ["", "A", "A z9", "A B A", "D F A G", "A B at 5"] {
    expect ask(edit sitting, "appraise {places}") == ask(edit sitting, "survey {places}")
  }

  for place in ["", "a1", "F", "z9"] {
    expect ask(edit sitting, "appraise wharf {place}") == ask(edit sitting, "wharf {place}")
  }
}
