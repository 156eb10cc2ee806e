// What `advise` prints.
import random
import ./company { Company }
import ./game
import ./positions
import ./session { Session, answer_all, ask, two_people }

fn may_do_more(rival: Str) -> Text {
  "{rival} may instead build, or change several tolls, and leave you less."
}

test "the company with the last word is advised on each toll that would move some cargo" {
  var sitting = two_people(1, "build G E H at 14; done; build B G H at 13")
  expect ask(edit sitting, "advise R1") == [
    "Up to   Canal    Road  Then loses",
    "    5    £336  £1,015  E-G",
    "   13    £588  £2,093  G-H",
    "   14  £1,078  £1,764  B-H",
    "  999  £1,078      £0  -",
    "A toll of 13 is best, and earns £2,093. You now earn £2,093.",
  ]
  expect ask(edit sitting, "advise R1 C1") == ["That line is your rival's."]

  _ = answer_all(edit sitting, "done; toll R1 16; done")
  expect ask(edit sitting, "advise C1") == [
    "Up to   Canal    Road  Then loses",
    "   10  £1,260  £1,232  B-H",
    "   14  £1,078      £0  E-G",
    "   15    £705      £0  G-H",
    "   18    £216      £0  H-E",
    "  999      £0      £0  -",
    "A toll of 10 is best, and earns £1,260. You now earn £1,078.",
  ]
  expect answer_all(edit sitting, "toll C1 10; done")
    .contains("\nTolls: Canal £1,260, Road £1,232.")
}

test "a shipment that changes its route twice is in two rows" {
  var sitting = two_people(2, "build E D C at 9; done; build A C at 12; wharf d4")
  expect ask(edit sitting, "advise R1") == [
    "Up to   Canal  Road  Then loses",
    "    9    £891  £702  A-C",
    "   12    £891  £288  E-C",
    "  999  £1,215    £0  -",
    "A toll of 9 is best, and earns £702. You now earn £288.",
  ]

  _ = answer_all(edit sitting, "done; done")
  expect ask(edit sitting, "advise C1") == [
    "Up to   Canal  Road  Then loses",
    "    4    £756  £216  A-C",
    "    8  £1,080    £0  E-C",
    "   13  £1,287  £288  E-C",
    "   17    £459    £0  C-D",
    "  999      £0    £0  -",
    "A toll of 13 is best, and earns £1,287. You now earn £891.",
  ]
}

test "the leader is also advised on the rival's best reply, and that comes true" {
  var sitting = two_people(1, "build G E H at 14")
  expect ask(edit sitting, "advise C1") == [
    "Up to   Canal  Road  Then loses",
    "   14  £1,078    £0  E-G",
    "   15    £705    £0  G-H",
    "   18    £216    £0  H-E",
    "  999      £0    £0  -",
    "A toll of 14 is best, and earns £1,078. You now earn £1,078.",
    "If Road then changes one toll, 14 is best, and earns £1,078.",
    may_do_more("Road"),
  ]

  _ = answer_all(edit sitting, "done; build B G H at 13; done")
  expect ask(edit sitting, "advise R1") == [
    "Up to   Canal    Road  Then loses",
    "    5    £336  £1,015  E-G",
    "   14    £588  £2,254  G-H B-H",
    "  999  £1,078      £0  -",
    "A toll of 14 is best, and earns £2,254. You now earn £2,093.",
    "If Canal then changes one toll, 16 is best, and earns £1,232.",
    may_do_more("Canal"),
  ]
  expect answer_all(edit sitting, "toll R1 16; done; toll C1 10; done").contains(", Road £1,232.")
}

test "the leader may do better after the reply than before it" {
  var sitting = two_people(2, "build E D C at 9; done; build A C at 12; wharf d4; done; done; done")
  expect ask(edit sitting, "advise all") == [
    "Up to   Canal  Road  Then loses",
    "    4    £900  £216  A-C",
    "    8  £1,368    £0  E-C",
    "   13  £1,755  £288  E-C",
    "   15    £945    £0  E-G",
    "   17    £459    £0  C-D",
    "  999      £0    £0  -",
    "A toll of 13 is best, and earns £1,755. You now earn £1,215.",
    "If Road then changes one toll, 15 is best, and earns £2,025.",
    may_do_more("Road"),
  ]
}

test "the leader is warned that its rival may build, as the computer then does" {
  var sitting = Session(game.generate(2), [:canal])
  _ = sitting.answer("build C E")
  expect ask(edit sitting, "advise all").last_items(2) == [
    "If Road then changes one toll, 13 is best, and earns £1,248.",
    "Road may instead build, or change several tolls, and leave you less.",
  ]
  expect answer_all(edit sitting, "toll all 13; done").contains("\nTolls: Canal £0, ")
}

test "in any position, the leader's advice and no other ends with a warning of its rival" (
  seed: u64,
) {
  var rng = random.new(seed)
  var sitting = Session(positions.draw_crowded(edit rng), Company.all)
  duel = sitting.duel
  id = rng.choice(duel.network.lines_of(duel.mover())) else return
  for lines in ["all", duel.network.line_name(id)] {
    reply = ask(edit sitting, "advise {lines}")
    if duel.is_leaders_turn {
      expect reply.last() == may_do_more(if duel.round() % 2 == 1 { "Road" } else { "Canal" })
    } else {
      expect reply[reply.size - 1].starts_with("A toll of ")
    }
  }
}

test "several lines are tried at one toll, and a line that's named twice counts once" {
  var sitting = two_people(10, "build A B at 6; done; build H B at 14; done; build E C at 10")
  expect ask(edit sitting, each("advise R1", "advise R1 R1")) == [
    "Up to  Canal    Road  Then loses",
    "    7   £288  £2,378  B-C",
    "   11   £288  £2,716  H-A",
    "   12   £144  £2,358  E-B",
    "   15   £144  £1,230  H-B",
    "  999   £144    £390  -",
    "A toll of 11 is best, and earns £2,716. You now earn £1,174.",
    "If Canal then changes one toll, 9 is best, and earns £2,424.",
    may_do_more("Canal"),
  ]
  expect ask(edit sitting, "advise R2") == [
    "Up to  Canal    Road  Then loses",
    "    0   £144  £1,708  B-C",
    "    8   £144  £2,344  E-B",
    "   12   £144  £1,252  E-C",
    "  999   £144    £784  -",
    "A toll of 8 is best, and earns £2,344. You now earn £1,174.",
    "If Canal then changes one toll, 8 is best, and earns £2,344.",
    may_do_more("Canal"),
  ]
  expect ask(edit sitting, each("advise all", "ADVISE r2 r1 r2")) == [
    "Up to  Canal    Road  Then loses",
    "    8   £288  £2,296  B-C",
    "   10   £288  £2,570  E-B",
    "   11   £288  £1,507  H-A",
    "   12   £144  £1,140  E-C",
    "   15   £144    £840  H-B",
    "  999   £144      £0  -",
    "A toll of 10 is best, and earns £2,570. You now earn £1,174.",
    "If Canal then changes one toll, 9 is best, and earns £2,313.",
    may_do_more("Canal"),
  ]
}

test "a line that no cargo wants has one row, and its best toll is the lowest" {
  var sitting = two_people(1, "build A D at 5")
  expect ask(edit sitting, "advise C1") == [
    "Up to  Canal  Road  Then loses",
    "  999     £0    £0  -",
    "A toll of 0 is best, and earns £0. You now earn £0.",
    "If Road then changes one toll, 0 is best, and earns £0.",
    may_do_more("Road"),
  ]
}

test "advice starts from the tolls that have been posted in this turn" {
  var sitting = two_people(1, "build G E H at 14; done; build B G H at 13; done; toll R1 16")
  expect ask(edit sitting, "advise R1")[4]
    == "A toll of 14 is best, and earns £2,254. You now earn £0."
  _ = sitting.answer("undo")
  expect ask(edit sitting, "advise R1")[4]
    == "A toll of 14 is best, and earns £2,254. You now earn £2,093."
}

test "advise and appraise both answer in a game against the computer" {
  var sitting = Session(game.generate(1), [:canal])
  expect ask(edit sitting, "appraise B H")[2]
    == "At a toll of 14 it would add £19,320 by round 10, and pay for itself in round 3."
  _ = sitting.answer("build B H at 14")
  expect ask(edit sitting, "advise C1").last_items(2)
    == ["If Road then changes one toll, 14 is best, and earns £1,932.", may_do_more("Road")]

  _ = sitting.answer("done")
  expect ask(edit sitting, "advise all") == [
    "Up to  Canal    Road  Then loses",
    "    0     £0    £678  B-D",
    "    4   £552    £738  B-H",
    "   18   £216  £1,368  H-E",
    "  999     £0  £1,368  -",
    "A toll of 4 is best, and earns £552. You now earn £168.",
  ]
  expect ask(edit sitting, "appraise E G")[2]
    == "At a toll of 14 it would add £8,190 by round 10, and pay for itself in round 3."
}
