// So that a phrase is found wherever the page wraps it.
fn on_one_line(page: Str) -> Text { page.words().list().join(" ") }

test "the rules publish the prices that are charged" {
  expect rules().contains(
    each(
      "starts with £6,000. The one with more cash after 10 rounds wins.",
      "A canal costs £200 a mile, and £500 for a lock",
      "A road costs £250 a mile, and £100 for a cutting",
      "A tunnel through a crag costs £1,500.",
      "takes a bridge, for £400.",
      "add one at a bridge, for £300.",
      "and £5 to the porters",
    )
  )
}

expect rules().contains("A company may take every mile into a town, and so shut it")

test "the rules publish the steps of the tie rule, in order" {
  (_, some(ties)) = rules().cut_text("Ties: ") else panic("the tie rule is published")
  expect on_one_line(ties)
    == "of the routes with the lowest fare, cargo takes "
      + "1. the one with the fewest transfers, then "
      + "2. the one with the fewest miles, then "
      + "3. the one that starts with the company that leads the round, then "
      + "4. where they first part, the one that takes the older mile. "
      + "A line is built from its first place to its last, and any mile comes before a transfer."
}

test "help says how a course is chosen, and that it may not be the cheapest" {
  expect on_one_line(command_list()).contains(
    each(
      "the cheapest way from each place to the next",
      "from both ends, and keeps the cheaper course",
      "the one from your first place if they cost the same",
      "still may not be the cheapest there is",
      "No course can reach a place once every mile into it has a line",
    )
  )
}

test "help explains build with no places" {
  expect on_one_line(command_list()).contains(
    each(
      "build at 8 build the line that you last priced (or just build, for a toll of 10)",
      "the course that survey or appraise last printed for you, even in an earlier turn",
      "charges what that course costs now",
      "more than you were last quoted, it builds nothing until you price the line again",
    )
  )
}

test "help explains advise and appraise, and what they assume" {
  expect on_one_line(command_list()).contains(
    each(
      "advise C1 C2",
      "appraise A B",
      "appraise wharf c4",
      "this round's cargo and leader, with everything else as it stands",
      "its best change to one line's toll, or none",
      "your rival builds nothing, and of equal replies makes the worst for you",
      "A rival that builds, or changes several tolls, can leave you less",
      "from this round to round 10",
      "if all posted tolls stay and nothing else is built",
      "Of equally good tolls, both name the lowest",
    )
  )
}
