// What the claims in session.stet say about turns and commands. The quote's rule is in quotes.stet.
part of session

spec fn turns_ended(duel: Game) -> Int {
  2 * duel.accounts.size + if duel.is_leaders_turn { 0 } else { 1 }
}

// The turns go canal, road, road, canal, and so on. The first is turn 0.
spec fn has_no_persons_turn(people: [Company], first: Int, end: Int) -> Bool {
  every turn in first..end {
    not people.has(if turn % 4 is 0 | 3 { :canal } else { :road })
  }
}

spec fn keeps_the_turns(before: Session, command: Command, after: Session) -> Bool {
  (first, end) = (turns_ended(before.duel), turns_ended(after.duel))
  match command {
    // Play stops at the next turn that's a person's, or at the end of the duel.
    :done => end > first
      and has_no_persons_turn(before.people, first + 1, end)
      and (after.duel.is_over() or after.people.has(after.duel.mover()))
      and identical(after.turn_start, after.duel)
    // No other command ends a turn, or moves the point that undo goes back to.
    else => end == first
      and identical(after.turn_start, before.turn_start)
      and (command is not :undo or identical(after.duel, before.turn_start))
  }
}

spec fn looking_changes_nothing(before: Session, command: Command, after: Session) -> Bool {
  match command {
    :show(_) | :accounts(_) | :quit => identical(after.duel, before.duel)
    :advise(_) | :advise_all | :appraise_wharf(_) => identical(after, before)
    :survey(_) | :appraise_line(_) => identical(after, Session { ..before, quotes: after.quotes })
    else => true
  }
}

// With places, `build` builds the surveyor's course for the mover, and charges that course's price.
spec fn builds_what_is_surveyed(before: Game, command: Command, after: Game) -> Bool {
  :build(places, toll) = command else return true
  survey.course_through(before.network, before.mover(), places) returns course
    and game.is_built_and_paid_for(before, course, toll, after)
}
