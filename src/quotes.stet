// The quote's rule. `survey` and `appraise` quote a company a course and its price. A `build` with
// no places builds that course for no more than that price, or else builds nothing.
import ./commands { Command, Mistake }
import ./company { Company }
import ./game { Game, Move, Refusal }
import ./land { Site }
import ./network { Toll }
import ./survey

// A course, and what it would have cost when it was printed.
pub data Quote { course: List<Site>, price: Int }

// Each company's last quote. It lasts until that company is given another.
pub data Quotes { last: Map<Company, Quote> = Map() }

pub fn Quotes.remember(edit self, duel: Game, course: [Site]) {
  builder = duel.mover()
  @last[builder] = Quote { course, price: duel.network.works_for(builder, course).cost(builder) }
}

// The move that builds the mover's quoted course. The toll is none if a bad one was typed. Too
// little cash is the last thing to be reported, so that's left to `Game.play`.
pub fn Quotes.move_to_build(self, duel: Game, toll: Toll?) -> Move {
  quoted = @last.get(duel.mover()) else fail Mistake.too_few_places
  move = Move.line(quoted.course, toll else fail Mistake.bad_toll)

  // Pricing it again wouldn't help with a second line or a taken mile, so those are reported first.
  _ = duel.network_after(move)
  cost = duel.cost_of(move)
  if cost > quoted.price { fail Refusal.above_quote(cost, quoted.price) }
  move
}

// The rest of this file states the rule apart from the code. `Session.obey` is proved to keep it.

// A survey or a line's appraisal that goes ahead quotes the mover the surveyor's course, at its
// price as things stand. No other command changes a quote.
pub spec fn are_given_by(
  command: Command,
  went_ahead: Bool,
  duel: Game,
  before: Quotes,
  after: Quotes,
) -> Bool {
  if command is :survey(places) | :appraise_line(places) and went_ahead {
    survey.course_through(duel.network, duel.mover(), places) returns course
      and after.last.get(duel.mover()) is some(quoted)
      and quoted.course == course
      and quoted.price == duel.network.price_of_line(duel.mover(), course)
  } else {
    identical(after, before)
  }
}

// A `build` with no places builds the mover's quoted course exactly when the rules allow it and
// it's no dearer. What the rival has priced has no part in this.
pub spec fn Quotes.govern_building(
  self,
  before: Game,
  asked: Toll?,
  went_ahead: Bool,
  after: Game,
) -> Bool {
  if @last.get(before.mover()) is some(Quote { course, price })
      and asked is some(toll)
      and before.allows(:line(course, toll))
      and before.network.price_of_line(before.mover(), course) <= price {
    went_ahead and game.is_built_and_paid_for(before, course, toll, after) and after.has_built_line
  } else {
    not went_ahead
  }
}

// Whatever has happened since the quote, the mover has paid no more than that.
pub spec fn Quotes.are_honored(self, before: Game, after: Game) -> Bool {
  builder = before.mover()
  @last.get(builder) is some(quoted)
    and before.exact_cash(builder) - after.exact_cash(builder) <= quoted.price
}
