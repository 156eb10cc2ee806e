// The conversation: takes each line that's typed, runs the turns, and returns the lines to print.
// Their wording is in reports.stet.
import ./advice
import ./appraisal
import ./commands { Command, Mistake, Page }
import ./company { Company }
import ./computer
import ./game { Game, Move, Refusal }
import ./help
import ./land { Site }
import ./map
import ./network { LineId, Obstacle, Toll }
import ./quotes { Quotes }
import ./reports
import ./survey { Impasse }

part session_rules

pub type Session {
  pub readonly duel: Game,
  people: List<Company>,  // The computer runs any other company.
  turn_start: Game,
  // Kept as text, since the margin that a shipment was lost by depends on that round's tolls.
  printed_accounts: List<Text> = [],
  quotes: Quotes = Quotes {},  // Undo leaves these alone.
  has_quit: Bool = false,
}
  // Undo never goes back into an earlier turn.
  claim @turn_start.accounts == @duel.accounts, @turn_start.is_leaders_turn == @duel.is_leaders_turn
  // The point that undo goes back to is set as each turn begins, and at no other time.
  claim every method {
    turns_ended(@duel) >= turns_ended(old @duel)
      and identical(
        @turn_start,
        if turns_ended(@duel) == turns_ended(old @duel) { old @turn_start } else { @duel },
      )
  }
  claim every method { @people == old @people }
  // Nothing that a company does changes its rival's quote.
  claim every method {
    @quotes.last.get((old @duel).mover().rival())
      == (old @quotes).last.get((old @duel).mover().rival())
  }

pub fn Session.new(take duel: Game, people: [Company]) -> Session {
  claim identical(result.duel, duel), identical(result.turn_start, duel), result.people == people
  claim result.quotes.last.is_empty()

  Session { duel, people, turn_start: duel }
}

pub fn Session.is_finished(self) -> Bool { @has_quit or @duel.is_over() }

pub fn Session.start(edit self) -> Text { reports.welcome(@duel) + @begin_turn() }

// A command that's refused changes nothing.
pub fn Session.answer(edit self, typed: Str) -> Text {
  require not @is_finished()

  if typed.is_blank() { return "" }
  @obey(commands.parse(@duel.network, typed)) catch e {
    reason: Text = match e {
      Mistake(mistake) => mistake.message
      Impasse(impasse) => reports.explain_impasse(@duel.network.land, impasse)
      Refusal(refusal) => reports.explain_refusal(refusal)
      Obstacle(obstacle) => reports.explain_obstacle(obstacle)
    }

    "{reason}\n"
  }
}

fn Session.obey(edit self, command: Command) -> Text {
  claim keeps_the_turns(old self, command, self)
  claim looking_changes_nothing(old self, command, self)
  claim if succeeds { builds_what_is_surveyed(old @duel, command, @duel) }

  // The quote's rule, which quotes.stet states in full.
  claim quotes.are_given_by(command, succeeds, old @duel, old @quotes, @quotes)
  claim if command is :build_priced(toll) {
    (old @quotes).govern_building(old @duel, toll, succeeds, @duel)
      and (succeeds or identical(self, old self))
  }

  claim if command is :build_priced(_) and succeeds { (old @quotes).are_honored(old @duel, @duel) }

  match command {
    :show(page) => @show(page)
    :accounts(round) => @accounts(round else @duel.accounts.size)
    :survey(places) => @quote(@course_through(places))
    :build(places, toll) => @play(:line(@course_through(places), toll)) + reports.cash_left(@duel)
    :build_priced(toll) => @play(@quotes.move_to_build(@duel, toll)) + reports.cash_left(@duel)
    :wharf(site) => @play(:wharf(site)) + reports.cash_left(@duel)
    :toll(id, toll) => @play(:toll(id, toll))
    :toll_all(toll) => @own_lines().map(id => @play(:toll(id, toll))).join("")
    :advise(lines) => @advise(lines)
    :advise_all => @advise(@own_lines())
    :appraise_line(places) => {
      course = @course_through(places)
      appraised = appraisal.of_line(@duel, course)
      @quote(course) + reports.valuation(appraised)
    }
    :appraise_wharf(site) =>
      reports.wharf_quote() + reports.valuation(appraisal.of_wharf(@duel, site))
    :undo => {
      @duel = @turn_start
      reports.undone
    }
    :done => @end_turn() + @begin_turn()
    :quit => {
      @has_quit = true
      reports.left_unfinished
    }
  }
}

fn Session.show(self, page: Page) -> Text {
  match page {
    :map => map.draw(@duel.network)
    :cargo => reports.trades(@duel)
    :lines => reports.lines(@duel.network)
    :forecast => reports.forecast(@duel)
    :cash => reports.standings(@duel)
    :rules => help.rules()
    :help => help.command_list()
  }
}

fn Session.accounts(self, round: Int) -> Text {
  if round < 1 or round > @printed_accounts.size { fail Mistake.no_accounts }
  @printed_accounts[round - 1]
}

fn Session.own_lines(self) -> List<LineId> {
  own = @duel.network.lines_of(@duel.mover())
  if own.is_empty() { fail Mistake.no_lines }
  own
}

fn Session.advise(self, lines: [LineId]) -> Text {
  if lines.any(id => @duel.network.lines[id].owner != @duel.mover()) { fail Refusal.not_your_line }
  reports.toll_advice(@duel.mover(), advice.advise(@duel, lines))
}

fn Session.course_through(self, places: [Site]) -> List<Site> {
  survey.course_through(@duel.network, @duel.mover(), places)
}

// Describes a course and its price, and remembers both for a `build` with no places.
fn Session.quote(edit self, course: [Site]) -> Text {
  @quotes.remember(@duel, course)
  reports.line_quote(@duel.network, @duel.mover(), course)
}

// Makes a person's move, and returns the news of it.
fn Session.play(edit self, move: Move) -> Text {
  before = @duel.network
  @duel.play(move)
  reports.news(@duel.mover(), move, before, @duel.network)
}

fn Session.end_turn(edit self) -> Text {
  claim identical(@turn_start, @duel), turns_ended(@duel) == turns_ended(old @duel) + 1

  round = @duel.round()
  @duel.end_turn()
  @turn_start = @duel
  shipments = @duel.accounts.get(round - 1) else return ""
  page = reports.accounts_for_round(round, @duel.network, shipments)
  @printed_accounts.push(page)
  "\n{page}\n{reports.standings(@duel)}"
}

// Plays the computer's turns, until a person has to move or the duel is over.
fn Session.begin_turn(edit self) -> Text {
  claim @duel.is_over() or @people.has(@duel.mover())
  claim has_no_persons_turn(old @people, turns_ended(old @duel), turns_ended(@duel))
  claim if identical(old @turn_start, old @duel) { identical(@turn_start, @duel) }

  var news = ""
  while not @duel.is_over() {
    news += reports.turn_heading(@duel)
    if @people.has(@duel.mover()) { return news + reports.briefing(@duel) }

    news += @computer_turn() + @end_turn()
  }

  "{news}\n{@show(:map)}\n{reports.final_result(@duel)}"
}

fn Session.computer_turn(edit self) -> Text {
  // With the last word, the forecast is what the accounts will show.
  claim if not (old @duel).is_leaders_turn { computer.no_toll_betters(@duel, @duel.forecast()) }

  moves = computer.plan_turn(@duel)
  if moves.is_empty() { return reports.no_news(@duel.mover()) }
  before = @duel.network
  @duel = computer.after_moves(@duel, moves)
  moves.map(move => reports.news(@duel.mover(), move, before, @duel.network)).join("")
}
