// The computer's turn. It values each project by the most that it could charge there, which draws
// it to bottlenecks: the links that much cargo needs, and that have no cheap way round.
import ./game { Game, Move }
import ./land { Site }
import ./network { max_toll }
import ./pricing { Market }
import ./survey { Survey }

// The share of a project's gain that's expected to survive the rival's replies.
const lasting_percent = 70

// The moves to make, in order, before ending the turn.
pub fn plan_turn(take duel: Game) -> List<Move> {
  require not duel.is_over()

  // Wharves come first, since one may save the cost of a whole line.
  var moves = List<Move>()
  for site in copy duel.network.bridges {
    with_wharf = after(duel, :wharf(site)) else continue
    if profit(duel, with_wharf, expected_income(with_wharf) - expected_income(duel)) > 0 {
      moves.push(:wharf(site))
      duel = with_wharf
    }
  }

  project = best_line(duel)
  for move in project {
    duel = after(duel, move) else panic("the project was tried on this game")
  }

  moves + with_tolls(duel, project)
}

// The game after a move, or none if the rules or the company's cash don't allow it.
fn after(take duel: Game, move: Move) -> Game? {
  duel.play(move) catch _ { return none }
  duel
}

// Projects are judged on the cargo that will be offered halfway from now to the end.
fn outlook(duel: Game) -> Market {
  Market { trades: duel.trades_in((duel.round() + game.rounds) / 2), favored: duel.mover().rival() }
}

fn expected_income(duel: Game) -> Int { outlook(duel).income(duel.network, duel.mover()) }

fn profit(duel: Game, changed: Game, gain_each_round: Int) -> Int {
  rounds_left = game.rounds - duel.accounts.size
  cost = changed.spent(duel.mover()) - duel.spent(duel.mover())
  gain_each_round * rounds_left * lasting_percent / 100 - cost
}

// The most profitable line, with a wharf if it ends on the rival's. It's empty if no line would
// pay.
fn best_line(duel: Game) -> List<Move> {
  income = expected_income(duel)
  var best = List<Move>(), best_profit = 0
  for course in candidate_courses(duel) {
    var project: List<Move> = [:line(course, max_toll)]
    var changed = after(duel, project[0]) else continue
    wharf = Move.wharf(course[course.size - 1])
    if after(changed, wharf) is some(with_wharf) {
      project.push(wharf)
      changed = with_wharf
    }

    trial = outlook(duel).best_toll(changed.network, duel.network.lines.size)
    expected = profit(duel, changed, trial.income - income)
    if expected > best_profit {
      project[0] = :line(course, trial.toll)
      best = project
      best_profit = expected
    }
  }

  best
}

// The cheapest course between each two towns, and from each town to each company's lines.
fn candidate_courses(duel: Game) -> List<List<Site>> {
  built = duel.network
  builder = duel.mover()
  ground = Survey(built, builder, [])
  var courses = List<List<Site>>()
  for index, town in built.land.town_sites {
    courses.append(built.land.town_sites[..index].filter_map(other => ground.course(other, town)))
    for owner in [builder, builder.rival()] {
      if built.reaches(owner, town) { continue }
      junctions = built.lines_of(owner).flat_map(id => built.lines[id].course)
      branches = junctions.filter_map(site => ground.course(town, site))
      if branches.min_by(course => built.works_for(builder, course).cost(builder)) is some(branch) {
        courses.push_unique(branch)
      }
    }
  }

  courses
}

// Adds the changes of toll to a project's moves, which `duel` has already had. A new line is simply
// opened at its toll.
fn with_tolls(duel: Game, take moves: List<Move>) -> List<Move> {
  var priced = copy duel.network
  Market { trades: duel.trades_in(duel.round()), favored: duel.leader() }.tune_tolls(
    edit priced,
    duel.mover(),
  )
  for id, line in priced.lines {
    if duel.has_built_line and id == priced.lines.size - 1 {
      moves[0] = :line(line.course, line.toll)
    } else if line.toll != duel.network.lines[id].toll {
      moves.push(:toll(id, line.toll))
    }
  }

  moves
}
