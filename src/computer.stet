// The computer's turn. It values each project by the most that it could charge there, which draws
// it to bottlenecks: the links that much cargo needs, and that have no cheap way round.
import ./freight { Shipment }
import ./game { Game, Move }
import ./land { Site }
import ./network { LineId, Network, Toll }
import ./pricing { Market }
import ./survey { Survey }
import ./takings { Posting, Trial }

// A project has to pay for itself within this many rounds.
const horizon = 6

// The moves to make, in order, before ending the turn. No toll is set twice.
pub fn plan_turn(duel: Game) -> List<Move> {
  require not duel.is_over()

  // Once it has had the last word, no change to one of its tolls would earn it more.
  claim if not duel.is_leaders_turn {
    replayed(duel, result) is some(played) and no_toll_betters(played, played.forecast())
  }

  draft = draft_works(duel)
  moves = moves_without_unused_wharves(duel, draft, priced_for_this_round(draft))

  // The leader's tolls are meant to survive a reply, and not to earn the most as things stand.
  if duel.is_leaders_turn { moves } else { retry_tolls(duel, draft, moves) }
}

// The game with the works that would pay, at tolls that suit all the rounds within the horizon.
fn draft_works(duel: Game) -> Game {
  // The cheaper remedies come first, or a line would get the credit for traffic that a change of
  // toll or a wharf could have won.
  with_best_line(with_wharves(with_tuned_tolls(duel)))
}

fn priced_for_this_round(duel: Game) -> Network {
  market = this_round(duel)
  var priced = copy duel.network
  market.tune_tolls(edit priced, duel.mover())
  if duel.is_leaders_turn { market.guard_tolls(edit priced, duel.mover()) }
  priced
}

// A wharf in the draft may turn out needless, once the line and the tolls are settled. Cargo that's
// yet to open is tried at the draft's tolls, since this round's weren't set for it.
fn moves_without_unused_wharves(duel: Game, draft: Game, planned: Network) -> List<Move> {
  now = this_round(draft)
  later = outlook(draft)
  used = now.wharves_used(planned)
    + Market { ..later, trades: later.trades[now.trades.size..] }.wharves_used(draft.network)
  moves_between(duel.network, planned).filter(move => move is not :wharf(site) or used.has(site))
}

// A wharf that's been left out may have held a toll down, and a new toll may leave another wharf
// unused. Each time round earns more, so this ends.
fn retry_tolls(duel: Game, draft: Game, take moves: List<Move>) -> List<Move> {
  claim replayed(duel, result) is some(played) and no_toll_betters(played, played.forecast())

  loop {
    played = after_moves(duel, moves)
    (id, toll) = better_toll(played) else return moves
    moves = moves_without_unused_wharves(duel, draft, played.network.with_toll([id], toll))
  }
}

// One of the mover's lines, and a toll on it that would earn more in this round.
fn better_toll(duel: Game) -> (LineId, Toll)? {
  claim if result is none { no_toll_betters(duel, duel.forecast()) }

  income = freight.income(duel.forecast(), duel.mover())
  for id in duel.network.lines_of(duel.mover()) {
    best = this_round(duel).best_toll(duel.network, [id])
    if best.earnings > income { return (id, best.toll) }
  }

  none
}

fn this_round(duel: Game) -> Market {
  Market { trades: duel.trades_in(duel.round()), favored: duel.leader() }
}

fn moves_between(before: Network, planned: Network) -> List<Move> {
  var moves = planned.lines[before.lines.size..].map(line => Move.line(line.course, line.toll))
  for site in planned.wharves[before.wharves.size..] { moves.push(:wharf(site)) }
  for id, line in before.lines {
    if planned.lines[id].toll != line.toll { moves.push(:toll(id, planned.lines[id].toll)) }
  }

  moves
}

// The game after a move that may be refused, or none if the rules or the cash don't allow it.
fn try_move(duel: Game, move: Move) -> Game? {
  var changed = copy duel
  changed.play(move) catch _ { return none }
  changed
}

// The game after moves that the computer knows to be allowed.
pub fn after_moves(duel: Game, moves: [Move]) -> Game {
  claim identical(replayed(duel, moves), some(result))
  claim result.accounts == duel.accounts, result.is_leaders_turn == duel.is_leaders_turn

  var changed = copy duel
  for i, move in moves {
    invariant identical(replayed(duel, moves[..i]), some(changed))

    changed.play(move) catch _ { panic("the computer has tried its moves") }
  }

  changed
}

fn with_tuned_tolls(duel: Game) -> Game {
  var priced = copy duel.network
  outlook(duel).tune_tolls(edit priced, duel.mover())
  after_moves(duel, moves_between(duel.network, priced))
}

// Projects are judged on all the cargo that will be offered within the horizon, as if it went at
// once.
fn outlook(duel: Game) -> Market {
  last_round = min(duel.round() + horizon - 1, game.rounds)
  var trades = copy duel.trades_in(last_round)
  for position, edit trade in trades {
    first_round = max(duel.round(), game.opening_round(position))
    trade.tons *= u32(last_round - first_round + 1)
  }

  Market { trades, favored: duel.mover().rival() }
}

// The cash that the company expects to have at the horizon.
fn prospects(duel: Game) -> Int {
  duel.cash(duel.mover()) + outlook(duel).income(duel.network, duel.mover())
}

fn with_wharves(take duel: Game) -> Game {
  for site in copy duel.network.bridges {
    changed = try_move(duel, :wharf(site)) else continue
    if prospects(changed) > prospects(duel) { duel = changed }
  }

  duel
}

// Builds the most profitable line, if any would pay, with a wharf if it ends on the rival's.
fn with_best_line(duel: Game) -> Game {
  id = duel.network.lines.size
  var best = copy duel, best_prospects = prospects(duel)
  for course in candidate_courses(duel) {
    with_line = try_move(duel, :line(course, 0)) else continue
    changed = try_move(with_line, :wharf(course[course.size - 1])) else with_line
    choice = outlook(duel).best_toll(changed.network, [id])
    expected = changed.cash(duel.mover()) + choice.earnings
    if expected > best_prospects {
      best = after_moves(changed, [:toll(id, choice.toll)])
      best_prospects = expected
    }
  }

  best
}

// The cheapest course between each two towns, and from each town to each company's lines.
fn candidate_courses(duel: Game) -> List<List<Site>> {
  built = duel.network
  builder = duel.mover()
  ground = Survey(built, builder, [])
  var courses = List<List<Site>>()
  for index, town in built.land.town_sites {
    courses.append(built.land.town_sites[..index].filter_map(other => ground.course(other, town)))
    for owner in [builder, builder.rival()] {
      if built.reaches(owner, town) { continue }
      junctions = built.lines_of(owner).flat_map(id => built.lines[id].course)
      branches = junctions.filter_map(site => ground.course(town, site))
      if branches.min_by(course => built.works_for(builder, course).cost(builder)) is some(branch) {
        courses.push_unique(branch)
      }
    }
  }

  courses
}

// The rest of this file states the rule about the last word, for the claims above.

// No toll on this line of the mover's would earn it more than the income, in this round.
spec fn earns_no_more(duel: Game, id: LineId, income: Int) -> Bool {
  if not takings.owns(duel.network, duel.mover(), [id]) { return true }
  trial = Trial { built: duel.network, favored: duel.leader(), company: duel.mover(), lines: [id] }
  every toll: Toll {
    every shipments: [Shipment] {
      if trial.settles(duel.trades_in(duel.round()), Posting { toll }, shipments) {
        freight.earned(shipments, duel.mover()) <= income
      }
    }
  }
}

// No change to one of the mover's tolls would earn it more than these shipments pay.
pub spec fn no_toll_betters(duel: Game, shipments: [Shipment]) -> Bool {
  every id: LineId {
    earns_no_more(duel, id, freight.earned(shipments, duel.mover()))
  }
}

// What `after_moves` gives, stated for claims. It's none if one of the moves is refused.
pub spec fn replayed(duel: Game, moves: [Move]) -> Game? {
  last = moves.last() else return duel
  try_move(try replayed(duel, moves[..moves.size - 1]), last)
}
