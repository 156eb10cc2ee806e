// The tables and sentences that tell the players how things stand, what has happened, and why a
// move is refused. A mistake in a command has its message in commands.stet.
import unicode
import ./advice { Advice }
import ./appraisal { Appraisal }
import ./company { Company }
import ./freight { Shipment, Trade }
import ./game { Game, Move, Refusal }
import ./land { Land, Site, site_name }
import ./map
import ./network { Network, Obstacle }
import ./routes { Leg }
import ./survey { Impasse }

pub const undone: Str = "Your turn starts again.\n"
pub const left_unfinished: Str = "The duel is left unfinished.\n"

pub fn pounds(amount: Int) -> Text { "£{amount.with_commas()}" }

pub fn welcome(duel: Game) -> Text {
  "Type help for the commands, and rules for the rules.\n\n" + trades(duel)
}

pub fn turn_heading(duel: Game) -> Text {
  role = if duel.is_leaders_turn { "leads" } else { "has the last word" }
  "\n== Round {duel.round()} of {game.rounds}: {duel.mover().title} {role} ==\n"
}

// What a person sees at the start of a turn.
pub fn briefing(duel: Game) -> Text {
  company = duel.mover()
  "{map.draw(duel.network)}\n{lines(duel.network)}\n"
    + "{company.title} has {pounds(duel.cash(company))}. Build, set your tolls, and type done.\n"
}

pub fn forecast(duel: Game) -> Text {
  "If nothing else changes this round:\n" + accounts(duel.network, duel.forecast())
}

pub fn accounts_for_round(round: Int, built: Network, shipments: [Shipment]) -> Text {
  "Accounts for round {round}\n" + accounts(built, shipments)
}

// A row for each shipment, saying which company won it and which lost it.
pub fn accounts(built: Network, shipments: [Shipment]) -> Text {
  var rows: List<List<Text>> = [["Cargo", "From", "To", "Worth", "Fare", "Canal", "Road", "Route"]]
  for shipment in shipments {
    (fare, remark) = match shipment.outcome {
      :carried(route) => ("{freight.fare(route)}", itinerary(built, route))
      :too_dear(cheapest) => ("{cheapest}", "home: too dear")
      :no_route => ("-", "home: no route")
    }

    verdicts = Company.all.map(company => verdict(built, shipment, company))
    rows.push(trade_cells(shipment.trade) + [fare] + verdicts + [remark])
  }

  canal = freight.income(shipments, :canal)
  road = freight.income(shipments, :road)
  porters = shipments.sum(shipment => shipment.paid_to_porters())
  unicode.format_table(rows, [:left, :left, :left, :right, :right])
    + "Tolls: Canal {pounds(canal)}, Road {pounds(road)}. Porters' fees: {pounds(porters)}.\n"
}

fn trade_cells(trade: Trade) -> List<Text> {
  ["{trade.tons}t {trade.from.goods}", trade.from.title, trade.to.title, "{trade.worth}"]
}

// A loser with a route of its own learns how much dearer that was, so that it knows what to cut.
fn verdict(built: Network, shipment: Shipment, company: Company) -> Text {
  :carried(route) = shipment.outcome
    else return if shipment.outcome is :no_route { "-" } else { "lost" }
  if route.any(leg => leg.from.carrier == company) { return "won {shipment.paid_to(company)}" }

  own_miles =
    freight.open_legs(built).filter(leg => leg.line is not none and leg.from.carrier == company)
  origin = built.land.site_of(shipment.trade.from)
  destination = built.land.site_of(shipment.trade.to)
  own_route = routes.cheapest(own_miles, origin, destination, company) else return "lost"
  gap = freight.fare(own_route) - freight.fare(route)
  if gap == 0 { "lost a tie" } else { "lost by {gap}" }
}

// The lines that a route follows, with the wharves where it changes, as in "C1 C2 [B] R1".
fn itinerary(built: Network, route: [Leg]) -> Text {
  var names = route.map(leg => {
    if leg.line is some(id) { return built.line_name(id) }
    town = built.land.town_at(leg.from.site) else return "[{site_name(leg.from.site)}]"
    "[{town.initial()}]"
  })

  names.dedup()
  names.join(" ")
}

pub fn trades(duel: Game) -> Text {
  var rows: List<List<Text>> = [["Cargo", "From", "To", "Worth", "Offered"]]
  for position, trade in duel.trades {
    opens = game.opening_round(position)
    rows.push(
      trade_cells(trade)
        + [if opens <= duel.round() { "every round" } else { "from round {opens}" }]
    )
  }

  unicode.format_table(rows, [:left, :left, :left, :right])
}

pub fn lines(built: Network) -> Text {
  if built.lines.is_empty() { return "Nothing has been built yet.\n" }
  var rows: List<List<Text>> = [["Line", "Miles", "Toll", "Course"]]
  for id, line in built.lines {
    rows.push([
      built.line_name(id),
      "{line.course.size - 1}",
      "{line.toll}",
      landmarks(built, line.course),
    ])
  }

  unicode.format_table(rows, [:left, :right, :right])
}

// A course's two ends, and the towns between them.
pub fn landmarks(built: Network, course: [Site]) -> Text {
  notable = course.filter(
    site => site == course.first() or site == course.last() or built.land.town_sites.has(site)
  )
  notable.map(site => built.land.place_name(site)).join(" - ")
}

// What a course would cost, and why, as in "£1,100 for 3 miles, 1 lock".
pub fn estimate(built: Network, builder: Company, course: [Site]) -> Text {
  works = built.works_for(builder, course)
  counts = [
    (works.miles, "mile"),
    (works.levels, builder.level_work),
    (works.tunnels, "tunnel"),
    (works.bridges, "bridge"),
  ]
  var items = List<Text>()
  for (count, noun) in counts {
    if count > 0 { items.push(count.with_noun(noun, "{noun}s")) }
  }

  "{pounds(works.cost(builder))} for {items.join(", ")}"
}

pub fn line_quote(built: Network, builder: Company, course: [Site]) -> Text {
  "{course.map(site => site_name(site)).join(" ")}\n"
    + "It would cost {estimate(built, builder, course)}.\n"
}

pub fn wharf_quote() -> Text { "It would cost {pounds(network.wharf_cost)}.\n" }

// Tells of a move that has been made. Other moves of the same turn may also lie between the two
// networks, so long as no toll was set twice.
pub fn news(company: Company, move: Move, before: Network, after: Network) -> Text {
  deed = match move {
    :line(course, toll) =>
      "builds {after.line_name(before.lines.size)}, {landmarks(before, course)}, "
        + "at a toll of {toll}.\n  It costs {estimate(before, company, course)}"
    :wharf(site) => "builds a wharf at {site_name(site)} for {pounds(network.wharf_cost)}"
    :toll(id, toll) =>
      "sets the toll on {before.line_name(id)} to {toll} (it was {before.lines[id].toll})"
  }

  "{company.title} {deed}.\n"
}

pub fn no_news(company: Company) -> Text { "{company.title} changes nothing.\n" }

pub fn cash_left(duel: Game) -> Text { "That leaves {pounds(duel.cash(duel.mover()))}.\n" }

pub fn toll_advice(company: Company, advised: Advice) -> Text {
  var rows: List<List<Text>> = [["Up to", "Canal", "Road", "Then loses"]]
  for row in advised.rows {
    incomes = Company.all.map(
      payee => pounds(if payee == company { row.incomes.own } else { row.incomes.rival })
    )
    lost = row.lost.map(trade => "{trade.from.initial()}-{trade.to.initial()}")
    rows.push(["{row.up_to}"] + incomes + [if lost.is_empty() { "-" } else { lost.join(" ") }])
  }

  page = unicode.format_table(rows, [:right, :right, :right])
    + "A toll of {advised.best.toll} is best, and earns {pounds(advised.best.earnings)}. "
    + "You now earn {pounds(advised.earned_now)}.\n"
  guarded = advised.after_reply else return page
  rival = company.rival().title
  "{page}If {rival} then changes one toll, "
    + "{guarded.toll} is best, and earns {pounds(guarded.earnings)}.\n"
    + "{rival} may instead build, or change several tolls, and leave you less.\n"
}

pub fn valuation(works: Appraisal) -> Text {
  value_added(works) + "That holds only if no toll changes and nothing else is built.\n"
}

fn value_added(works: Appraisal) -> Text {
  if works.value == 0 { return "It would add nothing.\n" }
  if works.value < 0 {
    return "It would lose {pounds(-works.value)} by round {game.rounds}.\n"
  }

  subject: Text = if works.toll is some(toll) { "At a toll of {toll} it" } else { "It" }
  payback: Text = if works.payback is some(round) {
    "pay for itself in round {round}"
  } else {
    "not pay for itself"
  }

  "{subject} would add {pounds(works.value)} by round {game.rounds}, and {payback}.\n"
}

pub fn standings(duel: Game) -> Text {
  var rows: List<List<Text>> = [["Company", "Capital", "Tolls", "Works", "Cash"]]
  for company in Company.all {
    rows.push([
      company.title,
      pounds(game.starting_cash),
      pounds(duel.earned(company)),
      pounds(duel.spent(company)),
      pounds(duel.cash(company)),
    ])
  }

  unicode.format_table(rows, [:left, :right, :right, :right, :right])
}

pub fn final_result(duel: Game) -> Text {
  winner = duel.richer() else return "The duel is a draw.\n"
  "The {winner.title} company wins by {pounds(duel.cash(winner) - duel.cash(winner.rival()))}.\n"
}

pub fn explain_impasse(countryside: Land, impasse: Impasse) -> Text {
  match impasse {
    :no_course => "No free course runs through those places without touching itself."
    :cut_off(from, to) =>
      "The surveyor reached {countryside.place_name(from)}, and found no way on to "
        + "{countryside.place_name(to)}. Try naming more places."
    :shut(site) => "Every mile into {countryside.place_name(site)} already has a line."
  }
}

pub fn explain_refusal(refusal: Refusal) -> Text {
  match refusal {
    :already_built => "You can build one line a turn. Type undo to choose another."
    :not_your_line => "That line is your rival's."
    :too_poor(cost, cash) => "That costs {pounds(cost)}, and you have {pounds(cash)}."
    :above_quote(cost, quoted) =>
      "That line was priced at {pounds(quoted)}, and would now cost {pounds(cost)}. "
        + "Price it again first."
  }
}

pub fn explain_obstacle(obstacle: Obstacle) -> Text {
  match obstacle {
    :too_short => "A line has to be at least a mile long."
    :not_neighbors(a, b) => "{site_name(a)} and {site_name(b)} aren't a mile apart."
    :revisits(site) => "A line can't pass {site_name(site)} twice."
    :mile_taken(a, b) => "There's already a line between {site_name(a)} and {site_name(b)}."
    :no_bridge(site) => "A wharf needs a bridge, and there's none at {site_name(site)}."
    :has_wharf(site) => "There's already a wharf at {site_name(site)}."
  }
}
