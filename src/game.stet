// The duel: whose turn it is, what they may do, and where the money goes.
import random { Rng }
import ./company { Company }
import ./freight { Shipment, Trade }
import ./land { Land, Site, Town }
import ./network { Line, LineId, Network, Toll }

pub const rounds = 10
pub const starting_cash = 6000
const opening_trades = 10

// Claims use this, and the code uses `rounds`, so that a slip in one can't change both.
pub const published_rounds = 10

pub type Move = line(course: List<Site>, toll: Toll) | wharf(Site) | toll(LineId, Toll)

pub type Refusal =
  | already_built
  | not_your_line
  | too_poor(cost: Int, cash: Int)
  | above_quote(cost: Int, quoted: Int)

data Outlay { company: Company, cost: Int }

// Cash isn't stored. It's worked out from the accounts and the outlays, so it can't drift from
// them.
pub type Game {
  pub readonly network: Network,
  pub readonly trades: List<Trade>,                  // in the order that they open
  pub readonly accounts: List<List<Shipment>> = [],  // one for each finished round
  pub readonly is_leaders_turn: Bool = true,
  pub readonly has_built_line: Bool = false,  // in this turn
  outlays: List<Outlay> = [],
}
  claim every company: Company { @exact_cash(company) >= 0 }
  // No mile, lock, bridge or wharf stands that wasn't paid for.
  claim @outlays.sum(outlay => outlay.cost) >= @network.price_above_ground()
  claim @accounts.size <= rounds
  claim every index, shipments in @accounts { covers_open_trades(shipments, @trades, index + 1) }
  // The accounts of a finished round never change, and nor do the trades or the land.
  claim every method {
    (old @accounts).is_prefix_of(@accounts)
      and @trades == old @trades
      and identical(@network.land, (old @network).land)
  }
  // A company builds one line a turn, whatever else it does in between.
  claim every method except [end_turn] {
    @network.lines.size + @lines_left() == (old @network).lines.size + (old self).lines_left()
  }

spec fn Game.lines_left(self) -> Int {
  if @has_built_line { 0 } else { 1 }
}

// There's one shipment, in full, for each trade that's open: ten in round 1, and one more in each
// later round. The numbers are stated apart from `opening_trades`, to check `trades_in`.
spec fn covers_open_trades(shipments: [Shipment], trades: [Trade], round: Int) -> Bool {
  shipments.size == min(9 + round, trades.size)
    and every position, shipment in shipments { shipment.trade == trades[position] }
}

// The canal leads the odd rounds, and the road the even ones. It's stated apart from `leader_in`,
// to check that.
spec fn published_leader(round: Int) -> Company {
  if round % 2 == 0 { :road } else { :canal }
}

pub fn Game.new(take land: Land, take trades: List<Trade>) -> Game {
  claim identical(result.network.land, land), result.trades == trades

  // The duel begins with the leader's whole first turn, nothing built, and equal capital.
  claim result.accounts.is_empty(), result.is_leaders_turn, not result.has_built_line
  claim result.network.lines.is_empty()
  claim every company: Company { result.exact_cash(company) == starting_cash }

  Game { network: Network(land), trades }
}

pub fn generate(seed: u64) -> Game {
  var rng = random.new(seed)
  countryside = land.generate(edit rng)
  Game(countryside, draw_trades(countryside, edit rng))
}

// No two trades join the same pair of towns, and cargo that goes farther tends to be worth more.
fn draw_trades(countryside: Land, edit rng: Rng) -> List<Trade> {
  var trades = List<Trade>()
  for index, a in Town.all {
    for b in Town.all[..index] {
      (from, to) = if rng.chance(0.5) { (a, b) } else { (b, a) }
      miles = land.distance(countryside.site_of(from), countryside.site_of(to))
      trades.push(Trade {
        from,
        to,
        tons: u32(rng.between(2, 9)),
        worth: u16(20 + miles * rng.between(8, 14)),
      })
    }
  }

  rng.sample(trades, opening_trades + rounds - 1)
}

// The round in which the trade at this position is first shipped.
pub fn opening_round(position: Size) -> Int { max(1, position - opening_trades + 2) }

pub fn Game.trades_in(self, round: Int) -> [Trade] {
  @trades.first_items(opening_trades + round - 1)
}

pub fn Game.round(self) -> Int { @accounts.size + 1 }

pub fn Game.is_over(self) -> Bool {
  // The duel ends once the tenth round's cargo has moved, and no sooner.
  claim result == (@accounts.size == published_rounds)

  @accounts.size >= rounds
}

// The leader moves first, and so can be undercut. In return it wins dead heats.
pub fn leader_in(round: Int) -> Company {
  if round % 2 == 1 { :canal } else { :road }
}

pub fn Game.leader(self) -> Company { leader_in(@round()) }

pub fn Game.mover(self) -> Company {
  claim (result == published_leader(@accounts.size + 1)) == @is_leaders_turn

  if @is_leaders_turn { @leader() } else { @leader().rival() }
}

pub spec fn Game.exact_cash(self, company: Company) -> Int {
  starting_cash
    + @accounts.sum(shipments => shipments.sum(shipment => freight.tolls_due(shipment, company)))
    - @outlays.filter(outlay => outlay.company == company).sum(outlay => outlay.cost)
}

pub fn Game.earned(self, company: Company) -> Int {
  @accounts.sum(shipments => freight.income(shipments, company))
}

pub fn Game.spent(self, company: Company) -> Int {
  @outlays.filter(outlay => outlay.company == company).sum(outlay => outlay.cost)
}

pub fn Game.cash(self, company: Company) -> Int {
  claim result == @exact_cash(company), result >= 0

  starting_cash + @earned(company) - @spent(company)
}

// Returns none if the two are level.
pub fn Game.richer(self) -> Company? {
  claim every company: Company {
    (result == company) == (@exact_cash(company) > @exact_cash(company.rival()))
  }

  Company.all.first_where(company => @cash(company) > @cash(company.rival()))
}

spec fn price_of(built: Network, builder: Company, move: Move) -> Int {
  match move {
    :line(course, _) => built.price_of_line(builder, course)
    :wharf(_) => network.wharf_cost
    :toll(_, _) => 0
  }
}

// What the move would cost the company whose turn it is.
pub fn Game.cost_of(self, move: Move) -> Int {
  claim result == price_of(@network, @mover(), move)

  match move {
    :line(course, _) => @network.works_for(@mover(), course).cost(@mover())
    :wharf(_) => network.wharf_cost
    :toll(_, _) => 0
  }
}

pub spec fn Game.allows(self, move: Move) -> Bool {
  is_in_order = match move {
    :line(course, _) => not @has_built_line and @network.has_room_for_line(course)
    :wharf(site) => @network.has_room_for_wharf(site)
    :toll(id, _) => @network.lines.get(id) is some(line) and line.owner == @mover()
  }

  is_in_order and price_of(@network, @mover(), move) <= @exact_cash(@mover())
}

// The move has been made, and no other line, toll or wharf has changed.
spec fn is_made(move: Move, owner: Company, before: Network, after: Network) -> Bool {
  match move {
    :line(course, toll) => after.lines == before.lines + [Line { owner, course, toll }]
      and after.wharves == before.wharves
    :wharf(site) => after.lines == before.lines and after.wharves == before.wharves + [site]
    :toll(id, toll) => before.lines.get(id) is some(line)
      and after.lines == before.lines.with_item_at(id, Line { ..line, toll })
      and after.wharves == before.wharves
  }
}

// The mover has one more line, on this course and at this toll, and has paid its published price.
pub spec fn is_built_and_paid_for(
  before: Game,
  course: List<Site>,
  toll: Toll,
  after: Game,
) -> Bool {
  owner = before.mover()
  after.network.lines == before.network.lines + [Line { owner, course, toll }]
    and after.exact_cash(owner)
      == before.exact_cash(owner) - before.network.price_of_line(owner, course)
}

// Makes a move for the company whose turn it is. People and the computer both play through this.
pub fn Game.play(edit self, move: Move) {
  require not @is_over()
  claim succeeds == (old self).allows(move)
  claim if fails {
    identical(self, old self)
  } else {
    is_made(move, @mover(), old @network, @network)
  }

  claim if succeeds {
    @exact_cash(@mover())
      == (old self).exact_cash(@mover()) - price_of(old @network, @mover(), move)
  }

  claim @mover() == (old self).mover(), @accounts == old @accounts

  // No move touches the rival's cash, lines or tolls.
  claim @exact_cash(@mover().rival()) == (old self).exact_cash(@mover().rival())
  claim every id, line in (old self).network.lines {
    if line.owner != @mover() { @network.lines.get(id) == line }
  }

  company = @mover()
  changed = @network_after(move)
  cost = @cost_of(move)
  cash = @cash(company)
  if cost > cash { fail Refusal.too_poor(cost, cash) }
  @network = changed
  if cost != 0 { @outlays.push(Outlay { company, cost }) }
  if move is :line(_, _) { @has_built_line = true }
}

// The network that the move would leave. It fails if anything but the cost forbids the move.
pub fn Game.network_after(self, move: Move) -> Network {
  var changed = copy @network
  match move {
    :line(course, toll) => {
      if @has_built_line { fail Refusal.already_built }
      changed.add_line(Line { owner: @mover(), course, toll })
    }
    :wharf(site) => changed.add_wharf(site)
    :toll(id, toll) => {
      if changed.lines.get(id)?.owner != @mover() { fail Refusal.not_your_line }
      changed.set_toll(id, toll)
    }
  }

  changed
}

// What this round's cargo would do at the tolls that are posted now.
pub fn Game.forecast(self) -> List<Shipment> {
  claim covers_open_trades(result, @trades, @accounts.size + 1)

  // Advice and appraisals are proved of any shipments that meet this, so they hold of the accounts.
  claim freight.are_shipped(@network, @trades_in(@round()), leader_in(@round()), result)
  claim every shipment in result {
    freight.obeys_rules(
      @network,
      freight.open_legs(@network),
      published_leader(@accounts.size + 1),
      shipment,
    )
  }

  freight.ship_all(@network, @trades_in(@round()), @leader())
}

// Cargo moves once both companies have had their turn.
pub fn Game.end_turn(edit self) {
  require not @is_over()
  claim identical(@network, old @network), @outlays == old @outlays
  claim @accounts
    == if old @is_leaders_turn { old @accounts } else { old @accounts + [(old self).forecast()] }
  claim @is_leaders_turn != old @is_leaders_turn, not @has_built_line

  // What's recorded is what the freight rules say, at the tolls now posted and under this leader.
  claim if not old @is_leaders_turn {
    every shipment in @accounts[@accounts.size - 1] {
      freight.obeys_rules(
        @network,
        freight.open_legs(@network),
        published_leader(@accounts.size),
        shipment,
      )
    }
  }

  if not @is_leaders_turn { @accounts.push(@forecast()) }
  @is_leaders_turn = not @is_leaders_turn
  @has_built_line = false
}
