// How the computer sets tolls. It tries them on the real shippers, so a line that cargo can't avoid
// is priced up to the cargo's worth, and one that it can is priced just under the way round.
import ./company { Company }
import ./earnings { Choice }
import ./freight { Trade }
import ./land { Site }
import ./network { LineId, Network, max_toll }
import ./takings { Trial }

// The cargo that tolls are tried on, and who wins its dead heats.
pub data Market { trades: List<Trade>, favored: Company }

// Lines of one company that are given the same toll.
type Group = List<LineId> where it.size > 0

pub fn Market.income(self, built: Network, company: Company) -> Int {
  freight.income(freight.ship_all(built, @trades, @favored), company)
}

pub fn Market.wharves_used(self, built: Network) -> List<Site> {
  freight.ship_all(built, @trades, @favored).flat_map(shipment => {
    :carried(route) = shipment.outcome else return []
    route.filter(leg => leg.line is none).map(leg => leg.from.site)
  })
}

// The toll that earns the group's owner most, if no other toll changes.
pub fn Market.best_toll(self, built: Network, group: Group) -> Choice {
  trial = Trial { built, favored: @favored, company: built.lines[group[0]].owner, lines: group }
  earnings.best_toll(trial, @trades)
}

// Sets the company's tolls to earn the most that it can find.
pub fn Market.tune_tolls(self, edit built: Network, company: Company) {
  groups = single_lines(built, company) + @through_routes(built, company)
  @improve_tolls(edit built, company, groups)

  // Two cheap lines side by side hold each other's tolls down, so it also starts from the top.
  var afresh = built.with_toll(built.lines_of(company), max_toll)
  @improve_tolls(edit afresh, company, groups)
  if @income(afresh, company) > @income(built, company) { built = afresh }
}

fn single_lines(built: Network, company: Company) -> List<Group> {
  built.lines_of(company).map(id => Group([id]))
}

// The lines that each trade would use end to end, if the company charged nothing. Winning it may
// take a cut on all of them at once.
fn Market.through_routes(self, built: Network, company: Company) -> List<Group> {
  own = built.lines_of(company)
  var groups = List<Group>()
  for shipment in freight.ship_all(built.with_toll(own, 0), @trades, @favored) {
    :carried(route) = shipment.outcome else continue
    used = own.filter(id => route.any(leg => leg.line == id))
    if used.size > 1 { groups.push_unique(used) }
  }

  groups
}

// Changes one group's toll at a time, until no such change would earn the company more.
fn Market.improve_tolls(self, edit built: Network, company: Company, groups: [Group]) {
  var income = @income(built, company)
  loop {
    before = income
    for group in groups {
      best = @best_toll(built, group)
      if best.earnings > income {
        built = built.with_toll(group, best.toll)
        income = best.earnings
      }
    }

    if income == before { return }
  }
}

// The percentages of each toll that the leader tries. Every try costs a search for the rival's
// reply, so it samples a small, a middling and a deep cut. No rule depends on the exact figures,
// but other ones would change the computer's moves.
const guarded_percents = [80, 60, 40]

// For the company that moves first: cuts its tolls as far as pays, once the rival has replied to
// them.
pub fn Market.guard_tolls(self, edit built: Network, company: Company) {
  var income = @income_after_reply(built, company)
  for id in built.lines_of(company) {
    unguarded = built.lines[id].toll
    for percent in guarded_percents {
      draft = built.with_toll([id], unguarded * percent / 100)
      guarded_income = @income_after_reply(draft, company)
      if guarded_income > income {
        built = draft
        income = guarded_income
      }
    }
  }
}

// This runs for every cut that's tried, so to be quick it has the rival change one toll at a time.
fn Market.income_after_reply(self, built: Network, company: Company) -> Int {
  var replied = copy built
  @improve_tolls(edit replied, company.rival(), single_lines(built, company.rival()))
  @income(replied, company)
}
