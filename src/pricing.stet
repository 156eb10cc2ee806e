// How the computer sets tolls. It tries them on the real shippers, so a line that cargo can't avoid
// is priced up to the cargo's worth, and one that it can is priced just under the way round.
import ./company { Company }
import ./freight { Trade }
import ./network { LineId, Network, Toll, max_toll }

// The cargo that tolls are tried on, and who wins its dead heats.
pub data Market { trades: List<Trade>, favored: Company }

// What came of one toll on one line. The income is its owner's, from all its lines.
pub data Trial { toll: Toll, ton_miles: Int, income: Int }

pub fn Market.income(self, built: Network, company: Company) -> Int {
  freight.income(freight.ship_all(built, @trades, @favored), company)
}

// The toll that earns the line's owner most, if no other toll changes.
pub fn Market.best_toll(self, built: Network, id: LineId) -> Trial {
  var draft = copy built
  free = @try_toll(edit draft, id, 0)
  dearest = @try_toll(edit draft, id, max_toll)
  @best_between(edit draft, id, free, dearest)
}

// A higher toll never brings a line more traffic. So where two tolls get the same traffic, no cargo
// changes its route between them, and the tolls in between needn't be tried.
fn Market.best_between(self, edit built: Network, id: LineId, low: Trial, high: Trial) -> Trial {
  if low.ton_miles == high.ton_miles or high.toll - low.toll <= 1 { return better(low, high) }
  middle = @try_toll(edit built, id, (low.toll + high.toll) / 2)
  better(@best_between(edit built, id, low, middle), @best_between(edit built, id, middle, high))
}

fn better(low: Trial, high: Trial) -> Trial {
  if high.income > low.income { high } else { low }
}

fn Market.try_toll(self, edit built: Network, id: LineId, toll: Toll) -> Trial {
  built.set_toll(id, toll)
  shipments = freight.ship_all(built, @trades, @favored)
  ton_miles = shipments.sum(shipment => {
    :carried(route) = shipment.outcome else return 0
    shipment.trade.tons * route.count(leg => leg.line == id)
  })

  Trial { toll, ton_miles, income: freight.income(shipments, built.lines[id].owner) }
}

// Changes one of the company's tolls at a time, until no such change would earn it more.
pub fn Market.tune_tolls(self, edit built: Network, company: Company) {
  var income = @income(built, company)
  loop {
    before = income
    for id in built.lines_of(company) {
      best = @best_toll(built, id)
      if best.income > income {
        built.set_toll(id, best.toll)
        income = best.income
      }
    }

    if income == before { return }
  }
}

// For the company that moves first: cuts its tolls as far as pays, once the rival has replied to
// them.
pub fn Market.guard_tolls(self, edit built: Network, company: Company) {
  var income = @income_after_reply(built, company)
  for id in built.lines_of(company) {
    unguarded = built.lines[id].toll
    for percent in [80, 60, 40] {
      var draft = copy built
      draft.set_toll(id, unguarded * percent / 100)
      guarded_income = @income_after_reply(draft, company)
      if guarded_income > income {
        built = draft
        income = guarded_income
      }
    }
  }
}

fn Market.income_after_reply(self, built: Network, company: Company) -> Int {
  var replied = copy built
  @tune_tolls(edit replied, company.rival())
  @income(replied, company)
}
