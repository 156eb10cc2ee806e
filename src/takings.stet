// What one shipment would pay each company, whatever the toll on some lines.
import ./bands { Band }
import ./company { Company }
import ./freight { Trade }
import ./network { LineId, Network, Toll, max_toll }
import ./routes { Leg }

// Some of one company's lines, which are to be tried at every toll, the same on all.
pub data Trial { built: Network, favored: Company, company: Company, lines: List<LineId> }

// What a company takes from a shipment. Each ton pays `fixed` on the lines whose tolls stay, and
// travels `miles` on those that are being tried.
pub data Share { tons: u32, fixed: Int, miles: Int }

pub fn Share.at(self, toll: Toll) -> Int { @tons * (@fixed + @miles * toll) }

// A higher toll only ever sends cargo to a route with fewer miles on the lines that charge it, or
// keeps it home. So its takings change exactly where its route does, and never change back.
pub data Takings { own: Share, rival: Share }

pub data Incomes { own: Int, rival: Int }

// What the shipments pay in all, at a toll on the trial's lines and a reply on the rival's.
pub fn total(paid: [Takings], toll: Toll, reply: Toll) -> Incomes {
  Incomes { own: paid.sum(one => one.own.at(toll)), rival: paid.sum(one => one.rival.at(reply)) }
}

pub fn Trial.by_toll(self, trade: Trade) -> List<Band<Takings>> {
  var found = bands.start(@takings(trade, 0, [], 0), @takings(trade, max_toll, [], 0))
  while bands.next_toll(found) is some(toll) {
    bands.record(edit found, toll, @takings(trade, toll, [], 0))
  }

  found
}

// For each toll on the trial's lines, the takings at each toll on one of the rival's.
pub fn Trial.by_toll_and_reply(self, trade: Trade, id: LineId) -> List<Band<List<Band<Takings>>>> {
  var found = bands.start(@by_reply(trade, 0, id), @by_reply(trade, max_toll, id))
  while bands.next_toll(found) is some(toll) {
    bands.record(edit found, toll, @by_reply(trade, toll, id))
  }

  found
}

fn Trial.by_reply(self, trade: Trade, toll: Toll, id: LineId) -> List<Band<Takings>> {
  var found = bands.start(@takings(trade, toll, [id], 0), @takings(trade, toll, [id], max_toll))
  while bands.next_toll(found) is some(reply) {
    bands.record(edit found, reply, @takings(trade, toll, [id], reply))
  }

  found
}

fn Trial.takings(self, trade: Trade, toll: Toll, rival_lines: [LineId], reply: Toll) -> Takings {
  priced = @built.with_toll(@lines, toll).with_toll(rival_lines, reply)
  route = route_taken(priced, trade, @favored)
  Takings {
    own: share(trade, route, @company, @lines),
    rival: share(trade, route, @company.rival(), rival_lines),
  }
}

// It's empty if the cargo stays home.
fn route_taken(priced: Network, trade: Trade, favored: Company) -> List<Leg> {
  :carried(route) = freight.ship_all(priced, [trade], favored)[0].outcome else return []
  route
}

fn share(trade: Trade, route: [Leg], company: Company, tried: [LineId]) -> Share {
  var fixed = 0, miles = 0
  for leg in route {
    if leg.line is some(id) and leg.from.carrier == company {
      if tried.has(id) { miles += 1 } else { fixed += leg.price }
    }
  }

  Share { tons: trade.tons, fixed, miles }
}
