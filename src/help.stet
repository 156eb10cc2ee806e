// The pages that explain the game. The numbers in them come from the rules' own constants.
import ./commands { default_toll }
import ./company { Company }
import ./freight { transfer_fee }
import ./game { rounds, starting_cash }
import ./network { bridge_cost, tunnel_cost, wharf_cost }
import ./reports { pounds }

pub fn command_list() -> Text {
  """
    survey A c4 B   price a line through these places, in this order
    build A B at 8  build that line, at this toll (or {default_toll}, if you leave it out)
    build at 8      build the line that you last priced (or just build, for a toll of {default_toll})
    wharf c4        add a wharf at a bridge
    toll C1 12      set a line's toll, in pounds a ton for each mile
    toll all 12     set the toll on all your lines
    forecast        see where cargo would go at the tolls now posted
    advise C1 C2    try every toll on these lines (or all), the same on each
    appraise A B    value a line as if it were built now (or a wharf: appraise wharf c4)
    undo            start this turn again
    done            end your turn
    accounts 2      see a round's shipments (or the last round's, with no number)
    map, cargo, lines, cash, rules, help, quit
    A place is a town's name or letter, or a site such as c4.
    The surveyor takes the cheapest way from each place to the next. It tries that from
    both ends, and keeps the cheaper course, or the one from your first place if they
    cost the same. That still may not be the cheapest there is, so try naming more places.
    No course can reach a place once every mile into it has a line, and you're told so.
    With no places, build takes the course that survey or appraise last printed for you,
    even in an earlier turn, and charges what that course costs now. If that's more than you
    were last quoted, it builds nothing until you price the line again.
    Advice uses this round's cargo and leader, with everything else as it stands. Each row
    is a toll at which a pound more would move the cargo that it names. If you lead, it also
    names the best toll once your rival has made its best change to one line's toll, or none.
    It assumes that your rival builds nothing, and of equal replies makes the worst for you.
    A rival that builds, or changes several tolls, can leave you less.
    An appraisal is what the works would add to your income from this round to round {rounds},
    with each round's own cargo and leader, if all posted tolls stay and nothing else is built.
    A new line keeps the one toll that adds most. Of equally good tolls, both name the lowest.

    """
}

pub fn rules() -> Text {
  canal = Company.canal
  road = Company.road
  """
    Each company starts with {pounds(starting_cash)}. The one with more cash after {rounds} rounds wins.
    The canal leads the odd rounds, and the road the even ones. In its turn a company
    may build one line, add wharves and set its tolls. After both turns, cargo moves.

    Building
      A canal costs {pounds(canal.mile_cost)} a mile, and {pounds(canal.level_cost)} for a lock at each level up or down.
      A road costs {pounds(road.mile_cost)} a mile, and {pounds(road.level_cost)} for a cutting at each level up or down.
      A tunnel through a crag costs {pounds(tunnel_cost)}.
      Meeting or crossing the rival's line outside a town takes a bridge, for {pounds(bridge_cost)}.
      A mile between two sites holds one line. Your own lines join where they touch.
      A company may take every mile into a town, and so shut it to all new lines.
      Each town has a wharf, and either company can add one at a bridge, for {pounds(wharf_cost)}.

    Freight
      A ton's fare is the toll for each mile it travels, and {pounds(transfer_fee)} to the porters each
      time it changes carriers at a wharf. Cargo takes the route with the lowest fare,
      or stays home if that's more than its worth. Tolls are a company's only income.

    Ties: of the routes with the lowest fare, cargo takes
      1. the one with the fewest transfers, then
      2. the one with the fewest miles, then
      3. the one that starts with the company that leads the round, then
      4. where they first part, the one that takes the older mile. A line is built
         from its first place to its last, and any mile comes before a transfer.

    """
}
