# Canal Over Turnpike

A duel at the terminal between a canal company and a road company. Both build across the same countryside and set tolls, and the freight takes whichever mix of water and road is cheapest. The company with more cash after ten rounds wins, and equal cash is a draw.

    stet build
    tmp/main                  # run the canal, against the computer
    tmp/main --play road      # or the road
    tmp/main --play both      # two people at one keyboard
    tmp/main --play neither   # watch the computer play itself

## A first turn
Run `tmp/main --seed 1`, which always gives the same map and cargo, and type:

    survey Goole Elland Hythe
    build Goole Elland Hythe at 14
    forecast
    done

The road company replies, the cargo moves, and the accounts have rows such as these:

    Cargo     From     To        Worth  Fare  Canal      Road      Route
    6t wool   Elland   Goole        70    70  won 420    lost      C1
    5t grain  Goole    Hythe       111    91  lost by 7  won 455   R1
    4t coal   Ashby    Cromford     75     -  -          -         home: no route

Worth, Fare and "lost by" are pounds a ton, and "won" is the tolls on the whole shipment. Now `toll C1 12` would win the grain back. Type `help` for all the commands. `quit`, or the end of the input, leaves the game, and games aren't saved.

## Building the line that you last priced
`build` with no places builds the course that `survey` or `appraise` last printed for your company, site for site and in that direction. So the turn above could begin:

    survey Goole Elland Hythe
    build at 14

Plain `build` uses a toll of 10, whatever toll an appraisal named. Either form is the turn's one line.

Each company has its own last priced line, and keeps it from turn to turn until it prices another, so you can save up first. Nothing else replaces or clears it, not even `undo` or building it.

You never pay more than you were last quoted. If the course has become dearer, as when your rival has since crossed it and it needs a bridge, `build` gives both prices and builds nothing until you price the line again. If it has become cheaper, you pay the lower price. If one of its miles has been taken, `build` says so and builds nothing.

## Asking for advice
Two commands do the sums for you, each within five seconds in an ordinary game. Both start from all that you've built and posted so far in this turn. Neither changes anything in the game, though an appraised line is remembered for `build`. Of equally good tolls, both name the lowest.

**`advise C1`**, `advise C1 C2` or `advise all` tries each toll from 0 to 999 on those lines of yours, the same on all. It uses this round's cargo and leader, with everything else as it stands. For the road, it might print:

    Up to   Canal    Road  Then loses
        5    £336  £1,015  E-G
       14    £588  £2,254  G-H B-H
      999  £1,078      £0  -
    A toll of 14 is best, and earns £2,254. You now earn £2,093.
    If Canal then changes one toll, 16 is best, and earns £1,232.
    Canal may instead build, or change several tolls, and leave you less.

Each row is a toll at which a pound more would make some shipments change their route or stay home. It gives both companies' whole incomes at that toll, and those shipments, by their towns' initials. The best toll is the one that earns you most over all your lines.

The last two lines are only for the leader. Their figure assumes that your rival answers each toll with the one change to one line's toll that earns it most, or with no change, and that of equally good replies it makes the worst for you. It isn't the worst that can happen, and the computer may both build and change several tolls.

**`appraise A c4 B`** prints what `survey` would, and values that line as if it were built now. `appraise wharf c4` values a wharf. It answers even if you can't pay, or have already built this turn.

    j5 k5 l5 m5 m6 n6 n7 n8
    It would cost £2,400 for 7 miles, 2 locks.
    At a toll of 14 it would add £10,780 by round 10, and pay for itself in round 3.
    That holds only if no toll changes and nothing else is built.

The value is your income with the works, less your income without them, from this round through round 10. Each round has its own leader and open trades. It assumes that all posted tolls stay, that nothing else is built, and that a new line keeps the one toll that gives the highest value. The works pay for themselves in the first round in which the running sum reaches their cost, unless the whole value is below it. A wharf can lose you money, by diverting your cargo.

Whatever its value, every appraisal ends with the line about what it assumes. A rival that undercuts you or builds can leave you far less.

## The rules
- The companies take turns to lead. In its turn a company may build one line, add wharves, and set a toll on each of its lines, in pounds a ton for each mile. A toll is a whole number from 0 to 999, and stays until it's changed. After both turns, cargo moves.
- A canal is cheap on level ground, and needs a costly lock for each level up or down. Meeting or crossing the rival's line outside a town takes a bridge, and a crag takes a tunnel. Type `rules` for the prices.
- Cargo can change carriers at a wharf, for £5 a ton, which goes to the porters and to neither company. Each town has one, and more can be built at bridges.
- Cargo takes the route with the lowest fare, counting tolls and transfers. It stays home if that's more than its worth.

**Courses.** `survey` and `build` go from each place that you name to the next by the cheapest free ground. They try that from both ends, and take the cheaper course, or the one from your first place if the two cost the same. Either way, the line runs from your first place to your last. It still may not be the cheapest there is, since one stretch can get in the way of another. Naming more places may help, and naming every site gets any course that's allowed.

**Shut towns.** A mile holds one line, and a company may take every mile into a town. No new line can then reach it. If you name a town or a site that has no free mile, whoever owns the lines, you're told "Every mile into Burslem already has a line", of the first such place that you typed.

**Ties.** Of the routes with the lowest fare, cargo takes:
1. the one with the fewest transfers, then
2. the one with the fewest miles, then
3. the one that starts with the company that leads the round, then
4. where they first part, the one that takes the older mile. A line is built from its first place to its last, and any mile comes before a transfer.

**The computer** values each line that it considers by the most that it could charge there, so it goes for bottlenecks. It undercuts you where that pays when it has the last word, on several lines at once if need be, and no change to one of its tolls would then earn it more in that round. When it leads, it guards against a reply that changes one toll at a time. It doesn't try every set of tolls, so it can be outpriced.

## What's proved
These hold for every map, network and set of tolls, whenever the program gives an answer. That it never crashes or hangs is only tested.

The proofs cover the game's rules and its accounts, and not what's typed or printed. Unless a rule below says so, it's only tested that a command asks the game for the move or the advice that you meant.

**Freight**
- Cargo that moves takes an unbroken route over lines that exist, at their posted tolls, and changes carriers only at wharves. No other route is cheaper.
- Cargo stays home exactly when no route costs its worth or less. It has "no route" only if there's none. If it's "too dear", the fare that's recorded is the cheapest route's.
- Ties follow all four steps of the rule.
- Each round's accounts have one shipment for each trade that's open: the first ten in round 1, and one more in each later round. They follow the rules above, at the tolls posted when the round ends and under that round's leader. They never change afterward.

**Money**
- A company's income is exactly the tolls on its miles, times the tons that used them. The two incomes and the porters' fees add up to what the shippers paid.
- A company's cash is its capital and its tolls, less what it has paid for works, and is never negative.
- A line costs its builder the price of every mile, every level up or down, every crag that it hasn't tunneled yet, and every new meeting with the rival outside a town. A wharf costs its price, and setting a toll is free. The amounts, such as £400 for a bridge, are only tested.
- The two companies together have always paid at least the price of all the miles, locks, cuttings, bridges and added wharves that stand.

**Building and turns**
- A line runs from neighbor to neighbor and passes no site twice, and a mile holds one line.
- Wherever the two companies meet outside a town, there's a bridge. Every town has a wharf, and any other wharf is at a bridge.
- There are three moves: the turn's one line, on a free and unbroken course; a wharf, at a bridge that has none; and a toll, on the company's own line. The game accepts any of these that the company can pay for, and nothing else. A move changes no other line, toll or wharf.
- A refused move changes nothing, and no move changes the rival's cash, lines or tolls.
- The companies start with equal capital and no lines, and the duel lasts ten rounds. The canal leads the odd rounds and the road the even ones, and each has one turn in a round.
- `done` is the only command that ends a turn, and play then stops at the next turn that's a person's. The commands that show something, and `survey`, leave the game as it is.
- `undo` restores the game as it was when the current turn began.

**Courses**
- Naming the same places in reverse order never changes a line's price, or whether a course is found.
- The surveyor searches from both ends, and takes the cheaper course, or the only one found. At the same price, it takes the one from the first place named. If neither search finds one, its reason is the first place named that has no free mile, or if they all have one, why the search from the first place failed.
- When a `build` with places goes ahead, it builds the surveyor's course for that company, and charges that course's price. That it goes ahead whenever the rules allow is only tested.
- With no places, `build` builds that company's last priced course, at the toll given and for what the course costs now, exactly when the rules allow that move and the course is no dearer than it was quoted. Otherwise, or if the company has priced nothing, it's refused and changes nothing. It never takes more of the company's cash than the quote.
- Neither company starts with a priced line. A survey or a line's appraisal that isn't refused makes the surveyor's course the company's last priced line, and its price then the quote. It changes nothing else. No other command changes that line or its quote, and nor does anything that the rival does.

**Advice**
- Each row of `advise` has the two incomes that the freight rules give at its toll.
- The best toll earns exactly what's said. No toll from 0 to 999 earns more, and no lower one earns as much.
- The leader, and only the leader, also gets the toll that's best in the same way once the rival has replied. The reply is the change to one line's toll, or no change, that earns the rival most. Of equally good replies, it's the worst for the leader.
- An appraisal's value is exactly the income that the works would add from this round through round 10, if all posted tolls stay and nothing else is built. Each round has its own leader. That it counts the trades that open in later rounds is only tested.
- No toll gives a new line a higher value than the one that's named, and no lower toll gives as high a value.
- The works are said to pay for themselves exactly when their value covers their price, and then in the first round in which the running sum does.
- Any free and unbroken course, or bridge without a wharf, can be appraised, whatever the company's cash, and whether or not it has built in this turn.
- `advise` and `appraise wharf` change nothing. Appraising a line changes only the company's last priced line.

**The computer**
- When it has had the last word, no other toll from 0 to 999 on any one of its lines would have earned it more in that round.

## What's only tested
- The amounts of the prices, the transfer fee and the capital.
- The map and the trades that a seed gives, and reading commands.
- The surveyor's search from one end: that it finds a course, and that the course passes the places in order. Also that `survey` shows the course and the price that `build` then uses.
- That the course and the price that `survey` or `appraise` prints are the ones that are remembered, the toll of 10, and the messages of a `build` with no places. In drawn games, it's compared with typing every site of the course that was last printed, and what it costs with the price that was printed.
- Which tolls get a row in `advise`, the shipments under "Then loses", and "You now earn". They're compared with trying every toll, on drawn positions. That the two commands ask about the lines or the course that you named is tested on examples.
- That advice comes within five seconds. A script tries the slowest position that we found, in a crowded last round.
- All that's printed. Each shipment's fare, route, "won", "lost by" and "lost a tie" are compared with a model that tries every journey, on drawn networks. A script audits each company's printed accounts through a whole game.
- The rest of the computer's play. Its moves go through the same rules as a person's, so each is checked as it's made, and the program would stop with a panic if one were refused. Tests have it answer positions that are built at random, and check its tolls and wharves there.
