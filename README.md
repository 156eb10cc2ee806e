# Canal Over Turnpike

This is a duel at one terminal between a canal company and a road company. Both build lines across the same countryside and set tolls on them, and the freight takes whichever mix of water and road is cheapest. The company with more cash after ten rounds wins.

## Running it

    stet build
    tmp/main                  # run the canal, against the computer
    tmp/main --play road      # or the road
    tmp/main --play both      # two people at one keyboard
    tmp/main --play neither   # watch the computer play itself

You play by typing one command on each line. `help` lists the commands, and `rules` gives the rules and the prices. `quit`, or the end of the input, leaves the game. Games aren't saved.

## A first turn
The same seed always gives the same map and cargo. Run `tmp/main --seed 1`, and type:

    survey Goole Elland Hythe
    build Goole Elland Hythe at 14
    forecast
    done

`survey` prices a canal through those three towns, and `build` builds it with a toll of 14. `forecast` shows where the cargo would go if nothing else changed. `done` ends your turn. Until then, `undo` takes you back to the start of the turn.

The road company replies, and the cargo moves. The accounts have these rows, among others:

    Cargo     From     To        Worth  Fare  Canal      Road      Route
    6t wool   Elland   Goole        70    70  won 420    lost      C1
    5t grain  Goole    Hythe       111    91  lost by 7  won 455   R1
    4t coal   Ashby    Cromford     75     -  -          -         home: no route

C1 is your canal, and R1 is the new road. Worth, Fare and "lost by" are in pounds a ton, and "won" is the tolls on the whole shipment. In your next turn, `toll C1 12` wins the grain back.

## The rules
**Turns.** Each company starts with £6,000. The canal leads the odd rounds and the road the even ones, and the other company then has the last word. In its turn a company may build one line, add wharves, and set a toll on each of its lines. After both turns, cargo moves. Equal cash at the end is a draw.

**Building.** A canal is cheap on level ground, but needs a costly lock for each level up or down. Meeting or crossing the rival's line outside a town takes a bridge, and a crag takes a tunnel. A mile between two sites holds only one line. A company may therefore take a pass, or take every mile into a town and so shut it to all new lines.

**Tolls.** A toll is in pounds a ton for each mile. It's a whole number from 0 to 999, and stays until it's changed.

**Cargo.** Ten trades are open in round 1, and one more opens in each later round. `cargo` lists them all from the start. Cargo takes the route with the lowest fare, counting tolls and transfers, and stays home if that's more than its worth.

**Wharves.** Cargo can change carriers at a wharf. That costs £5 a ton, which goes to the porters and to neither company. Each town has a wharf, and more can be built at bridges.

**Ties.** Of the routes with the lowest fare, cargo takes:
1. the one with the fewest transfers, then
2. the one with the fewest miles, then
3. the one that starts with the company that leads the round, then
4. where they first part, the one that takes the older mile. A line is built from its first place to its last, and any mile comes before a transfer.

**The computer** values each line that it considers by the most that it could charge there, so it goes for bottlenecks. With the last word it undercuts you where that pays, on several lines at once if need be. When it leads, it guards against a reply that changes one toll at a time. It doesn't try every set of tolls, so it can be outpriced.

## Choosing a course
A place is a town's name or letter, or a site on the map such as c4. You name the places, and the surveyor goes from each to the next by the cheapest free ground, without passing any site twice. It tries that from both ends and takes the cheaper course, or the one from your first place if the two cost the same. Either way, the line runs from your first place to your last.

That still may not be the cheapest course there is, since one stretch can get in the way of another. Naming more places may help, and naming every site gets any course that's allowed. If a place has no free mile left, you're told so, and the message names the first such place that you typed.

### Building the line that you last priced
`build` with no places builds the course that `survey` or `appraise` last printed for your company, site for site. So the first turn above could begin:

    survey Goole Elland Hythe
    build at 14

If you leave out `at 14`, the toll is 10, whatever toll an appraisal named. Each company keeps its last priced line until it prices another, so you can save up first. Neither `undo` nor building the line clears it.

You never pay more than you were last quoted. If the course has become dearer, as when your rival has since crossed it, `build` gives both prices and builds nothing until you price the line again. If it has become cheaper, you pay the lower price. If one of its miles has been taken, `build` says so and builds nothing.

## Asking for advice
`advise` and `appraise` do the sums for you, each within five seconds in an ordinary game. Both start from all that you've built and posted so far in this turn, and neither changes the game. Of equally good tolls, both name the lowest.

### Which toll is best?
`advise` tries each toll from 0 to 999 on the lines that you name, or on `all` of yours, with the same toll on each. It uses this round's cargo and leader. Run `tmp/main --seed 1 --play both`, and type:

    build G E H at 14
    done
    build B G H at 13
    done
    advise R1

The road now leads round 2, and is told:

    Up to   Canal    Road  Then loses
        5    £336  £1,015  E-G
       14    £588  £2,254  G-H B-H
      999  £1,078      £0  -
    A toll of 14 is best, and earns £2,254. You now earn £2,093.
    If Canal then changes one toll, 16 is best, and earns £1,232.
    Canal may instead build, or change several tolls, and leave you less.

There's a row for each toll at which a pound more would make some shipments change their route or stay home, and one for 999. A row gives both companies' whole incomes at that toll, and names those shipments by their towns' initials. The best toll is the one that earns you most over all your lines.

Only the leader gets the last two lines. They assume that your rival makes the one change to one line's toll that earns it most, or makes no change. Of equally good replies, it makes the worst for you. That isn't the worst that can happen, since a person or the computer may both build and change several tolls.

### Is a line worth building?
`appraise` prints what `survey` would, and values the line as if it were built now. It answers even if you can't pay, or have already built in this turn. Run `tmp/main --seed 1`, and type:

    appraise Goole Elland Hythe

It prints:

    j5 k5 l5 m5 m6 n6 n7 n8
    It would cost £2,400 for 7 miles, 2 locks.
    At a toll of 14 it would add £10,780 by round 10, and pay for itself in round 3.
    That holds only if no toll changes and nothing else is built.

The value is your income with the works, less your income without them, over the whole of this round and each later one. Each round has its own leader and open trades, and a new line keeps the one toll that gives the highest value. The works pay for themselves in the first round in which the running sum reaches their cost, unless the whole value is below that cost. A rival that undercuts you or builds can leave you far less.

`appraise wharf`, followed by the site of a bridge, values a wharf in the same way. A wharf can lose you money, by diverting your cargo.

## What's proved
`stet prove` shows that the rules below hold for every map, network and set of tolls, whenever the program gives an answer. They're about the game and its accounts, and not about what's typed or printed.

**Freight**
- Cargo that moves takes an unbroken route over lines that exist, pays their posted tolls, and changes carriers only at wharves.
- No other route is cheaper, and ties follow all four steps of the rule.
- Cargo stays home exactly when no route costs its worth or less. The accounts record the cheapest fare, or that there's no route.
- Each round's accounts have one shipment for each open trade, sent by these rules at the tolls posted when the round ends. They never change afterward.

**Money**
- A company's income is exactly the tolls on its miles, times the tons that used them. The two incomes and the porters' fees add up to what the shippers paid.
- A company's cash is its capital and its tolls, less what it has paid for works. It's never negative.
- A company pays for every mile, level, new tunnel and new bridge on its line, and for each wharf that it adds. Setting a toll is free.
- The companies have together paid at least the price of all the miles, locks, cuttings, bridges and added wharves that stand.

**Building**
- A line runs from neighbor to neighbor and passes no site twice, and a mile holds one line.
- Wherever the two companies meet outside a town, there's a bridge. Every town has a wharf, and any other wharf is at a bridge.
- A company may build one line a turn on a free course, add a wharf at a bridge that has none, and set a toll on its own line. The game accepts any of these moves that it can pay for, and no other.
- A move changes no other line, toll or wharf, and never changes the rival's cash. A refused move changes nothing.

**Turns**
- The companies start with equal capital, no lines and no quotes. Each has one turn in each of ten rounds, and the canal leads the odd ones.
- Only `done` ends a turn, and play then stops at the next turn that's a person's.
- `undo` restores the game as it was when the turn began.
- Showing a page, surveying, advising and appraising all leave the game as it is.

**Courses and quotes**
- The surveyor takes the cheaper of its two courses, or the only one that it finds. At the same price, it takes the one from the first place named.
- Naming the places in reverse order never changes the price, or whether a course is found.
- If it finds no course, its reason is the first place named that has no free mile. If there's no such place, it says why the search from the first place failed.
- When a `build` with places goes ahead, it builds the surveyor's course and charges that course's price.
- A survey or a line's appraisal that isn't refused quotes the company the surveyor's course and its price. Nothing else changes that quote.
- A `build` with no places builds the quoted course exactly when the rules allow it and it's no dearer, and otherwise changes nothing. It charges what the course costs now, and never more than the quote.

**Advice**
- Each row of `advise` has the two incomes that the freight rules give at its toll.
- The best toll earns exactly what's said. No toll earns more, and no lower one earns as much.
- The leader, and only the leader, also gets the toll that's best in that way after the reply described above.
- Any free course, or bridge without a wharf, can be appraised.
- An appraisal's value, and the round in which the works pay for themselves, are exactly as described above, if no toll changes and nothing else is built. Which trades are open in the later rounds is only tested.
- No toll gives a new line a higher value than the one that's named, and no lower toll gives as high a value.

**The computer**
- When it has had the last word, no other toll on any one of its lines would have earned it more in that round.

## What's only tested
`stet test --scripts` checks the rest, on examples and on positions that are drawn at random.

**The program as a whole**
- It doesn't crash or hang.
- It reads each command, and asks the game for the move or the advice that you meant.
- The prices, the transfer fee and the capital are the published amounts, and a seed gives a proper map and trades.
- It prints the right things. Each shipment's fare, route and verdict are compared with a model that tries every journey, and a script audits the printed accounts of a whole game.

**Courses and quotes**
- The search from one end finds a course, and that course passes the places in order.
- A `build` with places goes ahead whenever the rules allow it.
- The course and the price that are printed are the ones that `build` then uses, with places or without.

**Advice**
- `advise` has the right rows, the right shipments under "Then loses", and the right figure for "You now earn". These are compared with trying every toll.
- An appraisal counts the trades that open in later rounds.
- Advice comes within five seconds. A script tries the slowest position that we found.

**The computer**
- It chooses sensible lines, wharves and tolls.
- Its moves are allowed. They go through the same rules as a person's, so each is checked as it's made, and the program would stop with a panic if one were refused.
