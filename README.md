# Canal Over Turnpike

A duel at the terminal between a canal company and a road company. Both build across the same countryside and set tolls, and the freight takes whichever mix of water and road is cheapest. The company with more cash after ten rounds wins.

    stet build
    tmp/main                  # run the canal, against the computer
    tmp/main --play road      # or the road
    tmp/main --play both      # two people at one keyboard
    tmp/main --play neither   # watch the computer play itself

## A first turn
Run `tmp/main --seed 1`, which always gives the same map and cargo, and type:

    survey Goole Elland Hythe
    build Goole Elland Hythe at 14
    forecast
    done

The road company replies, the cargo moves, and the accounts have rows such as these:

    Cargo     From     To        Worth  Fare  Canal      Road      Route
    6t wool   Elland   Goole        70    70  won 420    lost      C1
    5t grain  Goole    Hythe       111    91  lost by 7  won 455   R1
    4t coal   Ashby    Cromford     75     -  -          -         home: no route

Worth, Fare and "lost by" are pounds a ton, and "won" is the tolls on the whole shipment. Now `toll C1 12` would win the grain back. Type `help` for all the commands.

## The rules
- The companies take turns to lead. In its turn a company may build one line, add wharves, and set a toll on each of its lines, in pounds a ton for each mile. After both turns, cargo moves.
- A canal is cheap on level ground, and needs a costly lock for each level up or down. Meeting or crossing the rival's line outside a town takes a bridge, and a crag takes a tunnel. Type `rules` for the prices.
- Cargo can change carriers at a wharf, for £5 a ton. Each town has one, and more can be built at bridges.
- Cargo takes the route with the lowest fare, counting tolls and transfers. It stays home if that's more than its worth.

**Ties.** Of the routes with the lowest fare, cargo takes:
1. the one with the fewest transfers, then
2. the one with the fewest miles, then
3. the one that starts with the company that leads the round, then
4. where they first part, the one that takes the older mile. A line is built from its first place to its last, and any mile comes before a transfer.

**The computer** values each line that it considers by the most that it could charge there, so it goes for bottlenecks. It undercuts you when it has the last word, and guards against your reply when it leads.

## What's proved
These hold for every network and every set of tolls, whenever the code returns an answer. That it always does is only tested.
- Cargo that moves takes an unbroken route over lines that exist, at their posted tolls, and changes carriers only at wharves. No other route is cheaper.
- Cargo stays home exactly when no route costs its worth or less.
- Ties follow steps 1 to 3. For step 4, cargo takes the choice that's earlier in the program's list of miles and transfers. That the list is in order of age is only tested.
- A company's income is exactly the tolls on its miles, times the tons that used them. The two incomes and the porters' fees add up to what the shippers paid.
- A company's cash is its capital and its tolls, less what it has paid for works, and is never negative. A refused move changes nothing, and no move changes the rival's cash, lines or tolls.
- Wherever the two companies meet outside a town, there's a bridge.

## What's only tested
The prices of miles, locks, tunnels and bridges; which moves are allowed; who leads and what cargo is offered in each round; the surveyor; the computer; the commands; and all that's printed. Routes and ties are also compared with a model that tries every journey, and a script audits the printed accounts of a whole game.
