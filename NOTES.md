# Notes

## Open questions about the spec
- Does "a network duel" mean play over a computer network? It's taken to mean a duel between two transport networks, at one terminal.
- Who is paid for a transfer? Income has to equal the tolls, so the fee goes to the wharf's porters, and to neither company.
- Does a crossing in a town need a bridge? A town is taken to have its own, so the companies meet there for nothing.
- Should `build` find the cheapest line through all its places? It settles one stretch at a time, so on seed 5 the canal pays £4,800 for `H G B` and £3,300 for `B G H`. It could try both ends, or search harder, at the cost of a course that's harder to foresee.

## Rules that must always hold
1. Cargo takes a cheapest route of all that are open, counting tolls and transfers.
2. Cargo stays home exactly when it has no route, or the cheapest costs more than it's worth.
3. Equally cheap routes are settled by the published tie rule.
4. A company's income is exactly the tolls that shippers paid on its lines.
5. A company's cash changes only by its income and by what it builds, and it's never in debt.
6. No line meets the rival's without a bridge, and no canal changes level without paying for locks.
7. Cargo changes carriers only at a wharf.

## Other rules
- Every trade is known from the start. Ten are open in round 1, one more opens in each later round, and each is offered in full every round after that. Cargo that stays home doesn't pile up.
- A line has no limit on its traffic, and no upkeep. It can't be sold, and counts for nothing at the end. Equal cash is a draw.
- A mile between two sites holds one line, so a company can take a pass, or every way into a town.
- A company's own lines join wherever they touch, with no fee.
- Whoever comes second to a site pays for the bridge. Each company pays for its own tunnel.
- A wharf serves both companies, whoever built it.
- A toll is a whole number from 0 to 999, and stays until it's changed.
- `build` takes the cheapest free ground from each named place to the next, and never passes a site twice. An early stretch can make a later one dearer, or shut it out. Naming every site gets any course that's allowed.
- "Lost by" and "lost a tie" compare the fare with the loser's cheapest route over its own lines alone. A smaller cut may win it part of a mixed route.
- The map doesn't show a crag's level, though locks and cuttings there are charged. `survey` counts them.
- `undo` goes back to the start of the current turn, and no further.
- The end of the input is the same as `quit`. Games aren't saved.
