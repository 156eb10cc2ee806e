# Notes

## Open questions about the spec
None.

## Rules that must always hold
1. Cargo takes a cheapest route of all that are open, counting tolls and transfers.
2. Cargo stays home exactly when it has no route, or the cheapest costs more than it's worth.
3. Equally cheap routes are settled by the published tie rule.
4. A company's income is exactly the tolls that shippers paid on its lines.
5. A company's cash changes only by its income and by what it builds, and it's never in debt.
6. No line meets the rival's without a bridge, and no canal changes level without paying for locks.
7. Cargo changes carriers only at a wharf.
8. Naming the same places in reverse order never changes a line's price, or whether a course is found.
9. If working from the first place named finds a course, then a course is found, and it costs no more than that one.
10. `build` builds exactly the course that `survey` shows, at the price shown. With no places, it never costs more than the company was last quoted for that line, though it may cost less.
11. Advice comes true. If the move is made, and only what `advise` or `appraise` assumed follows, the accounts pay exactly its figures.
12. No toll does better than the one that's called best. Of equally good tolls, the lowest is named.
13. Asking for advice or an appraisal changes nothing in the game. Remembering the line and its price is all that `survey` and `appraise` change.
14. A `build` with no places builds the course that the company last priced, or nothing.
15. What the rival surveys or appraises never changes what a company builds.
16. When the computer has had the last word, no change to one of its tolls would have earned it more in that round.

## Other rules
- The "network duel" is between two transport networks, at one terminal.
- The fee for a transfer goes to the wharf's porters, and to neither company.
- A town needs no bridge, so the companies meet there for nothing.
- Every trade is known from the start. Ten are open in round 1, one more opens in each later round, and each is offered in full every round after that. Cargo that stays home doesn't pile up.
- A line has no limit on its traffic, and no upkeep. It can't be sold, and counts for nothing at the end. Equal cash is a draw.
- A mile between two sites holds one line, so a company can take a pass.
- A company's own lines join wherever they touch, with no fee.
- Whoever comes second to a site pays for the bridge. Each company pays for its own tunnel.
- A wharf serves both companies, whoever built it.
- A toll is a whole number from 0 to 999, and stays until it's changed.
- `survey` and `build` work out two courses, one from each end. Each takes the cheapest free ground from one named place to the next, and never passes a site twice.
- They take the cheaper of the two, counting all that the builder would pay, or the only one that's found. At the same price, they take the one from the first place named. Whether the company can pay is judged on the course that's taken.
- They search no harder than that. An early stretch can make a later one dearer, or shut it out, so the course may not be the cheapest there is. Naming every site gets any course that's allowed.
- If neither course is found, and every named place has a free mile, the message is about the one from the first place named. A place with no free mile is reported instead, even if a place is also named twice.
- Whichever course is taken, the line runs from the first place named to the last. It's printed, listed and aged for the tie rule in that direction.
- A `build` with no places never looks for another course. If either company has since taken one of its miles, it's refused, and the message names the first such mile.
- A `build` with no places reports the first of these: a bad toll, a second line in the turn, a taken mile, a price above the quote, and too little cash.
- A company that has priced nothing is told to name two places even if its toll is bad too, as in `build at 1000`. `build at`, with no toll, always gets that answer.
- "Lost by" and "lost a tie" compare the fare with the loser's cheapest route over its own lines alone. A smaller cut may win it part of a mixed route.
- `advise` has a row for each toll at which a pound more would make a shipment change its route or stay home, and one for 999. A shipment is listed under "Then loses" whenever its route changes, even if it still pays the company something, so it may be in several rows.
- The reply that `advise` assumes may be any toll from 0 to 999, on any one of the rival's lines. It's assumed whoever runs the rival, though the computer may really change several tolls, or build.
- If `advise` names both an unknown line and a rival's, the message is about the unknown one. `all` can't be mixed with names of lines.
- `appraise` counts the current round in full, and starts from all that's been built and posted so far in this turn.
- Works whose value is below their cost don't "pay for themselves", even if the running sum reaches the cost in some round and then falls back.
- `advise` and `appraise` each answer within five seconds, at any turn of an ordinary game.
- The map doesn't show a crag's level, though locks and cuttings there are charged. `survey` counts them.
- `undo` goes back to the start of the current turn, and no further.
- The end of the input is the same as `quit`. Games aren't saved.
