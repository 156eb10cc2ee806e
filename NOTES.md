# Notes

## Open questions about the spec
None.

## Rules that must always hold
1. Cargo takes a cheapest open route, counting tolls and transfers, and the published rule settles ties. It stays home exactly when it has no route, or the cheapest costs more than it's worth.
2. Cargo changes carriers only at a wharf.
3. A company's income is exactly the tolls that shippers paid on its lines. Its cash changes only by that income and by what it builds, and it's never in debt.
4. No line meets the rival's outside a town without a bridge, and no canal changes level without paying for locks.
5. If the surveyor can find a course from either end of the places named, it takes one, and at the lower price. So naming them in reverse order never changes the price, or whether a course is found.
6. `build` with places builds exactly the course that `survey` shows, at the price shown. With no places, it builds the course that the company itself last priced, for no more than it was quoted, or else nothing. What the rival prices never changes that.
7. Advice comes true. If the move is made, and only what `advise` or `appraise` assumed follows, the accounts pay exactly its figures. No toll does better than the one that's called best, and of equally good tolls the lowest is named.
8. `survey`, `advise` and `appraise` change nothing, except that a line that's priced is remembered with its price.
9. When the computer has had the last word, no change to one of its tolls would have earned it more in that round.

## Other rules
**Cargo and lines**
- A trade that's open is offered in full in every round. Cargo that stays home doesn't pile up.
- A line has no limit on its traffic, and no upkeep. It can't be sold, and counts for nothing at the end.
- A company's own lines join wherever they touch, with no fee.
- Whoever comes second to a site pays for the bridge. Each company pays for its own tunnel.
- A wharf serves both companies, whoever built it.
- The surveyor compares its two courses by all that the builder would pay. Whether the company can pay is judged on the course that's taken.

**What's shown**
- "Lost by" and "lost a tie" compare the fare with the loser's cheapest route over its own lines alone. A smaller cut may win it part of a mixed route.
- `advise` lists a shipment under "Then loses" whenever its route changes, even if it still pays the company something, so it may be in several rows.
- The map doesn't show a crag's level, though locks and cuttings there are charged. `survey` counts them.

**Which refusal is given**
- A place with no free mile is reported even if a place is also named twice.
- A `build` with no places reports the first of these: nothing priced yet, a bad toll, a second line in the turn, the first mile that either company has since taken, a price above the quote, and too little cash.
- A company that has priced nothing is told to name two places. `build at`, with no toll, always gets that answer.
- If `advise` names both an unknown line and a rival's, the message is about the unknown one. `all` can't be mixed with names of lines.
