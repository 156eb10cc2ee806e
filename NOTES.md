# Notes

## Open questions about the spec
- Does "a network duel" mean play over a computer network? It's taken to mean a duel between two transport networks, at one terminal.
- Who is paid for a transfer? Income has to equal the tolls, so the fee goes to the wharf's porters, and to neither company.
- Does a crossing in a town need a bridge? A town is taken to have its own, so the companies meet there for nothing.

## Rules that must always hold
1. Cargo takes a cheapest route of all that are open, counting tolls and transfers.
2. Cargo stays home exactly when it has no route, or the cheapest costs more than it's worth.
3. Equally cheap routes are settled by the published tie rule.
4. A company's income is exactly the tolls that shippers paid on its lines.
5. A company's cash changes only by its income and by what it builds, and it's never in debt.
6. No line meets the rival's without a bridge, and no canal changes level without paying for locks.
7. Cargo changes carriers only at a wharf.
