# Reviews

## 2027-01-09, at 99c1465: no bug found
All of this was tried on the built program.
- 200 random two-player games were compared with a model written apart from the code. They had about 12,000 tries of `build` with no places, mixed with `undo`, wharves and the rival's surveys, 11,000 surveys, 7,000 forecasts, 1,300 `advise` tables and 1,200 appraisals. Every price, route, tie, verdict, cash balance and winner agreed. The model didn't check the toll after the rival's reply, or a price through a crag whose level it couldn't work out.
- 300 computer-only games and 60 against a busy player ended without a panic. Against that player, the longest wait for the computer was 5 s, on a loaded machine.
- In the late rounds of 200 games with long lines and many wharves, the slowest `advise` took 0.7 s.
- Malformed commands and options, huge numbers, tabs, CRLF, a last line with no newline, a 200 MB line, closed input, a full disk and the program piped into itself were all handled sensibly.

### For the owner to decide
These are as README.md or NOTES.md describes them, but could hurt a player. The likeliest is first.
1. **The leader's advice is often far above what the computer leaves.** With `--seed 2`, type `build C E`, `advise all`, `toll all 13` and `done`. The advice is "If Road then changes one toll, 13 is best, and earns £1,248", but the road builds, and the canal earns £0. On seeds 1 to 40, opening with the best-appraised line between two towns and taking that advice earned less than its figure 20 times, and nothing 10 times. In round 1 the road has no toll to change, so the sentence guards against nothing. Should it say that the rival may build?
2. **A company can shut a town off for good.** With `--seed 1 --play both`, type `done`, `build a2 B c2`, `done`, `build b1 B b3`, `done` and `survey A B`. For £1,000, in two turns that the canal can't come between, the road has taken every way into Burslem. The canal is told "No free course runs through those places without touching itself", which doesn't give the reason. Is the move wanted?
3. **`build` with no places can charge more than was quoted, without remark.** With `--seed 1 --play both`, type `survey G E H`, `done`, `build l4 l5 l6`, `done`, `done` and `build`. The quote was £2,400, and it charges £2,800, with a bridge. It prints the new price, and `undo` takes it back. This is the open question in NOTES.md.
4. **The surveyor can overcharge, or miss a course.** With `--seed 1`, `survey F C G` costs £5,100, and `survey F C g4 G` £4,500. Naming one more site saved up to £600 on 35 of 1,008 three-town canals on empty maps. `survey G A F D` finds nothing, and `survey G A F n9 D` finds a course.
5. **`quit` or a stray Ctrl-D ends the duel at once.** It doesn't ask, and there's no saved game to go back to.

## 2027-01-09, at e0e7fcc: one small bug, in the computer's tolls
This looked where the review above didn't: the computer's play, the toll after a reply, crags, the map and a real terminal.

### Bug
1. **With the last word, the computer sometimes undercharges on the line that it has just built.**
   - Input: with `--seed 1851 --play road`, type `build e5 f2 at 3`, `toll all 0`, `done`, `build e5 k3 m2 at 7` and `done`.
   - What it did: in round 2 it built C2 at a toll of 2, and earned £3,100.
   - Right answer: a toll of 3, which earns £3,298. No shipment changes its route, and nobody can reply. SPEC.md has it charge the most that it can. README.md says that it doesn't try every set of tolls, but this is one toll, and src/computer.tests states that "its last word can't be bettered by one toll".
   - To have the program say so, use `--seed 1851 --play both`. Type `build E H at 13`, `done`, the five commands above, `build e5 e6 f6 g6 h6 i6 j6 j5 k5 l5 l4 m4 m3 m2 at 2` and `advise C2`.
   - The largest loss was £557 of £4,515. With `--seed 166 --play road`, type `build m5 m2 at 13`, `done`, `build n7 m5 at 13`, `done`, `build f8 c6 at 13`, `toll all 16`, `done`, `build j6 m2 at 2`, `toll all 4` and `done`. In round 4 it builds C4 at 2, where 11 is best.
   - With no typing, `--seed 133 --play neither` builds C6 at 14 in round 6 and earns £2,602, where 24 earns £2,822.
   - It happened in 16 of about 8,300 last words. The accounts were right each time. That test's check also fails for its seed 9710, alone of the first 12,000, so it could turn the gate red by chance.

### Also tried, with nothing wrong
- 300 two-player games were compared with a separately written model: 3,000 best tolls after the rival's reply, 6,500 prices through crags, and every mile, lock, bridge, wharf and level on 6,000 maps.
- In 300 whole games against the computer, the longest wait was 4.5 s, and it built nothing in round 10. Each round's incomes matched the model, in those and many shorter games. Three games were dropped, since the model couldn't tell the computer's courses from the map.
- In 195 computer-only games the canal won 99. The side with the last move never lost a duel that a change of one toll would have won.
- On 56 crowded maps, with the tolls searched to make `advise` slow, it took 1.6 s at most.
- At a terminal: typing ahead, Ctrl-D in mid-line, Ctrl-C, stopping and resuming, and non-blocking input. Through pipes: a player and a reader that each paused for 21 minutes. README.md's first turn plays as it's described.

### For the owner to decide
These are as documented, and add to the five above.
1. **"Pay for itself" is usually wrong against the computer, and doesn't say what it assumes.** With `--seed 1`, `appraise B H` says that the £4,600 line "would add £19,320 by round 10, and pay for itself in round 3". After `build at 14` and ten `done`s, it has earned £1,008. On seeds 1 to 40, the best-appraised opening between two towns failed to repay its cost 33 times at the toll named. Taking `advise all` each turn cut that to 3, and earned a median of 59% of the figure. Should the sentence say "if nothing else changes", as `forecast` does?
2. **Appraising a line that you've just built prices a second one, and a short `build` then uses it.** With `--seed 1`, type `build G E H`, `appraise G E H`, `undo` and `build at 14`. That builds an 11-mile detour for £4,200, though the £2,400 course is free again. The price is printed, and `undo` takes it back.
3. **Nothing shows which miles belong to which of the computer's lines.** `lines` and the news give only the ends and the towns, and the map draws all of a company's lines alike. Where two of them cross, a player can't tell which toll a mile has.
