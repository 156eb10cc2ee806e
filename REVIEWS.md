# Reviews

## 2027-01-09, at 99c1465: no bug found
All of this was tried on the built program.
- 200 random two-player games were compared with a model written apart from the code. They had about 12,000 tries of `build` with no places, mixed with `undo`, wharves and the rival's surveys, 11,000 surveys, 7,000 forecasts, 1,300 `advise` tables and 1,200 appraisals. Every price, route, tie, verdict, cash balance and winner agreed. The model didn't check the toll after the rival's reply, or a price through a crag whose level it couldn't work out.
- 300 computer-only games and 60 against a busy player ended without a panic. Against that player, the longest wait for the computer was 5 s, on a loaded machine.
- In the late rounds of 200 games with long lines and many wharves, the slowest `advise` took 0.7 s.
- Malformed commands and options, huge numbers, tabs, CRLF, a last line with no newline, a 200 MB line, closed input, a full disk and the program piped into itself were all handled sensibly.

### For the owner to decide
These are as README.md or NOTES.md describes them, but could hurt a player. The likeliest is first.
1. **The leader's advice is often far above what the computer leaves.** With `--seed 2`, type `build C E`, `advise all`, `toll all 13` and `done`. The advice is "If Road then changes one toll, 13 is best, and earns £1,248", but the road builds, and the canal earns £0. On seeds 1 to 40, opening with the best-appraised line between two towns and taking that advice earned less than its figure 20 times, and nothing 10 times. In round 1 the road has no toll to change, so the sentence guards against nothing. Should it say that the rival may build?
2. **A company can shut a town off for good.** With `--seed 1 --play both`, type `done`, `build a2 B c2`, `done`, `build b1 B b3`, `done` and `survey A B`. For £1,000, in two turns that the canal can't come between, the road has taken every way into Burslem. The canal is told "No free course runs through those places without touching itself", which doesn't give the reason. Is the move wanted?
3. **`build` with no places can charge more than was quoted, without remark.** With `--seed 1 --play both`, type `survey G E H`, `done`, `build l4 l5 l6`, `done`, `done` and `build`. The quote was £2,400, and it charges £2,800, with a bridge. It prints the new price, and `undo` takes it back. This is the open question in NOTES.md.
4. **The surveyor can overcharge, or miss a course.** With `--seed 1`, `survey F C G` costs £5,100, and `survey F C g4 G` £4,500. Naming one more site saved up to £600 on 35 of 1,008 three-town canals on empty maps. `survey G A F D` finds nothing, and `survey G A F n9 D` finds a course.
5. **`quit` or a stray Ctrl-D ends the duel at once.** It doesn't ask, and there's no saved game to go back to.
