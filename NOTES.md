# Notes

## Open questions about the spec
None.

## Rules that must always hold
1. During and between runs, a weight moves only from where it stands, and no other weight moves with it.
2. I get no result until the ship has been tilted both ways, and every weight is back where it started.
3. Every rejected reading of every run stays in my report with its reason. No reading is ever erased or altered.
4. A rejected reading never counts toward my result, and its run gives no result until it has been repeated.
5. The empty ship is the ship as tested, less the test weights and all that doesn't belong aboard, plus all that's missing.
6. Nothing that the server has confirmed is lost, and a result never changes once it's issued.
7. Nobody sees or changes my test without its key.
8. If I obey the prompts, a mooring that shortens only the outermost tilt to a side costs me repeats, and never a sound reading or my result. That's for a shortfall of five times the tolerance or more, with two or more weights a side, whose moments differ by up to a fifth, and other readings that are good to within two fifths of the tolerance.
9. If I obey the prompts, a reading that a gust spoils never counts toward my result. It's rejected, even with one weight on a side. If I take a lone weight right across without its stop, the readings may not yet show which is wrong, so it still counts and I get no result. Reading that tilt again gets it rejected, as soon as she has been read both ways, if the other readings are good to within two fifths of the tolerance. That's all for one gust of five times the tolerance or more (six, if the other readings are out by up to half the tolerance), and weights whose moments differ by up to a fifth.
10. No new result has a center of gravity outside the hull, for the ship as tested or the empty ship.
11. I get no new result until the largest tilt to each side has been checked by a smaller one: a counted reading to that side, whose moment is from a third to three quarters of the largest counted one's.
12. On a calm day, with weights that start on both sides and tilt her enough, obeying the prompts gets me my result.
13. My result rests only on the last run's readings, and on drafts entered for that run's weights. That run earns it alone, by all the rules above. In the first run, the drafts may be entered before the weights.
14. Nothing that I do later changes what an abandoned run shows.
15. A PREVIEW changes nothing in my test. It skips no rule, and is refused whenever FINISH would be, unless that's only because the figures have changed since I last saw them.
16. Once I've been shown a PREVIEW, my FINISH issues the figures that I last saw, or nothing. A NEW, an OPEN or a new connection starts with none shown.
17. No new entry makes a REMOVE and a test weight the same in all four figures.
18. After a line that begins with NEW or OPEN, nothing reaches the test that I had open until I OPEN it again.

## Other rules
- A suspect reading is more than the tolerance from the fitted line, on any pendulum's batten.
- She counts as tilted once every pendulum has swung ten times the tolerance, toward the side that the weight went to, in a reading that wasn't rejected.
- The starting arrangement has each weight in its own place, and the pendulums have to be read there.
- There are no accounts. Whoever has a test's key may do anything with that test.
- BEGIN needs a table that covers her draft, a complete survey, a weight and a pendulum. The table is never extrapolated, and its displacement has to rise with draft.
- BEGIN fixes the weights, the tolerance and the set of pendulums for that run. The hull, the table, the drafts, the survey and the pendulums' lengths can be corrected until FINISH.
- A weight has to stay within the hull's breadth, so a HULL is refused if it's too narrow for where a weight stands or started, or stood at any reading of the run under way. The pendulums have to be read before a run's first move, and after its last.
- A run is what follows a BEGIN. ABANDON ends it with no result, moves no weight and takes no step number. Steps count on through the whole test.
- While a weight is away after ABANDON, any move on the deck is accepted, and AFLOAT, WEIGHT, DROP WEIGHT and BEGIN are early. Every other entry may be changed at once, and a SURVEYED counts.
- After ABANDON, BEGIN needs a SURVEYED, and an AFLOAT that's later than any WEIGHT or DROP WEIGHT. The prompts ask for the AFLOAT last, and the report shows the old drafts until then.
- A move home isn't accepted beyond the next run's quota. If I spend all 2,000 between runs and a weight is still away, the test can't go on, and the prompt says NEW.
- A STRIKE of an abandoned run's reading is early between runs, and late once the next has begun.
- The report starts with the abandoned runs, each followed by its moves home. Their readings aren't fitted, so they have no tilt and no distance from a line.
- Unless it's the tenth run, the prompt offers ABANDON with a repeat, or a move for one, once five of this run's readings are rejected, and when it asks for more tilt and has no weight to name. It doesn't when it only lacks a check.
- Every counted reading is judged again after each READ or STRIKE, so one that passed at first may be rejected later. A rejection is never undone.
- Any later counted reading with every weight in the same place is a repeat, even if it was taken before the rejection.
- There's no result while the counted readings are off their line, or while one tilt can't explain every pendulum's swing at the largest moment, to within the tolerance. Slips in the marks can cause the second as well as a wrong length can, so the prompt offers more readings too.
- If she has tilted too little to one side, the prompt takes her further while there are weights to do it. Once there are none, it leads to the other side before it asks for more tilt.
- A missing check is the last reason for `ERR early`, and the refusal names each side that lacks one.
- For a check that the usual pattern didn't give, the prompt starts from the starting arrangement, once she has been tilted both ways, and aims at half the largest moment. If a millimetre's travel is too coarse for that, it aims at twice that moment. If no place on the deck will do, it says what's wanting and names no move.
- PREVIEW takes no step number, and has every correction that anybody has made. It's early before BEGIN, between runs and with no test open, and late after FINISH.
- The figures that I was last shown still count after a PREVIEW that's refused, and after an ABANDON. A change that leaves them all as they were, or that's undone, needs no new PREVIEW.
- The prompt is advice. Any move that's allowed is accepted. It never names a move, a reading, an ABANDON or a FINISH that would be refused: once a quota leaves no way to a result, it says ABANDON, or NEW if that would be refused, and if the figures lead to no ship, or to a center outside the hull, it says why. The one exception is a test that an earlier version saved with a HULL too narrow for a rejected reading, whose repeat is over the side until I widen the HULL or abandon the run.
- Items and weights have one-word names, in which case is ignored. A second item, weight or row with the same name or draft is refused. A REMOVE or a WEIGHT is refused for having the other's figures only if there's no other reason to refuse it, and the refusal names the first such entry. An ADD or a TANK may have a weight's figures. Numbers with too many decimals are refused, and not rounded.
- Before a NEW or an OPEN, a tab, a carriage return or a form feed counts as a space, and a byte that isn't UTF-8 as a character outside ASCII. With no test open, a line that isn't a command ends the connection.
- A test may have 2,000 rows, 2,000 items, 32 weights, 8 pendulums and ten runs. Each run may have 200 readings and 2,000 moves, among them the moves home before it. Until I abandon a run, the refusals call those the test's quotas. An address may start 100 tests in a day, and a restart of the server begins that count again. A line may have 1,024 bytes, and a connection may be idle for two hours.
