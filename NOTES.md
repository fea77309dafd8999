# Notes

## Open questions about the spec
None.

## Rules that must always hold
1. During and between runs, a weight moves only from where it stands, and no other weight moves with it.
2. The last run earns my result alone. The result rests only on that run's readings that weren't rejected, and on drafts entered for that run's weights. I get no new result until:
   - the ship has been tilted both ways, and every weight is back where it started;
   - each of the run's rejected readings has been repeated;
   - the largest tilt to each side has been checked by a smaller one: a counted reading to that side, whose moment is from a third to three quarters of the largest counted one's; and
   - the center of gravity is inside the hull, for both the ship as tested and the empty ship.
3. Every rejected reading of every run stays in my report with its reason. No reading is ever erased or altered, and nothing that I do later changes what an abandoned run shows.
4. The empty ship is the ship as tested, less the test weights and all that doesn't belong aboard, plus all that's missing. No new entry makes a REMOVE and a test weight the same in all four figures.
5. A PREVIEW changes nothing in my test, and has to be earned just as a result does. Once I've been shown one, my FINISH issues the figures that I last saw, or nothing. A NEW, an OPEN or a new connection starts with none shown.
6. Nothing that the server has confirmed is lost, and a result never changes once it's issued.
7. Nobody sees or changes my test without its key.
8. After a line that begins with NEW or OPEN, nothing reaches the test that I had open until I OPEN it again.
9. On a calm day, with weights that start on both sides and tilt her enough, obeying the prompts gets me my result.
10. If I obey the prompts, a mooring that shortens only the outermost tilt to a side costs me repeats, and never a sound reading or my result. That's for a shortfall of five times the tolerance or more, with two or more weights a side, whose moments differ by up to a fifth, and other readings that are good to within two fifths of the tolerance.
11. If I obey the prompts, a reading that a gust spoils never counts toward my result. It's rejected, even with one weight on a side. If I take a lone weight right across without its stop, the readings may not yet show which is wrong, so it still counts and I get no result. Reading that tilt again gets it rejected, as soon as she has been read both ways, if the other readings are good to within two fifths of the tolerance. That's all for one gust of five times the tolerance or more (six, if the other readings are out by up to half the tolerance), and weights whose moments differ by up to a fifth.

## Other rules
**Entries**
- BEGIN needs a table that covers her draft, a complete survey, a weight and a pendulum. The table is never extrapolated, and its displacement has to rise with draft. Only the first run's drafts may be entered before its weights.
- A HULL is refused if it's too narrow for where a weight stands or started.
- Items and weights have one-word names, in which case is ignored. A second item, weight or row with the same name or draft is refused. Numbers with too many decimals are refused, and not rounded.
- A REMOVE or a WEIGHT is refused for having the other's figures only if there's no other reason to refuse it, and the refusal names the first such entry.

**Readings and the result**
- The pendulums have to be read before a run's first move, and after its last.
- Every counted reading is judged again after each READ or STRIKE, so one that passed at first may be rejected later.
- When the readings bend, the server looks for a line that more than half of them share, at three or more moments, and rejects the others. Moments within a fifth of each other count as one.
- If the pendulums are off by different tilts, a pendulum is blamed, unless they're all beyond the tolerance to the same side. If she fell short at the far end of a tilt, a mooring is suspected, and otherwise wind.
- While all that's amiss is that the outermost tilt to a side fell short, by more than three times the tolerance, no other reading is rejected.
- Any later counted reading with every weight in the same place is a repeat, even if it was taken before the rejection.
- A check's pendulums needn't have swung ten times the tolerance. A missing check is the last reason for `ERR early`, and the refusal names each side that lacks one.
- A center outside the hull gets `ERR implausible`, which names each figure that's outside, and I can correct my entries and go on. The figures are judged to the millimetre, and one that's right on a limit is inside. A surveyed item may lie anywhere.
- Until FINISH, the report says `not issued`. PREVIEW is early before BEGIN, between runs and with no test open, and late after FINISH.
- FINISH is stale only if there's no other reason to refuse it. The figures that I was last shown still count after a PREVIEW that's refused, and after an ABANDON. A change that leaves them all as they were, or that's undone, needs no new PREVIEW.

**Between runs**
- ABANDON moves no weight and takes no step number, and steps count on through the whole test.
- While a weight is away after ABANDON, any move on the deck is accepted, and AFLOAT, WEIGHT, DROP WEIGHT and BEGIN are early. Every other entry may be changed at once, and a SURVEYED counts.
- After ABANDON, the prompts ask for the AFLOAT last, and the report shows the old drafts until then.
- A STRIKE of an abandoned run's reading is early between runs, and late once the next has begun.

**Prompts**
- A prompt never names a move, a reading, an ABANDON or a FINISH that would be refused. Once a quota leaves no way to a result, it says ABANDON, or NEW if that would be refused. If the figures lead to no ship, or to a center outside the hull, it says why. The one exception is a test that an earlier version saved with a HULL that's too narrow for its weights or its readings. The prompt may then name any move over the side, even after an ABANDON, until I widen the HULL.
- While a run is left, the prompt also offers ABANDON with a repeat, or a move for one, once five of this run's readings are rejected, and when it asks for more tilt and has no weight to name.
- When a repeat is rejected too, the prompt offers STRIKE for any earlier readings that were wrong. If the wind or a pendulum was blamed, it says to check both the wind and the moorings.
- When the pendulums show different tilts, the prompt offers more readings as well as a change of length, since slips in the marks can cause that too.
- If she has tilted too little to one side, the prompt takes her further while there are weights to do it. Once there are none, it leads to the other side before it asks for more tilt.
- Two or more like weights a side give the checks as they cross one by one. With any others, the prompts stop a weight on the centerline on its way out, where that's needed.
- For a check that the usual pattern didn't give, the prompt starts from the starting arrangement, once she has been tilted both ways, and aims at half the largest moment. If a millimetre's travel is too coarse for that, it aims at twice that moment. If no place on the deck will do, it says what's wanting and names no move.

**Lines and quotas**
- Before a NEW or an OPEN, a tab, a carriage return or a form feed counts as a space, and a byte that isn't UTF-8 as a character outside ASCII. With no test open, a line that isn't a command ends the connection.
- A test may have 2,000 rows, 2,000 items, 32 weights and 8 pendulums. A line may have 1,024 bytes, and a connection may be idle for two hours. An address may start 100 tests in a day, and a restart of the server begins that count again.
- Until I abandon a run, the refusals call a run's quotas the test's. The moves home count toward the next run's quota. If I spend all 2,000 moves between runs and a weight is still away, the test can't go on.
