# Notes

## Open questions about the spec
- **Should a HULL be refused if it's too narrow for where a weight stood at a reading?** Today it's accepted. If that reading is rejected, the prompt then names a move for its repeat that's over the side, and there's no result until the HULL is widened again.

## Rules that must always hold
1. A weight moves only from where it stands, and no other weight moves with it.
2. I get no result until the ship has been tilted both ways, and every weight is back where it started.
3. Every rejected reading stays in my report with its reason. No reading is ever erased or altered.
4. A rejected reading never counts toward my result, and I get no result until it has been repeated.
5. The empty ship is the ship as tested, less the test weights and all that doesn't belong aboard, plus all that's missing.
6. Nothing that the server has confirmed is lost, and a result never changes once it's issued.
7. Nobody sees or changes my test without its key.
8. If I obey the prompts, a mooring that shortens only the outermost tilt to a side costs me repeats, and never a sound reading or my result. That's for a shortfall of five times the tolerance or more, with two or more weights a side, whose moments differ by up to a fifth, and other readings that are good to within two fifths of the tolerance.
9. If I obey the prompts, a reading that a gust spoils never counts toward my result. It's rejected, even with one weight on a side. If I take a lone weight right across without its stop, the readings may not yet show which is wrong, so it still counts and I get no result. Reading that tilt again gets it rejected, as soon as she has been read both ways. That's for one gust of five times the tolerance or more (six, if the other readings are out by up to half the tolerance), and weights whose moments differ by up to a fifth.
10. No new result has a center of gravity outside the hull, for the ship as tested or the empty ship.
11. I get no new result until the largest tilt to each side has been checked by a smaller one: a counted reading to that side, whose moment is from a third to three quarters of the largest counted one's.
12. On a calm day, with weights that start on both sides and tilt her enough, obeying the prompts gets me my result.

## Other rules
- A suspect reading is more than the tolerance from the fitted line, on any pendulum's batten.
- She counts as tilted once every pendulum has swung ten times the tolerance, toward the side that the weight went to, in a reading that wasn't rejected.
- The starting arrangement has each weight in its own place, and the pendulums have to be read there.
- There are no accounts. Whoever has a test's key may do anything with that test.
- BEGIN needs a table that covers her draft, a complete survey, a weight and a pendulum. The table is never extrapolated, and its displacement has to rise with draft.
- BEGIN fixes the weights, the tolerance and the set of pendulums. The hull, the table, the drafts, the survey and the pendulums' lengths can be corrected until FINISH.
- A weight has to stay within the hull's breadth, so a HULL is refused if it's too narrow for where a weight stands or started. The pendulums have to be read before the first move, and after the last.
- Every counted reading is judged again after each READ or STRIKE, so one that passed at first may be rejected later. A rejection is never undone.
- Any later counted reading with every weight in the same place is a repeat, even if it was taken before the rejection.
- There's no result while the counted readings are off their line, or while one tilt can't explain every pendulum's swing at the largest moment, to within the tolerance. Slips in the marks can cause the second as well as a wrong length can, so the prompt offers more readings too.
- If she has tilted too little to one side, the prompt takes her further while there are weights to do it. Once there are none, it leads to the other side before it asks for more tilt.
- A missing check is the last reason for `ERR early`, and the refusal names each side that lacks one.
- For a check that the usual pattern didn't give, the prompt starts from the starting arrangement, once she has been tilted both ways, and aims at half the largest moment. If a millimetre's travel is too coarse for that, it aims at twice that moment. If no place on the deck will do, it says what's wanting and names no move.
- The prompt is advice. Any move that's allowed is accepted. Apart from the open question above, it never names a move, a reading or a FINISH that would be refused: once a quota leaves no way to a result, it says to start again, and if the figures lead to no ship, or to a center outside the hull, it says why.
- Items and weights have one-word names, in which case is ignored. A second item, weight or row with the same name or draft is refused. Numbers with too many decimals are refused, and not rounded.
- A NEW or an OPEN leaves the open test, even if it's refused. With no test open, a line that isn't a command ends the connection.
- A test may have 2,000 rows, 2,000 items, 32 weights, 8 pendulums, 2,000 moves and 200 readings. An address may start 100 tests in a day, and a restart of the server begins that count again. A line may have 1,024 bytes, and a connection may be idle for two hours.
