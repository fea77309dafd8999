# Reviews

## 2027-01-08, at 16c89b7
I found one small bug, which costs a reading and doesn't change the result. I found no lost data and no panic.

"The barge" is the first ten lines of examples/barge.txt, through SURVEYED. Her true GM is 2.5 m.

### What I tried, all on the built server
- About 200,000 drawn dialogues, with 1 to 12 weights a side and 1 to 3 pendulums: calm days, one gust, moorings at the outermost tilts, and moves and STRIKEs of my own, with slips right up to the limits of rules 8, 9 and 12. Those rules held, but for the bug below. No prompt named a move or a reading that was refused, and FINISH always issued what PREVIEW had shown.
- 90 trimmed and listed ships, in fresh and salt water, against sums of my own. The centers agreed to within 2 mm.
- PREVIEW around a STRIKE, corrections, a table with a gap and ABANDON. A run with no readings. 200 scattered readings of 8 pendulums, of which the slowest took 0.07 s.
- Odd numbers and names, CRLF, bytes that aren't UTF-8, and a last line that's cut short, which isn't carried out.
- A stranger, a wrong key, a second server on the same data, and a kill while eight people were making changes, which lost nothing confirmed. Data that's cut short is refused with exit code 4.

### Bug: a gust's reading isn't rejected at its repeat, when the others are out by just half the tolerance
After the barge, send:

    WEIGHT a 2.952 28 -5 4.5
    WEIGHT c 2.952 26 5 4.5
    PENDULUM aft 4
    BEGIN
    READ 1 299
    MOVE a -5 5
    READ 3 333
    MOVE a 5 -5
    READ 5 299
    MOVE c 5 -5
    READ 7 290
    READ 8 269

- **Right answer:** READ 8 gets reading 7 rejected. The true marks are 300, 332 and 268, so reading 7 is out by 11 times the tolerance, and each of the others by 1 mm, which is half of it. For a lone weight that's taken right across, rule 9 of NOTES.md says that "reading that tilt again gets it rejected, as soon as she has been read both ways", with other readings "out by up to half the tolerance".
- **What it did:** it rejected nothing, and said `the readings aren't on one line, and it's too soon to tell which is wrong`. With the others out by 0.9 mm, it rejects reading 7 at once.
- **Harm:** slight. If you obey the prompts, a true reading at step 10 gets reading 7 rejected, and the figures are right.

### Gaps that could hurt a user, for the owner to decide
README.md or NOTES.md allows each of these. They're worst first. Unless it says otherwise, each has the example's weights and pendulums and obeys the prompts, and the true VCG is 4.484 m.
1. **Moorings can make her look safer, with nothing rejected.** If they take a fifth off every swing, the VCG is 3.826 m. They needn't be in exact proportion: if they come taut after 20 mm of fore's swing, and take a fifth off the rest, it's 3.933 m. Should a prompt ask for slack moorings before the first reading? None mentions them until the readings bend.
2. **FINISH doesn't notice a change since my PREVIEW.** My preview said 1402.000 t. A second connection sent `DROP ITEM fuel`, as the first half of a correction, and my FINISH issued 1442.000 t, for good and with no warning. Should FINISH be refused when somebody else has changed the test since this connection's PREVIEW?
3. **A slip in the entries gets a result, unless it puts the center outside the hull.** A KM of 70 for 7 gives a VCG of 70.810 m on a barge that's 12 m wide, and the prompt says FINISH. A lone 5 m pendulum that's entered as 4 m gives 5.011 m. PREVIEW shows both, but nobody has to ask for it.
4. **A small error at the largest tilt goes unnoticed.** With 7.38 t to port and 2 t to starboard, a largest tilt that's 5 mm short gives a VCG of 4.388 m for 4.485 m. At 6 mm it's rejected.
5. **PREVIEW gives no "figures so far".** It's refused until FINISH would be accepted, so it can't show a slip during the moves. That's the open question in NOTES.md.
6. **A mistyped NEW leaves the last test open.** With a test open, `NEWBarge`, or a NEW after a file's byte order mark, is `ERR unknown`, so a script's later lines would go to the first ship.
7. **A gust can cost sound readings when the others are out by half the tolerance,** even a gust of 20 times the tolerance, where README.md warns only of one of about six. It was rare, and each cost only repeats.

## 2027-01-08, at 7952cb5
A second look at the same code, where the review above didn't go. I found one very small bug, which needs data from an early build. I found no panic, and no bug that changes a result. The gaps matter more, above all the first two.

"The example" is examples/barge.txt through BEGIN, and then obeying the prompts. With true marks, it gives 1402.000 t and a VCG of 4.484 m.

### What I tried, all on the built server
- 1,500 tests of drawn commands from two connections, about 310,000 in all, with up to ten runs and with figures at the ends of their ranges. After each, I checked the report: a refusal or a PREVIEW changed nothing, no rejection or abandoned run was lost or altered, and the steps had no gap. No prompt named a move, a reading, an ABANDON or a FINISH that was refused.
- About 53,000 dialogues with up to 32 weights, lopsided sets and up to 8 pendulums, many with an ABANDON part way: calm days, weights that are too light, a gust, one mistyped mark, and moorings that stay taut for up to three readings. Rules 8, 9 and 12 held.
- About 14,000 more with a gust or a mistyped mark, and weights of any size. No result rested on the bad reading. Eight came to a stand, with a prompt that offered STRIKE. And 900 with a wind that lasts (gap 4).
- Tests saved by four earlier builds, at every line of the example up to FINISH. Each had the same report, and went on to the same result. Builds from before ABANDON refuse today's data, and leave it whole.
- The data folder reached through a link, and moved, deleted or replaced while in use. In those three cases the server says `ERR down`, though after a move it first confirmed one more change. Writes that fail, and SIGTERM with 20 people making changes, lost nothing confirmed.
- Lines of 1,024 and 1,025 bytes, names in other scripts, a client that closes its sending side, the 101st NEW, and 1,500 REPORTs of the largest run sent at once, during which others played a whole test in 0.25 s.

### Bug: in a test from an early build, the prompt names a move that's refused
With a build of d54729d, send examples/barge.txt through `READ 5 700 459`, and then `HULL 60 8 1.025`, which that build accepts. Start today's build on the same data, and OPEN the test.

- **Right answer:** a prompt that can be obeyed, such as one to widen the HULL. NOTES.md says that the prompt never names a move that would be refused. Its one exception is the repeat of a rejected reading, which lasts "until I widen the HULL or abandon the run". Here no reading is rejected.
- **What it did:** it prompted `MOVE a 5.000 -5.000`, and refused that with `ERR implausible -5.000 m is over the side of a hull that's 8.000 m wide`. After ABANDON, it gave the same prompt and the same refusal.
- **Harm:** very slight. The refusal points at the breadth, and `HULL 60 12 1.025` lets the test go on. Builds since 8d8b2ac refuse the narrow HULL.

### More gaps that could hurt a user, for the owner to decide
README.md or NOTES.md allows each of these. They're worst first.
1. **The first run's prompts lead to drafts that are read without the test weights.** They ask for AFLOAT "once every ROW is in", and for the weights only later. HELP says "how she floats today". Only README.md, and a later run's prompt, say that the weights have to be aboard. Without them the barge floats at `AFLOAT 2.01 1.91 1.025 0.2`, and the example then gives 1372.480 t and a VCG of 4.578 m, with no warning. Should the first prompt say so too?
2. **A slip in a WEIGHT can't be corrected after BEGIN,** though "Checking your figures" in README.md says of slips in my entries that "you can still correct them". With `WEIGHT a 7.38 28 -5 45`, the example previews a VCG of 4.271 m, and WEIGHT and DROP WEIGHT are both `ERR late`. To correct the entry I have to ABANDON and incline her again, though a weight's height plays no part in any reading. Should its LCG and VCG be open to correction, or should README.md warn of this?
3. **The survey lets a test weight be taken off twice.** `REMOVE a 7.38 28 -5 4.5` is accepted beside the weight of the same name and figures, and gives 1394.620 t. The prompt asks for "each item", and only README.md says to leave the weights out.
4. **Some faults get the wrong advice, and can cost the run.**
   - With one weight typed as 7.83 t for 7.38 t, true readings are rejected as a taut mooring, 48 times before I stopped. Nothing points at the weight.
   - With aft's batten reversed, or its pendulum jammed, nothing is rejected. After the whole run, the prompt asks for more tilt, and doesn't name the pendulum.
   - A steady wind at the first three readings, which then drops, gets every calm reading rejected as wind. The second rejection offers STRIKE, and striking those three leads to the right result. Of the 900 lasting winds, 164 ended in such repeats, and two light ones gave a VCG that was out by 0.044 m.
5. **A late ABANDON ends whichever run is under way.** One connection abandoned run 1, and earned a result in run 2. A second, whose last prompt was from run 1, then sent ABANDON, and run 2 was ended for good. A READ has its step to guard against that, and a MOVE its place.
6. **An item in the wrong place can't keep its name.** README.md says to "REMOVE it there and ADD it where it goes", but `ADD pump …` after `REMOVE pump …` is `ERR exists`. The refusal offers another name or DROP ITEM, and the second would leave the pump counted twice.
7. **Gap 6 above has a likelier cause:** a no-break space or a Japanese full-width space after NEW or OPEN. That too is `ERR unknown`, and leaves the last test open.
