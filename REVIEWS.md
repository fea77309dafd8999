# Reviews

## 2027-01-08, at 16c89b7
I found one small bug, which costs a reading and doesn't change the result. I found no lost data and no panic.

"The barge" is the first ten lines of examples/barge.txt, through SURVEYED. Her true GM is 2.5 m.

### What I tried, all on the built server
- About 200,000 drawn dialogues, with 1 to 12 weights a side and 1 to 3 pendulums: calm days, one gust, moorings at the outermost tilts, and moves and STRIKEs of my own, with slips right up to the limits of rules 8, 9 and 12. Those rules held, but for the bug below. No prompt named a move or a reading that was refused, and FINISH always issued what PREVIEW had shown.
- 90 trimmed and listed ships, in fresh and salt water, against sums of my own. The centers agreed to within 2 mm.
- PREVIEW around a STRIKE, corrections, a table with a gap and ABANDON. A run with no readings. 200 scattered readings of 8 pendulums, of which the slowest took 0.07 s.
- Odd numbers and names, CRLF, bytes that aren't UTF-8, and a last line that's cut short, which isn't carried out.
- A stranger, a wrong key, a second server on the same data, and a kill while eight people were making changes, which lost nothing confirmed. Data that's cut short is refused with exit code 4.

### Bug: a gust's reading isn't rejected at its repeat, when the others are out by just half the tolerance
After the barge, send:

    WEIGHT a 2.952 28 -5 4.5
    WEIGHT c 2.952 26 5 4.5
    PENDULUM aft 4
    BEGIN
    READ 1 299
    MOVE a -5 5
    READ 3 333
    MOVE a 5 -5
    READ 5 299
    MOVE c 5 -5
    READ 7 290
    READ 8 269

- **Right answer:** READ 8 gets reading 7 rejected. The true marks are 300, 332 and 268, so reading 7 is out by 11 times the tolerance, and each of the others by 1 mm, which is half of it. For a lone weight that's taken right across, rule 9 of NOTES.md says that "reading that tilt again gets it rejected, as soon as she has been read both ways", with other readings "out by up to half the tolerance".
- **What it did:** it rejected nothing, and said `the readings aren't on one line, and it's too soon to tell which is wrong`. With the others out by 0.9 mm, it rejects reading 7 at once.
- **Harm:** slight. If you obey the prompts, a true reading at step 10 gets reading 7 rejected, and the figures are right.

### Gaps that could hurt a user, for the owner to decide
README.md or NOTES.md allows each of these. They're worst first. Unless it says otherwise, each has the example's weights and pendulums and obeys the prompts, and the true VCG is 4.484 m.
1. **Moorings can make her look safer, with nothing rejected.** If they take a fifth off every swing, the VCG is 3.826 m. They needn't be in exact proportion: if they come taut after 20 mm of fore's swing, and take a fifth off the rest, it's 3.933 m. Should a prompt ask for slack moorings before the first reading? None mentions them until the readings bend.
2. **FINISH doesn't notice a change since my PREVIEW.** My preview said 1402.000 t. A second connection sent `DROP ITEM fuel`, as the first half of a correction, and my FINISH issued 1442.000 t, for good and with no warning. Should FINISH be refused when somebody else has changed the test since this connection's PREVIEW?
3. **A slip in the entries gets a result, unless it puts the center outside the hull.** A KM of 70 for 7 gives a VCG of 70.810 m on a barge that's 12 m wide, and the prompt says FINISH. A lone 5 m pendulum that's entered as 4 m gives 5.011 m. PREVIEW shows both, but nobody has to ask for it.
4. **A small error at the largest tilt goes unnoticed.** With 7.38 t to port and 2 t to starboard, a largest tilt that's 5 mm short gives a VCG of 4.388 m for 4.485 m. At 6 mm it's rejected.
5. **PREVIEW gives no "figures so far".** It's refused until FINISH would be accepted, so it can't show a slip during the moves. That's the open question in NOTES.md.
6. **A mistyped NEW leaves the last test open.** With a test open, `NEWBarge`, or a NEW after a file's byte order mark, is `ERR unknown`, so a script's later lines would go to the first ship.
7. **A gust can cost sound readings when the others are out by half the tolerance,** even a gust of 20 times the tolerance, where README.md warns only of one of about six. It was rare, and each cost only repeats.
