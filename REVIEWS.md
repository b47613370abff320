# Reviews

The owner has settled all nine cases below. These have been mended: `cpa` saying `not closing` on a collision course, a win or a draw while heading for close quarters, a student being told that they did enough, lines that end in a bare CR, and byte order marks in joined files. The rest stay as built, and are under [Limits](README.md#limits) in README.md.

## 2027-01-07, at f640dd8
**No bug found.** I read the code and its claims, and tried these on the built server:
- 6,000 random exercises under 40 sets of flags, many in round figures so that they tie. Every radar report, `cpa` answer, fault and result matched a separate model written for this review.
- 1,000 duels, 100 at a time, with `cpa` asked at random and strangers coming and going. Each pair got the same replay.
- 3,000 practices of 100 turns on one connection (4 MB), and 5,000 left to time out in turn 100. Each got its replay.
- Lines sent ahead, unfinished, not UTF-8, and of 256 and 257 bytes. A closed sending side, a reader who waited 70 s, a shutdown mid-line, and the 5- and 10-minute limits in real time.
- Flags out of range. Exercises files that were empty, reached by a link, cut short, repeated, in UTF-16, or had a byte order mark, CR LF or keywords as names.

### For the owner to decide
Each of these follows the ticket or NOTES.md, or is left open by them, but could hurt a student. Worst first. Flags are the defaults unless given.

1. **`cpa` can say `not closing` on a collision course, even with the default radar.** NOTES.md warns of this only for a coarse one. Practise `overtaking`, hold three times, and order `045 9`. She's dead ahead at 1.5 nm and closing at 1 knot, but the answers alternate between `CPA not closing` and `CPA 0.0 nm in …`. With `slow own 000 12 target 000 1.1 going 000 11`, turn 2 says `CPA not closing`, and turn 3 ends in close quarters. With `--range-step 10`, holding in `overtaking` gets that answer in turns 2 and 4, at 10 knots. Should two reports that read alike get a different answer?
2. **`cpa` can show a safe pass when holding on ends in close quarters.** I held through 3,000 drawn practices, and 140 had an answer of 1.0 nm or more, up to 2.0. With `--turns 30` and `b own 000 12 target 000 20 going 182 12`, turns 6, 7 and 8 say 0.0, 2.6 and 0.0 nm, though neither ship has altered. With `--bearing-step 10`, ordering `005 12` in `head-on` gets `CPA 3.5 nm in 13 min`, and then 0.0 nm. Is that a fair estimate?
3. **A student who does nothing can be told that they did enough.** Hold throughout `turns-to-port`. The replay says `SCORE Alpha 0 faults, did enough by herself to keep clear`, and then `RESULT Not passed: close quarters.` The score supposes that Bravo never turned, which is the point of that exercise. Should a practice's score say this?
4. **A very coarse radar faults the right turn.** With `--bearing-step 90`, the target in `crossing`, truly on 045, reads 090, and `order 030 12` is a fault under Rule 19(d)(ii). NOTES.md has this as settled. Should such a step be allowed?
5. **An exercises file can lose content with no warning.** One whose lines end in a bare CR, and whose first line is a comment, loads as `EXERCISES (none)`. One cut short in its last number loads with the wrong figure, such as `going 180 1` for `going 180 12`.
6. **An order up to a second late may be taken.** With `--order-time 2s`, a `hold` sent after 2.7 s was played.

## 2027-01-07, at e22a383
**No bug found.** I read the code and the earlier tickets, and tried on the built server what the review above didn't:
- The rest of the replay. In 6,000 random exercises under 40 sets of flags, every `ORDER`, `RULING`, `TRACK`, `CLOSEST` and `SCORE` line and the chart's lettered marks matched a new model. In 4,000 duels, the winner followed from the scores.
- A full server, where those who were waiting, playing or `READY` kept their places. 14,900 players waiting or practising at once. 20,000 duels ended by a reset, with no growth in memory or open files.
- Nine kinds of flood, none of which delayed a bystander by more than 2 ms, and a player who stopped reading.
- Whole scripts followed at once by a close, and closes and resets partway through short and long lines. Ctrl-C during 200 duels, and a server paused past the order time with the orders already sent.
- An order time of 20 minutes and a wait of 15, in real time, and lines left unfinished across a newcomer's 10 minutes.
- Codes in other alphabets, first lines that resemble HTTP or telnet, and odd numbers and durations. Exercises from a pipe, from odd paths, with comments that end mid-character, and from two files joined.

### For the owner to decide
The six cases above were still open. These follow README.md or NOTES.md too. Worst first, with the default flags.

1. **A ship that does nothing can win while she's still heading for close quarters.** Alpha orders speed 0 in turn 1, and Bravo holds throughout. Of 1,000 drawn duels, 199 ended `RESULT Bravo wins, with less ground lost.`, with neither ship having done enough to keep clear. In one, the fog lifted with Bravo 1.01 nm off and closing at 10 knots, to pass about 0.4 nm from Alpha. README.md gives that tie-break "after a safe passage", and a practice that ends so isn't passed. The scoring is settled as built, but should such a duel be lost by both, as close quarters are?
2. **A correction can become the next turn's order.** On course 090, Alpha sends `order 060 7`, and then `order 120 7` to correct it. If Bravo's order arrives between the two, the second isn't refused with `ERROR You have already given this turn's order.` It's taken for turn 2 and can't be taken back, so it's judged on a report that Alpha may not have read.
3. **Two good exercises files can be refused once they're joined.** If the second begins with a byte order mark and a comment, the server stops with `line 2: expected NAME own COURSE SPEED …`, for a line that looks like any other comment. A mark at the start of the file is accepted.
