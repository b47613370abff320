# Reviews

## 2027-01-07, at f640dd8
**No bug found.** I read the code and its claims, and tried these on the built server:
- 6,000 random exercises under 40 sets of flags, many in round figures so that they tie. Every radar report, `cpa` answer, fault and result matched a separate model written for this review.
- 1,000 duels, 100 at a time, with `cpa` asked at random and strangers coming and going. Each pair got the same replay.
- 3,000 practices of 100 turns on one connection (4 MB), and 5,000 left to time out in turn 100. Each got its replay.
- Lines sent ahead, unfinished, not UTF-8, and of 256 and 257 bytes. A closed sending side, a reader who waited 70 s, a shutdown mid-line, and the 5- and 10-minute limits in real time.
- Flags out of range. Exercises files that were empty, reached by a link, cut short, repeated, in UTF-16, or had a byte order mark, CR LF or keywords as names.

### For the owner to decide
Each of these follows the ticket or NOTES.md, or is left open by them, but could hurt a student. Worst first. Flags are the defaults unless given.

1. **`cpa` can say `not closing` on a collision course, even with the default radar.** NOTES.md warns of this only for a coarse one. Practise `overtaking`, hold three times, and order `045 9`. She's dead ahead at 1.5 nm and closing at 1 knot, but the answers alternate between `CPA not closing` and `CPA 0.0 nm in …`. With `slow own 000 12 target 000 1.1 going 000 11`, turn 2 says `CPA not closing`, and turn 3 ends in close quarters. With `--range-step 10`, holding in `overtaking` gets that answer in turns 2 and 4, at 10 knots. Should two reports that read alike get a different answer?
2. **`cpa` can show a safe pass when holding on ends in close quarters.** I held through 3,000 drawn practices, and 140 had an answer of 1.0 nm or more, up to 2.0. With `--turns 30` and `b own 000 12 target 000 20 going 182 12`, turns 6, 7 and 8 say 0.0, 2.6 and 0.0 nm, though neither ship has altered. With `--bearing-step 10`, ordering `005 12` in `head-on` gets `CPA 3.5 nm in 13 min`, and then 0.0 nm. Is that a fair estimate?
3. **A student who does nothing can be told that they did enough.** Hold throughout `turns-to-port`. The replay says `SCORE Alpha 0 faults, did enough by herself to keep clear`, and then `RESULT Not passed: close quarters.` The score supposes that Bravo never turned, which is the point of that exercise. Should a practice's score say this?
4. **A very coarse radar faults the right turn.** With `--bearing-step 90`, the target in `crossing`, truly on 045, reads 090, and `order 030 12` is a fault under Rule 19(d)(ii). NOTES.md has this as settled. Should such a step be allowed?
5. **An exercises file can lose content with no warning.** One whose lines end in a bare CR, and whose first line is a comment, loads as `EXERCISES (none)`. One cut short in its last number loads with the wrong figure, such as `going 180 1` for `going 180 12`.
6. **An order up to a second late may be taken.** With `--order-time 2s`, a `hold` sent after 2.7 s was played.
