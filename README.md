# Fog Bridge Duel

Fog Bridge Duel is a server on which navigation students practise the collision rules for fog. Each player steers a ship, and sees the other ship only as a range and a bearing on the radar. In each turn they read the radar, and order a course and a speed. The server judges every order against Rule 19(d) of the collision regulations, and at the end it replays both tracks with every ruling.

Two students can duel, or one can practise alone, on a random encounter or on an exercise that an instructor has set.

## Try it

Build the server and start it with the sample exercises. This example has a game of only three turns.

    stet build
    tmp/main --listen 127.0.0.1:7400 --exercises exercises.txt --turns 3

When it prints `listening on 127.0.0.1:7400`, connect from another terminal with a line client, such as `nc 127.0.0.1 7400`. Type each line that's marked `>` below, without the mark. Each `...` stands for more of the replay, which has every order, ruling and position, and a chart.

```text
WELCOME to Fog Bridge Duel. Type play to begin, or help.
> practise head-on
START You con Alpha, in fog, for 3 turns of 3 minutes. Keep 1 nm clear.
START She makes up to 12 knots, and turns up to 30 degrees in a turn.
START Her radar reads to 0.1 nm and 1 degree.
START Each turn, type order COURSE SPEED, or hold. You have 300s for each order.
TURN 1: your course 000, speed 12
RADAR range 8.0 nm, bearing 000 relative
> hold
ORDERED course 000, speed 12
TURN 2: your course 000, speed 12
RADAR range 6.8 nm, bearing 000 relative
> cpa
CPA 0.0 nm in 17 min
> order 030 12
ORDERED course 030, speed 12
TURN 3: your course 030, speed 12
RADAR range 5.7 nm, bearing 327 relative
> cpa
CPA 1.8 nm in 14 min
> hold
ORDERED course 030, speed 12
OVER The fog lifts.
...
ORDER 2 Alpha 030 at 12, on range 6.8 nm, bearing 000 relative
RULING 2 Alpha no fault under Rule 19(d)(i), target forward of the beam: turned to starboard
...
SCORE Alpha 0 faults, did enough by herself to keep clear, lost 0.2 nm
SCORE Bravo 0 faults, didn't do enough by herself to keep clear, lost 0.0 nm
RESULT Passed.
READY Type again, practise, play or quit.
> quit
BYE
```

The other ship is dead ahead, and `cpa` warns that holding on would end in a collision. The student turns 30 degrees to starboard, which the rules allow and which takes them clear, so they pass. Stop the server with Ctrl-C.

## Running a server

There are no accounts, and nothing is saved. The server is for a trusted network: it has no limit for each machine, so one machine can take all of its connections.

`--listen HOST:PORT` is the only flag that it needs. These are the others:

| Flag | Default | Sets |
|-|-|-|
| `--turns` | 12 | how many three-minute turns a duel or a practice lasts, up to 100 |
| `--turn-rate` | 30 | the most degrees that a ship can turn in one of them |
| `--range-step` | 1 | the radar's resolution in range, in tenths of a mile, up to 10 |
| `--bearing-step` | 1 | its resolution in bearing, in degrees that divide 90 |
| `--order-time` | 5m | how long a player has to give each order |
| `--wait-time` | 10m | how long a player may wait for an opponent, at least 1s |
| `--exercises` | none | the file of exercises that players may practise |

## Playing

A game is either a duel between two players or one player's practice. Its two ships are called Alpha and Bravo, and to con a ship is to give her orders. For a duel, two players connect and each types `play`. A turn is played once both have ordered.

| Type | To |
|-|-|
| `play` | duel with the next player who asks |
| `play desk7` | duel with the player who gives the same word |
| `practise` | start at once, alone, on a drawn encounter (`practice` works too) |
| `practise crossing` | start the exercise of that name |
| `exercises` | list the exercises |
| `again` | restart your last practice |
| `order 045 6` | steer 045 true at 6 knots |
| `hold` | keep your present course and speed for this turn |
| `cpa` | estimate how close the other ship will pass, and when |
| `help` | list the commands and the rules |
| `quit` | leave, and give up any duel or practice |

A line over 256 bytes gets an error, and is ignored. If you close your sending side in a duel or a practice, that's like `quit`, and you still get the replay.

Unless you choose an exercise, the encounter is drawn at random. The ships start head on, crossing or overtaking, and you aren't told which. If nobody acts, they come to close quarters, under 1 nautical mile, within nine turns, and that ends the game. Exactly a mile is clear. Bearings run clockwise from your bow, so 090 is the starboard beam.

### Faults

There are two faults:
- **Rule 19(d)(i):** turning to port for a ship forward of the beam, unless you're overtaking her. By Rule 13(d), you stay the overtaking ship until you're forward of her beam with the range opening.
- **Rule 19(d)(ii):** turning toward a ship abeam or abaft the beam, even one that you're overtaking.

Neither is a fault once you're clear of her, and the ruling then ends `turned once clear of her`. You're clear if both of these hold:
- The radar range on which you gave the order is greater than the least that your radar has shown in this game.
- The course and speed that your ship really takes up would keep her at least 1 nm from the other from then on, if the other kept the course and speed that she had before this turn's orders.

You hear the rulings only in the replay, since they depend on how the other ship is really moving.

### Who wins a duel

A player who leaves or runs out of time forfeits. Otherwise the one with fewer faults wins. With equal faults, close quarters are lost by both. If there were none, a ship whose own action would have kept her clear beats one that relied on the other. Failing that, if the ships' last courses and speeds would bring them within a mile, the result is `Nobody wins: still heading for close quarters.` Only after a safe passage does the ship that lost less ground along her first course win, and it's a draw if they lost the same.

## How close she'll pass

`cpa` gives the closest point of approach if both ships keep their course and speed, and how long after your latest radar report that will be, even if the game will be over by then. Your own course and speed are those on your latest `TURN` line, whatever you've ordered since. In [the example](#try-it), the student holds and is told `CPA 0.0 nm in 17 min`, which is a collision. After `order 030 12`, the answer is `CPA 1.8 nm in 14 min`. The figures are to the nearest tenth of a mile and the nearest minute, and a half rounds up.

The answer is `CPA not closing` only if your latest radar range is greater than the one before. Otherwise, if the plot doesn't show her closing, `cpa` can't tell, and answers `CPA uncertain: she may still be closing`. That happens when two ranges read alike on the same true bearing, or when the plot puts her at or past her nearest. With the default radar, two reports can read alike while she closes at under 2 knots, and with a coarser one at higher speeds too.

It's an estimate, plotted from your last two radar reports as you would on paper, so in turn 1 you get an error. It's only as good as the radar: while she's far off, one degree of rounding can put it out by two miles or more. Rulings and results go by the ships' true tracks, so leave a margin.

Ask as often as you like, in a duel or a practice, before or after your order. It isn't an order, it gains you no time, and your opponent doesn't hear of it.

## Practising

In a practice you con Alpha, and the server cons Bravo. On a drawn encounter she holds throughout, and in an exercise she does as the instructor has set. She's never late with an order, so each turn is played as soon as you give yours. The flags, reports, order time, rulings and replay are a duel's.

Nobody wins, and Bravo's faults don't count. The result is the first of these that applies:
1. `Not passed: not finished.` You left or ran out of time, and the connection ends.
2. `Not passed: close quarters.`
3. `Not passed: an order was faulted.`
4. `Not passed: still heading for close quarters.` The ships' last courses and speeds would bring them within a mile.
5. `Passed.`

However it ends, your score says that you didn't do enough if there were close quarters, or if the ships' last courses and speeds would bring them within a mile. Otherwise you're scored as in a duel, and Bravo always is.

After any result but the first you're told `READY`, and can type `again`, `practise`, `play` or `quit`. `again` has exactly the same start, even if that was drawn.

## Setting exercises

The file is read once, when the server starts. [exercises.txt](exercises.txt) is a sample. Each line is one exercise:

    NAME own COURSE SPEED target BEARING RANGE going COURSE SPEED
    rogue own 000 12 target 350 8 going 180 12 turn 3 130 12 turn 9 130 6

- NAME is 1 to 32 ASCII letters, digits or hyphens. Case and extra spaces don't matter. Blank lines, and those that begin with `#`, are skipped.
- LF, CR LF and a bare CR each end one line, in any mixture. A UTF-8 byte order mark at the start of any line is ignored, so you can join files, as long as each one's last line is ended.
- `own` is Alpha's motion, and `going` is Bravo's. Courses, speeds and the bearing are written as in `order`. These speeds are the ships' full speeds.
- `target` places Bravo. The bearing is relative to Alpha's bow, and the range is 1.1 to 50 nm, with one decimal at most.
- Any number of `turn N COURSE SPEED` may follow, with N rising, from 1 to 100. Bravo gives that order in turn N and in every later turn, until the next one. Before the first, she holds. Her turn rate limits her, as it does a player.

An unreadable file, a bad line, a repeated name or an order over Bravo's full speed stops the server with exit code 2. The message gives the first bad line's number and what's wrong.

## Limits

- `cpa` plots just two reports. That's a fair estimate, though rounding can show a safe pass that isn't one.
- The radar's bearing decides a ruling, so a very coarse radar can fault a turn that the true bearing allows.
- An order can't be corrected. A second one is refused until the turn is played, and one that arrives after that is the next turn's order.
- Time may be called up to a second late.
- An exercises file that's cut short is read as it stands, so `going 180 12` may load as `going 180 1`.

## What's proved, and what's tested

Some of these rules are proved, which means that `stet prove` has shown them to hold for every input. The rest are only tested on chosen and generated examples, by `stet test --scripts`.

The proofs have three limits:
- They stop at the messages that the server queues for each player, so they don't cover connections or timing.
- They take the geometry as given, such as whether a ship is overtaking or at close quarters.
- They say nothing of a case in which the code panics, as it does when one of the checks below fails.

### Proved

**The other ship stays secret.**
- Until your game ends, you get only your briefing, your radar reports, and the answers to your own orders and `cpa`.
- These depend only on the flags, the turn's number, your own ship and orders, and the other ship's rounded range and bearing. That doesn't cover what you can infer from how encounters are set up.

**Orders are judged by the rules.**
- An order is a fault in just the cases under [Faults](#faults), going by your radar's bearing and the turn that your ship really made.
- Holding course is never a fault, and nor is turning to starboard for a ship forward of the beam.
- Once you're overtaking, you stay so until you're past and clear.
- Each ruling names the right clause, and says whether she was forward of the beam, abeam or abaft it.

**Ships turn no faster than they can.**
- No order changes a course by more than the turn rate.
- Your ship takes up the course that you're told, which is as near to your order as she can turn.
- A reported bearing is at least 0 and under 360.

**`cpa` is only a question.**
- Its answer comes from your last two reports. It's `CPA not closing` just when the later range is the greater.
- Asking changes nothing in the game, and sends nothing to anyone else.

**Games end fairly.**
- Close quarters end a game, and so does its last turn. When time is called, just those who owe an order are blamed.
- Nobody wins a duel by leaving or stalling. If you stay, you win if the other player didn't or has more faults.
- A duel is drawn or won on ground lost only if it had no close quarters, and didn't end heading for them.
- However a game ends, short of the server stopping, each player who is still there gets the same replay. It has every turn that was played, with every ruling.

**The right players are paired.**
- You're paired with the player who is waiting with the same code, if there is one.
- A duel has two different players, nobody is in two games, and nobody who's practising is paired.
- When the server ends your wait, you're told that nobody came and can't be paired. That disturbs no game.

**A practice is yours alone.**
- Its start depends only on the flags and the exercise or the draw, and nobody else hears of it. While it goes on, only your own orders change it, and Bravo is never late.
- Its result is the first that applies under [Practising](#practising), so you never pass with a fault or after close quarters. `READY` follows unless you left or ran out of time.
- You're told that you did enough only if there were no close quarters, and it didn't end heading for them.

### Checked as the server runs

The server checks that a game which has ended takes no further order, that Bravo's script is within her full speed, that no range or distance lost is negative, and that positions are finite. If a check fails, that one change is dropped, and the server goes on.

### Only tested

- **The geometry.** This covers ranges and bearings, when overtaking starts and ends, and whether ships came or would come within a mile, even between two reports or in an exact tie.
- **The words and figures.** This covers the messages, counting faults, the rest of the scores and tie-breaks, and that the replay shows both tracks and names the winner. Generated games are compared word for word with a separate model, except that positions and closest ranges need only be right to two places. The chart has tests of its own.
- **What `cpa` estimates.** This covers its figures, when it's uncertain, that asking gains no time, and that the true range is never closing when it says `CPA not closing`.
- **Connections.** This covers reading commands, ignoring long lines, sending each player their own messages, and shutting down. It also covers that a dropped connection counts as leaving, that a player who has only stopped sending gets the replay, and that nobody outside your game can end it.
- **The clocks.** This covers when time is called, and when a wait is ended.
- **Exercises.** This covers reading the file, setting an exercise up as it's written, and that `again` restarts the same one.
