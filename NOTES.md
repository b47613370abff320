# Notes

A game is a duel between two players, or one player's practice.

## Rules that must always hold
1. Until a game ends, I learn nothing of the other ship but her range and bearing, rounded to the set resolution. `cpa` tells me nothing that I couldn't work out from my own reports. What I infer from my own speed, from how encounters start, from an exercise's name or from an earlier replay is fair.
2. I'm faulted for a turn to port for a ship forward of the beam that I'm not overtaking, for a turn toward a ship abeam or abaft the beam, and for nothing else. Neither is a fault once I'm clear of her, and that never excuses a course that leads within a mile of a ship that holds on.
3. Every ruling names its clause and the bearing class that triggered it.
4. A relative bearing is at least 0 and under 360 degrees.
5. No move changes my course by more than my ship's turn rate.
6. Close quarters are never missed, even if the ships pass each other between two radar reports. Exactly a mile is clear, on any heading, wherever a rule asks for a mile.
7. However a game ends, short of the server stopping, the players who can still read get the same replay, with both tracks and every ruling.
8. Nobody who's practising is ever paired. The same start, flags and orders always give them the same reports and replay, whoever else is on the server.
9. No duel is drawn or won on ground lost, and no practice is passed or says that I did enough, unless the ships kept a mile apart and would go on doing so. Nor do I ever pass with a fault.
10. `cpa` isn't an order. It moves no ship, gains me no time and sends my opponent nothing, so the reports, rulings, replay and result are the same whether or not anybody asks for it.
11. I'm never told `CPA not closing` if the true range was closing at my latest report.
12. No exercise in a file is silently dropped because of how its lines end.

## Other rules

### Ships and radar
- A ship takes up her new course and speed at the start of the turn, and then runs straight.
- She turns the shorter way round, and to starboard for an exact reversal. If the ordered course is beyond her turn rate, she turns as far as she can, and doesn't go on turning in the next turn.
- Her speed at the start is her full speed. An order may be for any whole number of knots from 0 to that.
- A course of 360 means 000.
- On an exact half, the radar rounds a range up, and a bearing away from the bow.
- If the plot has her nearest in under half a minute, `cpa` says `in 0 min`.
- The answer to `cpa` comes after the report that it's based on. If the game ends while the question is on its way, the replay comes instead.

### Rulings and results
- "Abeam" is a report of exactly 090 or 270. Neither turn is toward a ship dead astern.
- A ship becomes the overtaking ship when she comes up from more than 22.5 degrees abaft the other's beam. She's coming up if, just before the order, she's the faster, and is either closing the range or gaining along the other's course.
- Whether she has stopped being the overtaking ship is decided just before each order, by true positions and motion. Exactly abeam isn't forward of the beam. Once she has stopped, she may become the overtaking ship afresh.
- Close quarters are measured by the true distance. The turn in which they happen is played to its end.
- A ship "did enough by herself" if her track stays a mile from where the other would have been by never acting. That includes holding her last course and speed after the game ends, so putting off close quarters isn't enough. In a practice, Alpha has to meet rule 9 as well.
- Ground lost is counted to the nearest tenth of a mile, and a half rounds up.
- An order in a turn that was never played, because somebody left or ran out of time, has no ruling.
- If neither player orders in time, the result is just `Nobody wins.`, wherever the ships are heading.
- An exercise's order for a turn after the last is never given, and has no part in "still heading for close quarters".

### Connections
- The first of two players to ask cons Alpha, which gives no advantage.
- The connection closes after a duel's replay. A slow reader has a minute: a client that is still receiving it after that, and then sends more, may lose the rest.
- A dropped connection counts as leaving, and can't be resumed.
- When a player closes their sending side, the whole lines that they sent count, and an unfinished one is dropped. Outside a game, the connection then ends with no message.
- Commands and codes ignore case. A mistyped line is explained.
- A line's 256 bytes don't count its ending. A longer line gets its one error as soon as it's too long. It counts as silence, so it gains no time, not even on a newcomer's 10 minutes.
- A newcomer is disconnected after 10 silent minutes. A refused command isn't silence. Someone who has finished a practice is a newcomer again, with a fresh 10 minutes.
- Someone who is still unpaired `--wait-time` after `play` is sent `BYE Nobody came.` and disconnected, whatever they've typed since.
- `practise` or `again` while waiting or in a game gets `ERROR You have already asked to play.`, whatever else is wrong with it. Otherwise an unknown name gets `ERROR There is no such exercise.`, and `again` before any practice on this connection gets `ERROR You haven't practised yet.` None of them changes what `again` restarts.
- When the server stops, games in progress end with no replay and no result, unless a player's own order, `quit` or close ends one in those last seconds.

### The exercises file
- Spaces may come before a `#`, several byte order marks may begin a line, and a comment may be in any encoding.
- A range needs a digit on each side of its point.
- Line numbers count blank lines and comments.
- A file with no exercises is allowed.
