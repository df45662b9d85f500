# Notes

## Rules that must always hold
1. Villagers get nothing from the clouds except weather, and aren't told the message or a smeared sign until their vote has closed. They never see a half-made sky.
2. What a player says is heard only by their own side.
3. A game starts with three to eight players, and somebody on each side.
4. Only the cloud whose turn it is adds weather, and each villager has one vote.
5. The wind smears at most one sign, and never turns it into another.
6. A round ends only with a settled or timed-out vote, and records the sky that was made and the ballot's leader.
7. No message comes up twice in a game, and every test is made of parts that have already come up.
8. A game that's played out ends with exactly six tests, however long its practice, and no test comes before round 4.
9. A set is added just when more than half of the connected villagers are asking as the first or second set ends. Practice is cut short only if a villager is connected, and every connected villager is ready, as a round ends. The clouds learn nothing of either until it happens.
10. A game ends for silence just when time runs out on the awaited side for the tenth time in a row, with one of them connected and no vote cast. So a vote that's cast after nine silences stands. Until the game ends, the other side learns nothing of the silence.
11. Every count in a dictionary is exact for the rounds that it covers, and each link names just the rounds that support it. Looking it up gives away nothing about the round in play.
12. A link lacks "perhaps" just when it has three rounds or more, a share of five sixths or more, and no other meaning came up in exactly its meaning's rounds.

## Other rules

### Seats and connections
- The server names the players, and there's no talk before the start, so that no word crosses sides.
- A side has seven seats at most, and a refused change of sides leaves the player in their seat. Any seated player may start the game, and nobody can join after that.
- The welcome is the same during a game.
- A key takes its seat over from any connection that still has it. A wrong key closes the connection, but a mistyped command doesn't. A mistyped command gets its own advice, even if its sender has no seat. A line from a connection that's being closed is ignored.
- A line may have 1,024 bytes, and no control characters. A connection is dropped if it falls 64 KB behind, stalls for 10 minutes within a line, or is silent for 30 minutes without a seat. In a full server, five seconds of silence without a seat lets a newcomer take its place.
- On Ctrl-C or SIGTERM, the players are only told of the shutdown. A vote that's left open doesn't count in the dictionary that's printed.

### Turns, votes and time
- Turns go round the clouds in the order that they joined, and carry on from round to round. One who drops out and rejoins goes last.
- A vote is for a whole message, and can be changed. It closes once every connected villager has voted and one message leads. Only villagers see who voted for what, and a vote stands if its voter leaves.
- When `--patience` runs out, a cloud's turn passes on, or the leading vote stands, with a tie going to the oldest vote. A repeated vote keeps its age, and a changed one is the newest. Once a vote is cast, nothing extends that time. With no votes, the villagers are reminded. The server never makes a sign or a vote itself.
- A side isn't told who has come or gone on the other. If the game ends because the awaited side has nobody connected, that side is said to have gone, even if it's the tenth time in a row.

### Requests and readiness
- The villagers are told of every `more`, `enough`, `ready` and `unready`, even a repeat. They're reminded of `more` as the last round of the first or second set begins, and by `look` in that round.
- `enough` takes back only a request, and `unready` only readiness. A `more` that's refused, as in the third set, takes back nothing.
- No request or readiness outlasts its set. An absent villager's isn't counted, or shown by `look`, until they rejoin. So with no villager connected as a set ends, the tests follow.
- `look` lists who is asking and who is ready in the order that they joined, with one who dropped out and rejoined last. It leaves out a list that's empty.
- If everyone is ready as round 1 or 2 ends, practice goes on with no further notice, and readiness is counted again as the next round ends. In a set's last round, nothing is cut short.
- When a set is added or practice is cut short, both sides are told, without names or counts.

### The deal
- Each whole set of practice shows each part twice, with different partners within that set. So a set's last messages can be guessed without the sky, which is the price of even teaching.
- Tests favor the parts that have come up least, but never so much that one can be guessed more than one time in four. So after three sets, about one game in fourteen has a part that no test uses.
- A skipped round's message was never shown, so it may be a test.

### The dictionary
- A sign is a kind of weather anywhere, one in a given place, or two in a row. Each meaning gets the sign with the largest share, and the simpler sign wins a tie. It needs two rounds and a share of two thirds. One sign may have several meanings.
- A dictionary counts the skies as the clouds made them, so a smeared sign counts.
- The N of `dictionary from N` is a finished round's number, typed in digits alone. Links keep the game's round numbers.
