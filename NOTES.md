# Notes

## Open questions
- **Does the server stop when the game does?** The spec says that it "ends by printing the dictionary". So one run is one game: the dictionary goes to the players and to standard output, and the server exits.
- **Does a smeared sign count in the dictionary?** It does. The counts are of the skies as the clouds made them, and everyone is shown that sky after the vote, so they can check. But a link can then rest on a sign that no villager saw in time: with `--seed 1368`, the wind hits the second sign of every "lanterns" sky. The alternative is to count skies as the villagers saw them, which weakens the links of a language that was used without a slip.
- **Is the moment that a sky appears "weather"?** The villagers get a sky as soon as it's finished, so clouds who dawdle on purpose can signal by that. Scripted players score 6 of 6 that way, with nothing but rain. Hiding it means showing each sky at a fixed time, which is 12 minutes if all four turns keep their time. So it's left to good sportsmanship, like opening a second connection.
- **May villagers work out a message without the sky?** Practice shows each part exactly twice, so the sixth message is the three parts that have come up only once. The fifth can be guessed one time in two. Practice isn't scored, but a right guess there does count as "understood" in the dictionary. Tests favor the parts that have come up least, so guessing those wins about 15% of them, where even draws would give 5%. The alternative is to draw at random, which teaches and tests the parts unevenly.
- **Should a client's pace be limited?** It isn't. A script that floods `say`, or `join` in the lobby, can get a slower reader dropped for falling behind. Strangers who fill the server and keep typing can keep a player from rejoining. Limits on lines a second and on connections without a seat would curb both, but the spec gives no numbers.

## Rules that must always hold
1. Villagers get nothing from the clouds except weather, and aren't told the message or a smeared sign until their vote has closed. They never see a half-made sky.
2. What I say is heard only by my own side.
3. Every test message is a combination that we haven't had, of parts that we have had.
4. The wind smears at most one sign, and never turns it into another.
5. Every count in the dictionary is exact, and each link names just the rounds that support it.
6. A game starts with three to eight players, and somebody on each side.
7. Only the cloud whose turn it is adds weather, and each villager has one vote.
8. A round ends only with a settled or timed-out vote, and records the sky that was made and the ballot's leader.

## Other rules
- The server names the players, and there's no talk before the start, so that no word crosses sides. Any seated player may start the game, and nobody can join after that.
- Practice shows each part twice, with different partners.
- Turns go round the clouds in the order that they joined, and carry on from round to round. One who drops out and rejoins goes last.
- A vote is for a whole message, and can be changed. It closes once every connected villager has voted and one message leads. Only villagers see who voted for what, and a vote stands if its voter leaves.
- When `--patience` runs out, a cloud's turn passes on, or the leading vote stands, with a tie going to the oldest vote. Once a vote is cast, nothing extends that time. With no votes, the villagers are reminded. The server never makes a sign or a vote itself.
- If the game waits that long for a side that has nobody connected, it ends with the dictionary so far. Until then, the other side isn't told who has come or gone.
- A key takes its seat over from any connection that still has it. A wrong key closes the connection, but a mistyped command doesn't. A line from a connection that's being closed is ignored.
- A dictionary sign is a kind of weather anywhere, one in a given place, or two in a row. Each meaning gets the sign with the largest share of rounds that had both, among those that had either, and the simpler sign wins a tie. It needs two rounds and a share of two thirds, and is marked "perhaps" below three rounds or three quarters. One sign may have several meanings.
- On Ctrl-C or SIGTERM, the dictionary of the finished rounds is printed, and the players are only told of the shutdown. A vote that's left open doesn't count.
- A line may have 1,024 bytes, and no control characters. A connection is dropped if it falls 64 KB behind, stalls for 10 minutes within a line, or is silent for 30 minutes without a seat. In a full server, five seconds of silence without a seat lets a newcomer take its place.
