# Notes

## Open questions
- If the villagers let time run out nine times, and then one of them votes, should the tenth time end the game? The ticket doesn't list a vote among what restarts the count, but it leaves the clocks unchanged, and a village that has voted isn't silent. So the leading vote stands, as it always does when time runs out, and the new round restarts the count.
- Should the welcome mention `rejoin` during a game? It still says "Type join", since the ticket doesn't name it. Typing that now gets the advice to rejoin.

## Rules that must always hold
1. Villagers get nothing from the clouds except weather, and aren't told the message or a smeared sign until their vote has closed. They never see a half-made sky.
2. What I say is heard only by my own side.
3. Every test message is a combination that we haven't had, of parts that we have had.
4. The wind smears at most one sign, and never turns it into another.
5. Every count in a dictionary is exact for the rounds that it covers, and each link names just the rounds that support it. Looking it up gives away nothing about the round in play.
6. A game starts with three to eight players, and somebody on each side.
7. Only the cloud whose turn it is adds weather, and each villager has one vote.
8. A round ends only with a settled or timed-out vote, and records the sky that was made and the ballot's leader.
9. No message comes up twice in a game, and a game that's played out ends with exactly six tests, however long we practice.
10. A set is added just when more than half of the connected villagers are asking as the first or second set ends. Until then, the clouds learn nothing of it.
11. Practice is cut short only if a villager is connected, and every connected villager is ready, as a round ends. Until then, the clouds learn nothing of it.
12. A game in which nobody types `ready` is dealt and played as if there were no such command.
13. A link lacks "perhaps" just when it has three rounds or more, a share of five sixths or more, and no other meaning came up in exactly its meaning's rounds.
14. No test comes before round 4.
15. A game ends for silence just when the awaited side has let time run out ten times in a row. Until then, the other side learns nothing of it.

## Other rules
- The server names the players, and there's no talk before the start, so that no word crosses sides. Any seated player may start the game, and nobody can join after that.
- Each whole set of practice shows each part twice, with different partners within that set. So a set's last messages can be guessed without the sky, which is the price of even teaching.
- Tests favor the parts that have come up least, but never so much that one can be guessed more than one time in four. So after three sets, about one game in fourteen has a part that no test uses.
- The same seed with the same number of practice rounds deals the same messages and wind.
- The villagers are told of every `more` and `enough`, even a repeat. They're reminded of `more` as the last round of the first or second set begins, and by `look` in that round.
- An absent villager's request isn't counted, or shown by `look`, until they rejoin. No request outlasts its set. If nobody is asking, `look` has no line about who is. With no villager connected as a set ends, the tests follow.
- `ready` and `unready` are accepted from villagers in any round of practice. The villagers are told of each, even a repeat.
- `ready` takes back that villager's `more`, and `more` takes back their `ready`, unless it's refused, as in the third set. `enough` leaves readiness alone, and `unready` leaves a request alone.
- An absent villager's readiness isn't counted, or shown by `look`, until they rejoin. No readiness outlasts its set. If nobody is ready, `look` has no line about who is.
- If everyone is ready as round 1 or 2 ends, practice goes on with no further notice, and readiness is counted again as the next round ends. In a set's last round, nothing is cut short.
- After practice is cut short, the tests use only parts from the rounds that were played. A skipped round's message was never shown, so it may be a test.
- When a set is added or practice is cut short, both sides are told, without names or counts.
- Turns go round the clouds in the order that they joined, and carry on from round to round. One who drops out and rejoins goes last.
- A vote is for a whole message, and can be changed. It closes once every connected villager has voted and one message leads. Only villagers see who voted for what, and a vote stands if its voter leaves.
- When `--patience` runs out, a cloud's turn passes on, or the leading vote stands, with a tie going to the oldest vote. Once a vote is cast, nothing extends that time. With no votes, the villagers are reminded. The server never makes a sign or a vote itself.
- If the game waits that long for a side that has nobody connected, it ends with the dictionary so far. Until then, the other side isn't told who has come or gone. That side is said to have gone, even if it's the tenth time in a row.
- A key takes its seat over from any connection that still has it. A wrong key closes the connection, but a mistyped command doesn't. A mistyped command gets its own advice, even if its sender has no seat. A line from a connection that's being closed is ignored.
- A dictionary sign is a kind of weather anywhere, one in a given place, or two in a row. Each meaning gets the sign with the largest share of rounds that had both, among those that had either, and the simpler sign wins a tie. It needs two rounds and a share of two thirds. One sign may have several meanings.
- A game that ends before any round is finished lists all nine meanings as "Came up too seldom to tell".
- A dictionary counts the skies as the clouds made them, so a smeared sign counts.
- A dictionary counts the last twelve finished rounds, unless it's asked for `from` a finished round, whose number is typed in digits alone. Links keep the game's round numbers, and a dictionary that leaves out a finished round says which it counted.
- On Ctrl-C or SIGTERM, the dictionary of the finished rounds is printed, and the players are only told of the shutdown. A vote that's left open doesn't count.
- A line may have 1,024 bytes, and no control characters. A connection is dropped if it falls 64 KB behind, stalls for 10 minutes within a line, or is silent for 30 minutes without a seat. In a full server, five seconds of silence without a seat lets a newcomer take its place.
