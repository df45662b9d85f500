# Notes

## Open questions
- **Does the server stop when the game does?** The spec says that it "ends by printing the dictionary". So one run is one game: the dictionary goes to the players and to standard output, and the server exits.
- **Does a smeared sign count in the dictionary?** It does. The counts are of the skies as the clouds made them, and everyone is shown that sky after the vote, so they can check.
- **Is the moment that a sky appears "weather"?** The villagers get a sky as soon as it's finished, so clouds who dawdle on purpose could signal by that. Hiding it would make every round as slow as the slowest, so it's left to good sportsmanship, like opening a second connection.

## Rules that must always hold
1. Villagers get nothing from the clouds except weather, and aren't told the message until their vote has closed.
2. What I say is heard only by my own side.
3. Every test message is a combination that we haven't had, of parts that we have had.
4. The wind smears at most one sign, and never turns it into another.
5. Every count in the dictionary is exact, and each link names just the rounds that support it.
6. A game starts with three to eight players, and somebody on each side.
7. Only the cloud whose turn it is adds weather, and each villager has one vote.
