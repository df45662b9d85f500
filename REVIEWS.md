# Reviews

## 2027-01-08, at d42050e

**No bug found.** All of this was tried on the built server, over real sockets:

- 400 random games of three to eight players, checked move by move against a separate model: refusals, turns, ties, `more`, `ready`, leaving, rejoining, who hears what, `look`, dictionaries and the score. They had every length of practice from 2 to 18 rounds, and the same seed and length always dealt the same messages and wind.
- 120 games without `ready`, of one to three sets, which went the same on the build from before the ticket.
- `unready` racing a round's last vote, a ready village's tie running out of time, with and without its villagers, and over two million quick rejoins, to try to make the clock fire early.
- Ctrl-C and SIGTERM during a test after practice was cut short, and an old key after a restart. A vote that's half sent at Ctrl-C still counts if its line is finished while the server is stopping.
- Odd text, lines at the size limit and of 5 MB, a line cut off by hanging up, ten minutes of silence, the largest seed and a huge `--patience`.

### For the owner to decide

README.md or NOTES.md names each of these gaps.

1. **Being ready from the start makes the tests much easier, and the score doesn't say so.** This is the open question in NOTES.md. In the games below, the villagers ignored the sky, and guessed among the messages that could still be a test. With `--seed 4` and both ready in round 1, the last test has only one possible answer. Should there be a minimum of practice?

   | Practice rounds | Games | Parts in the game, of 9 | Tests "understood", of 6 |
   |-|-|-|-|
   | 2 | 133 | 6 | 2.4 |
   | 3 | 167 | 7 | 1.0 |
   | 6 | 100 | 9 | 0.3 |

2. **Strangers can spoil a game.** Anyone who can reach the port can take the third seat and type `start`, which shuts out those who haven't joined. Strangers who fill the server, and each send a blank line every two seconds, never make way. With the limit on open files at 256, that many of them kept the only cloud's `rejoin` at "The server is full." until the game ended with "The clouds have all gone". Is the game meant only for a trusted network?

3. **A flood can now cost a villager their say in practice.** Ada was ready and had voted in round 3, and Bram wasn't ready and had stopped reading. Ada sent 6 MB of `say` in 0.2 s. Bram was dropped, and practice was cut short, which rejoining can't undo. You've already settled that a client's pace isn't limited, but that was before `ready`.
