# Reviews

## 2027-01-08, at d42050e

**No bug found.** All of this was tried on the built server, over real sockets:

- 400 random games of three to eight players, checked move by move against a separate model: refusals, turns, ties, `more`, `ready`, leaving, rejoining, who hears what, `look`, dictionaries and the score. They had every length of practice from 2 to 18 rounds, and the same seed and length always dealt the same messages and wind.
- 120 games without `ready`, of one to three sets, which went the same on the build from before the ticket.
- `unready` racing a round's last vote, a ready village's tie running out of time, with and without its villagers, and over two million quick rejoins, to try to make the clock fire early.
- Ctrl-C and SIGTERM during a test after practice was cut short, and an old key after a restart. A vote that's half sent at Ctrl-C still counts if its line is finished while the server is stopping.
- Odd text, lines at the size limit and of 5 MB, a line cut off by hanging up, ten minutes of silence, the largest seed and a huge `--patience`.

### For the owner to decide

README.md or NOTES.md names each of these gaps.

1. **Being ready from the start makes the tests much easier, and the score doesn't say so.** This is the open question in NOTES.md. In the games below, the villagers ignored the sky, and guessed among the messages that could still be a test. With `--seed 4` and both ready in round 1, the last test has only one possible answer. Should there be a minimum of practice?

   | Practice rounds | Games | Parts in the game, of 9 | Tests "understood", of 6 |
   |-|-|-|-|
   | 2 | 133 | 6 | 2.4 |
   | 3 | 167 | 7 | 1.0 |
   | 6 | 100 | 9 | 0.3 |

2. **Strangers can spoil a game.** Anyone who can reach the port can take the third seat and type `start`, which shuts out those who haven't joined. Strangers who fill the server, and each send a blank line every two seconds, never make way. With the limit on open files at 256, that many of them kept the only cloud's `rejoin` at "The server is full." until the game ended with "The clouds have all gone". Is the game meant only for a trusted network?

3. **A flood can now cost a villager their say in practice.** Ada was ready and had voted in round 3, and Bram wasn't ready and had stopped reading. Ada sent 6 MB of `say` in 0.2 s. Bram was dropped, and practice was cut short, which rejoining can't undo. You've already settled that a client's pace isn't limited, but that was before `ready`.

## 2027-01-08, at 581559d

**No bug found.** The code hasn't changed since the review above, so this one looked where that didn't. All of it was tried on the built server, over real sockets:

- 3,400 games with 2 to 18 rounds of practice, half of them with no seed. In half, the clouds kept to a known language, and in the rest their weather was random. Every final dictionary had the links and the "perhaps" marks that NOTES.md's rule gives, and the odds that it gives for short games and unused parts held.
- About 15,000 strangers connected as the last round ended by a vote, by a hang-up and by the clock, and at SIGTERM. A million connections came and went during one game, and memory stayed near 10 MB.
- `start` racing a `quit`, a hang-up, a change of sides and another `start`. A refused change of sides in a full lobby, and a key taking over from a connection that had stopped reading.
- The clocks in real time, for 31 minutes: a stalled line was dropped after 10 and a silent stranger after 30, while silent players and a slow typist stayed. A turn's clock ran on through talk, `look` and a rejoin.
- Ctrl-C, SIGTERM and the game's own end while a client had stopped reading, typing after the end, and pausing the server for longer than `--patience`. A second Ctrl-C, or SIGHUP, ends the server without its dictionary.
- CRLF, even split at the size limit, telnet's opening bytes, capitals, a browser's POST, IPv6, a port in use and bad flags.

### For the owner to decide

The three gaps above still stand. These are new, and each follows a rule in README.md or NOTES.md.

1. **Random weather usually gets a link with no "perhaps".** That happened in 62 of 100 games of twelve rounds, and in 39 of the 42 that had only two rounds of practice. The counts are exact, but a group with no language is told that it has words. A comment in src/dictionary.stet says that few such links are firm, but in the twelve-round games 96 of 174 were. Should a firm link need more?

2. **After `ready`, a perfect language can get a wrong or missing word.** Here the clouds always put the action first, the thing second and the place third, with a random last sign. It happened in 14 of 1,400 games that were cut short, and in none of 300 with whole sets.
   - With `--seed 25` and both ready in round 3, "guard" and "apples" only ever come up together. So the ending has both "fog in first place = GUARD" and "fog in first place = APPLES", with no "perhaps", though the clouds' sign for apples was hail in second place.
   - With `--seed 13`, three sets and both ready in round 15, "apples" comes up just once in the last twelve rounds. So the ending says "No sign has settled for: apples", though its sign was the same all five times.

   Should the dictionary say when the deal couldn't tell two meanings apart, or hardly showed one?

3. **Clouds who are connected but away hold the game for ever, and the villagers aren't told.** With `--patience 1s` and a silent cloud, ten turns ran out, and the villagers were sent nothing after "Watch the sky." They can't end the game or get its ending, and only the host can stop it. Should the game end after several missed turns, as it does when the clouds have gone?

Two gaps that you've already settled are as they were. Clouds who made nothing but rain scored 6 of 6 by when each sky arrived. And with `--seed 1368`, the dictionary gave "hail = LANTERNS", though the wind smeared that sign every time.
