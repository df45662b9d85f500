# A Language Made of Weather

A cooperative game for three to eight players, served over TCP. The clouds are given a message, such as "hide the sheep at the river", and have only weather to say it with. The villagers see the sky and vote on what it meant. No sign means anything until the group makes it.

## Running it

    stet build
    tmp/main --listen 127.0.0.1:9000

Each player connects with a plain line client, such as `nc 127.0.0.1 9000`. To let other machines in, use `--listen :9000`. Nothing is encrypted, and anyone who can reach the port can take a free seat.

One run is one game. At the end, or on Ctrl-C, the server prints the dictionary and exits. `--patience 90s` changes how long a turn or a vote may take, from three minutes. `--seed 7` deals the same messages and wind each time.

## Playing

| Type | To |
|-|-|
| `join`, `join clouds`, `join villagers` | take a seat, or change sides before the game |
| `start` | begin, once there are three to eight players and someone on each side |
| `rain`, `fog`, `thunder`, `snow`, `sun`, `hail` | add that sign, if you're the cloud whose turn it is |
| `vote hide sheep river` | guess, if you're a villager |
| `say WORDS` | talk to your own side |
| `look`, `history` | see this round again, or every sky so far |
| `rejoin KEY` | take your seat back, with the key that you were given at the start |
| `help`, `quit` | |

A message is an action (gather, hide, guard), a thing (sheep, apples, lanterns) and a place (river, hill, market). The clouds take turns filling a sky of four signs, and in about one round of three the wind smears one:

    [ fog      | fog      | ~~~~     | rain     ]  What does it mean?

After the vote, everyone is shown the message and the whole sky. Six practice rounds are followed by six tests, which are scored. With nine meanings and six kinds of weather, you'll need order or pairs. The dictionary looks for both, and an entry reads:

    hail = APPLES
        in 5 of 6 skies with that sign, and 5 of 5 messages with "apples"
        rounds 1, 3, 8, 11, 12; understood in 3

## What's proved

- Once the game has started, nothing that a cloud does gives the villagers any news but the finished sky, after the wind. Villagers aren't told a message until its round is over, and talk goes only to the speaker's side. That's proved of the news that the game gives each side. Wording it and getting it to the right connections are only tested.
- Every test message differs from all earlier messages, and each of its parts was in one of them. That the dealer always finds one is only tested.
- The wind smears at most one sign, and leaves the others as they were.
- Each link's counts and round numbers are exact for the recorded rounds. It has at least two supporting rounds, which are at least two thirds of its sign's rounds and of its meaning's. Recording the skies, finding the best link and printing it are only tested.
- A game starts just when it has three to eight players, with someone on each side.
- Only the cloud whose turn it is can add a sign, only villagers can vote, and each has one vote. No message has more votes than the ballot's leader. The order of turns and when a vote closes are only tested.

Seating, rejoining, time limits, slow readers and shutdown are only tested, on a simulated network. test/run.stet plays a whole game of eight on real sockets.
