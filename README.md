# A Language Made of Weather

A cooperative game for three to eight players, served over TCP. The clouds are given a message, such as "hide the sheep at the river", and have only weather to say it with. The villagers see the sky and vote on what it meant. No sign means anything until the group makes it.

It's for players who trust each other, on a trusted network. Nothing stops a cloud from signaling by when a sky arrives, a player from opening a second connection, strangers from taking seats or filling the server, or a client from flooding the others with lines.

## Running it

    stet build
    tmp/main --listen 127.0.0.1:9000

Each player connects with a plain line client, such as `nc 127.0.0.1 9000`. To let other machines in, use `--listen :9000`. Nothing is encrypted, and anyone who can reach the port can take a free seat.

One run is one game. At the end, or on Ctrl-C, the server prints the dictionary and exits. `--patience 90s` changes how long a turn or a vote may take, from three minutes. `--seed 7` deals the same messages and wind each time, given the same number of practice rounds.

## Playing

| Type | To |
|-|-|
| `join`, `join clouds`, `join villagers` | take a seat, or change sides before the game |
| `start` | begin, once there are three to eight players and someone on each side |
| `rain`, `fog`, `thunder`, `snow`, `sun`, `hail` | add that sign, if you're the cloud whose turn it is |
| `vote hide sheep river` | guess, if you're a villager |
| `more`, `enough` | ask for another set of practice, or take that back, if you're a villager |
| `ready`, `unready` | ask to skip the rest of practice, or take that back, if you're a villager |
| `say WORDS` | talk to your own side |
| `look`, `history` | see this round again, or every sky so far |
| `dictionary`, `dictionary from 4` | see your language so far, from the last twelve finished rounds, or from that round on |
| `rejoin KEY` | take your seat back, with the key that you were given at the start |
| `help`, `quit` | |

If you lose your connection during a game, connect again and type `rejoin KEY`. Until you do, `join`, `start` and any command that needs a seat remind you of that.

A message is an action (gather, hide, guard), a thing (sheep, apples, lanterns) and a place (river, hill, market). The clouds take turns filling a sky of four signs, and in about one round of three the wind smears one:

    [ fog      | fog      | ~~~~     | rain     ]  What does it mean?

After the vote, everyone is shown the message and the whole sky.

Practice comes in sets of six rounds, and is followed by six tests, which are scored. At any moment in the first or second set, a villager may type `more`. If more than half of the connected villagers are asking as that set ends, another is added, and the requests are cleared. So a game of whole sets has 12, 18 or 24 rounds. `look` shows the villagers who is asking, and the clouds only hear of it if a set is added.

At any moment in practice, a villager may type `ready`, or `unready` to take that back. If every connected villager is ready as a round ends, the rest of the set is skipped and the six tests follow, numbered straight on, as in "Round 9 of 14". `ready` takes back your `more`, and `more` takes back your `ready`. Otherwise readiness lasts to the end of the set. `look` shows the villagers who is ready, and the clouds only hear of it if practice is cut short.

Tests use only parts that you've met, and two rounds would leave so few that the last test could be known without its sky. So practice lasts at least three rounds, and the villagers are told so whenever one types `ready` in round 1 or 2.

If time runs out ten times in a row on the side that's awaited, everyone is told that it has fallen silent, and the game ends with the dictionary so far. Only an added sign, a new round, or that side's `say` or successful `rejoin` restarts the count. If the awaited side has nobody connected, once is enough. Either way, a vote that has been cast stands instead, and the game goes on.

With nine meanings and six kinds of weather, you'll need order or pairs. The dictionary looks for both, and an entry reads:

    hail = APPLES
        in 5 of 6 skies with that sign, and 5 of 5 messages with "apples"
        rounds 1, 3, 8, 11, 12; understood in 3

A link's share is the rounds that had both its sign and its meaning, among those that had either. It's marked "perhaps" below three rounds or a share of five sixths. Chance can still make a link: in twelve rounds, random weather gets about two, and in about one game of ten it gets one with no "perhaps".

If two meanings came up in exactly the same counted rounds, no sky could tell them apart. So both links are marked "perhaps", and each ends with a line like `always came with "apples", so the sign may mean either`. Meanings with no link come last: under "No sign has settled for", or under "Came up too seldom to tell" if they were in fewer than two counted rounds.

A dictionary counts the last twelve finished rounds, so that early fumbling doesn't bury the language that you end with. `dictionary from N` counts from round N instead, however many rounds that is. Either is sent to you alone. If a dictionary leaves out a finished round, it says which it counted.

## What's proved

**Secrets.** These hold for each step of a game in play. They reach as far as the bytes that are queued for each connection.

- Nothing that a cloud types, and no cloud's leaving or rejoining, sends a villager anything but the finished sky, after the wind. Nothing that a villager does reaches the clouds until it ends the round. So talk stays on its side.
- What a villager or a seatless visitor is sent doesn't depend on a message that's still hidden, a half-made sky or a smeared sign. That covers the start, connecting, every command, including `look`, `history`, `dictionary` and `rejoin`, every refusal, hanging up and running out of time. Which clouds are connected shows only if the game ends because none is, and how long they've been silent only if it ends for that.
- Until a set is added or practice is cut short, the clouds can't tell who has typed `more` or `ready`. Their news, their `look` and their refusals stay the same, and no clock restarts.
- Until a game ends for silence, the clouds' news, `look` and refusals don't depend on how often time has run out on the villagers.
- Each player is queued all of their own side's news, and none of the other's, unless they've fallen too far behind or their connection is closing. A key gives the seat that it's recorded for, and a wrong one gives none.

Only tested: the lobby, that keys are random, that no two connections share an outbox, that the clouds are told their keys and the first message and turn, that their `look` leaves nothing out, the wording, the farewell, and moving lines between the sockets and the room. One test plays the whole server twice, with different secrets and generated moves, and compares the outsiders' bytes. Nothing checks *when* a sky arrives.

**Rounds.**

- A game starts just when it has three to eight players, with someone on each side.
- During a game, someone with no seat who types `join`, `start` or a command that needs a seat gets the refusal that points to `rejoin`.
- No message comes up twice, and each part of a test message has appeared in an earlier round. A game that's played out has at most 24 rounds, of which just the last six are tests. No test comes before round 4.
- `more` and `enough` are accepted just from villagers, in the first or second set. A request lasts until it's taken back or its set ends, even if its villager leaves.
- A set is added, and both sides are told, just when more than half of the connected villagers are asking as the first or second set ends.
- `ready` and `unready` are accepted just from villagers, during practice. Readiness lasts until it's taken back or its set ends, even if its villager leaves. `ready` and `more` take each other back, so nobody is both ready and asking.
- Practice is cut short, and both sides are told, just when three things hold as a practice round ends: its set has rounds left, it's round 3 or later, and every connected villager is ready, with at least one connected. The six tests come next.
- The messages and wind still to come change only when a set is added or practice is cut short.
- Only the cloud whose turn it is can add a sign, and turns go round in order. The wind smears at most one sign, and leaves the others as they were.
- Only villagers can vote, and each has one vote.
- A round ends just when a vote or a villager's leaving settles it, so that every connected villager has voted and one message leads, or when time runs out with a vote cast. Once a vote is cast, no move, leaving or rejoining restarts its clock.
- A game ends for silence just when time runs out for the tenth time in a row on the awaited side, with one of them connected and no vote cast. Just an added sign, a new round, or that side's `say` or `rejoin` restarts the count. So if nobody does anything, the round or the game is over once time has run out ten times.
- A round's record has the message and wind that were dealt, the four signs that were added, and the message with the most votes, or on a tie the one with the oldest vote. It never changes afterward.

Only tested: that the game starts with the players who are seated, that the server notices a dropped connection, that it measures time correctly, and that a shutdown closes no vote. So is the rest of the deal: that a set or a test can always be found, that a whole set shows each part twice, that each test could be any of four messages or more, and what each seed deals.

**The dictionary.**

- It counts the last twelve finished rounds, or all if there are fewer, or else those from the round that was asked for.
- During a game, `dictionary` is answered from the finished rounds alone, goes to nobody else, and changes nothing in the game. It's refused just to someone with no seat, or for a number that isn't a finished round's.
- Each link's counts and round numbers are exact for the rounds that are counted. It has at least two supporting rounds, which are at least two thirds of those that had its sign or its meaning.
- Every meaning that has such a sign gets just one link: to the sign with the largest share, and the simplest of those that tie.
- A link is firm just when it has three rounds or more, a share of five sixths or more, and no other meaning came up in exactly its meaning's rounds. It names such a meaning just when there is one.
- A meaning is listed as too seldom just when it came up in fewer than two counted rounds, and as unsettled just when it came up more often and has no link.

Only tested: how a dictionary is printed, including "Counted from", the "perhaps" on each link that isn't firm and the order of its lists, how often chance makes a link, that the round you type is the one it's asked for, and the score.

Reading commands, seating, slow readers and shutdown are only tested, on a simulated network. test/run.stet plays a whole game of eight on real sockets, and test/full.stet rejoins a server that's full of strangers. The proofs are about calls that return, and don't rule out a panic. That's why `stet prove` lists eight functions under "Assumed": each is a call that the server makes, or only repeats one.
