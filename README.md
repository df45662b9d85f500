# A Language Made of Weather

This is a server for a cooperative game of three to eight players, who connect over TCP. The players divide into clouds and villagers. The clouds are given a message, such as "hide the sheep at the river", and have only weather to say it with. The villagers see the sky and vote on what it meant. No sign means anything until the group makes it, and the game ends with the dictionary that they seem to have invented.

It's for players who trust each other, on a trusted network. Nothing is encrypted. Nothing stops a cloud from signaling by when a sky arrives, a player from opening a second connection, strangers from taking seats or filling the server, or a client from flooding the others with lines.

## Your first round

Build the server and start it. The seed makes it deal the message that's shown here.

    stet build
    tmp/main --listen 127.0.0.1:9000 --seed 7

Open three more terminals, and run a plain line client in each, such as `nc 127.0.0.1 9000`. Below, `>` marks what you type.

Type `join clouds` in the first, and then `join villagers` in the second and the third. The server names you Cirrus, Ada and Bram. Cirrus starts the game, and makes a sky of four signs. Your key will differ.

    > start
    If you lose your connection, come back with: rejoin 0123456789abcdef0123456789abcdef

    == Round 1 of 12: practice ==
    Tell the village: guard the lanterns at the market.
    [ .        | .        | .        | .        ]  Your turn: rain, fog, thunder, snow, sun, hail?
    > thunder
    [ thunder  | .        | .        | .        ]  Your turn: rain, fog, thunder, snow, sun, hail?
    > sun
    [ thunder  | sun      | .        | .        ]  Your turn: rain, fog, thunder, snow, sun, hail?
    > sun
    [ thunder  | sun      | sun      | .        ]  Your turn: rain, fog, thunder, snow, sun, hail?
    > rain
    [ thunder  | sun      | sun      | rain     ]  The villagers look up, and begin to argue.

The villagers see only the finished sky. Ada types `vote guard lanterns river`, and Bram agrees with her. This is his screen:

    [ thunder  | sun      | sun      | rain     ]  What does it mean?
    Type: vote gather/hide/guard sheep/apples/lanterns river/hill/market
    Ada votes: guard the lanterns at the river.
    > vote guard lanterns river
    Bram votes: guard the lanterns at the river.
    [ thunder  | sun      | sun      | rain     ]  meant: guard the lanterns at the market.
    The village chose: guard the lanterns at the river. So close: two parts got through.

Everyone is shown those last two lines, and round 2 begins.

## Running a game

One run of the server is one game. At the end, or on Ctrl-C, it prints the dictionary and exits.

- `--listen` is required. To let other machines in, use `--listen :9000`.
- `--patience 90s` changes how long a turn or a vote may take. The default is three minutes, and the least is `1s`.
- `--seed 7` deals the same messages and wind each time, given the same number of practice rounds. Leave it out for a new deal.

| Type | To |
|-|-|
| `join`, `join clouds`, `join villagers` | take a seat, or change sides before the game |
| `start` | begin, once there are three to eight players and someone on each side |
| `rain`, `fog`, `thunder`, `snow`, `sun`, `hail` | add that sign, if you're the cloud whose turn it is |
| `vote hide sheep river` | guess, if you're a villager |
| `more`, `enough` | ask for another set of practice, or take that back, if you're a villager |
| `ready`, `unready` | ask to skip the rest of practice, or take that back, if you're a villager |
| `say WORDS` | talk to your own side |
| `look`, `history` | see this round again, or every sky so far |
| `dictionary`, `dictionary from 4` | see your language so far |
| `rejoin KEY` | take your seat back, with the key that you were given at the start |
| `help`, `quit` | read the rules, or leave |

A message is an action (gather, hide, guard), a thing (sheep, apples, lanterns) and a place (river, hill, market). With nine meanings and six kinds of weather, you'll need order or pairs. The clouds take turns adding signs, and in about one round of three the wind smears one, which the villagers see as `~~~~` until their vote closes.

Six rounds of practice are followed by six tests, which are scored. Each test is a new combination of parts that you've met.

If you lose your connection during a game, connect again and type `rejoin KEY`. Until you do, `join`, `start` and any command that needs a seat remind you of that.

## The finer rules

### Practice

Practice comes in sets of six rounds. At any moment in the first or second set, a villager may type `more`. If more than half of the connected villagers are asking as that set ends, another is added. So a game of whole sets has 12, 18 or 24 rounds.

At any moment in practice, a villager may type `ready`. If every connected villager is ready as a round ends, practice is cut short and the six tests follow, numbered straight on, as in "Round 9 of 14". Practice lasts at least three rounds, or the last test could be known without its sky. The villagers are told of that minimum whenever one types `ready` in round 1 or 2.

`more` and `ready` take each other back, and each lasts to the end of its set unless it's taken back. `look` shows the villagers who is asking and who is ready. The clouds only hear of it if a set is added or cut short.

### Silence

If time runs out ten times in a row on the side that's awaited, everyone is told that it has fallen silent, and the game ends with the dictionary so far. Only an added sign, a new round, or that side's `say` or successful `rejoin` restarts the count. If the awaited side has nobody connected, once is enough. Either way, a vote that has been cast stands instead, and the game goes on.

### The dictionary

The dictionary links signs to meanings, and an entry reads:

    hail = APPLES
        in 5 of 6 skies with that sign, and 5 of 5 messages with "apples"
        rounds 1, 3, 8, 11, 12; understood in 3

A link's share is the rounds that had both its sign and its meaning, among those that had either. It's marked "perhaps" below three rounds or a share of five sixths. Chance can still make a link: in twelve rounds, random weather gets about two, and in about one game of ten it gets one with no "perhaps".

If two meanings came up in exactly the same counted rounds, no sky could tell them apart. So both links are marked "perhaps", and each ends with a line like `always came with "apples", so the sign may mean either`. Meanings with no link come last: under "No sign has settled for", or under "Came up too seldom to tell" if they were in fewer than two counted rounds.

A dictionary counts the last twelve finished rounds, so that early fumbling doesn't bury the language that you end with. `dictionary from N` counts from round N instead, however many rounds that is. Either is sent to you alone. If a dictionary leaves out a finished round, it says which it counted.

NOTES.md has the remaining rules.

## What's proved

`stet prove` proves these for every game. The proofs are about calls that return, so they don't rule out a panic. That's what its "Assumed" line refers to.

- **The villagers get only weather.** During a game, nothing that a cloud does sends a villager anything but the finished sky, in which the wind smears at most one sign. What's queued for a villager or a visitor doesn't depend on a hidden message, a half-made sky or a smeared sign. That the clouds are gone or silent shows only if the game ends for it.
- **The village is private too.** Nothing that a villager does reaches the clouds until it ends the round. Who is asking or ready shows only if practice changes, and the village's silence only if it ends the game.
- **Each player keeps to their role.** A game starts just when it has three to eight players, with someone on each side. Only the cloud whose turn it is can add a sign, and only villagers can vote, with one vote each. A wrong key gives no seat.
- **A round ends just when its vote is settled, or time runs out with a vote cast.** It records the message that was dealt, the sky that was made and the leading vote, and that record never changes.
- **Every test is a new message, made of parts that have already come up.** No message comes up twice. A game that's played out ends with exactly six tests, and none comes before round 4.
- **Practice and silence follow the rules above.** A set is added, practice is cut short, or a game ends early just when those say.
- **The dictionary is exact.** It counts the rounds described above, and each link's counts and round numbers are right for them. Each meaning gets its best sign if any fits well enough, and the rules above decide which links are in doubt and where the other meanings are listed. Asking for it uses only finished rounds, and changes nothing in the game.

## What's only tested

`stet test --scripts` runs the tests. Many play the whole server on a simulated network, including the first round above, and the two scripts in test/ use real sockets.

- **The connections** are only tested: reading commands, sending what's queued to the right player, slow readers, noticing a hang-up, a full server, the farewell and shutting down.
- **The start** is only tested: the flags, the lobby, that the game begins with those who are seated, that keys are random, and that the clouds get their keys, first message and first turn.
- **The clock's measuring of time** is only tested. Nothing checks when a sky arrives.
- **The rest of the deal** is only tested: that a set or a test can always be found, that a whole set shows each part twice, that each test could be any of four messages or more, how often the wind blows, and what each seed deals.
- **What players read** is only tested: the wording, the score, that the clouds' `look` leaves nothing out, and how a dictionary is printed, including "perhaps" and that it starts from the round you typed. So is how often chance makes a link.
