# Meeting at the Gong

Meeting at the Gong is a cooperative card game for three to five players, inspired by gamelan. Each instrument takes turns at its own rate, the drummer changes the pace, and you all try to land on the same note when the gong sounds. This program is the game's server. It deals the cards, calls each turn and keeps the score, and players reach it with any line-by-line TCP client.

## Your first piece
Build the server and start it:

    stet build
    tmp/main --listen 127.0.0.1:7878

Open three more terminals, one for each player, and run `nc 127.0.0.1 7878` in each. Then type these lines, in this order:

1. In the first, ann types `join hall ann`, which opens a room called `hall`.
2. In the second, bob types `join hall bob`.
3. In the third, cy types `join hall cy`.
4. bob types `start`, as anyone in the room could.
5. bob has the first turn, and types one of the notes on his `turn:` line.

This is bob's terminal. He typed the three lines that have no colon.

    welcome: Meeting at the Gong. Type help, or join ROOM NAME.
    join hall bob
    room: bob joins. Here: ann, bob.
    wait: a piece needs 3 to 5 players.
    room: cy joins. Here: ann, bob, cy.
    ready: type start when everyone is here.
    start
    piece: ann on kendang, bob on bonang, cy on gong.
    key: if you're cut off, connect again and type rejoin hall bob 7k2mq9xd
    cycle: 1 of 6, medium pace. Meet on 1 or 3. After the gong, it's 3 or 6.
    part: you play the bonang on beats 2 4 6 8. You hold 1 2 3 5.
    beat: 2 waits for bob.
    turn: play one of 1 2 3 5. Meet on 1 or 3.
    1
    hand: 2 3 5 6
    heard: bob 1.
    beat: 3 waits for ann.

The notes to meet on and the cards in bob's hand depend on the deal, and so does the note that he can play. His key is random too. Everything else will be as shown, if he plays within a minute. Nobody else plays on beat 2, so his note is revealed at once, on the `heard:` line. Now ann has a `turn:` line, and play goes on in the same way.

## The rules
A piece is 6 cycles of 8 beats, and beat 8 is the gong. You hold a private hand of the notes 1, 2, 3, 5 and 6. On each of your beats, you play one face down and draw another. When all of the beat's notes are in, they're revealed together.

| Instrument | Plays with | Hand | Beats when fast | Medium | Slow |
|-|-|-|-|-|-|
| kendang, the drum | any group | 4 | 3 6 8 | 3 6 8 | 3 6 8 |
| bonang | any group | 4 | 4 8 | 2 4 6 8 | all |
| gong | any group | 6 | 8 | 8 | 8 |
| kenong | four or five | 5 | 4 8 | 4 8 | 4 8 |
| saron | five | 4 | 8 | 4 8 | 2 4 6 8 |

Each cycle has two target notes. Two or more players **meet** when they play the same target on the same beat, and only the largest such group scores. Either target will do, and you can't talk, so listen: a target that's played early hints at which one to choose, but it also spends a card that you may want at the gong.

| Points for each player in the meeting | Fast | Medium | Slow |
|-|-|-|-|
| Before the gong | 1 | 1 | 1 |
| At the gong, if everyone meets | 5 | 4 | 3 |
| At the gong, if only some do | 0 | 1 | 2 |

A piece begins at the medium pace. Once in a cycle, the drummer may signal one step faster or slower, which begins after the next gong and lasts until it's changed. Slow gives more draws and hints, and fast is all or nothing. You can see the next cycle's targets, so plan ahead.

You share one score. 8 points a player is promising, 16 is good, and 23 is fit for the palace. For the next piece, everyone moves up an instrument.

## Commands
| Command | What it does |
|-|-|
| `join ROOM NAME` | Enters a room, or opens a new one |
| `rejoin ROOM NAME KEY` | Takes your seat back, in place of `join` |
| `start` | Begins a piece with everyone in the room |
| `play 5`, or just `5` | Plays a note from your hand |
| `faster`, `slower` | The drummer's signal |
| `pause`, `resume` | Stops the time limit for a break, or starts it again |
| `look` | Shows the cycle so far, and your hand |
| `help`, `quit` | Prints the rules, or leaves |

Someone who joins during a piece is a listener, and plays in the next.

Here the drummer looks, and then plays the last note of a gong. `.` is a rest, `_` a turn to come, `?` a note that's awaited and `#` one that's face down.

    look
    cycle: 1 of 6, medium pace. Meet on 1 or 2. After the gong, it's 1 or 6.
    look: beat     1 2 3 4 5 6 7 8  Score 0.
    look: kendang  . . 1 . . 3 . ?  ann
    look: bonang   . 5 . 5 . 3 . #  bob
    look: gong     . . . . . . . #  cy
    turn: play one of 1 5 6 6. Meet on 1 or 2.
    1
    hand: 3 5 6 6
    gong: ann 1, bob 1, cy 1. Everyone meets on 1, for 12 points. Score 12.

## The time limit
A beat waits a minute for its players, and then a stand-in plays for whoever is late. A stand-in also plays every turn of a player who has quit, without waiting.

### Late notes
Once time has run out on your turn, the next note that you send in that piece is refused, however much later it comes, so that a late note isn't spent on your next beat:

    no: too late for beat 6, which a stand-in played for you. That note wasn't played.

You keep your cards, the time limit runs on, and the note after that is treated as usual. The server can't tell a late note from a quick answer. So if you weren't typing late, you have to type one note twice, and a second late note would be played. A player who rejoins begins afresh. So does everyone in a new piece, where a note that was meant for the last gong may be played.

### Taking a break
Any player can type `pause` on any beat, whether or not it's their turn, and everyone is told:

    time: bob pauses the time limit. Any player can type resume.

So long as a player is connected, time then doesn't run out, on this beat or later ones. Notes and signals are taken as usual, so play goes on until it reaches whoever is away. A stand-in that plays without waiting still does. `look` and a return say that the time limit is paused.

Any player can type `resume`, and the current beat then has its full time again. A pause also ends with its piece. Listeners can neither pause nor resume.

## If you're cut off
When your first piece in a room starts, you alone are told a key of 8 random letters or digits, on the `key:` line. It works any number of times, during pieces and between them, until you leave the room. Each later `start` tells you the same key, and whoever next joins under your name gets a new one when they first play. Whoever has your key has your seat, and a lost key can't be replaced.

If your connection ends between pieces, you leave the room. If it ends during a piece, other than by `quit`, you're cut off and your seat is held:
- You still count toward the room's five and keep your place in `Here:`, and nobody can join under your name.
- A beat waits for you as for anyone. Once time runs out on a turn of yours while you're cut off, a stand-in plays your later turns without waiting, until you're back. Each new drop gets that one wait.
- If you're still cut off when the piece ends, you leave the room.

To come back, connect again and type the `rejoin` command from your `key:` line. Everyone is told that you're back. You get what `look` shows, and none of the lines that you missed. You have the seat as it stands, with its cards, any face-down note and any signal. Neither a drop nor a return ends a pause.

You can rejoin even if the server thinks that your old connection is alive. You keep your place, and the old connection is told goodbye and closed. A wrong room, name or key gets `no: that key holds no seat.`, and you can try again.

### If everyone is cut off
While no player is connected, time doesn't run out on any turn. You have one full time limit to come back, counted from when the last player went. If the piece is paused, you have 10 minutes, or one time limit if that's longer. After that the piece is abandoned, even if someone is listening. It's abandoned at once if a stand-in is already playing every player's turns without waiting.

When the first of you is back, the current beat has its full time again, which isn't announced. No other return gives it more time.

## Running a server
`--listen` is the address that players connect to. `--turn-time 20s` changes the time limit, which has to be at least a second. The server exits with 2 for a bad option, and with 1 for any other failure, such as a port that's in use.

Anyone who can reach the port can join any room that has space. Nothing is encrypted or saved.

The server keeps 5,000 rooms at most, counting those with nobody connected. A `join` that would open one more gets `no: the server has too many rooms. Try again later.`, and the connection stays open. Existing rooms work as usual, and none is closed to make space. With a piece for five in each of 5,000 rooms, the server needs about 20 MB, besides its connections. Setting `STET_MEMORY=128M` leaves enough for those rooms, and admits 512 connections.

So that nobody can flood a room, it takes 20 joins at once and then 10 a second. Its pauses have a limit of the same size, and so do each key's returns. Beyond a limit, you're asked to try again in a moment. Each is counted separately, and a new piece doesn't renew it. Nothing limits resumes or wrong keys. NOTES.md has the smaller rules and the other limits.

## What's proved, and what's only tested
`stet prove --thorough` runs the proofs, and `stet test --thorough --scripts` runs the tests.

These are proved, for every deal and every order of moves:
- **Turns.** Each instrument plays on the beats in the table, and no turn is skipped or repeated. A note is accepted exactly when the beat is waiting for that player and they hold the card, unless it's refused as late. Only the drummer can signal, and the pace changes only at the gong.
- **Cards and points.** A hand is always full, and the notes that are revealed are the ones that were laid down. The score grows by the points in the table, and no note earns more than joining the others' meeting.
- **Secrets.** A hand is only read to show it to its holder, or to choose their stand-in's card. What you're told by a look, a signal, a return, the refusal of your note or another player's note that isn't the beat's last doesn't depend on anyone else's hidden cards.
- **Time-outs.** A time-out ends the piece or moves it to a later beat, and costs a connected player no more than the turn that was waiting. If time ran out on your turn, your next note in that piece is refused as late unless you've rejoined, and no other note is. The refusal moves no card.
- **Pauses.** While a player is connected, a paused time limit never runs out. Any player can resume, and nothing else ends a pause while the piece goes on. Neither command changes a card or a turn.
- **Drops.** A player who is cut off loses no turn and no card until time next runs out. With no player connected, time is up exactly when the time allowed for a return has passed.
- **Keys.** A rejoin succeeds exactly when it has that player's key and the key has a return left. Once it's given, a key lasts just as long as its holder is in the room, and is only read to tell it to them or to check a rejoin.
- **Connections.** A connection plays, signals, pauses and resumes only under its own name, and a room's lines are queued only for those whom they're addressed to. Once a connection has been replaced, it can change no room, and is queued no new lines from one.
- **Rooms.** The server never keeps more than 5,000, and no join changes or closes another room.

The proofs don't cover how long a reply takes, and they say nothing of a call that panics or never returns. Indexes and sums that aren't proved safe are checked at run time, and a failure there undoes the move.

These are only tested:
- **What's typed and told.** Each command is read as it was typed and reaches its sender's room, and `quit` takes out its sender. Each line says what happened and arrives once and in order. The lines that the proofs leave out give away no hidden card. A plain model of the game predicts every line, through scripted and random pieces.
- **The clock.** A beat waits for just its time limit, and the server notices within a second when any time is up.
- **Chance.** Decks, targets and keys are random and fresh, and each is drawn separately.
- **Smaller rules.** Tests cover the size of each hand, the card that a stand-in chooses, the change of instruments, and that a late note's refusal is remembered from one line to the next.
- **The server around the game.** Tests cover its options, connections that are lost or replaced, players who act at the same moment, the limits on floods and connections, and 5,000 rooms in 128 MB.

## The code
| In src/ | What it holds |
|-|-|
| `rhythm`, `score`, `piece`, `stand_in` | These are the rules of the game, and the stand-in's choice of card. |
| `performance`, `time_limit` | A performance is a piece with people in its seats. It calls their turns, and its time limit says when it has waited long enough. |
| `room`, `roster`, `rejoin_key`, `throttle` | A room takes each command, and starts and ends pieces. Its roster has the members and their keys, and its throttles stop floods. |
| `command`, `mail` | These read what a player types, and collect who is to be told what. |
| `refusals`, `help.txt`, `wording` | The `no:` lines are in the first, the `help:` lines in the second, and every other line in the third. |
| `main`, `state`, `talk`, `timekeeper` | These are the server: its options, the state that connections share, one connection's loop, and the timer. |
| `room_specs`, `performance_specs` | These define the terms that those two modules' claims use. |
| `secrecy`, `lateness` | These prove that cards stay hidden, with the claims at the top of `main`, and that a late note costs nothing. |
| `main.tests`, `scenes/` | These test the whole server on a simulated network. `scenes/referee.tests` is the plain model. |

A module's own tests are beside it, and the scripts in test/ run the built server on real sockets.
