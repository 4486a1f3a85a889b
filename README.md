# Meeting at the Gong

A cooperative card game for three to five players, inspired by gamelan. Each instrument takes turns at its own rate, the drummer changes the pace, and you all try to land on the same note when the gong sounds. This is its server, which players reach with any line-by-line TCP client.

    stet build
    tmp/main --listen 127.0.0.1:7878

Each player then runs `nc 127.0.0.1 7878`, and types `join hall ann` with a name of their own. Once three are in the room, anyone can type `start`.

A beat waits a minute for its players, and then a stand-in plays for whoever is late. `--turn-time 20s` changes that, and any player can pause it. Anyone who can reach the port can join any room that has space. Nothing is encrypted or saved.

The server keeps 5,000 rooms at most, counting those with nobody connected. A `join` that would open one more gets `no: the server has too many rooms. Try again later.`, and the connection stays open. Existing rooms work as usual, and none is closed to make space. With a piece for five in each of 5,000 rooms, the server needs about 20 MB, besides its connections. `STET_MEMORY=128M` is enough for those rooms, and admits 512 connections.

## How to play
A piece is 6 cycles of 8 beats, and beat 8 is the gong. You hold a private hand of the notes 1, 2, 3, 5 and 6. On each of your beats, you play one face down and draw another. When all of the beat's notes are in, they're revealed together.

| Instrument | Plays with | Hand | Beats when fast | Medium | Slow |
|-|-|-|-|-|-|
| kendang, the drum | any group | 4 | 3 6 8 | 3 6 8 | 3 6 8 |
| bonang | any group | 4 | 4 8 | 2 4 6 8 | all |
| gong | any group | 6 | 8 | 8 | 8 |
| kenong | four or five | 5 | 4 8 | 4 8 | 4 8 |
| saron | five | 4 | 8 | 4 8 | 2 4 6 8 |

Each cycle has two target notes. Two or more players **meet** when they play the same target on the same beat, and only the largest such group scores. Either target will do, and you can't talk, so listen: a target that's played early hints at which one to choose, but it also spends a card that you may want at the gong.

| Points for each player in the meeting | Fast | Medium | Slow |
|-|-|-|-|
| Before the gong | 1 | 1 | 1 |
| At the gong, if everyone meets | 5 | 4 | 3 |
| At the gong, if only some do | 0 | 1 | 2 |

A piece begins at the medium pace. Once in a cycle, the drummer may signal one step faster or slower, which begins after the next gong and lasts until it's changed. Slow gives more draws and hints, and fast is all or nothing. You can see the next cycle's targets, so plan ahead.

You share one score. 8 points a player is promising, 16 is good, and 23 is fit for the palace. For the next piece, everyone moves up an instrument.

Once time has run out on your turn, the next note that you send in that piece is refused, however much later it comes, so that a late note isn't spent on your next beat:

    no: too late for beat 6, which a stand-in played for you. That note wasn't played.

You keep your cards, the time limit runs on, and the note after that is treated as usual. The server can't tell a late note from a quick answer. So if you weren't typing late, you have to type one note twice, and a second late note would be played. Everyone begins each piece afresh, and so does a player who rejoins.

| Command | What it does |
|-|-|
| `join ROOM NAME` | Enters a room, or opens a new one |
| `rejoin ROOM NAME KEY` | Takes your seat back, in place of `join` |
| `start` | Begins a piece with everyone in the room |
| `play 5`, or just `5` | Plays a note from your hand |
| `faster`, `slower` | The drummer's signal |
| `pause`, `resume` | Stops the time limit for a break, or starts it again |
| `look` | Shows the cycle so far, and your hand |
| `help`, `quit` | Prints the rules, or leaves |

Here the drummer looks, and then plays the last note of a gong. `.` is a rest, `_` a turn to come, `?` a note that's awaited and `#` one that's face down.

    look
    cycle: 1 of 6, medium pace. Meet on 1 or 2. After the gong, it's 1 or 6.
    look: beat     1 2 3 4 5 6 7 8  Score 0.
    look: kendang  . . 1 . . 3 . ?  ann
    look: bonang   . 5 . 5 . 3 . #  bob
    look: gong     . . . . . . . #  cy
    turn: play one of 1 5 6 6. Meet on 1 or 2.
    1
    hand: 3 5 6 6
    gong: ann 1, bob 1, cy 1. Everyone meets on 1, for 12 points. Score 12.

## Taking a break
Any player can type `pause` on any beat, their turn or not, and everyone is told:

    time: bob pauses the time limit. Any player can type resume.

Time then doesn't run out, on this beat or later ones. Notes and signals are taken as usual, so play goes on until it reaches whoever is away. A stand-in that plays at once still does. `look` and a return say that the time limit is paused.

Any player can type `resume`, and the current beat then has its full time again. Listeners can neither pause nor resume. Neither command uses up the refusal of a late note, and a pause ends with its piece.

A pause has two limits:
- It lasts as long as you like while a player is connected. If none is, the piece is abandoned 10 minutes after the last one went, or one time limit if that's longer, unless a player is back by then.
- A room takes 20 pauses at once and then 10 a second, and beyond that you're asked to try again in a moment. A `resume` has no such limit.

## If you're cut off
When your first piece in a room starts, you alone are told a key of 8 random letters or digits:

    key: if you're cut off, connect again and type rejoin hall bob 7k2mq9xd

It works any number of times, during pieces and between them, until you leave the room. Each later `start` tells you the same key, and whoever next joins under your name gets a new one when they first play. Whoever has your key has your seat, and a lost key can't be replaced.

If your connection ends during a piece, other than by `quit`, you're cut off and your seat is held:
- You still count toward the room's five and keep your place in `Here:`, and nobody can join under your name.
- A beat waits for you as for anyone. Once time runs out on a turn of yours while you're cut off, a stand-in plays your later turns at once, until you're back. Each new drop gets that one wait.
- While no player is connected, time doesn't run out on any turn. The piece is abandoned one full time limit after the last one went, unless a player is back by then. If it's paused, that's 10 minutes, or one time limit if that's longer.
- The piece is abandoned at once when every player has quit or is being played for at once.
- If you're still cut off when the piece ends, you leave the room. You also leave if your connection ends between pieces.

When you rejoin, everyone is told that you're back. You get what `look` shows, and none of the lines that you missed. You have the seat as it stands, with its cards, any face-down note and any signal, and no note of yours is refused as late for a turn before your return. If no player was connected, the current beat has its full time again, which isn't announced. No other return gives it more time, and neither a drop nor a return ends a pause.

You can rejoin even if the server thinks that your old connection is alive, and between pieces too. You keep your place, and the old connection is told goodbye and closed. A wrong room, name or key gets `no: that key holds no seat.`, and you can try again. Each key admits 20 returns at once and then 10 a second, and beyond that you're asked to try again in a moment. A new piece doesn't renew them. Joins and other players' returns don't count against yours, nor yours against them. A wrong key doesn't count, and nothing limits how many someone may try.

## What's proved, and what's tested
These are proved of the game's rules, for every deal and every order of moves:
- Each instrument's beats, and the points for a meeting, are those in the tables above.
- Until the piece ends, a note is accepted exactly when the beat and the pace make it that seat's turn, it hasn't played on this beat, and it holds the card. The one exception is a note that's refused as late.
- A deck always has three of each note, a hand is always full, and a played card goes to the bottom of its deck.
- No turn is skipped or repeated. A beat ends only when every note that's due is in, and the next is the first on which anyone is due.
- Only the drummer can signal, once in a cycle and by one step. The pace changes only at the gong, and to the one that was signaled.
- Playing a note changes nothing but that player's own cards. The notes that are revealed, and kept for the board, are the ones that were laid down.
- The score grows by just what each revealed beat earns. A meeting is the largest group on one target. No note earns more than joining the others' meeting, and landing on a target never earns less than missing both.

These are proved of a room:
- A note or a signal acts for the seat of the name that it came with. Someone who joins during a piece gets no seat, even under the name of a player who left.
- A piece that's under way is always waiting for a player, and never for one who has quit or is being played for at once. When time runs out, the piece ends or gets to a later beat. The stand-ins never play on forever.
- A player who stays connected only loses a turn when time runs out on it, and each time-out costs just that one turn. Their piece isn't abandoned or replaced before its last gong, whoever else leaves.
- A player who is cut off loses no turn and no card until time next runs out, whatever notes, signals and departures there are. Neither a drop nor a return changes the piece.
- A stand-in only begins to play at once for a player who quits, or whose own turn runs out while they're cut off. When a piece ends, just those who are still cut off leave the room.
- With no player connected, time is up exactly when a full time limit has passed since a player last quit or was cut off, and 10 minutes too if the piece is paused. The time limit leaves the piece alone until then, and then abandons it.
- A return gives the beat its full time again exactly when no player was connected.
- During a pause, no stand-in plays because time ran out. So long as a player is connected, a paused time limit never runs out.
- A pause is accepted exactly when it's from a player, there's no pause already, and the room is within its limit on pauses. Any player's resume ends a pause. Neither changes a card, a turn, a signal or the refusal of a late note.
- A piece begins with no pause. No note, signal, join, departure, drop or return begins one, or ends one while the piece goes on.
- A rejoin succeeds exactly when it has the key that's held under that name, and the key has a return left. A wrong key changes nothing, and always gets the same refusal.
- A key's returns are only spent by a rejoin that succeeds with it, and a new piece doesn't renew them. A rejoin spends none of the room's joins.
- Every player has a key, which stays the same for as long as they're in the room. Nobody outside the room has one, and nor does someone who has just joined. A key is only read to tell it to its own player, and to check a rejoin.
- When time runs out on a player's turn, their next note in that piece is refused as late, unless they've rejoined since. No other note is. The refusal names the latest beat that they missed, moves no card and is told to nobody else.
- A hand is only read to show it to the player who holds it, and to choose their stand-in's card. Neither sends anyone else a line.
- Only a note, a departure or the time limit can turn notes up.
- What you're told by a look, a signal, a return or the refusal of your note doesn't depend on anyone else's deck or face-down note. Nor does what you're told when someone else plays a note that isn't the beat's last.

These are proved of the server:
- It never keeps more than 5,000 rooms. A join is refused for that exactly when it would open one more, and then changes nothing. No join changes or closes another room.
- Only its own limit on returns gets a right key refused, however many rooms there are.
- A room's lines are queued only for the people in that room whom they're addressed to. Once it's in a room, a connection takes lines from its own queue alone, and no reply skips the queue.
- A connection plays, signals, pauses and resumes only under its own name.
- A rejoin needs the key of that name in that room, and the seat then answers to the new connection alone. The old one gets no new lines from the room, and never gets the seat again. Its notes, signals, pauses, resumes, quitting and ending change nothing in any room.

The proofs don't cover how long a reply takes, and they say nothing of a call that panics or never returns. Indexes and sums that aren't proved safe are checked at run time, and a failure there undoes the move.

These are only tested:
- When time runs out: a beat waits for `--turn-time`, a resume or a return with no player connected gives it that long again, and nothing else restarts it, not even a late note.
- That a piece that isn't paused ends even if nobody plays, and that the server notices within a second when the time allowed for a return is up.
- That each command is read as it was typed and reaches its sender's own room, and that `quit` takes out its sender and not someone else.
- That each line says what happened: who is due, who played which note, the points, the verdict and the board. A plain model of the game predicts every line that each member is sent, through scripted and random pieces.
- That the lines for a join, a drop, a departure, a start, a pause, a resume or the end of a beat give away no hidden card.
- That a connection joins or rejoins under the name that it typed, that a lost connection cuts its player off and a replaced one is closed, and that each of its lines reaches it once and in order.
- That the decks and targets are shuffled evenly, and afresh for each piece. Each deck and each pair of targets has 64 random bits of its own, so none says anything of another.
- That each player is told their key, and that keys are random and fresh for each stay in a room. Each has 64 random bits of its own too.
- The size of each hand, the card that a stand-in chooses, and that a stand-in plays only for someone who is late, gone or still cut off after their wait.
- That the server remembers a late note's refusal from one line to the next, and that `help` or a line that isn't a command doesn't use it up.
- That 5,000 rooms fit in 128 MB, with enough to spare for a join or a return.
- The order in which those who are cut off leave, and that their room is then forgotten if it's empty.
- The change of instruments between pieces, the limits on a connection, the sizes of the limits on joins, returns and pauses, that those keep a flood from disconnecting anyone, and players who act at the same moment.

## The code
In src/, `rhythm`, `score` and `piece` are the rules. `performance` and `room` seat people and decide who is told what, in the words of `wording` and `refusals`. `rejoin_key` makes and checks keys. `state`, `talk` and `timekeeper` are the server around them. `secrecy` and the claims at the top of `main` keep the cards and keys hidden, `lateness` proves that a late note costs nothing, and referee.tests is the plain model.
