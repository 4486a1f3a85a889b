# Reviews

## 2027-01-08, at 98a4cda
No bug found.

### What was tried
All of it ran on the built server, over real sockets.
- 400 random pieces of three to five players, with notes, signals, pauses, drops, returns and quits. Every turn, refusal, revealed note and score agreed with a model of README.md's rules.
- Pauses together with a late note, a stand-in that plays at once, the last gong and a restart of the server. A pause sent right beside a resume, 20,000 times.
- Using up a seat's returns or a room's joins, which kept no other seat from returning. Four players flooded a listener who read nothing for 40 seconds, and the listener stayed connected.
- Capitals, tabs, CR LF, bytes that aren't text, lines of 256 and 257 bytes, and names such as `pause` and `1`. Taking a seat back from a connection partway through a line, and closing or resetting straight after `quit`.
- A full server of 2,987 paused rooms, all resumed together. Each stand-in played within 0.4 seconds of its limit.

### For the owner to decide
README.md or NOTES.md allows each of these, but each could hurt a player. The worst comes first. Unless it says otherwise, ann, bob and cy have just started a piece, with `--turn-time 2s`.
1. **A pause doesn't save the piece if the whole group drops.** ann pauses, and then all three are cut off. Under 3 seconds later the piece is abandoned, and bob's key gets `no: that key holds no seat.` So at the usual limit, friends who pause to restart the router that they share have a minute to get back. The ticket says "During a pause, time doesn't run out", with no exception, and speaks of two minutes to reconnect. This is the first open question in NOTES.md. Should such a piece be kept longer?
2. **With no pause, a group that drops may have no time to come back.** With `--turn-time 4s`, all three were cut off 3.9 seconds into beat 2, and the piece was abandoned 0.1 seconds later. The ticket on returns asks for that. Should they have a full time limit, as they do during a pause?
3. **One silent player can hold a room for good.** ann pauses and stays connected, and bob and cy quit. When they and di join, they only listen: `resume` gets `no: you're only listening to this piece.`, and `start` gets `no: a piece is under way.` They have to use another room. This is the third open question in NOTES.md, and strains its rule 7.
4. **A player can put off their own turn for good, and the others can't stop it.** On his beat 2, bob sent `pause` and `resume` together every 1.5 seconds. No stand-in played in 9 seconds, and there was no pause left for the others to end. The limit on pauses never comes into it. Is that fine among people who trust each other?
5. **A pause lets a key be guessed at for longer.** One connection tried 100,000 wrong keys in 0.12 seconds, on loopback. At that rate, an hour has about 1 chance in 1,000 of finding a given seat's key, and a paused piece can now last all night. The ticket leaves wrong keys as they are.
6. **A full server keeps no place for a return.** Once idle members had filled it, bob's `rejoin` with the right key got `bye: the server is full.` Having no limit on idling is already settled, but that was before seats could be held.

## 2027-01-08, a second review, at f01a789
One bug found. It takes a hostile script and a server with little memory, and no bug showed in ordinary play.

### Bug: a stranger's dropped pieces make a right key's `rejoin` panic
**Input.** Run `STET_MEMORY=256M tmp/main --listen 127.0.0.1:7878`, which has the usual time limit and a small container's memory.
1. ann, bob and cy join `hall` and start.
2. Five seconds later, a stranger at another address joins a new room with three connections, types `start` and resets all three. They repeat that with new rooms until a `join` fails, and then stop. On loopback that took 21 seconds and 115,000 rooms.
3. bob is cut off on his beat 2, and sends `rejoin` with his key every 5 seconds.

**The right answer.** `room: bob is back.`, with his turn still waiting. README.md says that a key works until its player quits or the piece ends, and that others' joins don't count against a seat's returns. NOTES.md does let idle members fill the server, but here only ann and cy were connected. Even a full server should say `bye: the server is full.`, and not panic.

**What it did.** For over half a minute, each of bob's eight tries got `welcome:` and then a reset, with no reason given. So did `join yard di`. For each, the server logged `Panic … "the shared state can't grow, because the process is near its memory limit"`. A stand-in played bob's turn, and he only got back once the stranger's pieces began to be abandoned. Those who were already connected could play on. With `128M` it takes 10 seconds. With no such setting, 300,000 of these rooms took 500 MB and nothing failed.

### What else was tried
All of it ran on the built server, over real sockets, and went where the first review didn't.
- 359 random pieces, one after another in 50 rooms, with 1,882 real time-outs, 1,636 late notes, drops, returns, quits and listeners who then played. The time limits, late refusals, hands after a return, stand-ins' choices for late players and changes of instrument were as documented, and all members heard the same lines.
- The long limits, on the real clock: a return after a pause of over 10 minutes, 10 minutes of silence outside a room and partway through a line, a slow typist, a minute without reading, and the usual time limit.
- A client that closes only its sending side, a last line with no newline, a byte at a time, an HTTP request, and first lines such as `JOIN HALL HTTP`. Taking a seat from a connection that had stopped reading, with a note and a `quit` still queued.
- Odd values of both options, a port in use, and freezing the server past the time limit while notes and pauses arrived. None of those players lost a turn.
- 5,000 more deals. The notes and the keys' characters were even, and no key came twice.
- Floods of blank lines, `help`, `look` and wrong keys from 60 connections. Three of the four delayed nothing. In two runs of five, wrong keys from a player's own address held up their new connection for 6 seconds, until the flood ended. That looks like the listener holding off callers, so it isn't counted as a bug.

### For the owner to decide
These follow the six above. The tickets, README.md or NOTES.md allow each.

7. **A dead connection can keep its own player out of the next piece.** In a room of five, cy's connection went silent in the last cycle but stayed open, as when Wi-Fi is lost. The piece ended. On a new connection, her key got `no: that key holds no seat.`, `join hall cy` got `no: someone in that room has that name.`, and another name got `no: that room is full.` The next `start` seated the silent connection, which alone is told the new key. Should a key last until that connection has been heard from again, or has closed?
8. **A drop just as a piece starts costs the whole piece.** bob's connection was reset after `start`, before he had read his `key:` line. `join` told him that his seat was held, for a key that he never saw, and under another name he could only listen. README.md says that a lost key can't be replaced.
9. **A late note can be spent in the next piece.** Time ran out on cy at the last gong, and ann typed `start` at once. cy's `5`, meant for that gong, was played on beat 2 from her new hand. The ticket on late notes asks for that.
