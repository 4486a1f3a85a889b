# Reviews

## 2027-01-08, at 98a4cda
No bug found.

### What was tried
All of it ran on the built server, over real sockets.
- 400 random pieces of three to five players, with notes, signals, pauses, drops, returns and quits. Every turn, refusal, revealed note and score agreed with a model of README.md's rules.
- Pauses together with a late note, a stand-in that plays at once, the last gong and a restart of the server. A pause sent right beside a resume, 20,000 times.
- Using up a seat's returns or a room's joins, which kept no other seat from returning. Four players flooded a listener who read nothing for 40 seconds, and the listener stayed connected.
- Capitals, tabs, CR LF, bytes that aren't text, lines of 256 and 257 bytes, and names such as `pause` and `1`. Taking a seat back from a connection partway through a line, and closing or resetting straight after `quit`.
- A full server of 2,987 paused rooms, all resumed together. Each stand-in played within 0.4 seconds of its limit.

### For the owner to decide
README.md or NOTES.md allows each of these, but each could hurt a player. The worst comes first. Unless it says otherwise, ann, bob and cy have just started a piece, with `--turn-time 2s`.
1. **A pause doesn't save the piece if the whole group drops.** ann pauses, and then all three are cut off. Under 3 seconds later the piece is abandoned, and bob's key gets `no: that key holds no seat.` So at the usual limit, friends who pause to restart the router that they share have a minute to get back. The ticket says "During a pause, time doesn't run out", with no exception, and speaks of two minutes to reconnect. This is the first open question in NOTES.md. Should such a piece be kept longer?
2. **With no pause, a group that drops may have no time to come back.** With `--turn-time 4s`, all three were cut off 3.9 seconds into beat 2, and the piece was abandoned 0.1 seconds later. The ticket on returns asks for that. Should they have a full time limit, as they do during a pause?
3. **One silent player can hold a room for good.** ann pauses and stays connected, and bob and cy quit. When they and di join, they only listen: `resume` gets `no: you're only listening to this piece.`, and `start` gets `no: a piece is under way.` They have to use another room. This is the third open question in NOTES.md, and strains its rule 7.
4. **A player can put off their own turn for good, and the others can't stop it.** On his beat 2, bob sent `pause` and `resume` together every 1.5 seconds. No stand-in played in 9 seconds, and there was no pause left for the others to end. The limit on pauses never comes into it. Is that fine among people who trust each other?
5. **A pause lets a key be guessed at for longer.** One connection tried 100,000 wrong keys in 0.12 seconds, on loopback. At that rate, an hour has about 1 chance in 1,000 of finding a given seat's key, and a paused piece can now last all night. The ticket leaves wrong keys as they are.
6. **A full server keeps no place for a return.** Once idle members had filled it, bob's `rejoin` with the right key got `bye: the server is full.` Having no limit on idling is already settled, but that was before seats could be held.
