# Notes

## Rules that must always hold
1. Whose turn it is follows from the beat and the pace alone. Nobody plays out of turn, and none of my turns is skipped or repeated, even across a change of pace.
2. Only the drummer changes the pace, and the change begins only at the next gong.
3. Nobody sees my hand, and nobody sees my note until all the notes of that beat are in. Each piece is dealt afresh, so no earlier piece tells me anyone's cards.
4. I can only play a card that I hold, and I always have a full hand.
5. The score is what the revealed notes earned, and joining a meeting never costs us points.
6. What I'm told of turns, notes and points is what happened, and no reply overtakes what came before it.
7. A player who is silent or gone can't hold up the piece for good, except during a pause, which any player can end.
8. While the time limit is paused, I lose no turn to it. A pause or a resume moves no card, and changes nobody's turn.
9. Once time has run out on my turn, the next note that I send in that piece is refused and stays in my hand, unless I've rejoined since. No other note is refused as late. The refusal never costs me a turn, since I can send a note again at once.
10. Only my key takes my seat, shows my hand or uses up my returns. It works for as long as I'm in the room, and never afterwards. Nobody else is told it, and it says nothing of any card or other key.
11. My seat answers to one connection at a time. Once I'm back, my old connection can't play, signal or quit for me, or see anything new, and its ending doesn't cut me off.
12. If I'm back before time next runs out in the room, being cut off has cost me no turn and no card. If we're all cut off, and one of us is back within the time allowed, the piece is as we left it. If nobody is, it ends.
13. Nobody can flood me out of my seat. However many rooms strangers leave behind, the server keeps no more than its limit, and my key still gets me back.

## Other rules

### Rooms
- Names of rooms and players are 1 to 16 letters, digits or `_`. Capitals in any command are read as lower case.
- A room holds five people, counting listeners, and is forgotten when the last one leaves. To change rooms, connect again.
- Players first take the instruments in the order that they joined.
- A player who quits and joins again listens until the next piece, because a name alone doesn't show whose hand it was.

### Play
- Each player has a shuffled deck of their own, with three of each note. A played card goes to its bottom.
- A beat ends as soon as its notes are in, and a beat on which nobody plays isn't called.
- A note can't be taken back, and nor can a signal. A signal is refused in the last cycle.
- A signal that arrives while the gong still waits for notes begins at that gong, which is scored at the old pace.
- When equal groups meet on the two targets, the lower note is the one that's announced.

### The time limit
- A stand-in plays, or a piece is abandoned, within a second after its time is up. A key works until then.
- A stand-in saves targets for the gong, where it prefers the one that the cycle has heard more, and it never signals. Its revealed card may hint at the hand, which is fine.
- The refusal of a late note comes before any other, and only a note uses it up. If several turns ran out, one note is refused, and the line names the latest beat. The `turn:` line follows if the beat is waiting for that player, and otherwise the `hand:` line. Nobody else is told.
- If time runs out on a turn after its player has rejoined, their next note is refused as late, even if the turn was called before.
- A pause outlasts a player who typed it and then quits. Someone who joins during a pause only learns of it by `look`.

### Returns
- A `join` under the name of a player who is cut off is told that the seat is held, even in a full room.
- A `rejoin` with the wrong number of words is told how to type it, even inside a room. A word that couldn't be a name or a key is just a wrong one. A `rejoin` that's refused changes nothing.
- A connection whose seat is taken back is first sent the lines that were already waiting for it.
- Someone who has yet to play in the room has no key with which to replace a connection that has died. A player who is cut off before they read their first key loses that piece.

### Connections
- A connection that has died counts as connected until the server sees it end.
- The server closes a connection, and so cuts off a player who was using it:
  - for a line over 256 bytes
  - for falling 32 KB behind in reading, or for reading nothing for a minute while the server waits to send
  - for 10 minutes of silence outside a room, or partway through a line
  - for a line that isn't a command, outside a room
  - to make space for a newcomer when the server is full, if it has sent nothing in the 5 seconds or more since it connected, or sooner in a flood of silent connections
- If a full server has no such connection, it's the newcomer who is closed, with `bye: the server is full.` in place of the welcome. No member is closed to make space, and no space is kept for a return.

### Trust
- The server is for people who trust each other. Anyone who knows a room's name can take its free places, start a piece or use up its joins.
- A member is never dropped for being idle, so idle members can fill the server. One person's dropped pieces can take every free room.
- If every connected player stays silent during a pause, the room's listeners wait for as long as they do. A player who keeps pausing and resuming can put off their own turn for good.
- A key can be guessed at for as long as its holder is in the room. At the speed of a local connection, an hour of guesses has about 1 chance in 1,000. Such a flood can also delay new connections from the same address.
- There's no chat. A message passed in a name, such as `bob_has_5_5`, is the players' own affair.
