# Notes

## Open questions
None. SPEC.md is a brief, so the instruments, cards and scoring in README.md are our own.

## Rules that must always hold
1. Whose turn it is follows from the beat and the pace alone, and nobody plays out of turn.
2. Only the drummer changes the pace, and the change begins only at the next gong.
3. None of my turns is skipped or repeated, even across a change of pace.
4. Nobody sees my hand, and nobody sees my note until all the notes of that beat are in.
5. I can only play a card that I hold, and I always have a full hand.
6. The score is what the revealed notes earned, and joining a meeting never costs us points.
7. A player who is silent or gone can't hold up the piece for good.
8. What I'm told of turns, notes and points is what happened, and no reply overtakes what came before it.
9. Each piece is dealt afresh, so no earlier piece tells me anyone's cards.
10. Nobody can flood me out of my seat.
11. After a stand-in has played for me, the next note that I send in that piece never leaves my hand, unless I've rejoined since.
12. That refusal never costs me a turn: I can send a note again at once, and it's treated as usual.
13. If my time has never run out in this piece, no note of mine is refused as late. Nor is one refused for a turn before I rejoined.
14. Only my key takes my seat or shows my hand. Nobody else is told it, and it says nothing of any card or other key.
15. My seat answers to one connection at a time. Once I'm back, my old connection can't play, signal or quit for me, or see anything new, and its ending doesn't cut me off.
16. If I'm back before time next runs out in the room, being cut off has cost me no turn and no card.
17. While the time limit is paused, I lose no turn to it.
18. A pause or a resume moves no card, and changes nobody's turn.
19. Nobody without my key can use up my returns.
20. If we're all cut off, and one of us is back within the time allowed, the piece is as we left it. If nobody is, it ends.
21. My key works for as long as I'm in the room, and never afterwards.
22. However many rooms strangers leave behind, the server keeps no more than its limit, and my key still gets me back.

## Other rules
- The server is for people who trust each other. Rooms don't lock, and a member is never dropped for being idle. So anyone who knows a room's name can take its free places, start a piece or use up its joins, and idle members can fill the server, which keeps no spare connection for a return. One person's dropped pieces can take every free room.
- There's no chat. A message passed in a name, such as `bob_has_5_5`, is the players' own affair.
- Names of rooms and players are 1 to 16 letters, digits or `_`. Capitals in any command are read as lower case.
- A room holds five people, counting listeners and players who are cut off, and is forgotten when the last one leaves. To change rooms, connect again.
- A room admits 20 joins at once, and then 10 a second. Anyone beyond that is asked to try again.
- A `rejoin` that's refused changes nothing.
- Someone who has yet to play in the room has no key, so they can't take their place back from a connection that has died.
- Players first take the instruments in the order that they joined.
- Each player has a shuffled deck of their own, with three of each note. A played card goes to its bottom.
- A beat waits for its players, up to the time limit, and doesn't follow the clock. A beat on which nobody plays isn't called.
- A note can't be taken back, and nor can a signal. A signal is refused in the last cycle.
- A signal that arrives while the gong still waits for notes begins at that gong, which is scored at the old pace.
- When equal groups meet on the two targets, the lower note is the one that's announced.
- A stand-in plays at once for a player who has quit, or whose time has run out since they were cut off, and within a second of the time limit for one who is late. It saves targets for the gong, where it prefers the one that the cycle has heard more, and it never signals. Its revealed card may hint at the hand, which is fine.
- The refusal of a late note comes before any other, and only a note uses it up. If several turns ran out, one note is refused, and the line names the latest beat. The `turn:` line follows if the beat is waiting for that player, and otherwise the `hand:` line. Nobody else is told.
- A player who quits and joins again listens until the next piece, because a name alone doesn't show whose hand it was.
- A player is cut off even if it's the server that closes their connection. A `join` under their name is told that the seat is held, even in a full room.
- A `rejoin` with the wrong number of words is told how to type it, even inside a room. A word that couldn't be a name or a key is just a wrong one.
- A connection whose seat is taken back is first sent the lines that were already waiting for it.
- If time runs out on a turn after its player has rejoined, their next note is refused as late, even if the turn was called before.
- A pause outlasts the player who typed it, whether they quit or are cut off. Someone who joins during a pause only learns of it by `look`.
- A room's players share its limit on pauses. If all who are connected stay silent during a pause, its listeners wait for as long as they do.
- A piece is abandoned within a second after the time allowed, and a key works until then. Listeners don't keep a piece from being abandoned.
- A connection that has died counts as connected until the server sees it end. Until then, time runs out as usual, and a return gives the beat no more.
- A connection is closed for a line over 256 bytes, for falling 32 KB behind in reading, for reading nothing for a minute while the server waits to send, or for 10 minutes of silence outside a room or partway through a line. Outside a room, it's also closed for a line that isn't a command.
