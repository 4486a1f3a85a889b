# Notes

## Open questions
None. SPEC.md is a brief, so the instruments, cards and scoring in README.md are our own.

## Rules that must always hold
1. Whose turn it is follows from the beat and the pace alone, and nobody plays out of turn.
2. Only the drummer changes the pace, and the change begins only at the next gong.
3. None of my turns is skipped or repeated, even across a change of pace.
4. Nobody sees my hand, and nobody sees my note until all the notes of that beat are in.
5. I can only play a card that I hold, and I always have a full hand.
6. The score is what the revealed notes earned, and joining a meeting never costs us points.
7. A player who is silent or gone can't hold up the piece for good.
8. What I'm told of turns, notes and points is what happened, and no reply overtakes what came before it.
9. Each piece is dealt afresh, so no earlier piece tells me anyone's cards.
10. Nobody can flood me out of my seat.
11. After a stand-in has played for me, the next note that I send in that piece never leaves my hand.
12. That refusal never costs me a turn: I can send a note again at once, and it's treated as usual.
13. If my time has never run out in this piece, no note of mine is refused as late.

## Other rules
- The server is for people who trust each other. Rooms don't lock, and a member is never dropped for being idle. So anyone who knows a room's name can take its free places, start a piece or use up its arrivals, and idle members can fill the server.
- There's no chat. A message passed in a name, such as `bob_has_5_5`, is the players' own affair.
- Names of rooms and players are 1 to 16 letters, digits or `_`. Capitals in any command are read as lower case.
- A room holds five people, counting listeners, and is forgotten when the last one leaves. To change rooms, connect again.
- A room admits 20 arrivals at once, and then 10 a second. Anyone beyond that is asked to try again.
- Players first take the instruments in the order that they joined.
- Each player has a shuffled deck of their own, with three of each note. A played card goes to its bottom.
- A beat waits for its players, up to the time limit, and doesn't follow the clock. A beat on which nobody plays isn't called.
- A note can't be taken back, and nor can a signal. A signal is refused in the last cycle.
- A signal that arrives while the gong still waits for notes begins at that gong, which is scored at the old pace.
- When equal groups meet on the two targets, the lower note is the one that's announced.
- A stand-in plays at once for a player who has left, and within a second of the time limit for one who is late. It saves targets for the gong, where it prefers the one that the cycle has heard more, and it never signals. Its revealed card may hint at the hand, which is fine.
- The refusal of a late note comes before any other, and only a note uses it up. If several turns ran out, one note is refused, and the line names the latest beat. The `turn:` line follows if the beat is waiting for that player, and otherwise the `hand:` line. Nobody else is told.
- A player who reconnects listens until the next piece, because a name alone doesn't show whose hand it was.
- A piece is abandoned when all of its players have left.
- A connection is closed for a line over 256 bytes, for falling 32 KB behind in reading, for reading nothing for a minute while the server waits to send, or for 10 minutes of silence outside a room or partway through a line. Outside a room, it's also closed for a line that isn't a command.
