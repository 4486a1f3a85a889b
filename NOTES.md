# Notes

## Open questions
SPEC.md is a brief, so the instruments, cards and scoring in README.md are our own. These are the choices that the owner is likeliest to want otherwise.

- **Does a beat follow the clock?** Here it doesn't. A beat waits for its players, up to a time limit, since people type at different speeds.
- **What happens to the turns of a player who is late or gone?** No turn may be skipped, so a stand-in plays them. A player who reconnects listens until the next piece, because a name alone doesn't show whose hand it was. A code given at `join` could let them have the seat back. A stand-in's choice also hints at the hand, since before the gong it plays the lowest card that isn't a target.
- **Should a note that's just too late be refused?** A note counts for the beat that's waiting when it arrives. So if a stand-in has just played beat 6 for the bonang, the note that was meant for it is played at the gong, and can't be taken back. The server can't tell that from a quick answer. It could refuse a player's notes for a few seconds after their stand-in plays, or have each note name its beat.
- **May players talk?** There's no chat, since naming your cards would undo the hidden notes. But a player can still pass a message by joining a second time, under a name such as `bob_has_5_5`.
- **Will strangers be able to reach the server?** It's built for people who trust each other. Anyone who knows a room's name can take its free places, start a piece, or fill its screens and keep others out by coming and going. A member is never dropped for being idle, so idle members can fill the server. An open server would need rooms that lock, and a limit on idling.

## Rules that must always hold
1. Whose turn it is follows from the beat and the pace alone, and nobody plays out of turn.
2. Only the drummer changes the pace, and the change begins only at the next gong.
3. None of my turns is skipped or repeated, even across a change of pace.
4. Nobody sees my hand, and nobody sees my note until all the notes of that beat are in.
5. I can only play a card that I hold, and I always have a full hand.
6. The score is what the revealed notes earned, and joining a meeting never costs us points.
7. A player who is silent or gone can't hold up the piece for good.
8. What I'm told of turns, notes and points is what happened, and no reply overtakes what came before it.
9. Each piece is dealt afresh, so no earlier piece tells me anyone's cards.
10. Nobody can flood me out of my seat.

## Other rules
- Names of rooms and players are 1 to 16 letters, digits or `_`. Capitals in any command are read as lower case.
- A room holds five people, counting listeners, and is forgotten when the last one leaves. To change rooms, connect again.
- A room admits 20 arrivals at once, and then 10 a second. Anyone beyond that is asked to try again.
- Players first take the instruments in the order that they joined.
- Each player has a shuffled deck of their own, with three of each note. A played card goes to its bottom.
- A beat on which nobody plays isn't called.
- A note can't be taken back, and nor can a signal. A signal is refused in the last cycle.
- A signal that arrives while the gong still waits for notes begins at that gong, which is scored at the old pace.
- When equal groups meet on the two targets, the lower note is the one that's announced.
- A stand-in plays at once for a player who has left, and within a second of the time limit for one who is late. It saves targets for the gong, where it prefers the one that the cycle has heard more, and it never signals.
- A piece is abandoned when all of its players have left.
- A connection is closed for a line over 256 bytes, for falling 32 KB behind in reading, for reading nothing for a minute while the server waits to send, or for 10 minutes of silence outside a room or partway through a line. Outside a room, it's also closed for a line that isn't a command.
