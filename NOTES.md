# Notes

## Open questions
SPEC.md is a brief, so the instruments, cards and scoring in README.md are our own. These are the choices that the owner is likeliest to want otherwise.

- **Does a beat follow the clock?** Here it doesn't. A beat waits for its players, up to a time limit, since people type at different speeds.
- **What happens to the turns of a player who is late or gone?** No turn may be skipped, so a stand-in plays them. A player who reconnects listens until the next piece, because a name alone doesn't show whose hand it was.
- **May players talk?** There's no chat, since naming your cards would undo the hidden notes.

## Rules that must always hold
1. Whose turn it is follows from the beat and the pace alone, and nobody plays out of turn.
2. Only the drummer changes the pace, and the change begins only at the next gong.
3. None of my turns is skipped or repeated, even across a change of pace.
4. Nobody sees my hand, and nobody sees my note until all the notes of that beat are in.
5. I can only play a card that I hold, and I always have a full hand.
6. The score is what the revealed notes earned, and joining a meeting never costs us points.
7. A player who is silent or gone can't hold up the piece for good.
