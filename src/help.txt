help: Three to five of you play 6 cycles of 8 beats, and share one score.
help: Each instrument has its own beats, and everyone plays on beat 8, the gong.
help: On your turn, play a note. It stays hidden until the whole beat is in.
help: If time runs out, a stand-in plays, and your next note is refused as late.
help: If you're cut off, your seat is held. Keep your key: line, to get back in.
help: A cycle has two target notes. To meet, play the same target on the same beat.
help: Early notes can hint at which target you mean, but keep one for the gong!
help: A meeting before the gong earns 1 point for each player in it. At the gong:
help:   pace     if everyone meets   if only some do
help:   fast     5 each              0
help:   medium   4 each              1 each
help:   slow     3 each              2 each
help: Each step slower doubles the turns of the bonang and the saron.
help: Commands:
help:   join ROOM NAME   enter a room, or open a new one
help:   rejoin ROOM NAME KEY
help:                    take your seat back, in place of join
help:   start            begin a piece
help:   play 5, or 5     play a note from your hand
help:   faster, slower   as the drummer, change the pace from the next gong on
help:   pause            stop the time limit for a break, while play goes on
help:   resume           end anyone's pause, and give this beat its full time again
help:   look             show the cycle: . rest, _ to come, ? awaited, # face down
help:   quit             leave
