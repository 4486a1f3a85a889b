// Proves that a late note does its player no harm. Nothing calls this code.
import ./command { Name }
import ./mail { Mail }
import ./room { Room }
import ./score { Note }

spec fn is_awaited(hall: Room, name: Name) -> Bool {
  hall.performance is some(current)
    and current.seat_of(name) is some(seat)
    and current.piece.awaits(seat)
}

spec fn holds(hall: Room, name: Name, note: Note) -> Bool {
  hall.performance is some(current)
    and current.seat_of(name) is some(seat)
    and current.piece.parts[seat].holds(note)
}

fn send(edit hall: Room, name: Name, note: Note, now: MonotonicTime) {
  var mail = Mail()
  hall.play(edit mail, name, note, now) catch _ {}
}

// The note that follows a time-out moves no card, on any beat and at any pace. If it's the player's
// turn again, they can take it at once with any card that they held.
pub fn a_late_note_costs_nothing(
  edit hall: Room,
  name: Name,
  late_note: Note,
  next_note: Note,
  times: [MonotonicTime; 3],
) -> ProofOnly<Bool> fails nothing {
  proved require is_awaited(hall, name) and not hall.is_on_a_break()
  claim result

  var mail = Mail()
  hall.time_out(edit mail, times[0])
  spec timed_out = hall
  send(edit hall, name, late_note, times[1])
  spec refused = hall
  send(edit hall, name, next_note, times[2])

  proof_only(
    identical(refused.performance?.piece, timed_out.performance?.piece)
      and identical(hall.performance?.piece, refused.performance?.piece)
        != (is_awaited(timed_out, name) and holds(timed_out, name, next_note))
  )
}
