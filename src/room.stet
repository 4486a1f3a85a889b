// A room of up to five people, who play one piece after another.
import random
import ./command { Name }
import ./mail { Mail }
import ./performance { Performance }
import ./piece { max_players, min_players }
import ./rhythm { Signal }
import ./score { Note }

pub type Refusal = room_full | name_taken | too_few | under_way | no_piece | only_listening

// `members` is in the order in which they'll take the instruments of the next piece.
pub type Room { pub readonly members: List<Name> = [], performance: Performance? = none }
  claim @members.size <= max_players

pub fn new() -> Room { Room {} }

pub fn Room.join(edit self, edit mail: Mail, name: Name) fails Refusal {
  if @members.has(name) { fail Refusal.name_taken }
  if @members.size >= max_players { fail Refusal.room_full }
  @members.push(name)
  mail.announce("room: {name} joins. {@roll_call()}")
  if @performance is not none {
    mail.whisper(name, "wait: a piece is under way. You can listen, and play in the next.")
  } else if @members.size >= min_players {
    mail.announce("ready: type start when everyone is here.")
  } else {
    mail.whisper(name, "wait: a piece needs {min_players} to {max_players} players.")
  }
}

pub fn Room.leave(edit self, edit mail: Mail, name: Name) {
  @members.retain(member => member != name)
  mail.announce("room: {name} leaves. {@roll_call()}")
  edit current = @performance else return
  current.vacate(edit mail, current.seat_of(name) else return)
  @clear_if_finished()
}

fn Room.roll_call(self) -> Text { "Here: {@members.join(", ")}." }

pub fn Room.start(edit self, edit mail: Mail, edit rng: random.Rng) fails Refusal {
  if @performance is not none { fail Refusal.under_way }
  if @members.size < min_players { fail Refusal.too_few }
  @performance = performance.begin(edit mail, @members, edit rng)

  // Next time, everyone moves up an instrument, so that each has a turn at the drum.
  @members = @members[1..] + @members[..1]
}

pub fn Room.play(edit self, edit mail: Mail, name: Name, note: Note) {
  edit current = @performance else fail Refusal.no_piece
  current.play(edit mail, current.seat_of(name) else fail Refusal.only_listening, note)
  @clear_if_finished()
}

pub fn Room.signal(edit self, edit mail: Mail, name: Name, signal: Signal) {
  edit current = @performance else fail Refusal.no_piece
  current.signal(edit mail, current.seat_of(name) else fail Refusal.only_listening, signal)
}

pub fn Room.look(self, edit mail: Mail, name: Name) {
  current = @performance else return mail.whisper(name, "room: {@roll_call()}")
  current.look(edit mail, name)
}

pub fn Room.is_overdue(self, now: MonotonicTime, turn_time: Duration) -> Bool {
  @performance is some(current) and now - current.called_at >= turn_time
}

pub fn Room.stop_waiting(edit self, edit mail: Mail) {
  edit current = @performance else return
  current.stop_waiting(edit mail)
  @clear_if_finished()
}

fn Room.clear_if_finished(edit self) {
  if @performance is some(current) and (current.piece.is_over() or current.is_deserted()) {
    @performance = none
  }
}
