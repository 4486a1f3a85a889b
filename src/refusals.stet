// Every line that begins with `no:`. The server's other lines are in wording.stet and help.txt.
import ./command { BadLine, max_name_size }
import ./piece
import ./rhythm { Beat }

// Why a room turns someone away, or won't do as they ask.
pub type Refusal =
  | too_many_rooms
  | room_full
  | name_taken
  | seat_held
  | wrong_key
  | too_busy
  | too_few
  | under_way
  | no_piece
  | only_listening
  | already_paused
  | not_paused
  | pausing_often

pub table of_room(refusal: Refusal) -> Str {
  :too_many_rooms => "no: the server has too many rooms. Try again later."
  :room_full      => "no: that room is full."
  :name_taken     => "no: someone in that room has that name."
  :seat_held      => "no: that seat is held. Type rejoin ROOM NAME KEY."
  :wrong_key      => "no: that key holds no seat."
  :too_busy       => "no: too many have just joined that room. Try again in a moment."
  :too_few        => "no: a piece needs at least 3 players."
  :under_way      => "no: a piece is under way."
  :no_piece       => "no: no piece is under way."
  :only_listening => "no: you're only listening to this piece."
  :already_paused => "no: the time limit is already paused."
  :not_paused     => "no: the time limit isn't paused."
  :pausing_often  => "no: there have just been too many pauses. Try again in a moment."
}

pub table of_play(refusal: piece.PlayRefusal) -> Str {
  :not_your_turn  => "no: it isn't your turn."
  :already_played => "no: your note for this beat is already in."
  :not_in_hand    => "no: you don't hold that note."
}

pub table of_signal(refusal: piece.SignalRefusal) -> Str {
  :not_the_drummer => "no: only the drummer can change the pace."
  :last_cycle      => "no: the piece ends at the next gong."
}

pub table of_pace(refusal: rhythm.PaceRefusal) -> Str {
  :already_signaled => "no: you've already signaled in this cycle."
  :no_such_pace     => "no: the pace can't go any further that way."
}

pub table of_line(bad_line: BadLine) -> Text {
  :unknown          => "no: that isn't a command. Type help."
  :misused(:join)   => "no: type join ROOM NAME, each of 1 to {max_name_size} letters, digits or _."
  :misused(:rejoin) => "no: type rejoin ROOM NAME KEY."
  :misused(:play)   => "no: type play NOTE, which is one of 1 2 3 5 6."
}

pub const outside_a_room = "no: join a room first."
pub const inside_a_room = "no: you're in a room already."

pub fn too_late(beat: Beat) -> Text {
  "no: too late for beat {beat}, which a stand-in played for you. That note wasn't played."
}
