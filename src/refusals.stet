// What a player is told when a command is refused.
import ./piece
import ./rhythm
import ./room

pub table of_room(refusal: room.Refusal) -> Str {
  :too_many_rooms => "the server has too many rooms. Try again later"
  :room_full      => "that room is full"
  :name_taken     => "someone in that room has that name"
  :seat_held      => "that seat is held. Type rejoin ROOM NAME KEY"
  :wrong_key      => "that key holds no seat"
  :too_busy       => "too many have just joined that room. Try again in a moment"
  :too_few        => "a piece needs at least 3 players"
  :under_way      => "a piece is under way"
  :no_piece       => "no piece is under way"
  :only_listening => "you're only listening to this piece"
  :already_paused => "the time limit is already paused"
  :not_paused     => "the time limit isn't paused"
  :pausing_often  => "there have just been too many pauses. Try again in a moment"
}

pub table of_play(refusal: piece.PlayRefusal) -> Str {
  :not_your_turn  => "it isn't your turn"
  :already_played => "your note for this beat is already in"
  :not_in_hand    => "you don't hold that note"
}

pub table of_signal(refusal: piece.SignalRefusal) -> Str {
  :not_the_drummer => "only the drummer can change the pace"
  :last_cycle      => "the piece ends at the next gong"
}

pub table of_pace(refusal: rhythm.PaceRefusal) -> Str {
  :already_signaled => "you've already signaled in this cycle"
  :no_such_pace     => "the pace can't go any further that way"
}
