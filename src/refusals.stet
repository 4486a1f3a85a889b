// What a player is told when a command is refused.
import ./piece
import ./room

pub table of_room(refusal: room.Refusal) -> Str {
  :room_full      => "that room is full"
  :name_taken     => "someone in that room has that name"
  :too_few        => "a piece needs at least 3 players"
  :under_way      => "a piece is under way"
  :no_piece       => "no piece is under way"
  :only_listening => "you're only listening to this piece"
}

pub table of_play(refusal: piece.PlayRefusal) -> Str {
  :not_your_turn  => "it isn't your turn"
  :already_played => "your note for this beat is already in"
  :not_in_hand    => "you don't hold that note"
}
