// Every line that the server sends, apart from the `no:` lines in refusals.stet and the `help:`
// lines in help.txt. Other modules only decide who is told which line. Each begins with a word and
// a colon, which a bot can go by, and has no newline.
import ./command { Name }
import ./piece { Face, Part, Piece, Reveal, cycle_count, max_players, min_players }
import ./rhythm { Beat, Pace, Pulse, gong_beat }
import ./score { Targets }
import ./rejoin_key { RejoinKey }

// These open and close a connection.

pub const welcome = "welcome: Meeting at the Gong. Type help, or join ROOM NAME."
pub const farewell = "bye: thanks for playing."
pub const not_a_command = "bye: that isn't a command. Connect again, and type help."
pub const taken_back = "bye: your seat was taken back by another connection."
pub const fell_behind = "bye: you fell too far behind."
pub const line_too_long = "bye: that line is too long."
pub const silent_too_long = "bye: you were silent for too long."
pub const server_full = "bye: the server is full."
pub const shutting_down = "bye: the server is shutting down."

// These tell of a room.

pub fn joins(name: Name, members: [Name]) -> Text { "room: {name} joins. {roll_call(members)}" }

pub fn leaves(name: Name, members: [Name]) -> Text { "room: {name} leaves. {roll_call(members)}" }

pub fn cut_off(name: Name) -> Text { "room: {name} is cut off. The seat is held." }

pub fn back(name: Name) -> Text { "room: {name} is back." }

pub fn here(members: [Name]) -> Text { "room: {roll_call(members)}" }

fn roll_call(members: [Name]) -> Text { "Here: {members.join(", ")}." }

pub const wait_for_players: Text = "wait: a piece needs {min_players} to {max_players} players."
pub const wait_for_next_piece = "wait: a piece is under way. You can listen, and play in the next."
pub const ready = "ready: type start when everyone is here."

// The rest tell of a piece. `names` has the name in each seat.

pub fn lineup(piece: Piece, names: [Name]) -> Text {
  players =
    List.filled_by(names.size, seat => "{names[seat]} on {piece.parts[seat].instrument.name}")
  "piece: {players.join(", ")}."
}

// Only `Roster.tell_key` may use this.
pub fn own_key(room_name: Name, name: Name, key: RejoinKey) -> Text {
  "key: if you're cut off, connect again and type rejoin {room_name} {name} {key.expose()}"
}

pub fn cycle(piece: Piece) -> Text {
  pulse = piece.pulse
  ahead = if piece.targets.get(pulse.cycle) is some(next) {
    "After the gong, it's {either(next)}."
  } else {
    "This is the last."
  }

  "cycle: {pulse.cycle} of {cycle_count}, {pulse.pace.name} pace. Meet on {either(piece.aim())}. {ahead}"
}

pub fn call(piece: Piece, awaited: [Name]) -> Text {
  gong = if piece.pulse.beat == gong_beat { ", the gong," } else { "" }
  "beat: {piece.pulse.beat}{gong} waits for {awaited.join(", ")}."
}

pub fn played(name: Name, awaited: [Name]) -> Text {
  "in: {name} has played. Waiting for {awaited.join(", ")}."
}

pub fn stood_in_for(name: Name) -> Text { "in: a stand-in has played for {name}." }

pub fn pauses(name: Name) -> Text {
  "time: {name} pauses the time limit. Any player can type resume."
}

pub fn resumes(name: Name) -> Text { "time: {name} resumes. This beat has its full time again." }

pub const paused = "time: paused. Any player can type resume."

pub fn signal(pulse: Pulse) -> Text {
  "drum: after the gong, the pace goes from {pulse.pace.name} to {pulse.next_pace.name}."
}

pub fn outcome(shown: Reveal, names: [Name], total: Int) -> Text {
  var plays = List<Text>()
  for seat, entry in shown.notes {
    if entry is some(note) { plays.push("{names[seat]} {note}") }
  }

  is_gong = shown.pulse.beat == gong_beat
  heard = "{if is_gong { "gong" } else { "heard" }}: {plays.join(", ")}."
  met = score.meeting(shown.played(), shown.targets) else {
    return if is_gong { "{heard} Nobody meets. Score {total}." } else { heard }
  }

  who = if met.size == names.size { "Everyone meets" } else { "{met.size} players meet" }
  "{heard} {who} on {met.note}, for {shown.points} points. Score {total}."
}

// The cycle so far, with a row for each player and a column for each beat.
pub fn board(faces: [Face], pulse: Pulse, total: Int, names: [Name]) -> List<Text> {
  numbers = spaced(List.filled_by(gong_beat, at => at + 1))
  var lines: List<Text> = ["look: beat     {numbers}  Score {total}."]
  for seat, face in faces {
    cells = List.filled_by(gong_beat, at => cell(face, pulse, at + 1)).join(" ")
    lines.push("look: {face.instrument.name.pad_end(8)} {cells}  {names[seat]}")
  }

  lines
}

fn cell(face: Face, pulse: Pulse, beat: Beat) -> Text {
  if face.line[beat - 1] is some(note) { return "{note}" }
  if not rhythm.is_due(face.instrument, pulse.pace, beat) { return "." }
  if beat != pulse.beat { return "_" }
  if face.has_played { "#" } else { "?" }
}

pub fn ending(piece: Piece) -> Text {
  "end: {piece.score} points. {verdict(piece.score / piece.parts.size)} Type start to play again."
}

pub const abandoned = "end: the piece is abandoned."

table verdict(points_per_player: Int) -> Str {
  23..=999 => "Fit for the palace!"
  16..=22  => "The whole village came to listen."
  8..=15   => "A promising rehearsal."
  else     => "The gong rang alone."
}

// The next three show a hand, so only `Performance.show_hand` may use them.

pub fn own_part(part: Part, pace: Pace) -> Text {
  beats = rhythm.turns(part.instrument, pace)
  noun = if beats.size == 1 { "beat" } else { "beats" }
  "part: you play the {part.instrument.name} on {noun} {spaced(beats)}. You hold {spaced(part.hand())}."
}

pub fn own_turn(piece: Piece, part: Part) -> Text {
  "turn: play one of {spaced(part.hand())}. Meet on {either(piece.aim())}."
}

pub fn own_hand(part: Part) -> Text { "hand: {spaced(part.hand())}" }

fn either(targets: Targets) -> Text { "{targets.first} or {targets.second}" }

fn spaced(numbers: [Int]) -> Text { numbers.map(number => "{number}").join(" ") }
