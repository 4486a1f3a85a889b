// The notes, and what they earn when they're played together.
import ./rhythm { Pace }

// The five notes of the slendro scale, which is numbered without a 4.
pub type Note = Int where it is 1 | 2 | 3 | 5 | 6

pub const scale: List<Note> = [1, 2, 3, 5, 6]

// Either note will do, so the players have to settle on one without speaking.
pub data Targets { first: Note, second: Note } where first != second

pub fn Targets.has(self, note: Note) -> Bool { note == @first or note == @second }

pub data Meeting { note: Note, size: Size }

// The largest group of two or more who landed on the same target. A tie goes to the first target.
pub fn meeting(notes: [Note], targets: Targets) -> Meeting? {
  claim if result is some(met) {
    targets.has(met.note) and met.size == notes.count(note => note == met.note) and met.size >= 2
  }

  claim notes.count(note => note == targets.first) <= (result?.size else 1)
  claim notes.count(note => note == targets.second) <= (result?.size else 1)

  first = Meeting { note: targets.first, size: notes.count(note => note == targets.first) }
  second = Meeting { note: targets.second, size: notes.count(note => note == targets.second) }
  larger = if second.size > first.size { second } else { first }
  if larger.size >= 2 { larger } else { none }
}

// The points for each player in a meeting. The faster the pace, the more rides on everyone meeting.
pub table stake(is_gong: Bool, pace: Pace, is_everyone: Bool) -> Size {
  false | _       | _     => 1
  true  | :fast   | true  => 5
  true  | :fast   | false => 0
  true  | :medium | true  => 4
  true  | :medium | false => 1
  true  | :slow   | true  => 3
  true  | :slow   | false => 2
}

// What the notes of one beat earn.
pub fn points(notes: [Note], targets: Targets, is_gong: Bool, pace: Pace) -> Int {
  claim 0 <= result <= 5 * notes.size
  claim if not notes.any(note => targets.has(note)) { result == 0 }

  met = meeting(notes, targets) else return 0
  met.size * stake(is_gong, pace, met.size == notes.size)
}

// A player who lands on a target never leaves the group worse off than by missing both.
pub proof fn landing_never_costs(
  others: [Note],
  landed: Note,
  missed: Note,
  targets: Targets,
  is_gong: Bool,
  pace: Pace,
) {
  require others.size < 5, targets.has(landed), not targets.has(missed)

  claim points(others + [landed], targets, is_gong, pace)
    >= points(others + [missed], targets, is_gong, pace)
}
