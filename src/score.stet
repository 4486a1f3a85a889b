// The notes, and what they earn when they're played together.
import ./rhythm { Pace }

// The five notes of the slendro scale, which is numbered without a 4.
pub type Note = Int where it is 1 | 2 | 3 | 5 | 6

pub const scale: List<Note> = [1, 2, 3, 5, 6]

// Either note will do, so the players have to settle on one without speaking.
pub data Targets { first: Note, second: Note } where first != second

pub fn Targets.has(self, note: Note) -> Bool { note == @first or note == @second }

pub data Meeting { note: Note, size: Size }

// The largest group of two or more who landed on the same target. A tie goes to the first target.
pub fn meeting(notes: [Note], targets: Targets) -> Meeting? {
  claim if result is some(met) {
    targets.has(met.note) and met.size == notes.count(note => note == met.note) and met.size >= 2
  }

  claim notes.count(note => note == targets.first) <= (result?.size else 1)
  claim notes.count(note => note == targets.second) <= (result?.size else 1)
  claim if result is some(met) and met.note == targets.second {
    notes.count(note => note == targets.first) < met.size
  }

  first = Meeting { note: targets.first, size: notes.count(note => note == targets.first) }
  second = Meeting { note: targets.second, size: notes.count(note => note == targets.second) }
  larger = if second.size > first.size { second } else { first }
  if larger.size >= 2 { larger } else { none }
}

// The points for each player in a meeting. The faster the pace, the more rides on everyone meeting.
pub table stake(is_gong: Bool, pace: Pace, is_everyone: Bool) -> Size {
  false | _       | _     => 1
  true  | :fast   | true  => 5
  true  | :fast   | false => 0
  true  | :medium | true  => 4
  true  | :medium | false => 1
  true  | :slow   | true  => 3
  true  | :slow   | false => 2
}

// What the notes of one beat earn.
pub fn points(notes: [Note], targets: Targets, is_gong: Bool, pace: Pace) -> Int {
  claim 0 <= result <= 5 * notes.size
  claim if not notes.any(note => targets.has(note)) { result == 0 }

  // Each slower pace moves a point from the stake for everyone to the stake for some.
  spec largest = max(notes.count_of(targets.first), notes.count_of(targets.second))
  spec gong_stake = if largest == notes.size { 5 - Int(pace) } else { Int(pace) }
  claim result == if largest < 2 { 0 } else if is_gong { largest * gong_stake } else { largest }

  met = meeting(notes, targets) else return 0
  met.size * stake(is_gong, pace, met.size == notes.size)
}

// A player in any seat who lands on a target never leaves the group worse off than by missing both.
pub proof fn landing_never_costs(
  before: [Note],
  after: [Note],
  landed: Note,
  missed: Note,
  targets: Targets,
  is_gong: Bool,
  pace: Pace,
) {
  require before.size + after.size < 5, targets.has(landed), not targets.has(missed)

  claim points(before + [landed] + after, targets, is_gong, pace)
    >= points(before + [missed] + after, targets, is_gong, pace)
}

// From any seat, no note earns more than joining the meeting that the others have made. That
// includes the other target.
pub proof fn joining_never_costs(
  before: [Note],
  after: [Note],
  instead: Note,
  targets: Targets,
  is_gong: Bool,
  pace: Pace,
) {
  require before.size + after.size < 5

  claim if meeting(before + after, targets) is some(met) {
    points(before + [met.note] + after, targets, is_gong, pace)
      >= points(before + [instead] + after, targets, is_gong, pace)
  }
}
