// One game, from the deal to the last gong.
//
// A part's `deck` and `face_down` are the game's secrets. They're private to this module, and reach
// the rest of the program only through `Part.hand`, `Piece.reveal` and the refusal of a card that
// isn't held. main.stet and secrecy.stet prove where they can go from there.
import random
import ./rhythm { Beat, Instrument, Pace, Pulse, Signal, gong_beat, is_due }
import ./score { Note, Targets }

pub const min_players = 3
pub const max_players = 5
pub const cycle_count = 6
const deck_size = 15

// One player's share of a piece.
pub type Part {
  pub readonly instrument: Instrument,
  pub readonly line: [Note?; gong_beat] = [none; gong_beat],  // what this cycle has revealed so far
  deck: List<Note>,  // The hand is the top of the deck, and a played card goes to the bottom.
  face_down: Note? = none,
}
  claim @deck.size == deck_size
  // A deck always has three of each note.
  claim every note: Note { @deck.count_of(note) == 3 }

pub fn Part.hand(self) -> List<Note> {
  claim result.size == @instrument.hand_size
  claim every note: Note { result.has(note) == @holds(note) }
  claim is_permutation(result, @deck[..@instrument.hand_size]) and result.is_sorted()

  @deck[..@instrument.hand_size].sorted()
}

pub spec fn Part.holds(self, note: Note) -> Bool { @deck[..@instrument.hand_size].has(note) }

pub spec fn Part.has_deck_of(self, other: Part) -> Bool { @deck == other.deck }

pub fn Part.has_played(self) -> Bool { @face_down is not none }

// All that the room can see of a part.
pub data Face { instrument: Instrument, line: [Note?; gong_beat], has_played: Bool }

pub fn Part.face(self) -> Face {
  Face { instrument: @instrument, line: @line, has_played: @has_played() }
}

// A seat is a position in `parts`.
pub type Piece {
  pub readonly pulse: Pulse,
  pub readonly targets: List<Targets>,  // for each cycle
  pub readonly parts: List<Part>,
  pub readonly score: Int = 0,
}
  claim @targets.size == cycle_count and min_players <= @parts.size <= max_players
  claim every seat, part in @parts { Int(part.instrument) == seat }
  // No note is played out of turn.
  claim every part in @parts {
    if part.face_down is not none { is_due(part.instrument, @pulse.pace, @pulse.beat) }
  }
  // No turn is skipped or played early: a part has a note on just those past beats that were its
  // own.
  claim every part in @parts { has_kept_time(part, @pulse) }

spec fn has_kept_time(part: Part, pulse: Pulse) -> Bool {
  every beat: Beat {
    (part.line[beat - 1] is not none)
      == (beat < pulse.beat and is_due(part.instrument, pulse.pace, beat))
  }
}

pub fn deal(player_count: Int) -> Piece {
  require min_players <= player_count <= max_players
  claim result.parts.size == player_count and result.score == 0 and result.pulse.cycle == 1
  claim result.pulse == rhythm.first_pulse()
  claim every part in result.parts { part.face_down is none }

  // A tie goes to the first target, which has to be the lower.
  claim every pair in result.targets { pair.first < pair.second }

  var targets = List<Targets>(), parts = List<Part>()
  for _ in 0..cycle_count {
    var rng = fresh_rng()
    pair = rng.sample(score.scale, 2).sorted()
    targets.push(Targets { first: pair[0], second: pair[1] })
  }

  for seat in 0..player_count {
    var deck = score.scale + score.scale + score.scale, rng = fresh_rng()
    rng.shuffle(edit deck)
    parts.push(Part { instrument: Instrument.all[seat], deck })
  }

  Piece { pulse: rhythm.first_pulse(), targets, parts }
}

// A generator's output can be used to predict the rest of it, so each is used for just one draw.
fn fresh_rng() -> random.Rng { random.new(Random.bytes(8).load_le64(0)) }

pub fn Piece.faces(self) -> List<Face> { @parts.map(part => part.face()) }

pub fn Piece.is_over(self) -> Bool {
  claim result == (@pulse.cycle > 6)

  @pulse.cycle > cycle_count
}

// The targets of the current cycle.
pub fn Piece.aim(self) -> Targets {
  require not @is_over()

  @targets[@pulse.cycle - 1]
}

// Whether the beat is still waiting for this seat's note.
pub fn Piece.awaits(self, seat: Size) -> Bool {
  require seat < @parts.size

  part = @parts[seat]
  not @is_over() and is_due(part.instrument, @pulse.pace, @pulse.beat) and not part.has_played()
}

// All that has happened since `before` is that this seat has laid a card face down.
pub spec fn Piece.only_laid(self, before: Piece, seat: Size) -> Bool {
  identical(self, Piece { ..before, parts: @parts })
    and @parts.size == before.parts.size
    and every at, part in @parts {
      if at == seat {
        part.line == before.parts[at].line and part.has_played()
      } else {
        part == before.parts[at]
      }
    }
}

pub type PlayRefusal = not_your_turn | already_played | not_in_hand

// Why a note from this seat would be refused, if it is. That turns on no other seat's cards.
pub spec fn Piece.reason_to_refuse(self, seat: Size) -> PlayRefusal {
  if @parts.get(seat) is some(part) and part.has_played() { return :already_played }
  if seat < @parts.size and @awaits(seat) { :not_in_hand } else { :not_your_turn }
}

// Lays a card face down, and draws the next.
pub fn Piece.play(edit self, seat: Size, note: Note) fails PlayRefusal {
  require seat < @parts.size
  spec before = (old @parts)[seat]
  claim succeeds
    == (@pulse.cycle <= cycle_count
      and is_due(before.instrument, @pulse.pace, @pulse.beat)
      and before.face_down is none
      and before.holds(note))
  claim if fails { identical(self, old self) } else { @parts[seat].face_down == note }
  claim if fails PlayRefusal(why) { why == @reason_to_refuse(seat) }
  claim is_permutation(@parts[seat].deck, before.deck)

  // The card leaves the hand for the bottom of the deck, and the others keep their order.
  claim if succeeds {
    before.deck.find(note) is some(at)
      and at < before.instrument.hand_size
      and @parts[seat].deck == before.deck.without(at) + [note]
  }

  // Nothing changes but this seat's secrets, so nothing else can give the note away.
  claim identical(self, Piece { ..old self, parts: @parts }) and @parts.size == (old @parts).size
  claim @parts[seat].line == before.line
  claim every other, part in @parts {
    if other != seat { part == (old @parts)[other] }
  }

  if @parts[seat].has_played() { fail PlayRefusal.already_played }
  if not @awaits(seat) { fail PlayRefusal.not_your_turn }

  edit part = @parts[seat]
  at = part.deck[..part.instrument.hand_size].find(note) else fail PlayRefusal.not_in_hand
  var deck = copy part.deck
  deck.push(deck.remove(at))
  part = Part { ..part, deck, face_down: note }
}

pub type SignalRefusal = not_the_drummer | last_cycle

pub fn Piece.signal(edit self, seat: Size, signal: Signal)
    fails SignalRefusal | rhythm.PaceRefusal {
  require seat < @parts.size
  spec before = old @pulse
  claim succeeds
    == (@parts[seat].instrument == :kendang
      and before.cycle < cycle_count
      and before.next_pace == before.pace
      and before.pace.after(signal) is not none)
  claim if fails { @pulse == before } else { before.pace.after(signal) == @pulse.next_pace }

  // Until the gong, everything goes on as it was.
  claim identical(self, Piece { ..old self, pulse: @pulse })
  claim @pulse.cycle == before.cycle and @pulse.beat == before.beat and @pulse.pace == before.pace

  if @parts[seat].instrument != rhythm.drum { fail SignalRefusal.not_the_drummer }
  if @pulse.cycle >= cycle_count { fail SignalRefusal.last_cycle }
  @pulse.signal(signal)
}

// A finished beat. `notes` has an entry for each seat, which is none for those who rested.
pub data Reveal { pulse: Pulse, targets: Targets, notes: List<Note?>, points: Int }

pub fn Reveal.played(self) -> List<Note> { @notes.filter_map(note => note) }

// Once all of the beat's notes are in, turns them up, scores them and moves to the next beat.
pub fn Piece.reveal(edit self) -> Reveal? {
  spec before = old self
  claim (result is not none)
    == (not before.is_over() and every part in before.parts {
      if is_due(part.instrument, before.pulse.pace, before.pulse.beat) {
        part.face_down is not none
      }
    })

  claim if result is none { identical(self, before) }
  claim @targets == before.targets and @parts.size == before.parts.size
  claim every seat, part in @parts { part.deck == before.parts[seat].deck }
  claim if result is some(shown) {
    rhythm.follows(@pulse, before.pulse)
      and every part in @parts { part.face_down is none }
      and shown.pulse == before.pulse
      and shown.targets == before.targets[before.pulse.cycle - 1]
      and shown.notes == before.parts.map(part => part.face_down)
  }

  // The board shows the notes that were laid down, and no other card.
  claim if result is some(shown) and shown.pulse.beat < gong_beat {
    every seat, part in @parts {
      every at, entry in part.line {
        entry
          == if at == shown.pulse.beat - 1 {
            shown.notes[seat]
          } else {
            before.parts[seat].line[at]
          }
      }
    }
  }

  claim if result is some(shown) {
    @score == before.score + shown.points
      and shown.points == score.points(
        shown.played(),
        shown.targets,
        shown.pulse.beat == gong_beat,
        shown.pulse.pace,
      )
  }

  if @is_over() { return none }
  for seat in 0..@parts.size {
    if @awaits(seat) { return none }
  }

  pulse = @pulse
  targets = @aim()
  notes = @parts.map(part => part.face_down)
  points =
    score.points(notes.filter_map(note => note), targets, pulse.beat == gong_beat, pulse.pace)

  @score += points
  @parts = @parts.map(part => part.turned_up(pulse.beat))
  @pulse.advance()
  Reveal { pulse, targets, notes, points }
}

// The part once this beat has been revealed. The gong clears its line for the next cycle.
fn Part.turned_up(self, beat: Beat) -> Part {
  var line = @line
  if beat == gong_beat { line = [none; gong_beat] } else { line[beat - 1] = @face_down }
  Part { ..self, line, face_down: none }
}
