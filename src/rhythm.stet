// Whose turn it is: the instruments, the paces, and the pulse that moves from beat to beat.

pub const gong_beat = 8  // The last beat of every cycle.

pub type Beat = Int where 1 <= it <= gong_beat

// A group of n players has the first n. Those who play seldom also draw seldom, so they hold more.
pub table Instrument | hand_size: Size {
  kendang            | 4
  bonang             | 4
  gong               | 6
  kenong             | 5
  saron              | 4
}

pub const drum: Instrument = :kendang

pub type Pace = fast | medium | slow

pub table is_due(instrument: Instrument, pace: Pace, beat: Beat) -> Bool {
  :kendang | _       | 3 or 6 or 8      => true
  :gong    | _       | 8                => true
  :kenong  | _       | 4 or 8           => true
  :bonang  | :fast   | 4 or 8           => true
  :bonang  | :medium | 2 or 4 or 6 or 8 => true
  :bonang  | :slow   | _                => true
  :saron   | :fast   | 8                => true
  :saron   | :medium | 4 or 8           => true
  :saron   | :slow   | 2 or 4 or 6 or 8 => true
  _        | _       | _                => false
}

// Everyone meets at the gong.
claim every instrument: Instrument, pace: Pace { is_due(instrument, pace, gong_beat) }

// The drum plays three, three and two. The others keep an even step, and each slower pace halves
// that of the bonang and the saron.
claim every instrument: Instrument, pace: Pace, beat: Beat {
  is_due(instrument, pace, beat) == match instrument {
    :kendang => beat % 3 == 0 or beat == 8
    :gong => beat % 8 == 0
    :kenong => beat % 4 == 0
    :bonang => beat % (4 >> Int(pace)) == 0
    :saron => beat % (8 >> Int(pace)) == 0
  }
}

// The beats of one cycle on which an instrument plays.
pub fn turns(instrument: Instrument, pace: Pace) -> List<Beat> {
  claim every beat: Beat { result.has(beat) == is_due(instrument, pace, beat) }

  var beats = List<Beat>()
  for beat in 1..=gong_beat {
    if is_due(instrument, pace, beat) { beats.push(beat) }
  }

  beats
}

// Whether anyone plays on this beat. The answer is the same for a group of any size, since every
// group has these two instruments.
pub fn is_called(pace: Pace, beat: Beat) -> Bool {
  claim result == any instrument: Instrument { is_due(instrument, pace, beat) }

  is_due(:kendang, pace, beat) or is_due(:bonang, pace, beat)
}

pub type Signal = faster | slower

pub table Pace.after(self, signal: Signal) -> Pace? {
  :fast   | :faster => none
  :fast   | :slower => :medium
  :medium | :faster => :fast
  :medium | :slower => :slow
  :slow   | :faster => :medium
  :slow   | :slower => none
}

// A signal always changes the pace, which is how a Pulse can tell that one has been given.
claim every pace: Pace, signal: Signal { pace.after(signal) != pace }

// A signal moves the pace by one step, unless there's none to move to.
claim every pace: Pace, signal: Signal, next: Pace {
  (pace.after(signal) == next) == (Int(next) - Int(pace) == if signal is :slower { 1 } else { -1 })
}

pub type PaceRefusal = already_signaled | no_such_pace

// Where a piece has got to. `next_pace` differs from `pace` once a change has been signaled.
pub type Pulse {
  pub readonly cycle: Int,  // counted from 1
  pub readonly beat: Beat,
  pub readonly pace: Pace,
  pub readonly next_pace: Pace,
}
  claim @cycle >= 1 and is_called(@pace, @beat)

pub fn first_pulse() -> Pulse {
  claim result.cycle == 1 and result.pace == :medium and result.next_pace == :medium
  claim every beat: Beat {
    if beat < result.beat { not is_called(result.pace, beat) }
  }

  Pulse { cycle: 1, beat: first_called(:medium, from: 1), pace: :medium, next_pace: :medium }
}

// Sets the pace of the next cycle. It can't be taken back, since the others plan by it.
pub fn Pulse.signal(edit self, signal: Signal) fails PaceRefusal {
  claim @cycle == old @cycle and @beat == old @beat and @pace == old @pace
  claim succeeds == (old @next_pace == @pace and @pace.after(signal) is not none)
  claim if succeeds { @pace.after(signal) == @next_pace } else { @next_pace == old @next_pace }

  if @next_pace != @pace { fail PaceRefusal.already_signaled }
  @next_pace = @pace.after(signal) else fail PaceRefusal.no_such_pace
}

// Moves to the next beat on which anyone plays.
pub fn Pulse.advance(edit self) {
  claim follows(self, old self)

  self = if @beat == gong_beat {
    Pulse { ..self, cycle: @cycle + 1, beat: first_called(@next_pace, from: 1), pace: @next_pace }
  } else {
    Pulse { ..self, beat: first_called(@pace, from: @beat + 1) }
  }
}

// `later` comes straight after `earlier`: no beat with a turn is passed over, and the pace changes
// only at the gong, to the one that was signaled.
pub spec fn follows(later: Pulse, earlier: Pulse) -> Bool {
  later.next_pace == earlier.next_pace
    and if earlier.beat == gong_beat {
      later.cycle == earlier.cycle + 1 and later.pace == earlier.next_pace and every beat: Beat {
        if beat < later.beat { not is_called(later.pace, beat) }
      }
    } else {
      later.cycle == earlier.cycle
        and later.pace == earlier.pace
        and later.beat > earlier.beat
        and every beat: Beat {
          if earlier.beat < beat < later.beat { not is_called(later.pace, beat) }
        }
    }
}

// The instrument has no turn that's after `earlier` and before `later`.
pub spec fn rests_between(instrument: Instrument, earlier: Pulse, later: Pulse) -> Bool {
  is_new_cycle = earlier.beat == gong_beat and later.cycle == earlier.cycle + 1
  (is_new_cycle or (later.cycle == earlier.cycle and later.beat >= earlier.beat))
    and every beat: Beat {
      if (is_new_cycle or earlier.beat < beat) and beat < later.beat {
        not is_due(instrument, later.pace, beat)
      }
    }
}

fn first_called(pace: Pace, from: Beat) -> Beat {
  claim result >= from and is_called(pace, result)
  claim every beat: Beat {
    if from <= beat < result { not is_called(pace, beat) }
  }

  var beat = from
  while not is_called(pace, beat) { beat += 1 }
  beat
}
