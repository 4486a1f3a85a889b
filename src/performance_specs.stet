// The terms that the claims about a Performance are written in. None of this runs, and none of it
// should be merged with the code that it checks, or one slip would change both.
part of performance

// The beat is waiting for someone, and for nobody whom a stand-in plays for at once.
pub spec fn Performance.waits_only_for_players(self) -> Bool {
  (any seat in 0..@names.size { @piece.awaits(seat) }) and every seat in 0..@names.size {
    if @piece.awaits(seat) { @presence[seat].is_waited_for }
  }
}

// A note from this seat won't be the beat's last.
pub spec fn Performance.waits_for_another(self, seat: Size) -> Bool {
  @waits_only_for_players()
    and any other in 0..@names.size { other != seat and @piece.awaits(other) }
}

// All that has happened since `before` is that this seat has laid a card face down.
pub spec fn Performance.only_laid(self, before: Performance, seat: Size) -> Bool {
  @names == before.names
    and @presence == before.presence
    and @time_limit.restarted_at == before.time_limit.restarted_at
    and @missed == before.missed
    and @piece.only_laid(before.piece, seat)
}

// All that has happened since `before` is that this seat's next note will no longer be late.
pub spec fn Performance.only_refused(self, before: Performance, seat: Size) -> Bool {
  identical(self, Performance { ..before, missed: @missed }) and every at, entry in @missed {
    entry == if at == seat { none } else { before.missed[at] }
  }
}

pub spec fn Performance.only_changed_the_time_limit(self, before: Performance) -> Bool {
  identical(self, Performance { ..before, time_limit: @time_limit })
    and @time_limit.last_left_at == before.time_limit.last_left_at
}

// No player who is waited for has lost a turn that comes after the beat that `before` was on.
pub spec fn Performance.passed_no_turn(self, before: Performance) -> Bool {
  every seat, part in @piece.parts {
    if @presence[seat].is_waited_for {
      rhythm.rests_between(part.instrument, before.piece.pulse, @piece.pulse)
        and (@position() == before.position() or not part.has_played())
    }
  }
}

// Since `before`, no card has been played for this seat, and a turn that it had is still waiting.
pub spec fn Performance.left_alone(self, before: Performance, seat: Size) -> Bool {
  @piece.parts.get(seat) is some(part)
    and before.piece.parts.get(seat) is some(earlier)
    and part.has_deck_of(earlier)
    and if before.piece.awaits(seat) { @piece.awaits(seat) and @position() == before.position() }
}

// That holds for every seat but `except` whose player is waited for.
spec fn Performance.left_others_alone(self, before: Performance, except: Size?) -> Bool {
  every seat, presence in @presence {
    if except != seat and presence.is_waited_for { @left_alone(before, seat) }
  }
}

// Of the first `seats`, those that `before` was waiting for have missed its beat. No other seat has
// missed one since.
pub spec fn Performance.missed_just_this_beat(self, before: Performance, seats: Size) -> Bool {
  @names == before.names and every seat, entry in @missed {
    if seat < seats and before.piece.awaits(seat) {
      entry == before.piece.pulse.beat
    } else {
      entry == before.missed[seat]
    }
  }
}

// This seat's player is now `to`, and everyone else is where they were.
pub spec fn Performance.only_moved(self, before: Performance, seat: Size, to: Presence) -> Bool {
  @presence.size == before.presence.size and every at, presence in @presence {
    presence == if at == seat { to } else { before.presence[at] }
  }
}

// Of the first `seats`, those that `before` was waiting for while they were cut off are now played
// for. Everyone else is where they were.
pub spec fn Performance.gave_up_on_the_cut_off(self, before: Performance, seats: Size) -> Bool {
  @names == before.names and every seat, presence in @presence {
    if seat < seats and before.piece.awaits(seat) and before.presence[seat] is :cut_off {
      presence is :played_for
    } else {
      presence == before.presence[seat]
    }
  }
}

// What someone is told when this seat's note is refused as late.
pub spec fn Performance.late_lines(self, seat: Size, hearer: Name) -> List<Text> {
  if @seat_of(hearer) != seat { return [] }
  beat = @missed[seat] else return []
  [refusals.too_late(beat), @hand_line(seat, if @piece.awaits(seat) { :turn } else { :hand })]
}

// What someone is told when this seat's player comes back.
pub spec fn Performance.return_lines(self, seat: Size, hearer: Name) -> List<Text> {
  news = [wording.back(@names[seat])]
  if hearer != @names[seat] { return news }
  signal = if @piece.pulse.next_pace != @piece.pulse.pace {
    [wording.signal(@piece.pulse)]
  } else {
    []
  }

  pause: List<Text> = if @time_limit.is_paused { [wording.paused] } else { [] }
  news
    + [wording.cycle(@piece)]
    + signal
    + pause
    + wording.board(@piece.faces(), @piece.pulse, @piece.score, @names)
    + [@hand_line(seat, if @piece.awaits(seat) { :turn } else { :hand })]
}

// Counts the beats from the start of the piece.
pub spec fn Performance.position(self) -> Int { @piece.pulse.cycle * gong_beat + @piece.pulse.beat }
