// A room of up to five people, who play one piece after another.
import ./command { Name }
import ./mail { Mail }
import ./performance { Performance }
import ./piece { max_players, min_players }
import ./refusals { Refusal }
import ./rhythm { Beat, Signal }
import ./roster { Roster }
import ./score { Note }
import ./throttle { Throttle }
import ./wording

part room_specs

pub type Room {
  name: Name,
  pub readonly roster: Roster = Roster(),
  pub readonly performance: Performance? = none,
  joins: Throttle,
  pauses: Throttle,
}
  // A piece that's under way is always waiting for someone who is connected, or who was cut off and
  // hasn't yet had their one wait.
  claim if @performance is some(current) {
    current.waits_only_for_players() and not current.has_only_stand_ins()
  }
  // Nobody can join under the name of someone who has a seat.
  claim if @performance is some(current) {
    every seat, name in current.names {
      current.presence[seat] is :gone or @roster.members.has(name)
    }
  }
  // During a piece, just its players have keys.
  claim if @performance is some(current) {
    every name: Name {
      @roster.passes.has(name) == (current.seat_of(name) is not none)
    }
  }
  // Whatever happens, a key lasts for as long as its holder is in the room.
  claim every pub method { @roster.keeps_keys(old @roster) }
  // Only a rejoin touches anyone's returns, so a new piece doesn't renew them.
  claim every pub method except [rejoin] { @roster.keeps_returns(old @roster, except: none) }
  // Nothing else begins a pause, or ends one while the piece goes on.
  claim every pub method except [pause, resume] { @keeps_pause(old self) }

pub fn new(name: Name, now: MonotonicTime) -> Room {
  Room { name, joins: throttle.new(now), pauses: throttle.new(now) }
}

pub fn Room.holds_seat_for(self, name: Name) -> Bool {
  @performance is some(current) and current.holds_seat_for(name)
}

pub fn Room.join(edit self, edit mail: Mail, name: Name, now: MonotonicTime) fails Refusal {
  claim succeeds
    == (not (old @roster.members).has(name)
      and (old @roster.members).size < 5
      and (old @joins).has_any_left(now))

  // A newcomer has no seat and no key, even under the name of a player who has left.
  claim identical(@performance, old @performance)
  claim if succeeds {
    @roster.members == old @roster.members + [name]
      and @performance?.seat_of(name) is none
      and @roster.key_held_by(name) is none
  }

  if @holds_seat_for(name) { fail Refusal.seat_held }
  if @roster.members.has(name) { fail Refusal.name_taken }
  if @roster.members.size >= max_players { fail Refusal.room_full }
  if not @joins.try_take(now) { fail Refusal.too_busy }
  @roster.add(edit mail, name)
  if @performance is not none {
    mail.whisper(name, wording.wait_for_next_piece)
  } else if @roster.members.size >= min_players {
    mail.announce(wording.ready)
  } else {
    mail.whisper(name, wording.wait_for_players)
  }
}

// This works whether or not the player is known to be cut off, and between pieces too.
pub fn Room.rejoin(edit self, edit mail: Mail, name: Name, key: Str, now: MonotonicTime)
    fails Refusal {
  claim succeeds
    == ((old @roster).is_key_of(name, key) and (old @roster).has_return_left(name, now))
  claim if fails { identical((self, mail), (old self, old mail)) }
  claim identical(@joins, old @joins)

  // Every wrong key gets the same answer.
  claim if not (old @roster).is_key_of(name, key) { fails :wrong_key }

  // The player has the seat as it stands, and no note of theirs is late for an earlier turn.
  claim if succeeds and old @performance is not none {
    @only_moved(old self, name, to: :connected) and @missed_by(name) is none
  } else {
    identical((@roster.members, @performance), (old @roster.members, old @performance))
  }

  // The first player back finds the beat with its full time, and no other return buys any.
  claim if succeeds {
    @performance?.time_limit.restarted_at
      == if (old self).has_no_player_connected() {
        now
      } else {
        (old @performance)?.time_limit.restarted_at
      }
  }

  claim @keeps_missed_beats(old self, except: name)
  claim @roster.keeps_returns(old @roster, except: name)
  claim if succeeds and @performance is some(current) and current.seat_of(name) is some(seat) {
    every hearer: Name {
      mail.lines_for(hearer) == (old mail).lines_for(hearer) + current.return_lines(seat, hearer)
    }
  }

  @roster.spend_return(name, key, now)
  if edit @performance is some(current) {
    current.welcome_back(current.seat_of(name) else panic("whoever has a key has a seat"), now)
  }

  mail.announce(wording.back(name))
  @look(edit mail, name)
}

pub fn Room.leave(edit self, edit mail: Mail, name: Name, now: MonotonicTime) {
  claim @roster.members
    == @remaining(old self, (old @roster.members).filter(member => member != name))
  claim if (old @performance)?.seat_of(name) is none { identical(@performance, old @performance) }
  claim @leaves_others_alone(old self, actor: name)
  claim @keeps_every_turn(old self, except: name) and @keeps_missed_beats(old self, except: name)
  claim @has_noted_departure(old self, name, now)

  @roster.see_out(edit mail, name)
  edit current = @performance else return
  current.vacate(edit mail, current.seat_of(name) else return, now)
  if current.piece.is_over() or current.has_only_stand_ins() {
    end_piece(edit @performance, edit @roster, edit mail)
  }
}

// This member's connection has ended, and they didn't quit.
pub fn Room.disconnect(edit self, edit mail: Mail, name: Name, now: MonotonicTime) {
  claim if old @performance is some(before) and before.seat_of(name) is not none {
    @only_moved(old self, name, to: :cut_off)
      and @performance?.time_limit.restarted_at == before.time_limit.restarted_at
  } else {
    identical(@performance, old @performance)
      and @roster.members == (old @roster.members).filter(member => member != name)
  }

  claim @keeps_missed_beats(old self, except: none)
  claim @has_noted_departure(old self, name, now)

  if edit @performance is some(current) and current.seat_of(name) is some(seat) {
    current.hold_seat(edit mail, seat, now)
  } else {
    @leave(edit mail, name, now)
  }
}

pub fn Room.start(edit self, edit mail: Mail, now: MonotonicTime) fails Refusal {
  claim succeeds == (old @performance is none and (old @roster.members).size >= 3)
  claim if fails { identical(self, old self) }
  claim if succeeds {
    @performance is some(current)
      and current.names == old @roster.members
      and not current.time_limit.is_paused
      and every presence in current.presence { presence is :connected }
  }

  claim if succeeds {
    every name: Name { @missed_by(name) is none }
  }

  claim is_permutation(@roster.members, old @roster.members)

  if @performance is not none { fail Refusal.under_way }
  if @roster.members.size < min_players { fail Refusal.too_few }

  current = performance.new(@roster.members, now)
  @roster.give_passes(now)
  @performance = current
  mail.announce(wording.lineup(current.piece, @roster.members))
  for name in @roster.members { @roster.tell_key(edit mail, @name, name) }
  current.call_first_beat(edit mail)
  @roster.rotate()
}

pub fn Room.play(edit self, edit mail: Mail, name: Name, note: Note, now: MonotonicTime) {
  // A player acts only for their own seat.
  claim before Performance.play(current, _, seat, played, _) {
    current.seat_of(name) == seat and played == note
  }

  spec is_late = (old self).missed_by(name) is not none
  claim if succeeds and not is_late { Performance.play returned _ }
  claim @roster.members == @remaining(old self, old @roster.members)
  claim @keeps_every_turn(old self, except: none) and @keeps_missed_beats(old self, except: name)
  claim @leaves_others_alone(old self, actor: name)
  claim if fails { identical((self, mail), (old self, old mail)) }

  // A late note changes nothing but that the next won't be late, and only its sender is told. Any
  // other note is judged by the turn and the hand alone.
  claim @missed_by(name) is none
  claim if old @performance is some(before) and before.seat_of(name) is some(seat) {
    if is_late {
      succeeds
        and @performance is some(current)
        and current.only_refused(before, seat)
        and every hearer: Name {
          mail.lines_for(hearer) == (old mail).lines_for(hearer) + before.late_lines(seat, hearer)
        }
    } else {
      succeeds == (before.piece.awaits(seat) and before.piece.parts[seat].holds(note))
        and if succeeds and @performance is some(current) {
          current.position() > before.position() or not current.piece.awaits(seat)
        }
    }
  }

  // Until the beat is in, the others are only told who has played and who is still to.
  claim if succeeds
      and not is_late
      and old @performance is some(before)
      and before.seat_of(name) is some(seat)
      and before.waits_for_another(seat) {
    @performance is some(current) and current.only_laid(before, seat) and every other: Name {
      if other != name {
        mail.lines_for(other)
          == (old mail).lines_for(other) + [wording.played(name, current.awaited_names())]
      }
    }
  }

  edit current = @performance else fail Refusal.no_piece
  seat = current.seat_of(name) else fail Refusal.only_listening
  if current.missed[seat] is not none { return current.refuse_late_note(edit mail, seat) }
  current.play(edit mail, seat, note, now)
  if current.piece.is_over() { end_piece(edit @performance, edit @roster, edit mail) }
}

pub fn Room.signal(edit self, edit mail: Mail, name: Name, signal: Signal) {
  claim before Performance.signal(current, _, seat, given) {
    current.seat_of(name) == seat and given == signal
  }

  claim if succeeds { Performance.signal returned _ }
  claim @roster.members == old @roster.members and @leaves_others_alone(old self, actor: none)
  claim @keeps_every_turn(old self, except: none) and @keeps_missed_beats(old self, except: none)

  edit current = @performance else fail Refusal.no_piece
  current.signal(edit mail, current.seat_of(name) else fail Refusal.only_listening, signal)
}

pub fn Room.pause(edit self, edit mail: Mail, name: Name, now: MonotonicTime) fails Refusal {
  claim succeeds
    == ((old @performance)?.seat_of(name) is not none
      and not (old self).is_paused()
      and (old @pauses).has_any_left(now))
  claim if fails {
    identical(
      (@roster.members, @performance, mail),
      (old @roster.members, old @performance, old mail),
    )
  } else {
    @is_paused() and @only_changed_the_time_limit(old self)
  }

  edit current = @performance else fail Refusal.no_piece
  seat = current.seat_of(name) else fail Refusal.only_listening
  if current.time_limit.is_paused { fail Refusal.already_paused }
  if not @pauses.try_take(now) { fail Refusal.pausing_often }
  current.pause(edit mail, seat)
}

pub fn Room.resume(edit self, edit mail: Mail, name: Name, now: MonotonicTime) fails Refusal {
  // Any player can end any pause, at any time.
  claim succeeds == ((old @performance)?.seat_of(name) is not none and (old self).is_paused())
  claim if fails {
    identical((self, mail), (old self, old mail))
  } else {
    not @is_paused()
      and @performance?.time_limit.restarted_at == now
      and @only_changed_the_time_limit(old self)
  }

  edit current = @performance else fail Refusal.no_piece
  seat = current.seat_of(name) else fail Refusal.only_listening
  if not current.time_limit.is_paused { fail Refusal.not_paused }
  current.resume(edit mail, seat, now)
}

pub fn Room.look(self, edit mail: Mail, name: Name) {
  current = @performance else return mail.whisper(name, wording.here(@roster.members))
  current.look(edit mail, name)
}

pub fn Room.is_overdue(self, now: MonotonicTime, turn_time: Duration) -> Bool {
  claim if @is_on_a_break() { not result }

  // However long the beat had waited, a group has a whole time limit to come back, and at least 10
  // minutes during a pause. It has no longer than that.
  claim if @has_no_player_connected() and @performance is some(current) {
    away = now - current.time_limit.last_left_at
    result == (away >= turn_time and (away >= 10m or not current.time_limit.is_paused))
  }

  current = @performance else return false
  current.time_limit.is_up(now, turn_time, current.has_connected_player())
}

// Stand-ins play for those whom the beat is waiting for. If no player is connected, it's their time
// to come back that has run out, and the piece ends.
pub fn Room.time_out(edit self, edit mail: Mail, now: MonotonicTime) {
  proved require not @is_on_a_break()
  claim @roster.members == @remaining(old self, old @roster.members)

  // So long as a player is connected, the only ones to lose later turns are those who were cut off
  // when time ran out on their own.
  claim if old @performance is some(before) and before.presence.has(:connected) {
    every seat, presence in before.presence {
      if presence is :connected or (presence is :cut_off and not before.piece.awaits(seat)) {
        @keeps_turns_of(before, seat)
      }
    }
  } else {
    @performance is none
  }

  // The piece ends, or gets to a later beat.
  claim if @performance is some(current) {
    old @performance is some(before) and current.position() > before.position()
  }

  // Those whom the beat was waiting for have missed it, and nobody else has.
  claim if @performance is some(current) {
    old @performance is some(before)
      and current.gave_up_on_the_cut_off(before, seats: before.names.size)
      and current.missed_just_this_beat(before, seats: before.names.size)
  }

  edit current = @performance else return
  if not current.has_connected_player() {
    return end_piece(edit @performance, edit @roster, edit mail)
  }

  current.stop_waiting(edit mail, now)
  if current.piece.is_over() { end_piece(edit @performance, edit @roster, edit mail) }
}

// Ends the piece, which is abandoned if it hasn't reached its last gong. A seat is only held during
// a piece, so those who are still cut off leave the room.
//
// This can't be a method. A Room's claims have to hold whenever it's passed to a call, and by now
// its piece may be waiting for nobody.
fn end_piece(edit playing: Performance?, edit roster: Roster, edit mail: Mail) {
  claim playing is none
  claim if old playing is some(ended) {
    roster.members == (old roster.members).filter(name => not ended.holds_seat_for(name))
      and roster.only_revoked(
        old roster,
        (old roster.members).filter(name => ended.holds_seat_for(name)),
      )
  }

  ended = playing.take() else return
  if not ended.piece.is_over() { mail.announce(wording.abandoned) }

  leaving = roster.members.filter(name => ended.holds_seat_for(name))
  for at, name in leaving {
    invariant roster.members == (old roster.members).filter(member => not leaving[..at].has(member))
    invariant roster.only_revoked(old roster, leaving[..at])

    roster.see_out(edit mail, name)
    proof one_more_gone(old roster.members, leaving, at)
  }
}
