// A room of up to five people, who play one piece after another.
import rate_limit
import ./command { Name }
import ./mail { Mail }
import ./performance { Performance }
import ./piece { max_players, min_players }
import ./rhythm { Signal }
import ./score { Note }
import ./wording

// Everyone hears each arrival, so without a limit a stranger could flood a player out of the room.
const arrival_limit = rate_limit.BucketLimit { n: 10, per: 1s, burst: 20 }

pub type Refusal =
  | room_full
  | name_taken
  | too_busy
  | too_few
  | under_way
  | no_piece
  | only_listening

// `members` is in the order in which they'll take the instruments of the next piece.
pub type Room {
  pub readonly members: List<Name> = [],
  pub readonly performance: Performance? = none,
  arrivals: rate_limit.Bucket,
}
  claim @members.size <= max_players and performance.are_distinct(@members)
  // A piece that's under way is always waiting for someone who is still here.
  claim if @performance is some(current) {
    current.waits_for_those_here() and not current.is_deserted()
  }
  // Nobody can join under the name of someone who has a seat.
  claim if @performance is some(current) {
    every seat, name in current.names { current.gone.has(seat) or @members.has(name) }
  }

// The piece of `before` has only moved on as far as the next turn of someone who is still here, and
// it hasn't been dropped while they had one to come.
spec fn Room.keeps_every_turn(self, before: Room) -> Bool {
  earlier = before.performance else return @performance is none
  every seat, name in earlier.names {
    if @members.has(name) and not earlier.gone.has(seat) {
      if @performance is some(current) {
        current.names == earlier.names
          and not current.gone.has(seat)
          and current.passed_no_turn(earlier)
      } else {
        earlier.piece.pulse.cycle == 6 and earlier.piece.pulse.beat == 8
      }
    }
  }
}

pub fn new() -> Room {
  Room { arrivals: rate_limit.Bucket.full(arrival_limit, Clock.monotonic()) }
}

pub fn Room.join(edit self, edit mail: Mail, name: Name, now: MonotonicTime) fails Refusal {
  claim succeeds
    == (not (old @members).has(name)
      and (old @members).size < 5
      and (old @arrivals).remaining(arrival_limit, now) > 0)

  // A newcomer only listens, even under the name of a player who has left.
  claim identical(@performance, old @performance)
  claim if succeeds {
    @members == old @members + [name] and @performance?.seat_of(name) is none
  }

  if @members.has(name) { fail Refusal.name_taken }
  if @members.size >= max_players { fail Refusal.room_full }
  if @arrivals.try_take(arrival_limit, now) is not :allowed { fail Refusal.too_busy }
  @members.push(name)
  mail.announce("room: {name} joins. {roll_call(@members)}")
  if @performance is not none {
    mail.whisper(name, "wait: a piece is under way. You can listen, and play in the next.")
  } else if @members.size >= min_players {
    mail.announce("ready: type start when everyone is here.")
  } else {
    mail.whisper(name, "wait: a piece needs {min_players} to {max_players} players.")
  }
}

pub fn Room.leave(edit self, edit mail: Mail, name: Name) {
  claim @members == (old @members).filter(member => member != name)
  claim @keeps_every_turn(old self)

  // Anyone else whom the beat was waiting for still has their turn.
  claim every other: Name {
    if other != name
        and old @performance is some(before)
        and before.seat_of(other) is some(seat)
        and before.piece.awaits(seat) {
      @performance is some(current)
        and current.position() == before.position()
        and current.piece.awaits(seat)
    }
  }

  @members.retain(member => member != name)
  mail.announce("room: {name} leaves. {roll_call(@members)}")
  edit current = @performance else return
  current.vacate(edit mail, current.seat_of(name) else return)
  clear_if_finished(edit @performance)
}

fn roll_call(members: [Name]) -> Text { "Here: {members.join(", ")}." }

pub fn Room.start(edit self, edit mail: Mail) fails Refusal {
  claim succeeds == (old @performance is none and (old @members).size >= 3)
  claim if fails { identical(self, old self) }
  claim if succeeds {
    @performance is some(current) and current.names == old @members and current.gone.is_empty()
  }

  claim is_permutation(@members, old @members)

  if @performance is not none { fail Refusal.under_way }
  if @members.size < min_players { fail Refusal.too_few }
  @performance = performance.begin(edit mail, @members)

  // Next time, everyone moves up an instrument, so that each has a turn at the drum.
  @members = @members[1..] + @members[..1]
}

pub fn Room.play(edit self, edit mail: Mail, name: Name, note: Note) {
  // A player acts only for their own seat.
  claim before Performance.play(current, _, seat, played) {
    current.seat_of(name) == seat and played == note
  }

  claim if succeeds { Performance.play returned _ }
  claim @members == old @members
  claim @keeps_every_turn(old self)
  claim if fails { identical(mail, old mail) }

  // Until the beat is in, the others are only told who has played and who is still to.
  claim if succeeds
      and old @performance is some(before)
      and before.seat_of(name) is some(seat)
      and before.waits_for_another(seat) {
    @performance is some(current) and current.only_laid(before, seat) and every other: Name {
      if other != name {
        mail.lines_for(other)
          == (old mail).lines_for(other) + [wording.played(name, current.awaited_names())]
      }
    }
  }

  edit current = @performance else fail Refusal.no_piece
  seat = current.seat_of(name) else fail Refusal.only_listening
  if current.missed[seat] is not none { return current.refuse_late_note(edit mail, seat) }
  current.play(edit mail, seat, note)
  clear_if_finished(edit @performance)
}

pub fn Room.signal(edit self, edit mail: Mail, name: Name, signal: Signal) {
  claim before Performance.signal(current, _, seat, given) {
    current.seat_of(name) == seat and given == signal
  }

  claim if succeeds { Performance.signal returned _ }
  claim @members == old @members
  claim @keeps_every_turn(old self)

  edit current = @performance else fail Refusal.no_piece
  current.signal(edit mail, current.seat_of(name) else fail Refusal.only_listening, signal)
}

pub fn Room.look(self, edit mail: Mail, name: Name) {
  current = @performance else return mail.whisper(name, "room: {roll_call(@members)}")
  current.look(edit mail, name)
}

pub fn Room.is_overdue(self, now: MonotonicTime, turn_time: Duration) -> Bool {
  @performance is some(current) and now - current.called_at >= turn_time
}

pub fn Room.stop_waiting(edit self, edit mail: Mail) {
  claim @members == old @members
  claim @keeps_every_turn(old self)

  // The piece ends, or gets to a later beat.
  claim if @performance is some(current) {
    old @performance is some(before) and current.position() > before.position()
  }

  edit current = @performance else return
  current.stop_waiting(edit mail)
  clear_if_finished(edit @performance)
}

fn clear_if_finished(edit playing: Performance?) {
  if playing is some(current) and (current.piece.is_over() or current.is_deserted()) {
    playing = none
  }
}
