// The terms that the claims about a Room are written in. None of this runs, and none of it should
// be merged with the code that it checks, or one slip would change both.
part of room

// The piece of `before` has only moved on as far as this seat's next turn, and it hasn't been
// dropped while the seat had one to come.
spec fn Room.keeps_turns_of(self, before: Performance, seat: Size) -> Bool {
  current = @performance else return before.piece.pulse.cycle == 6 and before.piece.pulse.beat == 8
  current.names == before.names
    and current.presence.get(seat) is some(:connected | :cut_off)
    and current.passed_no_turn(before)
}

// That holds for everyone but `except` who was connected, or was cut off with a wait to come.
spec fn Room.keeps_every_turn(self, before: Room, except: Name?) -> Bool {
  earlier = before.performance else return @performance is none
  every seat, name in earlier.names {
    if except != name and earlier.presence[seat] is :connected | :cut_off {
      @keeps_turns_of(earlier, seat)
    }
  }
}

// Nobody but `actor` has had a card played or a turn taken, if they were connected or were cut off
// with a wait to come. They're still waited for as they were.
spec fn Room.leaves_others_alone(self, before: Room, actor: Name?) -> Bool {
  earlier = before.performance else return true
  every seat, name in earlier.names {
    if actor != name and earlier.presence[seat] is :connected | :cut_off {
      if @performance is some(current) {
        current.left_alone(earlier, seat) and current.presence.get(seat) == earlier.presence[seat]
      } else {
        not earlier.piece.awaits(seat)
      }
    }
  }
}

// The members and the piece are as they were, and just this player is now `to`.
spec fn Room.only_moved(self, before: Room, name: Name, to: performance.Presence) -> Bool {
  @roster.members == before.roster.members
    and @performance is some(current)
    and before.performance is some(earlier)
    and earlier.seat_of(name) is some(seat)
    and current.only_moved(earlier, seat, to)
    and identical((current.piece, current.names), (earlier.piece, earlier.names))
}

// Who is left of these people: everyone, unless the piece has ended while they were cut off.
spec fn Room.remaining(self, before: Room, people: [Name]) -> [Name] {
  if @performance is none { people.filter(name => not before.holds_seat_for(name)) } else { people }
}

// The beat for which this person's next note would be refused as late.
pub spec fn Room.missed_by(self, name: Name) -> Beat? {
  current = try @performance
  current.missed[try current.seat_of(name)]
}

// Unless the piece has ended, everyone but `except` has the missed beat that they had, if any.
spec fn Room.keeps_missed_beats(self, before: Room, except: Name?) -> Bool {
  @performance is none
    or every name: Name { except == name or @missed_by(name) == before.missed_by(name) }
}

pub spec fn Room.is_paused(self) -> Bool {
  @performance is some(current) and current.time_limit.is_paused
}

// The time limit is paused, and there's a player who could resume it.
pub spec fn Room.is_on_a_break(self) -> Bool {
  @performance is some(current)
    and current.time_limit.is_paused
    and current.presence.has(:connected)
}

// A piece is under way, and all of its players are cut off or have quit.
spec fn Room.has_no_player_connected(self) -> Bool {
  @performance is some(current) and not current.presence.has(:connected)
}

// Unless the piece has ended, it's paused just if it was.
spec fn Room.keeps_pause(self, before: Room) -> Bool {
  @performance is none or @is_paused() == before.is_paused()
}

// If this was a player and the piece goes on, a group's time to come back counts from `now`.
spec fn Room.has_noted_departure(self, before: Room, name: Name, now: MonotonicTime) -> Bool {
  if before.performance?.seat_of(name) is not none and @performance is some(current) {
    current.time_limit.last_left_at == now
  }
}

// The members, the cards, the turns and the missed beats are all as they were.
spec fn Room.only_changed_the_time_limit(self, before: Room) -> Bool {
  @roster.members == before.roster.members
    and @performance is some(current)
    and before.performance is some(earlier)
    and current.only_changed_the_time_limit(earlier)
}

// Seeing people out one at a time leaves the same members as taking them all out at once.
proof fn one_more_gone(members: [Name], leaving: [Name], at: Size) {
  require at < leaving.size
  claim members.filter(name => not leaving[..at].has(name)).filter(name => name != leaving[at])
    == members.filter(name => not leaving[..at + 1].has(name))

  if members.size > 0 { one_more_gone(members[..members.size - 1], leaving, at) }
}
