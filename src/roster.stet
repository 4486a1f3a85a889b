// Who is in a room, and the keys with which they can come back to it.
import ./command { Name, are_distinct }
import ./mail { Mail }
import ./piece { max_players }
import ./refusals { Refusal }
import ./rejoin_key { RejoinKey }
import ./throttle { Throttle }
import ./wording

// What a player needs to come back. They get it at their first piece, and keep it until they leave.
pub data Pass { key: RejoinKey, returns: Throttle }

// `members` is in the order in which they'll take the instruments of the next piece. It includes
// listeners, and the players who are cut off.
pub type Roster {
  pub readonly members: List<Name> = [],
  pub readonly passes: Map<Name, Pass> = Map(),
}
  claim @members.size <= max_players and are_distinct(@members)
  // Nobody outside the room has a key.
  claim every name: Name {
    if @passes.has(name) { @members.has(name) }
  }

pub fn Roster.new() -> Roster { Roster {} }

pub fn Roster.add(edit self, edit mail: Mail, name: Name) {
  proved require not @members.has(name) and @members.size < max_players

  @members.push(name)
  mail.announce(wording.joins(name, @members))
}

pub fn Roster.see_out(edit self, edit mail: Mail, name: Name) {
  claim @members == (old @members).filter(member => member != name)
  claim @only_revoked(old self, [name])

  @members.retain(member => member != name)
  @passes.swap_remove(name)
  mail.announce(wording.leaves(name, @members))
}

// Everyone moves up an instrument for the next piece, so that each has a turn at the drum.
pub fn Roster.rotate(edit self) {
  claim is_permutation(@members, old @members)

  @members = @members[1..] + @members[..1]
}

// Gives one to each member who has none yet.
pub fn Roster.give_passes(edit self, now: MonotonicTime) {
  claim every name: Name { @passes.has(name) == @members.has(name) }

  for name in @members {
    if not @passes.has(name) {
      @passes[name] = Pass { key: rejoin_key.new(), returns: throttle.new(now) }
    }
  }
}

// Tells a key to its own player, and to nobody else. main.stet lets no other code send one.
pub fn Roster.tell_key(self, edit mail: Mail, room_name: Name, name: Name) fails nothing
    uses nothing {
  claim before RejoinKey.expose(key) { identical(@key_held_by(name), key) }
  claim every other: Name {
    if other != name { mail.lines_for(other) == (old mail).lines_for(other) }
  }

  mail.whisper(name, wording.own_key(room_name, name, @passes[name].key))
}

// Spends one of this member's returns, if `key` is theirs. A refusal changes nothing.
pub fn Roster.spend_return(edit self, name: Name, key: Str, now: MonotonicTime) fails Refusal {
  var pass = @passes.get(name) else fail Refusal.wrong_key
  if not pass.key.matches(key) { fail Refusal.wrong_key }
  if not pass.returns.try_take(now) { fail Refusal.too_busy }
  @passes[name] = pass
}

pub spec fn Roster.key_held_by(self, name: Name) -> RejoinKey? { @passes.get(name)?.key }

pub spec fn Roster.is_key_of(self, name: Name, key: Str) -> Bool {
  @key_held_by(name) is some(held) and held.is_spelled(key)
}

pub spec fn Roster.has_return_left(self, name: Name, now: MonotonicTime) -> Bool {
  @passes.get(name) is some(pass) and pass.returns.has_any_left(now)
}

// Every member who had a key has the same one.
pub spec fn Roster.keeps_keys(self, before: Roster) -> Bool {
  every name in @members {
    if before.key_held_by(name) is not none {
      identical(@key_held_by(name), before.key_held_by(name))
    }
  }
}

// Every member but `except` has the returns that they had.
pub spec fn Roster.keeps_returns(self, before: Roster, except: Name?) -> Bool {
  every name in @members {
    if except != name and before.passes.get(name) is some(earlier) {
      @passes.get(name) is some(pass) and identical(pass.returns, earlier.returns)
    }
  }
}

// These people have no pass, and everyone else has the one that they had.
pub spec fn Roster.only_revoked(self, before: Roster, leaving: [Name]) -> Bool {
  every name: Name {
    if leaving.has(name) {
      not @passes.has(name)
    } else {
      identical(@passes.get(name), before.passes.get(name))
    }
  }
}
