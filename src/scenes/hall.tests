// Drives the referee: each move is made on the real server, and then in the model.
import random
import server/scenarios { close, wait }
import ./referee { Referee, spare }
import ./clients { people, send }
import ./timing { news_sent_at, ran_out_after, transit }

pub type Move =
  | join
  | rejoin(key: Text)
  | quit
  | hang_up
  | start
  | play(Int)
  | signal(Int)
  | pause
  | resume
  | look
  | time_out

// A room on the real server, in which the referee judges every line that anyone is sent.
pub type Hall {
  pub readonly referee: Referee = Referee {},
  called_at: MonotonicTime,
  connections: Map<Text, Text> = Map(),  // for those who have swapped theirs
}

pub fn hall_of(player_count: Size) -> Hall {
  var hall = Hall { called_at: Clock.monotonic() }
  for name in people[..player_count] { hall.make(name, :join) }
  hall.make("ann", :start)
  hall
}

pub fn Hall.make(edit self, name: Str, move: Move) {
  countdowns = @referee.countdowns
  var moved_at = Clock.monotonic()
  match move {
    :join => @receive(name, "join hall {name}\n")
    :quit => @receive(name, "quit\n")
    :rejoin(key) => @send_rejoin(name, key)
    :hang_up => close(@connection_of(name))
    :start => @receive(name, "start\n")
    :play(note) => @receive(name, "{note}\n")
    :signal(step) => @receive(name, if step < 0 { "faster\n" } else { "slower\n" })
    :pause => @receive(name, "pause\n")
    :resume => @receive(name, "resume\n")
    :look => @receive(name, "look\n")
    :time_out if @referee.is_clock_stopped() => @receive(name, "", patience: 2m)
    :time_out => {
      allowed = @referee.time_allowed()
      @receive(name, "", patience: allowed * 2)
      moved_at = news_sent_at()

      // Nothing else that was done in the meantime has moved the limit.
      expect ran_out_after(allowed, since: @called_at)
    }
  }

  for member in @referee.connected() {
    if member != name { @receive(member, "") }
  }

  edit referee = @referee
  match move {
    :join => referee.join(name)
    :rejoin(key) => referee.rejoin(name, key)
    :quit => referee.quit(name)
    :hang_up => referee.hang_up(name)
    :start => referee.start(name)
    :play(note) => referee.play(name, note)
    :signal(step) => referee.signal(name, step)
    :pause => referee.pause(name)
    :resume => referee.resume(name)
    :look => referee.look(name)
    :time_out => referee.time_out()
  }

  expect referee.unread.values().flat_map(lines => lines) == []
  if referee.countdowns != countdowns { @called_at = moved_at }
  if move is :join | :quit and not @referee.connected().has(name) { close(@connection_of(name)) }
}

fn Hall.connection_of(self, name: Str) -> Text { @connections.get(name) else name }

// Types it on the spare connection. If the key is right, that changes places with the player's own.
fn Hall.send_rejoin(edit self, name: Str, key: Str) {
  is_right = @referee.key_of(name) == key
  if is_right {
    (own, other) = (@connection_of(name), @connection_of(spare))
    @connections[name] = other
    @connections[spare] = own
  }

  @receive(if is_right { name } else { spare }, "rejoin hall {name} {key}\n")
  if is_right and @referee.is_cut_off(name) { return }
  @receive(spare, "")
  close(@connection_of(spare))
}

fn Hall.receive(edit self, name: Str, text: Str, patience: Duration = transit) {
  reply = send(@connection_of(name), text, patience)
  for line in reply.lines() { @referee.unread.get_or_insert(name, []).push(line) }
}

// About half of these are a play in turn, so that pieces get finished. The rest are anything that
// anyone might do, allowed or not.
pub fn Hall.any_move(self, edit rng: random.Rng) -> (Text, Move) {
  name = people[rng.below(people.size)]
  is_connected = @referee.connected().has(name)
  return_chance = if not is_connected { 0.4 } else if @referee.is_playing() { 0.02 } else { 0.2 }
  if @referee.key_of(name) is some(key) and rng.chance(return_chance) {
    return (name, :rejoin(key))
  }

  // This may be anyone's key, even one that has ended.
  if rng.chance(0.03) and rng.choice(@referee.keys) is some(key) { return (name, :rejoin(key)) }
  if not is_connected { return (name, :join) }
  if not @referee.is_playing() and rng.chance(0.3) { return (name, :start) }
  if rng.choice(@referee.awaited()) is some(seat) {
    is_nearly_up = not @referee.is_clock_stopped() and Clock.monotonic() - @called_at > 50s
    if is_nearly_up or rng.chance(0.05) { return (name, :time_out) }
    if not @referee.is_cut_off(seat.name) and rng.chance(0.6) {
      return (seat.name, :play(seat.hand[rng.below(seat.hand.size)]))
    }
  }

  move: Move = match rng.below(25) {
    0 => :quit
    1 => :start
    2..=3 => :hang_up
    4..=6 => :look
    7..=13 => :signal([-1, 1][rng.below(2)])
    14..=15 => :pause
    16..=18 => :resume
    else => :play([1, 2, 3, 5, 6][rng.below(5)])
  }

  (name, move)
}

// Lets none, some or nearly all of the time that's left go by.
pub fn Hall.dawdle(self, edit rng: random.Rng) {
  spare_time = @referee.time_allowed() - (Clock.monotonic() - @called_at) - 2s
  if spare_time > 0s { wait(spare_time * rng.below(4) / 3) }
}

// The players go one by one, and perhaps one of them pauses first.
pub fn Hall.lose_every_player(edit self, edit rng: random.Rng) {
  while rng.choice(@referee.connected_players()) is some(name) {
    @dawdle(edit rng)
    if rng.chance(0.2) { @make(name, :pause) }
    @make(name, if rng.chance(0.1) { :quit } else { :hang_up })
  }
}
