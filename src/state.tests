import random
import ./rhythm
import ./score
import ./rejoin_key

const ann = Member { room: "hall", name: "ann" }
const bob = Member { room: "hall", name: "bob" }

fn State.is_empty(self) -> Bool {
  @rooms.is_empty() and @outboxes.is_empty() and @connected.is_empty()
}

fn State.key_of(self, member: Member) -> Text? {
  @rooms.get(member.room)?.roster.passes.get(member.name)?.key.expose()
}

// Quits, and then closes the connection.
fn State.leave(edit self, edit tx: Tx, session: Session) {
  @quit(edit tx, session)
  @disconnect(edit tx, session)
}

fn State.visit(edit self, edit tx: Tx, member: Member) {
  session = @join(edit tx, member)
  @leave(edit tx, session)
}

// Ignores a refusal, and reads all that the member has been sent.
fn State.act_as(edit self, edit tx: Tx, member: Member, action: Action) {
  session = @session_of(member) else return
  @act(edit tx, session, action) catch _ {}
  _ = @take_outbox(session)
}

fn State.start_piece(edit self, edit tx: Tx) -> List<Session> {
  sessions = [ann, bob, Member { room: "hall", name: "cy" }].map(member => @join(edit tx, member))
  @act(edit tx, sessions[0], :start)
  sessions
}

fn State.finish_piece(edit self, edit tx: Tx) {
  while @rooms.at("hall").performance is some(current) {
    seat = current.awaited_seats()[0]
    member = Member { room: "hall", name: current.names[seat] }
    @act_as(edit tx, member, :play(current.piece.parts[seat].hand()[0]))
  }
}

// Starts a piece for five, and returns the targets and the hands that they're told.
fn State.new_deal(edit self, edit tx: Tx) -> List<Text> {
  members = List.filled_by(5, seat => Member { room: "hall", name: "p{seat}" })
  sessions = members.map(member => @join(edit tx, member))
  @act(edit tx, sessions[0], :start)

  var told = List<Text>()
  for session in sessions {
    for line in @take_outbox(session).text.lines() {
      if line.starts_with("cycle:") or line.starts_with("part:") { told.push(line) }
    }
  }

  for session in sessions { @leave(edit tx, session) }
  told
}

// Each of them pauses, resumes, drops and comes back more often than the limits allow.
fn State.pester(edit self, edit tx: Tx, members: [Member]) {
  for member in members {
    for action in [Action.pause, :resume].repeat(100) { @act_as(edit tx, member, action) }

    key = @key_of(member) else panic("they have a key")
    for _ in 0..20 {
      @disconnect(edit tx, @session_of(member) else panic("they're connected"))
      _ = @rejoin(edit tx, "hall", member.name, key)
    }

    expect @rejoin(edit tx, "hall", member.name, key) fails :too_busy
  }
}

fn any_action(edit rng: random.Rng) -> Action {
  match rng.below(12) {
    0 => :start
    1 => :look
    2 => :signal(rhythm.Signal.all[rng.below(2)])
    3 => :pause
    4 => :resume
    else => :play(score.scale[rng.below(5)])
  }
}

fn bits_drawn() -> Int { 8 * Random.bytes.calls.sum(call => call.args.n) }

test "nothing is kept of a room that everyone has left" {
  var state = State {}, tx = Tx.for_test()
  sessions = [ann, bob].map(member => state.join(edit tx, member))
  for at in [0, 0, 1] { state.disconnect(edit tx, sessions[at]) }
  expect state.is_empty()
}

test "a room whose players are all cut off is kept until time runs out, and no longer" {
  (is_paused, allowed) = each((false, 60s), (true, 10m))
  var state = State {}, tx = Tx.for_test()
  sessions = state.start_piece(edit tx)
  if is_paused { state.act(edit tx, sessions[0], :pause) }
  for session in sessions { state.disconnect(edit tx, session) }
  for is_forgotten in [false, true] {
    _ = tasks.sleep(allowed / 2)
    state.enforce_turn_time(edit tx, "hall", 60s)
    expect state.is_empty() == is_forgotten
  }
}

test "rooms with nobody connected count toward the 5,000 until they're forgotten" {
  var state = State {}, tx = Tx.for_test()
  for session in state.start_piece(edit tx) { state.disconnect(edit tx, session) }
  for count in 0..4999 {
    _ = state.join(edit tx, Member { room: "room{count}", name: "ann" })
  }

  di = Member { room: "yard", name: "di" }
  expect state.join(edit tx, di) fails :too_many_rooms
  state.visit(edit tx, Member { ..di, room: "hall" })

  _ = tasks.sleep(60s)
  state.enforce_turn_time(edit tx, "hall", 60s)
  _ = state.join(edit tx, di)
  expect state.join(edit tx, ann) fails :too_many_rooms
}

test "a connection that has quit can't act for a newcomer under its name, or take them out" {
  var state = State {}, tx = Tx.for_test()
  first = state.join(edit tx, ann)
  state.quit(edit tx, first)
  second = state.join(edit tx, ann)
  _ = state.take_outbox(second)

  state.act(edit tx, first, :look)
  state.leave(edit tx, first)
  expect not state.has_output(second) and state.rooms.at("hall").roster.members == ["ann"]
}

test "an outbox that nobody empties stops growing, and ends its connection" {
  var state = State {}, tx = Tx.for_test()
  session = state.join(edit tx, ann)
  for _ in 0..1000 {
    state.visit(edit tx, bob)
    _ = tasks.sleep(1s)
  }

  outbox = state.take_outbox(session)
  expect outbox.is_last and outbox.text.ends_with(".\nbye: you fell too far behind.\n")
  expect outbox.text.size < max_outbox_size + 100
}

test "a room admits 20 arrivals at once and then 10 a second, and refusals don't count" {
  var state = State {}, tx = Tx.for_test()
  _ = state.join(edit tx, ann)
  for _ in 0..30 { expect state.join(edit tx, ann) fails :name_taken }
  for allowed in [19, 10, 10] {
    for _ in 0..allowed { state.visit(edit tx, bob) }
    expect state.join(edit tx, bob) fails :too_busy
    _ = tasks.sleep(1s)
  }
}

test "a room takes 20 pauses at once and then 10 a second, and never refuses their resumes" {
  var state = State {}, tx = Tx.for_test()
  sessions = state.start_piece(edit tx)
  listener = state.join(edit tx, Member { room: "hall", name: "di" })
  for allowed in [20, 10, 10] {
    for count in 0..allowed {
      expect state.act(edit tx, listener, :pause) fails Refusal(:only_listening)
      state.act(edit tx, sessions[count % 3], :pause)
      expect state.act(edit tx, sessions[0], :pause) fails Refusal(:already_paused)
      state.act(edit tx, sessions[0], :resume)
    }

    expect state.act(edit tx, sessions[0], :pause) fails Refusal(:pausing_often)
    expect state.act(edit tx, sessions[0], :resume) fails Refusal(:not_paused)
    _ = tasks.sleep(1s)
  }
}

test "a key admits 20 returns at once and then 10 a second, and refusals don't count" {
  var state = State {}, tx = Tx.for_test()
  var session = state.start_piece(edit tx)[1]
  key = state.key_of(bob) else panic("Bob has a key")
  anns_key = state.key_of(ann) else panic("Ann has a key")
  for (allowed, rest) in [(20, 1s), (10, 100ms), (1, 1m), (20, 0s)] {
    for _ in 0..30 {
      expect state.rejoin(edit tx, "hall", "bob", anns_key) fails :wrong_key
    }

    for _ in 0..allowed { session = state.rejoin(edit tx, "hall", "bob", key) }
    _ = state.take_outbox(session)

    expect state.rejoin(edit tx, "hall", "bob", key) fails :too_busy
    expect state.rejoin(edit tx, "hall", "bob", anns_key) fails :wrong_key
    expect state.is_current(session) and not state.has_output(session)
    _ = tasks.sleep(rest)
  }
}

test "a player's limit on returns lasts as their key does" {
  var state = State {}, tx = Tx.for_test()
  _ = state.start_piece(edit tx)
  key = state.key_of(bob) else panic("Bob has a key")
  for _ in 0..10 { _ = state.rejoin(edit tx, "hall", "bob", key) }
  state.finish_piece(edit tx)
  for _ in 0..10 { _ = state.rejoin(edit tx, "hall", "bob", key) }
  expect state.rejoin(edit tx, "hall", "bob", key) fails :too_busy

  state.act_as(edit tx, ann, :start)
  expect state.rejoin(edit tx, "hall", "bob", key) fails :too_busy

  state.finish_piece(edit tx)
  state.leave(edit tx, state.session_of(bob) else panic("Bob is connected"))
  _ = state.join(edit tx, bob)
  state.act_as(edit tx, ann, :start)
  new_key = state.key_of(bob) else panic("Bob has a key")
  for _ in 0..20 { _ = state.rejoin(edit tx, "hall", "bob", new_key) }
}

test "joins and each key's returns don't count against each other" {
  joins_first = each(true, false)
  var state = State {}, tx = Tx.for_test()
  _ = state.start_piece(edit tx)
  di = Member { room: "hall", name: "di" }
  for is_joining in [joins_first, not joins_first] {
    if is_joining {
      for _ in 0..17 { state.visit(edit tx, di) }
      expect state.join(edit tx, di) fails :too_busy
      continue
    }

    for member in [ann, bob] {
      key = state.key_of(member) else panic("they have a key")
      for _ in 0..20 { _ = state.rejoin(edit tx, "hall", member.name, key) }
      expect state.rejoin(edit tx, "hall", member.name, key) fails :too_busy
    }
  }
}

// A connection that's stuck in a write can outlive its seat by a minute.
test "a replaced connection gets what was waiting for it and a goodbye, and can do nothing more" {
  var state = State {}, tx = Tx.for_test()
  sessions = state.start_piece(edit tx)
  waiting = copy state.outboxes.at(sessions[0]).text
  second = state.rejoin(edit tx, "hall", "ann", state.key_of(ann) else panic("Ann has a key"))
  _ = state.take_outbox(second)

  for action in [Action.signal(:slower), :play(1), :pause, :resume, :look, :start] {
    state.act(edit tx, sessions[0], action)
  }

  state.quit(edit tx, sessions[0])
  expect not state.has_output(second)

  state.quit(edit tx, sessions[1])
  outbox = state.take_outbox(sessions[0])
  expect outbox.is_last
  expect outbox.text == "{waiting}bye: your seat was taken back by another connection.\n"

  _ = state.take_outbox(second)
  state.disconnect(edit tx, sessions[0])
  expect state.is_current(second) and not state.has_output(second)
}

test "nothing that others do at one moment overflows an outbox" (seed: u32) {
  var state = State {}, tx = Tx.for_test(), rng = random.new(seed)
  restlessness = [0.0, 0.01, 0.5][rng.below(3)]
  arrival = rng.below(100)
  for step in 0..2000 {
    // Ann may get a seat, or arrive in time to listen. She does nothing.
    if step == arrival {
      _ = tasks.sleep(3s)  // so that the room will admit her
      _ = state.join(edit tx, ann)
    }

    other = Member { room: "hall", name: "sixteen_letters{rng.below(4)}" }
    session = state.session_of(other) else {
      _ = state.rejoin(edit tx, "hall", other.name, state.key_of(other) else "") catch _ {}
      _ = state.join(edit tx, other) catch _ {}
      continue
    }

    if rng.chance(restlessness) {
      if rng.chance(0.5) { state.quit(edit tx, session) }
      state.disconnect(edit tx, session)
    } else {
      state.act(edit tx, session, any_action(edit rng)) catch _ {}
    }
  }

  expect not state.take_outbox(state.session_of(ann) else panic("Ann is still here")).is_last
}

// The next piece waits for the listener, so one moment can't hold more than this.
test "four who use up every limit around a whole slow piece don't overflow a listener's outbox" {
  quitter_count = each(0..4)
  var state = State {}, tx = Tx.for_test()
  people = List.filled_by(5, at => Member { room: "hall", name: "sixteen_letters{at}" })
  gang = people[..4]
  for member in gang { _ = state.join(edit tx, member) }
  for action in [Action.start, :signal(:slower)] { state.act_as(edit tx, gang[0], action) }
  listener = state.join(edit tx, people[4])
  _ = tasks.sleep(3s)

  state.pester(edit tx, gang)
  for member in [gang[1], gang[0], gang[3]][..quitter_count] {
    state.leave(edit tx, state.session_of(member) else panic("they're connected"))
  }

  state.finish_piece(edit tx)
  for member in gang {
    _ = state.join(edit tx, member) catch _ {}
  }

  // They take turns to leave, so that each gets a new key, with all of its returns.
  for count in quitter_count..20 {
    state.leave(edit tx, state.session_of(gang[count % 4]) else panic("they're connected"))
    _ = state.join(edit tx, gang[count % 4])
  }

  state.act_as(edit tx, gang[0], :start)
  state.pester(edit tx, gang)
  expect not state.take_outbox(listener).is_last
}

test "the time limit leaves alone a room that has moved on or closed since it was found" {
  var state = State {}, tx = Tx.for_test()
  sessions = state.start_piece(edit tx)
  _ = tasks.sleep(60s)
  expect state.overdue_rooms(Clock.monotonic(), 60s) == ["hall"]

  state.leave(edit tx, sessions[1])  // The beat was waiting for Bob, and the next is Ann's.
  _ = state.take_outbox(sessions[0])
  state.enforce_turn_time(edit tx, "hall", 60s)
  expect not state.has_output(sessions[0])

  for session in sessions { state.leave(edit tx, session) }
  state.enforce_turn_time(edit tx, "hall", 60s)
  expect state.rooms.is_empty()
}

test "the time limit leaves alone a room that has been paused or resumed since it was found" {
  is_resumed = each(false, true)
  var state = State {}, tx = Tx.for_test()
  ann_session = state.start_piece(edit tx)[0]
  _ = tasks.sleep(60s)
  expect state.overdue_rooms(Clock.monotonic(), 60s) == ["hall"]

  state.act(edit tx, ann_session, :pause)
  if is_resumed { state.act(edit tx, ann_session, :resume) }
  _ = state.take_outbox(ann_session)
  state.enforce_turn_time(edit tx, "hall", 60s)
  expect not state.has_output(ann_session)
}

// There are enough pieces that a seed of 16 bits would repeat. The clock stands still, so a seed
// that came from it would too.
test "each piece has a deal of its own, even if the server has just started" {
  var state = State {}, tx = Tx.for_test(), deals = Set<List<Text>>()
  for count in 0..1000 {
    if count % 100 == 0 { state = State {} }
    deals.add(state.new_deal(edit tx))
  }

  expect deals.size == 1000
}

// A deck has over 2^27 orders, and a piece over 2^19 runs of targets. With fewer random bits than
// those add up to, what a player sees would rule out most of the decks that the others could have.
// The five keys have bits of their own besides.
test "a deal takes enough chance for any decks to go with any targets" {
  _ = rejoin_key.new()
  bits_in_a_key = bits_drawn()
  expect bits_in_a_key >= 42  // There are over 2^41 keys.

  var state = State {}, tx = Tx.for_test()
  _ = state.new_deal(edit tx)
  expect bits_drawn() - (1 + 5) * bits_in_a_key >= 5 * 27 + 19
}
