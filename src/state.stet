// The state that all connections share: the rooms, and what each member has yet to be sent. A
// change runs on a draft, so if it fails or panics, the state stays as it was.
import shared_state { SharedState, Table, Tx, Visitor }
import tasks
import ./command { Action, Name }
import ./mail { Mail }
import ./refusals { Refusal }
import ./room { Room }
import ./wording

pub const max_outbox_size = 32 << 10  // A member who falls further behind is disconnected.
const max_rooms = 5000  // A room outlives its connections, so their limit doesn't bound the rooms.
const output_added = tasks.Notify.new()

// Someone in a room, whether they play or only listen.
pub data Member { room: Name, name: Name }

fn Member.named(room_name: Str, name: Str) -> Member? {
  Member { room: try Name.of(room_name), name: try Name.of(name) }
}

// One connection's stay in a room. No two have the same number, so a connection that has yet to
// close can't be taken for a later one under the same name.
pub data Session { member: Member, number: Int }

// This is woken when the session's outbox grows.
pub fn Session.doorbell(self) -> tasks.Notify { output_added.derive(@number) }

// If `is_last` is set, the connection ends once `text` has been sent.
pub type Outbox { pub readonly text: Text = "", pub readonly is_last: Bool = false }

pub shared port Shared = SharedState<State>

// The listener's limit on connections bounds the sessions. A room is removed with its last member.
pub type State {
  rooms: Table<Name, Room> = Table(),
  outboxes: Table<Session, Outbox> = Table(),
  connected: Table<Member, Int> = Table(),  // the number of the session that each answers to
  session_count: Int = 0,
}
  // However many rooms people leave behind, there are never more than fit in a small server.
  claim @rooms.size() <= 5000
  // Once a session has quit or been replaced, its member never answers to it again.
  claim every pub method {
    @session_count >= old @session_count and every session: Session {
      if session.number <= old @session_count and not (old self).is_current(session) {
        not @is_current(session)
      }
    }
  }

// Nothing has happened since `before`, unless it was to this session's own outbox.
spec fn State.has_ignored(self, before: State, session: Session) -> Bool {
  identical(self, State { ..before, outboxes: @outboxes }) and every other: Session {
    other == session or @outboxes.get(other) == before.outboxes.get(other)
  }
}

fn State.visit_tables(edit self, edit visitor: Visitor) {
  @rooms.visit(edit visitor)
  @outboxes.visit(edit visitor)
  @connected.visit(edit visitor)
}

pub fn new() -> SharedState<State> { shared_state.new(State {}, State.visit_tables) }

pub fn State.join(edit self, edit tx: Tx, member: Member) -> Session fails Refusal {
  claim before State.deliver(_, _, room_name, _) { room_name == member.room }

  // Only a join that would open one room too many is refused for that, and none makes space.
  claim (fails :too_many_rooms)
    == ((old @rooms).size() == 5000 and not (old @rooms).has(member.room))
  claim if fails :too_many_rooms { identical(self, old self) }
  claim every other: Name {
    other == member.room or identical(@rooms.get(other), (old @rooms).get(other))
  }

  if @rooms.size() >= max_rooms and not @rooms.has(member.room) { fail Refusal.too_many_rooms }

  var mail = Mail()
  now = Clock.monotonic()
  edit room = @rooms.get_or_insert(member.room, room.new(member.room, now))
  room.join(edit mail, member.name, now)
  session = @open_session(member)
  @deliver(edit tx, member.room, mail)
  session
}

pub fn State.rejoin(edit self, edit tx: Tx, room_name: Str, name: Str, key: Str) -> Session
    fails Refusal {
  // The old session isn't sent even the lines of the return.
  claim before State.deliver(_, _, told, _) { told == room_name and State.open_session returned _ }

  // It takes the key of that name in that room, and then the member answers to this session alone.
  claim if succeeds {
    result.member.room == room_name
      and result.member.name == name
      and (old @rooms).get(result.member.room) is some(before)
      and before.roster.is_key_of(result.member.name, key)
  }

  // Whatever other rooms there are, only its own limit on returns can turn the right key away.
  claim if Member.named(room_name, name) is some(holder)
      and (old @rooms).get(holder.room) is some(before)
      and before.roster.is_key_of(holder.name, key) {
    succeeds or fails :too_busy
  }

  claim if succeeds {
    result.number > old @session_count and every session: Session {
      if session.member == result.member { @is_current(session) == (session == result) }
    }
  }

  var mail = Mail()
  member = Member.named(room_name, name) else fail Refusal.wrong_key
  edit hall = @rooms.get_to_edit(member.room) else fail Refusal.wrong_key
  hall.rejoin(edit mail, member.name, key, Clock.monotonic())

  if @session_of(member) is some(replaced) {
    @reply(replaced, wording.taken_back, is_last: true)
    tx.wake_all(replaced.doorbell())
  }

  session = @open_session(member)
  @deliver(edit tx, member.room, mail)
  session
}

fn State.open_session(edit self, member: Member) -> Session {
  @session_count += 1
  session = Session { member, number: @session_count }
  @connected.put(member, session.number)
  @outboxes.put(session, Outbox {})
  session
}

fn State.session_of(self, member: Member) -> Session? {
  Session { member, number: try @connected.get(member) }
}

// Whether its member still answers to this session.
fn State.is_current(self, session: Session) -> Bool {
  @connected.get(session.member) == session.number
}

// The session keeps its outbox, so that it can be sent what it was told before this.
pub fn State.quit(edit self, edit tx: Tx, session: Session) {
  claim before Room.leave(_, _, _, now) { Clock.monotonic() returned now }
  claim before State.deliver(_, _, room_name, _) { room_name == session.member.room }
  claim if not (old self).is_current(session) { @has_ignored(old self, session) }

  if not @is_current(session) { return }

  var mail = Mail()
  member = session.member
  @connected.remove(member)
  @rooms.at_to_edit(member.room).leave(edit mail, member.name, Clock.monotonic())
  @deliver(edit tx, member.room, mail)
  @forget_if_empty(member.room)
}

// The session's connection has ended. It's safe to repeat this, as an interrupted cleanup does.
pub fn State.disconnect(edit self, edit tx: Tx, session: Session) {
  claim before Room.disconnect(_, _, _, now) { Clock.monotonic() returned now }
  claim before State.deliver(_, _, room_name, _) { room_name == session.member.room }
  claim if not (old self).is_current(session) { @has_ignored(old self, session) }

  @outboxes.remove(session)
  if not @is_current(session) { return }

  var mail = Mail()
  member = session.member
  @connected.remove(member)
  @rooms.at_to_edit(member.room).disconnect(edit mail, member.name, Clock.monotonic())
  @deliver(edit tx, member.room, mail)
  @forget_if_empty(member.room)
}

fn State.forget_if_empty(edit self, room_name: Name) {
  if @rooms.at(room_name).roster.members.is_empty() { @rooms.remove(room_name) }
}

pub fn State.act(edit self, edit tx: Tx, session: Session, action: Action) {
  claim before Room.play(_, _, name, note, _) {
    name == session.member.name and action == :play(note)
  }

  claim before Room.signal(_, _, name, signal) {
    name == session.member.name and action == :signal(signal)
  }

  claim before Room.pause(_, _, name, _) { name == session.member.name and action == :pause }
  claim before Room.resume(_, _, name, _) { name == session.member.name and action == :resume }

  claim before State.deliver(_, _, room_name, _) { room_name == session.member.room }
  claim if not (old self).is_current(session) { @has_ignored(old self, session) }

  if not @is_current(session) { return }

  member = session.member
  var mail = Mail()
  edit room = @rooms.at_to_edit(member.room)
  match action {
    :start => room.start(edit mail, Clock.monotonic())
    :play(note) => room.play(edit mail, member.name, note, Clock.monotonic())
    :signal(signal) => room.signal(edit mail, member.name, signal)
    :pause => room.pause(edit mail, member.name, Clock.monotonic())
    :resume => room.resume(edit mail, member.name, Clock.monotonic())
    :look => room.look(edit mail, member.name)
  }

  @deliver(edit tx, member.room, mail)
}

pub fn State.overdue_rooms(self, now: MonotonicTime, turn_time: Duration) -> List<Name> {
  @rooms.keys_where((_, room) => room.is_overdue(now, turn_time))
}

pub fn State.enforce_turn_time(edit self, edit tx: Tx, room_name: Name, turn_time: Duration) {
  claim before State.deliver(_, _, told, _) { told == room_name }
  claim before Room.time_out(hall, _, _) { last Room.is_overdue(hall, _, turn_time) returned true }

  // Since the room was found, its players may have finished the beat, or left.
  edit room = @rooms.get_to_edit(room_name) else return
  now = Clock.monotonic()
  if not room.is_overdue(now, turn_time) { return }

  var mail = Mail()
  room.time_out(edit mail, now)
  @deliver(edit tx, room_name, mail)
  @forget_if_empty(room_name)
}

// This doesn't wake the session's task, which is usually the caller.
pub fn State.reply(edit self, session: Session, text: Str, is_last: Bool) {
  edit outbox = @outboxes.at_to_edit(session)
  for line in text.lines() { outbox.add(line) }
  if is_last { outbox.is_last = true }
}

pub fn State.has_output(self, session: Session) -> Bool { @outboxes.at(session).text != "" }

pub fn State.take_outbox(edit self, session: Session) -> Outbox {
  claim (old @outboxes).get(session) == result

  replace(edit @outboxes.at_to_edit(session), Outbox {})
}

fn State.deliver(edit self, edit tx: Tx, room_name: Name, mail: Mail) {
  // A line only goes to the outbox of someone in this room whom it's addressed to.
  claim before State.post(_, session, lines) {
    session.member.room == room_name and lines == mail.lines_for(session.member.name)
  }

  claim never uses Outbox.add except [State.post]

  for name in copy @rooms.at(room_name).roster.members {
    // Nothing is kept for a player who is cut off.
    session = @session_of(Member { room: room_name, name }) else continue
    @post(session, mail.lines_for(name))
    tx.wake_all(session.doorbell())
  }
}

fn State.post(edit self, session: Session, lines: [Text]) {
  proved require @is_current(session)  // A session that has been replaced sees nothing new.
  claim every other: Session {
    other == session or @outboxes.get(other) == (old @outboxes).get(other)
  }

  edit outbox = @outboxes.at_to_edit(session)
  for line in lines { outbox.add(line) }
}

fn Outbox.add(edit self, line: Str) {
  if @is_last { return }
  @is_last = @text.size + line.size >= max_outbox_size
  @text.add(if @is_last { wording.fell_behind } else { line })
  @text.push('\n')
}
