// Handles one connection. Only this task writes to its socket, so a slow client delays nobody else.
import net
import shared_state
import tasks
import server/listener
import ./command { Action }
import ./piece
import ./refusals { Refusal }
import ./rhythm
import ./state { Outbox, Member, Session, Shared, State }
import ./wording

const max_line_size = 256
const typing_timeout = 10m  // A person has this long to join a room, or to finish a line.

const help: Str = embed "help.txt"

pub const options: listener.Options = listener.Options {
  idle_timeout: typing_timeout,
  read_timeout: typing_timeout,
  shutdown_timeout: 4s,
  files_per_connection: 0,
  memory_per_connection: 4 * state.max_outbox_size,
  limits: tasks.Limits { cpu: :per_slice(10s), memory: 4 << 20 },
}

// However the connection ends, its Membership is dropped, and that tells the room.
unique type Membership { session: Session } cleanup disconnect(session)

fn disconnect(session: Session) {
  shared_state.change(Shared, (state, tx) => state.disconnect(edit tx, session))
}

pub fn handle_connection(edit connection: listener.Connection) {
  send_line(edit connection, wording.welcome)
  membership = admit(edit connection) else return
  connection.idle_timeout = forever  // A member may only listen. TCP keepalive drops a dead one.
  last_outbox = serve_member(edit connection, take membership)
  send_outbox(edit connection, last_outbox)
}

// Reads lines until the client has joined a room. Returns none if the connection should end.
fn admit(edit connection: listener.Connection) -> Membership? {
  loop {
    connection.mark_idle()
    line = connection.read_line(max_line_size)
    request = command.parse(line) catch e {
      // A stranger whose line isn't a command may be speaking some other protocol.
      if e is :unknown {
        send_line(edit connection, wording.not_a_command)
        return none
      }

      send_line(edit connection, refusals.of_line(e))
      continue
    }

    match request {
      :join(room_name, name) => {
        member = Member { room: room_name, name }
        return enter(edit connection, (state, tx) => state.join(edit tx, member)) else continue
      }
      :rejoin(room_name, name, key) => {
        return enter(edit connection, (state, tx) => state.rejoin(edit tx, room_name, name, key))
          else continue
      }
      :act(_) => send_line(edit connection, refusals.outside_a_room)
      :quit => {
        send_line(edit connection, wording.farewell)
        return none
      }
      :help => connection.send(help)
      :blank => {}
    }
  }
}

// Returns none, and tells the client why, if the room refuses them.
fn enter(
  edit connection: listener.Connection,
  arrive: fn(edit State, edit shared_state.Tx) -> Session fails Refusal,
) -> Membership? {
  session = shared_state.change(Shared, arrive) catch refusal {
    send_line(edit connection, refusals.of_room(refusal))
    return none
  }

  Membership { session }
}

// Returns the last outbox unsent, so that the session has ended before anything more can happen.
fn serve_member(edit connection: listener.Connection, take membership: Membership) -> Outbox {
  // Every line goes by way of the outbox, so none can overtake what happened before it.
  claim never uses listener.Connection.send except [send_outbox]

  // A connection acts, and is sent lines, only as its own session.
  claim before state.State.act(_, _, actor, _) { actor == membership.session }
  claim before state.State.quit(_, _, quitter) { quitter == membership.session }
  claim before state.State.take_outbox(_, reader) { reader == membership.session }

  session = membership.session
  loop {
    outbox = shared_state.change(Shared, (state, _) => state.take_outbox(session))
    if outbox.is_last { return outbox }
    send_outbox(edit connection, outbox)

    connection.mark_idle()
    line = connection.read_line_or(
      max_line_size,
      session.doorbell(),
      () => shared_state.read(Shared, state => state.has_output(session)),
    ) else continue

    answer(session, line)
  }
}

fn send_line(edit connection: listener.Connection, line: Str) { connection.send("{line}\n") }

fn send_outbox(edit connection: listener.Connection, outbox: Outbox) {
  connection.send(outbox.text)
}

fn answer(session: Session, line: [u8]) {
  request = command.parse(line) catch e { return reply(session, refusals.of_line(e)) }

  match request {
    :join(_, _) | :rejoin(_, _, _) => reply(session, refusals.inside_a_room)
    :act(action) => act(session, action)
    :quit => quit(session)
    :help => reply(session, help)
    :blank => {}
  }
}

fn act(session: Session, action: Action) {
  shared_state.change(Shared, (state, tx) => state.act(edit tx, session, action)) catch e {
    line = match e {
      Refusal(refusal) => refusals.of_room(refusal)
      piece.PlayRefusal(refusal) => refusals.of_play(refusal)
      piece.SignalRefusal(refusal) => refusals.of_signal(refusal)
      rhythm.PaceRefusal(refusal) => refusals.of_pace(refusal)
    }

    reply(session, line)
  }
}

fn quit(session: Session) {
  shared_state.change(Shared, (state, tx) => state.quit(edit tx, session))
  reply(session, wording.farewell, is_last: true)
}

fn reply(session: Session, text: Str, is_last: Bool = false) {
  shared_state.change(Shared, (state, _) => state.reply(session, text, is_last))
}

// The listener calls this whenever a connection ends, unless handle_connection returned normally.
pub fn send_goodbye(socket: net.Conn, reason: listener.EndReason) {
  line = match reason {
    :full => wording.server_full
    :draining => wording.shutting_down
    :idle => wording.silent_too_long
    :too_long => wording.line_too_long
    :stopped(_) | :closed | :aborted => return
  }

  _ = Net.write(socket, "{line}\n")
}
