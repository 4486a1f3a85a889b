// Fills the built server with a stranger's dropped pieces, each as large as a piece can be, while
// it has a small container's memory. A player in another room has to get back all the same.
import exec
import net
import settings
import server/listener

const too_many_rooms = "no: the server has too many rooms. Try again later."

type Client { socket: net.Conn, connection: listener.Connection }

fn connect(port: net.Port) -> Client {
  socket = net.connect("127.0.0.1", port)
  connection = listener.wrap_outgoing(socket.id(), 30s)
  var client = Client { socket, connection }
  _ = client.read_to("welcome:")
  client
}

// Returns the next line that begins with `lead`.
fn Client.read_to(edit self, lead: Str) -> Text {
  loop {
    line: Text = @connection.read_line(256).utf8_lossy()
    if line.starts_with(lead) { return line }
  }
}

fn Client.say(edit self, line: Str) {
  @connection.send("{line}\n")
  @connection.flush()
}

fn Client.expect_reply(edit self, line: Str, lead: Str) {
  @say(line)
  reply = @read_to("")
  if not reply.starts_with(lead) { panic("{line} got {reply}") }
}

fn join(port: net.Port, room: Str, name: Str) -> Client {
  var client = connect(port)
  client.expect_reply("join {room} {name}", "room: {name} joins.")
  client
}

// Starts a piece and drops its players. Returns the line that brings each of them back.
fn drop_piece(port: net.Port, room: Str) -> List<Text> {
  var players = List.filled_by(5, seat => join(port, room, "sixteen_letters{seat}"))
  players[0].say("start")

  var rejoins = List<Text>()
  for edit player in players { rejoins.push(player.read_rejoin()) }

  // This leaves the others a line unread, so closing resets them and frees their ports at once.
  players[0].say("pause")
  _ = players[0].read_to("time:")
  rejoins
}

fn Client.read_rejoin(edit self) -> Text {
  line = @read_to("key:")
  line.cut_text("type ").1 else panic("a key comes with what to type")
}

fn crowd(port: net.Port) {
  var hall = ["ann", "bob", "cy"].map(name => join(port, "hall", name))
  hall[0].say("start")
  bobs_rejoin = hall[1].read_rejoin()
  bobs_turn = hall[1].read_to("turn:")

  var strangers_rejoins = List<Text>()
  for count in 0..4999 { strangers_rejoins = drop_piece(port, count.zero_pad(16)) }

  var di = connect(port)
  for _ in 0..100 { di.expect_reply("join yard di", too_many_rooms) }
  di.expect_reply("join hall di", "room: di joins.")

  hall[1] = connect(port)
  _ = di.read_to("room: bob is cut off.")
  hall[1].expect_reply(bobs_rejoin, "room: bob is back.")
  if hall[1].read_to("turn:") != bobs_turn { panic("Bob's turn has changed") }

  // The last room is forgotten once its players have all come back and quit.
  for rejoin in strangers_rejoins {
    var player = connect(port)
    player.expect_reply("join yard ed", too_many_rooms)
    player.expect_reply(rejoin, "room: ")
    player.say("quit")
    _ = player.read_to("bye:")
  }

  // Of those who then ask for a new room at once, just one gets it.
  var rivals = List.filled_by(10, _ => connect(port)), refusal_count = 0
  for at, edit rival in rivals { rival.say("join yard{at} ed") }
  for edit rival in rivals {
    if rival.read_to("") == too_many_rooms {
      refusal_count += 1
    } else {
      _ = rival.read_to("wait:")
    }
  }

  if refusal_count != 9 { panic("{refusal_count} of 10 were refused the last room") }
}

fn main() {
  program = Env.get("PROGRAM") else panic("PROGRAM isn't set")
  port = settings.port("PORT") else panic("PORT isn't set")

  // No time limit runs out, however slow the machine is.
  command = exec.any_program(program, ["--listen", "127.0.0.1:{port}", "--turn-time", "1h"])
  memory = exec.EnvVar { name: "STET_MEMORY", value: "128M" }
  :started(server) = exec.start(command, exec.Start {
    output: :pipe,
    error: :inherit,
    settings: [memory],
  }) else panic("the server didn't start")

  if Exec.stream(server, :output)?.next() is none { panic("the server didn't start") }

  crowd(port)
  _ = exec.stop(server, :term, 10s)
}
