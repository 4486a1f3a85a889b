// Plays whole pieces on the built server, over real sockets, in many full rooms at once. The
// drummers slow down, which makes for the most turns. Partway through, every player moves to a new
// connection.
import net
import tasks
import unix
import server/listener
import ./harness

const room_count = 40
const room_size = 5

// Plays until the piece ends, and returns the instrument's name and how many turns it had.
fn play_piece(port: net.Port, room: Int, name: Str) -> (Text, Int) {
  var socket = net.connect("127.0.0.1", port)
  var connection = listener.wrap_outgoing(socket.id(), 30s)
  connection.send("join room{room} {name}\n")

  var instrument = "", turns = 0, rejoin: Text? = none
  loop {
    connection.flush()
    line = connection.read_line(256).utf8_lossy()
    match line.words().list() {
      ["room:", joiner, "joins.", "Here:", _, _, _, _, _] if joiner == name => {
        connection.send("start\n")
      }
      ["part:", "you", "play", "the", played, ..] if instrument.is_empty() => {
        instrument = played
        if played == "kendang" { connection.send("slower\n") }
      }
      ["key:", ..] => rejoin = "rejoin room{room} {name} {line.last_bytes(8)}\n"
      ["turn:", ..] if turns == 3 and rejoin is not none => {
        // In half of the rooms, the old connection is still open when the seat is taken back.
        var old_socket: net.Conn? = replace(edit socket, net.connect("127.0.0.1", port))
        if room % 2 == 0 { old_socket = none }

        var old_connection = replace(edit connection, listener.wrap_outgoing(socket.id(), 30s))
        connection.send(rejoin.take() else panic("there's a key"))
        connection.flush()
        if old_socket is not none { read_to_goodbye(edit old_connection) }
      }
      ["turn:", "play", "one", "of", note, ..] => {
        turns += 1
        connection.send("play {note}\n")
      }
      ["no:" | "bye:", ..] => panic("the server said {line}")
      ["end:", ..] => return (instrument, turns)
      else => {}
    }
  }
}

fn read_to_goodbye(edit connection: listener.Connection) {
  while connection.read_line(256) != "bye: your seat was taken back by another connection." {}
}

fn main() {
  server = harness.start_server()
  results =
    tasks.map_index(room_count * room_size, i => play_piece(server.port, i / room_size, "p{i}"))

  // One cycle at the medium pace, and five at the slow.
  expected: List<(Text, Int)> = [
    ("bonang", 44),
    ("gong", 6),
    ("kendang", 18),
    ("kenong", 12),
    ("saron", 22),
  ]
  for room in results.chunks(room_size) {
    if room.sorted() != expected { panic("wrong turns: {room}") }
  }

  // On Windows, :term is a kill.
  stopped = server.stop()
  if stopped is not :exited(0) and Process.system() is not :windows {
    panic("the server didn't stop cleanly")
  }
}
