// Fills the built server with a stranger's dropped pieces, each as large as a piece can be, while
// it has a small container's memory. A player in another room has to get back all the same.
import net
import ./harness { Client, connect, join }

const too_many_rooms = "no: the server has too many rooms. Try again later."

// Starts a piece and drops its players. Returns the line that brings each of them back.
fn drop_piece(port: net.Port, room: Str) -> List<Text> {
  var players = List.filled_by(5, seat => join(port, room, "sixteen_letters{seat}"))
  players[0].say("start")

  var rejoins = List<Text>()
  for edit player in players { rejoins.push(read_rejoin(edit player)) }

  // This leaves the others a line unread, so closing resets them and frees their ports at once.
  players[0].say("pause")
  _ = players[0].read_to("time:")
  rejoins
}

fn read_rejoin(edit player: Client) -> Text {
  line = player.read_to("key:")
  line.cut_text("type ").1 else panic("a key comes with what to type")
}

fn crowd(port: net.Port) {
  var hall = ["ann", "bob", "cy"].map(name => join(port, "hall", name))
  hall[0].say("start")
  bobs_rejoin = read_rejoin(edit hall[1])
  bobs_turn = hall[1].read_to("turn:")

  var strangers_rejoins = List<Text>()
  for count in 0..4999 { strangers_rejoins = drop_piece(port, count.zero_pad(16)) }

  var di = connect(port)
  for _ in 0..100 { di.expect_reply("join yard di", too_many_rooms) }
  di.expect_reply("join hall di", "room: di joins.")

  hall[1] = connect(port)
  _ = di.read_to("room: bob is cut off.")
  hall[1].expect_reply(bobs_rejoin, "room: bob is back.")
  if hall[1].read_to("turn:") != bobs_turn { panic("Bob's turn has changed") }

  // The last room is forgotten once its players have all come back and quit.
  for rejoin in strangers_rejoins {
    var player = connect(port)
    player.expect_reply("join yard ed", too_many_rooms)
    player.expect_reply(rejoin, "room: ")
    player.say("quit")
    _ = player.read_to("bye:")
  }

  // Of those who then ask for a new room at once, just one gets it.
  var rivals = List.filled_by(10, _ => connect(port)), refusal_count = 0
  for at, edit rival in rivals { rival.say("join yard{at} ed") }
  for edit rival in rivals {
    if rival.read_to("") == too_many_rooms {
      refusal_count += 1
    } else {
      _ = rival.read_to("wait:")
    }
  }

  if refusal_count != 9 { panic("{refusal_count} of 10 were refused the last room") }
}

fn main() {
  // No time limit runs out, however slow the machine is.
  server = harness.start_server(["--turn-time", "1h"], memory: "128M")
  crowd(server.port)
  _ = server.stop()
}
