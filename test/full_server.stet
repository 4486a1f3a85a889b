// Takes every connection that the built server admits with a small container's memory. Only one
// that has sent nothing may be closed to make space for a newcomer.
import net
import tasks
import ./harness { Client, connect, dial, join }

const connection_limit = 512
const full = "bye: the server is full."

fn crowd(port: net.Port) {
  var silent = connect(port)
  var members = List.filled_by(connection_limit - 1, at => join(port, "room{at}", "ann"))
  _ = tasks.sleep(12s)

  members.push(join(port, "hall", "bob"))
  silent.expect_last_line(full)

  var turned_away = dial(port)
  turned_away.expect_last_line(full)
  for edit member in members {
    _ = member.read_to("wait:")
    member.expect_reply("look", "room: Here: ")
  }

  quit(members.remove(0))
  _ = join(port, "yard", "cy")
}

// Returning closes the connection.
fn quit(take member: Client) {
  member.say("quit")
  member.expect_last_line("bye: thanks for playing.")
}

fn main() {
  server = harness.start_server(memory: "128M")
  crowd(server.port)
  _ = server.stop()
}
