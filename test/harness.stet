// What the scripts share: the built server, and a client of it on a real socket.
import exec
import net
import settings
import server/listener

// Dropping this kills the server.
pub type Server { pub readonly port: net.Port, child: exec.Child }

// Returns once the server is listening. `memory` is a value for STET_MEMORY.
pub fn start_server(options: [Text] = [], memory: Setting? = none) -> Server {
  program = Env.get("PROGRAM") else panic("PROGRAM isn't set")
  port = settings.port("PORT") else panic("PORT isn't set")
  listen: List<Text> = ["--listen", "127.0.0.1:{port}"]
  command = exec.any_program(program, listen + options)
  var start = exec.Start { output: :pipe, error: :inherit }
  if memory is some(value) {
    start.settings.push(exec.EnvVar { name: "STET_MEMORY", value })
  }

  :started(child) = exec.start(command, start) else panic("the server didn't start")
  if Exec.stream(child, :output)?.next() is none { panic("the server didn't start") }
  Server { port, child }
}

pub fn Server.stop(self) -> exec.StopResult { exec.stop(@child, :term, 10s) }

pub type Client { socket: net.Conn, connection: listener.Connection }

pub fn dial(port: net.Port) -> Client {
  socket = net.connect("127.0.0.1", port)
  connection = listener.wrap_outgoing(socket.id(), 30s)
  Client { socket, connection }
}

// Dials, and reads the welcome.
pub fn connect(port: net.Port) -> Client {
  var client = dial(port)
  _ = client.read_to("welcome:")
  client
}

pub fn join(port: net.Port, room: Str, name: Str) -> Client {
  var client = connect(port)
  client.expect_reply("join {room} {name}", "room: {name} joins.")
  client
}

pub fn Client.say(edit self, line: Str) {
  @connection.send("{line}\n")
  @connection.flush()
}

// Returns the next line that begins with `lead`.
pub fn Client.read_to(edit self, lead: Str) -> Text {
  loop {
    line: Text = @connection.read_line(256).utf8_lossy()
    if line.starts_with(lead) { return line }
  }
}

pub fn Client.expect_reply(edit self, line: Str, lead: Str) {
  @say(line)
  reply = @read_to("")
  if not reply.starts_with(lead) { panic("{line} got {reply}") }
}

// The server has to send just this, and then close the connection.
pub fn Client.expect_last_line(edit self, expected: Str) {
  line = @read_to("")
  if line != expected { panic("expected {expected}, and got {line}") }
  extra = @read_to("") catch :closed { return }
  panic("{expected} was followed by {extra}")
}
