// These tests run the real main on a simulated network and clock.
import tasks
import server/scenarios { checkpoint, close, send_sigterm, wait, write_bytes }

const welcome = "welcome: Meeting at the Gong. Type: join ROOM NAME\n"

fn with_server(scenario: fn()) {
  scenarios.run(main, settings: ["--listen", "127.0.0.1:8090"], scenario)
}

// Sends text on the named connection, which stays open, and returns what arrives within a second.
fn send(connection: Str, text: Str) -> Text {
  write_bytes(connection, text, 1s).bytes().utf8_lossy()
}

fn receive(connection: Str) -> Text { send(connection, "") }

fn join(name: Str) -> Text { send(name, "join hall {name}\n") }

test "a room hears who comes and goes, and other rooms don't" with scenarios {
  with_server(() => {
    expect join("ann") == "{welcome}room: ann joins. Here: ann.\n"
    expect send("other", "join yard ann\r\n") == "{welcome}room: ann joins. Here: ann.\n"
    expect send("bob", "join hall ANN\n") == "{welcome}no: someone in that room has that name.\n"
    expect join("bob") == "room: bob joins. Here: ann, bob.\n"
    expect join("bob") == "no: you're in a room already.\n"

    close("bob")
    wait(1s)
    expect receive("ann") == "room: bob joins. Here: ann, bob.\nroom: bob leaves. Here: ann.\n"
    expect receive("other") == ""
    expect send("ann", "quit\n") == "bye: thanks for playing.\n"
  })
}

test "of six who join at once, five get in" with scenarios {
  with_server(() => {
    replies = simulate(only: [], () => tasks.map_index(6, i => join("p{i}")))
    expect replies.count(reply => reply == "{welcome}no: that room is full.\n") == 1
    expect replies.count(reply => reply.starts_with("{welcome}room: ")) == 5
  })
}

test "a bad line disconnects a stranger, but not a member" with scenarios {
  with_server(() => {
    reply = write_bytes("stranger", "EHLO there\njoin hall eve\n", 1s)
    expect reply.is_closed() and not reply.bytes().contains("eve")

    _ = join("ann")
    expect send("ann", "\nplya 3\n") == "no: that isn't a command.\n"
    expect send("ann", "{"x".repeat(300)}\n") == "bye: that line is too long.\n"
  })
}

test "a silent stranger is dropped, and a member may wait for friends" with scenarios {
  with_server(() => {
    expect receive("stranger") == welcome
    _ = join("ann")
    wait(11m)
    expect receive("stranger") == "bye: you were silent for too long.\n"
    expect join("bob").ends_with("Here: ann, bob.\n")
  })
}

test "a shutdown says goodbye, and doesn't wait for an idle player" with scenarios {
  with_server(() => {
    _ = join("ann")
    since = checkpoint()
    send_sigterm()
    expect since.exit_codes() == [0]
    expect receive("ann") == "bye: the server is shutting down.\n"
  })
}
