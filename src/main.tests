// A scene runs the real main on a simulated network and clock. The ones here are about the server
// and its connections. Those about the game are in scenes/, with the helpers that all of them use.
import tasks
import server/scenarios { checkpoint, close, run_command, send_sigterm, wait, write_bytes }
import ./scenes/clients { join, receive, send, start_piece }
import ./scenes/lines { too_busy, too_few, welcome }

// With no `turn_time`, the server isn't given the option, so a beat waits its usual minute.
pub fn with_server(turn_time: Duration? = none, scenario: fn()) {
  var settings: List<Text> = ["--listen", "127.0.0.1:8090"]
  if turn_time is some(limit) { settings += ["--turn-time", "{limit}"] }
  scenarios.run(main, settings: settings.map(setting => setting[..]), scenario)
}

test "a bad option exits with 2, and a port that's in use with 1" with scenarios {
  with_server(turn_time: 1s, () => {
    expect receive("ann") == welcome

    bare = run_command("")
    expect bare.exit_code == 2 and bare.stderr.contains("--listen is needed")
    hasty = run_command("--listen 127.0.0.1:8091 --turn-time 999ms")
    expect hasty.exit_code == 2 and hasty.stderr.contains("has to be at least 1s")
    expect run_command("--listen 127.0.0.1:8090").exit_code == 1
  })
}

test "a room hears who comes and goes, and other rooms don't" with scenarios {
  with_server(() => {
    expect join("ann") == "{welcome}room: ann joins. Here: ann.\n{too_few}"
    expect send("other", "join yard ann\r\n") == "{welcome}room: ann joins. Here: ann.\n{too_few}"
    expect send("bob", "join hall ANN\n") == "{welcome}no: someone in that room has that name.\n"
    expect join("bob") == "room: bob joins. Here: ann, bob.\n{too_few}"
    expect join("bob") == "no: you're in a room already.\n"

    close("bob")
    wait(1s)
    expect receive("ann") == "room: bob joins. Here: ann, bob.\nroom: bob leaves. Here: ann.\n"
    expect receive("other") == ""
    expect send("ann", "quit\n") == "bye: thanks for playing.\n"
  })
}

test "of six who join at once, five get in" with scenarios {
  with_server(() => {
    replies = simulate(only: [], () => tasks.map_index(6, i => join("p{i}")))
    expect replies.count(reply => reply == "{welcome}no: that room is full.\n") == 1
    expect replies.count(reply => reply.starts_with("{welcome}room: ")) == 5
  })
}

test "a bad line disconnects a stranger, but not a member" with scenarios {
  with_server(() => {
    reply = write_bytes("stranger", "EHLO there\njoin hall eve\n", 1s)
    expect reply.is_closed() and not reply.bytes().contains("eve")

    _ = join("ann")
    expect send("ann", "\nplya 3\n") == "no: that isn't a command. Type help.\n"
    expect send("ann", "{"x".repeat(300)}\n") == "bye: that line is too long.\n"
  })
}

test "a command that's misused is explained, in a room or outside one" with scenarios {
  is_member = each(false, true)
  with_server(() => {
    _ = if is_member { join("ann") } else { receive("ann") }
    expect send("ann", "play 4\n") == "no: type play NOTE, which is one of 1 2 3 5 6.\n"
    expect send("ann", "join hall\n").starts_with("no: type join ROOM NAME, ")
    expect send("ann", "help\n").starts_with("help: Three to five of you ")

    farewell = write_bytes("ann", "quit\n", 1s)
    expect farewell.bytes().utf8_lossy() == "bye: thanks for playing.\n" and farewell.is_closed()
  })
}

test "a name may look like a command, and only help takes words that it doesn't need"
    with scenarios {
  with_server(() => {
    expect send("ann", "join 5 quit\n") == "{welcome}room: quit joins. Here: quit.\n{too_few}"
    expect send("ann", "quit now\n") == "no: that isn't a command. Type help.\n"
    expect send("ann", "5\n") == "no: no piece is under way.\n"
    help = send("ann", "help\n")
    expect help.starts_with("help: ") and send("ann", "help me\n") == help
  })
}

test "a member who sends many commands at once gets every reply, in order" with scenarios {
  with_server(() => {
    _ = join("ann")
    commands = ["help\n", "look\n", "start\n"]
    replies = commands.map(command => send("ann", command)).join("")
    expect replies.size * 40 > state.max_outbox_size
    expect send("ann", commands.join("").repeat(40)) == replies.repeat(40)
  })
}

test "a silent stranger is dropped, and a member may wait for friends" with scenarios {
  with_server(() => {
    expect receive("stranger") == welcome
    _ = join("ann")
    wait(11m)
    expect receive("stranger") == "bye: you were silent for too long.\n"
    expect join("bob").ends_with("Here: ann, bob.\n{too_few}")
  })
}

test "a line may have 256 bytes, and no more" with scenarios {
  ending = each("\n", "\r\n")
  with_server(() => {
    _ = join("ann")
    expect send("ann", "{"look".pad_end(256)}{ending}") == "room: Here: ann.\n"
    expect send("ann", "{"look".pad_end(257)}{ending}") == "bye: that line is too long.\n"
  })
}

test "a member who stops partway through a line hears on, and is dropped after 10 minutes"
    with scenarios {
  with_server(() => {
    _ = join("ann")
    expect send("ann", "lo") == ""
    wait(9m + 50s)
    _ = join("bob")
    expect receive("ann") == "room: bob joins. Here: ann, bob.\n"
    wait(10s)
    expect receive("ann") == "bye: you were silent for too long.\n"
    expect receive("bob") == "room: ann leaves. Here: bob.\n"
  })
}

test "a member who stops reading delays nobody, and is dropped" with scenarios {
  reads_at_last = each(true, false)
  with_server(() => {
    _ = join("ann")
    _ = join("bob")

    // This sends Bob more than the network and his outbox hold.
    visitor = "sixteen_letters_"
    for _ in 0..75 {
      for _ in 0..10 {
        _ = send(visitor, "join hall {visitor}\nquit\n")
        close(visitor)
        wait(100ms)
      }

      expect receive("ann").count("room: {visitor} leaves. Here: ann, bob.\n") == 10
    }

    if reads_at_last {
      expect receive("bob").ends_with("\nbye: you fell too far behind.\n")
    } else {
      wait(1m)
    }

    expect receive("ann") == "room: bob leaves. Here: ann.\n"
  })
}

test "a stranger who keeps coming and going can't cost a player their seat" with scenarios {
  with_server(() => {
    _ = start_piece()

    // The players' networks stall for the two seconds that this takes.
    replies = tasks.map_index(1000, visit => {
      wait(2ms * visit)
      send("visit {visit}", "join hall sixteen_letters_\nquit\n")
    })

    expect replies.has("{welcome}{too_busy}bye: thanks for playing.\n")
    for name in ["ann", "bob", "cy"] {
      expect receive(name).lines().filter(line => line.starts_with("bye:")) == []
    }

    expect send("bob", "look\n").contains("\nturn: play one of ")
  })
}

test "a shutdown says goodbye, and doesn't wait for an idle player" with scenarios {
  with_server(() => {
    _ = join("ann")
    since = checkpoint()
    send_sigterm()
    expect since.exit_codes() == [0]
    expect receive("ann") == "bye: the server is shutting down.\n"
  })
}
