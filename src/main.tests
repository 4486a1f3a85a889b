// These tests run the real main on a simulated network and clock.
import sim
import tasks
import server/scenarios { checkpoint, close, send_sigterm, wait, write_bytes }
import ./scenes/clients {
  Client, join, listen, play_beat, play_to_gong, receive, send, start_piece,
}
import ./scenes/lines { too_busy, too_few, welcome }

// With no `turn_time`, the server isn't given the option, so a beat waits its usual minute.
pub fn with_server(turn_time: Duration? = none, scenario: fn()) {
  var settings: List<Text> = ["--listen", "127.0.0.1:8090"]
  if turn_time is some(limit) { settings += ["--turn-time", "{limit}"] }
  scenarios.run(main, settings: settings.map(setting => setting[..]), scenario)
}

test "a room hears who comes and goes, and other rooms don't" with scenarios {
  with_server(() => {
    expect join("ann") == "{welcome}room: ann joins. Here: ann.\n{too_few}"
    expect send("other", "join yard ann\r\n") == "{welcome}room: ann joins. Here: ann.\n{too_few}"
    expect send("bob", "join hall ANN\n") == "{welcome}no: someone in that room has that name.\n"
    expect join("bob") == "room: bob joins. Here: ann, bob.\n{too_few}"
    expect join("bob") == "no: you're in a room already.\n"

    close("bob")
    wait(1s)
    expect receive("ann") == "room: bob joins. Here: ann, bob.\nroom: bob leaves. Here: ann.\n"
    expect receive("other") == ""
    expect send("ann", "quit\n") == "bye: thanks for playing.\n"
  })
}

test "of six who join at once, five get in" with scenarios {
  with_server(() => {
    replies = simulate(only: [], () => tasks.map_index(6, i => join("p{i}")))
    expect replies.count(reply => reply == "{welcome}no: that room is full.\n") == 1
    expect replies.count(reply => reply.starts_with("{welcome}room: ")) == 5
  })
}

test "a bad line disconnects a stranger, but not a member" with scenarios {
  with_server(() => {
    reply = write_bytes("stranger", "EHLO there\njoin hall eve\n", 1s)
    expect reply.is_closed() and not reply.bytes().contains("eve")

    _ = join("ann")
    expect send("ann", "\nplya 3\n") == "no: that isn't a command. Type help.\n"
    expect send("ann", "{"x".repeat(300)}\n") == "bye: that line is too long.\n"
  })
}

test "a command that's misused is explained, in a room or outside one" with scenarios {
  is_member = each(false, true)
  with_server(() => {
    _ = if is_member { join("ann") } else { receive("ann") }
    expect send("ann", "play 4\n") == "no: type play NOTE, which is one of 1 2 3 5 6.\n"
    expect send("ann", "join hall\n").starts_with("no: type join ROOM NAME, ")
    expect send("ann", "help\n").starts_with("help: Three to five of you ")

    farewell = write_bytes("ann", "quit\n", 1s)
    expect farewell.bytes().utf8_lossy() == "bye: thanks for playing.\n" and farewell.is_closed()
  })
}

test "a member who sends many commands at once gets every reply, in order" with scenarios {
  with_server(() => {
    _ = join("ann")
    commands = ["help\n", "look\n", "start\n"]
    replies = commands.map(command => send("ann", command)).join("")
    expect replies.size * 40 > state.max_outbox_size
    expect send("ann", commands.join("").repeat(40)) == replies.repeat(40)
  })
}

test "a silent stranger is dropped, and a member may wait for friends" with scenarios {
  with_server(() => {
    expect receive("stranger") == welcome
    _ = join("ann")
    wait(11m)
    expect receive("stranger") == "bye: you were silent for too long.\n"
    expect join("bob").ends_with("Here: ann, bob.\n{too_few}")
  })
}

test "a line may have 256 bytes, and no more" with scenarios {
  ending = each("\n", "\r\n")
  with_server(() => {
    _ = join("ann")
    expect send("ann", "{"look".pad_end(256)}{ending}") == "room: Here: ann.\n"
    expect send("ann", "{"look".pad_end(257)}{ending}") == "bye: that line is too long.\n"
  })
}

test "a member who stops partway through a line hears on, and is dropped after 10 minutes"
    with scenarios {
  with_server(() => {
    _ = join("ann")
    expect send("ann", "lo") == ""
    wait(9m + 50s)
    _ = join("bob")
    expect receive("ann") == "room: bob joins. Here: ann, bob.\n"
    wait(10s)
    expect receive("ann") == "bye: you were silent for too long.\n"
    expect receive("bob") == "room: ann leaves. Here: bob.\n"
  })
}

test "a member who stops reading delays nobody, and is dropped" with scenarios {
  reads_at_last = each(true, false)
  with_server(() => {
    _ = join("ann")
    _ = join("bob")

    // This sends Bob more than the network and his outbox hold.
    visitor = "sixteen_letters_"
    for _ in 0..75 {
      for _ in 0..10 {
        _ = send(visitor, "join hall {visitor}\nquit\n")
        close(visitor)
        wait(100ms)
      }

      expect receive("ann").count("room: {visitor} leaves. Here: ann, bob.\n") == 10
    }

    if reads_at_last {
      expect receive("bob").ends_with("\nbye: you fell too far behind.\n")
    } else {
      wait(1m)
    }

    expect receive("ann") == "room: bob leaves. Here: ann.\n"
  })
}

test "a stranger who keeps coming and going can't cost a player their seat" with scenarios {
  with_server(() => {
    _ = start_piece()

    // The players' networks stall for the two seconds that this takes.
    replies = tasks.map_index(1000, visit => {
      wait(2ms * visit)
      send("visit {visit}", "join hall sixteen_letters_\nquit\n")
    })

    expect replies.has("{welcome}{too_busy}bye: thanks for playing.\n")
    for name in ["ann", "bob", "cy"] {
      expect receive(name).lines().filter(line => line.starts_with("bye:")) == []
    }

    expect send("bob", "look\n").contains("\nturn: play one of ")
  })
}

test "a shutdown says goodbye, and doesn't wait for an idle player" with scenarios {
  with_server(() => {
    _ = join("ann")
    since = checkpoint()
    send_sigterm()
    expect since.exit_codes() == [0]
    expect receive("ann") == "bye: the server is shutting down.\n"
  })
}

test "a whole piece calls each player's turns, and the next has a new drummer" with scenarios {
  player_count = each(3, 4, 5)
  with_server(() => {
    var clients = start_piece(player_count)
    for _ in 0..30 { play_beat(edit clients) }

    for seat, client in clients {
      expect client.lines("turn:").size == [18, 24, 6, 12, 12][seat]
      expect client.lines("gong:").size == 6 and client.lines("end:").size == 1
      expect client.lines("heard:") == clients[0].lines("heard:")
      expect client.lines("no:").is_empty()
    }

    expect send("ann", "play 1\n") == "no: no piece is under way.\n"
    expect send("ann", "start\n").starts_with("piece: bob on kendang, cy on bonang, ")
  })
}

test "notes that arrive together are revealed once" with scenarios {
  with_server(() => {
    var clients = start_piece()
    for _ in 0..4 { play_beat(edit clients) }
    simulate(only: [], () => play_beat(edit clients))
    listen(edit clients, patience: 1s)  // The simulation may have delayed a line.

    for client in clients {
      expect client.lines("gong:").size == 1 and client.lines("gong:") == clients[0].lines("gong:")
      expect client.lines("cycle:").size == 2
    }
  })
}

test "a refusal comes after the call of the turn that it's about" with scenarios {
  with_server(() => {
    clients = start_piece()
    hand = clients[0].lines("part:")[0].cut_text("You hold").1 else panic("a part shows the hand")
    missing = ["1", "2", "3", "5", "6"].first_where(note => not hand.contains(note))
      else panic("the drummer holds only four cards")
    lines = ["{missing}\n", clients[1].next_play() else panic("the first beat is Bob's")]
    replies = simulate(only: [], () => {
      sim.set_max_delay(0s)  // so that the lines arrive together
      tasks.map_index(2, seat => send(clients[seat].name, lines[seat]))
    })

    expect replies[0].starts_with("no: it isn't your turn.\nheard: ")
      or replies[0].ends_with("\nno: you don't hold that note.\n")
  })
}

test "someone who quits is first told all that happened while they were here" with scenarios {
  with_server(() => {
    clients = start_piece()
    lines = ["quit\n", clients[1].next_play() else panic("the first beat is Bob's")]
    replies = simulate(only: [], () => {
      sim.set_max_delay(0s)  // so that the lines arrive together
      tasks.map_index(2, seat => send(clients[seat].name, lines[seat]))
    })

    heard_by_cy = receive("cy")
    (while_here, _) = heard_by_cy.cut_text("room: ann leaves.")
    expect replies[0].contains("heard:") == while_here.contains("heard:")
    expect replies[0].ends_with("bye: thanks for playing.\n")
  })
}

test "commands out of place are refused" with scenarios {
  with_server(() => {
    expect send("ann", "start\n") == "{welcome}no: join a room first.\n"
    _ = join("ann")
    expect send("ann", "start\n") == "no: a piece needs at least 3 players.\n"
    _ = start_piece()
    expect send("cy", "start\n") == "no: a piece is under way.\n"
    expect send("cy", "play 1\n") == "no: it isn't your turn.\n"
    expect join("di")
      .ends_with("wait: a piece is under way. You can listen, and play in the next.\n")
    expect send("di", "play 1\n") == "no: you're only listening to this piece.\n"
  })
}

test "the drummer's signal doubles or halves turns, from the next gong on" with scenarios {
  (signal, pace, bonang_turns, saron_turns) =
    each(("slower", "slow", 8, 4), ("faster", "fast", 2, 1))
  with_server(() => {
    var clients = start_piece(5)
    expect send("bob", "{signal}\n") == "no: only the drummer can change the pace.\n"
    drum = "drum: after the gong, the pace goes from medium to {pace}.\n"
    expect send("ann", "{signal}\n") == drum
    expect send("ann", "faster\n") == "no: you've already signaled in this cycle.\n"
    for name in ["bob", "cy", "di", "ed"] { expect receive(name) == drum }

    play_to_gong(edit clients, 5)
    expect send("ann", "slower\n") == "no: the piece ends at the next gong.\n"
    play_to_gong(edit clients, 6)

    expect clients[0].lines("cycle:")[1].starts_with("cycle: 2 of 6, {pace} pace.")
    expect clients.map(client => client.lines("turn:").size)
      == [18, 4 + 5 * bonang_turns, 6, 12, 2 + 5 * saron_turns]
  })
}

test "a signal that races the gong begins at the first gong after it's announced" with scenarios {
  with_server(() => {
    var clients = start_piece()
    for _ in 0..4 { play_beat(edit clients) }
    _ = clients[0].say(clients[0].next_play() else panic("everyone plays at the gong"))
    plays = [1, 2].map(seat => clients[seat].next_play() else panic("everyone plays at the gong"))
    simulate(only: [], () => {
      tasks.each(edit clients, (seat, client) => {
        _ = client.say(if seat == 0 { "slower\n" } else { plays[seat - 1] })
      })
    })

    listen(edit clients, patience: 1s)  // The simulation may have delayed a line.

    (before_gong, _) = clients[1].heard.cut_text("gong:")
    pace = if before_gong.contains("drum:") { "slow" } else { "medium" }
    expect clients[1].lines("drum:").size == 1
    expect clients[1].lines("cycle:")[1].starts_with("cycle: 2 of 6, {pace} pace.")
  })
}

test "a stand-in plays every turn of a player who left, and their name opens no hand"
    with scenarios {
  with_server(() => {
    var clients = start_piece()
    _ = send("bob", "quit\n")  // The first beat is waiting for Bob.
    wait(1s)
    clients[1] = Client { name: "newcomer" }
    _ = clients[1].say("join hall bob\n")
    expect clients[1].say("play 1\n") == "no: you're only listening to this piece.\n"

    listen(edit clients)
    play_to_gong(edit clients, 6)
    expect clients[0].lines("in: a stand-in has played for bob.").size == 24
    expect clients[0].lines("turn:").size == 18
    expect clients[1].lines("gong:").size == 6
    for tag in ["part:", "turn:", "hand:"] { expect clients[1].lines(tag).is_empty() }
  })
}

test "a piece is abandoned when its last player leaves" with scenarios {
  with_server(() => {
    _ = start_piece()
    _ = join("di")
    _ = simulate(only: [], () => tasks.map(["ann", "bob", "cy"], name => send(name, "quit\n")))
    wait(5s)
    expect receive("di").ends_with("Here: di.\nend: the piece is abandoned.\n")
    expect send("di", "start\n") == "no: a piece needs at least 3 players.\n"
  })
}

test "look shows the cycle so far, with this beat's notes face down" with scenarios {
  with_server(() => {
    help = send("ann", "help\n")
    for usage in ["join ROOM NAME", "rejoin ROOM NAME KEY", "pause ", "resume "] {
      expect help.contains("help:   {usage}")
    }

    _ = join("ann")
    expect send("ann", "look\n") == "room: Here: ann.\n"

    var clients = start_piece()
    for _ in 0..3 { play_beat(edit clients) }
    _ = clients[0].say(clients[0].next_play() else panic("beat 6 is the drummer's and Bob's"))
    listen(edit clients)
    _ = clients[1].say("look\n")

    // Each of these lines is like "heard: bob 2."
    notes = clients[1].lines("heard:").map(line => line[11..12])
    expect clients[1].lines("look:") == [
      "look: beat     1 2 3 4 5 6 7 8  Score 0.",
      "look: kendang  . . {notes[1]} . . # . _  ann",
      "look: bonang   . {notes[0]} . {notes[2]} . ? . _  bob",
      "look: gong     . . . . . . . _  cy",
    ]
  })
}
