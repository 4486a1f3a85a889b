// Held seats, keys, and players who come back on a new connection.
import sim
import tasks
import server/scenarios { wait, write_bytes }
import /src/main { with_server }
import ./clients { Client, drop, finish_piece, join, listen, play_beat, receive, send, start_piece }
import ./lines { back, cut_off, no_seat, taken_back, too_busy, welcome }
import ./timing { transit }

test "a player who is cut off takes their seat back with their key" with scenarios {
  with_server(turn_time: 4s, () => {
    var clients = start_piece()
    expect Set.of(clients.map(client => client.key())).size == 3
    for client in clients {
      key_line =
        "key: if you're cut off, connect again and type rejoin hall {client.name} {client.key()}\n"
      expect client.heard.contains("{client.latest("piece:")}{key_line}cycle: ")
      expect client.lines("key:").size == 1
    }

    shown = send("bob", "look\n")
    expect shown.starts_with(clients[1].latest("cycle:"))
      and shown.ends_with(clients[1].latest("turn:"))
    drop("bob")
    wait(1s)
    for seat in [0, 2] { expect clients[seat].listen() == cut_off("bob") }

    expect clients[1].say("rejoin hall bob {clients[1].key()}\n".upper_ascii())
      == welcome + back("bob") + shown
    for seat in [0, 2] { expect clients[seat].listen() == back("bob") }
    expect clients[1].send_note().contains("\nheard: bob ")
  })
}

test "a player is cut off even if it's the server that closes their connection" with scenarios {
  with_server(() => {
    _ = start_piece()
    expect send("bob", "{"x".repeat(300)}\n") == "bye: that line is too long.\n"
    expect receive("ann") == cut_off("bob")
  })
}

test "a second connection takes the seat from a silent one, and its first note isn't late"
    with scenarios {
  with_server(turn_time: 4s, () => {
    var clients = start_piece()
    _ = clients[0].listen(patience: 2m)
    _ = clients[0].send_note()
    listen(edit clients)

    var second = Client { name: "second" }
    shown = second.say("rejoin hall bob {clients[1].key()}\n")
    expect shown.starts_with(welcome + back("bob")) and shown.ends_with(clients[1].latest("turn:"))
    first = write_bytes("bob", "{clients[1].cards()[..1]}\nquit\n", 1s)
    expect first.bytes().utf8_lossy() == taken_back and first.is_closed()

    drop("bob")
    for seat in [0, 2] { expect clients[seat].listen() == back("bob") }
    expect second.send_note().contains("\nheard: bob ")
  })
}

test "a held seat keeps its name and its place, and only its own key opens it" with scenarios {
  with_server(turn_time: 4s, () => {
    var clients = start_piece(5)
    drop("ed")
    for edit client in clients[..4] { expect client.listen() == cut_off("ed") }

    key = clients[4].key()
    expect join("ed") == "{welcome}no: that seat is held. Type rejoin ROOM NAME KEY.\n"
    expect send("ed", "join hall flo\n") == "no: that room is full.\n"
    for words in [
      "hall ed {clients[3].key()}",
      "yard ed {key}",
      "hall flo {key}",
      "hall e!d {key}",
      "hall ed {key}0",
      "hall ed {key[..7]}",
    ] {
      expect send("ed", "rejoin {words}\n") == no_seat
    }

    expect send("ed", "rejoin hall ed\n") == "no: type rejoin ROOM NAME KEY.\n"
    expect send("di", "rejoin hall ed {key}\n") == "no: you're in a room already.\n"
    for edit client in clients[..4] { expect client.listen() == "" }
    expect clients[4].rejoin().starts_with(back("ed"))
  })
}

test "a signal and a face-down note outlast a drop" with scenarios {
  with_server(turn_time: 4s, () => {
    var clients = start_piece()
    for _ in 0..4 { play_beat(edit clients) }
    drum = clients[0].say("slower\n")
    note: Text = clients[0].cards()[..1]
    _ = clients[0].send_note()
    hand = clients[0].latest("hand:")
    drop("ann")

    shown = clients[0].rejoin()
    expect shown.contains("\n{drum}look: ")
      and shown.contains(" #  ann\n")
      and shown.ends_with(hand)
    expect clients[0].say("faster\n") == "no: you've already signaled in this cycle.\n"

    play_beat(edit clients)
    expect clients[0].latest("gong:").starts_with("gong: ann {note}, ")
    expect clients[0].latest("cycle:").starts_with("cycle: 2 of 6, slow pace.")
  })
}

test "a key ends when its player quits, even if they join again" with scenarios {
  with_server(turn_time: 4s, () => {
    var clients = start_piece()
    _ = send("bob", "quit\n")
    for name in ["ann", "cy"] {
      expect receive(name)
        .starts_with("room: bob leaves. Here: cy, ann.\nin: a stand-in has played for bob.\n")
    }

    drop("bob")
    expect clients[1].rejoin() == welcome + no_seat
    expect join("bob").ends_with("You can listen, and play in the next.\n")
    expect send("second", "rejoin hall bob {clients[1].key()}\n") == welcome + no_seat

    drop("bob")
    expect receive("ann").ends_with("room: bob leaves. Here: cy, ann.\n")
  })
}

test "a player who is cut off leaves when the piece ends, and their key ends too" with scenarios {
  with_server(turn_time: 4s, () => {
    var clients = start_piece()
    for _ in 0..29 { play_beat(edit clients) }
    _ = clients[2].send_note()
    old_rejoin = "rejoin hall cy {clients[2].key()}\n"
    drop("cy")
    for seat in [0, 1] { _ = clients[seat].send_note() }
    for edit client in clients[..2] {
      _ = client.listen()
      expect client.heard.ends_with(
        client.latest("gong:") + client.latest("end:") + "room: cy leaves. Here: bob, ann.\n"
      )
    }

    expect send("second", old_rejoin) == welcome + no_seat
    _ = join("cy")
    expect send("second", old_rejoin) == no_seat
    _ = clients[2].say("start\n")
    expect clients[2].lines("key:").size == 2 and not old_rejoin.contains(clients[2].key())
    expect send("second", old_rejoin) == no_seat
  })
}

test "a key takes its player's place back from a silent connection between pieces" with scenarios {
  with_server(turn_time: 4s, () => {
    var clients = start_piece(5)
    for _ in 0..29 { play_beat(edit clients) }
    for seat in [0, 1, 3, 4] { _ = clients[seat].send_note() }
    wait(5s)
    for edit client in clients {
      expect client.listen().ends_with(" Type start to play again.\n")
    }

    var second = Client { name: "second" }
    expect second.say("rejoin hall cy {clients[2].key()}\n")
      == welcome + back("cy") + "room: Here: bob, cy, di, ed, ann.\n"
    first = write_bytes("cy", "", 1s)
    expect first.bytes().utf8_lossy() == taken_back and first.is_closed()
    drop("cy")
    for seat in [0, 1, 3, 4] { expect clients[seat].listen() == back("cy") }

    _ = clients[0].say("start\n")
    expect second.listen().starts_with("piece: bob on kendang, cy on bonang, ")
    expect second.lines("key:") == clients[2].lines("key:")
  })
}

test "a player who rejoins a room that's short of players keeps their place and their key"
    with scenarios {
  with_server(() => {
    clients = finish_piece()
    _ = send("cy", "quit\n")

    var second = Client { name: "second" }
    expect second.say("rejoin hall bob {clients[1].key()}\n")
      == welcome + back("bob") + "room: Here: bob, ann.\n"
    expect second.say("start\n") == "no: a piece needs at least 3 players.\n"

    _ = join("di")
    _ = second.listen()
    expect second.say("start\n")
      .starts_with("piece: bob on kendang, ann on bonang, di on gong.\n{clients[1].latest("key:")}")
  })
}

test "a player who is cut off as the next piece starts is back with the key that they had"
    with scenarios {
  with_server(turn_time: 4s, () => {
    var clients = finish_piece()
    _ = clients[0].say("start\n")
    drop("bob")

    expect send("bob", "rejoin hall bob {clients[0].key()}\n") == welcome + no_seat
    expect clients[1].rejoin().starts_with("{back("bob")}cycle: 1 of 6")
    expect clients[1].latest("look: kendang").ends_with("  bob\n")
  })
}

test "a key ends when its player leaves between pieces, and their name then gets a new one"
    with scenarios {
  with_server(turn_time: 4s, () => {
    var clients = finish_piece()
    old_keys = clients.map(client => client.key())
    both = "rejoin hall bob {old_keys[1]}\nrejoin hall cy {old_keys[2]}\n"
    _ = send("bob", "quit\n")
    for name in ["bob", "cy"] { drop(name) }
    expect send("second", both) == welcome + no_seat.repeat(2)

    for name in ["bob", "cy"] {
      expect join(name).starts_with("{welcome}room: {name} joins.")
    }

    expect send("second", both) == no_seat.repeat(2)

    _ = clients[0].say("start\n")
    listen(edit clients)
    expect send("second", both) == no_seat.repeat(2)
    expect clients.all(client => client.lines("key:").size == 2) and clients[0].key() == old_keys[0]
    expect not old_keys.has(clients[1].key()) and not old_keys.has(clients[2].key())
  })
}

test "a return that races the next start has the seat either way" with scenarios {
  with_server(() => {
    clients = finish_piece()
    lines = [("ann", "start\n"), ("second", "rejoin hall bob {clients[1].key()}\n")]
    _ = simulate(only: [], () => tasks.map(lines, ((name, line)) => send(name, line)))

    expect receive("bob").ends_with(taken_back)
    expect send("second", "slower\n").ends_with("the pace goes from medium to slow.\n")
    expect receive("cy").lines().filter(line => line.starts_with("room:")) == back("bob").lines()
  })
}

test "of three connections that rejoin at once, just one keeps the seat" with scenarios {
  with_server(() => {
    var clients = start_piece()
    line = "rejoin hall bob {clients[1].key()}\n"
    rivals = ["one", "two", "three"]
    replies = simulate(only: [], () => tasks.map(rivals, rival => send(rival, line)))
    heard = List.filled_by(3, at => {
      // A read of a connection that has closed would open a new one.
      if replies[at].ends_with(taken_back) {
        replies[at]
      } else {
        replies[at] + receive(rivals[at])
      }
    })

    expect heard.all(text => text.starts_with(welcome + back("bob")) and text.count("room:") == 1)
    expect heard.count(text => text.ends_with(taken_back)) == 2 and receive("bob") == taken_back

    winner = heard.find_where(text => not text.contains("bye:")) else panic("one has the seat")
    expect send(rivals[winner], "{clients[1].cards()[..1]}\n").contains("\nheard: bob ")
    expect receive("ann").starts_with("{back("bob").repeat(3)}heard: bob ")
  })
}

test "what an old connection does as its seat is taken back counts before the return or never"
    with scenarios {
  deed = each("note", "quit", "drop")
  with_server(() => {
    var clients = start_piece()
    lines = [
      if deed == "note" { "{clients[1].cards()[..1]}\n" } else { "quit\n" },
      "rejoin hall bob {clients[1].key()}\n",
    ]
    _ = receive("second")
    replies = simulate(only: [], () => {
      sim.set_max_delay(0s)  // so that the lines arrive together
      tasks.map_index(2, at => {
        if at == 0 and deed == "drop" {
          drop("bob")
          return ""
        }

        send(["bob", "second"][at], lines[at])
      })
    })

    (before_return, since) = receive("ann").cut_text(back("bob"))
    if before_return.starts_with("room: bob leaves.") {
      expect since is none and replies == ["bye: thanks for playing.\n", no_seat]
      return
    }

    has_played = before_return.contains("heard: bob ")
    expect since == "" and replies[0].contains("heard: bob ") == has_played
    expect deed == "drop" or (replies[0].ends_with(taken_back) and not replies[0].contains("room:"))
    expect send("second", "look\n").contains("\nturn: ") != has_played
  })
}

test "newcomers who use up a room's joins don't keep a player from coming back" with scenarios {
  with_server(() => {
    clients = start_piece()
    drop("bob")

    // Bob's line arrives just after the last newcomer's.
    replies = tasks.map_index(41, at => {
      wait(2ms * at)
      if at < 40 { return send("visit {at}", "join hall p{at}\nquit\n") }
      send("bob", "rejoin hall bob {clients[1].key()}\n")
    })

    expect replies[39].contains(too_busy)
    expect replies[40].starts_with(welcome + back("bob"))
  })
}

test "a player who uses up their returns keeps nobody else out" with scenarios {
  is_between_pieces = each(false, true)
  with_server(() => {
    clients = if is_between_pieces { finish_piece() } else { start_piece() }
    lines = List.filled(30, "rejoin hall bob {clients[1].key()}\n")
      + ["rejoin hall cy {clients[2].key()}\n", "join hall di\n"]
    replies = tasks.map_index(lines.size, at => {
      if at >= 30 { wait(transit) }
      send("visit {at}", lines[at])
    })

    expect replies[..30].count(reply => reply == welcome + too_busy) == 10
    expect replies[30].contains(back("cy")) and replies[31].contains("room: di joins.")
    expect not receive("ann").contains("bye:")
  })
}
