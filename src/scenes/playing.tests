// Turns, notes, signals and the board, and players who quit partway through a piece.
import sim
import tasks
import server/scenarios { wait }
import /src/main { with_server }
import ./clients { Client, drop, join, listen, play_beat, play_to_gong, receive, send, start_piece }
import ./lines { listen_for_now, welcome }

test "a whole piece calls each player's turns, and the next has a new drummer" with scenarios {
  player_count = each(3, 4, 5)
  with_server(() => {
    var clients = start_piece(player_count)
    for _ in 0..30 { play_beat(edit clients) }

    for seat, client in clients {
      expect client.lines("turn:").size == [18, 24, 6, 12, 12][seat]
      expect client.lines("gong:").size == 6 and client.lines("end:").size == 1
      expect client.lines("heard:") == clients[0].lines("heard:")
      expect client.lines("no:").is_empty()
    }

    expect send("ann", "play 1\n") == "no: no piece is under way.\n"
    expect send("ann", "start\n").starts_with("piece: bob on kendang, cy on bonang, ")
  })
}

test "commands out of place are refused" with scenarios {
  with_server(() => {
    expect send("ann", "start\n") == "{welcome}no: join a room first.\n"
    _ = join("ann")
    expect send("ann", "start\n") == "no: a piece needs at least 3 players.\n"
    _ = start_piece()
    expect send("cy", "start\n") == "no: a piece is under way.\n"
    expect send("cy", "play 1\n") == "no: it isn't your turn.\n"
    expect join("di").ends_with(listen_for_now)
    expect send("di", "play 1\n") == "no: you're only listening to this piece.\n"
  })
}

test "look shows the cycle so far, with this beat's notes face down" with scenarios {
  with_server(() => {
    help = send("ann", "help\n")
    for usage in ["join ROOM NAME", "rejoin ROOM NAME KEY", "pause ", "resume "] {
      expect help.contains("help:   {usage}")
    }

    _ = join("ann")
    expect send("ann", "look\n") == "room: Here: ann.\n"

    var clients = start_piece()
    for _ in 0..3 { play_beat(edit clients) }
    _ = clients[0].say(clients[0].next_play() else panic("beat 6 is the drummer's and Bob's"))
    listen(edit clients)
    _ = clients[1].say("look\n")

    // Each of these lines is like "heard: bob 2."
    notes = clients[1].lines("heard:").map(line => line[11..12])
    expect clients[1].lines("look:") == [
      "look: beat     1 2 3 4 5 6 7 8  Score 0.",
      "look: kendang  . . {notes[1]} . . # . _  ann",
      "look: bonang   . {notes[0]} . {notes[2]} . ? . _  bob",
      "look: gong     . . . . . . . _  cy",
    ]
  })
}

test "notes that arrive together are revealed once" with scenarios {
  with_server(() => {
    var clients = start_piece()
    for _ in 0..4 { play_beat(edit clients) }
    simulate(only: [], () => play_beat(edit clients))
    listen(edit clients, patience: 1s)  // The simulation may have delayed a line.

    for client in clients {
      expect client.lines("gong:").size == 1 and client.lines("gong:") == clients[0].lines("gong:")
      expect client.lines("cycle:").size == 2
    }
  })
}

test "a refusal comes after the call of the turn that it's about" with scenarios {
  with_server(() => {
    clients = start_piece()
    hand = clients[0].lines("part:")[0].cut_text("You hold").1 else panic("a part shows the hand")
    missing = ["1", "2", "3", "5", "6"].first_where(note => not hand.contains(note))
      else panic("the drummer holds only four cards")
    lines = ["{missing}\n", clients[1].next_play() else panic("the first beat is Bob's")]
    replies = simulate(only: [], () => {
      sim.set_max_delay(0s)  // so that the lines arrive together
      tasks.map_index(2, seat => send(clients[seat].name, lines[seat]))
    })

    expect replies[0].starts_with("no: it isn't your turn.\nheard: ")
      or replies[0].ends_with("\nno: you don't hold that note.\n")
  })
}

test "the drummer's signal doubles or halves turns, from the next gong on" with scenarios {
  (signal, pace, bonang_turns, saron_turns) =
    each(("slower", "slow", 8, 4), ("faster", "fast", 2, 1))
  with_server(() => {
    var clients = start_piece(5)
    expect send("bob", "{signal}\n") == "no: only the drummer can change the pace.\n"
    drum = "drum: after the gong, the pace goes from medium to {pace}.\n"
    expect send("ann", "{signal}\n") == drum
    expect send("ann", "faster\n") == "no: you've already signaled in this cycle.\n"
    for name in ["bob", "cy", "di", "ed"] { expect receive(name) == drum }

    play_to_gong(edit clients, 5)
    expect send("ann", "slower\n") == "no: the piece ends at the next gong.\n"
    play_to_gong(edit clients, 6)

    expect clients[0].lines("cycle:")[1].starts_with("cycle: 2 of 6, {pace} pace.")
    expect clients.map(client => client.lines("turn:").size)
      == [18, 4 + 5 * bonang_turns, 6, 12, 2 + 5 * saron_turns]
  })
}

test "a signal that races the gong begins at the first gong after it's announced" with scenarios {
  with_server(() => {
    var clients = start_piece()
    for _ in 0..4 { play_beat(edit clients) }
    _ = clients[0].say(clients[0].next_play() else panic("everyone plays at the gong"))
    plays = [1, 2].map(seat => clients[seat].next_play() else panic("everyone plays at the gong"))
    simulate(only: [], () => {
      tasks.each(edit clients, (seat, client) => {
        _ = client.say(if seat == 0 { "slower\n" } else { plays[seat - 1] })
      })
    })

    listen(edit clients, patience: 1s)  // The simulation may have delayed a line.

    (before_gong, _) = clients[1].heard.cut_text("gong:")
    pace = if before_gong.contains("drum:") { "slow" } else { "medium" }
    expect clients[1].lines("drum:").size == 1
    expect clients[1].lines("cycle:")[1].starts_with("cycle: 2 of 6, {pace} pace.")
  })
}

test "someone who quits is first told all that happened while they were here" with scenarios {
  with_server(() => {
    clients = start_piece()
    lines = ["quit\n", clients[1].next_play() else panic("the first beat is Bob's")]
    replies = simulate(only: [], () => {
      sim.set_max_delay(0s)  // so that the lines arrive together
      tasks.map_index(2, seat => send(clients[seat].name, lines[seat]))
    })

    heard_by_cy = receive("cy")
    (while_here, _) = heard_by_cy.cut_text("room: ann leaves.")
    expect replies[0].contains("heard:") == while_here.contains("heard:")
    expect replies[0].ends_with("bye: thanks for playing.\n")
  })
}

test "a stand-in plays every turn of a player who left, and their name opens no hand"
    with scenarios {
  with_server(() => {
    var clients = start_piece()
    _ = send("bob", "quit\n")  // The first beat is waiting for Bob.
    wait(1s)
    clients[1] = Client { name: "newcomer" }
    _ = clients[1].say("join hall bob\n")
    expect clients[1].say("play 1\n") == "no: you're only listening to this piece.\n"

    listen(edit clients)
    play_to_gong(edit clients, 6)
    expect clients[0].lines("in: a stand-in has played for bob.").size == 24
    expect clients[0].lines("turn:").size == 18
    expect clients[1].lines("gong:").size == 6
    for tag in ["part:", "turn:", "hand:"] { expect clients[1].lines(tag).is_empty() }
  })
}

test "a player who quits and joins again only listens, and has no seat to be held" with scenarios {
  with_server(() => {
    var clients = start_piece()
    _ = send("cy", "quit\n")
    drop("cy")
    expect join("cy").ends_with(listen_for_now)
    expect send("cy", "look\n").ends_with("\nlook: gong     . . . . . . . _  cy\n")
    expect send("cy", "pause\n") == "no: you're only listening to this piece.\n"

    for seat in [0, 1] { _ = clients[seat].listen() }
    drop("cy")
    for name in ["ann", "bob"] { expect receive(name) == "room: cy leaves. Here: bob, ann.\n" }
  })
}

test "a piece is abandoned when its last player leaves" with scenarios {
  with_server(() => {
    _ = start_piece()
    _ = join("di")
    _ = simulate(only: [], () => tasks.map(["ann", "bob", "cy"], name => send(name, "quit\n")))
    wait(5s)
    expect receive("di").ends_with("Here: di.\nend: the piece is abandoned.\n")
    expect send("di", "start\n") == "no: a piece needs at least 3 players.\n"
  })
}
