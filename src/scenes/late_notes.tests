// The refusal of the note that follows a time-out.
import server/scenarios
import /src/main { with_server }
import ./clients { listen, miss_beat, play_beat, receive, send, start_piece }
import ./lines { pauses, resumes, too_late }

test "a note that's too late for beat 6 isn't spent at the gong" with scenarios {
  with_server(() => {
    var clients = start_piece()
    for _ in 0..3 { play_beat(edit clients) }
    miss_beat(edit clients, silent: ["bob"])

    turn = clients[1].latest("turn:")
    expect clients[1].send_note() == too_late(6) + turn
    expect receive("ann") == "" and receive("cy") == ""

    reply = clients[1].send_note()
    expect reply == "hand: {clients[1].cards()}\nin: bob has played. Waiting for ann, cy.\n"
  })
}

test "a late note is refused as late when it isn't the player's turn, and only once"
    with scenarios {
  with_server(() => {
    var clients = start_piece()
    miss_beat(edit clients, silent: ["bob"])

    hand = clients[1].latest("hand:")
    expect clients[1].send_note() == too_late(2) + hand
    expect clients[1].send_note() == "no: it isn't your turn.\n"

    play_beat(edit clients)
    expect clients[1].send_note().contains("\nheard: bob ")
  })
}

test "only a note uses up the refusal, which names the latest beat that was missed" with scenarios {
  with_server(() => {
    var clients = start_piece()
    help = send("bob", "help\n")
    expect help.contains("your next note is refused as late")
    miss_beat(edit clients, silent: ["bob"])
    play_beat(edit clients)
    miss_beat(edit clients, silent: ["bob"])

    turn = clients[1].latest("turn:")
    board = send("bob", "look\n")
    expect board.starts_with("cycle: 1 of 6") and board.ends_with("  cy\n{turn}")
    expect send("bob", "play 4\n") == "no: type play NOTE, which is one of 1 2 3 5 6.\n"
    expect send("bob", "help\n") == help
    expect send("bob", "4\n") == "no: that isn't a command. Type help.\n"
    expect send("bob", "faster\n") == "no: only the drummer can change the pace.\n"

    missing = ["1", "2", "3", "5", "6"].first_where(note => not clients[1].cards().contains(note))
      else panic("the bonang holds only four cards")
    expect send("bob", "{missing}\n") == too_late(4) + turn
    expect clients[1].send_note().ends_with("\nin: bob has played. Waiting for ann.\n")
  })
}

test "each who missed a gong has a note refused in the next cycle, and nobody else does"
    with scenarios {
  with_server(() => {
    var clients = start_piece()
    for _ in 0..4 { play_beat(edit clients) }
    miss_beat(edit clients, silent: ["ann", "cy"])

    expect clients[1].send_note().contains("\nheard: bob ")
    listen(edit clients)
    expect clients[0].say("slower\n")
      == "drum: after the gong, the pace goes from medium to slow.\n"
    anns_turn = clients[0].latest("turn:")
    expect clients[0].send_note() == too_late(8) + anns_turn

    for _ in 0..3 { play_beat(edit clients) }
    cys_turn = clients[2].latest("turn:")
    expect clients[2].send_note() == too_late(8) + cys_turn
    expect clients.map(client => client.lines("no:").size) == [1, 0, 1]
  })
}

test "a pause and a resume don't use up the refusal of a late note" with scenarios {
  with_server(turn_time: 2s, () => {
    var clients = start_piece()
    for edit client in clients { _ = client.listen(patience: 2m) }
    play_beat(edit clients)

    expect clients[1].say("pause\nresume\n") == pauses("bob") + resumes("bob")
    turn = clients[1].latest("turn:")
    expect clients[1].send_note() == too_late(2) + turn
    expect clients[1].send_note().contains("\nheard: bob ")
  })
}

test "a missed beat is forgotten when its piece ends" with scenarios {
  sends_between_pieces = each(false, true)
  with_server(() => {
    var clients = start_piece()
    for _ in 0..29 { play_beat(edit clients) }
    miss_beat(edit clients, silent: ["cy"])
    if sends_between_pieces {
      expect clients[2].send_note() == "no: no piece is under way.\n"
    }

    expect clients[0].say("start\n").starts_with("piece: bob on kendang, cy on bonang, ")
    listen(edit clients)
    expect clients[2].send_note().contains("\nheard: cy ")
  })
}

test "a listener who takes a late player's name isn't told of their beat or hand" with scenarios {
  with_server(() => {
    var clients = start_piece()
    miss_beat(edit clients, silent: ["bob"])
    _ = send("bob", "quit\n")
    _ = send("newcomer", "join hall bob\n")
    expect send("newcomer", "1\n") == "no: you're only listening to this piece.\n"
  })
}
