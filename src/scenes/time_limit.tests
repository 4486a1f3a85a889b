// When time runs out: for a silent player, for those who are cut off, and around a pause.
import sim
import tasks
import server/scenarios { wait }
import /src/main { with_server }
import ./clients {
  Client, drop, expect_all_told, gather, join, listen, play_beat, play_to_gong, receive, send,
  start_piece, type_start,
}
import ./lines { back, cut_off, no_seat, paused, pauses, resumes, too_few, too_late, welcome }
import ./timing { news_sent_at, ran_out_after, transit, wait_until }

test "each beat waits a minute for a silent player, who can then play on" with scenarios {
  with_server(() => {
    var clients = start_piece()
    for _ in 0..3 { play_beat(edit clients) }
    _ = clients[0].say(clients[0].next_play() else panic("beat 6 is the drummer's and Bob's"))
    wait(55s)
    listen(edit clients)
    expect clients[0].lines("heard:").size == 3

    wait(6s)
    listen(edit clients)
    expect clients[0].lines("in: a stand-in") == ["in: a stand-in has played for bob."]
    expect clients[0].lines("heard:").size == 4

    play_to_gong(edit clients, 6)
    expect clients[0].lines("in: a stand-in").size == 1
  })
}

test "a piece that nobody plays still ends, at the pace of --turn-time" with scenarios {
  with_server(turn_time: 2s, () => {
    var clients = start_piece()
    wait(90s)
    listen(edit clients)
    expect clients[0].lines("in: a stand-in").size == 18 + 24 + 6
    expect clients[0].lines("end:").size == 1
  })
}

test "nothing that others do gives a silent player more time" with scenarios {
  (who, line) = each(
    ("ann", "slower\n"),
    ("bob", "look\nplay 4\nhelp\n"),
    ("cy", "quit\n"),
    ("di", "join hall di\nstart\n"),
  )

  with_server(() => {
    _ = start_piece()  // The first beat is waiting for Bob.
    wait(30s)
    _ = send(who, line)
    wait(31s)
    expect receive("bob").contains("in: a stand-in has played for bob.\n")
  })
}

test "the refusal of a late note doesn't restart the time limit" with scenarios {
  with_server(turn_time: 4s, () => {
    var clients = start_piece()
    for _ in 0..3 { play_beat(edit clients) }
    _ = clients[0].send_note()
    _ = clients[1].listen()
    expect clients[1].listen(patience: 2m).contains("\nbeat: 8, the gong, ")
    called_at = news_sent_at()

    for seat in [0, 2] {
      _ = clients[seat].listen()
      _ = clients[seat].send_note()
    }

    _ = clients[1].listen()
    wait_until(3s, since: called_at)
    expect clients[1].send_note().starts_with(too_late(6))
    expect clients[1].listen(patience: 2m).starts_with("in: a stand-in has played for bob.\n")
    expect ran_out_after(4s, since: called_at)
    expect clients[1].send_note().starts_with(too_late(8))
  })
}

test "a note that races the time limit is played once" with scenarios {
  with_server(turn_time: 10s, () => {
    var clients = gather()
    called_at = type_start(edit clients)
    play = clients[1].next_play() else panic("the first beat is Bob's")
    simulate(only: [], () => {
      wait_until(Duration.from_ms(9500 + Sim.below(2000)), since: called_at)
      _ = clients[1].say(play)
    })

    wait(2s)
    listen(edit clients)
    was_late = clients[1].lines("in: a stand-in").size == 1
    expect clients[1].lines("no:") == if was_late { too_late(2).lines() } else { [] }

    // The refusal shows the hand again, as the stand-in left it.
    hands = clients[1].lines("hand:")
    expect hands == List.filled(if was_late { 2 } else { 1 }, hands[0])
    expect clients[1].lines("heard:").size == 1
    expect clients[1].lines("beat:") == ["beat: 2 waits for bob.", "beat: 3 waits for ann."]
  })
}

test "rooms that are overdue together all move on, and hear only of their own piece"
    with scenarios {
  with_server(() => {
    rooms = ["hall", "yard", "porch"]
    for room in rooms {
      for name in ["ann", "bob", "cy"] { _ = send("{room} {name}", "join {room} {name}\n") }
    }

    _ = tasks.map(rooms, room => send("{room} ann", "start\n"))
    wait(61s)
    for heard in tasks.map(rooms, room => receive("{room} bob")) {
      for tag in ["piece:", "part:", "in: a stand-in", "hand:", "heard:"] {
        expect heard.count(tag) == 1
      }
    }
  })
}

// These have a player who is cut off, or a whole group.

test "a beat waits once for a player who is cut off, and again when they're back" with scenarios {
  with_server(turn_time: 4s, () => {
    var clients = gather()
    called_at = type_start(edit clients)
    wait(2s)
    drop("bob")
    expect clients[0].listen() == cut_off("bob")
    expect clients[0].listen(patience: 2m).starts_with("in: a stand-in has played for bob.\n")
    expect ran_out_after(4s, since: called_at)

    news = clients[0].send_note()
    expect news.contains("beat: 4 waits for bob.\nin: a stand-in has played for bob.\nheard: bob ")
    expect news.ends_with("{clients[0].latest("turn:")}in: a stand-in has played for bob.\n")
    expect clients[0].latest("beat:") == "beat: 6 waits for ann, bob.\n"

    shown = clients[1].rejoin()
    expect shown.starts_with("{welcome}{back("bob")}cycle: ") and shown.contains(" . # . _  bob\n")
    expect shown.ends_with("  cy\nhand: {clients[1].cards()}\n")
    expect clients[1].send_note() == "no: your note for this beat is already in.\n"

    _ = clients[0].listen()
    _ = clients[0].send_note()
    expect clients[1].listen().contains("beat: 8, the gong, waits for ann, bob, cy.\nturn: ")
    expect clients[1].send_note().ends_with("\nin: bob has played. Waiting for ann, cy.\n")
  })
}

test "each new drop gets one wait, and a turn that runs out after a return is late" with scenarios {
  drops_again = each(true, false)
  with_server(() => {
    var clients = start_piece()
    drop("bob")
    wait(61s)
    _ = clients[1].rejoin()
    if drops_again { drop("bob") }
    _ = clients[0].listen()
    expect clients[0].send_note().ends_with("\nbeat: 4 waits for bob.\n")

    wait(55s)
    if drops_again { _ = clients[1].rejoin() }
    wait(6s)
    expect clients[1].listen().contains("in: a stand-in has played for bob.\n")
    expect clients[1].send_note().starts_with(too_late(4))
  })
}

test "a return gives the beat no more time while a player is connected" with scenarios {
  // If Bob isn't among them, it's his own old connection that's still there.
  dropped = each("bob", "ann cy")
  with_server(turn_time: 4s, () => {
    var clients = gather()
    called_at = type_start(edit clients)
    for name in dropped.words() { drop(name) }
    wait_until(3s, since: called_at)

    var second = Client { name: "second" }
    expect second.say("rejoin hall bob {clients[1].key()}\n").starts_with(welcome + back("bob"))
    expect second.listen(patience: 2m).starts_with("in: a stand-in has played for bob.\n")
    expect ran_out_after(4s, since: called_at)
  })
}

test "a return that races the time limit keeps its turn, or finds it played" with scenarios {
  with_server(turn_time: 4s, () => {
    var clients = gather()
    called_at = type_start(edit clients)
    drop("bob")
    simulate(only: [], () => {
      wait_until(Duration.from_ms(3500 + Sim.below(2000)), since: called_at)
      _ = clients[1].say("rejoin hall bob {clients[1].key()}\n{clients[1].cards()[..1]}\n")
    })

    _ = clients[0].listen()
    (before_stand_in, rest) = clients[0].heard.cut_text("in: a stand-in")
    expect clients[1].lines("no:")
      == if rest is none {
        []
      } else if before_stand_in.contains(back("bob")) {
        too_late(2).lines()  // Time ran out between the return and the note.
      } else {
        ["no: it isn't your turn."]
      }

    expect clients[0].lines("beat:") == ["beat: 2 waits for bob.", "beat: 3 waits for ann."]
  })
}

test "a piece goes on if one of a group that was cut off is back in time" with scenarios {
  has_listener = each(true, false)
  with_server(turn_time: 4s, () => {
    var clients = gather()
    called_at = type_start(edit clients)
    if has_listener { _ = join("di") }
    for client in clients { drop(client.name) }

    wait_until(3s, since: called_at)
    back_at = Clock.monotonic()
    expect clients[2].rejoin().starts_with(welcome + back("cy"))
    news = clients[2].listen(patience: 2m)
    expect ran_out_after(4s, since: back_at)
    expect news.starts_with("in: a stand-in has played for bob.\n")
      and news.ends_with("\nbeat: 3 waits for ann.\n")
  })
}

test "a group that's cut off late in a beat has a full time limit to come back" with scenarios {
  (into_beat, away) = each((3500ms, 3s), (3800ms, 1500ms))
  with_server(turn_time: 4s, () => {
    var clients = gather(), di = Client { name: "di" }
    called_at = type_start(edit clients)
    _ = join("di")
    shown = send("bob", "look\n").trim_prefix("room: di joins. Here: bob, cy, ann, di.\n")
    wait_until(into_beat, since: called_at)
    for client in clients { drop(client.name) }
    wait(away)

    back_at = Clock.monotonic()
    expect clients[1].rejoin() == welcome + back("bob") + shown
    wait(2s)
    _ = clients[0].rejoin()
    expect di.listen()
      == cut_off("ann") + cut_off("bob") + cut_off("cy") + back("bob") + back("ann")

    // Only the first return gives the beat its time again.
    expect di.listen(patience: 2m).starts_with("in: a stand-in has played for bob.\n")
    expect ran_out_after(4s, since: back_at)
  })
}

test "a group's time to come back counts from when its last player quits" with scenarios {
  with_server(turn_time: 4s, () => {
    var clients = start_piece()
    for name in ["ann", "bob"] { drop(name) }
    wait(3s)
    _ = send("cy", "quit\n")
    wait(3s)

    back_at = Clock.monotonic()
    shown = clients[0].rejoin()
    expect shown.starts_with(welcome + back("ann"))
    expect shown.contains("\nlook: bonang   . ? . _ . _ . _  bob\n")
    expect clients[0].listen(patience: 2m).starts_with("in: a stand-in has played for bob.\n")
    expect ran_out_after(4s, since: back_at)
  })
}

test "a piece is abandoned one full time limit after its last player is cut off" with scenarios {
  into_beat = each(500ms, 3500ms)
  with_server(turn_time: 4s, () => {
    var clients = gather()
    called_at = type_start(edit clients)
    _ = join("di")
    wait_until(into_beat, since: called_at)
    for client in clients { drop(client.name) }
    left_at = Clock.monotonic() - transit
    var di = Client { name: "di" }
    expect di.listen() == cut_off("ann") + cut_off("bob") + cut_off("cy")

    expect di.listen(patience: 2m).lines() == [
      "end: the piece is abandoned.",
      "room: bob leaves. Here: cy, ann, di.",
      "room: cy leaves. Here: ann, di.",
      "room: ann leaves. Here: di.",
    ]
    expect ran_out_after(4s, since: left_at)
  })
}

test "a room is forgotten if nobody comes back in time" with scenarios {
  with_server(turn_time: 4s, () => {
    var clients = start_piece()
    for client in clients { drop(client.name) }
    wait(5s)
    expect clients[2].rejoin() == welcome + no_seat
    expect join("cy") == "room: cy joins. Here: cy.\n{too_few}"
  })
}

test "a piece is abandoned when its last player quits, unless another has a wait to come"
    with scenarios {
  has_had_wait = each(true, false)
  with_server(() => {
    _ = start_piece()
    _ = join("di")
    drop("bob")
    if has_had_wait { wait(61s) }
    _ = send("cy", "quit\n")
    _ = receive("di")

    _ = send("ann", "quit\n")
    ann_leaves = "room: ann leaves. Here: bob, di.\n"
    ending = "end: the piece is abandoned.\nroom: bob leaves. Here: di.\n"
    expect receive("di") == if has_had_wait { ann_leaves + ending } else { ann_leaves }
    wait(61s)
    expect receive("di") == if has_had_wait { "" } else { ending }
  })
}

// These have a pause.

test "time doesn't run out during a pause, and a resume starts it afresh" with scenarios {
  with_server(turn_time: 2s, () => {
    var clients = gather()
    called_at = type_start(edit clients)
    wait_until(1s, since: called_at)
    expect_all_told(edit clients, 2, "pause\n", pauses("cy"))
    wait(4s)

    resumed_at = Clock.monotonic()
    expect_all_told(edit clients, 0, "resume\n", resumes("ann"))
    expect clients[1].listen(patience: 2m).starts_with("in: a stand-in has played for bob.\n")
    expect ran_out_after(2s, since: resumed_at)
  })
}

test "a pause that races the time limit is never followed by a stand-in" with scenarios {
  with_server(turn_time: 2s, () => {
    var clients = gather()
    called_at = type_start(edit clients)
    simulate(only: [], () => {
      wait_until(Duration.from_ms(1500 + Sim.below(2000)), since: called_at)
      _ = clients[2].say("pause\n")
    })

    wait(1m)
    _ = clients[2].listen()
    expect clients[2].heard.ends_with(pauses("cy"))
  })
}

test "a pause gives a player who is cut off time to come back" with scenarios {
  with_server(turn_time: 2s, () => {
    var clients = start_piece()
    (cycle, board) = (clients[1].latest("cycle:"), send("bob", "look\n").cut('\n').1 else "")
    expect board.ends_with(clients[1].latest("turn:"))
    drop("bob")
    expect clients[0].listen() == cut_off("bob") and clients[0].say("pause\n") == pauses("ann")
    wait(4s)

    expect clients[1].rejoin() == welcome + back("bob") + cycle + paused + board
    expect clients[1].say("resume\n") == resumes("bob")
    expect clients[1].send_note().contains("\nheard: bob ")
  })
}

test "a pause goes on if one of a group that was cut off is back in time" with scenarios {
  with_server(turn_time: 2s, () => {
    var clients = start_piece()
    _ = send("ann", "pause\n")
    wait(1m)
    for client in clients { drop(client.name) }
    wait(1900ms)

    expect clients[2].rejoin().contains(paused)
    expect clients[2].listen(patience: 2m) == ""
    turn = clients[1].latest("turn:")
    expect clients[1].rejoin().ends_with(turn)
  })
}

test "a paused piece is abandoned 10 minutes after its last connected player goes" with scenarios {
  last_one_quits = each(true, false)
  with_server(turn_time: 2s, () => {
    _ = start_piece()
    _ = send("ann", "pause\n")
    _ = join("di")
    for name in ["ann", "bob"] { drop(name) }
    wait(1h)

    var di = Client { name: "di" }
    expect di.listen() == cut_off("ann") + cut_off("bob")
    left_at = Clock.monotonic()
    if last_one_quits { _ = send("cy", "quit\n") } else { drop("cy") }
    _ = di.listen()

    // A listener who comes and goes buys it no time.
    wait(9m)
    _ = send("ed", "join hall ed\nquit\n")
    _ = di.listen()

    news = di.listen(patience: 2m)
    expect ran_out_after(10m, since: left_at)
    expect news.starts_with("end: the piece is abandoned.\n") and news.ends_with("Here: di.\n")
  })
}

test "a paused piece waits 10 minutes for a group that's cut off, or a longer time limit"
    with scenarios {
  (turn_time, away, is_in_time) = each(
    (2s, 4s, true),
    (4s, 8s, true),
    (4s, 9m + 58s, true),
    (4s, 10m + 2s, false),
    (15m, 14m, true),
    (15m, 15m + 2s, false),
  )

  with_server(turn_time, () => {
    var clients = start_piece()
    (cycle, board) = (clients[1].latest("cycle:"), send("bob", "look\n").cut('\n').1 else "")
    expect board.ends_with(clients[1].latest("turn:"))
    expect_all_told(edit clients, 0, "pause\n", pauses("ann"))
    for client in clients { drop(client.name) }
    wait(away)

    if is_in_time {
      expect clients[1].rejoin() == welcome + back("bob") + cycle + paused + board
      expect clients[1].send_note().contains("\nheard: bob ")
    } else {
      expect clients[1].rejoin() == welcome + no_seat
      expect join("di") == "{welcome}room: di joins. Here: di.\n{too_few}"
    }
  })
}
