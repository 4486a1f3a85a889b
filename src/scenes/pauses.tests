// Who may pause, and what goes on meanwhile. What a pause does to time is in time_limit.tests.
import tasks
import server/scenarios { wait }
import /src/main { with_server }
import ./clients {
  Client, expect_all_told, join, listen, play_beat, receive, send, start_piece, type_start,
}
import ./lines { already_paused, listen_for_now, not_paused, paused, pauses, resumes, welcome }
import ./timing { ran_out_after }

test "only a player can pause or resume, and only its sender sees a refusal" with scenarios {
  with_server(turn_time: 2s, () => {
    both = "pause\nresume\n"
    expect send("ann", both) == welcome + "no: join a room first.\n".repeat(2)
    _ = join("ann")
    expect send("ann", both) == "no: no piece is under way.\n".repeat(2)

    var clients = start_piece() + [Client { name: "di" }]
    _ = join("di")
    listen(edit clients)
    only_listening = "no: you're only listening to this piece.\n"
    expect send("di", both) == only_listening.repeat(2)
    expect send("bob", "resume\n") == not_paused

    expect_all_told(edit clients, 0, "pause\n", pauses("ann"))
    expect send("bob", "pause\n") == already_paused
    expect send("di", both) == only_listening.repeat(2)
    for client in clients { expect receive(client.name) == "" }
  })
}

test "play goes on during a pause, which outlasts the gong and shows in a look" with scenarios {
  with_server(turn_time: 2s, () => {
    var clients = start_piece()
    drum = "drum: after the gong, the pace goes from medium to slow.\n"
    expect_all_told(edit clients, 2, "pause\n", pauses("cy"))
    expect_all_told(edit clients, 0, "slower\n", drum)
    for _ in 0..4 { play_beat(edit clients) }
    for seat in [0, 1] { _ = clients[seat].send_note() }
    wait(4s)
    expect clients[2].listen().ends_with("\nin: bob has played. Waiting for cy.\n")

    shown = send("cy", "look\n")
    expect shown.starts_with("{clients[2].latest("cycle:")}{drum}{paused}look: beat ")
    expect shown.ends_with("  cy\n{clients[2].latest("turn:")}")
    expect clients[2].send_note().contains("\ncycle: 2 of 6, slow pace.")
    expect clients[2].lines("no:").is_empty() and clients[2].lines("in: a stand-in").is_empty()

    shown_next = send("cy", "look\n")
    expect shown_next.starts_with("{clients[2].latest("cycle:")}{paused}look: beat ")
    expect send("cy", "resume\nlook\n") == resumes("cy") + shown_next.replace(paused, "")
  })
}

test "during a pause, a stand-in still plays at once for a player who quits" with scenarios {
  with_server(turn_time: 2s, () => {
    var clients = start_piece()
    expect_all_told(edit clients, 0, "pause\n", pauses("ann"))
    _ = send("bob", "quit\n")
    news = clients[0].listen()
    expect news.starts_with(
      "room: bob leaves. Here: cy, ann.\nin: a stand-in has played for bob.\n"
    )
    expect news.contains("\nbeat: 3 waits for ann.\n")

    wait(4s)
    expect clients[0].listen() == ""
    expect clients[0].send_note().contains("\nheard: ann ")
  })
}

test "a pause outlasts a player who quits, and a newcomer only learns of it by a look"
    with scenarios {
  with_server(() => {
    var clients = start_piece()
    _ = send("cy", "pause\nquit\n")
    expect join("di") == "{welcome}room: di joins. Here: bob, ann, di.\n{listen_for_now}"

    shown = send("di", "look\n")
    expect shown.starts_with("{clients[0].latest("cycle:")}{paused}look: beat ")
    expect shown.ends_with("  cy\n")

    _ = clients[1].listen()
    expect clients[1].say("resume\n") == resumes("bob")
  })
}

test "no pause carries into the next piece" with scenarios {
  with_server(turn_time: 2s, () => {
    var clients = start_piece()
    for _ in 0..29 { play_beat(edit clients) }
    expect_all_told(edit clients, 2, "pause\n", pauses("cy"))
    play_beat(edit clients)
    expect clients[0].heard.ends_with(" Type start to play again.\n")
    expect clients[0].lines("in: a stand-in").is_empty()

    called_at = type_start(edit clients)
    shown = send("ann", "look\n")
    expect shown.starts_with("cycle: 1 of 6") and not shown.contains("time:")
    expect send("ann", "resume\n") == not_paused
    expect clients[0].listen(patience: 2m).starts_with("in: a stand-in has played for cy.\n")
    expect ran_out_after(2s, since: called_at)
  })
}

test "of three who pause or resume at once, just one does" with scenarios {
  with_server(() => {
    _ = start_piece()
    names = ["ann", "bob", "cy"]
    for (line, refusal) in [("pause\n", already_paused), ("resume\n", not_paused)] {
      replies = simulate(only: [], () => tasks.map(names, name => send(name, line)))
      heard = List.filled_by(3, at => replies[at] + receive(names[at]))

      winner = heard.find_where(text => not text.contains("no:")) else panic("one is first")
      news = if line == "pause\n" { pauses(names[winner]) } else { resumes(names[winner]) }
      for at, text in heard {
        expect text == if at == winner { news } else { news + refusal }
      }
    }
  })
}

test "a player who keeps pausing and resuming can't cost another their connection" with scenarios {
  with_server(() => {
    _ = start_piece()
    too_often = "no: there have just been too many pauses. Try again in a moment.\n"
    expect send("ann", "pause\nresume\n".repeat(1000))
      == (pauses("ann") + resumes("ann")).repeat(20) + (too_often + not_paused).repeat(980)

    for name in ["bob", "cy"] {
      expect receive(name) == (pauses("ann") + resumes("ann")).repeat(20)
    }

    expect send("bob", "pause\n") == pauses("bob")
  })
}
