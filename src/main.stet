// Meeting at the Gong: a cooperative card game, served over TCP a line at a time.

import cli
import net
import tasks
import server/listener
import ./lateness  // so that it's proved
import ./performance { Performance }
import ./piece { Part, Piece }
import ./room { Room }
import ./roster { Roster }
import ./rejoin_key { RejoinKey }
import ./secrecy  // so that it's proved
import ./state { Shared, State }
import ./talk
import ./timekeeper

// A hand is only read to show it to its holder, or to play a stand-in's card from it.
claim never uses Part.hand except [Performance.show_hand, Performance.lay_for]

// Trying a card shows whether it's held, so only a player or their stand-in may.
claim never uses Piece.play except [Performance.play, Performance.lay_for]

// Notes are only turned up by a note, a departure or the time limit, even in a copy of a piece.
claim never uses Piece.reveal except [Room.play, Room.leave, Room.time_out]

// A key is only read to tell it to its player, and to check the one that comes with a rejoin.
claim never uses RejoinKey.expose except [Roster.tell_key]
claim never uses RejoinKey.matches except [Room.rejoin]

// There's no other way into a room, or back to one.
claim never uses State.open_session except [State.join, State.rejoin]
claim never uses Performance.welcome_back except [Room.rejoin]

// Nothing that anyone types makes time run out.
claim never uses Performance.stop_waiting except [timekeeper.run]

// A room's time only runs out where it's first checked to be overdue.
claim never uses Room.time_out except [State.enforce_turn_time]

type TurnTime = Duration where it >= timekeeper.tick, "has to be at least 1s"

data Options is cli.Cli {
  listen: net.Address,        // where players connect
  turn_time: TurnTime = 60s,  // how long a beat waits before a stand-in plays
}

// The exit code is 2 for a bad option, and 1 for any other failure.
fn main() {
  Options { listen: address, turn_time } = cli.read<Options>("gong")
  with Shared = state.new() {
    has_listened = listener.serve(
      address.host,
      address.port,
      talk.options,
      port => Console.line("listening on {address.line_with_port(port)}"),
      connection => talk.handle_connection(edit connection),
      talk.send_goodbye,
      background: () => timekeeper.run(turn_time),
    )
    if not has_listened { tasks.quit(1) }
  }
}
