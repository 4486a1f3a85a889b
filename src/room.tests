import clock { FakeRandom }
import random
import tasks
import ./piece { Piece }

const people: List<Name> = ["ann", "bob", "cy", "di", "ed", "flo"]

type Who = Int where 0 <= it < 6
type Card = Int where 0 <= it < 4  // a position in the hand

type Step =
  | join(Who)
  | leave(Who)
  | disconnect(Who)
  | rejoin(Who)
  | start
  | signal(Who, Signal)
  | play(Who, Card)
  | pause(Who)
  | resume(Who)
  | time_out

fn started(player_count: Size) -> Room {
  var room = new("hall", Clock.monotonic()), mail = Mail()
  for name in people[..player_count] { room.join(edit mail, name, Clock.monotonic()) }
  room.start(edit mail, Clock.monotonic())
  room
}

fn Room.piece(self) -> Piece { @performance?.piece else panic("no piece is under way") }

fn Room.hand_of(self, name: Name) -> List<Note>? {
  current = try @performance
  current.piece.parts[try current.seat_of(name)].hand()
}

fn Room.key_of(self, name: Name) -> Text? { @roster.passes.get(name)?.key.expose() }

// All that someone was just told, and all that they could find out by looking.
fn Room.known_to(self, mail: Mail, name: Name) -> List<Text> {
  var seen = Mail()
  @look(edit seen, name)
  mail.lines_for(name) + seen.lines_for(name)
}

test "until a beat is revealed, the others can't tell which card was played" (seed: u32)
    with Random = FakeRandom { seed } {
  var rng = random.new(seed)
  var room = started(3 + rng.below(3))
  while room.performance is some(current) {
    awaited =
      people.filter(name => current.seat_of(name) is some(seat) and current.piece.awaits(seat))
    player = rng.choice(awaited) else panic("a piece is always waiting for someone")
    hand = room.hand_of(player) else panic("the player has a seat")

    var twin = copy room, mail = Mail(), twin_mail = Mail()
    room.play(edit mail, player, hand[0], Clock.monotonic())
    twin.play(edit twin_mail, player, hand[hand.size - 1], Clock.monotonic())
    if awaited.size == 1 { continue }
    for name in people.filter(name => name != player) {
      expect room.known_to(mail, name) == twin.known_to(twin_mail, name)
    }
  }
}

test "what the whole room hears doesn't depend on anyone's hand" {
  var first_with_targets = Map<Text, List<Text>>(), repeats = 0
  for _ in 0..300 {
    var room = new("hall", Clock.monotonic()), mail = Mail()
    for name in people[..3] { room.join(edit mail, name, Clock.monotonic()) }
    room.start(edit mail, Clock.monotonic())
    known = room.known_to(mail, "flo")

    targets = "{room.piece().targets[..2]}"
    if first_with_targets.has(targets) { repeats += 1 }
    expect first_with_targets.get_or_insert(targets, known) == known
  }

  expect repeats >= 200
}

// Refusals are expected here, and only the rules that follow are judged.
fn Room.take_step(edit self, edit mail: Mail, step: Step) {
  now = Clock.monotonic()
  match step {
    :join(who) => @join(edit mail, people[who], now) catch _ {}
    :leave(who) => if @roster.members.has(people[who]) { @leave(edit mail, people[who], now) }
    :disconnect(who) => if @roster.members.has(people[who]) {
      @disconnect(edit mail, people[who], now)
    }
    :rejoin(who) => @rejoin(edit mail, people[who], @key_of(people[who]) else "", now) catch _ {}
    :start => @start(edit mail, now) catch _ {}
    :signal(who, signal) => @signal(edit mail, people[who], signal) catch _ {}
    :play(who, card) => {
      note = if @hand_of(people[who]) is some(hand) { hand[card] } else { 1 }
      @play(edit mail, people[who], note, now) catch _ {}
    }
    :pause(who) => @pause(edit mail, people[who], now) catch _ {}
    :resume(who) => @resume(edit mail, people[who], now) catch _ {}
    :time_out => if @is_overdue(now, 1s) { @time_out(edit mail, now) }
  }
}

test "whatever people do, each sees only their own hand, and the piece can end" (
  seed: u32,
  steps: List<Step>,
) with Random = FakeRandom { seed } {
  var rng = random.new(seed)
  var room = started(3 + rng.below(3))
  for step in steps {
    _ = tasks.sleep(1s)
    var mail = Mail()
    room.take_step(edit mail, step)
    if room.performance is none { continue }

    for name in people {
      // The state sends nothing to a player who is cut off.
      sent = if room.holds_seat_for(name) { Mail() } else { mail }
      private_lines = room.known_to(sent, name).filter(line => shown_hand(line) is not none)
      expect private_lines.all(line => shown_hand(line) == room.hand_of(name))
      expect private_lines.is_empty() == (room.hand_of(name) is none)
    }
  }

  // If it's paused, either someone who is connected can resume it or time will run out.
  var mail = Mail()
  for name in people.filter(name => not room.holds_seat_for(name)) {
    room.resume(edit mail, name, Clock.monotonic()) catch _ {}
  }

  _ = tasks.sleep(if room.performance?.time_limit.is_paused == true { 10m } else { 1s })
  expect room.performance is none or room.is_overdue(Clock.monotonic(), 1s)
  for _ in 0..6 * 8 { room.time_out(edit mail, Clock.monotonic()) }
  expect room.performance is none
}

fn shown_hand(line: Str) -> List<Note>? {
  for lead in ["hand: ", "turn: play one of ", "You hold "] {
    if line.cut_text(lead).1 is some(rest) {
      return rest.cut('.').0.words().filter_map(word => Note.of(try word.to_int()))
    }
  }

  none
}
