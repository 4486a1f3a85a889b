// A plain model of one room, which says word for word what each member has to be told after each
// move. It's written from README.md and NOTES.md, and imports none of the server's code. It learns
// the targets, cards and keys as the players do, from what they're told.

data Row { instrument: Text, hand_size: Size, beats: List<Text> }

// `beats` and the stakes have an entry for each of these.
const paces: List<Text> = ["fast", "medium", "slow"]
const stakes_for_everyone: List<Int> = [5, 4, 3]
const stakes_for_some: List<Int> = [0, 1, 2]

const rows: List<Row> = [
  Row { instrument: "kendang", hand_size: 4, beats: ["3 6 8", "3 6 8", "3 6 8"] },
  Row { instrument: "bonang", hand_size: 4, beats: ["4 8", "2 4 6 8", "1 2 3 4 5 6 7 8"] },
  Row { instrument: "gong", hand_size: 6, beats: ["8", "8", "8"] },
  Row { instrument: "kenong", hand_size: 5, beats: ["4 8", "4 8", "4 8"] },
  Row { instrument: "saron", hand_size: 4, beats: ["8", "4 8", "2 4 6 8"] },
]

const welcome = "welcome: Meeting at the Gong. Type help, or join ROOM NAME."

pub const spare = "spare"  // Stands for a connection that has been refused a seat, or has lost one.

const unknown = 0  // The note of a player who isn't connected, until it's revealed.

pub data Seat {
  name: Text,
  row: Row,
  has_quit: Bool = false,
  is_cut_off: Bool = false,
  has_had_wait: Bool = false,  // Time has run out on a turn of theirs since they were last cut off.
  hand: List<Int> = [],
  unseen: List<Int> = [1, 1, 1, 2, 2, 2, 3, 3, 3, 5, 5, 5, 6, 6, 6],  // not yet drawn
  spent: List<Int> = [],                                              // oldest first
  face_down: Int? = none,
  revealed: Map<Int, Int> = Map(),  // this cycle's notes, by beat
  ran_out: List<Int> = [],  // the beats on which time has run out since they last sent a note
}

fn Seat.is_connected(self) -> Bool { not @has_quit and not @is_cut_off }

fn Seat.is_played_at_once(self) -> Bool { @has_quit or (@is_cut_off and @has_had_wait) }

pub data Game {
  seats: List<Seat> = [],  // This is empty between pieces.
  cycle: Int = 0,
  beat: Int = 0,
  pace: Int = 1,
  next_pace: Int = 1,
  targets: List<Int> = [],
  next_targets: List<Int> = [],
  score: Int = 0,
  is_paused: Bool = false,
}

pub data Referee {
  // the lines that each person got, and are yet to be judged
  unread: Map<Text, List<Text>> = Map(),
  members: List<Text> = [],
  game: Game = Game {},
  countdowns: Int = 0,                   // how many times the time limit has started afresh
  member_keys: Map<Text, Text> = Map(),  // for the members who have played
  keys: List<Text> = [],                 // all that anyone has been told, in any piece
}

pub fn Referee.is_playing(self) -> Bool { not @game.seats.is_empty() }

pub fn Referee.awaited(self) -> List<Seat> { @game.seats.filter(seat => @game.awaits(seat)) }

pub fn Referee.connected(self) -> List<Text> { @members.filter(name => not @is_cut_off(name)) }

pub fn Referee.key_of(self, name: Str) -> Text? { @member_keys.get(name) }

pub fn Referee.is_cut_off(self, name: Str) -> Bool {
  @game.seats.any(seat => seat.name == name and seat.is_cut_off)
}

pub fn Referee.connected_players(self) -> List<Text> {
  @game.seats.filter(seat => seat.is_connected()).map(seat => seat.name)
}

fn Referee.is_unattended(self) -> Bool { @connected_players().is_empty() }

// However long everyone waits, nothing may happen.
pub fn Referee.is_clock_stopped(self) -> Bool { @game.is_paused and not @is_unattended() }

// How long the latest countdown takes at the usual time limit, unless the clock is stopped.
pub fn Referee.time_allowed(self) -> Duration {
  if @game.is_paused { 10m } else { 60s }
}

// Each of the next eleven takes a move that has been made, and checks the lines that it led to.

pub fn Referee.join(edit self, name: Str) {
  @hears(name, welcome)
  if @is_cut_off(name) {
    return @hears(name, "no: that seat is held. Type rejoin ROOM NAME KEY.")
  }

  if @members.size == 5 { return @hears(name, "no: that room is full.") }

  @members.push(name)
  @all_hear("room: {name} joins. Here: {@members.join(", ")}.")
  if @is_playing() {
    @hears(name, "wait: a piece is under way. You can listen, and play in the next.")
  } else if @members.size < 3 {
    @hears(name, "wait: a piece needs 3 to 5 players.")
  } else {
    @all_hear("ready: type start when everyone is here.")
  }
}

// This is typed on a new connection.
pub fn Referee.rejoin(edit self, name: Str, key: Str) {
  if @key_of(name) != key {
    @hears(spare, welcome)
    return @hears(spare, "no: that key holds no seat.")
  }

  if not @is_cut_off(name) {
    @hears(spare, "bye: your seat was taken back by another connection.")
  }

  @count_down_if_unattended()
  for edit seat in @game.seats {
    if seat.name == name { seat = Seat { ..seat, is_cut_off: false, ran_out: [] } }
  }

  @hears(name, welcome)
  @all_hear("room: {name} is back.")
  @look(name)
}

pub fn Referee.quit(edit self, name: Str) {
  @hears(name, "bye: thanks for playing.")
  @leave(name)
  at = @game.place_of(name) else return
  @game.seats[at].has_quit = true
  @count_down_if_unattended()
  if @game.seats.all(seat => seat.is_played_at_once()) { return @end("the piece is abandoned.") }
  @play_on()
}

pub fn Referee.hang_up(edit self, name: Str) {
  at = @game.place_of(name) else return @leave(name)
  @game.seats[at].is_cut_off = true
  @game.seats[at].has_had_wait = false
  @count_down_if_unattended()
  @all_hear("room: {name} is cut off. The seat is held.")
}

pub fn Referee.start(edit self, name: Str) {
  if @is_playing() { return @hears(name, "no: a piece is under way.") }
  if @members.size < 3 { return @hears(name, "no: a piece needs at least 3 players.") }

  @game.seats = List.filled_by(@members.size, at => Seat { name: @members[at], row: rows[at] })
  @members.push(@members.remove(0))
  lineup = @game.seats.map(seat => "{seat.name} on {seat.row.instrument}")
  @all_hear("piece: {lineup.join(", ")}.")
  for at in 0..@game.seats.size { @learn_key(at) }
  @open_cycle()
  @call_next_beat()
}

pub fn Referee.play(edit self, name: Str, note: Int) {
  at = @admit(name) else return
  seat = @game.seats[at]
  @game.seats[at].ran_out = []
  if seat.ran_out.last() is some(beat) {
    @hears(
      name,
      "no: too late for beat {beat}, which a stand-in played for you. That note wasn't played.",
    )
    return @hears(name, @game.cards_line(seat))
  }

  if seat.face_down is not none {
    return @hears(name, "no: your note for this beat is already in.")
  }

  if not @game.awaits(seat) { return @hears(name, "no: it isn't your turn.") }
  if not seat.hand.has(note) { return @hears(name, "no: you don't hold that note.") }

  @lay_down(at, note)
  if not @awaited().is_empty() {
    @all_hear("in: {name} has played. Waiting for {names_of(@awaited())}.")
  }

  @play_on()
}

// `step` is -1 for faster, and 1 for slower.
pub fn Referee.signal(edit self, name: Str, step: Int) {
  at = @admit(name) else return
  if at != 0 {
    return @hears(name, "no: only the drummer can change the pace.")
  }

  if @game.cycle == 6 { return @hears(name, "no: the piece ends at the next gong.") }
  if @game.is_signaled() {
    return @hears(name, "no: you've already signaled in this cycle.")
  }

  if paces.get(@game.pace + step) is none {
    return @hears(name, "no: the pace can't go any further that way.")
  }

  @game.next_pace += step
  @all_hear(@game.drum_line())
}

pub fn Referee.pause(edit self, name: Str) {
  if @admit(name) is none { return }
  if @game.is_paused { return @hears(name, "no: the time limit is already paused.") }

  @game.is_paused = true
  @all_hear("time: {name} pauses the time limit. Any player can type resume.")
}

pub fn Referee.resume(edit self, name: Str) {
  if @admit(name) is none { return }
  if not @game.is_paused { return @hears(name, "no: the time limit isn't paused.") }

  @game.is_paused = false
  @countdowns += 1
  @all_hear("time: {name} resumes. This beat has its full time again.")
}

pub fn Referee.look(edit self, name: Str) {
  if not @is_playing() { return @hears(name, "room: Here: {@members.join(", ")}.") }

  game = @game
  @hears(name, game.cycle_line())
  if game.is_signaled() { @hears(name, game.drum_line()) }
  if game.is_paused { @hears(name, "time: paused. Any player can type resume.") }
  @hears(name, "look: beat     1 2 3 4 5 6 7 8  Score {game.score}.")
  for seat in game.seats {
    cells = List.filled_by(8, at => game.cell(seat, at + 1)).join(" ")
    @hears(name, "look: {seat.row.instrument.pad_end(8)} {cells}  {seat.name}")
  }

  at = game.place_of(name) else return
  if game.seats[at].hand.is_empty() { @fill_hand(at, after: ":") }
  @hears(name, game.cards_line(@game.seats[at]))
}

pub fn Referee.time_out(edit self) {
  if @is_clock_stopped() { return }
  if @is_unattended() { return @end("the piece is abandoned.") }

  for at in 0..@game.seats.size {
    if not @game.awaits(@game.seats[at]) { continue }
    @game.seats[at].ran_out.push(@game.beat)
    @game.seats[at].has_had_wait = @game.seats[at].is_cut_off
    @stand_in(at)
  }

  @play_on()
}

// Returns this person's place in the piece, or checks that they were turned away.
fn Referee.admit(edit self, name: Str) -> Int? {
  if @game.place_of(name) is some(at) { return at }
  why = if @is_playing() { "you're only listening to this piece" } else { "no piece is under way" }
  @hears(name, "no: {why}.")
  none
}

fn Referee.count_down_if_unattended(edit self) {
  if @is_unattended() { @countdowns += 1 }
}

fn Referee.leave(edit self, name: Str) {
  @members.retain(member => member != name)
  @member_keys.swap_remove(name)
  @all_hear("room: {name} leaves. Here: {@members.join(", ")}.")
}

fn Referee.learn_key(edit self, at: Int) {
  name = @game.seats[at].name
  key: Text = @key_of(name) else @next_line(name).last_bytes(8)
  @hears(name, "key: if you're cut off, connect again and type rejoin hall {name} {key}")
  if @member_keys.has(name) { return }

  expect key.bytes.all(byte => byte is 'a'..='z' | '0'..='9') and not @keys.has(key)
  @member_keys[name] = key
  @keys.push(key)
}

fn Referee.play_on(edit self) {
  while @is_playing() {
    for at in 0..@game.seats.size {
      if @game.awaits(@game.seats[at]) and @game.seats[at].is_played_at_once() { @stand_in(at) }
    }

    if not @awaited().is_empty() { return }
    @turn_up()
    if @game.beat == 8 and @game.cycle == 6 { return @finish() }
    if @game.beat == 8 { @open_cycle() }
    @call_next_beat()
  }
}

fn Referee.open_cycle(edit self) {
  @game.cycle += 1
  @game.beat = 0
  @game.pace = @game.next_pace

  // The line's numbers are the cycle, the 6, this cycle's targets and the next one's.
  numbers = digits(@next_announcement())
  @game.targets = if @game.cycle == 1 { numbers[2..4] } else { @game.next_targets }
  @game.next_targets = numbers[4..]
  expect @game.targets[0] < @game.targets[1]
  @all_hear(@game.cycle_line())

  for at in 0..@game.seats.size {
    @game.seats[at].revealed = Map()
    if not @game.seats[at].is_connected() { continue }
    @fill_hand(at, after: "You hold")
    seat = @game.seats[at]
    beats = seat.row.beats[@game.pace]
    turns = if beats == "8" { "beat 8" } else { "beats {beats}" }
    @hears(
      seat.name,
      "part: you play the {seat.row.instrument} on {turns}. You hold {spaced(seat.hand)}.",
    )
  }
}

fn Referee.call_next_beat(edit self) {
  @game.beat += 1
  while @awaited().is_empty() { @game.beat += 1 }
  @countdowns += 1

  beat = if @game.beat == 8 { "8, the gong," } else { "{@game.beat}" }
  @all_hear("beat: {beat} waits for {names_of(@awaited())}.")
  for seat in @awaited() {
    if seat.is_connected() { @hears(seat.name, @game.turn_line(seat)) }
  }
}

fn Referee.stand_in(edit self, at: Int) {
  seat = @game.seats[at]
  @all_hear("in: a stand-in has played for {seat.name}.")
  if seat.is_connected() {
    @lay_down(at, @game.stand_in_note(seat.hand))
  } else {
    @game.seats[at].lay_down_unseen()
  }
}

// Nobody is told what was played or drawn, so the hand counts as unseen until it's next shown.
fn Seat.lay_down_unseen(edit self) {
  @face_down = unknown
  @unseen.append(replace(edit @hand, []))
  if @unseen.size == @row.hand_size { @unseen.push(@spent.remove(0)) }
}

fn Referee.lay_down(edit self, at: Int, note: Int) {
  edit seat = @game.seats[at]
  seat.face_down = note
  remove_one(edit seat.hand, note)
  seat.spent.push(note)
  @fill_hand(at, after: "hand:")
  @hears(@game.seats[at].name, "hand: {spaced(@game.seats[at].hand)}")
}

// A new card may be any that hasn't been seen. Once all have been, the spent ones come round again.
fn Referee.fill_hand(edit self, at: Int, after: Str) {
  line = @next_line(@game.seats[at].name)
  rest = line.cut_text(after).1 else panic("expected a hand, and got: {line}")
  var drawn = digits(rest.cut('.').0)
  edit seat = @game.seats[at]
  for card in seat.hand { remove_one(edit drawn, card) }
  for card in drawn {
    if seat.unseen.is_empty() { seat.unseen.push(seat.spent.remove(0)) }
    remove_one(edit seat.unseen, card)
  }

  seat.hand = (seat.hand + drawn).sorted()
  expect seat.hand.size == seat.row.hand_size
}

fn Referee.turn_up(edit self) {
  told = digits(@next_announcement())
  var notes = List<Int>(), plays = List<Text>()
  for edit seat in @game.seats {
    laid = seat.face_down.take() else continue
    note = if laid == unknown { told[notes.size] } else { laid }
    if laid == unknown {
      remove_one(edit seat.unseen, note)
      seat.spent.push(note)
    }

    seat.revealed[@game.beat] = note
    notes.push(note)
    plays.push("{seat.name} {note}")
  }

  (low, high) = (@game.targets[0], @game.targets[1])
  best = if times(notes, low) >= times(notes, high) { low } else { high }
  size = times(notes, best)
  is_everyone = size == @game.seats.size
  var line = "{if @game.beat == 8 { "gong" } else { "heard" }}: {plays.join(", ")}."
  if size >= 2 {
    stakes = if is_everyone { stakes_for_everyone } else { stakes_for_some }
    points = if @game.beat == 8 { size * stakes[@game.pace] } else { size }
    @game.score += points
    who = if is_everyone { "Everyone meets" } else { "{size} players meet" }
    line += " {who} on {best}, for {points} points. Score {@game.score}."
  } else if @game.beat == 8 {
    line += " Nobody meets. Score {@game.score}."
  }

  @all_hear(line)
}

fn Referee.finish(edit self) {
  (score, players) = (@game.score, @game.seats.size)
  var verdict = "The gong rang alone."
  if score >= 8 * players { verdict = "A promising rehearsal." }
  if score >= 16 * players { verdict = "The whole village came to listen." }
  if score >= 23 * players { verdict = "Fit for the palace!" }
  @end("{score} points. {verdict} Type start to play again.")
}

fn Referee.end(edit self, how: Str) {
  @all_hear("end: {how}")
  for name in @members.filter(name => @is_cut_off(name)) { @leave(name) }
  @game = Game {}
}

fn Referee.next_announcement(self) -> Text { @next_line(@connected()[0]) }

fn Referee.next_line(self, name: Str) -> Text { @unread.get(name)?.first() else "(silence)" }

fn Referee.hears(edit self, name: Str, line: Str) {
  expect (name, @next_line(name)) == (name, line)
  @unread.get_or_insert(name, []).remove(0)
}

fn Referee.all_hear(edit self, line: Str) {
  for name in @connected() { @hears(name, line) }
}

fn Game.place_of(self, name: Str) -> Int? {
  @seats.find_where(seat => seat.name == name and not seat.has_quit)
}

fn Game.is_signaled(self) -> Bool { @next_pace != @pace }

fn Game.is_turn(self, seat: Seat, beat: Int) -> Bool { digits(seat.row.beats[@pace]).has(beat) }

fn Game.awaits(self, seat: Seat) -> Bool { @is_turn(seat, @beat) and seat.face_down is none }

pub fn Game.stand_in_note(self, hand: [Int]) -> Int {
  heard = @seats.flat_map(seat => seat.revealed.values())
  wanted = if @beat == 8 {
    @targets.sorted_by(target => -times(heard, target))
  } else {
    hand.filter(card => not @targets.has(card))
  }

  wanted.first_where(card => hand.has(card)) else hand[0]
}

fn Game.cell(self, seat: Seat, beat: Int) -> Text {
  if seat.revealed.get(beat) is some(note) { return "{note}" }
  if not @is_turn(seat, beat) { return "." }
  if beat > @beat { "_" } else if @awaits(seat) { "?" } else { "#" }
}

fn Game.cycle_line(self) -> Text {
  ahead = if @cycle == 6 {
    "This is the last"
  } else {
    "After the gong, it's {either(@next_targets)}"
  }

  "cycle: {@cycle} of 6, {paces[@pace]} pace. Meet on {either(@targets)}. {ahead}."
}

fn Game.drum_line(self) -> Text {
  "drum: after the gong, the pace goes from {paces[@pace]} to {paces[@next_pace]}."
}

fn Game.turn_line(self, seat: Seat) -> Text {
  "turn: play one of {spaced(seat.hand)}. Meet on {either(@targets)}."
}

fn Game.cards_line(self, seat: Seat) -> Text {
  if @awaits(seat) { @turn_line(seat) } else { "hand: {spaced(seat.hand)}" }
}

fn remove_one(edit cards: List<Int>, card: Int) {
  cards.remove(cards.find(card) else panic("there's no {card} among {cards}"))
}

fn times(notes: [Int], wanted: Int) -> Int { notes.count(note => note == wanted) }

// The names that the referee is given have no digits.
fn digits(text: Str) -> List<Int> {
  text.bytes.filter_map(byte => byte.to_digit(10).map(digit => Int(digit)))
}

fn spaced(notes: [Int]) -> Text { notes.map(note => "{note}").join(" ") }

fn either(targets: [Int]) -> Text { targets.map(note => "{note}").join(" or ") }

fn names_of(seats: [Seat]) -> Text { seats.map(seat => seat.name).join(", ") }
