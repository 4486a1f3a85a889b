// What scenes do as the server's clients: on a bare connection, as one player, and as a group.
import tasks
import server/scenarios { close, wait, write_bytes }
import ./timing { transit }

pub const people: List<Text> = ["ann", "bob", "cy", "di", "ed", "flo"]

// Sends text on the named connection, which stays open, and returns the reply. That's empty if
// nothing has arrived when its `patience` runs out.
pub fn send(connection: Str, text: Str, patience: Duration = 1s) -> Text {
  write_bytes(connection, text, patience).bytes().utf8_lossy()
}

pub fn receive(connection: Str) -> Text { send(connection, "") }

pub fn join(name: Str) -> Text { send(name, "join hall {name}\n") }

pub fn drop(name: Str) {
  close(name)
  wait(transit)
}

// A client that remembers all that it has been told.
pub data Client { name: Text, heard: Text = "" }

pub fn Client.say(edit self, text: Str) -> Text {
  reply = send(@name, text)
  @heard.add(reply)
  reply
}

// Returns the news since this client last spoke or listened. It only waits for what's on its way
// already, unless it's given more `patience`.
pub fn Client.listen(edit self, patience: Duration = transit) -> Text {
  news = send(@name, "", patience)
  @heard.add(news)
  news
}

// Sends a note that this client holds, whether or not it's their turn.
pub fn Client.send_note(edit self) -> Text { @say("{@cards()[..1]}\n") }

pub fn Client.rejoin(edit self) -> Text { @say("rejoin hall {@name} {@key()}\n") }

pub fn Client.lines(self, tag: Str) -> List<Str> {
  @heard.lines().filter(line => line.starts_with(tag))
}

pub fn Client.latest(self, tag: Str) -> Text { "{@lines(tag).last() else "(silence)"}\n" }

// The cards on the latest line that showed them.
pub fn Client.cards(self) -> Text {
  for line in reverse @heard.lines() {
    for lead in ["hand: ", "turn: play one of ", "You hold "] {
      if line.cut_text(lead).1 is some(rest) { return rest.cut('.').0 }
    }
  }

  panic("a player has been shown their hand")
}

pub fn Client.key(self) -> Text { @latest("key:").trim().last_bytes(8) }

// The command that plays the first card on offer, if it's this client's turn.
pub fn Client.next_play(self) -> Text? {
  latest =
    try @heard.lines().last_where(line => line.starts_with("turn:") or line.starts_with("hand:"))
  cards = try latest.strip_prefix("turn: play one of ")
  "play {cards[..1]}\n"
}

// In their first piece, Ann is the drummer, Bob has the bonang and Cy has the gong.
pub fn gather(player_count: Size = 3) -> List<Client> {
  for name in people[..player_count] { _ = join(name) }
  people[..player_count].map(name => Client { name })
}

// Returns when Ann typed it, which the first beat's time limit counts from.
pub fn type_start(edit clients: List<Client>) -> MonotonicTime {
  typed_at = Clock.monotonic()
  _ = clients[0].say("start\n")
  listen(edit clients)
  typed_at
}

// Does both of those. The first beat is then waiting for Bob.
pub fn start_piece(player_count: Size = 3) -> List<Client> {
  var clients = gather(player_count)
  _ = type_start(edit clients)
  clients
}

pub fn listen(edit clients: List<Client>, patience: Duration = transit) {
  for edit client in clients { _ = client.listen(patience) }
}

// Everyone whose turn it is plays at the same time.
pub fn play_beat(edit clients: List<Client>) {
  tasks.each(edit clients, (_, client) => {
    if client.next_play() is some(play) { _ = client.say(play) }
  })

  listen(edit clients)
}

// Plays a beat on which time runs out for those who are `silent`.
pub fn miss_beat(edit clients: List<Client>, silent: [Text]) {
  for edit client in clients {
    if not silent.has(client.name) and client.next_play() is some(play) { _ = client.say(play) }
  }

  wait(61s)
  listen(edit clients)
}

pub fn play_to_gong(edit clients: List<Client>, cycle: Int) {
  for _ in 0..8 * cycle {
    if clients[0].lines("gong:").size < cycle { play_beat(edit clients) }
  }

  expect clients[0].lines("gong:").size == cycle
}

// Plays a whole piece, and returns its three players.
pub fn finish_piece() -> List<Client> {
  var clients = start_piece()
  for _ in 0..30 { play_beat(edit clients) }
  expect clients[0].heard.ends_with(" Type start to play again.\n")
  clients
}

// One of them types a line, and all of them have to be told just `news`.
pub fn expect_all_told(edit clients: List<Client>, seat: Size, line: Str, news: Str) {
  expect clients[seat].say(line) == news
  for at in 0..clients.size {
    if at != seat { expect clients[at].listen() == news }
  }
}
