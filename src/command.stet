// The lines that a player can type.
import ./rhythm { Signal }
import ./score { Note }

pub const max_name_size = 16

// Other players see a name, so it has no spaces, punctuation or control characters with which to
// pass for a line of the server's.
pub type Name = Text where is_name(it)

fn is_name(word: Str) -> Bool {
  1 <= word.size <= max_name_size and word.bytes.all(byte => byte is 'a'..='z' | '0'..='9' | '_')
}

pub spec fn are_distinct(names: [Name]) -> Bool {
  every at, name in names {
    every earlier in 0..at { names[earlier] != name }
  }
}

// What a member of a room can do there.
pub type Action = start | play(Note) | signal(Signal) | pause | resume | look

// The words of a rejoin may be anything, since one that isn't a name gets the answer of a wrong
// name.
pub type Command =
  | join(room: Name, name: Name)
  | rejoin(room: Text, name: Text, key: Text)
  | act(Action)
  | help
  | quit
  | blank

// The commands that are followed by other words, and so can be misused.
pub type Verb = join | rejoin | play

pub type BadLine = unknown | misused(Verb)

pub fn parse(line: [u8]) -> Command fails BadLine {
  text = line.utf8_lossy().lower_ascii()
  match text.words().list() {
    [] => :blank
    ["join", room, name] if is_name(room) and is_name(name) => :join(room, name)
    ["join", ..] => fail BadLine.misused(:join)
    ["rejoin", room, name, key] => :rejoin(room, name, key)
    ["rejoin", ..] => fail BadLine.misused(:rejoin)
    ["start"] => :act(:start)
    ["play", word] | [word] if parse_note(word) is some(note) => :act(:play(note))
    ["play", ..] => fail BadLine.misused(:play)
    ["faster"] => :act(:signal(:faster))
    ["slower"] => :act(:signal(:slower))
    ["pause"] => :act(:pause)
    ["resume"] => :act(:resume)
    ["look"] => :act(:look)
    ["help", ..] => :help
    ["quit"] => :quit
    else => fail BadLine.unknown
  }
}

fn parse_note(word: Str) -> Note? { Note.of(try word.parse_digits(10)) }

expect parse("play 5") == :act(:play(5))
expect parse("5") == :act(:play(5))
expect parse("play 4") fails :misused(_)
expect parse("play 99999999999999999999999") fails :misused(_)
expect parse("  JOIN Hall  ann_2 ") == :join("hall", "ann_2")
expect parse("join hall abcdefghijklmnop") == :join("hall", "abcdefghijklmnop")
expect parse("join hall abcdefghijklmnopq") fails :misused(_)
expect parse("join hall a\u{1b}[2J") fails :misused(_)
expect parse("join hall") fails :misused(_)
expect parse("REJOIN Hall BOB 7K2MQ9XD") == :rejoin("hall", "bob", "7k2mq9xd")
expect parse("rejoin hall bob") fails :misused(_)
expect parse("rejoin hall bob 7k2m q9xd") fails :misused(_)
expect parse([0xff, 0]) fails :unknown
