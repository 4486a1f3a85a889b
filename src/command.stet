// The lines that a player can type.

const max_name_size = 16

// Other players see a name, so it has no spaces, punctuation or control characters with which to
// pass for a line of the server's.
pub type Name = Text where is_name(it)

fn is_name(word: Str) -> Bool {
  1 <= word.size <= max_name_size and word.bytes.all(byte => byte is 'a'..='z' | '0'..='9' | '_')
}

pub type Command = join(room: Name, name: Name) | quit | blank

pub type BadLine = unknown | misused(usage: Text)

pub fn parse(line: [u8]) -> Command fails BadLine {
  text = line.utf8_lossy().lower_ascii()
  match text.words().list() {
    [] => :blank
    ["join", room, name] if is_name(room) and is_name(name) => :join(room, name)
    ["join", ..] => {
      fail BadLine.misused("join ROOM NAME, each of 1 to {max_name_size} letters, digits or _")
    }
    ["quit"] => :quit
    else => fail BadLine.unknown
  }
}

expect parse("  JOIN Hall  ann_2 ") == :join("hall", "ann_2")
expect parse("join hall abcdefghijklmnop") == :join("hall", "abcdefghijklmnop")
expect parse("join hall abcdefghijklmnopq") fails :misused(_)
expect parse("join hall a\u{1b}[2J") fails :misused(_)
expect parse("join hall") fails :misused(_)
expect parse([0xff, 0]) fails :unknown
