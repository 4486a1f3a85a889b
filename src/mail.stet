// What the rules have to say, and to whom. The rules only collect it, and the state sends it.
import ./command { Name }

// `to` is none for a line that the whole room hears.
data Message { to: Name?, line: Text }

pub type Mail { messages: List<Message> = [] }

pub fn Mail.new() -> Mail { Mail {} }

pub fn Mail.announce(edit self, line: Str) {
  claim every name: Name { @lines_for(name) == (old self).lines_for(name) + [line] }

  @messages.push(Message { to: none, line })
}

pub fn Mail.whisper(edit self, name: Name, line: Str) {
  claim @lines_for(name) == (old self).lines_for(name) + [line]
  claim every other: Name {
    if other != name { @lines_for(other) == (old self).lines_for(other) }
  }

  @messages.push(Message { to: name, line })
}

pub fn Mail.whisper_all(edit self, name: Name, lines: [Text]) {
  claim every hearer: Name {
    @lines_for(hearer) == (old self).lines_for(hearer) + if hearer == name { lines } else { [] }
  }

  @messages.append(lines.map(line => Message { to: name, line }))
}

pub fn Mail.lines_for(self, name: Name) -> List<Text> {
  // Nobody hears what was whispered to another.
  claim every line in result {
    any message in @messages {
      message.line == line and (message.to is none or message.to == name)
    }
  }

  @messages.filter(message => message.to is none or message.to == name).map(message => message.line)
}
