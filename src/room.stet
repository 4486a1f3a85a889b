// A room of players. Its methods say who is told what, and leave the sending to their caller.
import ./command { Name }

const max_members = 5

pub data Message { to: Name, line: Text }

pub type Refusal = room_full | name_taken

pub table Refusal.reason(self) -> Str {
  :room_full  => "that room is full"
  :name_taken => "someone in that room has that name"
}

type Member { name: Name }

pub type Room { members: List<Member> = [] }

pub fn new() -> Room { Room {} }

pub fn Room.is_empty(self) -> Bool { @members.is_empty() }

pub fn Room.join(edit self, edit mail: List<Message>, name: Name) fails Refusal {
  if @members.any(member => member.name == name) { fail Refusal.name_taken }
  if @members.size >= max_members { fail Refusal.room_full }
  @members.push(Member { name })
  @tell_everyone(edit mail, "room: {name} joins. {@roll_call()}")
}

pub fn Room.leave(edit self, edit mail: List<Message>, name: Name) {
  @members.retain(member => member.name != name)
  @tell_everyone(edit mail, "room: {name} leaves. {@roll_call()}")
}

fn Room.roll_call(self) -> Text { "Here: {@members.map(member => member.name).join(", ")}." }

fn Room.tell_everyone(self, edit mail: List<Message>, line: Str) {
  for member in @members { mail.push(Message { to: member.name, line }) }
}
