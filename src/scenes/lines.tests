// Lines that several scenes expect. They're spelled out here, and not taken from the server's code.

pub const welcome = "welcome: Meeting at the Gong. Type help, or join ROOM NAME.\n"
pub const too_few = "wait: a piece needs 3 to 5 players.\n"
pub const listen_for_now = "wait: a piece is under way. You can listen, and play in the next.\n"
pub const too_busy = "no: too many have just joined that room. Try again in a moment.\n"
pub const no_seat = "no: that key holds no seat.\n"
pub const taken_back = "bye: your seat was taken back by another connection.\n"
pub const paused = "time: paused. Any player can type resume.\n"
pub const already_paused = "no: the time limit is already paused.\n"
pub const not_paused = "no: the time limit isn't paused.\n"

pub fn too_late(beat: Int) -> Text {
  "no: too late for beat {beat}, which a stand-in played for you. That note wasn't played.\n"
}

pub fn cut_off(name: Str) -> Text { "room: {name} is cut off. The seat is held.\n" }

pub fn back(name: Str) -> Text { "room: {name} is back.\n" }

pub fn pauses(name: Str) -> Text {
  "time: {name} pauses the time limit. Any player can type resume.\n"
}

pub fn resumes(name: Str) -> Text { "time: {name} resumes. This beat has its full time again.\n" }
