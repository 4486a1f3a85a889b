// The key with which a player gets back into their room on a new connection, during a piece or
// between two. Its text is private to this module, and main.stet says who may ask for it.
import clock { random_id }
import sha256

const key_size = 8
const radix = 36  // the digits and the lower-case letters

pub type RejoinKey { text: Text }

// Each key is a draw of its own from the system, so it says nothing of a deck or of another key.
pub fn new() -> RejoinKey {
  RejoinKey { text: random_id(radix.pow(key_size)).to_radix(radix, key_size) }
}

// How long this takes says nothing of how close a guess was.
pub fn RejoinKey.matches(self, typed: Str) -> Bool {
  claim result == @is_spelled(typed)

  sha256.constant_time_eq(@text, typed)
}

pub spec fn RejoinKey.is_spelled(self, typed: Str) -> Bool { @text == typed }

pub fn RejoinKey.expose(self) -> Text { @text }
