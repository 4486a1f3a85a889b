// Chooses a card for a player who is late or gone. It's given only what that player could see.
import ./score { Note, Targets }

// At the gong, it plays the target that the cycle has favored, if it can. Until then, it saves
// them.
pub fn choose(hand: [Note], targets: Targets, heard: [Note], is_gong: Bool) -> Note {
  require not hand.is_empty()
  claim hand.has(result)

  is_second_favored =
    heard.count(note => note == targets.second) > heard.count(note => note == targets.first)
  (favored, other) = if is_second_favored {
    (targets.second, targets.first)
  } else {
    (targets.first, targets.second)
  }

  if is_gong and hand.has(favored) { return favored }
  if is_gong and hand.has(other) { return other }
  hand.first_where(note => not targets.has(note)) else hand[0]
}

const two_or_five = Targets { first: 2, second: 5 }

expect choose([1, 2, 5], two_or_five, heard: [5, 3, 3], is_gong: true) == 5
expect choose([1, 2, 5], two_or_five, heard: [], is_gong: true) == 2
expect choose([1, 2, 6], two_or_five, heard: [5], is_gong: true) == 2
expect choose([2, 5, 6], two_or_five, heard: [5], is_gong: false) == 6
expect choose([2, 2, 5], two_or_five, heard: [], is_gong: false) == 2
