// Scenes in which the referee judges every line, through scripted and random pieces.
import random
import server/scenarios
import /src/main { with_server }
import ./clients { people }
import ./hall { hall_of }

test "each player is told just what the referee expects, through pieces at every pace"
    with scenarios {
  player_count = each(3, 4, 5)
  with_server(() => {
    var hall = hall_of(player_count)
    for steps in [[1, 0, -1, -1, 0, 1], [-1, -1, 1, 1, 1, -1]] {
      while hall.referee.awaited().first() is some(seat) {
        game = hall.referee.game
        step = steps[game.cycle - 1]
        if step != 0 { hall.make(game.seats[0].name, :signal(step)) }
        hall.make(seat.name, :look)
        hall.make(seat.name, :play(game.stand_in_note(seat.hand)))
      }

      hall.make("cy", :start)
    }
  })
}

test "each player is told just what the referee expects, whatever anyone does" (seed: u32)
    with scenarios {
  with_server(() => {
    var rng = random.new(seed)
    var hall = hall_of(3 + rng.below(3))
    for _ in 0..250 {
      (name, move) = hall.any_move(edit rng)
      hall.make(name, move)
    }
  })
}

test "whenever a group drops, the piece stays as it was for the time allowed, and then ends" (
  seed: u32,
) with scenarios {
  with_server(() => {
    var rng = random.new(seed)
    var hall = hall_of(3 + rng.below(2))
    hall.make("gus", :join)  // He only listens.
    while hall.referee.is_playing() {
      if rng.chance(0.9) {
        (name, move) = hall.any_move(edit rng)
        hall.make(name, move)
        continue
      }

      hall.lose_every_player(edit rng)
      returner = rng.choice(people.filter(name => hall.referee.is_cut_off(name))) else break
      if rng.chance(0.8) {
        hall.dawdle(edit rng)
        hall.make(returner, :rejoin(hall.referee.key_of(returner) else panic("they have a key")))
        if rng.chance(0.5) { continue }
      }

      hall.make("gus", :time_out)
    }
  })
}

test "a key works while its holder is in the room and never afterwards, from piece to piece" (
  seed: u32,
) with scenarios {
  with_server(() => {
    var rng = random.new(seed)
    var hall = hall_of(3 + rng.below(3)), told = Map<Text, Text>()
    for _ in 0..3 {
      for name, key in hall.referee.member_keys { told[key] = name }

      // The piece runs to its end, perhaps with someone cut off.
      if rng.chance(0.5) { hall.make(hall.referee.connected_players()[0], :hang_up) }
      while hall.referee.is_playing() { hall.make(hall.referee.connected()[0], :time_out) }

      while not hall.referee.is_playing() {
        (name, move) = hall.any_move(edit rng)
        hall.make(name, move)
        for key, holder in told {
          if rng.chance(0.5) { hall.make(holder, :rejoin(key)) }
        }
      }
    }
  })
}
