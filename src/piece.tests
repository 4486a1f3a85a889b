import clock { FakeRandom }

// A piece for three, in which every cycle aims for 2 or 5, and each deck begins 1 2 3 5 6 1.
fn stacked() -> Piece {
  deck = score.scale + score.scale + score.scale
  Piece {
    pulse: rhythm.first_pulse(),
    targets: List.filled(cycle_count, Targets { first: 2, second: 5 }),
    parts: Instrument.all[..3].map(instrument => Part { instrument, deck }),
  }
}

const kendang = 0
const bonang = 1
const gong = 2

// Has each seat play its note, and returns the points that the beat earned.
fn Piece.play_beat(edit self, plays: [(Size, Note)]) -> Int {
  for (seat, note) in plays {
    expect @reveal() is none
    @play(seat, note)
  }

  (@reveal() else panic("the beat is still waiting")).points
}

test "a card is played once, in turn, from the hand" {
  var piece = stacked()
  expect piece.play(kendang, 1) fails :not_your_turn
  expect piece.play(bonang, 6) fails :not_in_hand
  piece.play(bonang, 2)
  expect piece.parts[bonang].hand() == [1, 3, 5, 6]
  expect piece.play(bonang, 1) fails :already_played
}

test "a cycle with a meeting on the way and another at the gong" {
  var piece = stacked()
  expect piece.play_beat([(bonang, 1)]) == 0
  expect piece.play_beat([(kendang, 1)]) == 0
  expect piece.play_beat([(bonang, 3)]) == 0
  expect piece.play_beat([(bonang, 2), (kendang, 2)]) == 2
  expect piece.parts[bonang].line == [none, 1, none, 3, none, 2, none, none]

  piece.signal(kendang, :faster)  // This gong is still scored at the medium pace.
  expect piece.play_beat([(gong, 5), (kendang, 5), (bonang, 5)]) == 12
  expect piece.score == 14
  expect (piece.pulse.cycle, piece.pulse.beat, piece.pulse.pace) == (2, 3, :fast)
}

type PlayerCount = Int where 3 <= it <= 5

// The turns are counted here from the README's table, without the rhythm module.
test "each player has all their turns, whatever is signaled when" (
  player_count: PlayerCount,
  seed: u32,
  signals: List<Signal?>,
) with Random = FakeRandom { seed } {
  var piece = deal(player_count)
  var taken = List.filled(player_count, 0), owed = List.filled(player_count, 0)
  var level = 1, next_level = 1, step = 0  // The bonang has 2 << level turns in a cycle.
  while not piece.is_over() {
    if signals.get(step) is some(some(signal)) {
      wanted = if signal is :slower { level + 1 } else { level - 1 }
      if next_level == level and 0 <= wanted <= 2 { next_level = wanted }
      piece.signal(kendang, signal) catch _ {}
    }

    for seat in 0..player_count {
      if piece.awaits(seat) {
        piece.play(seat, piece.parts[seat].hand()[0])
        taken[seat] += 1
      }
    }

    if (piece.reveal() else panic("every note is in")).pulse.beat == 8 {
      for seat, edit turns in owed { turns += [3, 2 << level, 1, 2, 1 << level][seat] }
      level = next_level
    }

    step += 1
  }

  expect taken == owed and taken[gong] == 6
  expect piece.reveal() is none
  expect piece.play(kendang, piece.parts[kendang].hand()[0]) fails :not_your_turn
}

// The next three tests count over many deals. Each range is about five standard deviations to
// either side of what a fair deal gives.
fn many_deals() -> List<Piece> { List.filled_by(1000, _ => deal(max_players)) }

test "any note is as likely as another at each place in each deck" {
  deals = many_deals()
  for seat in 0..max_players {
    for place in 0..deck_size {
      for note in score.scale {
        expect 135 <= deals.count(piece => piece.parts[seat].deck[place] == note) <= 265
      }
    }
  }
}

test "one player's deck says nothing of another's" {
  deals = many_deals()
  for seat in 0..max_players {
    for other in 0..seat {
      for place in 0..deck_size {
        alike =
          deals.count(piece => piece.parts[seat].deck[place] == piece.parts[other].deck[place])
        expect 135 <= alike <= 265
      }
    }
  }
}

test "any pair of targets is as likely as another, whatever the cycle before had" {
  deals = many_deals()
  for cycle in 0..cycle_count {
    groups = deals.map(piece => piece.targets[cycle]).group_by(pair => (pair.first, pair.second))
    expect groups.size == 10 and groups.all((_, group) => 52 <= group.size <= 148)
    if cycle > 0 {
      expect 52 <= deals.count(piece => piece.targets[cycle] == piece.targets[cycle - 1]) <= 148
    }
  }
}

fn deal_from(seeds: [List<u8>]) -> Piece {
  for seed in seeds { Random.bytes.answer_next(seed) }
  deal(max_players)
}

test "no seed has a say in more than one deck or pair of targets" {
  _ = deal(max_players)
  sizes = Random.bytes.calls.map(call => call.args.n)
  seeds = sizes.map(size => Random.bytes(size))
  one = deal_from(seeds)
  for at, size in sizes {
    other = deal_from(seeds[..at] + [Random.bytes(size)] + seeds[at + 1..])
    changed_decks = one.parts.count(part => part != other.parts[Int(part.instrument)])
    expect changed_decks + Int(one.targets != other.targets) <= 1
  }
}
