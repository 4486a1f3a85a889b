const players: List<Name> = ["ann", "bob", "cy"]

fn pulse_at(beat: Beat) -> Pulse {
  var pulse = rhythm.first_pulse()
  while pulse.beat < beat { pulse.advance() }
  pulse
}

// The line for a beat that aimed for 2 or 5, and brought the score to 40.
fn told(beat: Beat, notes: List<score.Note?>, points: Int) -> Text {
  targets = Targets { first: 2, second: 5 }
  outcome(Reveal { pulse: pulse_at(beat), targets, notes, points }, players, total: 40)
}

test told {
  3, [5, none, none], 0 => "heard: ann 5."
  6, [2, 5, none], 0    => "heard: ann 2, bob 5."
  6, [5, 5, none], 2    => "heard: ann 5, bob 5. 2 players meet on 5, for 2 points. Score 40."
  8, [1, 2, 5], 0       => "gong: ann 1, bob 2, cy 5. Nobody meets. Score 40."
  8, [5, 3, 5], 2       => "gong: ann 5, bob 3, cy 5. 2 players meet on 5, for 2 points. Score 40."
  8, [2, 2, 2], 12      => "gong: ann 2, bob 2, cy 2. Everyone meets on 2, for 12 points. Score 40."
}

test verdict {
  0  => "The gong rang alone."
  7  => "The gong rang alone."
  8  => "A promising rehearsal."
  15 => "A promising rehearsal."
  16 => "The whole village came to listen."
  22 => "The whole village came to listen."
  23 => "Fit for the palace!"
  50 => "Fit for the palace!"
}

const help: Str = embed "help.txt"

test "help gives the stakes that the gong is scored by" {
  pace = each(Pace.all)
  row = help.lines().first_where(line => line.starts_with("help:   {pace.name} "))
    else panic("help has a row for each pace")
  expect row.words().filter_map(word => word.to_int())
    == [true, false].map(is_everyone => Int(score.stake(true, pace, is_everyone)))
}
