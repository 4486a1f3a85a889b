expect turns(:kendang, :medium) == [3, 6, 8]
expect turns(:bonang, :medium) == [2, 4, 6, 8]
expect turns(:gong, :medium) == [8]
expect turns(:kenong, :medium) == [4, 8]
expect turns(:saron, :medium) == [4, 8]

test "a slower pace doubles the turns of the bonang and the saron, and moves nobody else's" {
  instrument = each(Instrument.all)
  pace = each(Pace.fast, Pace.medium)
  slower = pace.after(:slower) else panic("there's a slower pace")
  expect slower.after(:faster) == pace
  if instrument is :bonang | :saron {
    expect turns(instrument, slower).size == 2 * turns(instrument, pace).size
  } else {
    expect turns(instrument, slower) == turns(instrument, pace)
  }
}

test "a signal on any beat of a cycle takes effect after its gong" {
  signal_beat = each(2, 3, 4, 6, 8)
  var pulse = first_pulse(), called = List<(Int, Pace)>()
  while pulse.cycle <= 2 {
    called.push((pulse.beat, pulse.pace))
    if pulse.cycle == 1 and pulse.beat == signal_beat {
      pulse.signal(:faster)
      expect pulse.signal(:slower) fails :already_signaled
    }

    pulse.advance()
  }

  expect called.map(call => call.0) == [2, 3, 4, 6, 8, 3, 4, 6, 8]
  expect called.map(call => call.1) == List.filled(5, Pace.medium) + List.filled(4, Pace.fast)
  expect pulse.signal(:faster) fails :no_such_pace
}
