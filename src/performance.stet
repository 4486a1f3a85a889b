// A piece with people in its seats. This calls their turns, and decides who is told what.
import ./command { Name, are_distinct }
import ./mail { Mail }
import ./piece { Part, Piece }
import ./refusals
import ./rhythm { Beat, Signal, gong_beat }
import ./score { Note }
import ./stand_in
import ./time_limit { TimeLimit }
import ./wording

part performance_specs

// Where a seat's player is. If they aren't waited for, a stand-in plays their turns at once.
pub table Presence | is_waited_for: Bool | is_held: Bool {
  connected        | true                | false
  cut_off          | true                | true
  played_for       | false               | true   // cut off, and their one wait has run out
  gone             | false               | false  // by quitting
}

pub type Performance {
  pub readonly piece: Piece,
  pub readonly names: List<Name>,         // for each seat
  pub readonly presence: List<Presence>,  // for each seat
  pub readonly time_limit: TimeLimit,
  // For each seat, the latest beat on which its time ran out, until its player next sends a note
  // or rejoins.
  pub readonly missed: List<Beat?>,
}
  claim @names.size == @piece.parts.size and @missed.size == @names.size
  claim @presence.size == @names.size
  claim are_distinct(@names)
  // A player who has quit never gets the seat back.
  claim every pub method {
    every seat, presence in old @presence {
      if presence is :gone { @presence.get(seat) is some(:gone) }
    }
  }

// The players take the instruments in order, so the first is the drummer.
pub fn new(names: [Name], now: MonotonicTime) -> Performance {
  proved require are_distinct(names)
  claim result.names == names and result.waits_only_for_players()
  claim every presence in result.presence { presence is :connected }
  claim every beat in result.missed { beat is none }
  claim not result.time_limit.is_paused

  dealt = piece.deal(names.size)
  prove dealt.awaits(1)  // The first beat is the bonang's.

  Performance {
    piece: dealt,
    names,
    presence: List.filled(names.size, :connected),
    time_limit: time_limit.new(now),
    missed: List.filled(names.size, none),
  }
}

pub fn Performance.call_first_beat(self, edit mail: Mail) {
  @open_cycle(edit mail)
  @call_beat(edit mail)
}

// A seat that was left stays empty, since whoever joins next under its name may be someone else.
pub fn Performance.seat_of(self, name: Name) -> Size? {
  claim if result is some(seat) {
    seat < @names.size and @names[seat] == name and @presence[seat] is not :gone
  }

  claim every seat, seated in @names {
    if seated == name and @presence[seat] is not :gone { result == seat }
  }

  seat = try @names.find(name)
  if @presence[seat] is :gone { none } else { seat }
}

pub fn Performance.holds_seat_for(self, name: Name) -> Bool {
  claim result == (@seat_of(name) is some(seat) and @presence[seat] is :cut_off | :played_for)

  @seat_of(name) is some(seat) and @presence[seat].is_held
}

pub fn Performance.has_connected_player(self) -> Bool { @presence.has(:connected) }

// Every player has quit or is being played for at once, so no beat would wait for anyone.
pub fn Performance.has_only_stand_ins(self) -> Bool {
  claim result == every presence in @presence { presence is :gone | :played_for }

  not @presence.any(presence => presence.is_waited_for)
}

pub fn Performance.play(edit self, edit mail: Mail, seat: Size, note: Note, now: MonotonicTime)
    fails piece.PlayRefusal {
  require seat < @names.size
  proved require @missed[seat] is none  // No caller can play a note that may be late.
  claim @names == old @names and @presence == old @presence and @missed == old @missed
  claim if fails {
    identical(self, old self)
  } else {
    @piece.is_over() or @waits_only_for_players()
  }

  claim @passed_no_turn(old self) and @left_others_alone(old self, except: seat)
  claim if succeeds { @position() > old @position() or not @piece.awaits(seat) }

  // Until the beat is in, the others are only told who has played and who is still to.
  claim if succeeds and (old self).waits_for_another(seat) {
    @only_laid(old self, seat) and every name: Name {
      if @seat_of(name) != seat {
        mail.lines_for(name)
          == (old mail).lines_for(name) + [wording.played(@names[seat], @awaited_names())]
      }
    }
  }

  claim if fails { identical(mail, old mail) }
  claim if fails piece.PlayRefusal(why) { why == @piece.reason_to_refuse(seat) }
  claim succeeds == ((old @piece).awaits(seat) and (old @piece).parts[seat].holds(note))

  @piece.play(seat, note)
  @show_hand(edit mail, seat, :hand)

  if not @awaited_seats().is_empty() {
    mail.announce(wording.played(@names[seat], @awaited_names()))
  }

  @carry_on(edit mail, now)
}

// Answers the first note that a player sends after their time ran out, which may have been meant
// for the beat that they missed. Unlike other refusals, this doesn't fail, since a failure would
// undo the change to `missed`, and every later note would be refused too.
pub fn Performance.refuse_late_note(edit self, edit mail: Mail, seat: Size) {
  proved require seat < @names.size and @presence[seat] is not :gone and @missed[seat] is not none
  claim @only_refused(old self, seat)
  claim every name: Name {
    mail.lines_for(name) == (old mail).lines_for(name) + (old self).late_lines(seat, name)
  }

  beat = @missed[seat].take() else panic("only a note that follows a time-out is late")
  mail.whisper(@names[seat], refusals.too_late(beat))
  @show_turn_or_hand(edit mail, seat)
}

pub fn Performance.vacate(edit self, edit mail: Mail, seat: Size, now: MonotonicTime) {
  require seat < @names.size
  claim @names == old @names and @only_moved(old self, seat, to: :gone) and @missed == old @missed
  claim @has_only_stand_ins() or @piece.is_over() or @waits_only_for_players()
  claim @passed_no_turn(old self)
  claim @left_others_alone(old self, except: none)

  @presence[seat] = :gone
  @time_limit.note_departure(now)

  // Stand-ins don't play on by themselves. The room ends such a piece.
  if not @has_only_stand_ins() { @carry_on(edit mail, now) }
}

pub fn Performance.hold_seat(edit self, edit mail: Mail, seat: Size, now: MonotonicTime) {
  proved require seat < @names.size and @presence[seat] is not :gone

  @presence[seat] = :cut_off
  @time_limit.note_departure(now)
  mail.announce(wording.cut_off(@names[seat]))
}

// The room then shows the player where the piece stands, so their next note can't be meant for an
// earlier beat.
pub fn Performance.welcome_back(edit self, seat: Size, now: MonotonicTime) {
  proved require seat < @names.size and @presence[seat] is not :gone

  if not @has_connected_player() { @time_limit.restart(now) }
  @presence[seat] = :connected
  @missed[seat] = none
}

pub fn Performance.signal(edit self, edit mail: Mail, seat: Size, signal: Signal) {
  claim before Piece.signal(_, signaler, given) { signaler == seat and given == signal }
  claim if succeeds { Piece.signal returned _ }

  // The beat goes on waiting for the same notes, and for no longer.
  claim identical(self, Performance { ..old self, piece: @piece })
  claim @piece.parts == (old @piece).parts and @position() == old @position()

  @piece.signal(seat, signal)
  mail.announce(wording.signal(@piece.pulse))
}

pub fn Performance.pause(edit self, edit mail: Mail, seat: Size) {
  @time_limit.pause()
  mail.announce(wording.pauses(@names[seat]))
}

pub fn Performance.resume(edit self, edit mail: Mail, seat: Size, now: MonotonicTime) {
  @time_limit.resume(now)
  mail.announce(wording.resumes(@names[seat]))
}

pub fn Performance.look(self, edit mail: Mail, name: Name) {
  mail.whisper(name, wording.cycle(@piece))
  if @piece.pulse.next_pace != @piece.pulse.pace {
    mail.whisper(name, wording.signal(@piece.pulse))
  }

  if @time_limit.is_paused { mail.whisper(name, wording.paused) }
  mail.whisper_all(name, wording.board(@piece.faces(), @piece.pulse, @piece.score, @names))

  @show_turn_or_hand(edit mail, @seat_of(name) else return)
}

// Plays for everyone whom the beat is still waiting for.
pub fn Performance.stop_waiting(edit self, edit mail: Mail, now: MonotonicTime) {
  proved require not @time_limit.is_paused  // No caller can take a turn from anyone during a pause.
  claim @gave_up_on_the_cut_off(old self, seats: @names.size)
  claim @piece.is_over() or (@waits_only_for_players() and @position() > old @position())
  claim @passed_no_turn(old self)
  claim @missed_just_this_beat(old self, seats: @names.size)

  for seat in 0..@names.size {
    invariant every earlier in 0..seat { not @piece.awaits(earlier) }
    invariant @missed_just_this_beat(old self, seats: seat)

    if @piece.awaits(seat) {
      @missed[seat] = @piece.pulse.beat
      if @presence[seat] is :cut_off { @presence[seat] = :played_for }
      @stand_in_for(edit mail, seat)
    }
  }

  @carry_on(edit mail, now)
}

// Plays on until the piece is over, or gets to someone who is waited for.
fn Performance.carry_on(edit self, edit mail: Mail, now: MonotonicTime) {
  claim terminates
  claim never uses Piece.play except [Performance.lay_for]
  claim @names == old @names and @presence == old @presence and @missed == old @missed
  claim @piece.is_over() or @waits_only_for_players()
  claim @position() >= old @position()
  claim @piece.is_over()
    or @time_limit.restarted_at
      == if @position() == old @position() { old @time_limit.restarted_at } else { now }
  claim @passed_no_turn(old self)
  claim @left_others_alone(old self, except: none)
  claim if (old self).waits_only_for_players() { identical((self, mail), (old self, old mail)) }
  claim if not (old @piece).is_over()
      and every seat in 0..@names.size { not (old @piece).awaits(seat) } {
    @position() > old @position()
  }

  loop {
    decreases (piece.cycle_count + 1) * gong_beat - @position()
    invariant @passed_no_turn(old self)
    invariant @time_limit.restarted_at
      == if @position() == old @position() { old @time_limit.restarted_at } else { now }
    invariant @position() > old @position() or identical(@piece, old @piece)

    spec waiting = @piece
    for seat in 0..@names.size {
      // This is why the beat never waits for a player who has quit or is being played for.
      invariant every earlier in 0..seat {
        if not @presence[earlier].is_waited_for { not @piece.awaits(earlier) }
      }

      invariant every other, part in @piece.parts {
        not @presence[other].is_waited_for or part == waiting.parts[other]
      }

      if @piece.awaits(seat) and not @presence[seat].is_waited_for {
        @stand_in_for(edit mail, seat)
      }
    }

    shown = @piece.reveal() else return
    mail.announce(wording.outcome(shown, @names, @piece.score))
    if @piece.is_over() { return mail.announce(wording.ending(@piece)) }
    if shown.pulse.beat == gong_beat { @open_cycle(edit mail) }
    @call_beat(edit mail)
    @time_limit.restart(now)
  }
}

fn Performance.stand_in_for(edit self, edit mail: Mail, seat: Size) {
  @lay_for(seat)
  mail.announce(wording.stood_in_for(@names[seat]))
  @show_hand(edit mail, seat, :hand)
}

// Lays a stand-in's choice face down. What it sees of the hand can go nowhere else.
fn Performance.lay_for(edit self, seat: Size) fails nothing uses nothing {
  claim before Part.hand(part) { part == (old @piece).parts[seat] }
  claim identical(self, Performance { ..old self, piece: @piece })
  claim @piece.only_laid(old @piece, seat)
  claim every other in 0..@names.size {
    @piece.awaits(other) == (other != seat and (old @piece).awaits(other))
  }

  note = stand_in.choose(
    @piece.parts[seat].hand(),
    @piece.aim(),
    heard: @piece.parts.flat_map(part => part.line.filter_map(entry => entry)),
    is_gong: @piece.pulse.beat == gong_beat,
  )

  @piece.play(seat, note) catch _ {
    panic("a seat that's awaited can play any card that it holds")
  }
}

fn Performance.open_cycle(self, edit mail: Mail) {
  mail.announce(wording.cycle(@piece))
  for seat in 0..@names.size { @show_hand(edit mail, seat, :part) }
}

fn Performance.call_beat(self, edit mail: Mail) {
  mail.announce(wording.call(@piece, @awaited_names()))
  for seat in @awaited_seats() { @show_hand(edit mail, seat, :turn) }
}

pub fn Performance.awaited_seats(self) -> List<Size> {
  claim every seat: Size {
    result.has(seat) == (seat < @names.size and @piece.awaits(seat))
  }

  claim result == range_list(0, @names.size).filter(seat => @piece.awaits(seat))

  var seats = List<Size>()
  for seat in 0..@names.size {
    if @piece.awaits(seat) { seats.push(seat) }
  }

  seats
}

pub fn Performance.awaited_names(self) -> List<Name> { @awaited_seats().map(seat => @names[seat]) }

fn Performance.show_turn_or_hand(self, edit mail: Mail, seat: Size) {
  @show_hand(edit mail, seat, if @piece.awaits(seat) { :turn } else { :hand })
}

// The word that begins a line with a hand in it.
type HandLine = part | turn | hand

// Shows a hand to the player who holds it, and to nobody else. main.stet lets no other code send
// one.
fn Performance.show_hand(self, edit mail: Mail, seat: Size, kind: HandLine) fails nothing
    uses nothing {
  claim before Part.hand(part) { part == @piece.parts[seat] }
  claim every name: Name {
    if @seat_of(name) != seat { mail.lines_for(name) == (old mail).lines_for(name) }
  }

  claim every name: Name {
    if @seat_of(name) == seat {
      mail.lines_for(name) == (old mail).lines_for(name) + [@hand_line(seat, kind)]
    }
  }

  if @presence[seat] is not :gone { mail.whisper(@names[seat], @hand_line(seat, kind)) }
}

fn Performance.hand_line(self, seat: Size, kind: HandLine) -> Text {
  part = @piece.parts[seat]
  match kind {
    :part => wording.own_part(part, @piece.pulse.pace)
    :turn => wording.own_turn(@piece, part)
    :hand => wording.own_hand(part)
  }
}
