// Proves that what a person is told doesn't depend on the other players' cards. Each proof makes
// the same move in two rooms that differ only in those. Nothing calls this code.
import ./command { Name }
import ./mail { Mail }
import ./piece
import ./refusals
import ./rhythm { Signal }
import ./room { Room }
import ./score { Note }
import ./wording

// The rooms may differ in any key, and in any deck and any face-down note but the viewer's own.
spec fn look_alike(one: Room, other: Room, viewer: Name) -> Bool {
  one.roster.members == other.roster.members
    and one.performance is some(a)
    and other.performance is some(b)
    and a.names == b.names
    and a.presence == b.presence
    and a.missed == b.missed
    and a.time_limit.is_paused == b.time_limit.is_paused
    and a.piece.pulse == b.piece.pulse
    and a.piece.targets == b.piece.targets
    and a.piece.score == b.piece.score
    and every seat, part in a.piece.parts {
      twin = b.piece.parts[seat]
      if a.names[seat] == viewer and a.presence[seat] is not :gone {
        part == twin
      } else {
        part.line == twin.line and part.has_played() == twin.has_played()
      }
    }
}

type Refusal =
  | room(refusals.Refusal)
  | play(piece.PlayRefusal)
  | signal(piece.SignalRefusal)
  | pace(rhythm.PaceRefusal)

pub fn a_look_shows_no_secret(one: Room, other: Room, looker: Name, viewer: Name) -> ProofOnly<Bool>
    fails nothing {
  proved require look_alike(one, other, viewer)
  claim result

  var mail = Mail(), other_mail = Mail()
  proof seen_alike(one, other, viewer)
  prove if one.performance is some(a) and other.performance is some(b) {
    a.seat_of(looker) == b.seat_of(looker) and wording.cycle(a.piece) == wording.cycle(b.piece)
  }

  one.look(edit mail, looker)
  other.look(edit other_mail, looker)
  proof_only(mail.lines_for(viewer) == other_mail.lines_for(viewer))
}

fn try_signal(edit hall: Room, edit mail: Mail, name: Name, signal: Signal) -> Refusal? {
  hall.signal(edit mail, name, signal) catch e {
    return match e {
      refusals.Refusal(why) => :room(why)
      piece.SignalRefusal(why) => :signal(why)
      rhythm.PaceRefusal(why) => :pace(why)
    }
  }

  none
}

pub fn a_signal_shows_no_secret(
  edit one: Room,
  edit other: Room,
  name: Name,
  signal: Signal,
  viewer: Name,
) -> ProofOnly<Bool> fails nothing {
  proved require look_alike(one, other, viewer)
  claim result

  var mail = Mail(), other_mail = Mail()
  refusal = try_signal(edit one, edit mail, name, signal)
  other_refusal = try_signal(edit other, edit other_mail, name, signal)
  proof_only(
    refusal == other_refusal
      and mail.lines_for(viewer) == other_mail.lines_for(viewer)
      and look_alike(one, other, viewer)
  )
}

// Whoever comes back, and whatever their key is, the viewer is told the same.
pub fn a_return_shows_no_secret(
  edit one: Room,
  edit other: Room,
  name: Name,
  key: Str,
  other_key: Str,
  now: MonotonicTime,
  viewer: Name,
) -> ProofOnly<Bool> fails nothing {
  proved require look_alike(one, other, viewer)
  claim result

  var mail = Mail(), other_mail = Mail()
  one.rejoin(edit mail, name, key, now) catch _ { return proof_only(true) }
  other.rejoin(edit other_mail, name, other_key, now) catch _ { return proof_only(true) }
  prove one.performance?.presence == other.performance?.presence
  prove one.performance?.missed == other.performance?.missed
  proof seen_alike(one, other, viewer)
  proof_only(
    mail.lines_for(viewer) == other_mail.lines_for(viewer) and look_alike(one, other, viewer)
  )
}

fn try_play(
  edit hall: Room,
  edit mail: Mail,
  name: Name,
  note: Note,
  now: MonotonicTime,
) -> Refusal? {
  hall.play(edit mail, name, note, now) catch e {
    return match e {
      refusals.Refusal(why) => :room(why)
      piece.PlayRefusal(why) => :play(why)
    }
  }

  none
}

// This person's note won't be the beat's last.
spec fn waits_for_another(hall: Room, name: Name) -> Bool {
  hall.performance is some(current)
    and current.seat_of(name) is some(seat)
    and current.waits_for_another(seat)
}

// Whether a note is refused, and why, says nothing of the other players' cards.
pub fn a_refusal_shows_no_secret(
  edit one: Room,
  edit other: Room,
  viewer: Name,
  note: Note,
  now: MonotonicTime,
  other_now: MonotonicTime,
) -> ProofOnly<Bool> fails nothing {
  proved require look_alike(one, other, viewer)
  claim result

  var mail = Mail(), other_mail = Mail()
  spec is_late = one.missed_by(viewer) is not none

  // The viewer has the same seat in both rooms, and would be told the same of a late note.
  prove if one.performance is some(a) and other.performance is some(b) {
    a.seat_of(viewer) == b.seat_of(viewer)
      and if a.seat_of(viewer) is some(seat) {
        a.piece.parts[seat] == b.piece.parts[seat]
          and a.late_lines(seat, viewer) == b.late_lines(seat, viewer)
      }
  }

  refusal = try_play(edit one, edit mail, viewer, note, now)
  other_refusal = try_play(edit other, edit other_mail, viewer, note, other_now)
  proof_only(
    refusal == other_refusal
      and (not is_late or mail.lines_for(viewer) == other_mail.lines_for(viewer))
  )
}

// Whichever card a player lays down, the viewer is told the same, and the rooms still look alike.
pub fn a_note_stays_hidden(
  edit one: Room,
  edit other: Room,
  player: Name,
  note: Note,
  other_note: Note,
  now: MonotonicTime,
  other_now: MonotonicTime,
  viewer: Name,
) -> ProofOnly<Bool> fails nothing {
  proved require look_alike(one, other, viewer)
    and waits_for_another(one, player)
    and player != viewer
  claim result

  var mail = Mail(), other_mail = Mail()
  proof seen_alike(one, other, viewer)
  one.play(edit mail, player, note, now) catch _ { return proof_only(true) }
  other.play(edit other_mail, player, other_note, other_now) catch _ { return proof_only(true) }
  proof seen_alike(one, other, viewer)
  proof_only(
    mail.lines_for(viewer) == other_mail.lines_for(viewer) and look_alike(one, other, viewer)
  )
}

proof fn seen_alike(one: Room, other: Room, viewer: Name) {
  require look_alike(one, other, viewer)
  claim one.performance is some(a)
    and other.performance is some(b)
    and a.piece.faces() == b.piece.faces()
  claim one.performance is some(a)
    and other.performance is some(b)
    and a.awaited_seats() == b.awaited_seats()
  claim one.performance is some(a)
    and other.performance is some(b)
    and a.awaited_names() == b.awaited_names()

  if one.performance is some(a) and other.performance is some(b) {
    filter_same(
      range_list(0, a.names.size),
      seat => a.piece.awaits(seat),
      seat => b.piece.awaits(seat),
    )
  }
}
