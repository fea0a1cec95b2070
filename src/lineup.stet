// Lines up the two logs and the decisions, and puts each shot under a card. The rules here are
// about the times that the devices logged, so they also cover the timeline that `matching` works
// on.
import time { TimeOfDay }
import ./daytime { Millis, Span, full_day }
import ./decisions { CardChange, Decisions }
import ./logs { Scan, Shot }
import ./matching { Group, PlacedShot, TimedCard, TimedShot }

// A line that's at most this many milliseconds from a shot with its number is the same photo.
const max_relog_gap = 60_000

// What the groups are worked out from.
pub data Evidence {
  scans: [Scan],
  shots: [Shot],
  decisions: read Decisions,
  camera_ahead: Millis,
  margin: Span,
}

// Returns the groups, and the lines that are skipped because they may be other shots' photos.
pub fn line_up(evidence: Evidence) -> (List<Group>, List<Shot>) {
  claim every group in result.0 {
    every placed in group.shots { is_rightly_listed(placed, group.card.change, evidence) }
  }

  claim every shot: Shot {
    result.0.sum(group => group.shots.count(placed => placed.shot == shot)) <= 1
  }

  claim every a: Shot {
    if is_grouped(a, result.0) and not evidence.decisions.shots.has(a) {
      is_clear_of_decided(a, evidence.shots, evidence.decisions) and every b: Shot {
        a == b or not is_grouped(b, result.0) or not is_same_photo(a, b)
      }
    }
  }

  claim every scan in evidence.scans {
    any group in result.0 { group.card.change.card == scan.card }
  }

  claim evidence.scans.is_empty() or every shot in evidence.shots {
    result.1.has(shot) or any group in result.0 {
      any placed in group.shots { placed.shot == shot }
    }
  }

  claim every shot in result.1 { may_be_duplicate(shot, evidence.shots, evidence.decisions) }
  claim every shot, verdict in evidence.decisions.shots {
    if verdict is :confirmed(_) {
      any group in result.0 {
        any placed in group.shots { placed.shot == shot }
      }
    }
  }

  (shots, skipped) = distinct_shots(evidence.shots, evidence.decisions)
  changes = card_changes(evidence.scans, evidence.decisions)
  first = changes.first() else return ([], skipped)

  start = camera_time(first, evidence.camera_ahead)
  cards = time_cards(changes, start, evidence.camera_ahead)
  groups =
    matching.group_shots(cards, time_shots(shots, start), evidence.margin, evidence.decisions)
  prove every group in groups {
    every placed in group.shots {
      if placed.status is :suggested { is_clearly_after(placed.shot, group.card.change, evidence) }
    }
  } by {
    clear_by_the_clocks(placed, group.card, cards, start, evidence)
  }

  (groups, skipped)
}

spec fn is_grouped(shot: Shot, groups: [Group]) -> Bool {
  any group in groups {
    any placed in group.shots { placed.shot == shot }
  }
}

// A shot that's been decided shows as that, and under any child that its verdict names. Any
// other is in the camera's log, and is only suggested if it's clearly this card's.
pub spec fn is_rightly_listed(placed: PlacedShot, under: CardChange, evidence: Evidence) -> Bool {
  verdict = evidence.decisions.verdict(placed.shot)
  match placed.status {
    :decided(shown) => verdict == shown
      and (shown is :discarded(none)
        or (shown.sitting() is some(change) and change.card == under.card))
    :waiting(_) => verdict is none and evidence.shots.has(placed.shot)
    :suggested => verdict is none
      and evidence.shots.has(placed.shot)
      and is_clearly_after(placed.shot, under, evidence)
  }
}

// The shot comes more than the margin after the card change `own`. No other child's card comes
// between the two, or within the margin after the shot.
pub spec fn is_clearly_after(shot: Shot, own: CardChange, evidence: Evidence) -> Bool {
  lead = time_since(own, shot, evidence.camera_ahead)
  is_known(own, evidence.scans, evidence.decisions)
    and evidence.margin < lead
    and every other: CardChange {
      if is_known(other, evidence.scans, evidence.decisions) and other.card != own.card {
        lead <= time_since(other, shot, evidence.camera_ahead) < full_day - evidence.margin
      }
    }
}

// This goes forward around the clock, so it's nearly a whole day for a change just after the shot.
spec fn time_since(change: CardChange, shot: Shot, camera_ahead: Int) -> Int {
  (shot.at.ms_since_midnight() - camera_ms(change, camera_ahead)).floor_mod(full_day)
}

// What the camera's clock read at the card change, give or take a day.
spec fn camera_ms(change: CardChange, camera_ahead: Int) -> Int {
  change.at.ms_since_midnight() + if change.source is :scan { camera_ahead } else { 0 }
}

spec fn is_on_timeline(time: Int, ms_since_midnight: Int, start: TimeOfDay) -> Bool {
  (start.ms_since_midnight() + time - ms_since_midnight).floor_mod(full_day) == 0
}

// Whether the change is in the scanner's log, or a verdict names it.
pub spec fn is_known(change: CardChange, scans: [Scan], decisions: Decisions) -> Bool {
  (change.source is :scan
      and any scan in scans { scan.card == change.card and scan.at == change.at })
    or any _, verdict in decisions.shots { verdict.sitting() == change }
}

// Whether the line may be another shot's photo, logged again or with its time rewritten.
pub spec fn may_be_duplicate(shot: Shot, logged: [Shot], decisions: Decisions) -> Bool {
  (any other in logged { other != shot and is_same_photo(other, shot) })
    or any decided, _ in decisions.shots {
      decided.number == shot.number and not logged.has(decided)
    }
}

// Each decided shot that has this one's number is still in the log, and is another photo.
pub spec fn is_clear_of_decided(shot: Shot, logged: [Shot], decisions: Decisions) -> Bool {
  every decided, _ in decisions.shots {
    decided.number != shot.number or (logged.has(decided) and not is_same_photo(decided, shot))
  }
}

// The two have one number, and are at most 60 seconds apart, whichever way you go around the clock.
pub spec fn is_same_photo(a: Shot, b: Shot) -> Bool {
  apart = (a.at.ms_since_midnight() - b.at.ms_since_midnight()).abs()
  a.number == b.number and (apart <= 60_000 or apart >= full_day - 60_000)
}

fn camera_time(change: CardChange, camera_ahead: Millis) -> TimeOfDay {
  if change.source is :scan { change.at.plus(Duration.from_ms(camera_ahead)) } else { change.at }
}

// The timeline starts at `start`, by the camera's clock.
fn time_cards(changes: [CardChange], start: TimeOfDay, camera_ahead: Millis) -> List<TimedCard> {
  claim every i in 0..result.size {
    every j in 0..i { result[j].time <= result[i].time }
  }

  claim every card in result {
    changes.has(card.change)
      and is_on_timeline(card.time, camera_ms(card.change, camera_ahead), start)
  }

  claim every change in changes {
    any card in result { card.change == change }
  }

  changes
    .map(change => TimedCard {
      time: daytime.between(start, camera_time(change, camera_ahead)),
      change,
    })
    .sorted_by(card => card.time)
}

fn time_shots(shots: [Shot], start: TimeOfDay) -> List<TimedShot> {
  claim every timed in result {
    shots.has(timed.shot) and is_on_timeline(timed.time, timed.shot.at.ms_since_midnight(), start)
  }

  claim every shot in shots {
    any timed in result { timed.shot == shot }
  }

  claim every shot: Shot {
    result.count(timed => timed.shot == shot) == shots.count(given => given == shot)
  }

  shots
    .map(shot => TimedShot { time: daytime.between(start, shot.at), shot })
    .sorted_by(timed => (timed.time, timed.shot.number[..]))
}

// Returns each shot once, and the lines that are skipped. A decided shot is always among the shots,
// even if it's no longer in the log.
fn distinct_shots(logged: [Shot], decisions: Decisions) -> (List<Shot>, List<Shot>) {
  claim every shot: Shot { result.0.count(listed => listed == shot) <= 1 }
  claim every shot in result.0 { logged.has(shot) or decisions.shots.has(shot) }
  claim every shot in logged { result.0.has(shot) or result.1.has(shot) }
  claim every shot in result.1 { may_be_duplicate(shot, logged, decisions) }
  claim every shot, _ in decisions.shots { result.0.has(shot) }
  claim every shot in result.0 {
    decisions.shots.has(shot) or is_clear_of_decided(shot, logged, decisions)
  }

  claim every a in result.0 {
    every b in result.0 { a == b or decisions.shots.has(a) or not is_same_photo(a, b) }
  }

  var shots = Set<Shot>(), skipped = List<Shot>()
  var times = Map<Text, List<TimeOfDay>>(), lost_numbers = Set<Text>()
  lines = Set.of(logged)
  for shot, _ in decisions.shots {
    invariant every done: Shot {
      shots.has(done) == (decisions.shots.has(done) and not _rest.has(done))
    }

    invariant indexes(times, shots)
    invariant every number in lost_numbers {
      any lost in shots { lost.number == number and not logged.has(lost) }
    }

    invariant every done in shots { logged.has(done) or lost_numbers.has(done.number) }

    shots.add(shot)
    times.get_or_insert(shot.number, []).push(shot.at)
    if not lines.has(shot) { lost_numbers.add(shot.number) }
  }

  for index, shot in logged {
    invariant indexes(times, shots)
    invariant every decided, _ in decisions.shots { shots.has(decided) }
    invariant every done in logged[..index] { shots.has(done) or skipped.has(done) }
    invariant every line in skipped { may_be_duplicate(line, logged, decisions) }
    invariant every a in shots {
      decisions.shots.has(a)
        or (logged.has(a)
          and not lost_numbers.has(a.number)
          and every b in shots { a == b or not is_same_photo(a, b) })
    }

    if shots.has(shot) { continue }
    edit namesakes = times.get_or_insert(shot.number, [])
    if lost_numbers.has(shot.number)
        or namesakes.any(at => daytime.between(at, shot.at).abs() <= max_relog_gap) {
      skipped.push(shot)
    } else {
      namesakes.push(shot.at)
      shots.add(shot)
    }
  }

  (shots.keys(), skipped)
}

// Whether `times` has just the times of these shots, by number.
spec fn indexes(times: Map<Text, List<TimeOfDay>>, shots: Set<Shot>) -> Bool {
  (every shot in shots { times.get(shot.number) is some(found) and found.has(shot.at) })
    and every number, found in times {
      every at in found { shots.has(Shot { at, number }) }
    }
}

// The scans, and then the splits, and any scans that verdicts name but that have left the log.
fn card_changes(scans: [Scan], decisions: Decisions) -> List<CardChange> {
  claim every change: CardChange { result.has(change) == is_known(change, scans, decisions) }

  var changes =
    Set.of(scans.map(scan => CardChange { card: scan.card, at: scan.at, source: :scan }))
  for _, verdict in decisions.shots {
    if verdict.sitting() is some(change) { changes.add(change) }
  }

  changes.keys()
}

// A shot that's clear of the other cards on the timeline is clear of them by the clocks.
proof fn clear_by_the_clocks(
  placed: PlacedShot,
  under: TimedCard,
  cards: [TimedCard],
  start: TimeOfDay,
  evidence: Evidence,
) {
  require cards.has(under), is_known(under.change, evidence.scans, evidence.decisions)
  require matching.is_clear_of_others(placed.time, under, cards, evidence.margin)
  require is_on_timeline(placed.time, placed.shot.at.ms_since_midnight(), start)
  require every card in cards {
    is_on_timeline(card.time, camera_ms(card.change, evidence.camera_ahead), start)
  }

  require every change: CardChange {
    if is_known(change, evidence.scans, evidence.decisions) {
      any card in cards { card.change == change }
    }
  }

  claim is_clearly_after(placed.shot, under.change, evidence)

  prove every card in cards {
    time_since(card.change, placed.shot, evidence.camera_ahead)
      == placed.time - card.time + if card.time > placed.time { full_day } else { 0 }
  }
}
