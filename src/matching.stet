// Puts each shot in a sitting. All times here are on one timeline: milliseconds from the start of
// the day, by the scanner's clock.
import ./daytime { Millis }
import ./decisions { CardChange, Decisions, Verdict }
import ./logs { Shot }

pub data TimedCard { time: Millis, change: CardChange }
pub data TimedShot { time: Millis, shot: Shot }

pub type Status =
  | decided(Verdict)
  // It's the sitting's by its time, and nobody has confirmed that yet.
  | suggested
  | waiting(Doubt)

pub type Doubt =
  | too_close
  // It's in a quick run of shots, and the card changed partway through that.
  | in_divided_run
  | before_first_card

pub data PlacedShot { time: Millis, shot: Shot, status: Status }
pub data Group { card: TimedCard, shots: List<PlacedShot> }

// Both lists are in order of time. There's a group for each card, except that scanning the same
// card again doesn't start another. A shot that waits is listed under the card that it follows, or
// else the first.
pub fn group_shots(
  cards: [TimedCard],
  shots: [TimedShot],
  margin: Millis,
  decisions: Decisions,
) -> List<Group> {
  var groups = List<Group>(), positions = Map<CardChange, Size>()
  for card in cards {
    if groups.last()?.card.change.card != card.change.card {
      groups.push(Group { card, shots: [] })
    }

    positions[card.change] = groups.size - 1
  }

  if groups.is_empty() { return groups }
  changes = groups.map(group => group.card.time)
  is_divided = find_divided_runs(changes, shots, margin)
  for i, timed in shots {
    status =
      status_of(timed.time, decisions.verdict(timed.shot.number), changes, margin, is_divided[i])
    position = if status is :decided(:confirmed(change)) {
      positions.get(change) else panic("the caller passes each card that has a confirmed shot")
    } else {
      max(count_until(changes, timed.time) - 1, 0)
    }

    groups[position].shots.push(PlacedShot { time: timed.time, shot: timed.shot, status })
  }

  groups
}

fn status_of(
  time: Millis,
  verdict: Verdict?,
  changes: [Millis],
  margin: Millis,
  is_in_divided_run: Bool,
) -> Status {
  if verdict is some(decided) { return :decided(decided) }
  passed = count_until(changes, time)
  is_close = (passed > 0 and time - changes[passed - 1] <= margin)
    or (passed < changes.size and changes[passed] - time <= margin)

  if is_close { return :waiting(:too_close) }
  if passed == 0 { return :waiting(:before_first_card) }
  if is_in_divided_run { :waiting(:in_divided_run) } else { :suggested }
}

// How many of the card changes come at or before `time`.
fn count_until(changes: [Millis], time: Millis) -> Size {
  changes.partition_point(change => change <= time)
}

// If the next card is scanned while the photographer is still shooting, even shots that are well
// past it show the previous child. So this marks every shot of a run that has a card change in it.
// A run goes on while its gaps are too short to hold a card change that's clear of both shots.
fn find_divided_runs(changes: [Millis], shots: [TimedShot], margin: Millis) -> List<Bool> {
  var is_divided = List.filled(shots.size, false), first = 0
  for last, shot in shots {
    if last + 1 < shots.size and shots[last + 1].time - shot.time <= 2 * margin { continue }
    if count_until(changes, shots[first].time) != count_until(changes, shot.time) {
      for i in first..=last { is_divided[i] = true }
    }

    first = last + 1
  }

  is_divided
}
