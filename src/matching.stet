// Puts each shot in a sitting. All times here are on one timeline: milliseconds from the first card
// change, by the camera's clock. It goes once around the clock, so its two ends meet.
import ./daytime { Millis, Span, full_day }
import ./decisions { CardChange, Decisions, Verdict }
import ./logs { Shot }

pub data TimedCard { time: Millis, change: CardChange }
pub data TimedShot { time: Millis, shot: Shot }

pub type Status =
  | decided(Verdict)
  // It's the sitting's by its time, and nobody has confirmed that yet.
  | suggested
  | waiting(Doubt)

pub type Doubt =
  | too_close
  // It's in a quick run of shots, and the card changed partway through that.
  | in_divided_run
  | before_first_card

pub data PlacedShot { time: Millis, shot: Shot, status: Status }
pub data Group { card: TimedCard, shots: List<PlacedShot> }

// There's a group for each card, except that scanning the same card again doesn't start another. A
// shot that waits is listed under the card that it follows, or else the first. Shots come in order
// of time too.
pub fn group_shots(
  cards: [TimedCard],
  shots: [TimedShot],
  margin: Span,
  decisions: Decisions,
) -> List<Group> {
  proved require every i in 0..cards.size {
    every j in 0..i { cards[j].time <= cards[i].time }
  }

  claim every group in result {
    every placed in group.shots {
      is_rightly_placed(placed, group.card, cards, margin, decisions)
    }
  }

  claim every group in result {
    every placed in group.shots {
      placed.status is not :suggested or is_clear_of_others(placed.time, group.card, cards, margin)
    }
  }

  // Each group starts at one of the cards, and each card has a group.
  claim every group in result { cards.has(group.card) }
  claim every card in cards {
    any group in result { group.card.change.card == card.change.card }
  }

  // What's listed is a shot that was given, at the time that was given for it.
  claim every group in result {
    every placed in group.shots {
      shots.has(TimedShot { time: placed.time, shot: placed.shot })
    }
  }

  // No shot is lost, or listed twice.
  claim cards.is_empty() or result.sum(group => group.shots.size) == shots.size
  claim cards.is_empty() or every timed in shots {
    any group in result {
      any placed in group.shots { placed.shot == timed.shot }
    }
  }

  claim cards.is_empty() or every shot: Shot {
    result.sum(group => group.shots.count(placed => placed.shot == shot))
      == shots.count(timed => timed.shot == shot)
  }

  (starts, positions) = find_starts(cards)
  if starts.is_empty() { return [] }
  changes = starts.map(card => card.time)
  is_divided = find_divided_runs(changes, shots, margin)
  var groups = starts.map(card => Group { card, shots: [] })
  for i, timed in shots {
    invariant every at, group in groups {
      group.card == starts[at] and every placed in group.shots {
        is_rightly_placed(placed, starts[at], cards, margin, decisions)
      }
    }

    status = status_of(timed.time, decisions.verdict(timed.shot), changes, margin, is_divided[i])
    position = if status is :decided(verdict) and verdict.sitting() is some(change) {
      positions.get(change) else panic("the caller passes each card that a verdict names")
    } else {
      max(count_until(changes, timed.time) - 1, 0)
    }

    groups[position].shots.push(PlacedShot { time: timed.time, shot: timed.shot, status })
  }

  groups
}

// A shot that's been decided shows as that, and under any child that its verdict names, whatever
// the times are. A shot is only suggested if it follows the card and is clear of every card change.
spec fn is_rightly_placed(
  placed: PlacedShot,
  under: TimedCard,
  cards: [TimedCard],
  margin: Int,
  decisions: Decisions,
) -> Bool {
  verdict = decisions.verdict(placed.shot)
  match placed.status {
    :decided(shown) => verdict == shown
      and (shown is :discarded(none)
        or (shown.sitting() is some(change) and change.card == under.change.card))
    :waiting(_) => verdict is none
    :suggested => verdict is none and under.time <= placed.time and every i in 0..cards.size {
      if is_card_change(cards, i) {
        margin < (cards[i].time - placed.time).abs() < full_day - margin
          and (cards[i].time <= under.time or cards[i].time > placed.time)
      }
    }
  }
}

// Whichever order cards that tie are in, no other child's card comes between `under` and this time,
// or close after it.
pub spec fn is_clear_of_others(
  time: Int,
  under: TimedCard,
  cards: [TimedCard],
  margin: Int,
) -> Bool {
  under.time + margin < time and every card in cards {
    card.change.card == under.change.card
      or time + margin - full_day < card.time <= under.time
      or time + margin < card.time
  }
}

spec fn is_card_change(cards: [TimedCard], i: Int) -> Bool {
  0 <= i < cards.size and (i == 0 or cards[i - 1].change.card != cards[i].change.card)
}

// Returns the cards that start a sitting, and which of those sittings each card is part of.
fn find_starts(cards: [TimedCard]) -> (List<TimedCard>, Map<CardChange, Size>) {
  proved require every i in 0..cards.size {
    every j in 0..i { cards[j].time <= cards[i].time }
  }

  claim every i in 0..result.0.size {
    every j in 0..i { result.0[j].time <= result.0[i].time }
  }

  claim every i in 0..cards.size {
    if is_card_change(cards, i) { result.0.has(cards[i]) }
  }

  claim every start in result.0 { cards.has(start) }
  claim every card in cards {
    any at in 0..result.0.size { is_in_sitting(card, result.0, at) }
  }

  claim every card in cards { result.1.has(card.change) }
  claim every change, at in result.1 {
    at < result.0.size and result.0[at].change.card == change.card
  }

  var starts = List<TimedCard>(), positions = Map<CardChange, Size>()
  for index, card in cards {
    invariant if index == 0 {
      starts.is_empty()
    } else {
      not starts.is_empty()
        and starts[starts.size - 1].change.card == cards[index - 1].change.card
        and every start in starts { start.time <= cards[index - 1].time }
    }

    if starts.last()?.change.card != card.change.card { starts.push(card) }
    positions[card.change] = starts.size - 1
  }

  (starts, positions)
}

spec fn is_in_sitting(card: TimedCard, starts: [TimedCard], at: Int) -> Bool {
  0 <= at < starts.size
    and starts[at].change.card == card.change.card
    and starts[at].time <= card.time
    and (at + 1 == starts.size or card.time <= starts[at + 1].time)
}

fn status_of(
  time: Millis,
  verdict: Verdict?,
  changes: [Millis],
  margin: Span,
  is_in_divided_run: Bool,
) -> Status {
  if verdict is some(decided) { return :decided(decided) }
  passed = count_until(changes, time)
  is_close = (passed > 0 and time - changes[passed - 1] <= margin)
    or (passed < changes.size and changes[passed] - time <= margin)
    or (passed > 0 and changes[0] + full_day - time <= margin)

  if is_close { return :waiting(:too_close) }
  if passed == 0 { return :waiting(:before_first_card) }
  if is_in_divided_run { :waiting(:in_divided_run) } else { :suggested }
}

// How many of the card changes come at or before `time`.
fn count_until(changes: [Millis], time: Millis) -> Size {
  changes.partition_point(change => change <= time)
}

// If the next card is scanned while the photographer is still shooting, even shots that are well
// past it show the previous child. So this marks every shot of a run that has a card change in it.
// A run goes on while its gaps are too short to hold a card change that's clear of both shots.
fn find_divided_runs(changes: [Millis], shots: [TimedShot], margin: Span) -> List<Bool> {
  var is_divided = List.filled(shots.size, false), first = 0
  for last, shot in shots {
    if last + 1 < shots.size and shots[last + 1].time - shot.time <= 2 * margin { continue }
    if count_until(changes, shots[first].time) != count_until(changes, shot.time) {
      for i in first..=last { is_divided[i] = true }
    }

    first = last + 1
  }

  is_divided
}
