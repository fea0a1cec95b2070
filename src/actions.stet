// The rulings that follow from each of the assistant's actions on a sitting. `Day.apply` records
// them.
import ./decisions { CardChange, Ruling, Verdict }
import ./logs { Scan }
import ./sittings { Sitting }

pub table Refusal    | message: Str {
  shot_waits         | "A shot here is still waiting for you to decide whose it is."
  nothing_to_confirm | "There's nothing to confirm here."
}

// A split's card change goes in the middle of the pause before its first shot, but no earlier than
// this many milliseconds before that.
const max_split_lead = 5000

// Confirms the shots that are suggested for the sitting.
pub fn confirm(sitting: Sitting) -> List<Ruling> {
  claim succeeds
    == (sitting.shots.any(placed => placed.status is :suggested)
      and not sitting.shots.any(placed => placed.status is :waiting(_)))
  claim if succeeds {
    every ruling in result { confirms_suggestion(ruling, sitting) }
  }

  claim if succeeds { covers_suggestions(result, sitting) }

  if sitting.shots.any(placed => placed.status is :waiting(_)) { fail Refusal.shot_waits }
  rulings = confirm_suggested(sitting)
  if rulings.is_empty() { fail Refusal.nothing_to_confirm }
  rulings
}

// Confirms each of a class's sittings that there's no doubt about.
pub fn confirm_ready(all: [Sitting], class: Str) -> List<Ruling> {
  claim every ruling in result {
    any sitting in all {
      sitting.child.class == class
        and sitting.state is :ready
        and confirms_suggestion(ruling, sitting)
    }
  }

  claim every sitting in all {
    if sitting.child.class == class and sitting.state is :ready {
      covers_suggestions(result, sitting)
    }
  }

  var rulings = List<Ruling>()
  for sitting in all {
    if sitting.child.class == class and sitting.state is :ready {
      rulings.append(confirm_suggested(sitting))
    }
  }

  rulings
}

// Confirms what's suggested in each of a class's open sittings, even if it's flagged. A shot that
// waits is left for a person, and so are the sittings at `left_rows`. A flag hides a guess, so the
// caller has to check the clocks.
pub fn confirm_open(all: [Sitting], class: Str, left_rows: Set<Size>) -> List<Ruling> {
  claim every ruling in result {
    any sitting in all {
      sitting.child.class == class and confirms_suggestion(ruling, sitting)
    }
  }

  var rulings = List<Ruling>()
  for row, sitting in all {
    if sitting.child.class == class and sitting.state.is_open() and not left_rows.has(row) {
      rulings.append(confirm_suggested(sitting))
    }
  }

  rulings
}

// So the ruling isn't about a shot that waits, or one that's already decided.
pub spec fn confirms_suggestion(ruling: Ruling, sitting: Sitting) -> Bool {
  ruling.verdict is some(:confirmed(change))
    and change == sitting.change
    and any placed in sitting.shots { placed.shot == ruling.shot and placed.status is :suggested }
}

spec fn covers_suggestions(rulings: [Ruling], sitting: Sitting) -> Bool {
  every placed in sitting.shots {
    if placed.status is :suggested {
      any ruling in rulings { ruling.shot == placed.shot }
    }
  }
}

fn confirm_suggested(sitting: Sitting) -> List<Ruling> {
  sitting.shots
    .filter(placed => placed.status is :suggested)
    .map(placed => Ruling { shot: placed.shot, verdict: :confirmed(sitting.change) })
}

// The verdict that discards a shot whose verdict is now `was`. A sitting that has no scan would go
// with its last confirmed shot, so the new verdict still names it. One that has a scan isn't named,
// so that correcting the scanner's log can still take it away.
pub fn discard(was: Verdict?, scans: [Scan]) -> Verdict {
  change = was?.sitting() else return :discarded(none)
  is_logged =
    change.source is :scan and scans.any(scan => scan.card == change.card and scan.at == change.at)
  :discarded(if is_logged { none } else { change })
}

// Takes back every decision about the sitting's shots.
pub fn reopen(sitting: Sitting) -> List<Ruling> {
  claim every ruling in result {
    ruling.verdict is none and any placed in sitting.shots { placed.shot == ruling.shot }
  }

  claim every placed in sitting.shots {
    if placed.status is :decided(_) {
      any ruling in result { ruling.shot == placed.shot }
    }
  }

  sitting.shots
    .filter(placed => placed.status is :decided(_))
    .map(placed => Ruling { shot: placed.shot, verdict: none })
}

// Starts a sitting for the child with this card, at the shot `first`. That shot is confirmed as
// theirs, and so are those that follow without a long pause, apart from any that wait or were
// discarded. Undecided shots after such a pause are only suggested, as they may be a third child's.
pub fn split(sitting: Sitting, first: Size, card: Str) -> List<Ruling> {
  require first < sitting.shots.size

  claim every ruling in result {
    ruling.verdict is some(:confirmed(start)) and start.card == card and start.source is :split
  }

  claim every ruling in result {
    any i, placed in sitting.shots {
      placed.shot == ruling.shot and is_split_off(sitting, first, i)
    }
  }

  claim every i, placed in sitting.shots {
    if is_split_off(sitting, first, i) {
      any ruling in result { ruling.shot == placed.shot }
    }
  }

  shot = sitting.shots[first].shot
  pause = sitting.pause_before(first)
  lead = if pause > 0 { min(pause / 2, max_split_lead) } else { 0 }
  change = CardChange { card, at: shot.at.plus(Duration.from_ms(-lead)), source: :split }
  verdict: Verdict = :confirmed(change)

  var rulings: List<Ruling> = [Ruling { shot, verdict }]
  for index in first + 1..sitting.shots.size {
    if sitting.pause_before(index) > sitting.long_pause { break }
    placed = sitting.shots[index]
    if sittings.is_matched(placed) { rulings.push(Ruling { shot: placed.shot, verdict }) }
  }

  rulings
}

// Whether a split at the shot `first` takes the shot at `index`. The only shot that waits which it
// can take is the one that the person chose.
pub spec fn is_split_off(sitting: Sitting, first: Int, index: Int) -> Bool {
  shots = sitting.shots
  index == first
    or (0 <= first < index < shots.size
      and shots[index].status is not :waiting(_) | :decided(:discarded(_))
      and every i in first..index { shots[i + 1].time - shots[i].time <= sitting.long_pause })
}
