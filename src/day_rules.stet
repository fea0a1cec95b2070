// The terms that a Day's rules are stated in.
part of day

// A typed difference takes the place of the estimate.
pub spec fn evidence_of(
  scans: [Scan],
  shots: [Shot],
  decided: Decisions,
  estimate: Estimate?,
  limits: Limits,
) -> Evidence {
  camera_ahead = decided.camera_ahead else estimate?.camera_ahead else 0
  Evidence { scans, shots, decisions: decided, camera_ahead, margin: limits.margin }
}

// Whether the clock difference is more than a guess.
pub spec fn is_difference_sure(decided: Decisions, estimate: Estimate?) -> Bool {
  if decided.camera_ahead is not none and decided.trust.is_outdated { return false }
  if estimate is some(found) and found.certainty is :sure {
    not are_far_apart(decided.camera_ahead else found.camera_ahead, found.camera_ahead)
      or is_overruled(found, decided)
  } else {
    decided.camera_ahead is not none
  }
}

spec fn is_overruled(estimate: Estimate, decided: Decisions) -> Bool {
  decided.trust.overruled is some(earlier) and not are_far_apart(earlier, estimate.camera_ahead)
}

spec fn heeds_changed_clock(decided: Decisions) -> Bool {
  decided.camera_ahead is none or decided.trust.knew_of_change or decided.trust.is_outdated
}

// By more than 10 seconds, whichever way you go around the clock.
spec fn are_far_apart(a: Int, b: Int) -> Bool { 10_000 < (a - b).abs() < daytime.full_day - 10_000 }

// Whether the logs are sure of a difference that's far from the one in use, and aren't overruled.
pub spec fn defies_the_logs(today: Day) -> Bool {
  evidence = evidence_of(today.scans, today.shots, today.decisions, today.estimate, today.limits)
  today.estimate is some(found)
    and found.certainty is :sure
    and are_far_apart(evidence.camera_ahead, found.camera_ahead)
    and not is_overruled(found, today.decisions)
}

// A confirmed shot is under its own child, and a doubtful one isn't suggested.
spec fn lists_rightly(all: [Sitting], evidence: Evidence) -> Bool {
  every sitting in all {
    sitting.child.card == sitting.change.card and every placed in sitting.shots {
      lineup.is_rightly_listed(placed, sitting.change, evidence)
    }
  }
}

spec fn lists_no_shot_twice(all: [Sitting]) -> Bool {
  every shot: Shot {
    all.sum(sitting => sitting.shots.count(placed => placed.shot == shot)) <= 1
  }
}

// Nor is one photo offered under two times: an undecided shot can't be one that's listed or
// decided.
spec fn offers_no_photo_twice(all: [Sitting], logged: [Shot], decided: Decisions) -> Bool {
  every a: Shot {
    if is_listed(a, all) and not decided.shots.has(a) {
      lineup.is_clear_of_decided(a, logged, decided) and every b: Shot {
        a == b or not is_listed(b, all) or not lineup.is_same_photo(a, b)
      }
    }
  }
}

pub spec fn decides_no_photo_twice(decided: Decisions) -> Bool {
  every a: Shot {
    every b: Shot {
      a == b
        or decided.verdict(a) is none
        or decided.verdict(b) is none
        or not lineup.is_same_photo(a, b)
    }
  }
}

pub spec fn is_listed(shot: Shot, all: [Sitting]) -> Bool {
  any sitting in all {
    any placed in sitting.shots { placed.shot == shot }
  }
}

// Each card has a sitting, and each decided shot is listed, unless its verdict names no sitting.
// Once a card has been scanned, so is every shot in the log, unless it's set aside because it may
// be another shot's photo.
spec fn leaves_nothing_out(all: [Sitting], skipped: [Shot], evidence: Evidence) -> Bool {
  (every scan in evidence.scans {
    any sitting in all { sitting.child.card == scan.card }
  })
    and (every shot, verdict in evidence.decisions.shots {
      verdict is :discarded(none) or any sitting in all {
        any placed in sitting.shots { placed.shot == shot }
      }
    })
    and (evidence.scans.is_empty() or every shot in evidence.shots {
      skipped.has(shot) or any sitting in all {
        any placed in sitting.shots { placed.shot == shot }
      }
    })
    and every shot in skipped {
      lineup.may_be_duplicate(shot, evidence.shots, evidence.decisions)
    }
}

spec fn judges_rightly(all: [Sitting], is_clock_sure: Bool) -> Bool {
  every sitting in all {
    sittings.is_rightly_judged(sitting.state, sitting.shots, is_clock_sure)
  }
}

pub spec fn has_sitting(today: Day, card: Text) -> Bool {
  any sitting in today.sittings { sitting.child.card == card }
}

pub spec fn is_absent(today: Day, card: Text) -> Bool {
  today.decisions.absences.has(card) and not has_sitting(today, card)
}

pub spec fn has_match(today: Day, card: Text) -> Bool {
  any _, verdict in today.decisions.shots { verdict is :confirmed(change) and change.card == card }
}

// The child has no undecided shot, and has a confirmed one, is absent or is marked for a retake.
pub spec fn may_leave(today: Day, card: Text) -> Bool {
  (every sitting in today.sittings {
    sitting.child.card != card
      or every placed in sitting.shots { today.decisions.verdict(placed.shot) is not none }
  }) and (has_match(today, card) or is_absent(today, card) or today.decisions.retakes.has(card))
}

// Whether the camera logged this shot, and it's clearly of the sitting that `own` starts.
pub spec fn is_clear(today: Day, shot: Shot, own: CardChange) -> Bool {
  evidence = evidence_of(today.scans, today.shots, today.decisions, today.estimate, today.limits)
  today.shots.has(shot) and lineup.is_clearly_after(shot, own, evidence)
}

// Whether the shot is confirmed, or else undecided and clear of doubt.
pub spec fn is_matched(today: Day, shot: Shot) -> Bool {
  match today.decisions.verdict(shot) {
    some(verdict) => verdict is :confirmed(_)
    none => any sitting in today.sittings { is_clear(today, shot, sitting.change) }
  }
}

// Whether `after` leaves every decided shot as it was, and confirms others only where they're
// clear.
pub spec fn confirms_only_clear_shots(before: Day, after: Decisions) -> Bool {
  every shot: Shot {
    after.verdict(shot) == before.decisions.verdict(shot)
      or (before.decisions.verdict(shot) is none
        and after.verdict(shot) is some(:confirmed(change))
        and is_clear(before, shot, change))
  }
}
