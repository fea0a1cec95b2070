// What the assistant has decided. Everything else on the screen is worked out from this and the
// logs. Nothing here depends on the clock estimate, which is why a confirmed match can't move.
import json { Json }
import time { TimeOfDay }
import ./daytime { Millis }
import ./logs { Shot }

// The start of a sitting, which also identifies it. A scan is timed by the scanner's clock. A split
// is timed by the camera's, so that it stays between the same two shots if the estimate changes.
pub data CardChange { card: Text, at: TimeOfDay, source: Source }

pub type Source = scan | split

pub type Verdict = confirmed(CardChange) | discarded

pub type Decisions {
  // A shot can't have two verdicts, and keeps its one even if its log is cut short or replaced.
  pub readonly shots: Map<Shot, Verdict> = Map(),
  // The cards of the children who are marked for a retake.
  pub readonly retakes: Set<Text> = Set(),
  // A clock difference that was typed in, to use in place of the estimate.
  pub readonly camera_ahead: Millis? = none,
}

pub Decisions is Json { is_saved = true }

// What was saved while a shot was known by its number alone. This isn't an earlier `version` of
// Decisions, since json doesn't claim that a type reads back if such a version holds a Map.
data DecisionsByNumber {
  shots: Map<Text, Decision> = Map(),
  retakes: Set<Text> = Set(),
  camera_ahead: Millis? = none,
}

data Decision { at: TimeOfDay, verdict: Verdict }

DecisionsByNumber is Json { is_saved = true }

// Reads either form. They can't be confused, since `shots` is a list in one and an object in the
// other.
pub fn decode(saved: [u8]) -> Decisions {
  json.decode_saved<Decisions>(saved) catch problem {
    earlier = json.decode_saved<DecisionsByNumber>(saved) catch _ { fail problem }
    var shots = Map<Shot, Verdict>()
    for number, decision in earlier.shots {
      shots[Shot { at: decision.at, number }] = decision.verdict
    }

    Decisions { shots, retakes: earlier.retakes, camera_ahead: earlier.camera_ahead }
  }
}

// A verdict of none takes back what was decided about the shot.
pub data Ruling { shot: Shot, verdict: Verdict? }

pub type Change = rule(List<Ruling>) | mark_retake(card: Text, is_marked: Bool) | set_clock(Millis?)

pub fn Decisions.new() -> Decisions { Decisions {} }

pub fn Decisions.verdict(self, shot: Shot) -> Verdict? { @shots.get(shot) }

// Whether `after` has what the change asks for, and is otherwise as `before` was.
pub spec fn leads_to(before: Decisions, change: Change, after: Decisions) -> Bool {
  match change {
    :rule(rulings) => follows_rulings(before, rulings, after)
      and same_marks(before, after)
      and after.camera_ahead == before.camera_ahead
    :mark_retake(card, is_marked) => same_verdicts(before, after)
      and after.camera_ahead == before.camera_ahead
      and every other: Text {
        after.retakes.has(other)
          == if other == card { is_marked } else { before.retakes.has(other) }
      }
    :set_clock(camera_ahead) => same_verdicts(before, after)
      and same_marks(before, after)
      and after.camera_ahead == camera_ahead
  }
}

// Of two rulings on one shot, the later one counts.
spec fn follows_rulings(before: Decisions, rulings: [Ruling], after: Decisions) -> Bool {
  every shot: Shot {
    after.verdict(shot) == match rulings.last_where(ruling => ruling.shot == shot) {
      some(ruling) => ruling.verdict
      none => before.verdict(shot)
    }
  }
}

pub spec fn same_verdicts(a: Decisions, b: Decisions) -> Bool {
  every shot: Shot { a.verdict(shot) == b.verdict(shot) }
}

spec fn same_marks(a: Decisions, b: Decisions) -> Bool {
  every card: Text { a.retakes.has(card) == b.retakes.has(card) }
}

// Whether every shot, every mark for a retake and the typed difference are decided alike.
pub spec fn are_alike(a: Decisions, b: Decisions) -> Bool {
  same_verdicts(a, b) and same_marks(a, b) and a.camera_ahead == b.camera_ahead
}

// Makes a change, and returns the one that would undo it.
pub fn Decisions.apply(edit self, change: Change) -> Change {
  // Only a ruling on a shot changes whose it is. Setting the clock, for one, doesn't.
  claim every shot: Shot {
    (change is :rule(rulings) and any ruling in rulings { ruling.shot == shot })
      or @shots.get(shot) == (old @shots).get(shot)
  }

  claim leads_to(old self, change, self)
  claim leads_to(self, result, old self)

  match change {
    :rule(rulings) => {
      undoing = rulings.map(ruling => Ruling { ..ruling, verdict: @verdict(ruling.shot) })
      for ruling in rulings { @record(ruling) }
      :rule(undoing)
    }
    :mark_retake(card, is_marked) => {
      was_marked = @retakes.has(card)
      if is_marked { @retakes.add(card) } else { @retakes.swap_remove(card) }
      :mark_retake(card, was_marked)
    }
    :set_clock(camera_ahead) => :set_clock(replace(edit @camera_ahead, camera_ahead))
  }
}

fn Decisions.record(edit self, ruling: Ruling) {
  if ruling.verdict is some(verdict) {
    @shots[ruling.shot] = verdict
  } else {
    _ = @shots.swap_remove(ruling.shot)
  }
}
