// What the assistant has decided. Everything else on the screen is worked out from this and the
// logs. Nothing here depends on the clock estimate, which is why a confirmed match can't move.
import json { Json }
import time { TimeOfDay }
import ./daytime { Millis }
import ./logs { Shot }

// The start of a sitting, which also identifies it. A scan is timed by the scanner's clock. A split
// is timed by the camera's, so that it stays between the same two shots if the estimate changes.
pub data CardChange { card: Text, at: TimeOfDay, source: Source }

pub type Source = scan | split

pub type Verdict = confirmed(CardChange) | discarded

// `at` is the camera's time for the shot, which is kept in case its log is cut short or replaced.
pub data Decision { at: TimeOfDay, verdict: Verdict }

pub type Decisions {
  // The key is the shot's number, so a shot can't have two verdicts.
  pub readonly shots: Map<Text, Decision> = Map(),
  // The cards of the children who are marked for a retake.
  pub readonly retakes: Set<Text> = Set(),
  // A clock difference that was typed in, to use in place of the estimate.
  pub readonly camera_ahead: Millis? = none,
}

pub Decisions is Json { is_saved = true }

// A verdict of none takes back what was decided about the shot.
pub data Ruling { shot: Shot, verdict: Verdict? }

pub type Change = rule(List<Ruling>) | mark_retake(card: Text, is_marked: Bool) | set_clock(Millis?)

pub fn Decisions.new() -> Decisions { Decisions {} }

pub fn Decisions.verdict(self, number: Str) -> Verdict? { @shots.get(number)?.verdict }

// Makes a change, and returns the one that would undo it.
pub fn Decisions.apply(edit self, change: Change) -> Change {
  // Only a ruling on a shot changes whose it is. Setting the clock, for one, doesn't.
  claim every number: Text {
    (change is :rule(rulings) and any ruling in rulings { ruling.shot.number == number })
      or @shots.get(number) == (old @shots).get(number)
  }

  match change {
    :rule(rulings) => {
      undoing = rulings.map(ruling => Ruling { ..ruling, verdict: @verdict(ruling.shot.number) })
      for ruling in rulings { @record(ruling) }
      :rule(undoing)
    }
    :mark_retake(card, is_marked) => {
      was_marked = @retakes.has(card)
      if is_marked { @retakes.add(card) } else { @retakes.swap_remove(card) }
      :mark_retake(card, was_marked)
    }
    :set_clock(camera_ahead) => :set_clock(replace(edit @camera_ahead, camera_ahead))
  }
}

fn Decisions.record(edit self, ruling: Ruling) {
  if ruling.verdict is some(verdict) {
    @shots[ruling.shot.number] = Decision { at: ruling.shot.at, verdict }
  } else {
    _ = @shots.swap_remove(ruling.shot.number)
  }
}
