// Which clock difference is in use, and whether it's more than a guess. That follows from the
// estimate, from what the assistant typed, and from what the logs have said against it since.
import ./clocks { Estimate }
import ./daytime { Millis }

// A typed difference that's further than this from a sure estimate is probably a slip.
const max_disagreement = 10_000

// What the logs have said against a typed difference, and how much of that the assistant knew.
pub data Trust {
  // Whether the estimate showed a changed clock when the difference was typed.
  knew_of_change: Bool = false,
  // If not, whether it has shown one since. That's remembered, because a real change often stops
  // showing for a few children.
  is_outdated: Bool = false,
  // A sure estimate that disputed the difference, until the same one was typed again.
  overruled: Millis? = none,
}

pub type Status =
  // Nothing is typed, and a log is empty.
  | unknown
  // Nothing is typed, and the estimate isn't sure.
  | guessed
  // Nothing is typed, and the estimate is sure.
  | estimated
  // It was typed, and nothing speaks against it.
  | trusted
  // It was typed, and the estimate is sure of another.
  | disputed(rival: Millis)
  // Whether it was typed or estimated, it seems to fit only part of the day.
  | clock_changed

pub data ClockDifference {
  // A typed difference stays in use even as a guess. An unknown one is 0, since there's nothing to
  // line up.
  camera_ahead: Millis,
  status: Status,
  // The estimate as `c` describes it, which shows a changed clock while what's typed is outdated.
  hint: Estimate?,
}

pub fn ClockDifference.new(typed: Millis?, trust: Trust, estimate: Estimate?) -> ClockDifference {
  ClockDifference {
    camera_ahead: typed else estimate?.camera_ahead else 0,
    status: status_of(typed, trust, estimate),
    hint: estimate.map(found => {
      if trust.is_outdated { Estimate { ..found, certainty: :clock_changed } } else { found }
    }),
  }
}

// Otherwise it's a guess, and nothing may be confirmed in bulk.
pub fn ClockDifference.is_sure(self) -> Bool { @status is :estimated | :trusted }

fn status_of(typed: Millis?, trust: Trust, estimate: Estimate?) -> Status {
  camera_ahead = typed else return match estimate?.certainty {
    none => :unknown
    some(:ambiguous) => :guessed
    some(:sure) => :estimated
    some(:clock_changed) => :clock_changed
  }

  if estimate is some(found) and disputes(found, camera_ahead, trust) {
    return :disputed(found.camera_ahead)
  }

  if trust.is_outdated { :clock_changed } else { :trusted }
}

fn disputes(estimate: Estimate, typed: Millis, trust: Trust) -> Bool {
  estimate.certainty is :sure
    and disagree(estimate.camera_ahead, typed)
    and disagree(estimate.camera_ahead, trust.overruled else typed)
}

fn disagree(a: Millis, b: Millis) -> Bool { daytime.shorter_way(a - b).abs() > max_disagreement }

fn shows_change(estimate: Estimate?) -> Bool { estimate?.certainty == :clock_changed }

// The trust in `typed`, when it takes the place of `previous`. Typing a disputed difference again
// overrules the estimate.
pub fn Trust.after_typing(self, typed: Millis?, previous: Millis?, estimate: Estimate?) -> Trust {
  if typed is none { return Trust {} }
  knew_of_change = shows_change(estimate)
  if typed != previous { return Trust { knew_of_change } }
  status = status_of(previous, self, estimate)
  Trust { knew_of_change, overruled: if status is :disputed(rival) { rival } else { @overruled } }
}

// A changed clock outdates a difference that wasn't typed with it in mind. An undo doesn't escape
// that, so `was_outdated` says whether it came back from one that was outdated.
pub fn Trust.heed_changed_clock(
  edit self,
  typed: Millis?,
  estimate: Estimate?,
  was_outdated: Bool,
) {
  has_changed = was_outdated or shows_change(estimate)
  if has_changed and typed is not none and not @knew_of_change { @is_outdated = true }
}
