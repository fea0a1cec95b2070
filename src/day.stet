// Everything that's known about the day: the roster, the logs and the decisions, and the sittings
// that follow from them. There are no ports here, and nothing about the screen.
part day_rules

import time { TimeOfDay }
import ./clock_difference { ClockDifference }
import ./clocks { Estimate }
import ./daytime { Millis }
import ./decisions { CardChange, Change, Decisions }
import ./lineup { Evidence }
import ./logs { Scan, Shot }
import ./roster { Roster }
import ./sittings { Context, Limits, Sitting }

pub type Day {
  pub readonly roster: Roster,
  pub readonly limits: Limits,
  pub readonly decisions: Decisions,
  pub readonly scans: List<Scan> = [],
  pub readonly shots: List<Shot> = [],
  pub readonly estimate: Estimate? = none,
  pub readonly sittings: List<Sitting> = [],
  // Lines of the camera's log that are left out, because they may be other shots' photos.
  pub readonly skipped: List<Shot> = [],
  pub readonly is_chair_taken: Bool = false,
  undoing: List<Change> = [],
  // The decisions as they were before each change that can still be undone.
  pub readonly history: ProofOnly<List<Decisions>> = proof_only([]),
}
  // Whatever has happened, the sittings agree with the logs, the clocks and the decisions.
  claim lists_rightly(@sittings, evidence_of(@scans, @shots, @decisions, @estimate, @limits))
  claim lists_no_shot_twice(@sittings)
  claim offers_no_photo_twice(@sittings, @shots, @decisions)
  claim leaves_nothing_out(
    @sittings,
    @skipped,
    evidence_of(@scans, @shots, @decisions, @estimate, @limits),
  )
  claim judges_rightly(@sittings, is_difference_sure(@decisions, @estimate))
  claim @estimate == estimate_from(@scans, @shots)
  claim every method { identical(@roster, old @roster) and @limits == old @limits }
  // New lines in the logs, and the new estimate that they bring, change no decision.
  claim every pub method except [apply, undo] {
    decisions.are_alike(@decisions, old @decisions) and identical(@history, old @history)
  }
  // A changed clock makes a guess of a difference that was typed before it showed.
  claim if @estimate?.certainty == :clock_changed { heeds_changed_clock(@decisions) }
  // That lasts, whatever the logs say next, and whatever is undone.
  claim every pub method except [apply] {
    if (old @decisions).trust.is_outdated { heeds_changed_clock(@decisions) }
  }
  claim @undoing.size == @history.size and every i, change in @undoing {
    decisions.leads_to(@history.get(i + 1) else @decisions, change, @history[i])
  }

pub fn Day.new(take roster: Roster, limits: Limits, take decisions: Decisions) -> Day {
  claim identical(result.decisions, old decisions) and result.history.is_empty()
  claim identical(result.roster, old roster) and result.limits == limits

  estimate = estimate_from([], [])
  (found, skipped) = work_out(roster, limits, decisions, [], [], estimate, false)
  Day { roster, limits, decisions, estimate, sittings: found, skipped }
}

// Takes in all that the logs now hold.
pub fn Day.follow(edit self, take scans: List<Scan>, take shots: List<Shot>) {
  claim @scans == old scans and @shots == old shots

  @advance(:logged(scans, shots))
}

// No card follows the last child of a class, so the caller says when their time is up.
pub fn Day.free_chair(edit self) { @advance(:chair_freed) }

pub fn Day.apply(edit self, change: Change) {
  claim decisions.leads_to(old @decisions, change, @decisions)
  claim identical(@history, old @history + [old @decisions])

  // A typed difference, a mark or a sign-off moves no shot.
  claim change is :rule(_) | :finish(_) or decisions.same_verdicts(@decisions, old @decisions)

  @advance(:decided(change))
}

// Returns false if there's nothing left to undo.
pub fn Day.undo(edit self) -> Bool {
  claim result == not (old @history).is_empty()
  claim if (old @history).last() is some(earlier) {
    decisions.are_alike(@decisions, earlier) and identical(@history + [earlier], old @history)
  } else {
    identical(self, old self)
  }

  if @undoing.is_empty() { return false }
  @advance(:undone)
  true
}

type Event = logged(List<Scan>, List<Shot>) | chair_freed | decided(read Change) | undone

// Every change to a Day goes through here. It's inline so that its callers' claims can see into it.
inline fn Day.advance(edit self, take event: Event) {
  was_outdated = event is :undone and @decisions.trust.is_outdated
  match take event {
    :logged(scans, shots) => {
      if scans.last() != @scans.last() { @is_chair_taken = true }
      (@scans, @shots) = (scans, shots)
      @estimate = estimate_from(@scans, @shots)
    }
    :chair_freed => @is_chair_taken = false
    :decided(change) => {
      @history = proof_only(@history + [@decisions])
      @undoing.push(@decisions.apply(change))
    }
    :undone => {
      _ = @decisions.apply(@undoing.pop() else panic("the caller found something to undo"))
      @history = proof_only(@history[..@history.size - 1])
    }
  }

  @decisions.heed_changed_clock(@estimate, was_outdated)
  (@sittings, @skipped) =
    work_out(@roster, @limits, @decisions, @scans, @shots, @estimate, @is_chair_taken)
}

// The change that types this difference in, or clears it.
pub fn Day.typing(self, typed: Millis?) -> Change {
  :set_clock(typed, @decisions.trust.after_typing(typed, @decisions.camera_ahead, @estimate))
}

pub fn Day.difference(self) -> ClockDifference {
  claim result.is_sure() == is_difference_sure(@decisions, @estimate)

  ClockDifference(@decisions.camera_ahead, @decisions.trust, @estimate)
}

// The camera's time for the first shot that has an earlier one's number.
pub fn Day.first_repeat(self) -> TimeOfDay? {
  (logged, skipped) = (Set.of(@shots), Set.of(@skipped))
  lost = @decisions.shots.keys().filter(shot => not logged.has(shot))
  var shots = logged.keys().filter(shot => not skipped.has(shot)) + lost

  // The log gives the order even if the clock was put back, but a lost shot has only its time.
  if not lost.is_empty() {
    middle = shots[shots.size / 2].at
    shots.sort_by(shot => daytime.between(middle, shot.at))
  }

  var numbers = Set<Text>()
  for shot in shots {
    if not numbers.add(shot.number) { return shot.at }
  }

  none
}

fn estimate_from(scans: [Scan], shots: [Shot]) -> Estimate? {
  var cards = copy scans
  cards.dedup_by(scan => copy scan.card)
  clocks.estimate(cards.map(scan => scan.at), shots.map(shot => shot.at))
}

// Returns the sittings, and the lines that are skipped. This takes a Day's fields, since
// the Day itself breaks its rules until it has the result.
fn work_out(
  roster: Roster,
  limits: Limits,
  decided: Decisions,
  scans: [Scan],
  shots: [Shot],
  estimate: Estimate?,
  is_chair_taken: Bool,
) -> (List<Sitting>, List<Shot>) {
  spec known = evidence_of(scans, shots, decided, estimate, limits)
  claim lists_rightly(result.0, known)
  claim lists_no_shot_twice(result.0)
  claim offers_no_photo_twice(result.0, shots, decided)
  claim leaves_nothing_out(result.0, result.1, known)
  claim judges_rightly(result.0, is_difference_sure(decided, estimate))

  difference = ClockDifference(decided.camera_ahead, decided.trust, estimate)
  (groups, skipped) = lineup.line_up(Evidence {
    scans,
    shots,
    decisions: decided,
    camera_ahead: difference.camera_ahead,
    margin: limits.margin,
  })

  is_clock_sure = difference.is_sure()
  context = Context { roster, retakes: decided.retakes, limits, is_clock_sure, is_chair_taken }
  (sittings.judge(groups, context), skipped)
}
