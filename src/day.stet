// Everything that's known about the day: the roster, the logs and the decisions, and the sittings
// that follow from them. There are no ports here, and nothing about the screen.
import ./clocks { Estimate }
import ./daytime { Millis }
import ./decisions { Change, Decisions }
import ./lineup { Evidence }
import ./logs { Scan, Shot }
import ./roster { Roster }
import ./sittings { Context, Limits, Sitting }

pub type Day {
  pub readonly roster: Roster,
  pub readonly limits: Limits,
  pub readonly decisions: Decisions,
  pub readonly scans: List<Scan> = [],
  pub readonly shots: List<Shot> = [],
  pub readonly estimate: Estimate? = none,
  pub readonly sittings: List<Sitting> = [],
  // Shots that are left out, because their number already stands for a shot at another time.
  pub readonly reused_numbers: List<Shot> = [],
  pub readonly is_chair_taken: Bool = false,
  undoing: List<Change> = [],
  // The decisions as they were before each change that can still be undone.
  pub readonly history: ProofOnly<List<Decisions>> = proof_only([]),
}
  // New lines in the logs, and the new estimate that they bring, change no decision.
  claim every method except [apply, undo] {
    identical(@decisions, old @decisions) and identical(@history, old @history)
  }
  claim @undoing.size == @history.size and every i, change in @undoing {
    decisions.leads_to(@history.get(i + 1) else @decisions, change, @history[i])
  }

pub fn Day.new(take roster: Roster, limits: Limits, take decisions: Decisions) -> Day {
  var day = Day { roster, limits, decisions }
  day.match_again()
  day
}

// Takes in all that the logs now hold.
pub fn Day.follow(edit self, take scans: List<Scan>, take shots: List<Shot>) {
  if scans.last() != @scans.last() { @is_chair_taken = true }
  @scans = scans
  @shots = shots
  var cards = copy @scans
  cards.dedup_by(scan => copy scan.card)
  @estimate = clocks.estimate(cards.map(scan => scan.at), @shots.map(shot => shot.at))
  @match_again()
}

// No card follows the last child of a class, so the caller says when their time is up.
pub fn Day.free_chair(edit self) {
  @is_chair_taken = false
  @match_again()
}

pub fn Day.apply(edit self, change: Change) {
  claim decisions.leads_to(old @decisions, change, @decisions)
  claim identical(@history, old @history + [old @decisions])

  // A typed difference or a mark for a retake moves no shot.
  claim change is :rule(_) or decisions.same_verdicts(@decisions, old @decisions)

  @history = proof_only(@history + [@decisions])
  @undoing.push(@decisions.apply(change))
  @match_again()
}

// Returns false if there's nothing left to undo.
pub fn Day.undo(edit self) -> Bool {
  claim result == not (old @history).is_empty()
  claim if (old @history).last() is some(earlier) {
    decisions.are_alike(@decisions, earlier) and identical(@history + [earlier], old @history)
  } else {
    identical(self, old self)
  }

  _ = @decisions.apply(@undoing.pop() else return false)
  @history = proof_only(@history[..@history.size - 1])
  @match_again()
  true
}

pub fn Day.is_clock_sure(self) -> Bool {
  @decisions.camera_ahead is not none or @estimate?.certainty == :sure
}

// There's no estimate while a log is empty, and then there's nothing to line up either.
fn Day.camera_ahead(self) -> Millis { @decisions.camera_ahead else @estimate?.camera_ahead else 0 }

fn Day.match_again(edit self) {
  (groups, reused_numbers) = lineup.line_up(Evidence {
    scans: @scans,
    shots: @shots,
    decisions: @decisions,
    camera_ahead: @camera_ahead(),
    margin: @limits.margin,
  })

  @reused_numbers = reused_numbers
  @sittings = sittings.judge(groups, Context {
    roster: @roster,
    retakes: @decisions.retakes,
    limits: @limits,
    is_clock_sure: @is_clock_sure(),
    is_chair_taken: @is_chair_taken,
  })
}
