// What the assistant has decided. Everything else on the screen is worked out from this and the
// logs. The clock estimate can change the trust in a typed difference, but never a verdict, which
// is why a confirmed match can't move.
import json { Json }
import time { TimeOfDay }
import ./clock_difference { Trust }
import ./clocks { Estimate }
import ./daytime { Millis }
import ./logs { Shot }

// The start of a sitting, which also identifies it. A scan is timed by the scanner's clock. A split
// is timed by the camera's, so that it stays between the same two shots if the estimate changes.
pub data CardChange { card: Text, at: TimeOfDay, source: Source }

pub type Source = scan | split

pub type Verdict =
  | confirmed(CardChange)
  // It only names a sitting if it had been confirmed for one that isn't in the scanner's log, such
  // as a split.
  | discarded(sitting: CardChange?)

// The sitting that the shot stays in. Even with no scan, a sitting lasts while a verdict names it.
pub fn Verdict.sitting(self) -> CardChange? {
  // The rules about confirmed matches are stated through this.
  claim if self is :confirmed(change) { result == change }

  match self {
    :confirmed(change) => change
    :discarded(sitting) => sitting
  }
}

pub type Decisions {
  // A shot can't have two verdicts, and keeps its one even if its log is cut short or replaced.
  pub readonly shots: Map<Shot, Verdict> = Map(),
  // The cards of the children who are marked for a retake.
  pub readonly retakes: Set<Text> = Set(),
  // A clock difference that was typed in, to use in place of the estimate.
  pub readonly camera_ahead: Millis? = none,
  // The cards of the children who are marked absent. A mark only counts while they have no sitting.
  pub readonly absences: Set<Text> = Set(),
  // The names of the classes that are signed off, whether or not they now need a recheck.
  pub readonly sign_offs: Set<Text> = Set(),
  pub readonly trust: Trust = Trust {},
}

pub Decisions is Json { is_saved = true }

// A verdict as decisions.json spells it.
pub type SavedVerdict = confirmed(CardChange) | discarded | discarded_in(CardChange)

pub Verdict is StandIn {
  fn stand_in(self) -> SavedVerdict {
    match self {
      :confirmed(change) => :confirmed(change)
      :discarded(none) => :discarded
      :discarded(some(change)) => :discarded_in(change)
    }
  }

  fn from_stand_in(take saved: SavedVerdict) -> Verdict? {
    match take saved {
      :confirmed(change) => :confirmed(change)
      :discarded => :discarded(none)
      :discarded_in(change) => :discarded(change)
    }
  }
}

// What was saved while a shot was known by its number alone. This isn't an earlier `version` of
// Decisions, since json doesn't claim that a type reads back if such a version holds a Map.
data DecisionsByNumber {
  shots: Map<Text, Decision> = Map(),
  retakes: Set<Text> = Set(),
  camera_ahead: Millis? = none,
}

data Decision { at: TimeOfDay, verdict: Verdict }

DecisionsByNumber is Json { is_saved = true }

// Reads either form. They can't be confused, since `shots` is a list in one and an object in the
// other.
pub fn decode(saved: [u8]) -> Decisions {
  json.decode_saved<Decisions>(saved) catch problem {
    earlier = json.decode_saved<DecisionsByNumber>(saved) catch _ { fail problem }
    var shots = Map<Shot, Verdict>()
    for number, decision in earlier.shots {
      shots[Shot { at: decision.at, number }] = decision.verdict
    }

    Decisions { shots, retakes: earlier.retakes, camera_ahead: earlier.camera_ahead }
  }
}

// A verdict of none takes back what was decided about the shot.
pub data Ruling { shot: Shot, verdict: Verdict? }

// All that finishing a class decides. It's one change, so that it's undone as one.
pub data Finish {
  class: Text,
  rulings: List<Ruling>,
  // Whether each of these cards is to be marked for a retake. `g` only ever marks, but the change
  // that undoes it is a Finish too, and has to put each mark back as it was.
  retakes: Map<Text, Bool>,
  is_signed: Bool,
}

pub type Change =
  | rule(List<Ruling>)
  | mark_retake(card: Text, is_marked: Bool)
  | mark_absent(card: Text, is_marked: Bool)
  | sign_off(class: Text, is_signed: Bool)
  | finish(Finish)
  | set_clock(Millis?, Trust)

pub fn Decisions.new() -> Decisions { Decisions {} }

pub fn Decisions.verdict(self, shot: Shot) -> Verdict? { @shots.get(shot) }

// Whether a verdict names the sitting that starts with this change.
pub fn Decisions.keeps(self, change: CardChange) -> Bool {
  @shots.any((_, verdict) => verdict.sitting() == change)
}

// Whether `after` has what the change asks for, and is otherwise as `before` was.
pub spec fn leads_to(before: Decisions, change: Change, after: Decisions) -> Bool {
  (if change is :rule(rulings) {
    follows_rulings(before, rulings, after)
  } else if change is :finish(finish) {
    follows_rulings(before, finish.rulings, after)
  } else {
    same_verdicts(before, after)
  })
    and (if change is :mark_retake(card, is_marked) {
      follows_mark(before.retakes, card, is_marked, after.retakes)
    } else if change is :finish(finish) {
      follows_marks(before.retakes, finish.retakes, after.retakes)
    } else {
      same_marks(before.retakes, after.retakes)
    })
    and (if change is :mark_absent(card, is_marked) {
      follows_mark(before.absences, card, is_marked, after.absences)
    } else {
      same_marks(before.absences, after.absences)
    })
    and (if change is :sign_off(class, is_signed) {
      follows_mark(before.sign_offs, class, is_signed, after.sign_offs)
    } else if change is :finish(finish) {
      follows_mark(before.sign_offs, finish.class, finish.is_signed, after.sign_offs)
    } else {
      same_marks(before.sign_offs, after.sign_offs)
    })
    and (if change is :set_clock(typed, trust) {
      has_typed(after, typed, trust)
    } else {
      has_typed(after, before.camera_ahead, before.trust)
    })
}

// This leaves out `is_outdated`, which the assistant doesn't decide.
pub spec fn has_typed(decided: Decisions, camera_ahead: Millis?, trust: Trust) -> Bool {
  decided.camera_ahead == camera_ahead
    and decided.trust.knew_of_change == trust.knew_of_change
    and decided.trust.overruled == trust.overruled
}

// Of two rulings on one shot, the later one counts.
spec fn follows_rulings(before: Decisions, rulings: [Ruling], after: Decisions) -> Bool {
  every shot: Shot {
    after.verdict(shot) == match rulings.last_where(ruling => ruling.shot == shot) {
      some(ruling) => ruling.verdict
      none => before.verdict(shot)
    }
  }
}

pub spec fn same_verdicts(a: Decisions, b: Decisions) -> Bool {
  every shot: Shot { a.verdict(shot) == b.verdict(shot) }
}

spec fn follows_mark(before: Set<Text>, key: Text, is_marked: Bool, after: Set<Text>) -> Bool {
  every other: Text {
    after.has(other) == if other == key { is_marked } else { before.has(other) }
  }
}

spec fn follows_marks(before: Set<Text>, wanted: Map<Text, Bool>, after: Set<Text>) -> Bool {
  every key: Text { after.has(key) == (wanted.get(key) else before.has(key)) }
}

pub spec fn same_marks(a: Set<Text>, b: Set<Text>) -> Bool {
  every key: Text { a.has(key) == b.has(key) }
}

// Whether every shot, mark and sign-off, and the typed difference, are decided alike.
pub spec fn are_alike(a: Decisions, b: Decisions) -> Bool {
  same_verdicts(a, b)
    and same_marks(a.retakes, b.retakes)
    and same_marks(a.absences, b.absences)
    and same_marks(a.sign_offs, b.sign_offs)
    and has_typed(a, b.camera_ahead, b.trust)
}

// This is the only change that the logs can make to the decisions.
pub fn Decisions.heed_changed_clock(edit self, estimate: Estimate?, was_outdated: Bool) {
  claim identical(self, Decisions { ..old self, trust: @trust }) and are_alike(self, old self)

  @trust.heed_changed_clock(@camera_ahead, estimate, was_outdated)
}

// Makes a change, and returns the one that would undo it.
pub fn Decisions.apply(edit self, change: Change) -> Change {
  // Only a ruling on a shot changes whose it is. Setting the clock, for one, doesn't.
  claim every shot: Shot {
    (change is :rule(rulings) and any ruling in rulings { ruling.shot == shot })
      or (change is :finish(finish) and any ruling in finish.rulings { ruling.shot == shot })
      or @shots.get(shot) == (old @shots).get(shot)
  }

  claim leads_to(old self, change, self)
  claim leads_to(self, result, old self)

  match change {
    :rule(rulings) => :rule(@record_all(rulings))
    :mark_retake(card, is_marked) => :mark_retake(card, set_mark(edit @retakes, card, is_marked))
    :mark_absent(card, is_marked) => :mark_absent(card, set_mark(edit @absences, card, is_marked))
    :sign_off(class, is_signed) => :sign_off(class, set_mark(edit @sign_offs, class, is_signed))
    :finish(finish) => :finish(Finish {
      class: finish.class,
      rulings: @record_all(finish.rulings),
      retakes: set_marks(edit @retakes, finish.retakes),
      is_signed: set_mark(edit @sign_offs, finish.class, finish.is_signed),
    })
    :set_clock(camera_ahead, trust) =>
      :set_clock(replace(edit @camera_ahead, camera_ahead), replace(edit @trust, trust))
  }
}

// Returns whether the key was marked before.
fn set_mark(edit marks: Set<Text>, key: Text, is_marked: Bool) -> Bool {
  was_marked = marks.has(key)
  if is_marked { marks.add(key) } else { marks.swap_remove(key) }
  was_marked
}

// Returns whether each of the keys was marked before.
fn set_marks(edit marks: Set<Text>, wanted: Map<Text, Bool>) -> Map<Text, Bool> {
  claim follows_marks(old marks, wanted, marks)
  claim follows_marks(marks, result, old marks)

  var undoing = Map<Text, Bool>()
  for key, is_marked in wanted {
    invariant every other: Text {
      if wanted.has(other) and not _rest.has(other) {
        wanted.get(other) == marks.has(other) and undoing.get(other) == (old marks).has(other)
      } else {
        marks.has(other) == (old marks).has(other) and not undoing.has(other)
      }
    }

    undoing[key] = set_mark(edit marks, key, is_marked)
  }

  undoing
}

// Returns the rulings that would undo these.
fn Decisions.record_all(edit self, rulings: [Ruling]) -> List<Ruling> {
  claim follows_rulings(old self, rulings, self)
  claim follows_rulings(self, result, old self)

  undoing = rulings.map(ruling => Ruling { ..ruling, verdict: @verdict(ruling.shot) })
  for ruling in rulings { @record(ruling) }
  undoing
}

fn Decisions.record(edit self, ruling: Ruling) {
  if ruling.verdict is some(verdict) {
    @shots[ruling.shot] = verdict
  } else {
    _ = @shots.swap_remove(ruling.shot)
  }
}
