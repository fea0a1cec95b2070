// Judges each sitting: whether it's done, can be confirmed as it is, or needs a person to look.
import ./daytime { Millis, Span }
import ./decisions { CardChange }
import ./matching { Group, PlacedShot }
import ./pace
import ./roster { Child, Roster }

pub data Limits {
  // A shot this close to a card change waits for a person.
  margin: Span = 3000,
  // A sitting that lasts longer than this, or has a longer pause between two shots, may be two.
  long_sitting: Millis = 45_000,
  // With none, each sitting's limit goes by the pace of those around it.
  long_pause: Millis? = none,
}

// A sitting is in the first of these states that applies to it.
pub table State  | label: Str        | is_flagged: Bool {
  undecided      | "? decide"        | true
  retake         | "↻ retake"        | false
  confirmed      | "✓ confirmed"     | false
  long           | "! long"          | true
  unknown_card   | "! unknown card"  | true
  in_chair       | "● in the chair"  | false
  shot_elsewhere | "– other sitting" | false
  no_shots       | "! no shots"      | true
  guess          | "~ guess"         | false
  ready          | "· ready"         | false
}

// Whether the sitting keeps its child from being settled in the roll call.
pub fn State.is_open(self) -> Bool { self is not :confirmed | :retake | :shot_elsewhere }

pub data Sitting {
  change: CardChange,
  time: Millis,
  child: Child,
  shots: List<PlacedShot>,
  // A longer pause than this may hide a change of child.
  long_pause: Millis,
  // Its state doesn't say this once it's confirmed, or while a shot in it waits.
  is_long: Bool,
  state: State,
}

// What a sitting's state depends on, apart from its own shots.
pub data Context {
  roster: read Roster,
  retakes: read Set<Text>,
  limits: Limits,
  is_clock_sure: Bool,
  // Whether the latest card is so recent that its child is probably still being photographed.
  is_chair_taken: Bool,
}

pub fn judge(take groups: List<Group>, context: Context) -> List<Sitting> {
  // Judging a sitting moves no shot.
  claim result.size == (old groups).size
  claim every i, sitting in result {
    group = (old groups)[i]
    sitting.change == group.card.change
      and sitting.time == group.card.time
      and sitting.child.card == group.card.change.card
      and sitting.shots == group.shots
  }

  claim every sitting in result {
    is_rightly_judged(sitting.state, sitting.shots, context.is_clock_sure)
  }

  photographed = Set.of(groups.filter_map(group => {
    if group.shots.any(placed => is_matched(placed)) { copy group.card.change.card } else { none }
  }))

  count = groups.size
  paced = pace.longest_pauses(groups)
  var sittings = List<Sitting>()
  for group in take groups {
    card = group.card
    long_pause = context.limits.long_pause else paced[sittings.size]
    is_latest = sittings.size == count - 1
    is_long = took_long(group, context.limits.long_sitting, long_pause)
    state = state_of(group, context, is_long, is_latest, photographed.has(card.change.card))
    child = context.roster.child(card.change.card)
    sittings.push(Sitting {
      change: card.change,
      time: card.time,
      child,
      shots: group.shots,
      long_pause,
      is_long,
      state,
    })
  }

  sittings
}

// A guess is never ready to be confirmed in bulk, a shot that waits always raises a flag, and a
// sitting only says confirmed, retake or other sitting once all its shots are decided.
pub spec fn is_rightly_judged(state: State, shots: [PlacedShot], is_clock_sure: Bool) -> Bool {
  (is_clock_sure or state is not :ready) and every placed in shots {
    match placed.status {
      :waiting(_) => state is :undecided and state.is_flagged
      :suggested => state is not :confirmed | :retake | :shot_elsewhere
      :decided(_) => true
    }
  }
}

fn state_of(
  group: Group,
  context: Context,
  is_long: Bool,
  is_latest: Bool,
  is_photographed: Bool,
) -> State {
  claim is_rightly_judged(result, group.shots, context.is_clock_sure)

  card = group.card.change.card
  has_shots = group.shots.any(placed => is_matched(placed))
  if group.shots.any(placed => placed.status is :waiting(_)) { return :undecided }
  if not group.shots.any(placed => placed.status is :suggested) {
    if context.retakes.has(card) { return :retake }
    if has_shots { return :confirmed }
  }

  if is_long { return :long }
  if not context.roster.has(card) { return :unknown_card }
  if is_latest and context.is_chair_taken { return :in_chair }
  if not has_shots {
    return if is_photographed { :shot_elsewhere } else { :no_shots }
  }

  if context.is_clock_sure { :ready } else { :guess }
}

// Whether the shot counts as the child's, at least for now.
pub fn is_matched(placed: PlacedShot) -> Bool {
  placed.status is :suggested | :decided(:confirmed(_))
}

fn took_long(group: Group, long_sitting: Millis, long_pause: Millis) -> Bool {
  times = group.shots.filter_map(placed => if is_matched(placed) { placed.time } else { none })
  last = times.last() else return false

  // A child who's slow to the first shot may have left, and the next one's scan been missed.
  last - group.card.time > long_sitting
    or times[0] - group.card.time > 2 * long_pause
    or any i in 1..times.size { times[i] - times[i - 1] > long_pause }
}

pub fn Sitting.matched_count(self) -> Size { @shots.count(placed => is_matched(placed)) }

// The time from the shot before this one, or from the card for the first.
pub fn Sitting.pause_before(self, index: Size) -> Int {
  @shots[index].time - if index > 0 { @shots[index - 1].time } else { @time }
}

// The shot that a person should look at first: one that waits, or else where a long sitting is most
// likely to divide.
pub fn Sitting.first_doubt(self) -> Size {
  if @shots.find_where(placed => placed.status is :waiting(_)) is some(index) { return index }
  if @state is not :long { return 0 }
  pauses = List.filled_by(@shots.size, i => @pause_before(i))
  pauses[1..].find_max_by(pause => pause).map(i => i + 1) else 0
}
