// Checks the rules in NOTES.md on made-up days, through restarts and a moving estimate.
import json
import random
import ./day { Day }
import ./daytime
import ./decisions { CardChange, Decisions }
import ./logs { Scan, Shot }
import ./matching { PlacedShot }
import ./testing/days { Pace, Simulated, empty_day, simulate_day }
import ./testing/keys { type_difference }
import ./testing/random_runs { Few, Key, check_lists, confirmed_on_screen, draw_key }
import ./testing/session { Monitor }

const children = 50

// What can happen on a made-up day. A shift rewrites all the times in a device's log.
type Event =
  | press(Key)
  | more_children(Few)
  | fewer_children(Few)
  | shift_scanner(seconds: Few)
  | shift_camera(seconds: Few)
  | reuse_numbers
  | type_difference(seconds: Few?)
  | restart

// How often a run got into each of the situations that are hard to reach.
data Seen {
  bulk_confirmations: Int = 0,
  guesses_refused: Int = 0,
  disputes_refused: Int = 0,
  sure_estimates_moved: Int = 0,
  decided_numbers_reused: Int = 0,
  restarts_with_splits: Int = 0,
}

type Run {
  made: Simulated,
  // The whole day's logs, with what the events have done to them.
  scans: List<Scan>,
  shots: List<Shot>,
  monitor: Monitor,
  // How many children the logs have got to.
  arrived: Int = 0,
  at_start: Decisions = Decisions.new(),
}

fn Run.new(seed: u64, pace: Pace) -> Run {
  made = simulate_day(seed, children, 187s, mishap_percent: 5, paces: [pace])
  Run {
    scans: made.scans,
    shots: made.shots,
    made,
    monitor: Monitor(empty_day(children - 2)),  // The last two cards aren't on the roster.
  }
}

fn Run.follow(edit self) {
  logged = @made.until_child(@arrived)
  (scans, shots) = (copy @scans[..logged.scans.size], copy @shots[..logged.shots.size])
  @monitor.state.update((edit today) => today.follow(scans, shots))
}

fn Run.carry_out(edit self, event: Event) {
  match event {
    :press(key) => _ = @monitor.press(key.text)
    :more_children(count) => @arrived = min(@arrived + count, children)
    :fewer_children(count) => @arrived = max(@arrived - count, 0)
    :shift_scanner(seconds) => for edit scan in @scans { scan.at = scan.at.plus(1s * seconds) }
    :shift_camera(seconds) => for edit shot in @shots { shot.at = shot.at.plus(1s * seconds) }
    // The next child's shots get the numbers of the first ones of the day.
    :reuse_numbers => {
      first = @made.until_child(@arrived).shots.size
      for i in first..min(first + 3, @shots.size) {
        @shots[i].number = copy @made.shots[i - first].number
      }
    }
    :type_difference(seconds) =>
      _ = @monitor.press(type_difference(seconds.map(count => "{157 + 5 * count}") else ""))
    :restart => {
      was = copy @monitor.state.today.value
      saved = json.decode_saved<Decisions>(json.encode(was.decisions))
      @monitor = Monitor(Day.new(was.roster, was.limits, saved))
      @at_start = was.decisions
    }
  }

  if event is not :press(_) | :type_difference(_) { @follow() }
}

// Whether the shot is within the margin of a scan of anybody else's card, going by the logs alone.
fn is_near_other_card(today: Day, shot: Shot, card: Str) -> Bool {
  camera_ahead = today.decisions.camera_ahead else today.estimate?.camera_ahead else 0
  scanner_time = shot.at.plus(Duration.from_ms(-camera_ahead))
  today.scans.any(
    scan => scan.card != card and daytime.between(scan.at, scanner_time).abs() <= 3000
  )
}

// The differences on these days are a few minutes, so neither goes around the clock.
fn is_disputed(today: Day) -> Bool {
  today.decisions.camera_ahead is some(typed)
    and today.estimate is some(found)
    and found.certainty is :sure
    and (typed - found.camera_ahead).abs() > 10_000
    and ((today.decisions.trust.overruled else typed) - found.camera_ahead).abs() > 10_000
}

fn Run.check(edit self, event: Event, edit seen: Seen) {
  before = copy @monitor.state.today.value
  @carry_out(event)
  screen = @monitor.screen()
  after = copy @monitor.state.today.value
  (was, now) = (confirmed_on_screen(before), confirmed_on_screen(after))
  check_lists(after)

  // Only a key moves a confirmed match, and Enter and a only add to them.
  if event is not :press(_) {
    expect now == was and after.decisions.shots == before.decisions.shots
  }

  if event is :press(:confirm | :confirm_class) {
    expect was.all((shot, card) => now.get(shot) == card)
    for shot, card in now {
      expect was.has(shot)
        or (before.shots.has(shot) and not is_near_other_card(before, shot, card))
    }
  }

  // A guess is shown as one, and isn't confirmed in bulk.
  is_guess = is_disputed(after)
    or (after.decisions.camera_ahead is none and after.estimate?.certainty != :sure)
  expect is_disputed(after) == screen.contains("Logs say")
  expect is_guess != (screen.contains("Camera about") or screen.contains("set by hand"))
  if is_guess and event is :press(:confirm_class) { expect after.decisions == before.decisions }

  if event is :restart {
    expect after.decisions == before.decisions and layout(after) == layout(before)
  }

  seen.note(event, before, after)
}

fn layout(today: Day) -> List<(CardChange, List<PlacedShot>)> {
  today.sittings.map(sitting => (sitting.change, sitting.shots))
}

fn Seen.note(edit self, event: Event, before: Day, after: Day) {
  decided = before.decisions
  if event is :press(:confirm_class) {
    if after.decisions != decided { @bulk_confirmations += 1 }
    if before.sittings.any(sitting => sitting.state is :guess) { @guesses_refused += 1 }
    if is_disputed(before) { @disputes_refused += 1 }
  }

  if decided.camera_ahead is none
      and not decided.shots.is_empty()
      and before.estimate != after.estimate {
    if before.difference().is_sure() and after.difference().is_sure() { @sure_estimates_moved += 1 }
  }

  is_reused = after.shots.any(shot => {
    not before.shots.has(shot)
      and decided.shots.any((other, _) => other.number == shot.number and other != shot)
  })

  if event is :more_children(_) and is_reused { @decided_numbers_reused += 1 }
  if event is :restart and before.sittings.any(sitting => sitting.change.source is :split) {
    @restarts_with_splits += 1
  }
}

fn check_day(seed: u64, pace: Pace, events: [Event], edit seen: Seen) {
  var run = Run(seed, pace)
  for event in events { run.check(event, edit seen) }

  // Undo goes all the way back to the last start.
  for _ in events { run.monitor.state.undo() }
  expect run.monitor.state.today.decisions == run.at_start
}

test "the rules hold on a made-up day, through restarts and a moving estimate" (
  seed: u64,
  pace: Pace,
  head_start: Few,
  events: List<Event>,
) {
  var seen = Seen {}
  start: List<Event> = [:more_children(head_start), :more_children(head_start), :press(:up)]
  check_day(seed, pace, start + events.first_items(30), edit seen)
}

fn draw_event(edit rng: random.Rng) -> Event {
  few = Few(rng.between(0, 12))
  match rng.below(40) {
    0..=4 => :more_children(few)
    5 => :fewer_children(few)
    6 => :shift_scanner(few)
    7 => :shift_camera(few)
    8 => :reuse_numbers
    9 => :type_difference(few)
    10 | 11 => :type_difference(none)
    12 | 13 => :restart
    14..=17 => :press(:confirm_class)
    else => :press(draw_key(edit rng))
  }
}

// Generated lists are mostly short, so these runs are drawn by hand, and count what they reached.
test "the rules hold on long runs, which reach each of the hard cases" {
  set_time_limit(120s)
  var seen = Seen {}
  for seed in 0..16 {
    var rng = random.new(u64(seed))
    events = List.filled_by(100, _ => draw_event(edit rng))
    check_day(u64(seed), Pace.all[seed % Pace.all.size], events, edit seen)
  }

  expect seen.bulk_confirmations >= 10 and seen.guesses_refused >= 10
  expect seen.sure_estimates_moved >= 10 and seen.restarts_with_splits >= 10
  expect seen.decided_numbers_reused >= 5 and seen.disputes_refused >= 5
}
