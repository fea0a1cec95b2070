// Checks the rules in NOTES.md after every step of random keys, log changes and clock changes.
import json
import random
import ./app { App }
import ./day { Day }
import ./daytime
import ./decisions { CardChange, Decisions, Ruling }
import ./logs { Scan, Shot }
import ./matching { PlacedShot }
import ./results
import ./roster { Child }
import ./testing/days {
  Pace, Simulated, at, empty_day, scans_at, shots_at, simulate_day, small_day,
}
import ./testing/keys {
  absent, clear_difference, confirm, confirm_ready, discard, down, escape, give_to_next,
  give_to_previous, good_to_go, keep, next_flag, reopen, retake, right, show_shots, sign_off,
  split_for_likeliest, type_difference, undo, up,
}
import ./testing/session { Monitor }

table Key       | text: Str {
  up            | up
  down          | down
  right         | right
  next_flag     | next_flag
  confirm       | confirm
  confirm_class | confirm_ready
  to_previous   | give_to_previous
  keep          | keep
  to_next       | give_to_next
  discard       | discard
  split         | split_for_likeliest + escape
  retake        | retake
  reopen        | reopen
  undo          | undo
}

type Few = Int where 0 <= it <= 12
type Step = press(Key) | cut_logs(scans: Few, shots: Few) | set_clock(Few?)

// Returns the card that each shot is confirmed for, going by the rows on the screen.
fn confirmed_on_screen(today: Day) -> Map<Shot, Text> {
  var owners = Map<Shot, Text>(), seen = Set<Shot>()
  for sitting in today.sittings {
    for placed in sitting.shots {
      expect seen.add(placed.shot)
      if placed.status is :decided(:confirmed(_)) { owners[placed.shot] = sitting.child.card }
    }
  }

  expect today.sittings.is_empty() or today.shots.all(shot => {
    seen.has(shot) or (today.skipped.has(shot) and seen.any(other => other.number == shot.number))
  })

  owners
}

fn csv_rows(text: Str) -> List<List<Text>> {
  text.lines()[1..].map(line => line.split(',').map(cell => copy cell))
}

fn check_lists(today: Day) {
  owners = confirmed_on_screen(today)
  lists = results.lists(today)
  matched = csv_rows(lists.matches_csv)
  retakes = csv_rows(lists.retakes_csv)
  expect matched.size == owners.size
  expect matched.all(row => owners.get(Shot { at: at(row[1]), number: row[0] }) == row[2])
  for child in today.roster.children + today.sittings.map(sitting => sitting.child) {
    expect matched.any(row => row[2] == child.card) or retakes.any(row => row[0] == child.card)
  }
}

test "the rules hold whatever is pressed, and whatever the logs and clocks do" (steps: List<Step>) {
  scans = scans_at([(0, "1"), (30, "2"), (31, "2"), (60, "9"), (120, "4"), (150, "1")])
  shots = shots_at([-20, 8, 11, 28, 33, 41, 68, 95, 98, 149, 158])
  var monitor = Monitor(small_day([], []))
  monitor.state.update((edit today) => today.follow(scans, shots))
  _ = monitor.press(next_flag)
  for step in steps.first_items(40) {
    before = copy monitor.state.today.value
    match step {
      :press(key) => _ = monitor.press(key.text)
      :cut_logs(scan_count, shot_count) => monitor.state.update((edit today) => {
        today.follow(copy scans.first_items(scan_count), copy shots.first_items(shot_count))
      })
      :set_clock(tens) => monitor.state.update((edit today) => {
        today.apply(today.typing(tens.map(count => daytime.shorter_way((count - 6) * 10_000))))
      })
    }

    _ = monitor.screen()
    after = copy monitor.state.today.value
    owners = confirmed_on_screen(after)
    if step is not :press(_) { expect owners == confirmed_on_screen(before) }
    if step is :press(:confirm | :confirm_class) {
      for placed in before.sittings.flat_map(sitting => copy sitting.shots) {
        if before.sittings.any(sitting => (sitting.time - placed.time).abs() <= 3000) {
          expect after.decisions.verdict(placed.shot) == before.decisions.verdict(placed.shot)
        }
      }
    }

    check_lists(after)
  }
}

// Each sitting's start, and its shots apart from this one.
fn layout_without(today: Day, shot: Shot) -> List<(CardChange, List<Shot>)> {
  today.sittings.map(sitting => {
    (sitting.change, sitting.shots.map(placed => placed.shot).filter(other => other != shot))
  })
}

// Discards all the shots, each of them twice, in a random order.
fn check_discards(take state: App, edit rng: random.Rng) {
  var shots = state.today.sittings.flat_map(sitting => sitting.shots.map(placed => placed.shot))
  rng.shuffle(edit shots)
  for shot in shots + shots {
    before = copy state.today.value
    for row, sitting in before.sittings {
      if sitting.shots.find_where(placed => placed.shot == shot) is some(index) {
        (state.row, state.shot) = (row, index)
      }
    }

    state.discard_shot()
    expect layout_without(state.today.value, shot) == layout_without(before, shot)
  }

  expect state.today.sittings.all(sitting => sitting.matched_count() == 0)
}

test "discarding a shot takes no sitting away and moves no other shot, whatever came before" {
  set_time_limit(120s)
  scans = scans_at([(0, "1"), (30, "2"), (31, "2"), (60, "9"), (120, "4"), (150, "1")])
  shots = shots_at([-20, 8, 11, 28, 33, 41, 68, 95, 98, 149, 158])
  var splits = 0, lost_scans = 0
  for seed in 0..150 {
    var rng = random.new(u64(seed)), monitor = Monitor(small_day([], []))
    monitor.state.update((edit today) => today.follow(scans, shots))
    for _ in 0..12 {
      monitor.state.select_row(rng.below(monitor.state.today.sittings.size))
      _ = monitor.press(Key.all[rng.below(Key.all.size)].text)
    }

    kept = scans.filter(_ => rng.below(3) > 0)
    monitor.state.update((edit today) => today.follow(kept, shots))
    _ = monitor.press(type_difference("{10 * rng.between(-2, 2)}"))
    for sitting in monitor.state.today.sittings {
      if sitting.change.source is :split {
        splits += 1
      } else if not kept.any(scan => scan.at == sitting.change.at) {
        lost_scans += 1
      }
    }

    check_discards(monitor.state, edit rng)
  }

  expect splits >= 30 and lost_scans >= 30
}

const children = 50

// What can happen on a made-up day. A shift rewrites all the times in a device's log.
type Event =
  | press(Key)
  | more_children(Few)
  | fewer_children(Few)
  | shift_scanner(seconds: Few)
  | shift_camera(seconds: Few)
  | reuse_numbers
  | type_difference(seconds: Few?)
  | restart

// How often a run got into each of the situations that are hard to reach.
data Seen {
  bulk_confirmations: Int = 0,
  guesses_refused: Int = 0,
  disputes_refused: Int = 0,
  sure_estimates_moved: Int = 0,
  decided_numbers_reused: Int = 0,
  restarts_with_splits: Int = 0,
}

type Run {
  made: Simulated,
  // The whole day's logs, with what the events have done to them.
  scans: List<Scan>,
  shots: List<Shot>,
  monitor: Monitor,
  // How many children the logs have got to.
  arrived: Int = 0,
  at_start: Decisions = Decisions.new(),
}

fn Run.new(seed: u64, pace: Pace) -> Run {
  made = simulate_day(seed, children, 187s, mishap_percent: 5, paces: [pace])
  Run {
    scans: made.scans,
    shots: made.shots,
    made,
    monitor: Monitor(empty_day(children - 2)),  // The last two cards aren't on the roster.
  }
}

fn Run.follow(edit self) {
  logged = @made.until_child(@arrived)
  (scans, shots) = (copy @scans[..logged.scans.size], copy @shots[..logged.shots.size])
  @monitor.state.update((edit today) => today.follow(scans, shots))
}

fn Run.carry_out(edit self, event: Event) {
  match event {
    :press(key) => _ = @monitor.press(key.text)
    :more_children(count) => @arrived = min(@arrived + count, children)
    :fewer_children(count) => @arrived = max(@arrived - count, 0)
    :shift_scanner(seconds) => for edit scan in @scans { scan.at = scan.at.plus(1s * seconds) }
    :shift_camera(seconds) => for edit shot in @shots { shot.at = shot.at.plus(1s * seconds) }
    // The next child's shots get the numbers of the first ones of the day.
    :reuse_numbers => {
      first = @made.until_child(@arrived).shots.size
      for i in first..min(first + 3, @shots.size) {
        @shots[i].number = copy @made.shots[i - first].number
      }
    }
    :type_difference(seconds) =>
      _ = @monitor.press(type_difference(seconds.map(count => "{157 + 5 * count}") else ""))
    :restart => {
      was = copy @monitor.state.today.value
      saved = json.decode_saved<Decisions>(json.encode(was.decisions))
      @monitor = Monitor(Day.new(was.roster, was.limits, saved))
      @at_start = was.decisions
    }
  }

  if event is not :press(_) | :type_difference(_) { @follow() }
}

// Whether the shot is within the margin of a scan of anybody else's card, going by the logs alone.
fn is_near_other_card(today: Day, shot: Shot, card: Str) -> Bool {
  camera_ahead = today.decisions.camera_ahead else today.estimate?.camera_ahead else 0
  scanner_time = shot.at.plus(Duration.from_ms(-camera_ahead))
  today.scans.any(
    scan => scan.card != card and daytime.between(scan.at, scanner_time).abs() <= 3000
  )
}

// The differences on these days are a few minutes, so neither goes around the clock.
fn is_disputed(today: Day) -> Bool {
  today.decisions.camera_ahead is some(typed)
    and today.estimate is some(found)
    and found.certainty is :sure
    and (typed - found.camera_ahead).abs() > 10_000
    and ((today.decisions.trust.overruled else typed) - found.camera_ahead).abs() > 10_000
}

fn Run.check(edit self, event: Event, edit seen: Seen) {
  before = copy @monitor.state.today.value
  @carry_out(event)
  screen = @monitor.screen()
  after = copy @monitor.state.today.value
  (was, now) = (confirmed_on_screen(before), confirmed_on_screen(after))
  check_lists(after)

  // Only a key moves a confirmed match, and Enter and a only add to them.
  if event is not :press(_) {
    expect now == was and after.decisions.shots == before.decisions.shots
  }

  if event is :press(:confirm | :confirm_class) {
    expect was.all((shot, card) => now.get(shot) == card)
    for shot, card in now {
      expect was.has(shot)
        or (before.shots.has(shot) and not is_near_other_card(before, shot, card))
    }
  }

  // A guess is shown as one, and isn't confirmed in bulk.
  is_guess = is_disputed(after)
    or (after.decisions.camera_ahead is none and after.estimate?.certainty != :sure)
  expect is_disputed(after) == screen.contains("Logs say")
  expect is_guess != (screen.contains("Camera about") or screen.contains("set by hand"))
  if is_guess and event is :press(:confirm_class) { expect after.decisions == before.decisions }

  if event is :restart {
    expect after.decisions == before.decisions and layout(after) == layout(before)
  }

  seen.note(event, before, after)
}

fn layout(today: Day) -> List<(CardChange, List<PlacedShot>)> {
  today.sittings.map(sitting => (sitting.change, sitting.shots))
}

fn Seen.note(edit self, event: Event, before: Day, after: Day) {
  decided = before.decisions
  if event is :press(:confirm_class) {
    if after.decisions != decided { @bulk_confirmations += 1 }
    if before.sittings.any(sitting => sitting.state is :guess) { @guesses_refused += 1 }
    if is_disputed(before) { @disputes_refused += 1 }
  }

  if decided.camera_ahead is none
      and not decided.shots.is_empty()
      and before.estimate != after.estimate {
    if before.is_clock_sure() and after.is_clock_sure() { @sure_estimates_moved += 1 }
  }

  is_reused = after.shots.any(shot => {
    not before.shots.has(shot)
      and decided.shots.any((other, _) => other.number == shot.number and other != shot)
  })

  if event is :more_children(_) and is_reused { @decided_numbers_reused += 1 }
  if event is :restart and before.sittings.any(sitting => sitting.change.source is :split) {
    @restarts_with_splits += 1
  }
}

fn check_day(seed: u64, pace: Pace, events: [Event], edit seen: Seen) {
  var run = Run(seed, pace)
  for event in events { run.check(event, edit seen) }

  // Undo goes all the way back to the last start.
  for _ in events { run.monitor.state.undo() }
  expect run.monitor.state.today.decisions == run.at_start
}

test "the rules hold on a made-up day, through restarts and a moving estimate" (
  seed: u64,
  pace: Pace,
  head_start: Few,
  events: List<Event>,
) {
  var seen = Seen {}
  start: List<Event> = [:more_children(head_start), :more_children(head_start), :press(:up)]
  check_day(seed, pace, start + events.first_items(30), edit seen)
}

fn draw_event(edit rng: random.Rng) -> Event {
  few = Few(rng.between(0, 12))
  match rng.below(40) {
    0..=4 => :more_children(few)
    5 => :fewer_children(few)
    6 => :shift_scanner(few)
    7 => :shift_camera(few)
    8 => :reuse_numbers
    9 => :type_difference(few)
    10 | 11 => :type_difference(none)
    12 | 13 => :restart
    14..=17 => :press(:confirm_class)
    else => :press(Key.all[rng.below(Key.all.size)])
  }
}

// Generated lists are mostly short, so these runs are drawn by hand, and count what they reached.
test "the rules hold on long runs, which reach each of the hard cases" {
  set_time_limit(120s)
  var seen = Seen {}
  for seed in 0..16 {
    var rng = random.new(u64(seed))
    events = List.filled_by(100, _ => draw_event(edit rng))
    check_day(u64(seed), Pace.all[seed % Pace.all.size], events, edit seen)
  }

  expect seen.bulk_confirmations >= 10 and seen.guesses_refused >= 10
  expect seen.sure_estimates_moved >= 10 and seen.restarts_with_splits >= 10
  expect seen.decided_numbers_reused >= 5 and seen.disputes_refused >= 5
}

// What can happen around a roll call. A visit is a key in the roll call of the child with a card.
type RollStep = other(Step) | visit(card: Few, RollKey) | clear_clock

table RollKey | text: Str {
  absent      | absent
  retake      | retake
  sign_off    | sign_off
  finish      | good_to_go
  look        | show_shots
  undo        | undo
}

// A plain model of who's settled, from the ticket's words.
fn is_settled(today: Day, card: Text) -> Bool {
  own = today.sittings.filter(sitting => sitting.child.card == card)
  own.all(
    sitting => ["confirmed", "retake", "other sitting"].any(
      word => sitting.state.label.ends_with(word)
    )
  )
    and (today.decisions.retakes.has(card)
      or results.matches(today.decisions).any(row => row.card == card)
      or (own.is_empty() and today.decisions.absences.has(card)))
}

fn retake_rows(today: Day) -> List<List<Text>> { csv_rows(results.lists(today).retakes_csv) }

// Returns what the screen says of 1A's sign-off.
fn check_sign_off(today: Day, screen: Str) -> Text? {
  row = screen.lines().first_where(line => line.starts_with("│1A "))
    else panic("it's always listed")
  shown: Text? = ["signed", "recheck"].first_where(word => row.contains(word))
  cards: List<Text> = ["1", "2", "3"]
  expect (shown is not none) == today.decisions.sign_offs.has("1A")
  if shown is not none {
    expect (shown == "signed") == cards.all(card => is_settled(today, card))
  }

  for sitting in today.sittings {
    if shown == "signed" and sitting.child.class == "1A" {
      expect sitting.shots.all(placed => today.decisions.shots.has(placed.shot))
    }

    expect not retake_rows(today)
      .any(listed => listed[0] == sitting.child.card and listed[3] == "absent")
  }

  shown
}

// A plain model of g, which takes the ticket's steps one at a time.
fn finish_by_hand(take today: Day, class: Text) -> Decisions {
  (sittings, was) = (copy today.sittings, copy today.decisions)
  known = today.roster.children.map(child => copy child.card)
    + sittings.map(sitting => copy sitting.child.card)
    + was.retakes.keys()
    + was.absences.keys()
  cards = known.filter(card => today.roster.child(card).class == class)
  seated = cards.filter(card => sittings.any(sitting => sitting.child.card == card))
  is_signed = was.sign_offs.has(class) and cards.all(card => is_settled(today, card))
  are_all_seen =
    cards.all(card => seated.has(card) or was.retakes.has(card) or was.absences.has(card))
  if cards.is_empty() or is_signed or not are_all_seen { return was }

  var pairs = List<(CardChange, Text)>()
  for row in 1..sittings.size {
    (before, card) = (sittings[row - 1], sittings[row].child.card)
    if (before.state is :long or (before.state is :undecided and before.is_long))
        and sittings.all(sitting => sitting.child.card != card or sitting.shots.is_empty())
        and not was.retakes.has(card) {
      pairs.push((before.change, card))
    }
  }

  for card in seated {
    if not today.is_clock_sure() or pairs.any(pair => pair.1 == card) { continue }
    own = sittings.filter(sitting => sitting.child.card == card)
    for sitting in own {
      if pairs.any(pair => pair.0 == sitting.change) { continue }
      for placed in sitting.shots {
        if placed.status is :suggested {
          today.apply(:rule([Ruling { shot: placed.shot, verdict: :confirmed(sitting.change) }]))
        }
      }
    }

    shots = own.flat_map(sitting => copy sitting.shots)
    if shots.all(placed => was.verdict(placed.shot) is some(:discarded | :discarded_in(_))) {
      today.apply(:mark_retake(card, true))
    }
  }

  if cards.all(card => is_settled(today, card)) { today.apply(:sign_off(class, true)) }
  today.decisions
}

// The decisions that each undo would bring back.
fn undo_all(take today: Day) -> List<Decisions> {
  var earlier = List<Decisions>()
  while today.undo() { earlier.push(today.decisions) }
  earlier
}

fn check_finish(before: Day, class: Text, after: Day) {
  expect after.decisions == finish_by_hand(before, class)
  expect after.sittings.filter(sitting => sitting.child.class != class)
    == before.sittings.filter(sitting => sitting.child.class != class)

  var earlier = undo_all(before)
  if after.decisions != before.decisions { earlier.insert(0, before.decisions) }
  expect undo_all(after) == earlier
}

fn visited(today: Day, card: Few) -> Child {
  today.roster.child("{if card == 0 { 9 } else { card % 4 + 1 }}")
}

// Returns what 1A showed after each step.
fn check_roll_call(steps: [RollStep]) -> List<Text?> {
  scans = scans_at([(0, "1"), (30, "2"), (60, "9"), (90, "4"), (120, "3"), (150, "1")])
  shots = shots_at([8, 11, 38, 68, 98, 128, 41, 149, 158])
  var monitor = Monitor(small_day([(0, "1"), (30, "2")], [8, 11, 38])), shown = List<Text?>()
  for step in steps {
    before = copy monitor.state.today.value
    match step {
      :other(:press(key)) => _ = monitor.press(key.text)
      :other(:cut_logs(scan_count, shot_count)) => monitor.state.update((edit today) => {
        today.follow(copy scans.first_items(scan_count), copy shots.first_items(shot_count))
      })
      :other(:set_clock(tens)) =>
        _ = monitor.press(type_difference(tens.map(count => "{10 * count - 60}") else "0"))
      :clear_clock => _ = monitor.press(clear_difference)
      :visit(card, key) => {
        monitor.state.open_roll_call_on(visited(before, card))
        screen = monitor.screen() + monitor.press(key.text)
        for sitting in before.sittings {
          is_called_absent = screen.lines()
            .any(line => line.contains("│ {sitting.child.name} ") and line.contains("absent"))
          expect key is :undo or not is_called_absent
        }
      }
    }

    after = copy monitor.state.today.value
    if step is :visit(card, :finish) { check_finish(before, visited(before, card).class, after) }
    if step is :visit(_, :absent | :sign_off | :look) {
      expect after.decisions.shots == before.decisions.shots
      listed = retake_rows(after).map(row => copy row[0])
      for row in retake_rows(before) {
        // Only taking back its last mark drops a card that's neither on the roster nor scanned.
        was_unmarked =
          before.decisions.absences.has(row[0]) and not after.decisions.absences.has(row[0])
        expect listed.has(row[0]) or (was_unmarked and row[0] == "9")
      }
    }

    shown.push(check_sign_off(after, monitor.press(escape)))
    check_lists(after)
  }

  shown
}

// Confirms Ann's and Ben's shots, marks Cy absent and signs 1A off.
const signing_off: List<RollStep> = [
  :other(:press(:confirm_class)),
  :visit(2, :absent),
  :visit(2, :sign_off),
]

test "a sign-off and an absence only show while they're true, whatever comes after them" (
  steps: List<RollStep>,
) {
  expect check_roll_call(signing_off + steps.first_items(30))[2] == "signed"
}

fn draw_roll_step(edit rng: random.Rng) -> RollStep {
  few = Few(rng.between(0, 12))
  match rng.below(12) {
    0 => :other(:cut_logs(few, Few(rng.between(0, 12))))
    1 => :other(:set_clock(if few < 6 { none } else { few }))
    2..=6 => :other(:press(Key.all[rng.below(Key.all.size)]))
    else => :visit(few, RollKey.all[rng.below(RollKey.all.size)])
  }
}

test "that holds on long runs too, where the class goes to recheck and back" {
  set_time_limit(120s)
  var changes = List<(Text?, Text?)>()
  for seed in 0..30 {
    var rng = random.new(u64(seed))
    shown = check_roll_call(signing_off + List.filled_by(60, _ => draw_roll_step(edit rng)))
    for i in 1..shown.size { changes.push((shown[i - 1], shown[i])) }
  }

  expect changes.count(change => change.0 == "signed" and change.1 == "recheck") >= 10
  expect changes.count(change => change.0 == "recheck" and change.1 == "signed") >= 10
}

test "g does as its plain model does, whatever came before it" {
  set_time_limit(120s)
  var outcomes = List<(Text?, Text?)>()
  for seed in 0..60 {
    var rng = random.new(u64(seed)), steps = List<RollStep>()
    for _ in 0..4 {
      steps.push(:other(:cut_logs(Few(rng.between(2, 6)), Few(rng.between(0, 9)))))
      steps.push(if rng.below(8) == 0 { :clear_clock } else { draw_roll_step(edit rng) })
      steps.push(draw_roll_step(edit rng))
      steps.push(:visit(Few(rng.between(0, 4)), :finish))
    }

    shown = check_roll_call(steps)
    for i in 3..shown.size by 4 { outcomes.push((shown[i - 1], shown[i])) }
  }

  expect outcomes.count(outcome => outcome.0 is none and outcome.1 == "signed") >= 10
  expect outcomes.count(outcome => outcome.0 == "recheck" and outcome.1 == "signed") >= 3
}
