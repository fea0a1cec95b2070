// Compares the sign-offs, the absences and g with plain models, under random keys and log changes.
import random
import ./day { Day }
import ./decisions { CardChange, Decisions, Ruling }
import ./results
import ./roster { Child }
import ./testing/days { scans_at, shots_at, small_day }
import ./testing/keys {
  absent, clear_difference, escape, good_to_go, retake, show_shots, sign_off, type_difference, undo,
}
import ./testing/random_runs { Few, Step, check_lists, csv_rows, draw_key }
import ./testing/session { Monitor }

// What can happen around a roll call. A visit is a key in the roll call of the child with a card.
type RollStep = other(Step) | visit(card: Few, RollKey) | clear_clock

table RollKey | text: Str {
  absent      | absent
  retake      | retake
  sign_off    | sign_off
  finish      | good_to_go
  look        | show_shots
  undo        | undo
}

// A plain model of who's settled, from the table of standings in README.md.
fn is_settled(today: Day, card: Text) -> Bool {
  own = today.sittings.filter(sitting => sitting.child.card == card)
  own.all(
    sitting => ["confirmed", "retake", "other sitting"].any(
      word => sitting.state.label.ends_with(word)
    )
  )
    and (today.decisions.retakes.has(card)
      or results.matches(today.decisions).any(row => row.card == card)
      or (own.is_empty() and today.decisions.absences.has(card)))
}

fn retake_rows(today: Day) -> List<List<Text>> { csv_rows(results.lists(today).retakes_csv) }

// Returns what the screen says of 1A's sign-off.
fn check_sign_off(today: Day, screen: Str) -> Text? {
  row = screen.lines().first_where(line => line.starts_with("│1A "))
    else panic("it's always listed")
  shown: Text? = ["signed", "recheck"].first_where(word => row.contains(word))
  cards: List<Text> = ["1", "2", "3"]
  expect (shown is not none) == today.decisions.sign_offs.has("1A")
  if shown is not none {
    expect (shown == "signed") == cards.all(card => is_settled(today, card))
  }

  for sitting in today.sittings {
    if shown == "signed" and sitting.child.class == "1A" {
      expect sitting.shots.all(placed => today.decisions.shots.has(placed.shot))
    }

    expect not retake_rows(today)
      .any(listed => listed[0] == sitting.child.card and listed[3] == "absent")
  }

  shown
}

// A plain model of g, which takes the steps in README.md one at a time.
fn finish_by_hand(take today: Day, class: Text) -> Decisions {
  (sittings, was) = (copy today.sittings, copy today.decisions)
  known = today.roster.children.map(child => copy child.card)
    + sittings.map(sitting => copy sitting.child.card)
    + was.retakes.keys()
    + was.absences.keys()
  cards = known.filter(card => today.roster.child(card).class == class)
  seated = cards.filter(card => sittings.any(sitting => sitting.child.card == card))
  is_signed = was.sign_offs.has(class) and cards.all(card => is_settled(today, card))
  are_all_seen =
    cards.all(card => seated.has(card) or was.retakes.has(card) or was.absences.has(card))
  if cards.is_empty() or is_signed or not are_all_seen { return was }

  var pairs = List<(CardChange, Text)>()
  for row in 1..sittings.size {
    (before, card) = (sittings[row - 1], sittings[row].child.card)
    if (before.state is :long or (before.state is :undecided and before.is_long))
        and sittings.all(sitting => sitting.child.card != card or sitting.shots.is_empty())
        and not was.retakes.has(card) {
      pairs.push((before.change, card))
    }
  }

  for card in seated {
    if not today.difference().is_sure() or pairs.any(pair => pair.1 == card) { continue }
    own = sittings.filter(sitting => sitting.child.card == card)
    for sitting in own {
      if pairs.any(pair => pair.0 == sitting.change) { continue }
      for placed in sitting.shots {
        if placed.status is :suggested {
          today.apply(:rule([Ruling { shot: placed.shot, verdict: :confirmed(sitting.change) }]))
        }
      }
    }

    shots = own.flat_map(sitting => copy sitting.shots)
    if shots.all(placed => was.verdict(placed.shot) is some(:discarded(_))) {
      today.apply(:mark_retake(card, true))
    }
  }

  if cards.all(card => is_settled(today, card)) { today.apply(:sign_off(class, true)) }
  today.decisions
}

// The decisions that each undo would bring back.
fn undo_all(take today: Day) -> List<Decisions> {
  var earlier = List<Decisions>()
  while today.undo() { earlier.push(today.decisions) }
  earlier
}

fn check_finish(before: Day, class: Text, after: Day) {
  expect after.decisions == finish_by_hand(before, class)
  expect after.sittings.filter(sitting => sitting.child.class != class)
    == before.sittings.filter(sitting => sitting.child.class != class)

  var earlier = undo_all(before)
  if after.decisions != before.decisions { earlier.insert(0, before.decisions) }
  expect undo_all(after) == earlier
}

fn visited(today: Day, card: Few) -> Child {
  today.roster.child("{if card == 0 { 9 } else { card % 4 + 1 }}")
}

// Returns what 1A showed after each step.
fn check_roll_call(steps: [RollStep]) -> List<Text?> {
  scans = scans_at([(0, "1"), (30, "2"), (60, "9"), (90, "4"), (120, "3"), (150, "1")])
  shots = shots_at([8, 11, 38, 68, 98, 128, 41, 149, 158])
  var monitor = Monitor(small_day([(0, "1"), (30, "2")], [8, 11, 38])), shown = List<Text?>()
  for step in steps {
    before = copy monitor.state.today.value
    match step {
      :other(:press(key)) => _ = monitor.press(key.text)
      :other(:cut_logs(scan_count, shot_count)) => monitor.state.update((edit today) => {
        today.follow(copy scans.first_items(scan_count), copy shots.first_items(shot_count))
      })
      :other(:set_clock(tens)) =>
        _ = monitor.press(type_difference(tens.map(count => "{10 * count - 60}") else "0"))
      :clear_clock => _ = monitor.press(clear_difference)
      :visit(card, key) => {
        monitor.state.open_roll_call_on(visited(before, card))
        screen = monitor.screen() + monitor.press(key.text)
        for sitting in before.sittings {
          is_called_absent = screen.lines()
            .any(line => line.contains("│ {sitting.child.name} ") and line.contains("absent"))
          expect key is :undo or not is_called_absent
        }
      }
    }

    after = copy monitor.state.today.value
    if step is :visit(card, :finish) { check_finish(before, visited(before, card).class, after) }
    if step is :visit(_, :absent | :sign_off | :look) {
      expect after.decisions.shots == before.decisions.shots
      listed = retake_rows(after).map(row => copy row[0])
      for row in retake_rows(before) {
        // Only taking back its last mark drops a card that's neither on the roster nor scanned.
        was_unmarked =
          before.decisions.absences.has(row[0]) and not after.decisions.absences.has(row[0])
        expect listed.has(row[0]) or (was_unmarked and row[0] == "9")
      }
    }

    shown.push(check_sign_off(after, monitor.press(escape)))
    check_lists(after)
  }

  shown
}

// Confirms Ann's and Ben's shots, marks Cy absent and signs 1A off.
const signing_off: List<RollStep> = [
  :other(:press(:confirm_class)),
  :visit(2, :absent),
  :visit(2, :sign_off),
]

test "a sign-off and an absence only show while they're true, whatever comes after them" (
  steps: List<RollStep>,
) {
  expect check_roll_call(signing_off + steps.first_items(30))[2] == "signed"
}

fn draw_roll_step(edit rng: random.Rng) -> RollStep {
  few = Few(rng.between(0, 12))
  match rng.below(12) {
    0 => :other(:cut_logs(few, Few(rng.between(0, 12))))
    1 => :other(:set_clock(if few < 6 { none } else { few }))
    2..=6 => :other(:press(draw_key(edit rng)))
    else => :visit(few, RollKey.all[rng.below(RollKey.all.size)])
  }
}

test "that holds on long runs too, where the class goes to recheck and back" {
  set_time_limit(120s)
  var changes = List<(Text?, Text?)>()
  for seed in 0..30 {
    var rng = random.new(u64(seed))
    shown = check_roll_call(signing_off + List.filled_by(60, _ => draw_roll_step(edit rng)))
    for i in 1..shown.size { changes.push((shown[i - 1], shown[i])) }
  }

  expect changes.count(change => change.0 == "signed" and change.1 == "recheck") >= 10
  expect changes.count(change => change.0 == "recheck" and change.1 == "signed") >= 10
}

test "g does as its plain model does, whatever came before it" {
  set_time_limit(120s)
  var outcomes = List<(Text?, Text?)>()
  for seed in 0..60 {
    var rng = random.new(u64(seed)), steps = List<RollStep>()
    for _ in 0..4 {
      steps.push(:other(:cut_logs(Few(rng.between(2, 6)), Few(rng.between(0, 9)))))
      steps.push(if rng.below(8) == 0 { :clear_clock } else { draw_roll_step(edit rng) })
      steps.push(draw_roll_step(edit rng))
      steps.push(:visit(Few(rng.between(0, 4)), :finish))
    }

    shown = check_roll_call(steps)
    for i in 3..shown.size by 4 { outcomes.push((shown[i - 1], shown[i])) }
  }

  expect outcomes.count(outcome => outcome.0 is none and outcome.1 == "signed") >= 10
  expect outcomes.count(outcome => outcome.0 == "recheck" and outcome.1 == "signed") >= 3
}
