// Checks the rules in NOTES.md on a small day, under random keys, log changes and differences.
import random
import ./app { App }
import ./day { Day }
import ./daytime
import ./decisions { CardChange }
import ./logs { Scan, Shot }
import ./testing/days { scans_at, shots_at, small_day }
import ./testing/keys { next_flag, type_difference }
import ./testing/random_runs { Step, check_lists, confirmed_on_screen, draw_key }
import ./testing/session { Monitor }

// These have a double scan, an unknown card, a child who comes back and shots that wait.
fn awkward_logs() -> (List<Scan>, List<Shot>) {
  scans = scans_at([(0, "1"), (30, "2"), (31, "2"), (60, "9"), (120, "4"), (150, "1")])
  (scans, shots_at([-20, 8, 11, 28, 33, 41, 68, 95, 98, 149, 158]))
}

test "the rules hold whatever is pressed, and whatever the logs and clocks do" (steps: List<Step>) {
  (scans, shots) = awkward_logs()
  var monitor = Monitor(small_day([], []))
  monitor.state.update((edit today) => today.follow(scans, shots))
  _ = monitor.press(next_flag)
  for step in steps.first_items(40) {
    before = copy monitor.state.today.value
    match step {
      :press(key) => _ = monitor.press(key.text)
      :cut_logs(scan_count, shot_count) => monitor.state.update((edit today) => {
        today.follow(copy scans.first_items(scan_count), copy shots.first_items(shot_count))
      })
      :set_clock(tens) => monitor.state.update((edit today) => {
        today.apply(today.typing(tens.map(count => daytime.shorter_way((count - 6) * 10_000))))
      })
    }

    _ = monitor.screen()
    after = copy monitor.state.today.value
    owners = confirmed_on_screen(after)
    if step is not :press(_) { expect owners == confirmed_on_screen(before) }
    if step is :press(:confirm | :confirm_class) {
      for placed in before.sittings.flat_map(sitting => copy sitting.shots) {
        if before.sittings.any(sitting => (sitting.time - placed.time).abs() <= 3000) {
          expect after.decisions.verdict(placed.shot) == before.decisions.verdict(placed.shot)
        }
      }
    }

    check_lists(after)
  }
}

// Each sitting's start, and its shots apart from this one.
fn layout_without(today: Day, shot: Shot) -> List<(CardChange, List<Shot>)> {
  today.sittings.map(sitting => {
    (sitting.change, sitting.shots.map(placed => placed.shot).filter(other => other != shot))
  })
}

// Discards all the shots, each of them twice, in a random order.
fn check_discards(take state: App, edit rng: random.Rng) {
  var shots = state.today.sittings.flat_map(sitting => sitting.shots.map(placed => placed.shot))
  rng.shuffle(edit shots)
  for shot in shots + shots {
    before = copy state.today.value
    for row, sitting in before.sittings {
      if sitting.shots.find_where(placed => placed.shot == shot) is some(index) {
        (state.row, state.shot) = (row, index)
      }
    }

    state.discard_shot()
    expect layout_without(state.today.value, shot) == layout_without(before, shot)
  }

  expect state.today.sittings.all(sitting => sitting.matched_count() == 0)
}

test "discarding a shot takes no sitting away and moves no other shot, whatever came before" {
  set_time_limit(120s)
  (scans, shots) = awkward_logs()
  var splits = 0, lost_scans = 0
  for seed in 0..150 {
    var rng = random.new(u64(seed)), monitor = Monitor(small_day([], []))
    monitor.state.update((edit today) => today.follow(scans, shots))
    for _ in 0..12 {
      monitor.state.select_row(rng.below(monitor.state.today.sittings.size))
      _ = monitor.press(draw_key(edit rng).text)
    }

    kept = scans.filter(_ => rng.below(3) > 0)
    monitor.state.update((edit today) => today.follow(kept, shots))
    _ = monitor.press(type_difference("{10 * rng.between(-2, 2)}"))
    for sitting in monitor.state.today.sittings {
      if sitting.change.source is :split {
        splits += 1
      } else if not kept.any(scan => scan.at == sitting.change.at) {
        lost_scans += 1
      }
    }

    check_discards(monitor.state, edit rng)
  }

  expect splits >= 30 and lost_scans >= 30
}
