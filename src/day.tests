import ./decisions { Ruling }
import ./testing/days { follow_simulated, scans_at, second, shots_at, simulate_day, small_day }
import ./sittings { State }

fn Day.states(self) -> List<State> { @sittings.map(sitting => sitting.state) }

fn Day.numbers(self) -> List<Text> {
  @sittings.map(sitting => sitting.shots.map(placed => placed.shot.number).join(" "))
}

fn Day.confirm_shot(edit self, sitting: Size, index: Size) {
  chosen = @sittings[sitting]
  @apply(:rule([Ruling { shot: chosen.shots[index].shot, verdict: :confirmed(chosen.change) }]))
}

test "each kind of doubt is flagged" {
  today = small_day(
    [(0, "1"), (30, "2"), (60, "3"), (120, "9"), (150, "4")],
    [8, 11, 68, 71, 95, 128, 151],
  )
  expect today.states() == [:ready, :no_shots, :long, :unknown_card, :undecided]
  expect today.sittings[2].first_doubt() == 2
}

test "a sitting is long only past a limit" {
  expect small_day([(0, "1")], [20, 30, 40, 45]).states() == [:ready]
  expect small_day([(0, "1")], [20, 30, 40, 46]).states() == [:long]
  expect small_day([(0, "1")], [21]).states() == [:long]
  expect small_day([(0, "1")], [5, 16]).states() == [:long]
}

test "the latest card isn't flagged until its child has had time" {
  var today = small_day([(0, "1")], [8])
  today.follow(scans_at([(0, "1"), (30, "2")]), shots_at([8]))
  expect today.states() == [:ready, :in_chair]
  today.free_chair()
  expect today.states() == [:ready, :no_shots]
}

test "a card with no shots stops being flagged when its child comes back, or is marked" {
  expect small_day([(0, "1"), (30, "2"), (60, "1")], [38, 68]).states()
    == [:shot_elsewhere, :ready, :ready]
  var today = small_day([(0, "1"), (30, "2")], [38])
  today.apply(:mark_retake("1", true))
  expect today.states() == [:retake, :ready]
  expect today.undo() and today.states() == [:no_shots, :ready] and not today.undo()
}

test "matches are guesses until the clock is known" {
  var today = small_day([(0, "1"), (30, "2")], [508, 538])
  today.apply(today.typing(none))
  expect today.numbers() == ["s508", "s538"] and today.states() == [:guess, :guess]
}

test "a new clock difference moves only what isn't confirmed" {
  var today = small_day([(0, "1"), (30, "2"), (60, "3")], [38, 41, 68])
  today.confirm_shot(1, 0)
  today.apply(today.typing(30_000))
  expect today.numbers() == ["s41", "s38 s68", ""]
}

test "a shot that arrives after its sitting was confirmed opens it again" {
  var today = small_day([(0, "1")], [8])
  today.confirm_shot(0, 0)
  expect today.states() == [:confirmed]
  today.follow(today.scans, shots_at([8, 11]))
  expect today.states() == [:ready]
}

test "a confirmed match outlasts its logs" {
  var today = small_day([(0, "1"), (30, "2")], [8, 38])
  today.confirm_shot(1, 0)
  today.follow([], [])
  expect today.numbers() == ["s38"] and today.sittings[0].child.name == "Ben"
}

test "a photo that's logged twice isn't given to a second child" {
  var today = small_day([(0, "1"), (30, "2")], [])
  again = Shot { at: second(38), number: "s8" }
  today.follow(today.scans, shots_at([8, 8]) + [again])
  expect today.numbers() == ["s8", ""] and today.skipped == [again]
}

test "the scanner's clock can pass midnight" {
  midnight = 15 * 3600
  today = small_day([(midnight - 20, "1"), (midnight + 10, "2")], [midnight - 9, midnight + 18])
  expect today.states() == [:ready, :ready] and today.sittings[0].child.name == "Ann"
}

test "on made-up days with mishaps, a ready sitting has the right child, and few flags are idle" {
  var idle_flags = 0
  for seed in 0..40 {
    made = simulate_day(u64(seed), 75, -187s, mishap_percent: 4)
    for sitting in follow_simulated(made, 75).sittings {
      if sitting.state is :ready {
        expect sitting.shots.all(placed => made.subjects[placed.shot.number] == sitting.child.card)
      } else if not made.affected.has(sitting.child.card) {
        // An estimate that's two seconds out puts the quickest children's shots on the margin.
        expect sitting.shots.any(placed => placed.status is :waiting(:too_close))
        idle_flags += 1
      }
    }
  }

  expect idle_flags <= 40 * 75 / 100
}

test "a shot waits if it's too close to a card that's 12 hours from the first" {
  // Somebody tried the scanner the evening before, so the timeline's two ends meet at 09:00:30.
  today = small_day([(30 - 12 * 3600, "4"), (0, "1"), (30, "2")], [8, 28])
  expect today.sittings.flat_map(sitting => sitting.shots.map(placed => placed.status))
    == [:suggested, :waiting(:too_close)]
}

fn numbered(shots: [(Int, Str)]) -> List<Shot> {
  shots.map(((seconds, number)) => Shot { at: second(seconds), number })
}

test "the first repeat is the first other shot in the log with a used number" {
  var today = small_day([], [])
  today.follow([], numbered([(8, "1"), (8, "1"), (11, "2"), (40, "1")]))
  expect today.first_repeat() is none

  // The camera's clock is reset along with its numbers.
  today.follow([], today.shots + numbered([(-5000, "2"), (-4990, "1")]))
  expect today.first_repeat() == second(-5000)
}

test "a decided shot still counts as a repeat, or as repeated, when the log has lost it" {
  var today = small_day([(0, "1"), (600, "2")], [])
  shots = numbered([(8, "1"), (608, "1")])
  today.follow(today.scans, shots)
  for sitting in [1, 0] { today.confirm_shot(sitting, 0) }
  (first, end) = each((0, 1), (1, 2), (0, 0))
  today.follow(today.scans, copy shots[first..end])
  expect today.first_repeat() == second(608)
}
