import ./day { Day }
import ./testing/days {
  Mishap, Pace, empty_day, follow_simulated, shots_at, simulate_day, small_day,
}
import ./sittings { Limits }

// Such as "Ann confirmed s8 s11".
fn summary(today: Day) -> List<Text> {
  today.sittings.map(sitting => {
    numbers = sitting.shots.map(placed => " {placed.shot.number}").join("")
    "{sitting.child.name} {sitting.state.name}{numbers}"
  })
}

fn split_off(edit today: Day, sitting: Size, first: Size, card: Str) {
  today.apply(:rule(split(today.sittings[sitting], first, card)))
}

test "a sitting is confirmed, and can be reopened" {
  var today = small_day([(0, "1"), (30, "2")], [8, 11, 38])
  today.apply(:rule(confirm(today.sittings[0])))
  expect summary(today) == ["Ann confirmed s8 s11", "Ben ready s38"]
  expect confirm(today.sittings[0]) fails :nothing_to_confirm
  today.apply(:rule(reopen(today.sittings[0])))
  expect today.decisions.shots.is_empty()
}

test "a sitting can't be confirmed while a shot in it waits" {
  expect confirm(small_day([(0, "1"), (30, "2")], [8, 28]).sittings[0]) fails :shot_waits
}

test "confirming a class leaves out doubts, guesses and other classes" {
  var today = small_day([(0, "1"), (30, "2"), (70, "3"), (100, "4")], [8, 38, 60, 71, 108])
  expect confirm_ready(today.sittings, "1A").map(ruling => ruling.shot.number) == ["s8"]
  today.apply(today.typing(none))
  expect confirm_ready(today.sittings, "1A").is_empty()
}

test "a split gives the later shots to the child whose scan was missed" {
  var today = small_day([(0, "1"), (60, "3")], [8, 11, 35, 38, 68])
  split_off(edit today, 0, 2, "2")
  expect summary(today) == ["Ann ready s8 s11", "Ben confirmed s35 s38", "Cy ready s68"]
  expect today.undo() and summary(today) == ["Ann long s8 s11 s35 s38", "Cy ready s68"]
}

test "a sitting that holds three children is still flagged after one split" {
  var today = small_day([(0, "1")], [8, 30, 33, 55])
  split_off(edit today, 0, 1, "2")
  expect summary(today) == ["Ann ready s8", "Ben long s30 s33 s55"]
  split_off(edit today, 1, 2, "3")
  expect summary(today) == ["Ann ready s8", "Ben confirmed s30 s33", "Cy confirmed s55"]
}

test "a split doesn't decide a later shot that waits" {
  var today = small_day([(0, "1"), (40, "3")], [8, 30, 38])
  split_off(edit today, 0, 1, "2")
  expect summary(today) == ["Ann ready s8", "Ben undecided s30 s38", "Cy no_shots"]
}

test "a card that was scanned after its child's shots joins their sitting" {
  var today = small_day([(0, "1"), (45, "2"), (60, "3")], [8, 30, 33, 68])
  split_off(edit today, 0, 1, "2")
  expect summary(today) == ["Ann ready s8", "Ben confirmed s30 s33", "Cy ready s68"]
}

test "a split stays with its shots when the clock difference changes" {
  var today = small_day([(0, "1"), (100, "3")], [8, 35, 50, 108])
  split_off(edit today, 0, 1, "2")
  today.apply(today.typing(-30_000))
  expect summary(today) == ["Ann long s8", "Ben long s35 s50", "Cy long s108"]
}

data Tally { right: Int = 0, wrong: Int = 0 }

// Follows 20 made-up days of 150 children, confirming each class in bulk as it ends, and counts the
// shots that were confirmed.
fn confirm_days(paces: [Pace], mishaps: [Mishap], limits: Limits = Limits {}) -> Tally {
  var tally = Tally {}
  for seed in 0..20 {
    made = simulate_day(u64(seed), 150, 187s, 2, mishaps, paces)
    var today = empty_day(150, limits)
    for class in 1..=6 {
      logged = made.until_child(25 * class)
      today.follow(logged.scans, logged.shots)
      today.free_chair()
      today.apply(:rule(confirm_ready(today.sittings, "Class {class}")))
    }

    for shot, verdict in today.decisions.shots {
      is_right = verdict is :confirmed(change) and change.card == made.subjects[shot.number]
      if is_right { tally.right += 1 } else { tally.wrong += 1 }
    }
  }

  tally
}

test "at any pace, confirming in bulk gives no shot to the wrong child" {
  set_time_limit(120s)
  pace = each(Pace.all)
  tally = confirm_days([pace], Mishap.all)

  // There are about 10,000 shots. At the quick pace, a third of the children start on the margin.
  expect tally.wrong == 0 and tally.right >= if pace is :quick { 5000 } else { 8500 }
}

test "nor does it when the pace changes from class to class" {
  tally = confirm_days([:slow, :quick, :usual], Mishap.all)
  expect tally.wrong == 0 and tally.right >= 7000
}

test "on quick days, a fixed limit of 10 seconds lets missed scans through, and the pace doesn't" {
  expect confirm_days([:quick], [:missed_scan], Limits { long_pause: 10_000 }).wrong > 0
  expect confirm_days([:quick], [:missed_scan]).wrong == 0
}

test "at a quick pace, a split stops at a pause that could hide a third child" {
  cards = List.filled_by(6, i => (10 * i, if i % 2 == 0 { "4" } else { "1" }))
  var today = small_day(cards, [4, 14, 24, 34, 44, 54, 61, 62, 69])
  split_off(edit today, 5, 1, "2")
  expect summary(today)[5..] == ["Ann ready s54", "Ben long s61 s62 s69"]
  expect today.decisions.shots.keys() == shots_at([61, 62])
}

test "a clock that was changed after the first class doesn't get that class confirmed wrongly" {
  var made = simulate_day(1, 100, 187s)
  made.change_clock(:camera, 25, 70s)
  expect confirm_ready(follow_simulated(made, 100).sittings, "Class 1").is_empty()
}
