import ./day { Day }
import ./helpers { small_day }

// Such as "Ann confirmed s8 s11".
fn summary(today: Day) -> List<Text> {
  today.sittings.map(sitting => {
    numbers = sitting.shots.map(placed => " {placed.shot.number}").join("")
    "{sitting.child.name} {sitting.state.name}{numbers}"
  })
}

fn split_off(edit today: Day, sitting: Size, first: Size, card: Str) {
  today.apply(:rule(split(today.sittings[sitting], first, card, today.limits)))
}

test "a sitting is confirmed, and can be reopened" {
  var today = small_day([(0, "1"), (30, "2")], [8, 11, 38])
  today.apply(:rule(confirm(today.sittings[0])))
  expect summary(today) == ["Ann confirmed s8 s11", "Ben ready s38"]
  expect confirm(today.sittings[0]) fails :nothing_to_confirm
  today.apply(:rule(reopen(today.sittings[0])))
  expect today.decisions.shots.is_empty()
}

test "a sitting can't be confirmed while a shot in it waits" {
  expect confirm(small_day([(0, "1"), (30, "2")], [8, 28]).sittings[0]) fails :shot_waits
}

test "confirming a class leaves out doubts, guesses and other classes" {
  var today = small_day([(0, "1"), (30, "2"), (70, "3"), (100, "4")], [8, 38, 60, 71, 108])
  expect confirm_ready(today.sittings, "1A").map(ruling => ruling.shot.number) == ["s8"]
  today.apply(:set_clock(none))
  expect confirm_ready(today.sittings, "1A").is_empty()
}

test "a split gives the later shots to the child whose scan was missed" {
  var today = small_day([(0, "1"), (60, "3")], [8, 11, 35, 38, 68])
  split_off(edit today, 0, 2, "2")
  expect summary(today) == ["Ann ready s8 s11", "Ben confirmed s35 s38", "Cy ready s68"]
  expect today.undo() and summary(today) == ["Ann long s8 s11 s35 s38", "Cy ready s68"]
}

test "a sitting that holds three children is still flagged after one split" {
  var today = small_day([(0, "1")], [8, 30, 33, 55])
  split_off(edit today, 0, 1, "2")
  expect summary(today) == ["Ann ready s8", "Ben long s30 s33 s55"]
  split_off(edit today, 1, 2, "3")
  expect summary(today) == ["Ann ready s8", "Ben confirmed s30 s33", "Cy confirmed s55"]
}

test "a split doesn't decide a later shot that waits" {
  var today = small_day([(0, "1"), (40, "3")], [8, 30, 38])
  split_off(edit today, 0, 1, "2")
  expect summary(today) == ["Ann ready s8", "Ben undecided s30 s38", "Cy no_shots"]
}

test "a card that was scanned after its child's shots joins their sitting" {
  var today = small_day([(0, "1"), (45, "2"), (60, "3")], [8, 30, 33, 68])
  split_off(edit today, 0, 1, "2")
  expect summary(today) == ["Ann ready s8", "Ben confirmed s30 s33", "Cy ready s68"]
}

test "a split stays with its shots when the clock difference changes" {
  var today = small_day([(0, "1"), (100, "3")], [8, 35, 50, 108])
  split_off(edit today, 0, 1, "2")
  today.apply(:set_clock(-30_000))
  expect summary(today) == ["Ann long s8", "Ben long s35 s50", "Cy long s108"]
}
