// The roll call, as the assistant uses it.
import ./day { Day }
import ./decisions { Decisions }
import ./helpers { empty_day, scans_at, small_day }
import ./logs
import ./roster
import ./session { Monitor }
import ./sittings { Limits }

const up = "\x1b[A"
const down = "\x1b[B"
const home = "\x1b[H"
const end = "\x1b[F"
const escape = "\x1b"

// Whether a line of the screen has these words in a row, however they're spaced.
fn has_row(screen: Str, words: Str) -> Bool {
  screen.lines().any(line => line.words().list().join(" ").contains(words))
}

// The name of the child who's selected in the roll call.
fn Monitor.called(self) -> Text? {
  if @state.dialog is some(:roll_call(child)) { child.name } else { none }
}

// Adds lines to the two logs, and returns the screen.
fn Monitor.log(edit self, scans: Str, shots: Str) -> Text {
  @state.update((edit today) => {
    today.follow(
      today.scans + logs.read_scans(scans).items,
      today.shots + logs.read_shots(shots).items,
    )
  })

  @press("")
}

// Dev's scan was missed, so 0005 is in Chloé's sitting, and Eli is away. Ann's sitting is selected.
fn missed_scan() -> Monitor {
  rows = "card,name,class\n1,Ann,A\n2,Bo,A\n3,Chloé,A\n4,Dev,A\n5,Eli,A\n8,Hal,B\n9,Ivy,B\n"
  listed = roster.parse(rows) catch _ { panic("it's valid") }
  var monitor = Monitor(Day.new(listed, Limits {}, Decisions.new()))
  _ = monitor.log(
    "09:00:00 1\n09:00:30 2\n09:01:00 3\n09:03:00 8\n",
    "09:00:08 0001\n09:00:11 0002\n09:00:38 0003\n09:01:08 0004\n09:01:17 0005\n09:03:08 0006\n",
  )

  _ = monitor.press("c0\r{home}")
  monitor
}

test "the roll call gives each child's shots, pause and standing, and opens on the first unsettled" {
  var monitor = missed_scan()
  before = monitor.press("p")
  for row in [
    "Ann 0 0:03 open", "Bo 0 – open", "Chloé 0 0:09 open", "Dev 0 – not seen", "Eli 0 – not seen",
  ] {
    expect has_row(before, row)
  }

  expect monitor.called() == "Ann"
  after = monitor.press("{escape}ap")
  for row in ["Ann 2 0:03 done", "Bo 1 – done", "Chloé 2 0:09 done"] { expect has_row(after, row) }
  expect monitor.called() == "Dev"
}

test "with everyone settled, it opens on the first child" {
  var monitor = Monitor(small_day([(0, "3"), (30, "2"), (60, "1")], [8, 38, 68]))
  _ = monitor.press("{home}ap")
  expect monitor.called() == "Ann"
}

test "it scrolls" {
  var monitor = Monitor(empty_day(25))
  expect not monitor.press("p").contains("Child 25")
  expect has_row(monitor.press(end), "Child 25 0 – not seen") and monitor.called() == "Child 25"
}

test "it follows the logs, and keeps to its class and its child" {
  var monitor = missed_scan()
  _ = monitor.press("{end}\t{up}p{end}")
  screen = monitor.log("09:04:00 5\n09:05:00 9\n", "09:04:08 0007\n09:04:12 0008\n")
  expect has_row(screen, "Eli 0 0:04 open") and monitor.called() == "Eli"
}

test "cards that aren't on the roster have a roll call, whose rows may come and go" {
  var monitor = Monitor(small_day([(30, "7"), (60, "8")], []))
  expect monitor.press("p{down}").contains("Roll call: Not on roster")
  monitor.state.update((edit today) => today.follow(scans_at([(0, "6"), (30, "7"), (60, "8")]), []))
  expect has_row(monitor.press(""), "Card 6 0 – open") and monitor.called() == "Card 8"
  monitor.state.update((edit today) => today.follow(scans_at([(0, "6"), (30, "7")]), []))
  expect not monitor.press("").contains("Card 8") and monitor.called() == "Card 6"
  monitor.state.update((edit today) => today.follow([], []))
  expect monitor.press("").contains("Nobody is in this class now")
  expect not monitor.press(escape).contains("Roll call")
}

test "b marks and unmarks an absence, r a retake, and u undoes them one at a time" {
  var monitor = missed_scan()
  expect has_row(monitor.press("p{end}b"), "Eli 0 – absent")
  expect has_row(monitor.press("r"), "Eli 0 – retake")
  expect has_row(monitor.press("br"), "Eli 0 – not seen")
  for standing in ["retake", "retake", "absent", "not seen"] {
    expect has_row(monitor.press("u"), "Eli 0 – {standing}")
  }
}

test "b refuses a child who has a sitting, even one with no shots" {
  var monitor = missed_scan()
  _ = monitor.press("p{end}{each("", "b")}")
  _ = monitor.log("09:04:00 5\n", "")
  before = copy monitor.state.today.decisions
  expect monitor.press("b").contains("Eli has a sitting")
  expect monitor.state.today.decisions == before
}

test "a latecomer's scan overrides an absence at once, in the notice too" {
  var monitor = missed_scan()
  expect monitor.press("p{end}b").contains("Eli is now marked absent.")
  screen = monitor.log("09:04:00 5\n", "")
  expect has_row(screen, "Eli 0 – open") and not screen.contains("marked absent")
}

test "u works in a roll call that has lost its last child" {
  var monitor = Monitor(small_day([(0, "9")], []))
  _ = monitor.press("pr")
  monitor.state.update((edit today) => today.follow([], []))
  expect monitor.press("r").contains("Nobody is in this class now")
  expect has_row(monitor.press("u"), "Card 9 0 – retake")
}

fn Monitor.selected_shot(self) -> Text? {
  (try (try @state.selected()).shots.get(@state.shot)).shot.number
}

test "Enter on a child with no sitting goes to where their scan may have been missed" {
  var monitor = missed_scan()
  screen = monitor.press("a{each("", down + down, "\t")}p\r")
  expect screen.contains("Chloé, A, card 3") and monitor.selected_shot() == "0005"
  expect monitor.session.focused_name() == "sittings"
  screen_after = monitor.press("s\rp")
  expect has_row(screen_after, "Chloé 1 – done") and has_row(screen_after, "Dev 1 – done")
}

test "with nowhere to go, Enter stays and says so" {
  var monitor = missed_scan()
  expect monitor.press("{end}p{down}\r").contains("Nowhere to go") and monitor.called() == "Ivy"
  expect monitor.state.today.decisions.shots.is_empty()
}
