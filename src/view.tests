// A Session runs the view with no terminal.
import ./helpers { scans_at, shots_at, small_day }

const up = "\x1b[A"

type Monitor { state: App, session: ui.Session }

fn Monitor.new(take today: Day) -> Monitor {
  var monitor = Monitor { state: App.new(today), session: ui.Session.new((80, 24)) }
  _ = monitor.press("")
  monitor
}

// Types the keys, and returns the text on the screen.
fn Monitor.press(edit self, keys: Str) -> Text {
  @session.send_keys(keys, uses_alt: false)
  @session.render((edit provider) => with ui.View = edit provider { show(edit @state) }).text()
}

fn has_line(screen: Str, parts: [Str]) -> Bool {
  screen.lines().any(line => parts.all(part => line.contains(part)))
}

// Ann is ready, Ben has no shots, and Di's sitting holds Cy's shots too.
fn troubled_day() -> Day {
  small_day([(0, "1"), (30, "2"), (60, "4")], [8, 11, 68, 71, 95, 98])
}

test "the screen shows each class's progress, who's missing, and the flags" {
  var monitor = Monitor(troubled_day())
  screen = monitor.press(up + up)
  expect has_line(screen, ["Camera 0:00 ahead, set by hand", "2 to check"])
  expect has_line(screen, ["1A", "!1", "▒▒····", "1/3"]) and screen.contains("1A: 2 to go")
  expect has_line(screen, ["09:00", "Ben", "1A", "! no shots"])
  expect has_line(screen, ["09:01", "Di", "2B", "4", "! long"])
}

test "the header says when the clock is only a guess" {
  var today = small_day([(0, "1")], [-100])
  today.apply(:set_clock(none))
  var monitor = Monitor(today)
  expect monitor.press("").contains("Camera 1:45 behind? Only a guess")
}

test "a new card moves the selection only if that's on the last row" {
  var monitor = Monitor(small_day([(0, "1")], [8]))
  monitor.state.update((edit today) => today.follow(scans_at([(0, "1"), (30, "4")]), shots_at([8])))
  expect monitor.press("").contains("2B: 1 to go") and monitor.state.selected() is none
  _ = monitor.press(up)
  more = scans_at([(-30, "3"), (0, "1"), (30, "4"), (60, "2")])
  monitor.state.update((edit today) => today.follow(more, shots_at([8])))
  expect monitor.state.selected()?.child.name == "Di"
}

test "a screen of any size can be drawn" (columns: u8, rows: u8) {
  var monitor = Monitor(troubled_day())
  monitor.session.resize((Int(columns), Int(rows)))
  _ = monitor.press(up)
}
