// A Session runs the view with no terminal.
import ./helpers { scans_at, shots_at, small_day }
import ./results

const up = "\x1b[A"

type Monitor { state: App, session: ui.Session }

fn Monitor.new(take today: Day) -> Monitor {
  var monitor = Monitor { state: App.new(today), session: ui.Session.new((80, 24)) }
  _ = monitor.press("")
  monitor
}

// Types the keys, and returns the text on the screen.
fn Monitor.press(edit self, keys: Str) -> Text {
  @session.send_keys(keys, uses_alt: false)
  @session.render((edit provider) => with ui.View = edit provider { show(edit @state) }).text()
}

fn has_line(screen: Str, parts: [Str]) -> Bool {
  screen.lines().any(line => parts.all(part => line.contains(part)))
}

// Ann is ready, Ben has no shots, and Di's sitting holds Cy's shots too.
fn troubled_day() -> Day {
  small_day([(0, "1"), (30, "2"), (60, "4")], [8, 11, 68, 71, 95, 98])
}

test "the screen shows each class's progress, who's missing, and the flags" {
  var monitor = Monitor(troubled_day())
  screen = monitor.press(up + up)
  expect has_line(screen, ["Camera 0:00 ahead, set by hand", "2 to check"])
  expect has_line(screen, ["1A", "!1", "▒▒····", "1/3"]) and screen.contains("1A: 2 to go")
  expect has_line(screen, ["09:00", "Ben", "1A", "! no shots"])
  expect has_line(screen, ["09:01", "Di", "2B", "4", "! long"])
}

test "the header says when the clock is only a guess" {
  var today = small_day([(0, "1")], [-100])
  today.apply(:set_clock(none))
  var monitor = Monitor(today)
  expect monitor.press("").contains("Camera 1:45 behind? Only a guess")
}

test "a new card moves the selection only if that's on the last row" {
  var monitor = Monitor(small_day([(0, "1")], [8]))
  monitor.state.update((edit today) => today.follow(scans_at([(0, "1"), (30, "4")]), shots_at([8])))
  expect monitor.press("").contains("2B: 1 to go") and monitor.state.selected() is none
  _ = monitor.press(up)
  more = scans_at([(-30, "3"), (0, "1"), (30, "4"), (60, "2")])
  monitor.state.update((edit today) => today.follow(more, shots_at([8])))
  expect monitor.state.selected()?.child.name == "Di"
}

test "a screen of any size can be drawn" (columns: u8, rows: u8) {
  var monitor = Monitor(troubled_day())
  monitor.session.resize((Int(columns), Int(rows)))
  _ = monitor.press(up)
}

fn Monitor.owner(self, number: Str) -> Text {
  match @state.today.decisions.verdict(number) {
    some(:confirmed(change)) => @state.today.roster.child(change.card).name
    some(:discarded) => "discarded"
    none => "undecided"
  }
}

test "n goes around the flags, and stops at the shot to look at" {
  var monitor = Monitor(troubled_day())
  expect monitor.press("n").contains("No shots follow this card")
  screen = monitor.press("n")
  expect has_line(screen, ["s68", "s71", "┆ s95"]) and has_line(screen, ["+0:08", "+0:35"])
  expect monitor.state.shot == 2
  expect monitor.press("n").contains("Ben, 1A, card 2")
}

test "Enter confirms a sitting, o reopens it, and u undoes either" {
  var monitor = Monitor(small_day([(0, "1")], [8, 11]))
  expect monitor.press("\rn").contains("Nothing needs checking")
    and monitor.owner("s8") == "undecided"
  expect has_line(monitor.press("{up}\r"), ["s8✓", "s11✓"]) and monitor.owner("s8") == "Ann"
  expect monitor.press("o").contains("ready") and monitor.owner("s8") == "undecided"
  expect monitor.press("u").contains("Undone") and monitor.owner("s8") == "Ann"
  expect monitor.press("uu").contains("nothing to undo") and monitor.owner("s8") == "undecided"
  monitor.session.advance(notice_time)
  expect monitor.press("").contains("quit")
}

test "a shot that waits is decided by one key" {
  (key, owner) = each(("[", "Ann"), ("k", "Ben"), ("]", "Cy"), ("x", "discarded"))
  var monitor = Monitor(small_day([(0, "1"), (30, "2"), (60, "3")], [8, 31, 40, 68]))
  screen = monitor.press("n\ra")
  expect screen.contains("[ Ann  k Ben  ] Cy") and monitor.owner("s31") == "undecided"
  expect monitor.owner("s40") == "undecided" and monitor.owner("s8") == "Ann"
  expect monitor.press(key).contains("0 to check") and monitor.owner("s31") == owner
}

test "test shots are discarded one after another" {
  var monitor = Monitor(small_day([(0, "1")], [-90, -80, 8]))
  expect monitor.press("n[").contains("There's no sitting before this one")
  expect monitor.press("xx\r").contains("Confirmed 1 shot for Ann")
}

test "r marks a child for a retake, which settles a card with no shots" {
  var monitor = Monitor(troubled_day())
  screen = monitor.press("nr")
  expect has_line(screen, ["Ben", "retake"]) and screen.contains("1 to check")
  expect monitor.press("r").contains("2 to check")
}

test "a acts on the class that's selected, and not on a guess" {
  var monitor = Monitor(troubled_day())
  expect monitor.press("a").contains("No sitting in 2B is ready")
  expect monitor.press("\t{up}a").contains("Confirmed 2 shots in 1A")
  monitor.state.update((edit today) => today.apply(:set_clock(none)))
  expect monitor.press("a").contains("aren't lined up")
}

test "the strip scrolls to the selected shot" {
  var monitor = Monitor(small_day([(0, "1")], List.filled_by(30, i => 10 + i)))
  expect has_line(monitor.press(up), ["s10", "›"])
  expect has_line(monitor.press("\x1b[C".repeat(40)), ["‹", "s39"])
}

test "a split offers classmates without shots first" {
  var monitor = Monitor(small_day([(0, "1"), (90, "2")], [8, 11, 35, 38, 98]))
  expect monitor.press("ns").contains("Who is in shot s35")
  screen = monitor.press("\r")
  expect screen.contains("Split off 2 shots for Cy")
    and has_line(screen, ["split", "Cy", "confirmed"])
  expect monitor.owner("s38") == "Cy" and monitor.owner("s11") == "undecided"
}

test "a split's child can be found by typing or by the arrows, and Escape leaves it" {
  (keys, owner) =
    each(("\x1b[B\r", "Di"), ("\x1b[Bbe\r", "Ben"), ("quux\r", "undecided"), ("\x1b", "undecided"))
  var monitor = Monitor(small_day([(0, "1"), (90, "2")], [8, 11, 35, 38, 98]))
  _ = monitor.press("ns{keys}")
  expect monitor.owner("s35") == owner and not monitor.session.has_quit()
}

test "a split goes by its shot, even if the sittings change under the dialog" {
  var monitor = Monitor(small_day([(0, "1"), (90, "2")], [8, 35, 98]))
  _ = monitor.press("ns")
  monitor.state.update((edit today) => today.apply(:set_clock(-60_000)))
  _ = monitor.press("cy\r")
  expect monitor.owner("s35") == "Cy" and monitor.owner("s8") == "undecided"
}

test "the clock difference can be typed in, and handed back to the estimate" {
  var monitor = Monitor(small_day([(0, "1"), (30, "2")], [508, 538]))
  expect monitor.press("c8:2\r").contains("That isn't a difference")
  screen = monitor.press("0\r")
  expect screen.contains("Camera 8:20 ahead, set by hand") and has_line(screen, ["Ben", "ready"])
  expect monitor.press("c\r").contains("Only a guess")
}

test "the keys and the logs' problems can be listed" {
  var monitor = Monitor(troubled_day())
  monitor.state.log_problems = ["First problem", "Second problem"]
  expect has_line(monitor.press(""), ["Second problem", "l lists 2"])
  expect monitor.press("l").contains("First problem")
  expect monitor.press("\x1b?").contains("split the sitting at the shot")
}

table Key       | text: Str {
  up            | "\x1b[A"
  down          | "\x1b[B"
  right         | "\x1b[C"
  next_flag     | "n"
  confirm       | "\r"
  confirm_class | "a"
  to_previous   | "["
  keep          | "k"
  to_next       | "]"
  discard       | "x"
  split         | "s\r\x1b"
  retake        | "r"
  reopen        | "o"
  undo          | "u"
}

type Few = Int where 0 <= it <= 12
type Step = press(Key) | cut_logs(scans: Few, shots: Few) | set_clock(Few?)

// Returns the card that each shot is confirmed for, going by the rows on the screen.
fn confirmed_on_screen(today: Day) -> Map<Text, Text> {
  var owners = Map<Text, Text>(), seen = Set<Text>()
  for sitting in today.sittings {
    for placed in sitting.shots {
      expect seen.add(placed.shot.number)
      if placed.status is :decided(:confirmed(_)) {
        owners[placed.shot.number] = sitting.child.card
      }
    }
  }

  expect today.sittings.is_empty() or today.shots.all(shot => seen.has(shot.number))
  owners
}

fn csv_rows(text: Str) -> List<List<Text>> {
  text.lines()[1..].map(line => line.split(',').map(cell => copy cell))
}

test "the rules hold whatever is pressed, and whatever the logs and clocks do" (steps: List<Step>) {
  scans = scans_at([(0, "1"), (30, "2"), (31, "2"), (60, "9"), (120, "4"), (150, "1")])
  shots = shots_at([-20, 8, 11, 28, 33, 41, 68, 95, 98, 149, 158])
  var monitor = Monitor(small_day([], []))
  monitor.state.update((edit today) => today.follow(scans, shots))
  _ = monitor.press("n")
  for step in steps.first_items(40) {
    before = copy monitor.state.today.value
    match step {
      :press(key) => _ = monitor.press(key.text)
      :cut_logs(scan_count, shot_count) => monitor.state.update((edit today) => {
        today.follow(copy scans.first_items(scan_count), copy shots.first_items(shot_count))
      })
      :set_clock(tens) => monitor.state.update((edit today) => {
        today.apply(:set_clock(tens.map(count => daytime.shorter_way((count - 6) * 10_000))))
      })
    }

    _ = monitor.press("")
    after = copy monitor.state.today.value
    owners = confirmed_on_screen(after)
    if step is not :press(_) { expect owners == confirmed_on_screen(before) }
    if step is :press(:confirm | :confirm_class) {
      for placed in before.sittings.flat_map(sitting => copy sitting.shots) {
        if before.sittings.any(sitting => (sitting.time - placed.time).abs() <= 3000) {
          number = placed.shot.number
          expect after.decisions.verdict(number) == before.decisions.verdict(number)
        }
      }
    }

    lists = results.lists(after)
    matched = csv_rows(lists.matches_csv)
    expect matched.size == owners.size and matched.all(row => owners.get(row[0]) == row[2])
    for child in after.roster.children + after.sittings.map(sitting => sitting.child) {
      expect matched.any(row => row[2] == child.card)
        or csv_rows(lists.retakes_csv).any(row => row[0] == child.card)
    }
  }
}
