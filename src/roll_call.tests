// The roll call, as the assistant uses it.
import server/scenarios { HostProcess, power_loss, read_file, wait }
import ./main { with_day }
import ./testing/days { empty_day, scans_at, small_day }
import ./testing/keys {
  absent, call_roll, confirm, confirm_ready, discard, down, end, escape, find, home, list_keys,
  next_flag, open_split, reopen, retake, right, save, show_shots, sign_off, split_for_likeliest,
  tab, type_difference, undo, up,
}
import ./testing/machine {
  append, leave_roll_call, shows, shows_row, start_monitor, start_with_clocks_agreed,
}
import ./testing/samples { Sample, demo, missed_scan }
import ./testing/session { Monitor, has_row, monitor_of }

// The name of the child who's selected in the roll call.
fn Monitor.called(self) -> Text? {
  if @state.dialog is some(:roll_call(child)) { child.name } else { none }
}

test "the roll call gives each child's shots, pause and standing, and opens on the first unsettled" {
  var monitor = monitor_of(missed_scan)
  before = monitor.press(call_roll)
  for row in [
    "Ann 0 0:03 open", "Bo 0 – open", "Chloé 0 0:09 open", "Dev 0 – not seen", "Eli 0 – not seen",
  ] {
    expect has_row(before, row)
  }

  expect monitor.called() == "Ann"
  after = monitor.press(escape + confirm_ready + call_roll)
  for row in ["Ann 2 0:03 done", "Bo 1 – done", "Chloé 2 0:09 done"] { expect has_row(after, row) }
  expect monitor.called() == "Dev"
}

test "with everyone settled, it opens on the first child" {
  var monitor = Monitor(small_day([(0, "3"), (30, "2"), (60, "1")], [8, 38, 68]))
  _ = monitor.press(home + confirm_ready + call_roll)
  expect monitor.called() == "Ann"
}

test "it scrolls" {
  var monitor = Monitor(empty_day(25))
  expect not monitor.press(call_roll).contains("Child 25")
  expect has_row(monitor.press(end), "Child 25 0 – not seen") and monitor.called() == "Child 25"
}

test "it follows the logs, and keeps to its class and its child" {
  var monitor = monitor_of(missed_scan)
  _ = monitor.press(end + tab + up + call_roll + end)
  screen = monitor.log("09:04:00 5\n09:05:00 9\n", "09:04:08 0007\n09:04:12 0008\n")
  expect has_row(screen, "Eli 0 0:04 open") and monitor.called() == "Eli"
}

test "cards that aren't on the roster have a roll call, whose rows may come and go" {
  var monitor = Monitor(small_day([(30, "7"), (60, "8")], []))
  expect monitor.press(call_roll + down).contains("Roll call: Not on roster")
  monitor.state.update((edit today) => today.follow(scans_at([(0, "6"), (30, "7"), (60, "8")]), []))
  expect has_row(monitor.screen(), "Card 6 0 – open") and monitor.called() == "Card 8"
  monitor.state.update((edit today) => today.follow(scans_at([(0, "6"), (30, "7")]), []))
  expect not monitor.screen().contains("Card 8") and monitor.called() == "Card 6"
  monitor.state.update((edit today) => today.follow([], []))
  expect monitor.screen().contains("Nobody is in this class now")
  expect not monitor.press(escape).contains("Roll call")
}

test "b marks and unmarks an absence, r a retake, and u undoes them one at a time" {
  var monitor = monitor_of(missed_scan)
  expect has_row(monitor.press(call_roll + end + absent), "Eli 0 – absent")
  expect has_row(monitor.press(retake), "Eli 0 – retake")
  expect has_row(monitor.press(absent + retake), "Eli 0 – not seen")
  for standing in ["retake", "retake", "absent", "not seen"] {
    expect has_row(monitor.press(undo), "Eli 0 – {standing}")
  }
}

test "b refuses a child who has a sitting, even one with no shots" {
  var monitor = monitor_of(missed_scan)
  _ = monitor.press(call_roll + end + each("", absent))
  _ = monitor.log("09:04:00 5\n", "")
  before = copy monitor.state.today.decisions
  expect monitor.press(absent).contains("Eli has a sitting")
  expect monitor.state.today.decisions == before
}

test "a latecomer's scan overrides an absence at once, in the notice too" {
  var monitor = monitor_of(missed_scan)
  expect monitor.press(call_roll + end + absent).contains("Eli is now marked absent.")
  screen = monitor.log("09:04:00 5\n", "")
  expect has_row(screen, "Eli 0 – open") and not screen.contains("marked absent")
}

test "u works in a roll call that has lost its last child" {
  var monitor = Monitor(small_day([(0, "9")], []))
  _ = monitor.press(call_roll + retake)
  monitor.state.update((edit today) => today.follow([], []))
  expect monitor.press(retake).contains("Nobody is in this class now")
  expect has_row(monitor.press(undo), "Card 9 0 – retake")
}

test "Enter on a child with no sitting goes to where their scan may have been missed" {
  var monitor = monitor_of(missed_scan)
  screen = monitor.press(confirm_ready + each("", down + down, tab) + call_roll + show_shots)
  expect screen.contains("Chloé, A, card 3") and monitor.state.selected_shot()?.number == "0005"
  expect monitor.session.focused_name() == "sittings"
  screen_after = monitor.press(split_for_likeliest + call_roll)
  expect has_row(screen_after, "Chloé 1 – done") and has_row(screen_after, "Dev 1 – done")
}

test "with nowhere to go, Enter stays and says so" {
  var monitor = monitor_of(missed_scan)
  expect monitor.press(end + call_roll + down + show_shots).contains("Nowhere to go")
    and monitor.called() == "Ivy"
  expect monitor.state.today.decisions.shots.is_empty()
}

test "f refuses while anyone is unsettled, and gives their number and the first one's name" {
  var monitor = monitor_of(missed_scan)
  expect monitor.press(call_roll + sign_off).contains("5 unsettled, starting with Ann.")
  expect monitor.press(escape + confirm_ready + call_roll + sign_off)
    .contains("2 unsettled, starting with Dev.")
  expect monitor.state.today.decisions.sign_offs.is_empty()
}

test "a class with nobody to go says so, and f says what it did" {
  var monitor = monitor_of(Sample {
    scans: "09:00:00 1\n09:00:30 8\n09:01:00 9\n",
    shots: "09:00:08 0001\n09:00:38 0002\n09:01:08 0003\n",
  })

  class_a = monitor.press(confirm + find("bo") + absent + escape)
  expect class_a.contains("A: 0 to go") and class_a.contains("All here have shots.")
  expect monitor.press(call_roll + sign_off).contains("A is signed off.")
  expect monitor.press(sign_off).contains("Took back the sign-off of A.")
  class_b = monitor.press(escape + down)
  expect class_b.contains("B: 0 to go") and class_b.contains("Everyone has shots.")
}

// Confirms the class, and splits off Dev's shot from where the roll call says to look.
const mend_missed_scan = confirm_ready + call_roll + show_shots + split_for_likeliest

// Dev has his shot, Eli is absent, and A is signed off. The roll call is closed.
fn signed_class() -> Monitor {
  var monitor = monitor_of(missed_scan)
  _ = monitor.press(mend_missed_scan + call_roll + absent + sign_off + escape)
  monitor
}

test "once the missed scan is split off and Eli is absent, the class can be signed off" {
  var monitor = monitor_of(missed_scan)
  expect monitor.press(mend_missed_scan + call_roll + up + absent).contains("Dev has a sitting")
  expect monitor.press(down + absent + escape).contains("A: 0 to go")
  expect monitor.press(call_roll + sign_off).contains("Roll call: A, signed")
  expect has_row(monitor.press(escape), "A signed 4/5") and monitor.match_count() == 5
  expect monitor.retakes()
    == ["5,Eli,A,absent", "8,Hal,B,shots not confirmed", "9,Ivy,B,card not scanned"]
}

test "a latecomer makes the class need a recheck, which n finds" {
  var monitor = signed_class()
  late = monitor.log("09:04:00 5\n", "09:04:08 0007\n")
  expect has_row(late, "A recheck") and late.contains("1 to check") and not late.contains("signed")
  expect monitor.retakes().has("5,Eli,A,shots not confirmed")
  expect has_row(monitor.press(end + up + up + next_flag), "Eli 0 – open")
    and monitor.called() == "Eli"
  expect monitor.press(show_shots).contains("Eli, A, card 5")
  settled = monitor.press(confirm)
  expect has_row(settled, "A signed") and settled.contains("0 to check")
  expect not monitor.retakes().any(row => row.contains("Eli"))
}

// Splits off Dev's shot, marks Eli absent and signs A off. The roll call is still open.
fn start_and_sign_off() -> HostProcess {
  process = start_with_clocks_agreed()
  process.type_text(home + mend_missed_scan + call_roll + absent + sign_off)
  expect shows(process, "Roll call: A, signed")
  process
}

test "a latecomer needs a recheck with no key pressed, and isn't saved as absent" with scenarios {
  with_day(missed_scan, () => {
    process = start_and_sign_off()
    leave_roll_call(process)
    expect shows_row(process, "A signed 4/5")
    process.type_text(save)
    expect shows(process, "Saved 5 matched shots")
    expect read_file("out/retakes.csv")
      == "\u{feff}card,name,class,reason\r\n"
        + "5,Eli,A,absent\r\n8,Hal,B,shots not confirmed\r\n9,Ivy,B,card not scanned\r\n"

    append("scans.log", "09:04:00 5\n")
    append("shots.log", "09:04:08 0007\n")
    expect shows_row(process, "A recheck 5/5") and shows(process, "1 to check")
    process.type_text(save)
    expect shows(process, "(2 just not confirmed)")
    expect read_file("out/retakes.csv") is some(text)
      and text.contains("5,Eli,A,shots not confirmed")

    process.type_text(next_flag + show_shots + confirm + save)
    expect shows(process, "Saved 6 matched shots") and shows(process, "0 to check")
    expect shows_row(process, "A signed 5/5")
    expect read_file("out/retakes.csv") is some(later) and not later.contains("Eli")
  })
}

test "an absence and a sign-off outlast a kill or a power cut" with scenarios {
  with_day(missed_scan, () => {
    first = start_and_sign_off()
    wait(1s)
    if each(true, false) { first.signal(:kill) } else { power_loss() }
    wait(1s)
    second = start_monitor()
    expect shows_row(second, "A signed 4/5")
    second.type_text(find("eli"))
    expect shows_row(second, "Eli 0 – absent")
    second.type_text(absent)
    expect shows(second, "Roll call: A, recheck")
  })
}

test "u takes back the sign-off, and then the absence" {
  var monitor = signed_class()
  first = monitor.press(call_roll + undo)
  expect not first.contains("signed") and has_row(first, "Eli 0 – absent")
  expect has_row(monitor.press(undo), "Eli 0 – not seen")
}

test "f takes back a sign-off, but not while the class needs a recheck" {
  var monitor = signed_class()
  expect monitor.press(call_roll + end + absent).contains("Roll call: A, recheck")
  expect monitor.press(sign_off).contains("1 unsettled, starting with Eli.")
  expect monitor.press(absent).contains("Roll call: A, signed")
  taken_back = monitor.press(sign_off + escape)
  expect has_row(taken_back, "A ████·· 4/5") and not taken_back.contains("signed")
}

test "a late shot or a reopened sitting needs a recheck, until it's settled" {
  var monitor = signed_class()
  expect has_row(monitor.log("", "09:00:41 0008\n"), "A recheck")
  expect has_row(monitor.press(call_roll), "Bo 1 0:03 open")
  expect has_row(monitor.press(show_shots + right + discard), "A signed")
  expect has_row(monitor.press(home + reopen), "A recheck")
    and has_row(monitor.press(undo), "A signed")
}

test "so does a difference that brings another class's shot, and n goes to the flags first" {
  var monitor = signed_class()
  screen = monitor.press(type_difference("0:30"))
  expect has_row(screen, "A !1 recheck 4/5") and screen.contains("2 to check")
  expect has_row(monitor.press(next_flag), "Chloé A 2 ! long") and monitor.called() is none
  expect has_row(monitor.press(call_roll), "Chloé 1 2:00 open") and monitor.match_count() == 5
  expect has_row(monitor.press(escape + type_difference("0")), "A signed")
}

test "a mark for a retake settles a child who has no sitting, and outranks an absence" {
  var monitor = monitor_of(missed_scan)
  _ = monitor.press(confirm_ready + call_roll + absent + escape + down + down + open_split)
  expect monitor.state.dialog is some(:split(_, offered))
    and offered.value.map(child => child.name) == ["Eli", "Ivy", "Ann", "Bo", "Chloé", "Hal", "Dev"]
  expect monitor.press(escape + call_roll + retake + sign_off).contains("Roll call: A, signed")
  screen = monitor.press(up + retake)
  expect has_row(screen, "Dev 0 – retake") and has_row(screen, "Eli 0 – retake")
  expect monitor.retakes()[..2] == ["4,Dev,A,marked for a retake", "5,Eli,A,marked for a retake"]
}

test "n opens the first class that needs a recheck" {
  var today = small_day([], [])
  for class in ["2B", "1A"] { today.apply(:sign_off(class, true)) }
  var monitor = Monitor(today)
  expect monitor.press(tab + down).contains("2 to check")
  expect monitor.press(next_flag).contains("Roll call: 1A, recheck")
}

test "/ finds a child in any class, and opens their roll call" {
  (query, name, class) = each(
    ("chloe", "Chloé", "A"),
    ("ivy", "Ivy", "B"),
    ("b " + down + down, "Ivy", "B"),
    ("77", "Card 77", "Not on roster"),
  )
  var monitor = monitor_of(missed_scan)
  _ = monitor.log("09:04:00 77\n", "")
  expect monitor.press(find(query)).contains("Roll call: {class}") and monitor.called() == name
  expect monitor.press(escape + call_roll).contains("Roll call: {class}")
  expect monitor.state.today.decisions.shots.is_empty()
}

test "a search that finds nobody stays open" {
  var monitor = monitor_of(missed_scan)
  expect monitor.press(find("quux")).contains("Find a child") and not monitor.session.has_quit()
  expect not monitor.press(escape).contains("Find a child")
}

test "on the demo, a search for Mateo leads to his shots in Lena's sitting" with scenarios {
  with_day(demo, () => {
    process = start_monitor()
    process.type_text(find("garcia"))
    expect shows(process, "Roll call: 1B") and shows_row(process, "Mateo García 0 – not seen")
    process.type_text(confirm)
    expect shows(process, "Lena Novak, 1B, card 1012")
    process.type_text(open_split)
    expect shows(process, "Who is in shot 0439")
  })
}

test "? lists all the keys at 80 by 24" {
  var monitor = monitor_of(missed_scan)
  screen = monitor.press(list_keys)
  for row in [
    "↑ ↓ select", "p call the roll", "b in the roll call", "f in the roll call",
    "g in the roll call", "/ find", "q save", "│ escape close",
  ] {
    expect has_row(screen, row)
  }

  expect not screen.contains("…")
}

test "the roll call lists its keys, whole, at 80 columns" {
  var monitor = monitor_of(missed_scan)
  screen = monitor.press(call_roll)
  expect screen.contains(
    "│ b absent  r retake  f sign off  g good to go  enter show shots  u undo │"
  )
  expect screen.contains("│ escape close ")
}
