// Finishing a class with g, as the assistant does it.
import server/scenarios { read_file, wait }
import ./main { with_day }
import ./testing/days { small_day }
import ./testing/keys {
  absent, call_roll, clear_difference, confirm, discard, down, escape, find, give_to_next,
  good_to_go, retake, right, save, show_shots, split_for, split_for_likeliest, type_difference,
  undo,
}
import ./testing/machine {
  append, crash_and_restart, leave_roll_call, no_matches, quit, retakes_in_a, saved_in,
  saved_matches, shows, shows_row, start_monitor, start_with_clocks_agreed, top_line,
}
import ./testing/samples {
  Sample, demo, late_scan, leaving_class, missed_scan, slow_photographer, two_shots_each,
}
import ./testing/session { Monitor, has_row, monitor_of }

// These keys leave A's roll call open.
const eli_absent = find("eli") + absent

test "g refuses while anyone is not seen, and gives their number and the first one's name" {
  var monitor = monitor_of(leaving_class)
  before = copy monitor.state.today.decisions
  screen = monitor.press(find("ann") + good_to_go)
  expect screen.contains("1 not seen, starting with Eli.") and screen.contains("1 to check")
  expect monitor.state.today.decisions == before and monitor.match_count() == 0

  var other = monitor_of(missed_scan)
  expect other.press(call_roll + good_to_go).contains("2 not seen, starting with Dev.")
}

test "g confirms the open sittings, marks a child who has no shots and signs the class off" {
  var monitor = monitor_of(leaving_class)
  screen = monitor.press(eli_absent + good_to_go)
  for row in [
    "Confirmed 5 shots. Marked 1 child for a retake. A is signed off.",
    "Roll call: A, signed",
    "Ann 2 0:03 done",
    "Bo 2 0:03 done",
    "Chloé 0 – retake",
    "Dev 1 – done",
    "Eli 0 – absent",
    "0 to check",
  ] {
    expect has_row(screen, row)
  }

  expect has_row(monitor.press(escape), "Hal B 1 · ready")
  expect monitor.matches() == ["0002 Ann", "0003 Ann", "0004 Bo", "0005 Bo", "0006 Dev"]
  expect monitor.retakes() == [
    "3,Chloé,A,marked for a retake",
    "5,Eli,A,absent",
    "8,Hal,B,shots not confirmed",
    "9,Ivy,B,card not scanned",
  ]
}

test "g finishes the cards that aren't on the roster, and does nothing outside the roll call" {
  var monitor = Monitor(small_day([(0, "1"), (30, "7"), (60, "8")], [8, 38]))
  _ = monitor.press(good_to_go)
  expect monitor.match_count() == 0
  expect monitor.press(call_roll + good_to_go).contains("Roll call: Not on roster, signed")
  expect monitor.matches() == ["s38 Card 7"]
    and monitor.state.today.decisions.retakes.keys() == ["8"]
}

test "w saves nothing from a g that was refused, and all from one that wasn't" with scenarios {
  with_day(leaving_class, () => {
    process = start_with_clocks_agreed()
    process.type_text(find("eli") + good_to_go)
    expect shows(process, "1 not seen, starting with Eli.")
    leave_roll_call(process)
    process.type_text(save)
    expect shows(process, "Saved 0") and read_file("out/matches.csv") == no_matches

    process.type_text(find("eli") + absent + good_to_go)
    leave_roll_call(process)
    process.type_text(save)
    expect shows(process, "Saved 5") and shows_row(process, "A signed 3/5")
    expect read_file("out/matches.csv")
      == no_matches
        + "0002,09:01:08,1,Ann,A\r\n0003,09:01:11,1,Ann,A\r\n0004,09:01:38,2,Bo,A\r\n"
        + "0005,09:01:41,2,Bo,A\r\n0006,09:03:08,4,Dev,A\r\n"
    expect read_file("out/retakes.csv")
      == "\u{feff}card,name,class,reason\r\n3,Chloé,A,marked for a retake\r\n5,Eli,A,absent\r\n"
        + "8,Hal,B,shots not confirmed\r\n9,Ivy,B,card not scanned\r\n"
  })
}

test "a second g changes nothing, and one u takes back all of the first" {
  var monitor = monitor_of(leaving_class)
  again = monitor.press(eli_absent + good_to_go + good_to_go)
  expect again.contains("A is already signed off.") and again.contains("Roll call: A, signed")
  undone = monitor.press(undo)
  for row in [
    "Ann 0 0:03 open", "Bo 0 0:03 open", "Chloé 0 – open", "Dev 0 – open", "Eli 0 – absent",
  ] {
    expect has_row(undone, row)
  }

  expect not undone.contains("signed") and not undone.contains("recheck")
  expect monitor.state.today.decisions.retakes.is_empty()
  expect has_row(monitor.press(undo), "Eli 0 – not seen")
}

test "g settles a recheck, and u then keeps the earlier sign-off and mark" {
  var monitor = monitor_of(leaving_class)
  _ = monitor.press(eli_absent + good_to_go)
  expect monitor.log("09:04:00 5\n", "09:04:08 0007\n").contains("Roll call: A, recheck")
  screen = monitor.press(good_to_go)
  expect screen.contains("Confirmed 1 shot. Marked 0 children")
  expect screen.contains("Roll call: A, signed") and has_row(screen, "Chloé 0 – retake")
  undone = monitor.press(undo)
  expect undone.contains("Roll call: A, recheck") and has_row(undone, "Chloé 0 – retake")
  expect monitor.match_count() == 5
}

test "g's first two steps stand while a child is in the chair again" {
  var monitor = monitor_of(leaving_class)
  _ = monitor.log("09:04:00 1\n", "")
  screen = monitor.press(eli_absent + good_to_go)
  expect screen.contains("Confirmed 5 shots. Marked 1 child for a retake.")
  expect screen.contains("1 unsettled, starting with Ann.") and not screen.contains("signed")
  expect has_row(screen, "Ann 2 0:03 open") and not screen.contains("recheck")
  expect monitor.state.today.decisions.retakes.keys() == ["3"]

  expect not monitor.log("", "09:04:08 0007\n").contains("unsettled")
  finished = monitor.press(good_to_go)
  expect finished.contains("Confirmed 1 shot.") and has_row(finished, "Ann 3 0:03 done")
  expect finished.contains("Roll call: A, signed")
}

test "a g that can do no more leaves nothing to undo" {
  var monitor = monitor_of(leaving_class)
  _ = monitor.log("09:04:00 1\n", "")
  expect monitor.press(eli_absent + good_to_go + good_to_go)
    .contains("Confirmed 0 shots. Marked 0 children")
  expect has_row(monitor.press(undo), "Eli 0 – absent") and monitor.match_count() == 0
}

test "g leaves a shot that waits, and doesn't mark a child who has only that" {
  var monitor = monitor_of(leaving_class)
  _ = monitor.log("", "09:01:28 0007\n09:02:31 0008\n")
  screen = monitor.press(eli_absent + good_to_go)
  expect screen.contains("Confirmed 5 shots. Marked 0 children")
  expect screen.contains("2 unsettled, starting with Ann.") and screen.contains("2 to check")
  expect monitor.matches() == ["0002 Ann", "0003 Ann", "0004 Bo", "0005 Bo", "0006 Dev"]
  expect monitor.state.today.decisions.sign_offs.is_empty()
}

test "g marks a child whose only shot waits just before their card, and the mark stays" {
  var monitor = monitor_of(Sample {
    scans: "09:00:00 1\n09:00:30 2\n09:01:00 8\n",
    shots: "09:00:08 0001\n09:00:29 0002\n",
  })

  first = monitor.press(call_roll + good_to_go)
  expect first.contains("Confirmed 1 shot. Marked 1 child for a retake.")
  expect first.contains("Can't sign off: 1 unsettled, starting with Ann.")
  _ = monitor.press(show_shots + give_to_next)
  expect monitor.press(call_roll + good_to_go).contains("A is signed off.")
  expect monitor.matches() == ["0001 Ann", "0002 Bo"]
  expect monitor.retakes().has("2,Bo,A,marked for a retake")
}

test "g leaves discarded shots alone, and what it did outlasts a kill" with scenarios {
  with_day(leaving_class, () => {
    first = start_with_clocks_agreed()
    first.type_text(find("ann") + show_shots + right + discard)
    first.type_text(find("dev") + show_shots + discard)
    first.type_text(find("eli") + absent + good_to_go)
    expect shows(first, "Confirmed 3 shots. Marked 2 children for a retake.")

    second = crash_and_restart(first)
    expect shows_row(second, "A signed 2/5")
    second.type_text(find("ann") + show_shots)
    expect shows_row(second, "0002✓ 0003✗")
    second.type_text(find("dev") + show_shots)
    expect shows(second, "0006✗")
    quit(second)
    expect read_file("out/matches.csv")
      == no_matches + "0002,09:01:08,1,Ann,A\r\n0004,09:01:38,2,Bo,A\r\n0005,09:01:41,2,Bo,A\r\n"
    expect saved_in("out").retakes == Set.of(["3", "4"])
  })
}

test "g marks a latecomer whose split has only a discarded shot" with scenarios {
  with_day(Sample { scans: "09:00:00 1\n", shots: "09:00:08 0001\n09:00:40 0002\n" }, () => {
    process = start_with_clocks_agreed()
    process.type_text(
      find("bo") + absent + show_shots + split_for("bo") + down + discard + call_roll + good_to_go
    )
    expect shows(process, "Confirmed 1 shot. Marked 1 child for a retake. A is signed off.")
    leave_roll_call(process)
    quit(process)
    expect read_file("out/matches.csv") == no_matches + "0001,09:00:08,1,Ann,A\r\n"
    expect retakes_in_a() == ["2,Bo,A,marked for a retake"]
  })
}

test "on a guess, g confirms nothing and marks nobody, even in a sitting that's long or in the chair" {
  var monitor = monitor_of(leaving_class)
  _ = monitor.log("", "09:01:23 0007\n")
  expect monitor.press(clear_difference).contains("Only a guess")
  states = monitor.state.today.sittings.map(sitting => sitting.state)
  expect states.has(:long) and states.has(:in_chair)
  screen = monitor.press(eli_absent + good_to_go)
  expect screen.contains(
    "Confirmed 0 shots: the clocks are a guess. Marked 0 children for a retake."
  )
  expect screen.contains("4 unsettled, starting with Ann.") and monitor.match_count() == 0
  expect monitor.press(escape + type_difference("0") + call_roll + good_to_go)
    .contains("Roll call: A, signed")
}

test "on a guess, g still signs off a class that's already settled" {
  var monitor = monitor_of(Sample { scans: "09:00:00 1\n09:00:30 2\n", shots: "09:00:08 0001\n" })
  expect monitor.press(confirm + down + retake + clear_difference).contains("Only a guess")
  expect monitor.press(call_roll + good_to_go).contains("Roll call: A, signed")
}

test "g confirms nothing while the logs disagree with the typed difference" with scenarios {
  with_day(demo, () => {
    process = start_monitor()
    process.type_text(type_difference(each("-3:08", "2:57")) + find("hugo") + absent + good_to_go)
    expect shows(process, "Confirmed 0 shots: the clocks are a guess.")
    leave_roll_call(process)
    quit(process)
    expect read_file("out/matches.csv") == no_matches and saved_in("out").sign_offs.is_empty()
  })
}

test "before the camera's log has arrived, g changes nothing and says why" with scenarios {
  with_day(Sample { scans: "09:00:00 1\n09:00:30 2\n09:01:00 8\n" }, () => {
    process = start_monitor()
    process.type_text(find("ann") + good_to_go)
    expect shows(process, "the clocks are a guess")
    process.type_text(undo)
    expect shows(process, "There's nothing to undo.")
    leave_roll_call(process)

    append("shots.log", "09:00:08 0001\n09:00:38 0002\n")
    wait(500ms)
    process.type_text(type_difference("0") + find("ann") + good_to_go)
    expect shows(process, "Confirmed 2 shots. Marked 0 children for a retake. A is signed off.")
    leave_roll_call(process)
    quit(process)
    expect retakes_in_a().is_empty()
  })
}

test "g leaves both children of a late scan, until either is settled" {
  var monitor = monitor_of(late_scan)
  before = copy monitor.state.today.decisions
  expect monitor.press(call_roll + good_to_go).contains("2 unsettled, starting with Ann.")
  expect monitor.state.today.decisions == before

  (settling, outcome) = each(
    (escape + confirm + call_roll, "Confirmed 0 shots. Marked 1 child"),
    (down + retake, "Confirmed 3 shots. Marked 0 children"),
  )
  expect monitor.press(settling + good_to_go).contains("{outcome} for a retake. A is signed off.")
  expect monitor.matches() == ["0001 Ann", "0002 Ann", "0003 Ann"]
  expect monitor.state.today.decisions.retakes.keys() == ["2"]
}

test "g leaves just the pair, and does the rest" {
  var monitor = monitor_of(leaving_class)
  _ = monitor.log("", "09:02:00 0007\n")
  screen = monitor.press(eli_absent + good_to_go)
  expect screen.contains("Marked 0 children") and screen.contains("2 unsettled, starting with Bo.")
  expect monitor.matches() == ["0002 Ann", "0003 Ann", "0006 Dev"]
}

test "a pair may span two classes, and its long sitting may say decide" {
  var monitor = monitor_of(Sample {
    scans: "09:00:00 1\n09:00:48 8\n",
    shots: "09:00:08 0001\n09:00:38 0002\n09:00:47 0003\n",
  })

  expect has_row(monitor.screen(), "Ann A 2 ? decide")
  for name in ["Bo", "Ivy"] { _ = monitor.press(find(name) + absent + escape) }
  before = copy monitor.state.today.decisions
  for name in ["Hal", "Ann"] {
    screen = monitor.press(find(name) + good_to_go + escape)
    expect screen.contains("Confirmed 0 shots. Marked 0 children for a retake.")
    expect screen.contains("Can't sign off: 1 unsettled, starting with {name}.")
    expect monitor.state.today.decisions == before
  }
}

test "there's no pair if the child has a discarded shot, or a shot in another sitting" {
  var discarded = monitor_of(late_scan)
  _ = discarded.log("", "09:00:56 0004\n")
  expect discarded.press(down + discard + call_roll + good_to_go)
    .contains("Confirmed 3 shots. Marked 1 child")

  var returned = monitor_of(late_scan)
  _ = returned.log("09:01:00 8\n09:01:30 2\n", "09:01:38 0004\n")
  expect returned.press(call_roll + good_to_go).contains("Confirmed 4 shots. Marked 0 children")
}

test "with a slow photographer, g leaves a long sitting and the empty one after it" with scenarios {
  with_day(slow_photographer, () => {
    process = start_monitor()
    expect top_line(process).contains("Camera about 0:35 ahead")
    process.type_text(call_roll + good_to_go)
    expect shows(process, "Confirmed 20 shots. Marked 0 children")
    expect shows(process, "2 unsettled, starting with Child 5.")
    leave_roll_call(process)
    process.type_text(save)
    expect shows(process, "Saved 20") and saved_in("out").sign_offs.is_empty()
    expect saved_matches() == two_shots_each[..8] + two_shots_each[12..]

    process.type_text(call_roll + show_shots + split_for_likeliest + call_roll + good_to_go)
    expect shows(process, "Confirmed 2 shots. Marked 0 children for a retake. A is signed off.")
    leave_roll_call(process)
    quit(process)
    expect saved_matches() == two_shots_each
  })
}
