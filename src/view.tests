import ./decisions { Decisions }
import ./log_problems { LogProblem }
import ./logs { Scan }
import ./sittings { Limits }
import ./testing/days {
  at, follow_simulated, scans_at, second, shots_at, simulate_day, small_day, valid_roster,
}
import ./testing/keys {
  clear_difference, confirm, confirm_ready, discard, down, end, enter, escape, give_to_next,
  give_to_previous, home, keep, left, list_keys, list_problems, next_flag, open_clock, open_split,
  reopen, retake, right, split_for, split_for_likeliest, tab, type_difference, undo, up,
}
import ./testing/samples { Sample, four_children }
import ./testing/session { Monitor, has_row, monitor_of }

// Ann is ready, Ben has no shots, and Di's sitting holds Cy's shots too.
fn troubled_day() -> Day {
  small_day([(0, "1"), (30, "2"), (60, "4")], [8, 11, 68, 71, 95, 98])
}

fn Monitor.owner(self, number: Str) -> Text {
  seconds = number.trim_prefix("s").to_int() else panic("it's from shots_at")
  match @state.today.decisions.verdict(shots_at([seconds])[0]) {
    some(:confirmed(change)) => @state.today.roster.child(change.card).name
    some(:discarded(_)) => "discarded"
    none => "undecided"
  }
}

test "the screen shows each class's progress, who's missing, and the flags" {
  var monitor = Monitor(troubled_day())
  screen = monitor.press(up + up)
  expect has_row(screen, "Camera 0:00 ahead, set by hand 2 to check")
  expect has_row(screen, "1A !1 ▒▒···· 1/3") and screen.contains("1A: 2 to go")
  expect has_row(screen, "09:00 Ben 1A 0 ! no shots")
  expect has_row(screen, "09:01 Di 2B 4 ! long")
}

test "at the start of the day, the screen says what it's waiting for" {
  var monitor = Monitor(Day.new(valid_roster(four_children), Limits {}, Decisions.new()))
  for text in ["Waiting for the first card", "No card has been scanned yet.", "0 to check"] {
    expect monitor.screen().contains(text)
  }

  expect monitor.press(list_problems).contains("There are none.")
  _ = monitor.press(escape)
  scanned = monitor.log("09:00:00 1\n", "")
  expect scanned.contains("Waiting for the first shot")
  expect scanned.contains("Latest: Ann, A, card 1")
  refused = monitor.press(home + confirm)
  expect refused.contains("More shots may be on their way.")
  expect refused.contains("There's nothing to confirm here.")
}

test "a screen of any size can be drawn" (columns: u8, rows: u8) {
  var monitor = Monitor(troubled_day())
  monitor.session.resize((Int(columns), Int(rows)))
  _ = monitor.press(up)
}

test "a new card moves the selection only if that's on the last row" {
  var monitor = Monitor(small_day([(0, "1")], [8]))
  monitor.state.update((edit today) => today.follow(scans_at([(0, "1"), (30, "4")]), shots_at([8])))
  expect monitor.screen().contains("2B: 1 to go") and monitor.state.selected() is none
  _ = monitor.press(up)
  more = scans_at([(-30, "3"), (0, "1"), (30, "4"), (60, "2")])
  monitor.state.update((edit today) => today.follow(more, shots_at([8])))
  expect monitor.state.selected()?.child.name == "Di"
}

test "the header says when the clock is only a guess" {
  var today = small_day([(0, "1")], [-100])
  today.apply(today.typing(none))
  var monitor = Monitor(today)
  expect monitor.screen().contains("Camera 1:45 behind? Only a guess")
}

test "once a clock seems to have been changed, the header says so and a confirms nothing" {
  var made = simulate_day(1, 200, 187s)
  made.change_clock(:camera, 175, 70s)
  var monitor = Monitor(follow_simulated(made, 200))
  expect monitor.screen().contains("A clock seems to have been changed")
  expect monitor.press(home + confirm_ready).contains("aren't lined up")
  expect monitor.state.today.decisions.shots.is_empty()
}

test "after a clock was changed, c doesn't offer the old difference as the one to type" {
  var made = simulate_day(1, 200, 187s)
  made.change_clock(:camera, 175, 70s)
  var monitor = Monitor(follow_simulated(made, 200))
  expect not monitor.press(open_clock).contains("it seems to be 3:07 ahead")
}

test "c gives a difference without a warning only if it's the one between the clocks now" {
  (children, change) = each((2, 0s), (5, 0s), (100, 0s), (100, 70s), (100, -5m))
  for seed in 0..10 {
    var made = simulate_day(u64(seed), children, 187s, mishap_percent: 2)
    made.change_clock(:camera, children * 2 / 3, change)
    var monitor = Monitor(follow_simulated(made, children))
    screen = monitor.press(open_clock)
    offered = monitor.state.today.estimate?.camera_ahead else continue
    is_right = (offered - (187s + change).ms()).abs() <= 8000
    is_plain = screen.contains("it seems to be {difference_text(offered)}.")
    expect is_right or not is_plain
    expect is_plain == monitor.state.today.difference().is_sure()
  }
}

test "whatever is typed, the top line warns and a holds back just if the logs are sure of another" {
  // The second and third are either side of where a difference turns from ahead to behind.
  camera_ahead = each(187s, 12h - 4s, 4s - 12h, -3s)
  today = follow_simulated(simulate_day(1, 50, camera_ahead), 50)
  estimate = today.estimate else panic("both logs have lines")
  expect estimate.certainty is :sure
  for slip in [0, 9, 10, 11, 30, 60, 376, 3600, 12 * 3600 - 11].flat_map(n => [n, -n]) {
    typed = daytime.shorter_way(estimate.camera_ahead + 1000 * slip)
    var monitor = Monitor(today)
    screen = monitor.press(type_difference("{typed / 1000}"))
    if slip.abs() > 10 {
      found = difference_text(estimate.camera_ahead)
      expect screen.contains("Typed {difference_text(typed)}? Logs say {found}")
      expect monitor.state.today.sittings.all(sitting => sitting.state is not :ready)
      _ = monitor.press(confirm_ready + tab + up + confirm_ready)
      expect monitor.state.today.decisions.shots.is_empty()
    } else {
      expect monitor.state.today.difference().is_sure() and not screen.contains("Typed")
    }
  }
}

test "an overruled dispute returns only if the estimate is over 10 seconds from both" {
  (shift, is_disputed) =
    each((10s, false), (11s, true), (-10s, false), (-11s, true), (-29s, true), (-30s, false))
  var made = simulate_day(1, 50, each(187s, 12h - 4s))
  var monitor = Monitor(follow_simulated(made, 50))
  found = monitor.state.today.estimate?.camera_ahead else panic("both logs have lines")
  expect monitor.press(type_difference("{found / 1000 - 40}").repeat(each(2, 3)))
    .contains("set by hand")
  made.change_clock(:camera, 0, shift)
  monitor.state.update((edit today) => today.follow(made.scans, made.shots))
  expect monitor.screen().contains("Logs say") == is_disputed
}

test "the warning is whole at 80 columns, with the longest differences and a thousand flags" {
  made = simulate_day(1, 50, -11h)
  var today = follow_simulated(made, 50)
  expect today.difference().is_sure()
  today.apply(today.typing(-43_199_000))

  // These cards come too fast to count in the estimate.
  today.follow(
    made.scans + List.filled_by(1000, i => Scan { at: second(9000), card: "x{i}" }),
    made.shots,
  )
  found = today.estimate?.camera_ahead else panic("both logs have lines")
  var monitor = Monitor(today)
  expect today.sittings.count(sitting => sitting.state.is_flagged) >= 1000
  expect has_row(monitor.screen(), "Typed 11:59:59 behind? Logs say {difference_text(found)}")
}

test "while the logs disagree, the typed difference is a guess that Enter can confirm" {
  var monitor = Monitor(follow_simulated(simulate_day(1, 50, 187s), 50))
  _ = monitor.press(type_difference("2:55"))
  today = copy monitor.state.today.value
  row = today.sittings.find_where(sitting => sitting.state is :guess) else panic("some fit")
  monitor.state.select_row(row)
  expect today.sittings[row].shots[0].time - today.sittings[row].time
    == daytime.between(today.sittings[row].change.at, today.sittings[row].shots[0].shot.at)
      - 175_000
  expect monitor.press(confirm).contains("Confirmed")
}

test "n goes around the flags, and stops at the shot to look at" {
  var monitor = Monitor(troubled_day())
  expect monitor.press(next_flag).contains("No shots follow this card")
  screen = monitor.press(next_flag)
  expect has_row(screen, "s68 s71 ┆ s95") and has_row(screen, "+0:08 +0:11 ┆ +0:35")
  expect monitor.state.shot == 2
  expect monitor.press(next_flag).contains("Ben, 1A, card 2")
}

test "Enter confirms a sitting, o reopens it, and u undoes either" {
  var monitor = Monitor(small_day([(0, "1")], [8, 11]))
  expect monitor.press(confirm + next_flag).contains("Nothing needs checking")
    and monitor.owner("s8") == "undecided"
  expect has_row(monitor.press(up + confirm), "s8✓ s11✓") and monitor.owner("s8") == "Ann"
  expect monitor.press(reopen).contains("ready") and monitor.owner("s8") == "undecided"
  expect monitor.press(undo).contains("Undone") and monitor.owner("s8") == "Ann"
  expect monitor.press(undo + undo).contains("nothing to undo")
    and monitor.owner("s8") == "undecided"
  monitor.session.advance(notice_time)
  expect monitor.screen().contains("quit")
}

test "a shot that waits is decided by one key" {
  (key, owner) =
    each((give_to_previous, "Ann"), (keep, "Ben"), (give_to_next, "Cy"), (discard, "discarded"))
  var monitor = Monitor(small_day([(0, "1"), (30, "2"), (60, "3")], [8, 31, 40, 68]))
  screen = monitor.press(next_flag + confirm + confirm_ready)
  expect screen.contains("[ Ann  k Ben  ] Cy") and monitor.owner("s31") == "undecided"
  expect monitor.owner("s40") == "undecided" and monitor.owner("s8") == "Ann"
  expect monitor.press(key).contains("0 to check") and monitor.owner("s31") == owner
}

test "each shot that waits says why" {
  var monitor = monitor_of(Sample {
    scans: "09:00:00 1\n09:00:30 2\n",
    shots: "08:59:00 0001\n09:00:25 0002\n09:00:29 0003\n09:00:35 0004\n",
  })

  early = monitor.press(end + next_flag)
  expect early.contains("This shot was taken before the first card. Whose is it?")
  refused = monitor.press(confirm)
  expect refused.contains("A shot here is still waiting for you to decide whose it is.")
  divided = monitor.press(discard)
  expect divided.contains("Shot 0001 is discarded.")
  expect divided.contains("The card changed in the middle of this run of shots. Whose is this one?")
  expect monitor.press(keep).contains("This shot is too close to a card change. Whose is it?")
  last = monitor.press(down + give_to_next)
  expect last.contains("There's no sitting after this one.") and last.contains("0004?")
}

test "the arrows choose which shot a key decides" {
  var monitor = Monitor(small_day([(0, "1")], [8, 11, 14]))
  _ = monitor.press(up + right + right + left + discard)
  expect monitor.state.today.decisions.shots.keys() == shots_at([11])
}

test "test shots are discarded one after another" {
  var monitor = Monitor(small_day([(0, "1")], [-90, -80, 8]))
  expect monitor.press(next_flag + give_to_previous).contains("There's no sitting before this one")
  expect monitor.press(discard + discard + confirm).contains("Confirmed 1 shot for Ann")
}

test "r marks a child for a retake, which settles a card with no shots" {
  var monitor = Monitor(troubled_day())
  screen = monitor.press(next_flag + retake)
  expect has_row(screen, "Ben 1A 0 ↻ retake") and screen.contains("1 to check")
  expect monitor.press(retake).contains("2 to check")
}

test "r says what it did, and a scan doesn't take that away" {
  var monitor = monitor_of(Sample { scans: "09:00:00 1\n09:00:30 2\n", shots: "09:00:38 0001\n" })
  marked = monitor.press(retake)
  expect marked.contains("Ann is now marked for a retake.")
  expect marked.contains("Ann, A, card 1, marked for a retake")
  expect marked.contains("This child is on the list for retakes.")
  scanned = monitor.log("09:01:00 8\n", "")
  expect has_row(scanned, "09:01 Hal B") and scanned.contains("Ann is now marked for a retake.")
  expect monitor.press(retake).contains("Ann is no longer marked for a retake.")
}

test "a acts on the class that's selected, and not on a guess" {
  var monitor = Monitor(troubled_day())
  expect monitor.press(confirm_ready).contains("No sitting in 2B is ready")
  expect monitor.press(tab + up + confirm_ready).contains("Confirmed 2 shots in 1A")
  monitor.state.update((edit today) => today.apply(today.typing(none)))
  expect monitor.press(confirm_ready).contains("aren't lined up")
}

test "the strip scrolls to the selected shot" {
  var monitor = Monitor(small_day([(0, "1")], List.filled_by(30, i => 10 + i)))
  expect has_row(monitor.press(up), "s10 s11 s12 s13 s14 s15 s16 s17 ›")
  expect has_row(monitor.press(right.repeat(40)), "‹ s32 s33 s34 s35 s36 s37 s38 s39")
}

test "a split offers classmates without shots first" {
  var monitor = Monitor(small_day([(0, "1"), (90, "2")], [8, 11, 35, 38, 98]))
  expect monitor.press(next_flag + open_split).contains("Who is in shot s35")
  screen = monitor.press(confirm)
  expect screen.contains("Split off 2 shots for Cy")
    and has_row(screen, "split Cy 1A 2 ✓ confirmed")
  expect monitor.owner("s38") == "Cy" and monitor.owner("s11") == "undecided"
}

test "an absent child isn't to go, and a split offers them last" {
  var today = small_day([(0, "4"), (60, "1")], [8, 68])
  today.apply(:mark_absent("2", true))
  today.apply(:mark_retake("2", each(false, true)))
  var monitor = Monitor(today)
  screen = monitor.press(up)
  expect screen.contains("1A: 1 to go") and screen.contains("Cy") and not screen.contains("Ben")
  _ = monitor.press(open_split)
  expect monitor.state.dialog is some(:split(_, offered))
    and offered.value.map(child => child.name) == ["Cy", "Ann", "Di", "Ben"]
}

test "a split's child can be found by typing or by the arrows, and Escape leaves it" {
  (typed, owner) = each(
    (down + enter, "Di"),
    (down + "be" + enter, "Ben"),
    ("quux" + enter, "undecided"),
    (escape, "undecided"),
  )
  var monitor = Monitor(small_day([(0, "1"), (90, "2")], [8, 11, 35, 38, 98]))
  _ = monitor.press(next_flag + open_split + typed)
  expect monitor.owner("s35") == owner and not monitor.session.has_quit()
}

test "a split goes by its shot, even if the sittings change under the dialog" {
  var monitor = Monitor(small_day([(0, "1"), (90, "2")], [8, 35, 98]))
  _ = monitor.press(next_flag + open_split)
  monitor.state.update((edit today) => today.apply(today.typing(-60_000)))
  _ = monitor.press("cy" + enter)
  expect monitor.owner("s35") == "Cy" and monitor.owner("s8") == "undecided"
}

test "the selection and a split keep to their shot, though another has its number" {
  var today = small_day([(0, "1")], [8])
  again = Shot { at: second(80), number: "s8" }
  today.follow(today.scans, today.shots + [again])
  var monitor = Monitor(today)
  _ = monitor.press(next_flag + retake)
  expect monitor.state.shot == 1
  _ = monitor.press(split_for("cy"))
  expect monitor.state.today.decisions.shots.keys() == [again]
}

test "a split is refused if its shot leaves the log under the dialog" {
  var monitor = Monitor(small_day([(0, "1")], [8, 35, 38]))
  _ = monitor.press(next_flag + open_split)
  monitor.state.update((edit today) => today.follow(today.scans, shots_at([8, 38])))
  expect monitor.press(enter).contains("Shot s35 is no longer in the log")
  expect monitor.state.today.decisions.shots.is_empty()
}

test "[ and ] say so if they remove a split, and only then" {
  (key, name) = each((give_to_previous, "Ann"), (give_to_next, "Ben"))
  var monitor = Monitor(small_day([(0, "1"), (90, "2")], [8, 35, 38, 98]))
  first = monitor.press(next_flag + split_for_likeliest + down + key)
  expect has_row(first, "split Cy") and not first.contains("removed")
  expect not monitor.press(keep).contains("removed")
  last = monitor.press(each("", discard) + key)
  expect last.contains("Shot s38 is confirmed for {name}.")
  expect last.contains("That removed the split for Cy.") and monitor.state.today.sittings.size == 2
}

test "o and u still remove a split whose shots are discarded" {
  var monitor = Monitor(small_day([(0, "1"), (90, "2")], [8, 35, 98]))
  expect has_row(
    monitor.press(next_flag + split_for_likeliest + down + discard),
    "split Cy 1A 0 ! no shots",
  )
  _ = monitor.press(each(reopen, undo + undo))
  expect monitor.state.today.sittings.size == 2 and monitor.owner("s35") == "undecided"
}

test "a scan can still be corrected after its confirmed shot is discarded" {
  var monitor = Monitor(small_day([(0, "1")], [8, 11]))
  _ = monitor.press(up + keep + discard)
  monitor.state.update((edit today) => today.follow(scans_at([(0, "2")]), today.shots))
  expect monitor.state.today.sittings.map(sitting => sitting.child.name) == ["Ben"]
}

test "the clock difference can be typed in, and handed back to the estimate" {
  var monitor = Monitor(small_day([(0, "1"), (30, "2")], [508, 538]))
  expect monitor.press(type_difference("8:2")).contains("That isn't a difference")
  screen = monitor.press("0" + enter)
  expect screen.contains("Camera 8:20 ahead, set by hand") and has_row(screen, "Ben 1A 1 · ready")
  expect monitor.press(clear_difference).contains("Only a guess")
}

test "the keys and the logs' problems can be listed" {
  var monitor = Monitor(troubled_day())
  monitor.state.problems.note_reading([
    LogProblem { kind: :bad_line, message: "First problem" },
    LogProblem { kind: :bad_line, message: "Second problem" },
  ])

  expect has_row(monitor.screen(), "Second problem l lists 2")
  expect monitor.press(list_problems).contains("First problem")
  expect monitor.press(escape + list_keys).contains("split the sitting at the shot")
}
