// A typed clock difference that the logs dispute, or that a changed clock makes out of date.
import server/scenarios { read_file, wait, write_file }
import ./main { with_day }
import ./testing/days { numbered_roster, second }
import ./testing/keys {
  call_roll, clear_difference, confirm_ready, down, end, enter, good_to_go, home, open_clock, save,
  tab, type_difference,
}
import ./testing/machine {
  crash_and_restart, leave_roll_call, no_matches, quit, saved_in, saved_matches, screen, shows,
  start_monitor, start_with_clocks_agreed, top_line,
}
import ./testing/samples { Sample, demo, slow_photographer, two_shots_each }

test "a difference with the wrong sign is warned of, and a confirms nothing" with scenarios {
  with_day(demo, () => {
    first = start_monitor()
    first.type_text(type_difference("-3:08"))
    expect top_line(first).contains("Typed 3:08 behind? Logs say 3:08 ahead")
    for key in [end, home] {
      first.type_text(key)
      wait(500ms)
      expect not screen(first).contains("· ready")
    }

    first.type_text(tab + (confirm_ready + down).repeat(3))
    expect shows(first, "The logs disagree with the typed difference")
    first.type_text(save)
    expect shows(first, "Saved 0") and read_file("out/matches.csv") == no_matches
    quit(first)

    second = start_monitor()
    expect top_line(second).contains("Typed 3:08 behind? Logs say 3:08 ahead")
    second.type_text(clear_difference)
    expect top_line(second).contains("Camera about 3:08 ahead")
    quit(second)
  })
}

test "a typed difference may be 10 seconds from the estimate, and no more" with scenarios {
  with_day(demo, () => {
    (typed, is_trusted) = each(("3:18", true), ("2:58", true), ("3:19", false), ("2:57", false))
    process = start_monitor()
    process.type_text(type_difference(typed))
    expect top_line(process).contains(
      if is_trusted {
        "Camera {typed} ahead, set by hand"
      } else {
        "Typed {typed} ahead? Logs say 3:08 ahead"
      }
    )

    quit(process)
  })
}

fn keep_first_lines(path: Str, count: Size) {
  whole = read_file(path) else panic("the log exists")
  write_file(path, whole.lines().first_items(count).join("\n") + "\n")
}

test "the warning comes when the logs grow sure, and confirmed shots stay" with scenarios {
  with_day(demo, () => {
    keep_first_lines("scans.log", 3)
    keep_first_lines("shots.log", 10)
    process = start_monitor()
    process.type_text(type_difference("3:08") + confirm_ready + save)
    expect shows(process, "Saved 6 matched shots")
    matches = read_file("out/matches.csv") else panic("it was saved")
    expect matches.count("Amara") == 4 and matches.count("Ben") == 2

    process.type_text(type_difference("-3:08"))
    expect top_line(process).contains("Camera 3:08 behind, set by hand")
    write_file("scans.log", demo.scans)
    write_file("shots.log", demo.shots)
    expect top_line(process).contains("Typed 3:08 behind? Logs say 3:08 ahead")
    quit(process)
    expect read_file("out/matches.csv") == matches
  })
}

test "typing a disputed difference again overrules the logs, until it's changed" with scenarios {
  with_day(slow_photographer, () => {
    first = start_monitor()
    first.type_text(type_difference("0"))
    expect top_line(first).contains("Typed 0:00 ahead? Logs say 0:35 ahead")
    before = saved_in("out")
    first.type_text(call_roll + good_to_go)
    leave_roll_call(first)
    first.type_text(open_clock)
    wait(500ms)
    expect saved_in("out") == before and shows(first, "type it again to overrule the logs")
    first.type_text("0" + enter)
    expect top_line(first).contains("Camera 0:00 ahead, set by hand")

    second = crash_and_restart(first)
    expect top_line(second).contains("Camera 0:00 ahead, set by hand")
    second.type_text(call_roll + good_to_go)
    expect shows(second, "Confirmed 24 shots. Marked 0 children for a retake. A is signed off.")
    leave_roll_call(second)
    second.type_text(type_difference("0:05"))
    expect top_line(second).contains("Typed 0:05 ahead? Logs say 0:35 ahead")
    quit(second)
    expect saved_matches() == two_shots_each
  })
}

// The camera is put forward by a minute after card 50.
fn log_changed_day(last_card: Int) {
  var scans = "", shots = "", now = 0
  for card in 1..=last_card {
    scans.add("{second(now)} {card}\n")
    shots.add("{second(now + if card <= 50 { 8 } else { 68 })} {card.zero_pad(4)}\n")
    now += 25 + card * card % 31
  }

  write_file("scans.log", scans)
  write_file("shots.log", shots)
  wait(500ms)
}

test "a clock that changes under a typed difference is warned of until another is typed"
    with scenarios {
  children = numbered_roster(100, i => if i < 50 { "A" } else { "B" })
  with_day(Sample { roster: children }, () => {
    var process = start_with_clocks_agreed()
    log_changed_day(50)
    process.type_text(call_roll + good_to_go)
    expect shows(process, "A is signed off.")
    leave_roll_call(process)
    log_changed_day(100)
    for _ in 0..2 {
      expect top_line(process).contains("A clock seems to have been changed")
      process.type_text(confirm_ready + call_roll + good_to_go)
      expect shows(process, "Roll call: B") and shows(process, "the clocks are a guess")
      process = crash_and_restart(process)
      expect saved_in("out").shots.size == 50 and saved_in("out").sign_offs == Set.of(["A"])
    }

    process.type_text(type_difference("1:00"))
    expect top_line(process).contains("Camera 1:00 ahead, set by hand")
    process = crash_and_restart(process)
    expect top_line(process).contains("Camera 1:00 ahead, set by hand")
    process.type_text(call_roll + good_to_go)
    expect shows(process, "Confirmed 50 shots. Marked 0 children for a retake. B is signed off.")
    leave_roll_call(process)
    quit(process)
    expect saved_matches() == List.filled_by(100, i => "{(i + 1).zero_pad(4)} {i + 1}")
  })
}
