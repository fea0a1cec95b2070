// These tests run the real main on a simulated machine, where waiting takes no time.
import server/scenarios {
  HostProcess, power_loss, read_file, run_command, start_command, wait, write_file,
}
import ./testing/keys {
  absent, call_roll, confirm, confirm_ready, ctrl_c, discard, down, find, give_to_previous,
  good_to_go, home, keep, next_flag, open_split, retake, right, save, show_shots, sign_off,
  split_for, split_for_likeliest, type_difference, undo,
}
import ./testing/machine {
  append, arguments, crash_and_restart, leave_roll_call, no_matches, quit, retakes_in_a, saved_in,
  saved_matches, screen, shows, shows_row, start_monitor, start_with_clocks_agreed, top_line,
}
import ./testing/samples {
  Sample, demo, leaving_class, missed_scan, slow_photographer, two_shots_each, two_sittings,
}

// Runs the scene on a machine that has the sample's three files.
pub fn with_day(sample: Sample, scene: fn()) {
  files: [(Str, [u8])] = [
    ("roster.csv", sample.roster),
    ("scans.log", sample.scans),
    ("shots.log", sample.shots),
  ]
  scenarios.run(main, autostart: false, files: files, scene)
}

test "the options change what's flagged" with scenarios {
  with_day(two_sittings, () => {
    process = start_monitor(each(" --margin 8s", " --long 6s", " --pause 1s"))
    expect shows(process, "to check") and not screen(process).contains("0 to check")
    quit(process)
  })
}

test "Ctrl-C isn't a success" with scenarios {
  with_day(two_sittings, () => {
    process = start_monitor()
    process.type_text(ctrl_c)
    expect process.wait_for_exit(2s) == 130
  })
}

test "it says why it can't start" with scenarios {
  with_day(two_sittings, () => {
    expect run_command(arguments).stderr.contains("can't use the terminal")
    expect run_command("{arguments} --margin 13h").exit_code == 2
    write_file("roster.csv", "card,name,class\n")
    refused = run_command(arguments, has_terminal: true)
    expect refused.exit_code == 1
    expect run_command(arguments).stderr
      == "picture-day: can't use the roster: it lists no children\n"
  })
}

test "the demo goes as README.md says" with scenarios {
  with_day(demo, () => {
    process = start_monitor()
    expect shows(process, "Camera about 3:08 ahead") and shows(process, "4 to check")
    process.type_text(next_flag + retake + confirm_ready)
    process.type_text(call_roll + absent + sign_off)
    leave_roll_call(process)
    expect shows_row(process, "1A signed 8/10")
    process.type_text(next_flag + split_for_likeliest)
    process.type_text(next_flag + keep + next_flag + give_to_previous + confirm_ready)
    process.type_text(save)
    expect shows(process, "0 to check") and shows(process, "Saved 48 matched shots and 12 retakes")
    expect read_file("out/retakes.csv") is some(text) and text.contains("Hugo Silva,1A,absent")
    quit(process)
  })
}

test "the split dialog finds a name without its accents, and keeps them" with scenarios {
  with_day(demo, () => {
    (typed, name) =
      each(("garcia", "Mateo García"), ("GARCÍA", "Mateo García"), ("zoe", "Zoë Bakker"))
    process = start_monitor()
    process.type_text(home + split_for(typed))
    expect shows(process, "Split off 4 shots for {name}.")
    quit(process)
    expect read_file("out/matches.csv") is some(text) and text.count(name) == 4
  })
}

test "it won't start with the scans as both logs" with scenarios {
  with_day(demo, () => {
    process = start_command("roster.csv scans.log scans.log out", has_terminal: true)
    expect shows(process, "SCANS and SHOTS are the same file")
    expect process.wait_for_exit(2s) == 1
    expect read_file("out/matches.csv") is none and read_file("out/decisions.json") is none
  })
}

test "on the demo, a search for Mateo leads to his shots in Lena's sitting" with scenarios {
  with_day(demo, () => {
    process = start_monitor()
    process.type_text(find("garcia"))
    expect shows(process, "Roll call: 1B") and shows_row(process, "Mateo García 0 – not seen")
    process.type_text(confirm)
    expect shows(process, "Lena Novak, 1B, card 1012")
    process.type_text(open_split)
    expect shows(process, "Who is in shot 0439")
  })
}

// Splits off Dev's shot, marks Eli absent and signs A off. The roll call is still open.
fn start_and_sign_off() -> HostProcess {
  process = start_with_clocks_agreed()
  process.type_text(
    home
      + confirm_ready
      + call_roll
      + show_shots
      + split_for_likeliest
      + call_roll
      + absent
      + sign_off
  )
  expect shows(process, "Roll call: A, signed")
  process
}

test "an absence and a sign-off outlast a kill or a power cut" with scenarios {
  with_day(missed_scan, () => {
    first = start_and_sign_off()
    wait(1s)
    if each(true, false) { first.signal(:kill) } else { power_loss() }
    wait(1s)
    second = start_monitor()
    expect shows_row(second, "A signed 4/5")
    second.type_text(find("eli"))
    expect shows_row(second, "Eli 0 – absent")
    second.type_text(absent)
    expect shows(second, "Roll call: A, recheck")
  })
}

test "a latecomer needs a recheck with no key pressed, and isn't saved as absent" with scenarios {
  with_day(missed_scan, () => {
    process = start_and_sign_off()
    leave_roll_call(process)
    expect shows_row(process, "A signed 4/5")
    process.type_text(save)
    expect shows(process, "Saved 5 matched shots")
    expect read_file("out/retakes.csv")
      == "\u{feff}card,name,class,reason\r\n"
        + "5,Eli,A,absent\r\n8,Hal,B,shots not confirmed\r\n9,Ivy,B,card not scanned\r\n"

    append("scans.log", "09:04:00 5\n")
    append("shots.log", "09:04:08 0007\n")
    expect shows_row(process, "A recheck 5/5") and shows(process, "1 to check")
    process.type_text(save)
    expect shows(process, "(2 just not confirmed)")
    expect read_file("out/retakes.csv") is some(text)
      and text.contains("5,Eli,A,shots not confirmed")

    process.type_text(next_flag + show_shots + confirm + save)
    expect shows(process, "Saved 6 matched shots") and shows(process, "0 to check")
    expect shows_row(process, "A signed 5/5")
    expect read_file("out/retakes.csv") is some(later) and not later.contains("Eli")
  })
}

test "w saves nothing from a g that was refused, and all from one that wasn't" with scenarios {
  with_day(leaving_class, () => {
    process = start_with_clocks_agreed()
    process.type_text(find("eli") + good_to_go)
    expect shows(process, "1 not seen, starting with Eli.")
    leave_roll_call(process)
    process.type_text(save)
    expect shows(process, "Saved 0") and read_file("out/matches.csv") == no_matches

    process.type_text(find("eli") + absent + good_to_go)
    leave_roll_call(process)
    process.type_text(save)
    expect shows(process, "Saved 5") and shows_row(process, "A signed 3/5")
    expect read_file("out/matches.csv")
      == no_matches
        + "0002,09:01:08,1,Ann,A\r\n0003,09:01:11,1,Ann,A\r\n0004,09:01:38,2,Bo,A\r\n"
        + "0005,09:01:41,2,Bo,A\r\n0006,09:03:08,4,Dev,A\r\n"
    expect read_file("out/retakes.csv")
      == "\u{feff}card,name,class,reason\r\n3,Chloé,A,marked for a retake\r\n5,Eli,A,absent\r\n"
        + "8,Hal,B,shots not confirmed\r\n9,Ivy,B,card not scanned\r\n"
  })
}

test "g leaves discarded shots alone, and what it did outlasts a kill" with scenarios {
  with_day(leaving_class, () => {
    first = start_with_clocks_agreed()
    first.type_text(find("ann") + show_shots + right + discard)
    first.type_text(find("dev") + show_shots + discard)
    first.type_text(find("eli") + absent + good_to_go)
    expect shows(first, "Confirmed 3 shots. Marked 2 children for a retake.")

    second = crash_and_restart(first)
    expect shows_row(second, "A signed 2/5")
    second.type_text(find("ann") + show_shots)
    expect shows_row(second, "0002✓ 0003✗")
    second.type_text(find("dev") + show_shots)
    expect shows(second, "0006✗")
    quit(second)
    expect read_file("out/matches.csv")
      == no_matches + "0002,09:01:08,1,Ann,A\r\n0004,09:01:38,2,Bo,A\r\n0005,09:01:41,2,Bo,A\r\n"
    expect saved_in("out").retakes == Set.of(["3", "4"])
  })
}

test "g confirms nothing while the logs disagree with the typed difference" with scenarios {
  with_day(demo, () => {
    process = start_monitor()
    process.type_text(type_difference(each("-3:08", "2:57")) + find("hugo") + absent + good_to_go)
    expect shows(process, "Confirmed 0 shots: the clocks are a guess.")
    leave_roll_call(process)
    quit(process)
    expect read_file("out/matches.csv") == no_matches and saved_in("out").sign_offs.is_empty()
  })
}

test "g marks a latecomer whose split has only a discarded shot" with scenarios {
  with_day(Sample { scans: "09:00:00 1\n", shots: "09:00:08 0001\n09:00:40 0002\n" }, () => {
    process = start_with_clocks_agreed()
    process.type_text(
      find("bo") + absent + show_shots + split_for("bo") + down + discard + call_roll + good_to_go
    )
    expect shows(process, "Confirmed 1 shot. Marked 1 child for a retake. A is signed off.")
    leave_roll_call(process)
    quit(process)
    expect read_file("out/matches.csv") == no_matches + "0001,09:00:08,1,Ann,A\r\n"
    expect retakes_in_a() == ["2,Bo,A,marked for a retake"]
  })
}

test "with a slow photographer, g leaves a long sitting and the empty one after it" with scenarios {
  with_day(slow_photographer, () => {
    process = start_monitor()
    expect top_line(process).contains("Camera about 0:35 ahead")
    process.type_text(call_roll + good_to_go)
    expect shows(process, "Confirmed 20 shots. Marked 0 children")
    expect shows(process, "2 unsettled, starting with Child 5.")
    leave_roll_call(process)
    process.type_text(save)
    expect shows(process, "Saved 20") and saved_in("out").sign_offs.is_empty()
    expect saved_matches() == two_shots_each[..8] + two_shots_each[12..]

    process.type_text(call_roll + show_shots + split_for_likeliest + call_roll + good_to_go)
    expect shows(process, "Confirmed 2 shots. Marked 0 children for a retake. A is signed off.")
    leave_roll_call(process)
    quit(process)
    expect saved_matches() == two_shots_each
  })
}

test "before the camera's log has arrived, g changes nothing and says why" with scenarios {
  with_day(Sample { scans: "09:00:00 1\n09:00:30 2\n09:01:00 8\n" }, () => {
    process = start_monitor()
    process.type_text(find("ann") + good_to_go)
    expect shows(process, "the clocks are a guess")
    process.type_text(undo)
    expect shows(process, "There's nothing to undo.")
    leave_roll_call(process)

    append("shots.log", "09:00:08 0001\n09:00:38 0002\n")
    wait(500ms)
    process.type_text(type_difference("0") + find("ann") + good_to_go)
    expect shows(process, "Confirmed 2 shots. Marked 0 children for a retake. A is signed off.")
    leave_roll_call(process)
    quit(process)
    expect retakes_in_a().is_empty()
  })
}
