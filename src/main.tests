// These tests run the real main on a simulated machine, where waiting takes no time.
import server/scenarios {
  HostProcess, power_loss, read_file, run_command, start_command, wait, write_file,
}
import ./testing/keys {
  absent, call_roll, confirm, confirm_ready, ctrl_c, find, give_to_previous, home, keep, next_flag,
  open_split, retake, save, show_shots, sign_off, split_for, split_for_likeliest,
}
import ./testing/machine {
  append, arguments, leave_roll_call, quit, screen, shows, shows_row, start_monitor,
  start_with_clocks_agreed,
}
import ./testing/samples { Sample, demo, missed_scan, two_sittings }

// Runs the scene on a machine that has the sample's three files.
pub fn with_day(sample: Sample, scene: fn()) {
  files: [(Str, [u8])] = [
    ("roster.csv", sample.roster),
    ("scans.log", sample.scans),
    ("shots.log", sample.shots),
  ]
  scenarios.run(main, autostart: false, files: files, scene)
}

test "the options change what's flagged" with scenarios {
  with_day(two_sittings, () => {
    process = start_monitor(each(" --margin 8s", " --long 6s", " --pause 1s"))
    expect shows(process, "to check") and not screen(process).contains("0 to check")
    quit(process)
  })
}

test "Ctrl-C isn't a success" with scenarios {
  with_day(two_sittings, () => {
    process = start_monitor()
    process.type_text(ctrl_c)
    expect process.wait_for_exit(2s) == 130
  })
}

test "it says why it can't start" with scenarios {
  with_day(two_sittings, () => {
    expect run_command(arguments).stderr.contains("can't use the terminal")
    expect run_command("{arguments} --margin 13h").exit_code == 2
    write_file("roster.csv", "card,name,class\n")
    refused = run_command(arguments, has_terminal: true)
    expect refused.exit_code == 1
    expect run_command(arguments).stderr
      == "picture-day: can't use the roster: it lists no children\n"
  })
}

test "the demo goes as README.md says" with scenarios {
  with_day(demo, () => {
    process = start_monitor()
    expect shows(process, "Camera about 3:08 ahead") and shows(process, "4 to check")
    process.type_text(next_flag + retake + confirm_ready)
    process.type_text(call_roll + absent + sign_off)
    leave_roll_call(process)
    expect shows_row(process, "1A signed 8/10")
    process.type_text(next_flag + split_for_likeliest)
    process.type_text(next_flag + keep + next_flag + give_to_previous + confirm_ready)
    process.type_text(save)
    expect shows(process, "0 to check") and shows(process, "Saved 48 matched shots and 12 retakes")
    expect read_file("out/retakes.csv") is some(text) and text.contains("Hugo Silva,1A,absent")
    quit(process)
  })
}

test "the split dialog finds a name without its accents, and keeps them" with scenarios {
  with_day(demo, () => {
    (typed, name) =
      each(("garcia", "Mateo García"), ("GARCÍA", "Mateo García"), ("zoe", "Zoë Bakker"))
    process = start_monitor()
    process.type_text(home + split_for(typed))
    expect shows(process, "Split off 4 shots for {name}.")
    quit(process)
    expect read_file("out/matches.csv") is some(text) and text.count(name) == 4
  })
}

test "it won't start with the scans as both logs" with scenarios {
  with_day(demo, () => {
    process = start_command("roster.csv scans.log scans.log out", has_terminal: true)
    expect shows(process, "SCANS and SHOTS are the same file")
    expect process.wait_for_exit(2s) == 1
    expect read_file("out/matches.csv") is none and read_file("out/decisions.json") is none
  })
}

test "on the demo, a search for Mateo leads to his shots in Lena's sitting" with scenarios {
  with_day(demo, () => {
    process = start_monitor()
    process.type_text(find("garcia"))
    expect shows(process, "Roll call: 1B") and shows_row(process, "Mateo García 0 – not seen")
    process.type_text(confirm)
    expect shows(process, "Lena Novak, 1B, card 1012")
    process.type_text(open_split)
    expect shows(process, "Who is in shot 0439")
  })
}

// Splits off Dev's shot, marks Eli absent and signs A off. The roll call is still open.
fn start_and_sign_off() -> HostProcess {
  process = start_with_clocks_agreed()
  process.type_text(
    home
      + confirm_ready
      + call_roll
      + show_shots
      + split_for_likeliest
      + call_roll
      + absent
      + sign_off
  )
  expect shows(process, "Roll call: A, signed")
  process
}

test "an absence and a sign-off outlast a kill or a power cut" with scenarios {
  with_day(missed_scan, () => {
    first = start_and_sign_off()
    wait(1s)
    if each(true, false) { first.signal(:kill) } else { power_loss() }
    wait(1s)
    second = start_monitor()
    expect shows_row(second, "A signed 4/5")
    second.type_text(find("eli"))
    expect shows_row(second, "Eli 0 – absent")
    second.type_text(absent)
    expect shows(second, "Roll call: A, recheck")
  })
}

test "a latecomer needs a recheck with no key pressed, and isn't saved as absent" with scenarios {
  with_day(missed_scan, () => {
    process = start_and_sign_off()
    leave_roll_call(process)
    expect shows_row(process, "A signed 4/5")
    process.type_text(save)
    expect shows(process, "Saved 5 matched shots")
    expect read_file("out/retakes.csv")
      == "\u{feff}card,name,class,reason\r\n"
        + "5,Eli,A,absent\r\n8,Hal,B,shots not confirmed\r\n9,Ivy,B,card not scanned\r\n"

    append("scans.log", "09:04:00 5\n")
    append("shots.log", "09:04:08 0007\n")
    expect shows_row(process, "A recheck 5/5") and shows(process, "1 to check")
    process.type_text(save)
    expect shows(process, "(2 just not confirmed)")
    expect read_file("out/retakes.csv") is some(text)
      and text.contains("5,Eli,A,shots not confirmed")

    process.type_text(next_flag + show_shots + confirm + save)
    expect shows(process, "Saved 6 matched shots") and shows(process, "0 to check")
    expect shows_row(process, "A signed 5/5")
    expect read_file("out/retakes.csv") is some(later) and not later.contains("Eli")
  })
}
