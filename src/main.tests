// Starting and stopping the real main, and the demo. Only this file can name main, so the other
// files' scenarios start from `with_day`.
import server/scenarios { read_file, run_command, start_command, write_file }
import ./testing/keys {
  absent, call_roll, confirm_ready, ctrl_c, give_to_previous, home, keep, next_flag, retake, save,
  sign_off, split_for, split_for_likeliest,
}
import ./testing/machine {
  arguments, leave_roll_call, quit, screen, shows, shows_row, start_monitor,
}
import ./testing/samples { Sample, demo, two_sittings }

// Runs the scene on a machine that has the sample's three files.
pub fn with_day(sample: Sample, scene: fn()) {
  files: [(Str, [u8])] = [
    ("roster.csv", sample.roster),
    ("scans.log", sample.scans),
    ("shots.log", sample.shots),
  ]
  scenarios.run(main, autostart: false, files: files, scene)
}

test "it says why it can't start" with scenarios {
  with_day(two_sittings, () => {
    expect run_command(arguments).stderr.contains("can't use the terminal")
    expect run_command("{arguments} --margin 13h").exit_code == 2
    write_file("roster.csv", "card,name,class\n")
    refused = run_command(arguments, has_terminal: true)
    expect refused.exit_code == 1
    expect run_command(arguments).stderr
      == "picture-day: can't use the roster: it lists no children\n"
  })
}

test "it won't start with the scans as both logs" with scenarios {
  with_day(demo, () => {
    process = start_command("roster.csv scans.log scans.log out", has_terminal: true)
    expect shows(process, "SCANS and SHOTS are the same file")
    expect process.wait_for_exit(2s) == 1
    expect read_file("out/matches.csv") is none and read_file("out/decisions.json") is none
  })
}

test "the options change what's flagged" with scenarios {
  with_day(two_sittings, () => {
    process = start_monitor(each(" --margin 8s", " --long 6s", " --pause 1s"))
    expect shows(process, "to check") and not screen(process).contains("0 to check")
    quit(process)
  })
}

test "Ctrl-C isn't a success" with scenarios {
  with_day(two_sittings, () => {
    process = start_monitor()
    process.type_text(ctrl_c)
    expect process.wait_for_exit(2s) == 130
  })
}

test "the demo goes as README.md says" with scenarios {
  with_day(demo, () => {
    process = start_monitor()
    expect shows(process, "Camera about 3:08 ahead") and shows(process, "4 to check")
    process.type_text(next_flag + retake + confirm_ready)
    process.type_text(call_roll + absent + sign_off)
    leave_roll_call(process)
    expect shows_row(process, "1A signed 8/10")
    process.type_text(next_flag + split_for_likeliest)
    process.type_text(next_flag + keep + next_flag + give_to_previous + confirm_ready)
    process.type_text(save)
    expect shows(process, "0 to check") and shows(process, "Saved 48 matched shots and 12 retakes")
    expect read_file("out/retakes.csv") is some(text) and text.contains("Hugo Silva,1A,absent")
    quit(process)
  })
}

test "the split dialog finds a name without its accents, and keeps them" with scenarios {
  with_day(demo, () => {
    (typed, name) =
      each(("garcia", "Mateo García"), ("GARCÍA", "Mateo García"), ("zoe", "Zoë Bakker"))
    process = start_monitor()
    process.type_text(home + split_for(typed))
    expect shows(process, "Split off 4 shots for {name}.")
    quit(process)
    expect read_file("out/matches.csv") is some(text) and text.count(name) == 4
  })
}
