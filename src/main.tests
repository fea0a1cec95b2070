// These tests run the real main on a simulated machine, where waiting takes no time.
import server/scenarios {
  HostProcess, becomes_true, power_loss, read_file, remove_file, run_command, set_disk_fault,
  start_command, wait, write_file,
}
import ./testing/days { numbered_roster }
import ./testing/keys {
  absent, call_roll, clear_difference, confirm, confirm_ready, ctrl_c, discard, down, end, enter,
  escape, find, give_to_next, give_to_previous, good_to_go, home, keep, list_keys, list_problems,
  next_flag, open_clock, open_search, open_split, reopen, retake, right, save, save_and_quit,
  show_shots, sign_off, split_for, split_for_likeliest, tab, type_difference, undo,
}
import ./testing/machine {
  anns_matches, append, arguments, confirm_ann, crash_and_restart, leave_roll_call, no_matches,
  quit, retakes_in_a, saved_in, saved_matches, screen, shows, shows_row, start_monitor,
  start_with_clocks_agreed, top_line,
}
import ./testing/samples {
  Sample, demo, leaving_class, missed_scan, slow_photographer, two_shots_each, two_sittings,
}

// Runs the scene on a machine that has the sample's three files.
pub fn with_day(sample: Sample, scene: fn()) {
  files: [(Str, [u8])] = [
    ("roster.csv", sample.roster),
    ("scans.log", sample.scans),
    ("shots.log", sample.shots),
  ]
  scenarios.run(main, autostart: false, files: files, scene)
}

test "the options change what's flagged" with scenarios {
  with_day(two_sittings, () => {
    process = start_monitor(each(" --margin 8s", " --long 6s", " --pause 1s"))
    expect shows(process, "to check") and not screen(process).contains("0 to check")
    quit(process)
  })
}

test "Ctrl-C isn't a success" with scenarios {
  with_day(two_sittings, () => {
    process = start_monitor()
    process.type_text(ctrl_c)
    expect process.wait_for_exit(2s) == 130
  })
}

test "it says why it can't start" with scenarios {
  with_day(two_sittings, () => {
    expect run_command(arguments).stderr.contains("can't use the terminal")
    expect run_command("{arguments} --margin 13h").exit_code == 2
    write_file("roster.csv", "card,name,class\n")
    refused = run_command(arguments, has_terminal: true)
    expect refused.exit_code == 1
    expect run_command(arguments).stderr
      == "picture-day: can't use the roster: it lists no children\n"
  })
}

test "w saves both lists, and so does quitting" with scenarios {
  with_day(two_sittings, () => {
    process = start_monitor()
    confirm_ann(process)
    process.type_text(save)
    expect shows(process, "Saved 2 matched shots and 3 retakes (1 just not confirmed)")
    expect read_file("out/matches.csv") == anns_matches
    process.type_text(retake)
    quit(process)
    expect read_file("out/retakes.csv") is some(text)
      and text.contains("1,Ann,1A,marked for a retake")
  })
}

test "decisions outlast a kill, a signal or a power cut" with scenarios {
  with_day(two_sittings, () => {
    process = start_monitor()
    confirm_ann(process)
    wait(500ms)
    match each("kill", "term", "power") {
      "kill" => process.signal(:kill)
      "term" => process.signal(:term)
      else => power_loss()
    }

    wait(1s)
    quit(start_monitor())
    expect read_file("out/matches.csv") == anns_matches
  })
}

test "Ctrl-C or a signal saves both lists, with a decision that was just made" with scenarios {
  with_day(two_sittings, () => {
    process = start_monitor()
    confirm_ann(process)
    match each("ctrl-c", "term", "hup") {
      "ctrl-c" => process.type_text(ctrl_c)
      "term" => process.signal(:term)
      else => process.signal(:hup)
    }

    _ = process.wait_for_exit(2s)
    expect read_file("out/matches.csv") == anns_matches
    expect read_file("out/retakes.csv") is some(text) and text.contains("2,Ben,1A")
  })
}

test "decisions are saved while a dialog is open" with scenarios {
  with_day(two_sittings, () => {
    process = start_monitor()
    open_dialog = each(open_split, open_clock, list_problems, list_keys, call_roll, open_search)
    process.type_text(home + confirm + open_dialog)
    wait(500ms)
    expect shows(process, "close")
    process.signal(:kill)
    wait(1s)
    quit(start_monitor())
    expect read_file("out/matches.csv") == anns_matches
  })
}

test "whatever fails during a save, the earlier decisions are kept" with scenarios {
  set_time_limit(120s)
  with_day(two_sittings, () => {
    first = start_monitor()
    confirm_ann(first)
    quit(first)

    simulate(() => {
      process = start_command(arguments, has_terminal: true)
      process.type_text(home + retake + save)
      wait(1s)
      process.signal(:kill)
      _ = process.wait_for_exit(1m)
    })

    quit(start_monitor())
    expect read_file("out/matches.csv") == anns_matches
  })
}

test "a full disk is shown, and the save is tried until it works" with scenarios {
  with_day(two_sittings, () => {
    process = start_monitor()
    set_disk_fault(:full)
    confirm_ann(process)
    process.type_text(save)
    expect shows(process, "NOT SAVED")
    set_disk_fault(:ok)
    expect shows(process, "Saved 2") and not screen(process).contains("NOT SAVED")
    expect read_file("out/matches.csv") == anns_matches
    quit(process)
  })
}

test "decisions that can't be saved at the end are printed" with scenarios {
  with_day(two_sittings, () => {
    process = start_monitor()
    set_disk_fault(:full)
    confirm_ann(process)
    process.type_text(save_and_quit)
    expect process.wait_for_exit(2s) == 1
    expect process.terminal_output().contains(`{"at":"09:05:09","number":"0002"}`)
  })
}

test "a second monitor can't use the same results" with scenarios {
  with_day(two_sittings, () => {
    first = start_monitor()
    expect run_command(arguments).stderr == "picture-day: another monitor is using that folder\n"
    quit(first)
  })
}

test "neither damaged decisions nor an input are overwritten" with scenarios {
  with_day(two_sittings, () => {
    quit(start_monitor())
    expect run_command("out/retakes.csv scans.log shots.log out").stderr
      .contains("replace an input")
    write_file("out/decisions.json", "\{oops")
    expect run_command(arguments, has_terminal: true).exit_code == 1
    expect read_file("out/decisions.json") == "\{oops"
  })
}

test "quitting saves the decisions again if their file has gone" with scenarios {
  with_day(two_sittings, () => {
    process = start_monitor()
    confirm_ann(process)
    wait(500ms)
    remove_file("out/decisions.json")
    quit(process)
    quit(start_monitor())
    expect read_file("out/matches.csv") == anns_matches
  })
}

test "whichever result is lost, and whenever, the next run doesn't wipe the matches"
    with scenarios {
  with_day(two_sittings, () => {
    name = each("decisions.json", "matches.csv", "retakes.csv")
    (is_running, is_emptied) = (each(true, false), each(true, false))
    first = start_monitor()
    confirm_ann(first)
    first.type_text(save)
    expect shows(first, "Saved 2")
    if not is_running { quit(first) }
    if is_emptied { write_file("out/{name}", "") } else { remove_file("out/{name}") }
    if is_running { quit(first) }

    // Only the decisions can't be made again, once the monitor that knew them has gone.
    if name == "decisions.json" and not is_running {
      expect run_command(arguments).stderr.contains("can't read the saved decisions")
    } else {
      quit(start_monitor())
    }

    expect read_file("out/matches.csv") == anns_matches
  })
}

test "the demo goes as README.md says" with scenarios {
  with_day(demo, () => {
    process = start_monitor()
    expect shows(process, "Camera about 3:08 ahead") and shows(process, "4 to check")
    process.type_text(next_flag + retake + confirm_ready)
    process.type_text(call_roll + absent + sign_off)
    leave_roll_call(process)
    expect shows_row(process, "1A signed 8/10")
    process.type_text(next_flag + split_for_likeliest)
    process.type_text(next_flag + keep + next_flag + give_to_previous + confirm_ready)
    process.type_text(save)
    expect shows(process, "0 to check") and shows(process, "Saved 48 matched shots and 12 retakes")
    expect read_file("out/retakes.csv") is some(text) and text.contains("Hugo Silva,1A,absent")
    quit(process)
  })
}

test "a difference with the wrong sign is warned of, and a confirms nothing" with scenarios {
  with_day(demo, () => {
    first = start_monitor()
    first.type_text(type_difference("-3:08"))
    expect top_line(first).contains("Typed 3:08 behind? Logs say 3:08 ahead")
    for key in [end, home] {
      first.type_text(key)
      wait(500ms)
      expect not screen(first).contains("· ready")
    }

    first.type_text(tab + (confirm_ready + down).repeat(3))
    expect shows(first, "The logs disagree with the typed difference")
    first.type_text(save)
    expect shows(first, "Saved 0") and read_file("out/matches.csv") == no_matches
    quit(first)

    second = start_monitor()
    expect top_line(second).contains("Typed 3:08 behind? Logs say 3:08 ahead")
    second.type_text(clear_difference)
    expect top_line(second).contains("Camera about 3:08 ahead")
    quit(second)
  })
}

test "a typed difference may be 10 seconds from the estimate, and no more" with scenarios {
  with_day(demo, () => {
    (typed, is_trusted) = each(("3:18", true), ("2:58", true), ("3:19", false), ("2:57", false))
    process = start_monitor()
    process.type_text(type_difference(typed))
    expect top_line(process).contains(
      if is_trusted {
        "Camera {typed} ahead, set by hand"
      } else {
        "Typed {typed} ahead? Logs say 3:08 ahead"
      }
    )

    quit(process)
  })
}

fn keep_first_lines(path: Str, count: Size) {
  whole = read_file(path) else panic("the log exists")
  write_file(path, whole.lines().first_items(count).join("\n") + "\n")
}

test "the warning comes when the logs grow sure, and confirmed shots stay" with scenarios {
  with_day(demo, () => {
    keep_first_lines("scans.log", 3)
    keep_first_lines("shots.log", 10)
    process = start_monitor()
    process.type_text(type_difference("3:08") + confirm_ready + save)
    expect shows(process, "Saved 6 matched shots")
    matches = read_file("out/matches.csv") else panic("it was saved")
    expect matches.count("Amara") == 4 and matches.count("Ben") == 2

    process.type_text(type_difference("-3:08"))
    expect top_line(process).contains("Camera 3:08 behind, set by hand")
    write_file("scans.log", demo.scans)
    write_file("shots.log", demo.shots)
    expect top_line(process).contains("Typed 3:08 behind? Logs say 3:08 ahead")
    quit(process)
    expect read_file("out/matches.csv") == matches
  })
}

test "the split dialog finds a name without its accents, and keeps them" with scenarios {
  with_day(demo, () => {
    (typed, name) =
      each(("garcia", "Mateo García"), ("GARCÍA", "Mateo García"), ("zoe", "Zoë Bakker"))
    process = start_monitor()
    process.type_text(home + split_for(typed))
    expect shows(process, "Split off 4 shots for {name}.")
    quit(process)
    expect read_file("out/matches.csv") is some(text) and text.count(name) == 4
  })
}

test "it won't start with the scans as both logs" with scenarios {
  with_day(demo, () => {
    process = start_command("roster.csv scans.log scans.log out", has_terminal: true)
    expect shows(process, "SCANS and SHOTS are the same file")
    expect process.wait_for_exit(2s) == 1
    expect read_file("out/matches.csv") is none and read_file("out/decisions.json") is none
  })
}

table Action    | keys: Str {
  confirm       | next_flag + confirm
  confirm_class | next_flag + confirm_ready
  give          | next_flag + give_to_next
  discard       | next_flag + discard
  split         | next_flag + split_for_likeliest
  retake        | next_flag + retake
  reopen        | home + reopen
  absent        | find("yusuf") + absent + escape
  sign_off      | find("patel") + retake + show_shots + confirm_ready + find("hugo") + absent + sign_off + escape
  finish        | find("hugo") + absent + good_to_go + escape
  undo          | undo
  set_clock     | type_difference("3:01")
  clear_clock   | clear_difference
}

type FewActions = List<Action> where it.size <= 8

// Two monitors get the same keys, and one quits properly. The other has to end up with the same.
test "whatever was decided is there after a crash" (actions: FewActions, is_power_cut: Bool)
    with scenarios {
  set_time_limit(120s)
  with_day(demo, () => {
    crashing = start_monitor()
    steady = start_command("roster.csv scans.log shots.log steady", has_terminal: true)
    expect shows(steady, "Picture Day")
    for action in actions {
      for process in [crashing, steady] { process.type_text(action.keys) }
      wait(200ms)
    }

    wait(100ms)
    quit(steady)
    if is_power_cut { power_loss() } else { crashing.signal(:kill) }
    wait(1s)
    quit(start_monitor())
    for name in ["matches.csv", "retakes.csv"] {
      expect read_file("out/{name}") is some(text) and read_file("steady/{name}") == text
    }

    expect saved_in("out") == saved_in("steady")
  })
}

const first_card_shots = "09:00:08 0001\n09:00:11 0002\n09:00:38 0003\n"
const second_card_shots = "09:10:08 0001\n09:10:11 0002\n"

const first_card_matches =
  no_matches + "0001,09:00:08,1,Ann,A\r\n0002,09:00:11,1,Ann,A\r\n0003,09:00:38,2,Bo,A\r\n"

// The memory card is changed between Bo and Chloé.
const new_memory_card = Sample {
  roster: "card,name,class\n1,Ann,A\n2,Bo,A\n3,Chloé,A\n4,Dev,A\n",
  scans: "09:00:00 1\n09:00:30 2\n09:10:00 3\n09:10:30 4\n",
  shots: first_card_shots,
}

test "after a new memory card, shots with the same numbers are matched" with scenarios {
  with_day(new_memory_card, () => {
    process = start_with_clocks_agreed()
    append("shots.log", second_card_shots)
    expect shows_row(process, "Chloé A 2 · ready")
    expect shows(process, "l lists 1") and shows(process, "numbers repeat from 09:10:08")
    process.type_text(confirm_ready)
    expect shows(process, "Confirmed 5 shots")
    process.type_text(save)
    expect shows(process, "Saved 5 matched shots and 1 retake.")
    expect shows(process, "tell those photos apart by camera time.")
    expect read_file("out/matches.csv")
      == first_card_matches + "0001,09:10:08,3,Chloé,A\r\n0002,09:10:11,3,Chloé,A\r\n"
    expect read_file("out/retakes.csv") == "\u{feff}card,name,class,reason\r\n4,Dev,A,no shots\r\n"
    quit(process)
    expect process.terminal_output().trim_end().ends_with("tell those photos apart by camera time.")
  })
}

test "shots that share a number are decided, undone and saved apart" with scenarios {
  with_day(new_memory_card, () => {
    append("shots.log", second_card_shots)
    first = start_with_clocks_agreed()
    first.type_text(confirm_ready + home + down + down + discard)
    expect shows_row(first, "0001✗ 0002✓") and shows_row(first, "Ann A 2 ✓ confirmed")
    first.type_text(home + reopen)
    expect shows_row(first, "Ann A 2 · ready") and shows_row(first, "Chloé A 1 ✓ confirmed")
    first.type_text(undo)
    quit(first)

    second = start_monitor()
    second.type_text(home + down + down)
    expect shows_row(second, "0001✗ 0002✓")
    quit(second)
    expect read_file("out/matches.csv") == first_card_matches + "0002,09:10:11,3,Chloé,A\r\n"
  })
}

test "within 60 seconds, a number is the same photo logged twice" with scenarios {
  with_day(new_memory_card, () => {
    process = start_with_clocks_agreed()
    append("shots.log", "09:01:08 0001\n")
    expect shows(process, "skipped 0001 at 09:01:08") and shows(process, "l lists 1")
    expect shows_row(process, "Bo A 1")
    write_file("shots.log", first_card_shots + "09:01:09 0001\n")
    expect shows_row(process, "Bo A 2") and not screen(process).contains("skipped")
    quit(process)
  })
}

test "a number is skipped while the log has lost the line that was decided" with scenarios {
  with_day(new_memory_card, () => {
    process = start_with_clocks_agreed()
    process.type_text(confirm_ready)
    expect shows(process, "Confirmed 3 shots")
    write_file("shots.log", "09:10:08 0001\n")
    expect shows(process, "l lists 2") and shows_row(process, "Chloé A 0 ! no shots")
    process.type_text(save + list_problems)
    expect shows(process, "skipped 0001 at 09:10:08")
    process.type_text(escape)
    expect shows(process, "Saved 3") and not screen(process).contains("camera time")
    expect read_file("out/matches.csv") == first_card_matches
    write_file("shots.log", first_card_shots + "09:10:08 0001\n")
    expect shows_row(process, "Chloé A 1 · ready")
    quit(process)
  })
}

test "the entry for repeated numbers doesn't hide a damaged line" with scenarios {
  with_day(new_memory_card, () => {
    append("shots.log", second_card_shots + "oops\n")
    process = start_monitor()
    expect shows(process, "Shots, line 6: skipped") and shows(process, "l lists 2")
    process.type_text(list_problems)
    expect shows(process, "numbers repeat from 09:10:08")
  })
}

test "on the demo, a search for Mateo leads to his shots in Lena's sitting" with scenarios {
  with_day(demo, () => {
    process = start_monitor()
    process.type_text(find("garcia"))
    expect shows(process, "Roll call: 1B") and shows_row(process, "Mateo García 0 – not seen")
    process.type_text(confirm)
    expect shows(process, "Lena Novak, 1B, card 1012")
    process.type_text(open_split)
    expect shows(process, "Who is in shot 0439")
  })
}

// Splits off Dev's shot, marks Eli absent and signs A off. The roll call is still open.
fn start_and_sign_off() -> HostProcess {
  process = start_with_clocks_agreed()
  process.type_text(
    home
      + confirm_ready
      + call_roll
      + show_shots
      + split_for_likeliest
      + call_roll
      + absent
      + sign_off
  )
  expect shows(process, "Roll call: A, signed")
  process
}

test "an absence and a sign-off outlast a kill or a power cut" with scenarios {
  with_day(missed_scan, () => {
    first = start_and_sign_off()
    wait(1s)
    if each(true, false) { first.signal(:kill) } else { power_loss() }
    wait(1s)
    second = start_monitor()
    expect shows_row(second, "A signed 4/5")
    second.type_text(find("eli"))
    expect shows_row(second, "Eli 0 – absent")
    second.type_text(absent)
    expect shows(second, "Roll call: A, recheck")
  })
}

test "a latecomer needs a recheck with no key pressed, and isn't saved as absent" with scenarios {
  with_day(missed_scan, () => {
    process = start_and_sign_off()
    leave_roll_call(process)
    expect shows_row(process, "A signed 4/5")
    process.type_text(save)
    expect shows(process, "Saved 5 matched shots")
    expect read_file("out/retakes.csv")
      == "\u{feff}card,name,class,reason\r\n"
        + "5,Eli,A,absent\r\n8,Hal,B,shots not confirmed\r\n9,Ivy,B,card not scanned\r\n"

    append("scans.log", "09:04:00 5\n")
    append("shots.log", "09:04:08 0007\n")
    expect shows_row(process, "A recheck 5/5") and shows(process, "1 to check")
    process.type_text(save)
    expect shows(process, "(2 just not confirmed)")
    expect read_file("out/retakes.csv") is some(text)
      and text.contains("5,Eli,A,shots not confirmed")

    process.type_text(next_flag + show_shots + confirm + save)
    expect shows(process, "Saved 6 matched shots") and shows(process, "0 to check")
    expect shows_row(process, "A signed 5/5")
    expect read_file("out/retakes.csv") is some(later) and not later.contains("Eli")
  })
}

// The program wrote this before it had a roll call.
const earlier_decisions = `{"shots":[[{"at":"09:11:57","number":"0439"},`
  + `{"confirmed":{"card":"1013","at":"09:11:52","source":"split"}}],`
  + `[{"at":"09:12:01","number":"0440"},`
  + `{"confirmed":{"card":"1013","at":"09:11:52","source":"split"}}]],"retakes":["1004"]}`

test "earlier results keep their matches and marks, with no absence or sign-off" with scenarios {
  with_day(demo, () => {
    quit(start_monitor())
    write_file("out/decisions.json", earlier_decisions)
    process = start_monitor()
    expect not screen(process).contains("signed") and not screen(process).contains("recheck")
    quit(process)
    expect read_file("out/matches.csv")
      == no_matches + "0439,09:11:57,1013,Mateo García,1B\r\n0440,09:12:01,1013,Mateo García,1B\r\n"
    expect read_file("out/retakes.csv") is some(text)
      and text.contains("1004,Dev Patel,1A,marked for a retake")
      and not text.contains("absent")
  })
}

test "w saves nothing from a g that was refused, and all from one that wasn't" with scenarios {
  with_day(leaving_class, () => {
    process = start_with_clocks_agreed()
    process.type_text(find("eli") + good_to_go)
    expect shows(process, "1 not seen, starting with Eli.")
    leave_roll_call(process)
    process.type_text(save)
    expect shows(process, "Saved 0") and read_file("out/matches.csv") == no_matches

    process.type_text(find("eli") + absent + good_to_go)
    leave_roll_call(process)
    process.type_text(save)
    expect shows(process, "Saved 5") and shows_row(process, "A signed 3/5")
    expect read_file("out/matches.csv")
      == no_matches
        + "0002,09:01:08,1,Ann,A\r\n0003,09:01:11,1,Ann,A\r\n0004,09:01:38,2,Bo,A\r\n"
        + "0005,09:01:41,2,Bo,A\r\n0006,09:03:08,4,Dev,A\r\n"
    expect read_file("out/retakes.csv")
      == "\u{feff}card,name,class,reason\r\n3,Chloé,A,marked for a retake\r\n5,Eli,A,absent\r\n"
        + "8,Hal,B,shots not confirmed\r\n9,Ivy,B,card not scanned\r\n"
  })
}

test "g leaves discarded shots alone, and what it did outlasts a kill" with scenarios {
  with_day(leaving_class, () => {
    first = start_with_clocks_agreed()
    first.type_text(find("ann") + show_shots + right + discard)
    first.type_text(find("dev") + show_shots + discard)
    first.type_text(find("eli") + absent + good_to_go)
    expect shows(first, "Confirmed 3 shots. Marked 2 children for a retake.")

    second = crash_and_restart(first)
    expect shows_row(second, "A signed 2/5")
    second.type_text(find("ann") + show_shots)
    expect shows_row(second, "0002✓ 0003✗")
    second.type_text(find("dev") + show_shots)
    expect shows(second, "0006✗")
    quit(second)
    expect read_file("out/matches.csv")
      == no_matches + "0002,09:01:08,1,Ann,A\r\n0004,09:01:38,2,Bo,A\r\n0005,09:01:41,2,Bo,A\r\n"
    expect saved_in("out").retakes == Set.of(["3", "4"])
  })
}

test "g confirms nothing while the logs disagree with the typed difference" with scenarios {
  with_day(demo, () => {
    process = start_monitor()
    process.type_text(type_difference(each("-3:08", "2:57")) + find("hugo") + absent + good_to_go)
    expect shows(process, "Confirmed 0 shots: the clocks are a guess.")
    leave_roll_call(process)
    quit(process)
    expect read_file("out/matches.csv") == no_matches and saved_in("out").sign_offs.is_empty()
  })
}

test "a split outlasts a discarded blink, and a restart" with scenarios {
  with_day(Sample { scans: "09:00:00 1\n", shots: "09:00:08 0001\n" }, () => {
    first = start_with_clocks_agreed()
    first.type_text(home + split_for("bo"))
    expect shows(first, "Split off 1 shot for Bo.")
    append("shots.log", "09:00:12 0002\n09:00:15 0003\n")
    append("scans.log", "09:00:40 8\n")
    expect shows_row(first, "split Bo A 3")
    first.type_text(down + discard)
    expect shows_row(first, "0001✗ 0002 0003") and shows_row(first, "split Bo A 2 · ready")
    expect shows_row(first, "Ann A 0 ! no shots")

    second = crash_and_restart(first)
    expect shows_row(second, "split Bo A 2 · ready") and shows_row(second, "Ann A 0 ! no shots")
    second.type_text(home + confirm_ready)
    quit(second)
    expect read_file("out/matches.csv")
      == no_matches + "0002,09:00:12,2,Bo,A\r\n0003,09:00:15,2,Bo,A\r\n"
    expect retakes_in_a() == ["1,Ann,A,no shots"]
  })
}

test "g marks a latecomer whose split has only a discarded shot" with scenarios {
  with_day(Sample { scans: "09:00:00 1\n", shots: "09:00:08 0001\n09:00:40 0002\n" }, () => {
    process = start_with_clocks_agreed()
    process.type_text(
      find("bo") + absent + show_shots + split_for("bo") + down + discard + call_roll + good_to_go
    )
    expect shows(process, "Confirmed 1 shot. Marked 1 child for a retake. A is signed off.")
    leave_roll_call(process)
    quit(process)
    expect read_file("out/matches.csv") == no_matches + "0001,09:00:08,1,Ann,A\r\n"
    expect retakes_in_a() == ["2,Bo,A,marked for a retake"]
  })
}

// The camera is put forward by a minute after card 50.
fn log_changed_day(last_card: Int) {
  var scans = "", shots = "", now = 0
  for card in 1..=last_card {
    scans.add("{days.second(now)} {card}\n")
    shots.add("{days.second(now + if card <= 50 { 8 } else { 68 })} {card.zero_pad(4)}\n")
    now += 25 + card * card % 31
  }

  write_file("scans.log", scans)
  write_file("shots.log", shots)
  wait(500ms)
}

test "a clock that changes under a typed difference is warned of until another is typed"
    with scenarios {
  children = numbered_roster(100, i => if i < 50 { "A" } else { "B" })
  with_day(Sample { roster: children }, () => {
    var process = start_with_clocks_agreed()
    log_changed_day(50)
    process.type_text(call_roll + good_to_go)
    expect shows(process, "A is signed off.")
    leave_roll_call(process)
    log_changed_day(100)
    for _ in 0..2 {
      expect top_line(process).contains("A clock seems to have been changed")
      process.type_text(confirm_ready + call_roll + good_to_go)
      expect shows(process, "Roll call: B") and shows(process, "the clocks are a guess")
      process = crash_and_restart(process)
      expect saved_in("out").shots.size == 50 and saved_in("out").sign_offs == Set.of(["A"])
    }

    process.type_text(type_difference("1:00"))
    expect top_line(process).contains("Camera 1:00 ahead, set by hand")
    process = crash_and_restart(process)
    expect top_line(process).contains("Camera 1:00 ahead, set by hand")
    process.type_text(call_roll + good_to_go)
    expect shows(process, "Confirmed 50 shots. Marked 0 children for a retake. B is signed off.")
    leave_roll_call(process)
    quit(process)
    expect saved_matches() == List.filled_by(100, i => "{(i + 1).zero_pad(4)} {i + 1}")
  })
}

test "with a slow photographer, g leaves a long sitting and the empty one after it" with scenarios {
  with_day(slow_photographer, () => {
    process = start_monitor()
    expect top_line(process).contains("Camera about 0:35 ahead")
    process.type_text(call_roll + good_to_go)
    expect shows(process, "Confirmed 20 shots. Marked 0 children")
    expect shows(process, "2 unsettled, starting with Child 5.")
    leave_roll_call(process)
    process.type_text(save)
    expect shows(process, "Saved 20") and saved_in("out").sign_offs.is_empty()
    expect saved_matches() == two_shots_each[..8] + two_shots_each[12..]

    process.type_text(call_roll + show_shots + split_for_likeliest + call_roll + good_to_go)
    expect shows(process, "Confirmed 2 shots. Marked 0 children for a retake. A is signed off.")
    leave_roll_call(process)
    quit(process)
    expect saved_matches() == two_shots_each
  })
}

test "typing a disputed difference again overrules the logs, until it's changed" with scenarios {
  with_day(slow_photographer, () => {
    first = start_monitor()
    first.type_text(type_difference("0"))
    expect top_line(first).contains("Typed 0:00 ahead? Logs say 0:35 ahead")
    before = saved_in("out")
    first.type_text(call_roll + good_to_go)
    leave_roll_call(first)
    first.type_text(open_clock)
    wait(500ms)
    expect saved_in("out") == before and shows(first, "type it again to overrule the logs")
    first.type_text("0" + enter)
    expect top_line(first).contains("Camera 0:00 ahead, set by hand")

    second = crash_and_restart(first)
    expect top_line(second).contains("Camera 0:00 ahead, set by hand")
    second.type_text(call_roll + good_to_go)
    expect shows(second, "Confirmed 24 shots. Marked 0 children for a retake. A is signed off.")
    leave_roll_call(second)
    second.type_text(type_difference("0:05"))
    expect top_line(second).contains("Typed 0:05 ahead? Logs say 0:35 ahead")
    quit(second)
    expect saved_matches() == two_shots_each
  })
}

test "before the camera's log has arrived, g changes nothing and says why" with scenarios {
  with_day(Sample { scans: "09:00:00 1\n09:00:30 2\n09:01:00 8\n" }, () => {
    process = start_monitor()
    process.type_text(find("ann") + good_to_go)
    expect shows(process, "the clocks are a guess")
    process.type_text(undo)
    expect shows(process, "There's nothing to undo.")
    leave_roll_call(process)

    append("shots.log", "09:00:08 0001\n09:00:38 0002\n")
    wait(500ms)
    process.type_text(type_difference("0") + find("ann") + good_to_go)
    expect shows(process, "Confirmed 2 shots. Marked 0 children for a retake. A is signed off.")
    leave_roll_call(process)
    quit(process)
    expect retakes_in_a().is_empty()
  })
}

const matches_at_first_save = no_matches + "0001,09:00:08,1,Ann,A\r\n"
const folder_is_taken = "picture-day: another monitor is using that folder\n"

// Ann is confirmed, and both lists have just been saved.
fn with_saved_results(scene: fn(HostProcess)) {
  with_day(Sample { scans: "09:00:00 1\n", shots: "09:00:08 0001\n" }, () => {
    process = start_with_clocks_agreed()
    process.type_text(home + confirm + save)
    expect shows(process, "Saved 1 matched shot")
    scene(process)
  })
}

fn remove_results() {
  scenarios.main_host().edit_disk(disk => {
    disk.files.retain((path, _) => not path.starts_with("out/"))
    expect disk.folders.swap_remove("out") is not none
  })
}

fn result_files() -> List<Text?> {
  ["decisions.json", "matches.csv", "retakes.csv"].map(name => read_file("out/{name}"))
}

test "w makes the results folder again, and keeps a second monitor out" with scenarios {
  with_saved_results(process => {
    saved = result_files()
    remove_results()
    process.type_text(save)
    expect becomes_true(2s, () => result_files() == saved)
    expect run_command(arguments).stderr == folder_is_taken
    quit(process)
    quit(start_monitor())
    expect read_file("out/matches.csv") == matches_at_first_save
  })
}

test "w writes nothing in a folder that a second monitor has made" with scenarios {
  with_saved_results(first => {
    remove_results()
    _ = start_monitor()
    wait(500ms)
    theirs = result_files()
    first.type_text(save)
    expect shows(first, "NOT SAVED: another monitor") and not screen(first).contains("Saved")
    expect result_files() == theirs
  })
}

test "whatever became of the folder, the next save is kept there, and keeps others out"
    with scenarios {
  with_saved_results(process => {
    decided = read_file("out/decisions.json") else panic("it was saved")
    remove_results()
    match each("removed", "made by hand", "copied", "opened by mistake") {
      "made by hand" => write_file("out/notes.txt", "")
      "copied" => write_file("out/decisions.json", decided)
      "opened by mistake" => quit(start_monitor())
      else => {}
    }

    pressed = each(retake, save, save_and_quit, retake + save_and_quit)
    process.type_text(pressed)
    if pressed.ends_with(save_and_quit) {
      expect process.wait_for_exit(2s) == 0
    } else {
      wait(500ms)
      expect not screen(process).contains("NOT SAVED")
      expect run_command(arguments).stderr == folder_is_taken
      power_loss()
      wait(1s)
    }

    quit(start_monitor())
    expect read_file("out/matches.csv") == matches_at_first_save
    expect saved_in("out").retakes.has("1") == pressed.starts_with(retake)
  })
}

test "no save overwrites what a second monitor decided, even after it has quit" with scenarios {
  with_saved_results(first => {
    remove_results()
    second = start_monitor()
    second.type_text(home + discard + save)
    expect shows(second, "Saved 0")
    if each(true, false) { quit(second) }
    theirs = result_files()

    key = each(retake, save, save_and_quit)
    first.type_text(key)
    if key == save_and_quit {
      expect first.wait_for_exit(2s) == 1 and first.terminal_output().contains(`"number":"0001"`)
    } else {
      expect shows(first, "NOT SAVED") and not screen(first).contains("Saved")
    }

    wait(1s)
    expect result_files() == theirs
    if key != save_and_quit {
      remove_results()
      quit(first)
      expect read_file("out/matches.csv") == matches_at_first_save
    }
  })
}

test "a disk fault doesn't leave Saved on the screen either" with scenarios {
  with_saved_results(process => {
    set_disk_fault(each(:full, :error))
    process.type_text(save)
    expect shows(process, "NOT SAVED") and not screen(process).contains("Saved")
  })
}
