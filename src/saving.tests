// When the decisions and the lists are saved, and that they outlast crashes and disk faults.
import server/scenarios { power_loss, read_file, set_disk_fault, start_command, wait, write_file }
import ./main { with_day }
import ./testing/keys {
  absent, call_roll, clear_difference, confirm, confirm_ready, ctrl_c, discard, down, escape, find,
  give_to_next, good_to_go, home, list_keys, list_problems, next_flag, open_clock, open_search,
  open_split, reopen, retake, save, save_and_quit, show_shots, sign_off, split_for,
  split_for_likeliest, type_difference, undo,
}
import ./testing/machine {
  anns_matches, append, arguments, confirm_ann, crash_and_restart, no_matches, quit, retakes_in_a,
  saved_in, screen, shows, shows_row, start_monitor, start_with_clocks_agreed,
}
import ./testing/samples { Sample, demo, two_sittings }

test "w saves both lists, and so does quitting" with scenarios {
  with_day(two_sittings, () => {
    process = start_monitor()
    confirm_ann(process)
    process.type_text(save)
    expect shows(process, "Saved 2 matched shots and 3 retakes (1 just not confirmed)")
    expect read_file("out/matches.csv") == anns_matches
    process.type_text(retake)
    quit(process)
    expect read_file("out/retakes.csv") is some(text)
      and text.contains("1,Ann,1A,marked for a retake")
  })
}

test "Ctrl-C or a signal saves both lists, with a decision that was just made" with scenarios {
  with_day(two_sittings, () => {
    process = start_monitor()
    confirm_ann(process)
    match each("ctrl-c", "term", "hup") {
      "ctrl-c" => process.type_text(ctrl_c)
      "term" => process.signal(:term)
      else => process.signal(:hup)
    }

    _ = process.wait_for_exit(2s)
    expect read_file("out/matches.csv") == anns_matches
    expect read_file("out/retakes.csv") is some(text) and text.contains("2,Ben,1A")
  })
}

test "decisions are saved while a dialog is open" with scenarios {
  with_day(two_sittings, () => {
    process = start_monitor()
    open_dialog = each(open_split, open_clock, list_problems, list_keys, call_roll, open_search)
    process.type_text(home + confirm + open_dialog)
    wait(500ms)
    expect shows(process, "close")
    process.signal(:kill)
    wait(1s)
    quit(start_monitor())
    expect read_file("out/matches.csv") == anns_matches
  })
}

test "decisions outlast a kill, a signal or a power cut" with scenarios {
  with_day(two_sittings, () => {
    process = start_monitor()
    confirm_ann(process)
    wait(500ms)
    match each("kill", "term", "power") {
      "kill" => process.signal(:kill)
      "term" => process.signal(:term)
      else => power_loss()
    }

    wait(1s)
    quit(start_monitor())
    expect read_file("out/matches.csv") == anns_matches
  })
}

test "a split outlasts a discarded blink, and a restart" with scenarios {
  with_day(Sample { scans: "09:00:00 1\n", shots: "09:00:08 0001\n" }, () => {
    first = start_with_clocks_agreed()
    first.type_text(home + split_for("bo"))
    expect shows(first, "Split off 1 shot for Bo.")
    append("shots.log", "09:00:12 0002\n09:00:15 0003\n")
    append("scans.log", "09:00:40 8\n")
    expect shows_row(first, "split Bo A 3")
    first.type_text(down + discard)
    expect shows_row(first, "0001✗ 0002 0003") and shows_row(first, "split Bo A 2 · ready")
    expect shows_row(first, "Ann A 0 ! no shots")

    second = crash_and_restart(first)
    expect shows_row(second, "split Bo A 2 · ready") and shows_row(second, "Ann A 0 ! no shots")
    second.type_text(home + confirm_ready)
    quit(second)
    expect read_file("out/matches.csv")
      == no_matches + "0002,09:00:12,2,Bo,A\r\n0003,09:00:15,2,Bo,A\r\n"
    expect retakes_in_a() == ["1,Ann,A,no shots"]
  })
}

table Action    | keys: Str {
  confirm       | next_flag + confirm
  confirm_class | next_flag + confirm_ready
  give          | next_flag + give_to_next
  discard       | next_flag + discard
  split         | next_flag + split_for_likeliest
  retake        | next_flag + retake
  reopen        | home + reopen
  absent        | find("yusuf") + absent + escape
  sign_off      | find("patel") + retake + show_shots + confirm_ready + find("hugo") + absent + sign_off + escape
  finish        | find("hugo") + absent + good_to_go + escape
  undo          | undo
  set_clock     | type_difference("3:01")
  clear_clock   | clear_difference
}

type FewActions = List<Action> where it.size <= 8

// Two monitors get the same keys, and one quits properly. The other has to end up with the same.
test "whatever was decided is there after a crash" (actions: FewActions, is_power_cut: Bool)
    with scenarios {
  set_time_limit(120s)
  with_day(demo, () => {
    crashing = start_monitor()
    steady = start_command("roster.csv scans.log shots.log steady", has_terminal: true)
    expect shows(steady, "Picture Day")
    for action in actions {
      for process in [crashing, steady] { process.type_text(action.keys) }
      wait(200ms)
    }

    wait(100ms)
    quit(steady)
    if is_power_cut { power_loss() } else { crashing.signal(:kill) }
    wait(1s)
    quit(start_monitor())
    for name in ["matches.csv", "retakes.csv"] {
      expect read_file("out/{name}") is some(text) and read_file("steady/{name}") == text
    }

    expect saved_in("out") == saved_in("steady")
  })
}

test "whatever fails during a save, the earlier decisions are kept" with scenarios {
  set_time_limit(120s)
  with_day(two_sittings, () => {
    first = start_monitor()
    confirm_ann(first)
    quit(first)

    simulate(() => {
      process = start_command(arguments, has_terminal: true)
      process.type_text(home + retake + save)
      wait(1s)
      process.signal(:kill)
      _ = process.wait_for_exit(1m)
    })

    quit(start_monitor())
    expect read_file("out/matches.csv") == anns_matches
  })
}

test "a full disk is shown, and the save is tried until it works" with scenarios {
  with_day(two_sittings, () => {
    process = start_monitor()
    set_disk_fault(:full)
    confirm_ann(process)
    process.type_text(save)
    expect shows(process, "NOT SAVED")
    set_disk_fault(:ok)
    expect shows(process, "Saved 2") and not screen(process).contains("NOT SAVED")
    expect read_file("out/matches.csv") == anns_matches
    quit(process)
  })
}

test "decisions that can't be saved at the end are printed" with scenarios {
  with_day(two_sittings, () => {
    process = start_monitor()
    set_disk_fault(:full)
    confirm_ann(process)
    process.type_text(save_and_quit)
    expect process.wait_for_exit(2s) == 1
    expect process.terminal_output().contains(`{"at":"09:05:09","number":"0002"}`)
  })
}

// The program wrote this before it had a roll call.
const earlier_decisions = `{"shots":[[{"at":"09:11:57","number":"0439"},`
  + `{"confirmed":{"card":"1013","at":"09:11:52","source":"split"}}],`
  + `[{"at":"09:12:01","number":"0440"},`
  + `{"confirmed":{"card":"1013","at":"09:11:52","source":"split"}}]],"retakes":["1004"]}`

test "earlier results keep their matches and marks, with no absence or sign-off" with scenarios {
  with_day(demo, () => {
    quit(start_monitor())
    write_file("out/decisions.json", earlier_decisions)
    process = start_monitor()
    expect not screen(process).contains("signed") and not screen(process).contains("recheck")
    quit(process)
    expect read_file("out/matches.csv")
      == no_matches + "0439,09:11:57,1013,Mateo García,1B\r\n0440,09:12:01,1013,Mateo García,1B\r\n"
    expect read_file("out/retakes.csv") is some(text)
      and text.contains("1004,Dev Patel,1A,marked for a retake")
      and not text.contains("absent")
  })
}
