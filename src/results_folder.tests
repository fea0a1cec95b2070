// A results folder that's damaged, removed, replaced or taken by another monitor.
import server/scenarios {
  HostProcess, becomes_true, power_loss, read_file, remove_file, run_command, set_disk_fault, wait,
  write_file,
}
import ./main { with_day }
import ./testing/keys { confirm, discard, home, retake, save, save_and_quit }
import ./testing/machine {
  anns_matches, arguments, confirm_ann, no_matches, quit, saved_in, screen, shows, start_monitor,
  start_with_clocks_agreed,
}
import ./testing/samples { Sample, two_sittings }

const folder_is_taken = "picture-day: another monitor is using that folder\n"

test "a second monitor can't use the same results" with scenarios {
  with_day(two_sittings, () => {
    first = start_monitor()
    expect run_command(arguments).stderr == folder_is_taken
    quit(first)
  })
}

test "neither damaged decisions nor an input are overwritten" with scenarios {
  with_day(two_sittings, () => {
    quit(start_monitor())
    expect run_command("out/retakes.csv scans.log shots.log out").stderr
      .contains("replace an input")
    write_file("out/decisions.json", "\{oops")
    expect run_command(arguments, has_terminal: true).exit_code == 1
    expect read_file("out/decisions.json") == "\{oops"
  })
}

test "quitting saves the decisions again if their file has gone" with scenarios {
  with_day(two_sittings, () => {
    process = start_monitor()
    confirm_ann(process)
    wait(500ms)
    remove_file("out/decisions.json")
    quit(process)
    quit(start_monitor())
    expect read_file("out/matches.csv") == anns_matches
  })
}

test "whichever result is lost, and whenever, the next run doesn't wipe the matches"
    with scenarios {
  with_day(two_sittings, () => {
    name = each("decisions.json", "matches.csv", "retakes.csv")
    (is_running, is_emptied) = (each(true, false), each(true, false))
    first = start_monitor()
    confirm_ann(first)
    first.type_text(save)
    expect shows(first, "Saved 2")
    if not is_running { quit(first) }
    if is_emptied { write_file("out/{name}", "") } else { remove_file("out/{name}") }
    if is_running { quit(first) }

    // Only the decisions can't be made again, once the monitor that knew them has gone.
    if name == "decisions.json" and not is_running {
      expect run_command(arguments).stderr.contains("can't read the saved decisions")
    } else {
      quit(start_monitor())
    }

    expect read_file("out/matches.csv") == anns_matches
  })
}

// Ann is confirmed, and both lists have just been saved.
fn with_saved_results(scene: fn(HostProcess)) {
  with_day(Sample { scans: "09:00:00 1\n", shots: "09:00:08 0001\n" }, () => {
    process = start_with_clocks_agreed()
    process.type_text(home + confirm + save)
    expect shows(process, "Saved 1 matched shot")
    scene(process)
  })
}

// What that leaves in matches.csv.
const matches_at_first_save = no_matches + "0001,09:00:08,1,Ann,A\r\n"

fn remove_results() {
  scenarios.main_host().edit_disk(disk => {
    disk.files.retain((path, _) => not path.starts_with("out/"))
    expect disk.folders.swap_remove("out") is not none
  })
}

fn result_files() -> List<Text?> {
  ["decisions.json", "matches.csv", "retakes.csv"].map(name => read_file("out/{name}"))
}

test "w makes the results folder again, and keeps a second monitor out" with scenarios {
  with_saved_results(process => {
    saved = result_files()
    remove_results()
    process.type_text(save)
    expect becomes_true(2s, () => result_files() == saved)
    expect run_command(arguments).stderr == folder_is_taken
    quit(process)
    quit(start_monitor())
    expect read_file("out/matches.csv") == matches_at_first_save
  })
}

test "w writes nothing in a folder that a second monitor has made" with scenarios {
  with_saved_results(first => {
    remove_results()
    _ = start_monitor()
    wait(500ms)
    theirs = result_files()
    first.type_text(save)
    expect shows(first, "NOT SAVED: another monitor") and not screen(first).contains("Saved")
    expect result_files() == theirs
  })
}

test "a disk fault doesn't leave Saved on the screen either" with scenarios {
  with_saved_results(process => {
    set_disk_fault(each(:full, :error))
    process.type_text(save)
    expect shows(process, "NOT SAVED") and not screen(process).contains("Saved")
  })
}

test "whatever became of the folder, the next save is kept there, and keeps others out"
    with scenarios {
  with_saved_results(process => {
    decided = read_file("out/decisions.json") else panic("it was saved")
    remove_results()
    match each("removed", "made by hand", "copied", "opened by mistake") {
      "made by hand" => write_file("out/notes.txt", "")
      "copied" => write_file("out/decisions.json", decided)
      "opened by mistake" => quit(start_monitor())
      else => {}
    }

    pressed = each(retake, save, save_and_quit, retake + save_and_quit)
    process.type_text(pressed)
    if pressed.ends_with(save_and_quit) {
      expect process.wait_for_exit(2s) == 0
    } else {
      wait(500ms)
      expect not screen(process).contains("NOT SAVED")
      expect run_command(arguments).stderr == folder_is_taken
      power_loss()
      wait(1s)
    }

    quit(start_monitor())
    expect read_file("out/matches.csv") == matches_at_first_save
    expect saved_in("out").retakes.has("1") == pressed.starts_with(retake)
  })
}

test "no save overwrites what a second monitor decided, even after it has quit" with scenarios {
  with_saved_results(first => {
    remove_results()
    second = start_monitor()
    second.type_text(home + discard + save)
    expect shows(second, "Saved 0")
    if each(true, false) { quit(second) }
    theirs = result_files()

    key = each(retake, save, save_and_quit)
    first.type_text(key)
    if key == save_and_quit {
      expect first.wait_for_exit(2s) == 1 and first.terminal_output().contains(`"number":"0001"`)
    } else {
      expect shows(first, "NOT SAVED") and not screen(first).contains("Saved")
    }

    wait(1s)
    expect result_files() == theirs
    if key != save_and_quit {
      remove_results()
      quit(first)
      expect read_file("out/matches.csv") == matches_at_first_save
    }
  })
}
