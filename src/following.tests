// Following the two logs, and reporting what's wrong with them.
import server/scenarios { HostProcess, read_file, remove_file, wait, write_file }
import ./main { with_day }
import ./testing/keys { discard, reopen, undo }
import ./testing/machine { anns_matches, append, confirm_ann, quit, screen, shows, start_monitor }
import ./testing/samples { two_sittings }

test "it follows the logs, and flags the last card once its child has had time" with scenarios {
  with_day(two_sittings, () => {
    process = start_monitor()
    append("scans.log", "09:01:20 ")
    expect shows(process, "Scans, line 3: not read yet")
    append("scans.log", "4\n")
    expect shows(process, "2B: 1 to go") and shows(process, "0 to check")
    wait(45s)
    expect shows(process, "! no shots")
    append("shots.log", "09:06:26 0004\n")
    expect shows(process, "2B: 0 to go") and shows(process, "0 to check")
    quit(process)
  })
}

test "a corrected log is read afresh, and confirmed matches stay" with scenarios {
  with_day(two_sittings, () => {
    process = start_monitor()
    confirm_ann(process)
    write_file("scans.log", "09:00:00 3\n09:00:47 4\n")
    expect shows(process, "Di") and shows(process, "✓ confirmed")
    quit(process)
    expect read_file("out/matches.csv") == anns_matches
    expect read_file("out/retakes.csv") is some(text) and text.contains("2,Ben,1A,card not scanned")
  })
}

test "a log that goes away is reported, and followed again when it's back" with scenarios {
  with_day(two_sittings, () => {
    process = start_monitor()
    remove_file("scans.log")
    expect shows(process, "no such file") and shows(process, "1A: 1 to go")
    write_file("scans.log", "09:00:00 1\n09:00:47 2\n09:01:20 4\n")
    expect shows(process, "Di") and not screen(process).contains("no such file")
    append("shots.log", "09:06:06 0001\n")
    expect shows(process, "skipped 0001 at 09:06:06")
    quit(process)
  })
}

test "a log that goes away is reported, though the other has a damaged line" with scenarios {
  with_day(two_sittings, () => {
    append("shots.log", "oops\n")
    process = start_monitor()
    remove_file("scans.log")
    expect shows(process, "no such file")
    quit(process)
  })
}

test "a log that can't be read is on the screen, whatever else is wrong" with scenarios {
  with_day(two_sittings, () => {
    process = start_monitor()
    confirm_ann(process)
    append(
      each("scans.log", "shots.log"),
      each("oops\n", "09:07", "08:00:00 3\n", "09:06:00 0001\n", "09:07:00 0001\n"),
    )
    wait(500ms)
    remove_file(each("scans.log", "shots.log"))
    expect shows(process, "no such file")
    quit(process)
    expect shows(start_monitor(), "no such file")
  })
}

test "another day's decisions are pointed out" with scenarios {
  with_day(two_sittings, () => {
    first = start_monitor()
    confirm_ann(first)
    quit(first)
    write_file("shots.log", "10:00:00 0001\n")
    second = start_monitor()
    expect shows(second, "The log lacks 2 of the decided shots")
    quit(second)
  })
}

test "a shot that an undo leaves out again is reported" with scenarios {
  with_day(two_sittings, () => {
    process = start_monitor()
    confirm_ann(process)
    process.type_text(reopen)
    write_file("shots.log", "09:05:06 0001\n09:05:53 0002\n")
    wait(500ms)
    process.type_text(undo)
    expect shows(process, "l lists 2")
    quit(process)
  })
}

fn problems_shown(process: HostProcess) -> List<Text> {
  wait(500ms)
  screen(process).lines().filter(line => line.contains("l lists")).map(line => copy line)
}

test "after any keys, the problems are those that a fresh start would find" with scenarios {
  with_day(two_sittings, () => {
    process = start_monitor()
    confirm_ann(process)
    process.type_text(each("", reopen))
    write_file("shots.log", each("09:05:06 0001\n", "09:05:06 0001\n09:05:53 0002\n"))
    wait(500ms)
    process.type_text(each(reopen, undo, reopen + undo, discard))
    problems = problems_shown(process)
    quit(process)
    expect problems_shown(start_monitor()) == problems
  })
}
