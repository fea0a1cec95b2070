// A camera that starts its numbers again on a new memory card.
import server/scenarios { read_file, write_file }
import ./main { with_day }
import ./testing/keys {
  confirm_ready, discard, down, escape, home, list_problems, reopen, save, undo,
}
import ./testing/machine {
  append, no_matches, quit, screen, shows, shows_row, start_monitor, start_with_clocks_agreed,
}
import ./testing/samples { Sample }

const first_card_shots = "09:00:08 0001\n09:00:11 0002\n09:00:38 0003\n"
const second_card_shots = "09:10:08 0001\n09:10:11 0002\n"

// The memory card is changed between Bo and Chloé.
const new_memory_card = Sample {
  roster: "card,name,class\n1,Ann,A\n2,Bo,A\n3,Chloé,A\n4,Dev,A\n",
  scans: "09:00:00 1\n09:00:30 2\n09:10:00 3\n09:10:30 4\n",
  shots: first_card_shots,
}

const first_card_matches =
  no_matches + "0001,09:00:08,1,Ann,A\r\n0002,09:00:11,1,Ann,A\r\n0003,09:00:38,2,Bo,A\r\n"

test "after a new memory card, shots with the same numbers are matched" with scenarios {
  with_day(new_memory_card, () => {
    process = start_with_clocks_agreed()
    append("shots.log", second_card_shots)
    expect shows_row(process, "Chloé A 2 · ready")
    expect shows(process, "l lists 1") and shows(process, "numbers repeat from 09:10:08")
    process.type_text(confirm_ready)
    expect shows(process, "Confirmed 5 shots")
    process.type_text(save)
    expect shows(process, "Saved 5 matched shots and 1 retake.")
    expect shows(process, "tell those photos apart by camera time.")
    expect read_file("out/matches.csv")
      == first_card_matches + "0001,09:10:08,3,Chloé,A\r\n0002,09:10:11,3,Chloé,A\r\n"
    expect read_file("out/retakes.csv") == "\u{feff}card,name,class,reason\r\n4,Dev,A,no shots\r\n"
    quit(process)
    expect process.terminal_output().trim_end().ends_with("tell those photos apart by camera time.")
  })
}

test "shots that share a number are decided, undone and saved apart" with scenarios {
  with_day(new_memory_card, () => {
    append("shots.log", second_card_shots)
    first = start_with_clocks_agreed()
    first.type_text(confirm_ready + home + down + down + discard)
    expect shows_row(first, "0001✗ 0002✓") and shows_row(first, "Ann A 2 ✓ confirmed")
    first.type_text(home + reopen)
    expect shows_row(first, "Ann A 2 · ready") and shows_row(first, "Chloé A 1 ✓ confirmed")
    first.type_text(undo)
    quit(first)

    second = start_monitor()
    second.type_text(home + down + down)
    expect shows_row(second, "0001✗ 0002✓")
    quit(second)
    expect read_file("out/matches.csv") == first_card_matches + "0002,09:10:11,3,Chloé,A\r\n"
  })
}

test "within 60 seconds, a number is the same photo logged twice" with scenarios {
  with_day(new_memory_card, () => {
    process = start_with_clocks_agreed()
    append("shots.log", "09:01:08 0001\n")
    expect shows(process, "skipped 0001 at 09:01:08") and shows(process, "l lists 1")
    expect shows_row(process, "Bo A 1")
    write_file("shots.log", first_card_shots + "09:01:09 0001\n")
    expect shows_row(process, "Bo A 2") and not screen(process).contains("skipped")
    quit(process)
  })
}

test "a number is skipped while the log has lost the line that was decided" with scenarios {
  with_day(new_memory_card, () => {
    process = start_with_clocks_agreed()
    process.type_text(confirm_ready)
    expect shows(process, "Confirmed 3 shots")
    write_file("shots.log", "09:10:08 0001\n")
    expect shows(process, "l lists 2") and shows_row(process, "Chloé A 0 ! no shots")
    process.type_text(save + list_problems)
    expect shows(process, "skipped 0001 at 09:10:08")
    process.type_text(escape)
    expect shows(process, "Saved 3") and not screen(process).contains("camera time")
    expect read_file("out/matches.csv") == first_card_matches
    write_file("shots.log", first_card_shots + "09:10:08 0001\n")
    expect shows_row(process, "Chloé A 1 · ready")
    quit(process)
  })
}

test "the entry for repeated numbers doesn't hide a damaged line" with scenarios {
  with_day(new_memory_card, () => {
    append("shots.log", second_card_shots + "oops\n")
    process = start_monitor()
    expect shows(process, "Shots, line 6: skipped") and shows(process, "l lists 2")
    process.type_text(list_problems)
    expect shows(process, "numbers repeat from 09:10:08")
  })
}
