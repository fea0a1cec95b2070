// Drives the real main on a simulated machine, where waiting takes no time. `with_day`, in
// main.tests, sets the machine up.
import json
import extra/tui
import server/scenarios { HostProcess, becomes_true, read_file, start_command, wait, write_file }
import /src/decisions { Decisions }
import ./keys { confirm, escape, home, save_and_quit, type_difference }
import ./session { has_row }

pub const arguments = "roster.csv scans.log shots.log out"

pub fn start_monitor(options: Str = "") -> HostProcess {
  process = start_command(arguments + options, has_terminal: true)
  expect shows(process, "Picture Day")
  process
}

pub fn start_with_clocks_agreed() -> HostProcess {
  process = start_monitor()
  process.type_text(type_difference("0"))
  expect shows(process, "set by hand")
  process
}

pub fn crash_and_restart(process: HostProcess) -> HostProcess {
  wait(1s)
  process.signal(:kill)
  wait(1s)
  start_monitor()
}

pub fn quit(process: HostProcess) {
  process.type_text(save_and_quit)
  expect process.wait_for_exit(2s) == 0
}

pub fn screen(process: HostProcess) -> Text {
  var pane = tui.Pane.new(80, 24, 0)
  _ = pane.push(process.terminal_output().bytes)
  pane.frame(0).text()
}

pub fn top_line(process: HostProcess) -> Text {
  wait(500ms)
  screen(process).lines()[0]
}

pub fn shows(process: HostProcess, text: Str) -> Bool {
  becomes_true(2s, () => screen(process).contains(text))
}

pub fn shows_row(process: HostProcess, words: Str) -> Bool {
  becomes_true(2s, () => has_row(screen(process), words))
}

// A key that came straight after Escape would be read as Alt and that key.
pub fn leave_roll_call(process: HostProcess) {
  expect shows(process, "Roll call")
  process.type_text(escape)
  expect becomes_true(2s, () => not screen(process).contains("Roll call"))
}

pub fn append(path: Str, text: Str) {
  before = read_file(path) else panic("the log exists")
  write_file(path, "{before}{text}")
}

pub fn saved_in(folder: Str) -> Decisions {
  json.decode_saved<Decisions>(read_file("{folder}/decisions.json") else panic("it was saved"))
}

// Such as "0001 7", for a shot and its card.
pub fn saved_matches() -> List<Text> {
  saved = read_file("out/matches.csv") else panic("it was saved")
  saved.lines()[1..].map(line => {
    cells = line.split(',').list()
    "{cells[0]} {cells[2]}"
  })
}

// The rows of retakes.csv for class A.
pub fn retakes_in_a() -> List<Text> {
  saved = read_file("out/retakes.csv") else panic("it was saved")
  saved.lines().filter(line => line.contains(",A,")).map(line => copy line)
}

pub const no_matches = "shot,camera_time,card,name,class\r\n"

// In the sample `two_sittings`, selects Ann and confirms her shots.
pub fn confirm_ann(process: HostProcess) {
  process.type_text(home + confirm)
  expect shows(process, "Confirmed 2 shots for Ann")
}

// What matches.csv has after that.
pub const anns_matches =
  "shot,camera_time,card,name,class\r\n0001,09:05:06,1,Ann,1A\r\n0002,09:05:09,1,Ann,1A\r\n"
