// A Session runs the view with no terminal.
import extra/term_ui as ui
import /src/app { App }
import /src/day { Day }
import /src/decisions { Decisions }
import /src/logs
import /src/results
import /src/sittings { Limits }
import /src/view
import ./days { valid_roster }
import ./keys { home, type_difference }
import ./samples { Sample }

pub data Monitor { state: App, session: ui.Session }

pub fn Monitor.new(take today: Day) -> Monitor {
  var monitor = Monitor { state: App.new(today), session: ui.Session.new((80, 24)) }
  _ = monitor.screen()
  monitor
}

// A monitor of the sample, with 0 as the typed difference and the first sitting selected.
pub fn monitor_of(sample: Sample) -> Monitor {
  var monitor = Monitor(Day.new(valid_roster(sample.roster), Limits {}, Decisions.new()))
  _ = monitor.log(sample.scans, sample.shots)
  _ = monitor.press(type_difference("0") + home)
  monitor
}

// Types the keys, and returns the text on the screen.
pub fn Monitor.press(edit self, typed: Str) -> Text {
  @session.send_keys(typed, uses_alt: false)
  @session.render((edit provider) => with ui.View = edit provider { view.show(edit @state) }).text()
}

pub fn Monitor.screen(edit self) -> Text { @press("") }

// Adds lines to the two logs, and returns the screen.
pub fn Monitor.log(edit self, scans: Str, shots: Str) -> Text {
  @state.update((edit today) => {
    today.follow(
      today.scans + logs.read_scans(scans).items,
      today.shots + logs.read_shots(shots).items,
    )
  })

  @screen()
}

// Such as "0002 Ann".
pub fn Monitor.matches(self) -> List<Text> {
  results.matches(@state.today.decisions)
    .map(row => "{row.shot.number} {@state.today.roster.child(row.card).name}")
    .sorted()
}

pub fn Monitor.match_count(self) -> Int { results.matches(@state.today.decisions).size }

pub fn Monitor.retakes(self) -> List<Text> {
  results.lists(@state.today.value).retakes_csv.lines()[1..].map(line => copy line)
}

// Whether a line of the screen has these words in a row, however they're spaced.
pub fn has_row(screen: Str, words: Str) -> Bool {
  screen.lines().any(line => line.words().list().join(" ").contains(words))
}
