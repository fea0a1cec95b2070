// picture-day ROSTER SCANS SHOTS
//
// Pairs name card scans with camera shots, as the two logs grow.
import cli
import io
import screen_io { ScreenIo }
import terminal
import extra/term_ui as ui
import ./app { App }
import ./day { Day }
import ./daytime { Millis }
import ./decisions { Decisions }
import ./follower { Follower }
import ./roster { Roster }
import ./sittings { Limits }
import ./view

// Pairs name card scans with camera shots. ROSTER is CSV with the columns card, name and class.
// Each line of SCANS is a time and a card, and each line of SHOTS is a time and a shot number.
data Options {
  roster: cli.File,
  scans: cli.File,
  shots: cli.File,
  margin: Limit = 3s,  // a shot this close to a card change waits for you
  long: Limit = 45s,   // flag a sitting that lasts longer than this
  pause: Limit = 10s,  // flag a sitting with a longer pause between two shots
}

type Limit = Duration where 0s <= it < 12h, "must be from 0s to under 12h"

Options is cli.Cli { roster as "ROSTER", scans as "SCANS", shots as "SHOTS" }

const poll_interval = 250ms

// How long the program has to finish after a signal such as SIGTERM.
const time_to_stop = 5s

type Failure { message: LogLine }
type Monitor { app: App, logs: Follower }

fn load_roster(path: Path) -> Roster {
  contents = io.read(path) catch e { fail Failure { message: "can't read the roster: {e}" } }
  roster.parse(contents) catch e { fail Failure { message: "can't use the roster: {e}" } }
}

fn Monitor.new(options: Options) -> Monitor {
  limits = Limits {
    margin: Millis(options.margin.ms()),
    long_sitting: Millis(options.long.ms()),
    long_pause: Millis(options.pause.ms()),
  }

  var monitor = Monitor {
    app: App.new(Day.new(load_roster(options.roster.path()), limits, Decisions.new())),
    logs: Follower.new(options.scans.path(), options.shots.path()),
  }

  monitor.logs.catch_up(edit monitor.app)
  monitor
}

fn Monitor.show(edit self) {
  view.show(edit @app)
  if ui.every("poll", poll_interval) { @logs.catch_up(edit @app) }

  // The timer is named after the latest scan, so each one starts it again.
  if @app.today.is_chair_taken and @app.today.scans.last() is some(scan) {
    if ui.after("chair {scan}", Duration.from_ms(@app.today.limits.long_sitting)) {
      @app.update((edit today) => today.free_chair())
    }
  }
}

fn run(options: Options) -> ui.Ending {
  var monitor = Monitor.new(options)
  (ending, received) = terminal.full_screen(time_to_stop, screen => with ScreenIo = screen.io() {
    ui.run(edit monitor, (edit draft, edit provider) => with ui.View = edit provider {
      draft.show()
    })
  }) catch e {
    fail Failure { message: "can't use the terminal: {e}" }
  }

  // If a signal stopped the program, it exits by that signal once main has returned.
  if received is some(signal) { Signals.exit_with_signal(signal) }
  ending
}

fn main() -> u8 {
  options = cli.read<Options>("picture-day") catch e { return cli.report(e) }
  ending = run(options) catch failure { return io.report(1, "picture-day: {failure.message}") }
  match ending {
    :quit => 0
    :interrupted => 130  // as a shell reports Ctrl-C
  }
}
