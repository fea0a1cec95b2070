// picture-day ROSTER SCANS SHOTS RESULTS
//
// Pairs name card scans with camera shots, as the two logs grow.
import cli
import error
import io
import json
import screen_io { ScreenIo }
import terminal
import extra/term_ui as ui
import ./app { App }
import ./day { Day }
import ./daytime { Millis, Span }
import ./follower { Follower }
import ./roster { Roster }
import ./sittings { Limits }
import ./store { Store }
import ./view

// Pairs name card scans with camera shots. ROSTER is CSV with the columns card, name and class.
// Each line of SCANS is a time and a card, and each line of SHOTS is a time and a shot number.
// Your decisions, the matches and the list for retakes are saved in the folder RESULTS.
data Options {
  roster: cli.File,
  scans: cli.File,
  shots: cli.File,
  results: cli.File,
  margin: Limit = 3s,  // a shot this close to a card change waits for you
  long: Limit = 45s,  // flag a sitting that lasts longer than this
  pause: Limit?,  // flag a longer pause between two shots (default: 10s, or less at a quick pace)
}

type Limit = Duration where 0s <= it < 12h, "must be from 0s to under 12h"

Options is cli.Cli {
  roster as "ROSTER", scans as "SCANS", shots as "SHOTS", results as "RESULTS"
}

// The decisions only change through these, whose claims say how.
claim never uses Day.apply except [
  App.rule,
  App.toggle_retake,
  App.toggle_absent,
  App.toggle_sign_off,
  App.finish_class,
  App.set_clock,
]

claim never uses Day.undo except [App.undo]

const poll_interval = 250ms

// How long the program has to finish after a signal such as SIGTERM.
const time_to_stop = 5s

type Failure { message: LogLine }
type Monitor { app: App, logs: Follower, results: Store }

fn load_roster(path: Path) -> Roster {
  contents = io.read(path) catch e { fail Failure { message: "can't read the roster: {e}" } }
  roster.parse(contents) catch e { fail Failure { message: "can't use the roster: {e}" } }
}

// Cards would be matched as photos, and would fit so well that the estimate would be sure.
fn refuse_shared_log(options: Options) {
  is_same_file = io.is_same_file(options.scans.path(), options.shots.path()) catch e {
    fail Failure { message: "can't use the logs: {e}" }
  }

  // A log that isn't there yet has only its name. The Follower notices if two names become one
  // file.
  is_same_name = options.scans.text().trim_prefix("./") == options.shots.text().trim_prefix("./")
  if is_same_file or is_same_name {
    fail Failure { message: "SCANS and SHOTS are the same file, but each device has its own log" }
  }
}

fn lock_results(results: Store, options: Options) {
  {
    for input in [options.roster.path(), options.scans.path(), options.shots.path()] {
      if results.would_replace(input) {
        fail Failure { message: "the results would replace an input, so choose another folder" }
      }
    }

    results.lock()
  } catch e {
    fail match e {
      Failure(failure) => failure
      error.Error(refusal) => Failure { message: "{refusal}" }
      io.Error(fault) => Failure { message: "can't use the results folder: {fault}" }
    }
  }
}

fn Monitor.new(options: Options, take children: Roster, take results: Store) -> Monitor {
  limits = Limits {
    margin: Span(options.margin.ms()),
    long_sitting: Millis(options.long.ms()),
    long_pause: options.pause.map(pause => Millis(pause.ms())),
  }

  decided = results.load() catch e {
    fail Failure { message: "can't read the saved decisions: {e}" }
  }

  var monitor = Monitor {
    app: App.new(Day.new(children, limits, decided)),
    logs: Follower.new(options.scans.path(), options.shots.path()),
    results,
  }

  monitor.logs.catch_up(edit monitor.app)
  monitor
}

fn Monitor.show(edit self) {
  view.show(edit @app)
  if ui.every("poll", poll_interval) {
    @save()
    @logs.catch_up(edit @app)
  }

  // The timer is named after the latest scan, so each one starts it again.
  if @app.today.is_chair_taken and @app.today.scans.last() is some(scan) {
    if ui.after("chair {scan}", Duration.from_ms(@app.today.limits.long_sitting)) {
      @app.update((edit today) => today.free_chair())
    }
  }
}

// The class won't wait for a full disk, so work goes on after a failure, and the next call tries
// again.
fn Monitor.save(edit self) {
  {
    @results.save_decisions(@app.today.decisions)
    if @app.wants_lists { @app.report_saved_lists(@results.save_all(@app.today.value)) }
    @app.save_problem = none
  } catch e {
    @app.report_failed_save("{e}")
  }
}

fn run(options: Options) -> ui.Ending {
  children = load_roster(options.roster.path())
  refuse_shared_log(options)
  results = Store.new(options.results.path())
  lock_results(results, options)
  var monitor = Monitor.new(options, children, results)
  (ending, received) = terminal.full_screen(time_to_stop, screen => with ScreenIo = screen.io() {
    ui.run(edit monitor, (edit draft, edit provider) => with ui.View = edit provider {
      draft.show()
    })
  }) catch e {
    fail Failure { message: "can't use the terminal: {e}" }
  }

  // If a signal stopped the program, it exits by that signal once main has returned.
  if received is some(signal) { Signals.exit_with_signal(signal) }

  lists = monitor.results.save_all(monitor.app.today.value) catch e {
    Console.print(json.encode(monitor.app.today.decisions))
    fail Failure { message: "can't save, so what belongs in decisions.json is printed above: {e}" }
  }

  Console.print("Saved {lists.summary}.")
  if lists.warning is some(warning) { Console.print(warning) }
  ending
}

fn main() -> u8 {
  options = cli.read<Options>("picture-day") catch e { return cli.report(e) }
  ending = run(options) catch failure { return io.report(1, "picture-day: {failure.message}") }
  match ending {
    :quit => 0
    :interrupted => 130  // as a shell reports Ctrl-C
  }
}
