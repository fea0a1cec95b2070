// Follows the two logs. Each is read whole whenever either changes: a day's log is small, and this
// way a line that somebody corrects is picked up too.
import io
import ./app { App }
import ./decisions
import ./log_problems { LogProblem }
import ./logs { Entries }

// `stats` is how the two files looked just before they were last read.
pub type Follower { scans: Path, shots: Path, stats: (io.Stat?, io.Stat?)? = none }

pub fn Follower.new(take scans: Path, take shots: Path) -> Follower { Follower { scans, shots } }

// If a log can't be read, what it last held stays on the screen, and the next call tries again.
pub fn Follower.catch_up(edit self, edit app: App) {
  claim decisions.are_alike(app.today.decisions, old app.today.decisions)

  // Whatever makes a stat fail is reported by the read below.
  stats = (io.stat(@scans) catch _ { none }, io.stat(@shots) catch _ { none })
  if @stats == stats { return }
  @stats = stats

  if stats is (some(scans), some(shots)) and scans.is_same_file(shots) {
    message = "Scans and shots are now the same file, so neither is read"
    return app.problems.note_reading([LogProblem { kind: :unread_log, message }])
  }

  known = copy app.today
  var found = List<LogProblem>()
  scans = read_log("Scans", @scans, logs.read_scans, edit found) else known.scans
  shots = read_log("Shots", @shots, logs.read_shots, edit found) else known.shots
  if found.any(problem => problem.kind is :unread_log) { @stats = none }
  app.problems.note_reading(found)
  if scans != known.scans or shots != known.shots {
    app.update((edit today) => today.follow(scans, shots))
  }
}

fn read_log<T: Owned>(
  title: Str,
  path: Path,
  parse: fn([u8]) -> Entries<T>,
  edit found: List<LogProblem>,
) -> List<T>? {
  contents = read_regular_file(path) catch e {
    found.push(LogProblem { kind: :unread_log, message: "{title}: {e}" })
    return none
  }

  entries = parse(contents)
  for problem in entries.problems {
    message = "{title}, line {problem.line}: {problem.kind.message}"
    found.push(LogProblem { kind: :bad_line, message })
  }

  entries.items
}

// Reading a pipe or a device could freeze the screen.
fn read_regular_file(path: Path) -> List<u8> {
  if io.stat(path) is some(stat) and stat.kind is not :file { fail io.error(path, :not_file) }
  io.read(path)
}
