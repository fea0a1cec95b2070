// What's wrong with the logs, as `l` lists it.
import ./day { Day }
import ./daytime

// The kinds go from the least pressing to the most. Some are found in reading the files, and the
// others in the Day, where a decision can change them too.
pub table Kind     | is_from_reading: Bool {
  repeated_numbers | false
  bad_line         | true
  conflict         | false
  unread_log       | true
}

pub data LogProblem { kind: Kind, message: Text }

// They're in order of kind, since only the last one is always on the screen.
pub type LogProblems { pub readonly all: List<LogProblem> = [] }

pub fn LogProblems.new(today: Day) -> LogProblems { LogProblems { all: find_in_day(today) } }

// Replaces the problems that the last reading found.
pub fn LogProblems.note_reading(edit self, take found: List<LogProblem>) {
  @all.retain(problem => not problem.kind.is_from_reading)
  @add(found)
}

// Replaces the problems that were found in the Day.
pub fn LogProblems.note_day(edit self, today: Day) {
  @all.retain(problem => problem.kind.is_from_reading)
  @add(find_in_day(today))
}

fn LogProblems.add(edit self, take found: List<LogProblem>) {
  @all.append(found)
  @all.sort_by_int(problem => Int(problem.kind))
}

fn find_in_day(today: Day) -> List<LogProblem> {
  var found = List<LogProblem>()
  if today.first_repeat() is some(at) {
    message = "Shots: numbers repeat from {daytime.to_text(at)}, so go by camera time"
    found.push(LogProblem { kind: :repeated_numbers, message })
  }

  for shot in today.skipped {
    message = "Shots: skipped {shot.number} at {shot.at}, since that number is already used"
    found.push(LogProblem { kind: :conflict, message })
  }

  logged = Set.of(today.shots)
  lost = today.decisions.shots.count((shot, _) => not logged.has(shot))
  if lost > 0 {
    message = "The log lacks {lost} of the decided shots. Are these another day's results?"
    found.push(LogProblem { kind: :conflict, message })
  }

  found
}
