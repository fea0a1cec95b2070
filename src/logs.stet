// Reads the scanner's log and the camera's. A line of either has a time of day, by that device's
// clock, and one word: the card that was scanned, or the number of the shot.
import time { TimeOfDay }
import ./daytime

pub data Scan { at: TimeOfDay, card: Text }

// A shot's number is kept as the camera wrote it, such as 0412 or IMG_0412.JPG. The numbers start
// again on a new memory card, so it takes both fields to identify a shot.
pub data Shot { at: TimeOfDay, number: Text }

pub data Problem { line: Int, kind: ProblemKind }

pub table ProblemKind | message: Str {
  unreadable          | "skipped, since it isn't a time and one word"
  unfinished          | "not read yet, since it has no line ending"
  out_of_order        | "the time goes backward. Was the clock changed?"
}

pub data Entries<T> { items: List<T> = [], problems: List<Problem> = [] }

pub fn read_scans(log: [u8]) -> Entries<Scan> { read_log(log, (at, card) => Scan { at, card }) }

pub fn read_shots(log: [u8]) -> Entries<Shot> { read_log(log, (at, number) => Shot { at, number }) }

// The children won't wait for a damaged line to be mended, so reading carries on past one.
fn read_log<T: Owned>(log: [u8], make: fn(TimeOfDay, Str) -> T) -> Entries<T> {
  var entries = Entries<T> {}, previous: TimeOfDay? = none
  lines = (log.strip_prefix("\u{feff}") else log).split('\n').list()
  for index, untrimmed in lines {
    text = untrimmed.trim()
    if text.is_empty() or text.starts_with("#") { continue }
    line = index + 1

    // The device may be halfway through writing this, and card 104 isn't card 1042.
    if line == lines.size {
      entries.problems.push(Problem { line, kind: :unfinished })
    } else if parse_line(text) is some((at, word)) {
      if previous is some(earlier) and daytime.between(earlier, at) < 0 {
        entries.problems.push(Problem { line, kind: :out_of_order })
      }

      entries.items.push(make(at, word))
      previous = at
    } else {
      entries.problems.push(Problem { line, kind: :unreadable })
    }
  }

  entries
}

fn parse_line(line: [u8]) -> (TimeOfDay, Text)? {
  text = try line.utf8()
  [clock, word] = text.words().list() else return none

  // A time without seconds is too coarse to match anything by.
  if clock.count(":") != 2 or word.char_list().any(char => char.is_unsafe_to_print()) {
    return none
  }

  (try TimeOfDay.parse(clock), word)
}
