// Arithmetic on times of day. A device that's set to the wrong time zone can pass midnight in the
// middle of the school day, so times are always compared by the shorter way around the clock.
import time { TimeOfDay }

const half_day = 43_200_000
pub const full_day = 2 * half_day

// A difference between two times of day, in milliseconds.
pub type Millis = Int where -half_day <= it < half_day

// A length of time of under 12 hours, in milliseconds.
pub type Span = Int where 0 <= it < half_day

// Drops whole days from a difference.
pub fn shorter_way(ms: Int) -> Millis { (ms + half_day).floor_mod(full_day) - half_day }

// This is negative if `end` is the earlier one.
pub fn between(start: TimeOfDay, end: TimeOfDay) -> Millis {
  shorter_way(end.ms_since_midnight() - start.ms_since_midnight())
}

pub fn to_text(at: TimeOfDay) -> Text {
  "{at.hour.zero_pad(2)}:{at.minute.zero_pad(2)}:{at.second.zero_pad(2)}"
}

// Such as 0:07, 3:07 or 1:00:07, without a sign.
pub fn length_text(ms: Int) -> Text {
  seconds = ms.abs() / 1000
  tail = (seconds % 60).zero_pad(2)
  if seconds < 3600 { return "{seconds / 60}:{tail}" }
  "{seconds / 3600}:{(seconds / 60 % 60).zero_pad(2)}:{tail}"
}

// Reads a difference as a person types it: seconds, M:SS or H:MM:SS, with or without a sign.
pub fn parse_difference(text: Str) -> Millis? {
  unsigned = text.strip_prefix("-") else text.trim_prefix("+")
  parts = unsigned.split(':').list()
  if parts.size > 3 { return none }
  var seconds = 0
  for index, part in parts {
    number = Int(try u32.of(try part.parse_digits(10)))
    if index > 0 and (part.size != 2 or number >= 60) { return none }
    seconds = seconds * 60 + number
  }

  shorter_way(if text.starts_with("-") { -1000 * seconds } else { 1000 * seconds })
}
