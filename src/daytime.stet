// Arithmetic on times of day. A device that's set to the wrong time zone can pass midnight in the
// middle of the school day, so times are always compared by the shorter way around the clock.
import time { TimeOfDay }

const half_day = 43_200_000

// A difference between two times of day, in milliseconds.
pub type Millis = Int where -half_day <= it < half_day

// Drops whole days from a difference.
pub fn shorter_way(ms: Int) -> Millis { (ms + half_day).floor_mod(2 * half_day) - half_day }

// This is negative if `end` is the earlier one.
pub fn between(start: TimeOfDay, end: TimeOfDay) -> Millis {
  shorter_way(end.ms_since_midnight() - start.ms_since_midnight())
}

pub fn to_text(at: TimeOfDay) -> Text {
  "{at.hour.zero_pad(2)}:{at.minute.zero_pad(2)}:{at.second.zero_pad(2)}"
}

// Such as 0:07, 3:07 or 1:00:07, without a sign.
pub fn length_text(ms: Int) -> Text {
  seconds = ms.abs() / 1000
  tail = (seconds % 60).zero_pad(2)
  if seconds < 3600 { return "{seconds / 60}:{tail}" }
  "{seconds / 3600}:{(seconds / 60 % 60).zero_pad(2)}:{tail}"
}
