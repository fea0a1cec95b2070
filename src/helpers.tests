// Helpers that the tests share.
import time { TimeOfDay }

pub fn at(text: Str) -> TimeOfDay { TimeOfDay.parse(text) else panic("that isn't a time") }
