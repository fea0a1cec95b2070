import ./testing/days { at }

test "a difference takes the shorter way around midnight" {
  expect between(at("09:00:00"), at("09:00:05.250")) == 5250
  expect between(at("09:00:05"), at("09:00:00")) == -5000
  expect between(at("23:59:58"), at("00:00:03")) == 5000
  expect between(at("00:00:03"), at("23:59:58")) == -5000
}

test "adding the difference leads from one time to the other" (start: TimeOfDay, end: TimeOfDay) {
  expect start.plus(Duration.from_ms(between(start, end))) == end
}

expect to_text(at("09:03:07.900")) == "09:03:07"

expect [0, 7900, -187_000, 3_607_000].map(ms => length_text(ms))
  == ["0:00", "0:07", "3:07", "1:00:07"]

test "a difference can be typed in several ways" {
  expect parse_difference(each("3:07", "+3:07", "187", "0:03:07")) == 187_000
  expect parse_difference("-0:45") == -45_000 and parse_difference("23:00:00") == -3_600_000
  expect parse_difference(each("", "-", "3:7", "3:60", "1:00:00:00", "+-3", "3m", "9".repeat(19)))
    is none
}
