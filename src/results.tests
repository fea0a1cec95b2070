import ./actions
import ./testing/days { second, small_day }
import ./roster
import ./sittings { Limits }

test "confirmed shots are the matches, and everyone else needs a retake" {
  var today = small_day([(0, "1"), (30, "2"), (60, "3"), (90, "9")], [8, 11, 68])
  today.apply(:rule(actions.confirm(today.sittings[0])))
  saved = lists(today)
  expect saved.matches_csv.lines()
    == ["shot,camera_time,card,name,class", "s8,09:00:08,1,Ann,1A", "s11,09:00:11,1,Ann,1A"]
  expect saved.retakes_csv.lines() == [
    "card,name,class,reason",
    "2,Ben,1A,no shots",
    "3,Cy,1A,shots not confirmed",
    "4,Di,2B,card not scanned",
    "9,Card 9,Not on roster,no shots",
  ]
  expect saved.summary == "2 matched shots and 4 retakes (1 just not confirmed)"
}

test "a child who's marked for a retake keeps their matches" {
  var today = small_day([(0, "1")], [8])
  today.apply(:rule(actions.confirm(today.sittings[0])))
  today.apply(:mark_retake("1", true))
  expect lists(today).matches_csv.contains("Ann")
  expect lists(today).retakes_csv.contains("1,Ann,1A,marked for a retake")
}

test "a name can't break a row, or run as a formula" {
  listed = roster.parse("card,name,class\n1,\"Lee, Ann\",1A\n2,=SUM(A1),1A\n")
  rows =
    lists(Day.new(listed, Limits {}, Decisions.new())).retakes_csv.lines().map(line => copy line)
  expect rows[1..]
    == [`1,"Lee, Ann",1A,card not scanned`, `"2","'=SUM(A1)","1A","card not scanned"`]
}

test "matches are in the order that they were taken, even across the camera's midnight" {
  midnight = 15 * 3600
  var today = small_day([(midnight - 20, "1"), (midnight + 10, "2")], [midnight - 9, midnight + 18])
  for row in [1, 0] { today.apply(:rule(actions.confirm(today.sittings[row]))) }
  expect lists(today).matches_csv.lines()[1..]
    == ["s53991,23:59:51,1,Ann,1A", "s54018,00:00:18,2,Ben,1A"]
}

test "a marked card that isn't on the roster stays on the list when it leaves the log" {
  var today = small_day([(0, "9")], [])
  today.apply(:mark_retake("9", true))
  today.follow([], [])
  expect lists(today).retakes_csv.contains("9,Card 9,Not on roster,marked for a retake")
}

test "there's a warning just when the matches repeat a number" {
  var today = small_day([(0, "1"), (600, "2")], [8])
  today.follow(today.scans, today.shots + [Shot { at: second(608), number: "s8" }])
  today.apply(:rule(actions.confirm(today.sittings[0])))
  expect lists(today).warning is none
  today.apply(:rule(actions.confirm(today.sittings[1])))
  expect lists(today).warning is some(text) and text.contains("camera time")
}

test "an absent child is listed as that, unless they're marked for a retake or have a sitting" {
  var today = small_day([(0, "1")], [])
  for card in ["1", "2", "3"] { today.apply(:mark_absent(card, true)) }
  today.apply(:mark_retake("3", true))
  expect lists(today).retakes_csv.lines()[1..] == [
    "1,Ann,1A,no shots",
    "2,Ben,1A,absent",
    "3,Cy,1A,marked for a retake",
    "4,Di,2B,card not scanned",
  ]
}

test "an absent card stays on the list, though it isn't on the roster" {
  var today = small_day([], [])
  today.apply(:mark_absent("9", true))
  expect lists(today).retakes_csv.contains("9,Card 9,Not on roster,absent")
}
