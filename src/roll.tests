import ./actions
import ./testing/days { small_day }

test "a child's confirmed shots are counted over all their sittings" {
  var today =
    small_day([(0, "1"), (30, "2"), (60, "1"), (90, "3"), (120, "1")], [8, 11, 38, 68, 128])
  for row in 0..3 { today.apply(:rule(actions.confirm(today.sittings[row]))) }
  expect ["1", "2", "3", "4"].map(card => confirmed_count(today.sittings, card)) == [3, 1, 0, 0]
}

test "a pause is between two shots of one sitting, and a tie goes to the earliest" {
  today = small_day([(0, "1"), (30, "2"), (60, "1")], [18, 20, 24, 38, 68, 72, 76])
  pause = longest_pause(today.sittings, sitting => sitting.child.card == "1")
  expect pause?.length == 4000 and pause?.place == Place { row: 0, shot: 2 }
  expect longest_pause(today.sittings, sitting => sitting.child.card == "2") is none
}

test "the place to look is an open sitting, or else the longest pause, or else the latest sitting" {
  cards = [(0, "1"), (30, "2"), (60, "1"), (90, "2"), (120, "1")]
  var today = small_day(cards, [8, 10, 16, 38, 68, 98, 128, 130])
  (ann, ben) = (today.roster.child("1"), today.roster.child("2"))
  for row in [0, 1, 3] { today.apply(:rule(actions.confirm(today.sittings[row]))) }
  expect place_to_look(today.sittings, ann) == Place { row: 2, shot: 0 }
  for row in [2, 4] { today.apply(:rule(actions.confirm(today.sittings[row]))) }
  expect place_to_look(today.sittings, ann) == Place { row: 0, shot: 2 }
  expect place_to_look(today.sittings, ben) == Place { row: 3, shot: 0 }
}

test "in an open sitting, it's the shot that waits" {
  today = small_day([(0, "1"), (30, "2")], [8, 28])
  expect place_to_look(today.sittings, today.roster.child("1")) == Place { row: 0, shot: 1 }
}

test "with no sitting, it's the earliest of the longest pauses in the child's own class" {
  today = small_day([(0, "4"), (40, "2"), (70, "1")], [8, 28, 48, 50, 55, 78, 83])
  expect place_to_look(today.sittings, today.roster.child("3")) == Place { row: 1, shot: 2 }
}
