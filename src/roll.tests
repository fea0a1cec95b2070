import ./actions
import ./helpers { small_day }

test "a child's confirmed shots are counted over all their sittings" {
  var today =
    small_day([(0, "1"), (30, "2"), (60, "1"), (90, "3"), (120, "1")], [8, 11, 38, 68, 128])
  for row in 0..3 { today.apply(:rule(actions.confirm(today.sittings[row]))) }
  expect ["1", "2", "3", "4"].map(card => confirmed_count(today.sittings, card)) == [3, 1, 0, 0]
}

test "a pause is between two shots of one sitting, and a tie goes to the earliest" {
  today = small_day([(0, "1"), (30, "2"), (60, "1")], [18, 20, 24, 38, 68, 72, 76])
  pause = longest_pause(today.sittings, sitting => sitting.child.card == "1")
  expect pause?.length == 4000 and pause?.place == Place { row: 0, shot: 2 }
  expect longest_pause(today.sittings, sitting => sitting.child.card == "2") is none
}
