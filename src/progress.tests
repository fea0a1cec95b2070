import ./actions
import ./testing/days { scans_at, small_day }

test "each class counts its children by stage, and its flags" {
  var today = small_day([(0, "1"), (30, "2"), (60, "9"), (90, "1")], [8, 68])
  today.apply(:rule(actions.confirm(today.sittings[0])))
  found = classes(today)
    .map(class => (copy class.name, class.members.map(member => member.stage), class.flags))
  expect found == [
    ("1A", [:confirmed, :no_shots, :not_scanned], 1),
    ("2B", [:not_scanned], 0),
    ("Not on roster", [:unconfirmed], 1),
  ]
}

test "a child who sits twice counts once" {
  today = small_day([(0, "1"), (30, "2"), (60, "1")], [8, 38, 68])
  expect classes(today)[0].count(:unconfirmed) == 2
}

test "an absence counts just while the child has no sitting" {
  var today = small_day([(0, "1")], [8, 35])
  today.apply(:mark_absent("2", true))
  expect attendees(today)[1].stage is :absent
  today.apply(:rule(actions.split(today.sittings[0], 1, "2")))
  expect attendees(today)[1].stage is :confirmed
  expect today.undo() and attendees(today)[1].stage is :absent
  today.follow(scans_at([(0, "1"), (60, "2")]), today.shots)
  expect attendees(today)[1].stage is :no_shots
}

test "a child has the first standing that applies" {
  var today = small_day([(0, "1"), (30, "2"), (60, "1"), (90, "9")], [38, 68])
  for card in ["1", "2", "3", "9"] { today.apply(:mark_absent(card, true)) }
  expect attendees(today).map(child => child.standing) == [:open, :open, :absent, :not_seen, :open]
  today.apply(:rule(actions.confirm(today.sittings[2])))
  expect attendees(today)[0].standing is :done
  for card in ["1", "2", "3", "4", "9"] { today.apply(:mark_retake(card, true)) }
  expect attendees(today).map(child => child.standing)
    == [:retake, :open, :retake, :retake, :retake]
}
