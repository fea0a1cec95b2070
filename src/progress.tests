import ./actions
import ./helpers { small_day }

test "each class counts its children by stage, and its flags" {
  var today = small_day([(0, "1"), (30, "2"), (60, "9"), (90, "1")], [8, 68])
  today.apply(:rule(actions.confirm(today.sittings[0])))
  found = classes(today)
    .map(class => (copy class.name, class.members.map(member => member.stage), class.flags))
  expect found == [
    ("1A", [:confirmed, :no_shots, :not_scanned], 1),
    ("2B", [:not_scanned], 0),
    ("Not on roster", [:unconfirmed], 1),
  ]
}

test "a child who sits twice counts once" {
  today = small_day([(0, "1"), (30, "2"), (60, "1")], [8, 38, 68])
  expect classes(today)[0].count(:unconfirmed) == 2
}
