// The steps and the checks that the random runs share.
import random
import /src/day { Day }
import /src/logs { Shot }
import /src/results
import ./days { at }
import ./keys

pub table Key   | text: Str {
  up            | keys.up
  down          | keys.down
  right         | keys.right
  next_flag     | keys.next_flag
  confirm       | keys.confirm
  confirm_class | keys.confirm_ready
  to_previous   | keys.give_to_previous
  keep          | keys.keep
  to_next       | keys.give_to_next
  discard       | keys.discard
  split         | keys.split_for_likeliest + keys.escape
  retake        | keys.retake
  reopen        | keys.reopen
  undo          | keys.undo
}

pub fn draw_key(edit rng: random.Rng) -> Key { Key.all[rng.below(Key.all.size)] }

pub type Few = Int where 0 <= it <= 12
pub type Step = press(Key) | cut_logs(scans: Few, shots: Few) | set_clock(Few?)

// Returns the card that each shot is confirmed for, going by the rows on the screen.
pub fn confirmed_on_screen(today: Day) -> Map<Shot, Text> {
  var owners = Map<Shot, Text>(), seen = Set<Shot>()
  for sitting in today.sittings {
    for placed in sitting.shots {
      expect seen.add(placed.shot)
      if placed.status is :decided(:confirmed(_)) { owners[placed.shot] = sitting.child.card }
    }
  }

  expect today.sittings.is_empty() or today.shots.all(shot => {
    seen.has(shot) or (today.skipped.has(shot) and seen.any(other => other.number == shot.number))
  })

  owners
}

pub fn csv_rows(text: Str) -> List<List<Text>> {
  text.lines()[1..].map(line => line.split(',').map(cell => copy cell))
}

pub fn check_lists(today: Day) {
  owners = confirmed_on_screen(today)
  lists = results.lists(today)
  matched = csv_rows(lists.matches_csv)
  retakes = csv_rows(lists.retakes_csv)
  expect matched.size == owners.size
  expect matched.all(row => owners.get(Shot { at: at(row[1]), number: row[0] }) == row[2])
  for child in today.roster.children + today.sittings.map(sitting => sitting.child) {
    expect matched.any(row => row[2] == child.card) or retakes.any(row => row[0] == child.card)
  }
}
