// What the roll call says about a child's shots, and where it sends the assistant to look.
import ./daytime { Millis }
import ./roster { Child }
import ./sittings { Sitting }

// A shot, by its sitting's position and its own position in that.
pub data Place { row: Size, shot: Size }

// The place and the time are those of the shot that ends the pause.
pub data Pause { length: Int, place: Place, time: Millis }

pub fn confirmed_count(all: [Sitting], card: Str) -> Int {
  all.sum(sitting => {
    if sitting.child.card != card { return 0 }
    sitting.shots.count(placed => placed.status is :decided(:confirmed(_)))
  })
}

// Between two neighboring shots of one of the included sittings. A tie goes to the earliest.
pub fn longest_pause(all: [Sitting], is_included: fn(Sitting) -> Bool) -> Pause? {
  var pauses = List<Pause>()
  for row, sitting in all {
    if not is_included(sitting) { continue }
    for shot in 1..sitting.shots.size {
      length = sitting.pause_before(shot)
      pauses.push(Pause { length, place: Place { row, shot }, time: sitting.shots[shot].time })
    }
  }

  pauses.min_by(pause => (-pause.length, pause.time))
}

// A child who has no sitting may be hidden in a classmate's, after a missed scan.
pub fn place_to_look(all: [Sitting], child: Child) -> Place? {
  latest = all.find_last_where(sitting => sitting.child.card == child.card)
    else return longest_pause(all, sitting => sitting.child.class == child.class)?.place
  open = all.find_where(sitting => sitting.child.card == child.card and sitting.state.is_open())
  if open is some(row) { return Place { row, shot: all[row].first_doubt() } }
  longest_pause(all, sitting => sitting.child.card == child.card)?.place
    else Place { row: latest, shot: 0 }
}
