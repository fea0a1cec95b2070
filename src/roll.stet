// What the roll call says about a child's shots.
import ./daytime { Millis }
import ./sittings { Sitting }

// A shot, by its sitting's position and its own position in that.
pub data Place { row: Size, shot: Size }

// The place and the time are those of the shot that ends the pause.
pub data Pause { length: Int, place: Place, time: Millis }

pub fn confirmed_count(all: [Sitting], card: Str) -> Int {
  all.sum(sitting => {
    if sitting.child.card != card { return 0 }
    sitting.shots.count(placed => placed.status is :decided(:confirmed(_)))
  })
}

// Between two neighboring shots of one of the included sittings. A tie goes to the earliest.
pub fn longest_pause(all: [Sitting], is_included: fn(Sitting) -> Bool) -> Pause? {
  var pauses = List<Pause>()
  for row, sitting in all {
    if not is_included(sitting) { continue }
    for shot in 1..sitting.shots.size {
      length = sitting.pause_before(shot)
      pauses.push(Pause { length, place: Place { row, shot }, time: sitting.shots[shot].time })
    }
  }

  pauses.min_by(pause => (-pause.length, pause.time))
}
