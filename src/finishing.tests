// Compares what g decides with who was really in each shot.
import random
import ./testing/days { Pace, Simulated, empty_day, simulate_day }

const children = 75

fn finish_every_class(edit today: Day) {
  for index in 0..progress.classes(today).size {
    today.apply(:finish(plan(today, progress.classes(today)[index]).finish))
  }
}

// Some cards are scanned just after their child's last shot, though never two in a row. One of them
// is the first of the second class. Returns how many there are.
fn scan_late(edit made: Simulated, edit rng: random.Rng) -> Int {
  var count = 0
  for index in 1..children by 2 {
    if index != 25 and rng.below(4) > 0 { continue }
    last = made.until_child(index + 1).shots.last()?.at else panic("everyone has shots")
    made.scans[index].at = last.plus(1s * rng.between(1, 4))
    count += 1
  }

  count
}

test "with late scans, g gives no shot to the wrong child, and settles all but the pairs" {
  pace = each(Pace.usual, Pace.brisk, Pace.slow)
  for seed in 0..20 {
    var rng = random.new(u64(seed)), made = simulate_day(u64(seed), children, 0s, paces: [pace])
    late = scan_late(edit made, edit rng)
    var today = empty_day(children)
    today.apply(today.typing(0))
    today.follow(made.scans, made.shots)
    today.apply(today.typing(0))  // So many late scans can make the estimate dispute it.
    finish_every_class(edit today)
    for shot, verdict in today.decisions.shots {
      expect verdict.sitting()?.card == made.subjects[shot.number]
    }

    // Shots that wait don't make a sitting long, so a child who has no others is in no pair.
    var unpaired = Set.of(made.subjects.values())
    for placed in today.sittings.flat_map(sitting => copy sitting.shots) {
      if placed.status is not :waiting(_) {
        unpaired.swap_remove(made.subjects[placed.shot.number])
      }
    }

    expect today.decisions.retakes == unpaired
    expect progress.attendees(today).count(attendee => attendee.standing.is_unsettled)
      == 2 * late - unpaired.size
  }
}
