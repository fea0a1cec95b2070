import ./testing/days { Device, Pace, Simulated, second, simulate_day }
import ./logs { Scan, Shot }

fn estimate_day(day: Simulated) -> Estimate {
  estimate(day.scans.map(scan => scan.at), day.shots.map(shot => shot.at))
    else panic("both logs have lines")
}

fn error_ms(found: Estimate, camera_ahead: Duration) -> Int {
  daytime.shorter_way(found.camera_ahead - camera_ahead.ms()).abs()
}

test "there's no estimate until both logs have a line" {
  expect estimate([], [second(1)]) is none and estimate([second(1)], []) is none
}

test "one card and one shot give a guess" {
  expect estimate([second(0)], [second(100)])
    == Estimate { camera_ahead: 95_000, certainty: :ambiguous }
}

test "the first guess allows for test shots, and for a card whose shots are still to come" {
  expect estimate([second(0), second(47)], [second(100)])?.camera_ahead == 95_000
  expect estimate([second(0)], [second(20), second(100)])?.camera_ahead == 95_000
}

test "a class is enough to find any difference, even across the camera's midnight" {
  camera_ahead = each(0s, 187s, -45s, 1h, -9h - 5m, 12h)
  for seed in 0..20 {
    found = estimate_day(simulate_day(u64(seed), 25, camera_ahead))
    expect found.certainty is :sure and error_ms(found, camera_ahead) <= 4000
  }
}

test "an estimate that's sure is right, at any point in a day with mishaps" {
  for seed in 0..200 {
    for children in [3, 5, 8, 12, 18, 30, 60] {
      day = simulate_day(u64(seed), children, 187s, mishap_percent: 5)
      if day.scans.is_empty() or day.shots.is_empty() { continue }
      found = estimate_day(day)
      expect found.certainty is not :sure or error_ms(found, 187s) <= 8000
      expect children < 60 or found.certainty is :sure
    }
  }
}

test "an estimate that's sure is right at the other paces too" {
  pace = each(Pace.brisk, Pace.quick, Pace.slow)
  for seed in 0..50 {
    for children in [5, 12, 30, 100] {
      day = simulate_day(u64(seed), children, 187s, mishap_percent: 5, paces: [pace])
      found = estimate_day(day)
      expect found.certainty is not :sure or error_ms(found, 187s) <= 8000
      expect children < 100 or found.certainty is :sure
    }
  }
}

test "a perfectly steady rhythm could be one child out, so it's never sure" {
  cards = List.filled_by(50, i => second(30 * i))
  shots = List.filled_by(100, i => second(30 * (i / 2) + 8 + i % 2 * 3))
  expect estimate(cards, shots)?.certainty == :ambiguous
}

test "logs of two different days aren't taken to match" {
  children = each(10, 25, 200)
  for seed in 0..100 {
    shots = simulate_day(u64(seed + 1000), children, 0s).shots
    mixed = Simulated { scans: simulate_day(u64(seed), children, 0s).scans, shots }
    expect estimate_day(mixed).certainty is not :sure
  }
}

test "a camera whose clock was moved a class ago is noticed" {
  for seed in 0..20 {
    var day = simulate_day(u64(seed), 200, 187s)
    for edit shot in day.shots {
      if day.subjects[shot.number].to_int() is some(card) and card > 175 {
        shot.at = shot.at.plus(70s)
      }
    }

    expect estimate_day(day).certainty is :clock_changed
  }
}

test "a difference is hardly ever sure if two classes had another, wherever they come in the day" {
  set_time_limit(120s)
  var days = 0, missed = 0
  for pace in Pace.all {
    for device in Device.all {
      for amount in [40s, -70s, 187s, -15m, 1h, -1h] {
        for first in [0, 100, 200] {
          days += 1
          var day = simulate_day(u64(days), 250, 187s, mishap_percent: 2, paces: [pace])
          day.change_clock(device, first, amount)
          day.change_clock(device, first + 50, amount * -1)
          if estimate_day(day).certainty is :sure { missed += 1 }
        }
      }
    }
  }

  // The rhythm is only evidence, and now and then it doesn't show a change.
  expect missed <= days / 50
}

test "a clock that was put back by minutes during a class is noticed, even in the first" {
  (device, after) = (each(Device.all), each(5, 10, 20))
  for seed in 0..10 {
    var day = simulate_day(u64(seed), 100, 187s)
    day.change_clock(device, after, -5m)
    expect estimate_day(day).certainty is :clock_changed
  }
}

test "lines that are repeated, added late or left from the day before aren't a changed clock" {
  day = simulate_day(1, 100, 187s)
  left_over = List.filled_by(5, i => Shot { at: second(9 * 3600 + i), number: "test{i}" })
  for changed in [
    Simulated { ..day, scans: day.scans + day.scans, shots: day.shots + day.shots },
    Simulated {
      ..day,
      scans: day.scans[..40] + day.scans[41..60] + [day.scans[40]] + day.scans[60..],
    },
    Simulated { ..day, shots: left_over + day.shots },
  ] {
    expect estimate_day(changed).certainty is :sure
  }
}

test "mishaps, a change of pace and a log with a part missing aren't taken for a changed clock" {
  set_time_limit(120s)
  pace = each(Pace.all)
  for seed in 0..20 {
    day = simulate_day(u64(seed), 200, 187s, mishap_percent: 5, paces: [pace, :slow, :quick])
    expect estimate_day(day).certainty is :sure

    first = [0, 90, 185][seed % 3]
    (before, after) = (day.until_child(first), day.until_child(first + 15))
    scans = day.scans[..before.scans.size] + day.scans[after.scans.size..]
    shots = day.shots[..before.shots.size] + day.shots[after.shots.size..]
    expect estimate_day(Simulated { ..day, scans }).certainty is not :clock_changed
    expect estimate_day(Simulated { ..day, shots }).certainty is not :clock_changed
  }
}

test "a test shot at half past nine the evening before doesn't spoil the estimate" {
  var day = simulate_day(1, 100, 187s)
  day.shots.insert(0, Shot { at: second(1800 - 12 * 3600), number: "test" })
  found = estimate_day(day)
  expect found.certainty is :sure and error_ms(found, 187s) <= 4000
}

test "one stray line at the top of a log changes nothing, whatever its time" (
  at: TimeOfDay,
  device: Device,
) {
  var day = simulate_day(1, 200, 187s)
  match device {
    :camera => day.shots.insert(0, Shot { at, number: "stray" })
    :scanner => day.scans.insert(0, Scan { at, card: "stray" })
  }

  found = estimate_day(day)
  expect found.certainty is :sure and error_ms(found, 187s) <= 4000
}

test "any times at all, in any order, can be estimated" (
  cards: List<TimeOfDay>,
  shots: List<TimeOfDay>,
) {
  expect (estimate(cards, shots) is none) == (cards.is_empty() or shots.is_empty())
}
