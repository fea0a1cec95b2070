import ./day { Day }
import ./testing/days { small_day }

// Ann and Ben take turns, with one shot each, at these changeovers in seconds.
fn paced_day(changeovers: [Int]) -> Day {
  var shots: List<Int> = [4]
  for seconds in changeovers { shots.push(shots[shots.size - 1] + seconds) }
  small_day(
    List.filled_by(shots.size, i => (shots[i] - 4, if i % 2 == 0 { "1" } else { "2" })),
    shots,
  )
}

fn limits_at(changeovers: [Int]) -> List<Millis> {
  paced_day(changeovers).sittings.map(sitting => sitting.long_pause)
}

test "a pause is long from half the usual changeover, and always past 10 seconds" {
  expect limits_at([9, 12, 400, 12, 8]) == List.filled(6, Millis(5999))
  expect limits_at([30, 30, 30, 30, 30]) == List.filled(6, Millis(10_000))
}

test "a few children don't set a pace" {
  expect limits_at([8, 8, 8, 8]) == List.filled(5, Millis(10_000))
}

test "a quick class is judged by its own pace from its first child to its last" {
  slow = List.filled(25, 30)
  found = limits_at(slow + List.filled(25, 10) + slow)
  expect found[25..=50].all(limit => limit == 4999)
  expect (found[..13] + found[63..]).all(limit => limit == 10_000)
}
