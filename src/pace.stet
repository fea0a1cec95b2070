// Works out how long a pause has to be to suggest a missed scan. The quicker the children follow
// each other, the shorter the pause that could hide one more of them.
//
// A *changeover* is the time from one sitting's last shot to the next one's first.
import ./daytime { Millis }
import ./matching { Group }

// A longer pause than this is suspicious at any pace.
const max_pause = 10_000

// The pace is judged by this many changeovers in a row, and isn't known from fewer than the least.
const sample_size = 12
const min_sample_size = 5

// For each group, the longest pause that isn't suspicious: just under half the usual changeover.
// Classes differ in pace, so this goes by the sittings before it or those after, whichever are
// quicker.
pub fn longest_pauses(groups: [Group]) -> List<Millis> {
  var changeovers = List<Int>(), passed = List<Size>()
  for i, group in groups {
    if i > 0 and changeover(groups[i - 1], group) is some(time) { changeovers.push(time) }
    passed.push(changeovers.size)
  }

  passed.map(count => {
    if changeovers.size < min_sample_size { return max_pause }
    usual = min(median_from(changeovers, count - sample_size), median_from(changeovers, count))
    min((usual - 1) / 2, max_pause)
  })
}

// There's none if either has no shots, or if shots that were given by hand put them out of order.
fn changeover(before: Group, after: Group) -> Int? {
  time = (try after.shots.first()).time - (try before.shots.last()).time
  if time > 0 { time } else { none }
}

// The median of the sample that begins at `start`, or of the nearest one that's complete.
fn median_from(changeovers: [Int], start: Int) -> Int {
  first = start.clamp(0, max(changeovers.size - sample_size, 0))
  sample = changeovers[first..].first_items(sample_size).sorted()
  sample[sample.size / 2]
}
