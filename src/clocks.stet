// Estimates the difference between the camera's clock and the scanner's, from the rhythm of the two
// logs. At the right difference, each card is scanned in a pause, shortly before a run of shots.
//
// Times here are whole seconds from the first line of their own log, and a *shift* is what's added
// to a card's time to put it among the shots.
import time { TimeOfDay }
import ./daytime { Millis }

// A shorter gap between two shots leaves no time for another child to sit down.
const min_pause = 7

// A card fits a pause if it's at least this far from the shots on both sides.
const clearance = 2

// A lead is the time from a card to its first shot. Many wrong shifts fit well if any lead is
// allowed, so the pairings are also judged by prompt leads alone.
const any_lead = 30
const prompt_lead = 10

// The logs only narrow the shift to a range. Within that, the quickest child's lead is taken to be
// this much more than the clearance.
const usual_slack = 3

// Two shifts that are this close pair the same cards with the same pauses.
const same_pairing = 10

// Being one child out would give everyone a neighbor's photo, so a shift has to fit at least this
// many more cards than another to be believed over it.
const min_advantage = 4

// This many of the latest cards are judged by themselves, to notice a clock that has been changed.
const recent_cards = 25

// So are stretches of these many cards, all through the day. A short one shows a change sooner, and
// a long one shows a smaller change.
const stretch_sizes: [Size; 3] = [12, 24, 48]

// Fewer lines than this that are out of order may just be strays, such as a scan added by hand.
const min_overlap = 3

pub type Certainty = sure | ambiguous | clock_changed

pub data Estimate { camera_ahead: Millis, certainty: Certainty }

// Returns none while either log is empty.
pub fn estimate(card_times: [TimeOfDay], shot_times: [TimeOfDay]) -> Estimate? {
  first_card = try card_times.first()
  first_shot = try shot_times.first()
  card_seconds = seconds_since(first_card, card_times)
  shot_seconds = seconds_since(first_shot, shot_times)
  cards = mark_cards(card_seconds.sorted())
  pauses = mark_pauses(shot_seconds.sorted())

  whole = judge(cards, pauses)
  recent = judge(cards.last_items(recent_cards), pauses.last_items(2 * recent_cards))
  has_changed = (recent.is_sure and (recent.shift - whole.shift).abs() > same_pairing)
    or has_odd_stretch(cards, pauses, whole.shift)
    or was_put_back(card_seconds)
    or was_put_back(shot_seconds)

  certainty: Certainty = if has_changed {
    :clock_changed
  } else if whole.is_sure {
    :sure
  } else {
    :ambiguous
  }

  Estimate {
    camera_ahead: daytime.shorter_way(daytime.between(first_card, first_shot) + whole.shift * 1000),
    certainty,
  }
}

data Judgment { shift: Int, is_sure: Bool }

fn judge(cards: [Mark], pauses: [Mark]) -> Judgment {
  best = best_pairing(cards, pauses, any_lead)
  prompt = best_pairing(cards, pauses, prompt_lead)

  // The first few cards often fit several pairings equally well, and then promptness is all that
  // there is to go by.
  if best.advantage <= 0 {
    is_as_good = count_fits(cards, pauses, any_lead).at(prompt.shift) == best.fits
    return Judgment { shift: if is_as_good { prompt.shift } else { best.shift }, is_sure: false }
  }

  is_backed_up = prompt.is_decisive() and (prompt.shift - best.shift).abs() <= same_pairing
  is_sure = best.fits_most(cards) and (best.is_decisive() or is_backed_up)
  Judgment { shift: best.shift, is_sure }
}

// Over half the cards can fit a wrong shift by chance, so one that fits the day as a whole may
// still be wrong for whole classes. This looks for a stretch of the day that another shift fits
// better.
fn has_odd_stretch(cards: [Mark], pauses: [Mark], shift: Int) -> Bool {
  for size in stretch_sizes {
    if cards.size < size { break }
    for start in 0..cards.size by size / 4 {
      first = min(start, cards.size - size)
      end = first + size

      // The pauses that the rest of the day accounts for are left out. Otherwise cards that have no
      // shots would fit some of those by chance.
      low = if first > 0 { count_until(pauses, cards[first].second + shift) } else { 0 }
      high = if end < cards.size {
        count_until(pauses, cards[end].second + shift)
      } else {
        pauses.size
      }

      if low < high and fits_another_shift(cards[first..end], pauses[low..high], shift) {
        return true
      }
    }
  }

  false
}

fn count_until(marks: [Mark], second: Int) -> Size {
  marks.partition_point(mark => mark.second <= second)
}

fn fits_another_shift(cards: [Mark], pauses: [Mark], shift: Int) -> Bool {
  fits = count_fits(cards, pauses, any_lead)
  peak = find_peak(fits)
  other = Pairing {
    shift: choose_shift(fits, peak),
    fits: peak.fits,
    advantage: peak.fits - fits.at(shift),
  }

  (other.shift - shift).abs() > same_pairing and other.fits_most(cards) and other.is_decisive()
}

// Whether the log goes back, and covers the same time again. That mixes two parts of the day.
fn was_put_back(logged: [Int]) -> Bool {
  seconds = Set.of(logged).keys()  // Lines that were written twice don't count.
  any i in 1..seconds.size {
    seconds[i - 1] - seconds[i] > same_pairing
      and seconds[i..].count(later => later < seconds[i - 1]) >= min_overlap
      and seconds[..i].count(earlier => seconds[i] < earlier < seconds[seconds.size - 1])
        >= min_overlap
  }
}

// The first line may be a test from the evening before, and the shorter way from there would cut
// the day in two. So this goes by way of the middle line.
fn seconds_since(start: TimeOfDay, times: [TimeOfDay]) -> List<Int> {
  middle = times[times.size / 2]
  times.map(at => (daytime.between(start, middle) + daytime.between(middle, at)).floor_div(1000))
}

// A card, or a shot that ends a pause. `room` is the longest lead that it allows.
data Mark { second: Int, room: Int }

// A card's first shot has to come before the next card.
fn mark_cards(seconds: [Int]) -> List<Mark> {
  marks = List.filled_by(seconds.size, i => {
    room = if i + 1 < seconds.size { seconds[i + 1] - seconds[i] - 1 } else { any_lead }
    Mark { second: seconds[i], room }
  })

  marks.filter(mark => mark.room >= clearance)
}

fn mark_pauses(seconds: [Int]) -> List<Mark> {
  marks = List.filled_by(seconds.size, i => {
    room = if i > 0 { seconds[i] - seconds[i - 1] - clearance } else { any_lead }
    Mark { second: seconds[i], room }
  })

  marks.filter(mark => mark.room + clearance >= min_pause)
}

// `advantage` is how many more cards fit than with a rival way of pairing cards with pauses.
data Pairing { shift: Int, fits: Int, advantage: Int }

fn Pairing.fits_most(self, cards: [Mark]) -> Bool { 4 * @fits >= 3 * cards.size }

// Chance alone makes some pairings fit better than others, and by more in longer logs.
fn Pairing.is_decisive(self) -> Bool {
  @advantage >= min_advantage and @advantage * @advantage >= @fits
}

fn best_pairing(cards: [Mark], pauses: [Mark], max_lead: Int) -> Pairing {
  fits = count_fits(cards, pauses, max_lead)
  peak = find_peak(fits)
  rival = find_peak(count_fits(cards, pauses, max_lead, without: peak.last_shift))
  Pairing { shift: choose_shift(fits, peak), fits: peak.fits, advantage: peak.fits - rival.fits }
}

// A few cards that were scanned early can pull the peak to where everyone else's first shot is too
// close to their card. So this picks the last shift near it whose neighbors fit best too.
fn choose_shift(fits: Fits, peak: Peak) -> Int {
  var best = peak.last_shift, best_score = 0
  for shift in peak.last_shift - peak.width - usual_slack..=peak.last_shift {
    var score = 0
    for step in -usual_slack..=usual_slack {
      score += fits.at(shift + step) * (usual_slack + 1 - step.abs())
    }

    if score >= best_score { (best, best_score) = (shift, score) }
  }

  best
}

// How many cards fit at each shift, starting with `first_shift`. None fit at any other.
data Fits { first_shift: Int, counts: List<Int> }

fn Fits.at(self, shift: Int) -> Int { @counts.get(shift - @first_shift) else 0 }

// Each card fits each pause over a range of shifts. The pairs that fit at the shift `without` are
// left out, which shows how well the logs can be explained in some other way.
fn count_fits(cards: [Mark], pauses: [Mark], max_lead: Int, without: Int? = none) -> Fits {
  // In a whole log, the last card and the first shot always have room.
  require not cards.is_empty() and not pauses.is_empty()

  first_shift = pauses[0].second - cards[cards.size - 1].second - max_lead
  last_shift = pauses[pauses.size - 1].second - cards[0].second
  var counts = List.filled(last_shift - first_shift + 1, 0)
  for card in cards {
    for pause in pauses {
      low = pause.second - card.second - min(min(card.room, pause.room), max_lead)
      high = pause.second - card.second - clearance
      if without is some(shift) and low <= shift <= high { continue }

      // Only the ends of the range are marked here. The running sum below fills it in.
      counts[low - first_shift] += 1
      counts[high + 1 - first_shift] -= 1
    }
  }

  for i in 1..counts.size { counts[i] += counts[i - 1] }
  Fits { first_shift, counts }
}

data Peak { fits: Int = 0, width: Int = 0, last_shift: Int = 0 }

// Finds the widest range of shifts at which the most cards fit. A tie goes to the last, since the
// latest card often has no shots yet, and the earliest shots are often tests.
fn find_peak(fits: Fits) -> Peak {
  var best = Peak {}, current = Peak {}
  for i, count in fits.counts {
    width = if count == current.fits { current.width + 1 } else { 1 }
    current = Peak { fits: count, width, last_shift: fits.first_shift + i }
    if (current.fits, current.width) >= (best.fits, best.width) { best = current }
  }

  best
}
