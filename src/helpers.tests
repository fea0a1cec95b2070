// Helpers that the tests share.
import random
import time { TimeOfDay }
import ./logs { Scan, Shot }

pub fn at(text: Str) -> TimeOfDay { TimeOfDay.parse(text) else panic("that isn't a time") }

// That many seconds after nine in the morning.
pub fn second(count: Int) -> TimeOfDay { at("09:00:00").plus(1s * count) }

// What the two devices would log on a made-up day, and which card's child is really in each shot.
pub data Simulated {
  scans: List<Scan> = [],
  shots: List<Shot> = [],
  subjects: Map<Text, Text> = Map(),
}

pub type Mishap = missed_scan | no_shots | early_scan

// Each kind of mishap happens to `mishap_percent` of the children.
pub fn simulate_day(
  seed: u64,
  children: Int,
  camera_ahead: Duration,
  mishap_percent: Int = 0,
) -> Simulated {
  var rng = random.new(seed), day = Simulated {}, now = 0
  for child in 0..children {
    card = "{child + 1}"
    mishap = Mishap.all.get(if mishap_percent > 0 { rng.below(100) / mishap_percent } else { -1 })
    scanned = if mishap == :early_scan { now - rng.between(0, 2) } else { now + rng.between(7, 20) }
    if mishap != :missed_scan { day.scans.push(Scan { at: second(scanned), card }) }
    now = max(scanned, now + 8) + rng.between(5, 12)
    if mishap == :no_shots { continue }

    for shot in 0..rng.between(2, 5) {
      if shot > 0 { now += rng.between(1, 5) }
      number = (day.shots.size + 1).zero_pad(4)
      day.shots.push(Shot { at: second(now).plus(camera_ahead), number })
      day.subjects[number] = card
    }

    if child % 25 == 24 { now += rng.between(60, 400) }  // The next class comes in.
  }

  day
}
