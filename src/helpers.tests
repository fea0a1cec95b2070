// Helpers that the tests share.
import random
import time { TimeOfDay }
import ./day { Day }
import ./decisions { Decisions }
import ./logs { Scan, Shot }
import ./roster
import ./sittings { Limits }

pub fn at(text: Str) -> TimeOfDay { TimeOfDay.parse(text) else panic("that isn't a time") }

// That many seconds after nine in the morning.
pub fn second(count: Int) -> TimeOfDay { at("09:00:00").plus(1s * count) }

// What the two devices would log on a made-up day, and which card's child is really in each shot.
pub data Simulated {
  scans: List<Scan> = [],
  shots: List<Shot> = [],
  subjects: Map<Text, Text> = Map(),
  // The cards of the children who had a mishap, and of those whose sittings that disturbs.
  affected: Set<Text> = Set(),
}

pub type Mishap = missed_scan | no_shots | early_scan

// Each kind of mishap happens to `mishap_percent` of the children.
pub fn simulate_day(
  seed: u64,
  children: Int,
  camera_ahead: Duration,
  mishap_percent: Int = 0,
) -> Simulated {
  var rng = random.new(seed), made = Simulated {}, now = 0
  for child in 0..children {
    card = "{child + 1}"
    mishap = Mishap.all.get(if mishap_percent > 0 { rng.below(100) / mishap_percent } else { -1 })
    scanned = if mishap == :early_scan { now - rng.between(0, 2) } else { now + rng.between(7, 20) }
    if mishap is not none { made.affected.extend([card, "{child}"]) }
    if made.scans.is_empty() and not made.shots.is_empty() { made.affected.add(card) }
    if mishap != :missed_scan { made.scans.push(Scan { at: second(scanned), card }) }
    now = max(scanned, now + 8) + rng.between(5, 12)
    if mishap == :no_shots { continue }

    for shot in 0..rng.between(2, 5) {
      if shot > 0 { now += rng.between(1, 5) }
      number = (made.shots.size + 1).zero_pad(4)
      made.shots.push(Shot { at: second(now).plus(camera_ahead), number })
      made.subjects[number] = card
    }

    if child % 25 == 24 { now += rng.between(60, 400) }  // The next class comes in.
  }

  made
}

pub const small_roster = "card,name,class\n1,Ann,1A\n2,Ben,1A\n3,Cy,1A\n4,Di,2B\n"

pub fn scans_at(cards: [(Int, Str)]) -> List<Scan> {
  cards.map(((seconds, card)) => Scan { at: second(seconds), card })
}

// Each shot's number is "s" and its time.
pub fn shots_at(times: [Int]) -> List<Shot> {
  times.map(seconds => Shot { at: second(seconds), number: "s{seconds}" })
}

// A day on which the two clocks are known to agree, and the last child has left the chair.
pub fn small_day(cards: [(Int, Str)], shots: [Int]) -> Day {
  var known = Decisions.new()
  _ = known.apply(:set_clock(0))
  var today = Day.new(roster.parse(small_roster) catch _ { panic("it's valid") }, Limits {}, known)
  today.follow(scans_at(cards), shots_at(shots))
  today.free_chair()
  today
}

// Follows a made-up day, whose children are in classes of 25.
pub fn follow_simulated(made: Simulated, children: Int) -> Day {
  rows = List.filled_by(children, i => "{i + 1},Child {i + 1},Class {i / 25 + 1}\n")
  listed = roster.parse("card,name,class\n{rows.join("")}") catch _ { panic("it's valid") }
  var today = Day.new(listed, Limits {}, Decisions.new())
  today.follow(made.scans, made.shots)
  today.free_chair()
  today
}
