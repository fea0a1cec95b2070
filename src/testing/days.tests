// Builds days for the tests: small ones from a few times, and large ones at random.
import random
import time { TimeOfDay }
import /src/clock_difference { Trust }
import /src/day { Day }
import /src/decisions { Decisions }
import /src/logs { Scan, Shot }
import /src/roster { Roster }
import /src/sittings { Limits }

pub fn at(text: Str) -> TimeOfDay { TimeOfDay.parse(text) else panic("that isn't a time") }

// That many seconds after nine in the morning.
pub fn second(count: Int) -> TimeOfDay { at("09:00:00").plus(1s * count) }

// What the two devices would log on a made-up day, and which card's child is really in each shot.
pub data Simulated {
  scans: List<Scan> = [],
  shots: List<Shot> = [],
  subjects: Map<Text, Text> = Map(),
  // The cards of the children who had a mishap, and of those whose sittings that disturbs.
  affected: Set<Text> = Set(),
}

// What the logs held when that many children had been through.
pub fn Simulated.until_child(self, count: Int) -> Simulated {
  cards = Set.of(List.filled_by(count, i => "{i + 1}"))
  Simulated {
    ..self,
    scans: @scans.filter(scan => cards.has(scan.card)),
    shots: @shots.filter(shot => cards.has(@subjects[shot.number])),
  }
}

pub type Device = camera | scanner

// Puts a device's clock forward by `amount`, once that many children have been through.
pub fn Simulated.change_clock(edit self, device: Device, after: Int, amount: Duration) {
  logged = @until_child(after)
  match device {
    :camera => for edit shot in @shots[logged.shots.size..] { shot.at = shot.at.plus(amount) }
    :scanner => for edit scan in @scans[logged.scans.size..] { scan.at = scan.at.plus(amount) }
  }
}

pub type Mishap = missed_scan | no_shots | early_scan

// The least and most seconds from a child's last shot to the next card, from a card to its first
// shot, and between two shots. However early the card, a child takes `walk` to reach the chair.
pub table Pace | to_card: (Int, Int) | lead: (Int, Int) | gap: (Int, Int) | walk: Int {
  usual        | (7, 20)             | (5, 12)          | (1, 5)          | 8
  brisk        | (5, 14)             | (4, 9)           | (1, 4)          | 5
  quick        | (4, 9)              | (2, 6)           | (1, 3)          | 4
  slow         | (10, 40)            | (6, 16)          | (2, 8)          | 10
}

fn draw(edit rng: random.Rng, range: (Int, Int)) -> Int { rng.between(range.0, range.1) }

// Each of the `mishaps` happens to `mishap_percent` of the children. The classes take turns at the
// `paces`.
pub fn simulate_day(
  seed: u64,
  children: Int,
  camera_ahead: Duration,
  mishap_percent: Int = 0,
  mishaps: [Mishap] = Mishap.all,
  paces: [Pace] = [:usual],
) -> Simulated {
  var rng = random.new(seed), made = Simulated {}, now = 0
  for child in 0..children {
    card = "{child + 1}"
    pace = paces[child / 25 % paces.size]
    mishap = mishaps.get(if mishap_percent > 0 { rng.below(100) / mishap_percent } else { -1 })
    scanned = if mishap == :early_scan {
      now - rng.between(0, 2)
    } else {
      now + draw(edit rng, pace.to_card)
    }

    if mishap is not none { made.affected.extend([card, "{child}"]) }
    if made.scans.is_empty() and not made.shots.is_empty() { made.affected.add(card) }
    if mishap != :missed_scan { made.scans.push(Scan { at: second(scanned), card }) }
    now = max(scanned, now + pace.walk) + draw(edit rng, pace.lead)
    if mishap == :no_shots { continue }

    for shot in 0..rng.between(2, 5) {
      if shot > 0 { now += draw(edit rng, pace.gap) }
      number = (made.shots.size + 1).zero_pad(4)
      made.shots.push(Shot { at: second(now).plus(camera_ahead), number })
      made.subjects[number] = card
    }

    if child % 25 == 24 { now += rng.between(60, 400) }  // The next class comes in.
  }

  made
}

pub const small_roster = "card,name,class\n1,Ann,1A\n2,Ben,1A\n3,Cy,1A\n4,Di,2B\n"

pub fn valid_roster(text: Str) -> Roster {
  roster.parse(text) catch _ { panic("it's valid") }
}

pub fn scans_at(cards: [(Int, Str)]) -> List<Scan> {
  cards.map(((seconds, card)) => Scan { at: second(seconds), card })
}

// Each shot's number is "s" and its time.
pub fn shots_at(times: [Int]) -> List<Shot> {
  times.map(seconds => Shot { at: second(seconds), number: "s{seconds}" })
}

// A day on which the two clocks are known to agree, and the last child has left the chair.
pub fn small_day(cards: [(Int, Str)], shots: [Int]) -> Day {
  var known = Decisions.new()
  _ = known.apply(:set_clock(0, Trust {}))
  var today = Day.new(valid_roster(small_roster), Limits {}, known)
  today.follow(scans_at(cards), shots_at(shots))
  today.free_chair()
  today
}

// Child n has card n. `class_at` gives the class at each position on the roster, from 0.
pub fn numbered_roster(children: Int, class_at: fn(Int) -> Text) -> Text {
  rows = List.filled_by(children, i => "{i + 1},Child {i + 1},{class_at(i)}\n")
  "card,name,class\n{rows.join("")}"
}

// The start of a made-up day, whose children are in classes of 25.
pub fn empty_day(children: Int, limits: Limits = Limits {}) -> Day {
  listed = valid_roster(numbered_roster(children, i => "Class {i / 25 + 1}"))
  Day.new(listed, limits, Decisions.new())
}

pub fn follow_simulated(made: Simulated, children: Int) -> Day {
  var today = empty_day(children)
  today.follow(made.scans, made.shots)
  today.free_chair()
  today
}
