// Compares the shots that are listed with a plain model, on logs where a few numbers keep coming
// back.
import json
import random
import ./day { Day }
import ./decisions { Ruling, Verdict }
import ./testing/days { scans_at, second, small_day }

type Few = Int where 0 <= it <= 12

type Step =
  // The time is in half minutes, so that many lines are exactly 60 seconds apart, or just over.
  | log_line(is_first_number: Bool, time: Few, is_late: Bool)
  | lose_line(Few)
  | give(shot: Few, sitting: Few)
  | discard(Few)
  | reopen(Few)
  | undo
  | restart

data Model {
  lines: List<Shot> = [],
  verdicts: Map<Shot, Verdict> = Map(),
  earlier: List<Map<Shot, Verdict>> = [],
}

// Returns the shots, and the lines that are skipped.
fn Model.sift(self) -> (List<Shot>, List<Shot>) {
  var shots = @verdicts.keys(), skipped = List<Shot>()
  for line in @lines {
    if shots.has(line) { continue }
    namesakes = shots.filter(shot => shot.number == line.number)
    is_another = namesakes.all(shot => {
      daytime.between(shot.at, line.at).abs() > 60_000 and @lines.has(shot)
    })

    if is_another { shots.push(line) } else { skipped.push(line) }
  }

  (shots, skipped)
}

fn Model.rule(edit self, edit today: Day, pick: Few, take verdict: Verdict?) {
  shots = @sift().0
  if shots.is_empty() { return }
  shot = shots[pick % shots.size]
  @earlier.push(@verdicts)
  if verdict is some(given) { @verdicts[shot] = given } else { _ = @verdicts.swap_remove(shot) }
  today.apply(:rule([Ruling { shot, verdict }]))
}

fn verdicts_on_screen(today: Day) -> Map<Shot, Verdict?> {
  var shown = Map<Shot, Verdict?>()
  for placed in today.sittings.flat_map(sitting => copy sitting.shots) {
    expect not shown.has(placed.shot)
    shown[placed.shot] = if placed.status is :decided(verdict) { verdict } else { none }
  }

  shown
}

// The camera's clock passes midnight partway through.
fn check_steps(steps: [Step]) {
  start = 15 * 3600 - 200
  scans = scans_at([(start - 10, "1"), (start + 110, "2"), (start + 230, "3")])
  var today = small_day([], []), model = Model {}
  today = Day.new(today.roster, today.limits, today.decisions)
  today.follow(scans, [])
  for step in steps {
    match step {
      :log_line(is_first_number, time, is_late) => model.lines.push(Shot {
        at: second(start + 30 * time).plus(if is_late { 1ms } else { 0ms }),
        number: if is_first_number { "0001" } else { "0002" },
      })
      :lose_line(at) => if at < model.lines.size { _ = model.lines.remove(at) }
      :give(shot, sitting) => {
        verdict: Verdict = :confirmed(today.sittings[sitting % scans.size].change)
        model.rule(edit today, shot, verdict)
      }
      :discard(shot) => model.rule(edit today, shot, :discarded(none))
      :reopen(shot) => model.rule(edit today, shot, none)
      :undo => if today.undo() {
        model.verdicts = model.earlier.pop() else panic("it's in step")
      }
      :restart => {
        saved = json.decode_saved<Decisions>(json.encode(today.decisions))
        today = Day.new(today.roster, today.limits, saved)
      }
    }

    today.follow(scans, model.lines)
    (shots, skipped) = model.sift()
    expect verdicts_on_screen(today) == Map.of(shots, shot => (copy shot, model.verdicts.get(shot)))
    expect today.skipped == skipped

    // So whatever was decided, one photo can't have gone to two children.
    for i, a in shots {
      expect shots[..i].all(b => a.number != b.number or daytime.between(a.at, b.at).abs() > 60_000)
    }
  }
}

test "shots that share numbers are listed and decided as a plain model says" (steps: List<Step>) {
  check_steps(steps.first_items(40))
}

// Generated lists are mostly short, so these are drawn by hand.
test "so they are on long runs" {
  for seed in 0..100 {
    var rng = random.new(u64(seed))
    check_steps(List.filled_by(60, _ => {
      (a, b) = (Few(rng.between(0, 12)), Few(rng.between(0, 12)))
      match rng.below(12) {
        0..=3 => :log_line(rng.below(2) == 0, a, rng.below(2) == 0)
        4 | 5 => :lose_line(a)
        6 | 7 => :give(a, b)
        8 => :discard(a)
        9 => :reopen(a)
        10 => :undo
        else => if b < 4 { :restart } else { :undo }
      }
    }))
  }
}
