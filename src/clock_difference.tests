// Compares what the top line says about the clocks with a plain model, on made-up days where the
// camera is put forward. While it warns, a and g have to hold back.
import json
import random
import ./app { App }
import ./day { Day }
import ./decisions
import ./testing/days { empty_day, simulate_day }
import ./testing/keys { escape, open_clock, type_difference, undo }
import ./testing/session { Monitor }

const children = 75

table TopLine | words: Str                           | warns: Bool {
  waiting     | "Waiting for the first"              | true
  guess       | "Only a guess"                       | true
  changed     | "A clock seems to have been changed" | true
  disputed    | "Logs say"                           | true
  estimated   | "Camera about"                       | false
  trusted     | "set by hand"                        | false
}

data Model {
  typed: Int? = none,
  overruled: Int? = none,
  // Whether the monitor noticed a changed clock when that was typed, or at any time since.
  noticed_then: Bool = false,
  noticed_since: Bool = false,
}

fn Model.top_line(self, estimate: Estimate?) -> TopLine {
  typed = @typed else return match estimate?.certainty {
    none => :waiting
    some(:ambiguous) => :guess
    some(:clock_changed) => :changed
    some(:sure) => :estimated
  }

  if estimate is some(found) and found.certainty is :sure {
    accepted = [typed, @overruled else typed]
    if accepted.all(ms => (ms - found.camera_ahead).abs() > 10_000) { return :disputed }
  }

  if @noticed_since { :changed } else { :trusted }
}

fn Model.type_in(edit self, typed: Int?, estimate: Estimate?) {
  if @top_line(estimate) is :disputed { @overruled = estimate?.camera_ahead }
  if typed != @typed { @overruled = none }
  (@typed, @noticed_then, @noticed_since) = (typed, estimate?.certainty == :clock_changed, false)
}

// Undoing doesn't take away a warning about a changed clock.
fn Model.go_back(edit self, earlier: Model) {
  had_noticed = @noticed_since
  self = earlier
  if had_noticed { @notice() }
}

fn Model.notice(edit self) {
  if @typed is not none and not @noticed_then { @noticed_since = true }
}

fn check_holds_back(take state: App) {
  before = copy state.today.decisions
  for class in 0..state.classes.size {
    state.class = class
    state.confirm_class()
    state.finish_class(copy state.classes[class])
  }

  expect state.today.decisions.shots == before.shots
  expect state.today.decisions.retakes == before.retakes
}

// Returns what the top line said after each step, with the model and the estimate behind that.
fn check_day(seed: u64) -> List<(TopLine, Model, Estimate?)> {
  var rng = random.new(seed), made = simulate_day(seed, children, 0s, mishap_percent: 2)
  made.change_clock(:camera, 35, 60s)

  // Those who haven't sat yet are absent, so that only the clocks can stop g.
  var start = empty_day(children)
  for card in 1..=children { start.apply(:mark_absent("{card}", true)) }
  var monitor = Monitor(Day.new(start.roster, start.limits, start.decisions)), arrived = 0
  var model = Model {}, earlier = List<Model>(), seen = List<(TopLine, Model, Estimate?)>()
  for _ in 0..100 {
    was = copy monitor.state.today.value
    match rng.below(16) {
      0 | 1 => {
        choices: List<Int?> = [model.typed, model.typed, none, 0, 0, 20_000, 60_000]
        typed = choices[rng.below(choices.size)]
        _ = monitor.press(type_difference(typed.map(ms => "{ms / 1000}") else ""))
        earlier.push(model)
        model.type_in(typed, was.estimate)
      }
      2 => {
        monitor.state.toggle_retake(was.roster.children[0])
        earlier.push(model)
      }
      3 => {
        _ = monitor.press(undo)
        if earlier.pop() is some(last) { model.go_back(last) }
      }
      4 => {
        saved = decisions.decode(json.encode(was.decisions))
        monitor = Monitor(Day.new(was.roster, was.limits, saved))
        earlier.clear()
      }
      5 => {
        shift = 1s * rng.between(-15, 15)
        for edit shot in made.shots { shot.at = shot.at.plus(shift) }
      }
      6 => arrived = max(arrived - rng.below(12), 0)
      else => arrived = min(arrived + rng.between(1, 3), children)
    }

    logged = made.until_child(arrived)
    monitor.state.update((edit today) => today.follow(logged.scans, logged.shots))
    estimate = monitor.state.today.estimate
    if estimate?.certainty == :clock_changed { model.notice() }

    expected = model.top_line(estimate)
    expect monitor.screen().lines()[0].contains(expected.words)
    if expected.warns { check_holds_back(monitor.state) }
    expect monitor.state.today.difference().is_sure() != expected.warns
    if expected is :changed {
      expect not monitor.press(open_clock).contains("From the logs, it seems")
      _ = monitor.press(escape)
    }

    seen.push((expected, model, estimate))
  }

  seen
}

test "the top line warns about the clocks as its plain model does, and then a and g hold back" {
  set_time_limit(120s)
  var seen = List<(TopLine, Model, Estimate?)>()
  for seed in 0..30 { seen.append(check_day(u64(seed))) }
  for line in TopLine.all { expect seen.count(step => step.0 == line) >= 10 }

  // The estimate often stops showing a change for a while, though the clock is still changed.
  expect seen.count(step => step.0 is :changed and step.2?.certainty != :clock_changed) >= 10
  expect seen.count(step => step.0 is :trusted and step.1.noticed_then) >= 10
  for line in [TopLine.trusted, TopLine.disputed, TopLine.changed] {
    expect seen.count(step => step.0 == line and step.1.overruled is not none) >= 10
  }
}
