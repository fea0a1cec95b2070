import ./helpers { second }

type Few = Int where 0 <= it <= 3
type Step = rule(List<(Few, Verdict?)>) | mark_retake(Few, Bool) | set_clock(Millis?)

fn change_for(step: Step) -> Change {
  match step {
    :rule(pairs) => :rule(pairs.map(((n, verdict)) => {
      Ruling { shot: Shot { at: second(n), number: "{n}" }, verdict }
    }))
    :mark_retake(n, is_marked) => :mark_retake("{n}", is_marked)
    :set_clock(camera_ahead) => :set_clock(camera_ahead)
  }
}

test "giving a shot to a second child takes it from the first" {
  ben: Verdict = :confirmed(CardChange { card: "ben", at: second(30), source: :scan })
  ann: Verdict = :confirmed(CardChange { card: "ann", at: second(0), source: :scan })
  var decisions = Decisions.new()
  _ = decisions.apply(change_for(:rule([(1, ann), (2, ann)])))
  _ = decisions.apply(change_for(:rule([(2, ben)])))
  expect decisions.shots.size == 2
  expect decisions.verdict("1") == ann and decisions.verdict("2") == ben
}

test "any changes can be undone, one by one" (steps: List<Step>) {
  var decisions = Decisions.new(), history = List<(Decisions, Change)>()
  for step in steps {
    before = decisions
    history.push((before, decisions.apply(change_for(step))))
  }

  while history.pop() is some((before, undoing)) {
    _ = decisions.apply(undoing)
    expect decisions == before
  }
}
