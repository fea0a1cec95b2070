import ./testing/days { at, second }

type Few = Int where 0 <= it <= 3

type Step =
  | rule(List<(Few, Verdict?)>)
  | mark_retake(Few, Bool)
  | mark_absent(Few, Bool)
  | sign_off(Few, Bool)
  | finish(class: Few, List<(Few, Verdict?)>, retakes: List<(Few, Bool)>, is_signed: Bool)
  | set_clock(Millis?, Trust)

// Each shares its number with another.
fn shot(n: Few) -> Shot { Shot { at: second(100 * n), number: "{n % 2}" } }

fn rulings_for(pairs: [(Few, Verdict?)]) -> List<Ruling> {
  pairs.map(((n, verdict)) => Ruling { shot: shot(n), verdict })
}

fn change_for(step: Step) -> Change {
  match step {
    :rule(pairs) => :rule(rulings_for(pairs))
    :mark_retake(n, is_marked) => :mark_retake("{n}", is_marked)
    :mark_absent(n, is_marked) => :mark_absent("{n}", is_marked)
    :sign_off(n, is_signed) => :sign_off("{n}", is_signed)
    :finish(class, pairs, retakes, is_signed) => :finish(Finish {
      class: "{class}",
      rulings: rulings_for(pairs),
      retakes: Map.of(retakes, ((n, is_marked)) => ("{n}", is_marked)),
      is_signed,
    })
    :set_clock(camera_ahead, trust) => :set_clock(camera_ahead, trust)
  }
}

test "giving a shot to a second child takes it from the first" {
  ben: Verdict = :confirmed(CardChange { card: "ben", at: second(30), source: :scan })
  ann: Verdict = :confirmed(CardChange { card: "ann", at: second(0), source: :scan })
  var decisions = Decisions.new()
  _ = decisions.apply(change_for(:rule([(1, ann), (2, ann)])))
  _ = decisions.apply(change_for(:rule([(2, ben)])))
  expect decisions.shots.size == 2
  expect decisions.verdict(shot(1)) == ann and decisions.verdict(shot(2)) == ben
}

test "any changes can be undone, one by one" (steps: List<Step>) {
  var decisions = Decisions.new(), history = List<(Decisions, Change)>()
  for step in steps {
    before = decisions
    history.push((before, decisions.apply(change_for(step))))
  }

  while history.pop() is some((before, undoing)) {
    _ = decisions.apply(undoing)
    expect decisions == before
  }
}

test "decisions that were saved by number alone mean the same" {
  saved = `{"shots":{"0001":{"at":"09:00:08","verdict":{"confirmed":`
    + `{"card":"1","at":"09:00:00","source":"scan"}}},`
    + `"0002":{"at":"09:00:11.250","verdict":{"confirmed":`
    + `{"card":"3","at":"09:00:09.625","source":"split"}}},`
    + `"0003":{"at":"09:00:38","verdict":"discarded"}},"retakes":["2"],"camera_ahead":2000}`
  var shots = Map<Shot, Verdict>()
  shots[Shot { at: at("09:00:08"), number: "0001" }] =
    :confirmed(CardChange { card: "1", at: at("09:00:00"), source: :scan })
  shots[Shot { at: at("09:00:11.250"), number: "0002" }] =
    :confirmed(CardChange { card: "3", at: at("09:00:09.625"), source: :split })
  shots[Shot { at: at("09:00:38"), number: "0003" }] = :discarded(none)
  expect decode(saved) == Decisions { shots, retakes: Set.of(["2"]), camera_ahead: 2000 }
  expect decode(`{"shots":{},"retakes":[]}`) == Decisions.new()
}

test "decisions that were saved before the roll call have nobody absent and no class signed off" {
  read_back = decode(`{"shots":[],"retakes":["2"],"camera_ahead":2000}`)
  expect read_back == Decisions { retakes: Set.of(["2"]), camera_ahead: 2000 }
  expect read_back.absences.is_empty() and read_back.sign_offs.is_empty()
}

test "absences and sign-offs are saved" {
  var decisions = Decisions.new()
  _ = decisions.apply(:mark_absent("5", true))
  _ = decisions.apply(:sign_off("A", true))
  expect decode(json.encode(decisions))
    == Decisions { absences: Set.of(["5"]), sign_offs: Set.of(["A"]) }
}

test "each kind of verdict, and the trust in a difference, keep their spelling in the file" {
  saved = `{"shots":[[{"at":"09:00:08","number":"0001"},`
    + `{"confirmed":{"card":"1","at":"09:00:00","source":"scan"}}],`
    + `[{"at":"09:00:11","number":"0002"},"discarded"],[{"at":"09:00:38","number":"0003"},`
    + `{"discarded_in":{"card":"2","at":"09:00:33","source":"split"}}]],`
    + `"retakes":[],"camera_ahead":0,"absences":[],"sign_offs":[],`
    + `"trust":{"knew_of_change":false,"is_outdated":true,"overruled":35000}}`
  decided = decode(saved)
  expect decided.shots.values().map(verdict => verdict.sitting()?.card else "") == ["1", "", "2"]
  expect json.encode(decided) == saved
}
