import ./decisions { Ruling }
import ./testing/days { second }

fn card(name: Str, ms: Millis) -> TimedCard {
  TimedCard { time: ms, change: CardChange { card: name, at: second(ms / 1000), source: :scan } }
}

fn shot(ms: Millis) -> TimedShot {
  TimedShot { time: ms, shot: Shot { at: second(ms / 1000), number: "{ms}" } }
}

// Returns each shot's card and status, with a margin of three seconds.
fn place(
  cards: [TimedCard],
  times: [Millis],
  decisions: Decisions = Decisions.new(),
) -> List<(Text, Status)> {
  group_shots(cards, times.map(ms => shot(ms)), 3000, decisions)
    .flat_map(group => group.shots.map(placed => (group.card.change.card, placed.status)))
}

fn ann_and_ben() -> List<TimedCard> { [card("ann", 0), card("ben", 30_000)] }

test "a shot goes with the card before it" {
  expect place(ann_and_ben(), [8000, 12_000, 40_000])
    == [("ann", :suggested), ("ann", :suggested), ("ben", :suggested)]
  expect place([], [8000]).is_empty()
}

test "the margin reaches exactly as far on both sides of a card change" {
  expect place(ann_and_ben(), [26_999]) == [("ann", :suggested)]
  expect place(ann_and_ben(), [27_000]) == [("ann", :waiting(:too_close))]
  expect place(ann_and_ben(), [30_000]) == [("ben", :waiting(:too_close))]
  expect place(ann_and_ben(), [33_000]) == [("ben", :waiting(:too_close))]
  expect place(ann_and_ben(), [33_001]) == [("ben", :suggested)]
}

test "a shot before the first card is nobody's" {
  expect place(ann_and_ben(), [-60_000]) == [("ann", :waiting(:before_first_card))]
}

test "a whole run waits if the card changed in the middle of it" {
  expect place(ann_and_ben(), [10_000, 25_000, 29_000, 35_000, 41_001]) == [
    ("ann", :suggested),
    ("ann", :waiting(:in_divided_run)),
    ("ann", :waiting(:too_close)),
    ("ben", :waiting(:in_divided_run)),
    ("ben", :suggested),
  ]
}

test "scanning the same card twice isn't a card change" {
  expect place([card("ann", 0), card("ann", 9000)], [8000, 10_000])
    == [("ann", :suggested), ("ann", :suggested)]
}

test "a confirmed shot stays with its child, whatever its time" (time: Millis) {
  verdict: Verdict = :confirmed(card("ann", 0).change)
  var decisions = Decisions.new()
  _ = decisions.apply(:rule([Ruling { shot: shot(time).shot, verdict }]))
  expect place(ann_and_ben(), [time], decisions) == [("ann", :decided(verdict))]
}

type Second = Int where 0 <= it <= 60

test "undecided shots agree with a plain model" (scans: List<Second>, taken: List<Second>) {
  changes = scans.sorted()
  seconds = taken.sorted()
  cards = List.filled_by(changes.size, i => card("{i}", changes[i] * 1000))
  found = place(cards, seconds.map(n => Millis(n * 1000)))
  expect found.size == if changes.is_empty() { 0 } else { seconds.size }

  for i, (name, status) in found {
    var low = i, high = i
    while low > 0 and seconds[low] - seconds[low - 1] <= 6 { low -= 1 }
    while high + 1 < seconds.size and seconds[high + 1] - seconds[high] <= 6 { high += 1 }
    previous = changes.find_last_where(change => change <= seconds[i])
    is_clear = previous is not none
      and changes.all(change => (change - seconds[i]).abs() > 3)
      and not changes.any(change => seconds[low] < change <= seconds[high])
    expect (status is :suggested) == is_clear and name == "{previous else 0}"
  }
}
