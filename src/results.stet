// The two lists that the day produces: the matches, and the children who need a retake.
import csv
import ./day { Day }
import ./daytime
import ./decisions { Decisions }
import ./logs { Shot }
import ./progress { Attendee, Stage }
import ./roster { Child }

pub data Match { shot: Shot, card: Text }
pub data Retake { child: Child, reason: Reason }

pub table Reason | words: Str {
  marked         | "marked for a retake"
  absent         | "absent"
  not_scanned    | "card not scanned"
  no_shots       | "no shots"
  unconfirmed    | "shots not confirmed"
}

// Only what a person has confirmed is a match.
pub fn matches(decided: Decisions) -> List<Match> {
  // No shot is assigned to two children, or even listed twice.
  claim every i in 0..result.size {
    every j in 0..i { result[i].shot != result[j].shot }
  }

  // The matches are exactly what has been confirmed.
  claim every row in result {
    decided.verdict(row.shot) is some(:confirmed(change)) and change.card == row.card
  }

  claim every shot, verdict in decided.shots {
    if verdict is :confirmed(_) {
      any row in result { row.shot == shot }
    }
  }

  var found = List<Match>()
  for shot, verdict in decided.shots {
    if verdict is :confirmed(change) { found.push(Match { shot, card: change.card }) }
  }

  found
}

// This goes by the matches themselves, so that nobody can fall between the two lists.
pub fn retakes(everyone: [Attendee], matched: [Match], marked: Set<Text>) -> List<Retake> {
  // No child is forgotten,
  claim every attendee in everyone {
    (any row in matched { row.card == attendee.child.card })
      or any row in result { row.child == attendee.child }
  }

  // nor is one who's marked,
  claim every attendee in everyone {
    if marked.has(attendee.child.card) {
      any row in result { row.child == attendee.child }
    }
  }

  // and none is called back needlessly.
  claim every retake in result {
    marked.has(retake.child.card) or every row in matched { row.card != retake.child.card }
  }

  claim every retake in result {
    retake.reason is not :absent
      or any attendee in everyone { attendee.child == retake.child and attendee.stage is :absent }
  }

  photographed = Set.of(matched.map(row => copy row.card))
  prove every card in photographed {
    any row in matched { row.card == card }
  }

  var found = List<Retake>()
  for attendee in everyone {
    if marked.has(attendee.child.card) {
      found.push(Retake { child: attendee.child, reason: :marked })
    } else if not photographed.has(attendee.child.card) {
      found.push(Retake { child: attendee.child, reason: reason_for(attendee.stage) })
    }
  }

  found
}

fn reason_for(stage: Stage) -> Reason {
  match stage {
    :absent => :absent
    :not_scanned => :not_scanned
    :no_shots => :no_shots
    :unconfirmed => :unconfirmed
    :confirmed => panic("a confirmed shot is always among the matches")
  }
}

// The rows of the two lists, with the matches in the order that they were taken.
fn list_rows(today: Day) -> (List<Match>, List<Retake>) {
  // No shot is assigned to two children.
  claim every i in 0..result.0.size {
    every j in 0..i { result.0[i].shot != result.0[j].shot }
  }

  // The matches are exactly what has been confirmed.
  claim every row in result.0 {
    today.decisions.verdict(row.shot) is some(:confirmed(change)) and change.card == row.card
  }

  claim every shot, verdict in today.decisions.shots {
    if verdict is :confirmed(_) {
      any row in result.0 { row.shot == shot }
    }
  }

  // Nobody who's on the roster, was scanned or is marked for a retake is forgotten.
  claim every child in today.roster.children { has_saved_row(child.card, result.0, result.1) }
  claim every scan in today.scans { has_saved_row(scan.card, result.0, result.1) }
  claim every card in today.decisions.retakes {
    any row in result.1 { row.child.card == card }
  }

  claim every card in today.decisions.absences { has_saved_row(card, result.0, result.1) }

  // A child who has a sitting is never called absent.
  claim every row in result.1 {
    row.reason is not :absent or day.is_absent(today, row.child.card)
  }

  var matched = matches(today.decisions)
  if matched.first()?.shot.at is some(start) {
    matched.sort_by(row => (daytime.between(start, row.shot.at), row.shot.number[..]))
  }

  needed = retakes(progress.attendees(today), matched, today.decisions.retakes)
  (matched, needed.sorted_by(row => row.child.class[..]))
}

// Whether the card is in the matches or on the retake list.
spec fn has_saved_row(card: Text, matched: [Match], needed: [Retake]) -> Bool {
  (any row in matched { row.card == card }) or any row in needed { row.child.card == card }
}

pub data Lists { matches_csv: Text, retakes_csv: Text, summary: Text, warning: Text? }

pub fn lists(today: Day) -> Lists {
  (matched, needed) = list_rows(today)
  var matches_csv = csv.Writer.for_people(',')
  matches_csv.write_row(["shot", "camera_time", "card", "name", "class"])
  for row in matched {
    child = today.roster.child(row.card)
    matches_csv.write_row([
      row.shot.number,
      daytime.to_text(row.shot.at),
      row.card,
      child.name,
      child.class,
    ])
  }

  var retakes_csv = csv.Writer.for_people(',')
  retakes_csv.write_row(["card", "name", "class", "reason"])
  for row in needed {
    retakes_csv.write_row([row.child.card, row.child.name, row.child.class, row.reason.words])
  }

  var summary = "{matched.size.with_noun("matched shot", "matched shots")}"
  summary.add(" and {needed.size.with_noun("retake", "retakes")}")
  unconfirmed = needed.count(row => row.reason is :unconfirmed)
  if unconfirmed > 0 { summary.add(" ({unconfirmed} just not confirmed)") }
  warning: Text? = if Set.of(matched.map(row => copy row.shot.number)).size < matched.size {
    "Numbers repeat in matches.csv, so tell those photos apart by camera time."
  } else {
    none
  }

  Lists {
    matches_csv: matches_csv.take_text(),
    retakes_csv: retakes_csv.take_text(),
    summary,
    warning,
  }
}
