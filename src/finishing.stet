// Works out what finishing a class decides. `Day.apply` records that.
import ./actions
import ./day { Day }
import ./decisions { Decisions, Finish }
import ./progress { Attendee, Class }

// `unsettled` has the children who will still keep the class from being signed off.
pub data Plan { finish: Finish, unsettled: List<Attendee> }

// The plan's rulings and marks are all new, so they can be counted for the notice.
pub fn plan(today: Day, class: Class) -> Plan {
  claim result.finish.class == class.name
  claim day.is_difference_sure(today.decisions, today.estimate)
    or (result.finish.rulings.is_empty() and result.finish.retakes.is_empty())
  claim every ruling in result.finish.rulings {
    any sitting in today.sittings {
      sitting.child.class == class.name and actions.confirms_suggestion(ruling, sitting)
    }
  }

  claim every ruling in result.finish.rulings {
    today.decisions.verdict(ruling.shot) is none
      and ruling.verdict is some(:confirmed(change))
      and day.is_clear(today, ruling.shot, change)
  }

  claim every card, is_marked in result.finish.retakes {
    is_marked
      and not today.decisions.retakes.has(card)
      and any member in class.members { member.child.card == card }
  }

  is_signed = today.decisions.sign_offs.has(class.name)
  var finish = Finish { class: class.name, rulings: [], retakes: Map(), is_signed }
  if today.difference().is_sure() {
    pairs = find_pairs(today)
    finish.rulings = actions.confirm_open(today.sittings, class.name, pairs.long_rows)
    finish.retakes = new_retakes(today, class, pairs.cards)
  }

  unsettled = unsettled_after(today, finish)
  if unsettled.is_empty() { finish.is_signed = true }
  Plan { finish, unsettled }
}

pub fn changes_nothing(finish: Finish, decided: Decisions) -> Bool {
  finish.rulings.is_empty()
    and finish.retakes.is_empty()
    and finish.is_signed == decided.sign_offs.has(finish.class)
}

// The open long sittings that are directly followed by a child who has no shots at all, and those
// children's cards. A late scan or a wrong difference looks like that, so a person has to settle
// one of the two.
data Pairs { long_rows: Set<Size> = Set(), cards: Set<Text> = Set() }

fn find_pairs(today: Day) -> Pairs {
  with_shots = Set.of(today.sittings.filter_map(sitting => {
    if sitting.shots.is_empty() { none } else { copy sitting.child.card }
  }))

  var pairs = Pairs {}
  for row, sitting in today.sittings {
    if not sitting.is_long or not sitting.state.is_open() { continue }
    card = today.sittings.get(row + 1)?.child.card else continue
    if with_shots.has(card) or today.decisions.retakes.has(card) { continue }
    pairs.long_rows.add(row)
    pairs.cards.add(card)
  }

  pairs
}

fn new_retakes(today: Day, class: Class, left_cards: Set<Text>) -> Map<Text, Bool> {
  var retakes = Map<Text, Bool>()
  for member in class.members {
    card = member.child.card
    if left_cards.has(card) { continue }
    if member.stage is :no_shots and not today.decisions.retakes.has(card) { retakes[card] = true }
  }

  retakes
}

// The sittings have to be judged again, so this tries the change on a copy of the day.
fn unsettled_after(take trial: Day, finish: Finish) -> List<Attendee> {
  trial.apply(:finish(finish))
  progress.attendees(trial).filter(attendee => {
    attendee.child.class == finish.class and attendee.standing.is_unsettled
  })
}
