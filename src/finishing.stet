// Works out what finishing a class decides. `Day.apply` records that.
import ./actions
import ./day { Day }
import ./decisions { Finish }
import ./progress { Attendee, Class }

// `unsettled` has the children who will still keep the class from being signed off.
pub data Plan { finish: Finish, unsettled: List<Attendee> }

// The plan's rulings and marks are all new, so they can be counted for the notice.
pub fn plan(today: Day, class: Class) -> Plan {
  var finish = Finish {
    class: class.name,
    rulings: if today.is_clock_sure() {
      actions.confirm_open(today.sittings, class.name)
    } else {
      []
    },
    retakes: new_retakes(today, class),
    is_signed: class.is_signed_off,
  }

  unsettled = unsettled_after(today, finish)
  if unsettled.is_empty() { finish.is_signed = true }
  Plan { finish, unsettled }
}

fn new_retakes(today: Day, class: Class) -> Map<Text, Bool> {
  var retakes = Map<Text, Bool>()
  for member in class.members {
    card = member.child.card
    if member.stage is :no_shots and not today.decisions.retakes.has(card) { retakes[card] = true }
  }

  retakes
}

// The sittings have to be judged again, so this tries the change on a copy of the day.
fn unsettled_after(take trial: Day, finish: Finish) -> List<Attendee> {
  trial.apply(:finish(finish))
  progress.attendees(trial).filter(attendee => {
    attendee.child.class == finish.class and attendee.standing.is_unsettled
  })
}
