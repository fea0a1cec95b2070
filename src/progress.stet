// How far each class has got.
import ./day { Day }
import ./roster { Child }

// A child is in the last of these stages that one of their sittings has reached. The first two are
// for children who have no sitting.
pub type Stage = absent | not_scanned | no_shots | unconfirmed | confirmed

// In the roll call, a child has the first of these that applies.
pub table Standing | label: Str | is_unsettled: Bool {
  open             | "open"     | true
  retake           | "retake"   | false
  done             | "done"     | false
  absent           | "absent"   | false
  not_seen         | "not seen" | true
}

pub data Attendee { child: Child, stage: Stage, standing: Standing }

pub data Class { name: Text, members: List<Attendee> = [], flags: Size = 0, is_signed_off: Bool }

// What a class that has been signed off shows.
pub type SignOff = signed | recheck

pub fn Class.sign_off(self) -> SignOff? {
  if not @is_signed_off { return none }
  if @first_unsettled() is none { :signed } else { :recheck }
}

pub fn Class.first_unsettled(self) -> read Attendee? {
  @members.first_where(member => member.standing.is_unsettled)
}

pub fn Class.count(self, stage: Stage) -> Size { @members.count(member => member.stage == stage) }

// Everyone on the roster, in its order, and then anyone else whose card was scanned or is marked.
pub fn attendees(today: Day) -> List<Attendee> {
  claim result.size >= today.roster.children.size
  claim every i, child in today.roster.children { result[i].child == child }
  claim every sitting in today.sittings {
    any attendee in result { attendee.child.card == sitting.child.card }
  }

  claim every card in today.decisions.retakes {
    any attendee in result { attendee.child.card == card }
  }

  claim every card in today.decisions.absences {
    any attendee in result { attendee.child.card == card }
  }

  claim every attendee in result { is_rightly_called(attendee, today) }
  claim every attendee in result {
    today.roster.has(attendee.child.card) or attendee.child.class == "Not on roster"
  }

  stages = find_stages(today)
  open = Set.of(today.sittings.filter_map(sitting => {
    if sitting.state.is_open() { copy sitting.child.card } else { none }
  }))

  prove every sitting in today.sittings {
    open.has(sitting.child.card)
      or every placed in sitting.shots { today.decisions.verdict(placed.shot) is not none }
  }

  var everyone = today.roster.children.map(child => {
    Attendee.new(child, stages.get(child.card) else :not_scanned, open, today.decisions.retakes)
  })

  for card, stage in stages {
    invariant every done, _ in stages {
      _rest.has(done) or any attendee in everyone { attendee.child.card == done }
    }

    invariant every attendee in everyone { is_rightly_called(attendee, today) }

    if not today.roster.has(card) {
      everyone.push(Attendee.new(today.roster.child(card), stage, open, today.decisions.retakes))
    }
  }

  everyone
}

// The stage of each card that has a sitting or a mark.
fn find_stages(today: Day) -> Map<Text, Stage> {
  claim every sitting in today.sittings { result.has(sitting.child.card) }
  claim every card in today.decisions.retakes { result.has(card) }
  claim every card in today.decisions.absences { result.has(card) }
  claim every card, stage in result { (stage is :absent) == day.is_absent(today, card) }
  claim every card, stage in result { stage is not :confirmed or day.has_match(today, card) }

  var stages = Map<Text, Stage>()
  for sitting in today.sittings {
    invariant every card, stage in stages {
      stage is not :absent
        and day.has_sitting(today, card)
        and (stage is not :confirmed or day.has_match(today, card))
    }

    reached: Stage = if sitting.shots.any(placed => placed.status is :decided(:confirmed(_))) {
      :confirmed
    } else if sitting.shots.any(placed => placed.status is :suggested | :waiting(_)) {
      :unconfirmed
    } else {
      :no_shots
    }

    edit stage = stages.get_or_insert(sitting.child.card, reached)
    if Int(reached) > Int(stage) { stage = reached }
  }

  for card in today.decisions.absences { _ = stages.get_or_insert(card, :absent) }
  prove every card in today.decisions.absences { stages.has(card) }
  for card in today.decisions.retakes { _ = stages.get_or_insert(card, :not_scanned) }
  stages
}

// A child is absent just if they're marked and have no sitting, and is only settled if they may
// leave.
spec fn is_rightly_called(attendee: Attendee, today: Day) -> Bool {
  card = attendee.child.card
  (attendee.stage is :absent) == day.is_absent(today, card)
    and (attendee.standing is not :absent or day.is_absent(today, card))
    and (attendee.standing.is_unsettled or day.may_leave(today, card))
}

// `open` has the cards that have an open sitting.
fn Attendee.new(take child: Child, stage: Stage, open: Set<Text>, retakes: Set<Text>) -> Attendee {
  standing = standing_of(open.has(child.card), retakes.has(child.card), stage)
  Attendee { child, stage, standing }
}

table standing_of(is_open: Bool, needs_retake: Bool, stage: Stage) -> Standing {
  true | _    | _          => :open
  _    | true | _          => :retake
  _    | _    | :confirmed => :done
  _    | _    | :absent    => :absent
  _    | _    | _          => :not_seen
}

// A class only shows `signed` if it was signed off and all its children may leave.
pub spec fn shows_rightly(all: [Class], today: Day) -> Bool {
  every class in all {
    (every member in class.members { is_rightly_called(member, today) })
      and (class.sign_off() != :signed
        or (today.decisions.sign_offs.has(class.name) and all_may_leave(class.name, today)))
  }
}

spec fn all_may_leave(class: Text, today: Day) -> Bool {
  (every child in today.roster.children {
    child.class != class or day.may_leave(today, child.card)
  })
    and (class != "Not on roster" or every sitting in today.sittings {
      today.roster.has(sitting.child.card) or day.may_leave(today, sitting.child.card)
    })
}

// Whether these attendees, and no others, are each in their own class.
spec fn gathers(by_name: Map<Text, Class>, everyone: [Attendee], today: Day) -> Bool {
  (every attendee in everyone {
    by_name.get(attendee.child.class) is some(class) and class.members.has(attendee)
  })
    and every name, class in by_name {
      class.name == name
        and class.is_signed_off == today.decisions.sign_offs.has(name)
        and every member in class.members { everyone.has(member) }
    }
}

pub fn classes(today: Day) -> List<Class> {
  claim shows_rightly(result, today)

  var by_name = Map<Text, Class>()
  everyone = attendees(today)
  for index, attendee in everyone {
    invariant gathers(by_name, everyone[..index], today)

    name = attendee.child.class
    is_signed_off = today.decisions.sign_offs.has(name)
    by_name.get_or_insert(name, Class { name, is_signed_off }).members.push(attendee)
  }

  for sitting in today.sittings {
    invariant gathers(by_name, everyone, today)

    if sitting.state.is_flagged { by_name[sitting.child.class].flags += 1 }
  }

  by_name.values()
}
