// How far each class has got.
import ./day { Day }
import ./roster { Child }

// A child is in the last of these stages that one of their sittings has reached. The first two are
// for children who have no sitting.
pub type Stage = absent | not_scanned | no_shots | unconfirmed | confirmed

// In the roll call, a child has the first of these that applies.
pub table Standing | label: Str | is_unsettled: Bool {
  open             | "open"     | true
  retake           | "retake"   | false
  done             | "done"     | false
  absent           | "absent"   | false
  not_seen         | "not seen" | true
}

pub data Attendee { child: Child, stage: Stage, standing: Standing }

pub data Class { name: Text, members: List<Attendee> = [], flags: Size = 0, is_signed_off: Bool }

// What a class that has been signed off shows.
pub type SignOff = signed | recheck

pub fn Class.sign_off(self) -> SignOff? {
  if not @is_signed_off { return none }
  if @first_unsettled() is none { :signed } else { :recheck }
}

pub fn Class.first_unsettled(self) -> read Attendee? {
  @members.first_where(member => member.standing.is_unsettled)
}

pub fn Class.count(self, stage: Stage) -> Size { @members.count(member => member.stage == stage) }

// Everyone on the roster, in its order, and then anyone else whose card was scanned or is marked.
pub fn attendees(today: Day) -> List<Attendee> {
  claim result.size >= today.roster.children.size
  claim every i, child in today.roster.children { result[i].child == child }
  claim every sitting in today.sittings {
    any attendee in result { attendee.child.card == sitting.child.card }
  }

  claim every card in today.decisions.retakes {
    any attendee in result { attendee.child.card == card }
  }

  var stages = Map<Text, Stage>(), open = Set<Text>()
  for sitting in today.sittings {
    reached: Stage = if sitting.shots.any(placed => placed.status is :decided(:confirmed(_))) {
      :confirmed
    } else if sitting.shots.any(placed => placed.status is :suggested | :waiting(_)) {
      :unconfirmed
    } else {
      :no_shots
    }

    edit stage = stages.get_or_insert(sitting.child.card, reached)
    if Int(reached) > Int(stage) { stage = reached }
    if sitting.state.is_open() { open.add(sitting.child.card) }
  }

  for card in today.decisions.absences { _ = stages.get_or_insert(card, :absent) }
  for card in today.decisions.retakes { _ = stages.get_or_insert(card, :not_scanned) }

  var everyone = today.roster.children.map(child => {
    Attendee.new(child, stages.get(child.card) else :not_scanned, open, today.decisions.retakes)
  })

  prove every sitting in today.sittings { stages.has(sitting.child.card) }
  prove every card in today.decisions.retakes { stages.has(card) }
  for card, stage in stages {
    invariant every done, _ in stages {
      _rest.has(done) or any attendee in everyone { attendee.child.card == done }
    }

    if not today.roster.has(card) {
      everyone.push(Attendee.new(today.roster.child(card), stage, open, today.decisions.retakes))
    }
  }

  everyone
}

// `open` has the cards that have an open sitting.
fn Attendee.new(take child: Child, stage: Stage, open: Set<Text>, retakes: Set<Text>) -> Attendee {
  standing = standing_of(open.has(child.card), retakes.has(child.card), stage)
  Attendee { child, stage, standing }
}

table standing_of(is_open: Bool, needs_retake: Bool, stage: Stage) -> Standing {
  true | _    | _          => :open
  _    | true | _          => :retake
  _    | _    | :confirmed => :done
  _    | _    | :absent    => :absent
  _    | _    | _          => :not_seen
}

pub fn classes(today: Day) -> List<Class> {
  var by_name = Map<Text, Class>()
  for attendee in attendees(today) {
    name = attendee.child.class
    is_signed_off = today.decisions.sign_offs.has(name)
    by_name.get_or_insert(name, Class { name, is_signed_off }).members.push(attendee)
  }

  for sitting in today.sittings {
    if sitting.state.is_flagged { by_name[sitting.child.class].flags += 1 }
  }

  by_name.values()
}
