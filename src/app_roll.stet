// What the assistant can do in the roll call.
part of app

// Opens it for the selected class, on the first child who's unsettled.
pub fn App.open_roll_call(edit self) {
  class = @classes[@class]
  first = class.first_unsettled() else class.members[0]
  @open(:roll_call(first.child))
}

pub fn App.begin_search(edit self) {
  @open(:find(Frozen.of(progress.attendees(@today.value).map(attendee => attendee.child))))
}

// This selects the child's class too, unless "Not on roster" has emptied since the search began.
pub fn App.open_roll_call_on(edit self, take child: Child) {
  if @classes.find_where(class => class.name == child.class) is some(class) { @class = class }
  @open(:roll_call(child))
}

pub fn App.toggle_absent(edit self, child: Child) {
  claim if day.has_sitting(old @today.value, child.card) {
    identical(@today, old @today)
  } else {
    was_marked = (old @today).decisions.absences.has(child.card)
    decisions.leads_to(
      old @today.decisions,
      :mark_absent(child.card, not was_marked),
      @today.decisions,
    )
  }

  if @today.sittings.any(sitting => sitting.child.card == child.card) {
    @notice = notices.refusal("{child.name} has a sitting, and so can't be away.")
    return
  }

  is_marked = not @today.decisions.absences.has(child.card)
  @update((edit today) => today.apply(:mark_absent(child.card, is_marked)))
  text = "{child.name} is {if is_marked { "now" } else { "no longer" }} marked absent."
  @notice = notices.success(text, ended_by: :change_to_day)
}

pub fn App.toggle_sign_off(edit self, class: Class) {
  claim if any member in class.members { member.standing is :open | :not_seen } {
    identical(@today, old @today)
  } else {
    decisions.leads_to(
      old @today.decisions,
      :sign_off(class.name, not class.is_signed_off),
      @today.decisions,
    )
  }

  if class.first_unsettled() is some(first) {
    count = class.members.count(member => member.standing.is_unsettled)
    @notice = notices.refusal(cannot_sign_off(count, first))
    return
  }

  is_signed = not class.is_signed_off
  @update((edit today) => today.apply(:sign_off(class.name, is_signed)))
  text = if is_signed {
    "{class.name} is signed off."
  } else {
    "Took back the sign-off of {class.name}."
  }

  @notice = notices.success(text, ended_by: :change_to_day)
}

fn cannot_sign_off(unsettled: Int, first: Attendee) -> Text {
  "Can't sign off: {unsettled} unsettled, starting with {first.child.name}."
}

// Confirms the class's open sittings, marks those who have no shots for a retake, and signs it off
// if that settles everyone.
pub fn App.finish_class(edit self, class: Class) {
  claim if class.sign_off() == :signed
      or any member in class.members { member.standing is :not_seen } {
    identical(@today, old @today)
  }

  // It leaves a shot that's decided or waits. On a guess, it confirms nothing and marks nobody.
  claim day.confirms_only_clear_shots(old @today.value, @today.decisions)
  claim if not day.is_difference_sure(old @today.decisions, old @today.estimate)
      or day.defies_the_logs(old @today.value) {
    decisions.same_verdicts(@today.decisions, old @today.decisions)
      and decisions.same_marks(@today.decisions.retakes, old @today.decisions.retakes)
  }

  claim keeps_to_class(old @today.value, class, @today.decisions)

  // There's one step to undo if it changed anything, and otherwise none.
  claim if decisions.are_alike(@today.decisions, old @today.decisions) {
    identical(@today, old @today)
  } else {
    identical(@today.history, old @today.history + [old @today.decisions])
  }

  if class.sign_off() == :signed {
    @notice = notices.success("{class.name} is already signed off.", ended_by: :change_to_day)
    return
  }

  unseen = class.members.filter(member => member.standing is :not_seen)
  if unseen.first() is some(first) {
    @notice =
      notices.refusal("Can't finish: {unseen.size} not seen, starting with {first.child.name}.")
    return
  }

  plan = finishing.plan(@today.value, class)
  @record_finish(plan.finish)

  // The first ruling or mark shows that something has changed.
  prove if plan.finish.rulings.first() is some(ruling) {
    @today.decisions.verdict(ruling.shot) is not none
  }

  prove if plan.finish.retakes.keys().first() is some(card) { @today.decisions.retakes.has(card) }

  @notice = finish_notice(plan, @today.difference().is_sure())
}

// One that has nothing new isn't recorded, so that it leaves nothing to undo.
fn App.record_finish(edit self, finish: Finish) {
  proved require every ruling in finish.rulings { day.is_listed(ruling.shot, @today.sittings) }

  claim decisions.leads_to(old @today.decisions, :finish(finish), @today.decisions)
  claim if day.decides_no_photo_twice(old @today.decisions) {
    day.decides_no_photo_twice(@today.decisions)
  }

  claim if finishing.changes_nothing(finish, old @today.decisions) {
    identical(@today, old @today)
  } else {
    identical(@today.history, old @today.history + [old @today.decisions])
  }

  if finishing.changes_nothing(finish, @today.decisions) { return }
  @update((edit today) => today.apply(:finish(finish)))
}

// Whether all that has changed is that the class's shots are confirmed for their own sittings, its
// children are marked for a retake, or its sign-off is set.
spec fn keeps_to_class(before: Day, class: Class, after: Decisions) -> Bool {
  was = before.decisions
  (every shot: Shot {
    after.verdict(shot) == was.verdict(shot) or any sitting in before.sittings {
      sitting.child.class == class.name
        and holds(sitting, shot)
        and after.verdict(shot) is some(:confirmed(change))
        and change == sitting.change
    }
  })
    and (every card: Text {
      after.retakes.has(card) == was.retakes.has(card)
        or (after.retakes.has(card) and any member in class.members { member.child.card == card })
    })
    and (every card: Text { after.absences.has(card) == was.absences.has(card) })
    and (every name: Text {
      name == class.name or after.sign_offs.has(name) == was.sign_offs.has(name)
    })
    and decisions.has_typed(after, was.camera_ahead, was.trust)
}

fn finish_notice(plan: Plan, is_clock_sure: Bool) -> Notice {
  confirmed = "Confirmed {plan.finish.rulings.size.with_noun("shot", "shots")}"
  marked = "Marked {plan.finish.retakes.size.with_noun("child", "children")} for a retake."
  first = plan.unsettled.first() else {
    text = "{confirmed}. {marked} {plan.finish.class} is signed off."
    return notices.success(text, ended_by: :change_to_day)
  }

  reason = if is_clock_sure { "" } else { ": the clocks are a guess" }
  obstacle = cannot_sign_off(plan.unsettled.size, first)
  notices.with_warning("{confirmed}{reason}. {marked}", obstacle, ended_by: :change_to_day)
}

// Leaves the roll call for the shot to look at, if there is one.
pub fn App.look_for(edit self, child: Child) {
  place = roll.place_to_look(@today.sittings, child) else {
    @notice = notices.refusal("Nowhere to go: no sitting in {child.class} has a pause.")
    return
  }

  (@dialog, @notice, @row, @shot) = (none, none, place.row, place.shot)
  @select_class_of_row()
}
