// What the assistant can do in the roll call.
part of app

// Opens it for the selected class, on the first child who's unsettled.
pub fn App.open_roll_call(edit self) {
  class = @classes[@class]
  first = class.members.first_where(member => member.standing.is_unsettled) else class.members[0]
  @open(:roll_call(first.child))
}
