// The roll call, which lists a class's children and where each of them stands.
part of view

const roll_columns = [
  ui.TableColumn { title: "Child" },
  ui.TableColumn { title: "Confirmed", width: :fixed(9), align: :right },
  ui.TableColumn { title: "Pause", width: :fixed(7), align: :right },
  ui.TableColumn { title: "Standing", width: :fixed(8) },
]

// Its height leaves the top line and the notices in view.
fn roll_call_dialog(edit app: App, called: Child) {
  classes = app.classes
  class: read Class? = classes.first_where(class => class.name == called.class)
  var title = "Roll call: {called.class}"
  if class is some(found) and found.sign_off() is some(sign_off) { title.add(", {sign_off.name}") }
  ui.dialog("roll call", title, width: :fixed(74), height: :percent(75), () => {
    if class is some(found) {
      roll_list(edit app, found, called)
    } else {
      // It stays open, or a key that was meant for it would act on the selected sitting.
      ui.label("Nobody is in this class now.", style: muted)
      ui.spacer()
    }

    if ui.is_pressed(:char('u'), help: "undo") { app.undo() }
    closing_line(edit app)
  })
}

fn roll_list(edit app: App, class: Class, called: Child) {
  members = class.members
  position = members.find_where(member => member.child.card == called.card) else 0
  selected = ui.table_list("roll", roll_columns, members.size, position, (row, column) => {
    roll_cell(app.today.sittings, members[row], column)
  })

  child = members[selected].child
  if child != called { app.dialog = :roll_call(child) }
  if ui.is_pressed(:char('b'), help: "absent") { app.toggle_absent(child) }
  if ui.is_pressed(:char('r'), help: "retake") { app.toggle_retake(child) }
  if ui.is_pressed(:char('f'), help: "sign off") { app.toggle_sign_off(class) }
  if ui.is_pressed(:char('g'), help: "good to go") { app.finish_class(class) }
  if ui.is_pressed(:enter, help: "show shots") {
    app.look_for(child)
    if app.dialog is none { ui.focus("sittings") }
  }
}

fn roll_cell(all: [Sitting], member: Attendee, column: Size) {
  card = member.child.card
  match column {
    0 => ui.label(member.child.name)
    1 => ui.label("{roll.confirmed_count(all, card)}", align: :right)
    2 => {
      pause = roll.longest_pause(all, sitting => sitting.child.card == card)
      ui.label(pause.map(found => daytime.length_text(found.length)) else "–", align: :right)
    }
    else => ui.label(member.standing.label, style: standing_style(member.standing))
  }
}

table standing_style(standing: Standing) -> Style {
  :open or :not_seen => doubtful
  :retake            => Style { color: :magenta }
  :done              => good
  :absent            => muted
}
