// The dialogs. Escape closes any of them.
part of view

const dialog_width: ui.Length = :fixed(66)

fn dialog(edit app: App) {
  match copy app.dialog {
    none => {}
    some(:split(number, candidates)) => split_dialog(edit app, number, candidates.value)
  }
}

fn closing_line(edit app: App) {
  if ui.is_pressed(:escape, help: "close") { app.dialog = none }
  ui.key_help()
}

fn split_dialog(edit app: App, number: Str, candidates: [Child]) {
  ui.dialog("split", "Who is in shot {number} and those after it?", width: dialog_width, () => {
    is_chosen = ui.text_input("search", edit app.typed, placeholder: "Type a name, class or card")
    if ui.has_changed("query", app.typed) { app.choice = 0 }
    found = roster.search(candidates, app.typed)
    app.choice = ui.list(
      "children",
      found.size,
      app.choice,
      takes_focus: false,
      height: :fixed(8),
      i => {
        child = found[i]
        ui.row(gap: 2, () => {
          ui.label(child.name, width: :fill)
          ui.label("{child.class}, card {child.card}")
        })
      },
    )

    if is_chosen and found.get(app.choice) is some(child) { app.split(number, child) }
    closing_line(edit app)
  })
}
