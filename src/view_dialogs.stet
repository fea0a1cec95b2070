// The dialogs. Escape closes any of them.
part of view

const dialog_width: ui.Length = :fixed(66)

const key_list: [(Str, Str); 20] = [
  ("↑ ↓", "select a sitting, or after Tab a class"),
  ("← →", "select a shot"),
  ("n", "go to the next flag, or else a class to recheck"),
  ("Enter", "confirm the sitting"),
  ("a", "confirm all that are ready in the class"),
  ("[ k ]", "give the shot to the previous, this or the next child"),
  ("x", "discard the shot"),
  ("s", "split the sitting at the shot"),
  ("r", "mark or unmark the child for a retake"),
  ("o", "reopen the sitting, taking back what was decided"),
  ("p", "call the roll of the class"),
  ("b", "in the roll call, mark or unmark the child as absent"),
  ("f", "in the roll call, sign the class off or take it back"),
  ("g", "in the roll call, finish a class that's good to go"),
  ("/", "find a child, and open their roll call"),
  ("u", "undo"),
  ("c", "set the clock difference by hand"),
  ("l", "list the problems in the logs"),
  ("w", "save the matches and the list for retakes"),
  ("q", "save those, and quit"),
]

fn dialog(edit app: App) {
  match copy app.dialog {
    none => {}
    some(:split(shot, candidates)) => split_dialog(edit app, shot, candidates.value)
    some(:roll_call(child)) => roll_call_dialog(edit app, child)
    some(:find(candidates)) => find_dialog(edit app, candidates.value)
    some(:clock) => clock_dialog(edit app)
    some(:problems) => problems_dialog(edit app)
    some(:keys) => keys_dialog(edit app)
  }
}

fn closing_line(edit app: App) {
  if ui.is_pressed(:escape, help: "close") { app.dialog = none }
  ui.key_help()
}

fn split_dialog(edit app: App, shot: Shot, candidates: [Child]) {
  ui.dialog(
    "split",
    "Who is in shot {shot.number} and those after it?",
    width: dialog_width,
    () => {
      if choose_child(edit app, candidates) is some(child) { app.split(shot, child) }
      closing_line(edit app)
    },
  )
}

fn find_dialog(edit app: App, candidates: [Child]) {
  ui.dialog("find", "Find a child", width: dialog_width, () => {
    if choose_child(edit app, candidates) is some(child) { app.open_roll_call_on(child) }
    closing_line(edit app)
  })
}

// Draws a search and the children that it finds. Returns the selected one at Enter.
fn choose_child(edit app: App, candidates: [Child]) -> Child? {
  is_chosen = ui.text_input("search", edit app.typed, placeholder: "Type a name, class or card")
  if ui.has_changed("query", app.typed) { app.choice = 0 }
  found = roster.search(candidates, app.typed)
  app.choice = ui.list(
    "children",
    found.size,
    app.choice,
    takes_focus: false,
    height: :fixed(8),
    i => {
      child = found[i]
      ui.row(gap: 2, () => {
        ui.label(child.name, width: :fill)
        ui.label("{child.class}, card {child.card}")
      })
    },
  )

  if is_chosen { found.get(app.choice) } else { none }
}

fn clock_dialog(edit app: App) {
  ui.dialog(
    "clock",
    "How far ahead of the scanner is the camera's clock?",
    width: dialog_width,
    () => {
      ui.text(
        "Type 3:07 if it's ahead by that much, or -0:45 if it's behind. Confirmed shots won't move."
      )

      difference = app.today.difference()
      if difference.hint is some(estimate) { ui.text(estimate_advice(estimate)) }
      if difference.status is :disputed(_) {
        ui.text("If yours is right, type it again to overrule the logs.")
      }

      if ui.text_input(
        "difference",
        edit app.typed,
        placeholder: "Leave this empty to use the estimate",
      ) {
        app.set_clock()
      }

      closing_line(edit app)
    },
  )
}

// While the estimate isn't sure, whatever is typed in is trusted. So a difference that may be wrong
// isn't offered without a warning.
fn estimate_advice(estimate: Estimate) -> Text {
  found = difference_text(estimate.camera_ahead)
  match estimate.certainty {
    :sure => "From the logs, it seems to be {found}."
    :ambiguous => "The logs' best fit is {found}, but that's only a guess. Compare the two clocks."
    :clock_changed => "A clock seems to have been changed, so {found} fits only part of the day. "
      + "Confirm the earlier sittings first, and then compare the two clocks."
  }
}

fn problems_dialog(edit app: App) {
  ui.dialog("problems", "Problems in the logs", width: dialog_width, () => {
    problems = app.problems.all
    if problems.is_empty() { ui.label("There are none.") }
    ui.scroll_list("lines", problems.size, height: :fixed(10), i => ui.text(problems[i].message))
    closing_line(edit app)
  })
}

fn keys_dialog(edit app: App) {
  ui.dialog("keys", "Keys", width: dialog_width, () => {
    for (key, meaning) in key_list {
      ui.row(padding: (1, 0), () => {
        ui.label(key, style: Style { bold: true }, width: :fixed(7))
        ui.label(meaning)
      })
    }

    closing_line(edit app)
  })
}
