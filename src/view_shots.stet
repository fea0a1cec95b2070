// The panel that lays out a sitting's shots in a strip, and says what to do about them.
part of view

fn shots_panel(app: App) {
  sitting = app.selected()
    else app.today.sittings.last()
    else return ui.panel("Shots", height: :fixed(6), padding: (1, 0), () => {
      ui.label("No card has been scanned yet.", style: muted)
    })

  is_selected = app.selected() is not none
  child = sitting.child
  var title =
    "{if is_selected { "" } else { "Latest: " }}{child.name}, {child.class}, card {child.card}"
  if app.today.decisions.retakes.has(child.card) { title.add(", marked for a retake") }
  ui.panel(title, height: :fixed(6), padding: (1, 0), () => {
    cursor = if is_selected { app.shot } else { none }
    ui.canvas(height: :fixed(2), (edit frame) => draw_strip(edit frame, sitting, cursor))
    (finding, keys) = if is_selected {
      advice(app, sitting)
    } else {
      ("This row keeps up with the cards as they're scanned.", "↑ select a sitting  n next flag")
    }

    ui.label(
      finding,
      style: if is_selected and sitting.state.is_flagged { doubtful } else { Style {} },
    )
    ui.label(keys, style: muted)
  })
}

// Each shot's number is drawn above its time from the card, and a long pause is drawn before it.
// The strip scrolls to keep the cursor in view, or else the latest shot.
fn draw_strip(edit frame: Frame, sitting: Sitting, cursor: Size?) {
  if sitting.shots.is_empty() { return frame.put(0, 0, "(no shots)", muted) }
  width = max(sitting.shots.map(placed => placed.shot.number.char_count()).max() else 0, 4) + 5
  room = max((frame.columns - 2) / width, 1)
  first = max((cursor else sitting.shots.size - 1) + 1 - room, 0)
  end = min(first + room, sitting.shots.size)
  for index in first..end {
    placed = sitting.shots[index]
    column = (index - first) * width
    if index > 0 and sitting.pause_before(index) > sitting.long_pause {
      for row in 0..2 { frame.put(column, row, "┆", doubtful) }
    }

    (mark, style) = shot_mark(placed)
    frame.put(column + 1, 0, " {placed.shot.number}{mark} ", Style {
      ..style,
      reverse: cursor == index,
    })

    since = placed.time - sitting.time
    frame.put(
      column + 2,
      1,
      "{if since < 0 { "-" } else { "+" }}{daytime.length_text(since)}",
      muted,
    )
  }

  if first > 0 { frame.put(0, 0, "‹", Style {}) }
  if end < sitting.shots.size { frame.put(frame.columns - 1, 0, "›", Style {}) }
}

fn shot_mark(placed: PlacedShot) -> (Str, Style) {
  match placed.status {
    :decided(:confirmed(_)) => ("✓", good)
    :decided(:discarded(_)) => ("✗", Style { dim: true, strike: true })
    :suggested => ("", Style {})
    :waiting(_) => ("?", doubtful)
  }
}

// Returns what's been found, and the keys that deal with it.
fn advice(app: App, sitting: Sitting) -> (Text, Text) {
  if sitting.shots.get(app.shot)?.status is some(:waiting(doubt)) {
    finding = match doubt {
      :too_close => "This shot is too close to a card change. Whose is it?"
      :in_divided_run => "The card changed in the middle of this run of shots. Whose is this one?"
      :before_first_card => "This shot was taken before the first card. Whose is it?"
    }

    var keys = ""
    for (key, step) in [("[", -1), ("k", 0), ("]", 1)] {
      if app.today.sittings.get(app.row + step) is some(other) {
        keys.add("{key} {other.child.name}  ")
      }
    }

    return (finding, keys + "x discard")
  }

  usual = "Enter confirm  ←→ shot  s split here  x discard shot  r retake"
  match sitting.state {
    :undecided => ("A shot that's marked ? waits for you.", "←→ shot")
    :retake => ("This child is on the list for retakes.", "r unmark")
    :confirmed => ("These shots are confirmed, whatever the clocks do.", "o reopen  r retake")
    :long => (
      "This took a long time. Was a card missed?",
      "s split at this shot  ←→ shot  Enter it's all one child",
    )
    :unknown_card => ("This card isn't on the roster.", usual)
    :in_chair => ("More shots may be on their way.", usual)
    :shot_elsewhere => ("This child has shots in another sitting.", "r retake")
    :no_shots =>
      ("No shots follow this card. Is the child still here?", "r retake, or scan the card again")
    :guess => ("The clocks aren't lined up yet, so check this against the camera.", usual)
    :ready => ("Nothing looks wrong.", usual)
  }
}
