// What the screen shows, and what each key does. The clocks are at the top, then the classes beside
// the sittings, and below those the selected sitting's shots.
part view_dialogs, view_roll, view_shots

import extra/term_ui as ui
import extra/tui { Frame, Run, Style }
import ./app { App }
import ./clock_difference { ClockDifference }
import ./clocks { Estimate }
import ./day { Day }
import ./daytime
import ./logs { Shot }
import ./matching { PlacedShot }
import ./notices { Tone }
import ./progress { Attendee, Class, Standing }
import ./roll
import ./roster { Child }
import ./sittings { Sitting, State }

const muted = Style { dim: true }
const good = Style { color: :green }
const doubtful = Style { color: :yellow, bold: true }
const bad = Style { color: :red, bold: true }

const bar_width = 6
const notice_time = 5s

const sitting_columns = [
  ui.TableColumn { title: "Time", width: :fixed(5) },
  ui.TableColumn { title: "Child" },
  ui.TableColumn { title: "Class", width: :at_most(8) },
  ui.TableColumn { title: "Shots", width: :fixed(5), align: :right },
  ui.TableColumn { title: "State", width: :fixed(15) },
]

// This runs again after every key or timer, so it changes the state only inside a handler.
pub fn show(edit app: App) {
  header(app.today.value, app.classes.value)
  ui.row(height: :fill, () => {
    ui.column(width: :percent(32), () => {
      class_list(edit app)
      to_go_list(app.classes[app.class])
    })

    sitting_list(edit app)
  })

  shots_panel(app)
  problems = app.problems.all
  if problems.last() is some(problem) {
    ui.row(gap: 2, padding: (1, 0), () => {
      ui.label(problem.message, style: bad, width: :fill)
      ui.label("l lists {problems.size}", style: muted)
    })
  }

  if app.save_problem is some(problem) { ui.label(" NOT SAVED: {problem}", style: bad) }
  bottom_line(edit app)
  handle_keys(edit app)
  dialog(edit app)
}

fn handle_keys(edit app: App) {
  if ui.is_pressed(:char('n'), help: "next flag") { app.select_next_flag() }
  if ui.is_pressed(:enter, help: "confirm") { app.confirm() }
  if ui.is_pressed(:char('a'), help: "all ready") { app.confirm_class() }
  if ui.is_pressed(:left) { app.step_shot(-1) }
  if ui.is_pressed(:right) { app.step_shot(1) }
  if ui.is_pressed(:char('[')) { app.give_shot(-1) }
  if ui.is_pressed(:char('k')) { app.give_shot(0) }
  if ui.is_pressed(:char(']')) { app.give_shot(1) }
  if ui.is_pressed(:char('x')) { app.discard_shot() }
  if ui.is_pressed(:char('s')) { app.begin_split() }
  if ui.is_pressed(:char('r')) and app.selected() is some(sitting) {
    app.toggle_retake(copy sitting.child)
  }

  if ui.is_pressed(:char('o')) { app.reopen() }
  if ui.is_pressed(:char('p')) { app.open_roll_call() }
  if ui.is_pressed(:char('/')) { app.begin_search() }
  if ui.is_pressed(:char('u'), help: "undo") { app.undo() }
  if ui.is_pressed(:char('w'), help: "save") { app.wants_lists = true }
  if ui.is_pressed(:char('c')) { app.open(:clock) }
  if ui.is_pressed(:char('l')) { app.open(:problems) }
  if ui.is_pressed(:char('?'), help: "keys") { app.open(:keys) }
  if ui.is_pressed(:char('q'), help: "quit") { ui.quit() }
}

fn bottom_line(edit app: App) {
  notice = app.notice else return ui.row(padding: (1, 0), () => ui.key_help())
  ui.label(" {notice.text}", style: tone_style(notice.tone))
  if notice.warning is some(warning) { ui.label(" {warning}", style: doubtful) }

  // The timer is named after the notice, so a new one gets its full time.
  if ui.after("{notice}", notice_time) { app.notice = none }
}

table tone_style(tone: Tone) -> Style {
  :success => good
  :neutral => Style {}
  :refusal => doubtful
}

fn header(today: Day, classes: [Class]) {
  flags = today.sittings.count(sitting => sitting.state.is_flagged)
    + classes.count(class => class.sign_off() == :recheck)
  ui.row(gap: 2, padding: (1, 0), () => {
    ui.label("Picture Day", style: Style { bold: true })
    ui.label(clock_text(today), style: clock_style(today.difference()), width: :fill)
    if flags > 0 {
      ui.label(" {flags} to check ", style: Style { ..doubtful, reverse: true })
    } else {
      ui.label("0 to check", style: muted)
    }
  })
}

fn clock_style(difference: ClockDifference) -> Style {
  if difference.status is :disputed(_) { return bad }
  if difference.is_sure() { Style {} } else { doubtful }
}

fn clock_text(today: Day) -> Text {
  difference = today.difference()
  in_use = difference_text(difference.camera_ahead)
  match difference.status {
    :unknown => "Waiting for the first {if today.scans.is_empty() { "card" } else { "shot" }}"
    :guessed => "Camera {in_use}? Only a guess: c sets it"
    :estimated => "Camera about {in_use}"
    :trusted => "Camera {in_use}, set by hand"
    // With the two longest differences, this only just fits in 80 columns.
    :disputed(rival) => "Typed {in_use}? Logs say {difference_text(rival)}"
    :clock_changed => "A clock seems to have been changed: c sets it"
  }
}

fn difference_text(camera_ahead: Int) -> Text {
  "{daytime.length_text(camera_ahead)} {if camera_ahead < 0 { "behind" } else { "ahead" }}"
}

fn class_list(edit app: App) {
  ui.panel("Classes", height: :fill, () => {
    app.class = ui.list("classes", app.classes.size, app.class, i => class_row(app.classes[i]))
  })
}

// The bar is solid for children who are confirmed, and shaded for those who only have shots. A
// sign-off takes its place, since there's no room for both at 80 columns.
fn class_row(class: Class) {
  total = class.members.size
  confirmed = class.count(:confirmed)
  photographed = confirmed + class.count(:unconfirmed)
  solid = bar_width * confirmed / total
  filled = bar_width * photographed / total
  bar: List<Run> = match class.sign_off() {
    some(:signed) => [Run { text: "signed", style: good }]
    some(:recheck) => [Run { text: "recheck", style: doubtful }]
    none => [
      Run { text: "█".repeat(solid) + "▒".repeat(filled - solid), style: good },
      Run { text: "·".repeat(bar_width - filled), style: muted },
    ]
  }

  ui.row(gap: 1, () => {
    ui.label(class.name, width: :fill)
    if class.flags > 0 { ui.label("!{class.flags}", style: doubtful) }
    ui.styled_text(bar + [Run { text: " {"{photographed}/{total}".pad_start(5)}" }], wraps: false)
  })
}

fn to_go_list(class: Class) {
  to_go = class.members.filter(member => member.stage is :not_scanned | :no_shots)
  ui.panel("{class.name}: {to_go.size} to go", height: :fill, () => {
    if to_go.is_empty() {
      ui.label(
        if class.count(:absent) > 0 { "All here have shots." } else { "Everyone has shots." },
        style: good,
      )
    }

    for member in to_go {
      ui.label(
        member.child.name,
        style: if member.stage is :no_shots { doubtful } else { Style {} },
      )
    }
  })
}

fn sitting_list(edit app: App) {
  ui.panel("Sittings", width: :fill, () => {
    count = app.today.sittings.size
    selected = ui.table_list("sittings", sitting_columns, count + 1, app.row, (row, column) => {
      if app.today.sittings.get(row) is some(sitting) {
        sitting_cell(sitting, column)
      } else {
        ui.label(if column == 1 { "(next card)" } else { "" }, style: muted)
      }
    })

    app.select_row(selected)
  })

  ui.autofocus("sittings")
}

fn sitting_cell(sitting: Sitting, column: Size) {
  match column {
    0 => {
      time = daytime.to_text(sitting.change.at).first_bytes(5)
      ui.label(if sitting.change.source is :scan { time } else { "split" }, style: muted)
    }
    1 => ui.label(sitting.child.name)
    2 => ui.label(sitting.child.class)
    3 => ui.label("{sitting.matched_count()}", align: :right)
    else => ui.label(sitting.state.label, style: state_style(sitting.state))
  }
}

table state_style(state: State) -> Style {
  :undecided or :long or :unknown_card => doubtful
  :no_shots                            => bad
  :confirmed                           => good
  :in_chair                            => Style { color: :cyan }
  :retake                              => Style { color: :magenta }
  :shot_elsewhere or :guess            => muted
  :ready                               => Style {}
}
