// The state of the screen: the day, and what's selected in it.
import ./day { Day }
import ./progress { Class }
import ./sittings { Sitting }

pub data App {
  // These two are frozen because the whole App is copied for each key and timer.
  today: Frozen<Day>,
  classes: Frozen<List<Class>>,
  // A sitting, or the row below the last one. Only that row moves on as cards are scanned, so a key
  // never lands on a sitting that arrived a moment before it.
  row: Size,
  shot: Size = 0,
  class: Size = 0,
  log_problems: List<Text> = [],
}

pub fn App.new(take today: Day) -> App {
  var app = App {
    row: today.sittings.size,
    classes: Frozen.of(progress.classes(today)),
    today: Frozen.of(today),
  }

  app.select_class_of_row()
  app
}

pub fn App.selected(self) -> read Sitting? { @today.sittings.get(@row) }

pub fn App.select_row(edit self, row: Size) {
  if row == @row { return }
  @row = row
  @shot = if @selected() is some(sitting) { sitting.first_doubt() } else { 0 }
  @select_class_of_row()
}

pub fn App.step_shot(edit self, step: Int) {
  sitting = @selected() else return
  if 0 <= @shot + step < sitting.shots.size { @shot += step }
}

// On the last row, that's the class of the latest card.
fn App.select_class_of_row(edit self) {
  sitting = @selected() else @today.sittings.last() else return
  @class = @classes.find_where(class => class.name == sitting.child.class)
    else panic("each sitting's child is in a class")
}

// Changes the day, and keeps the same sitting and shot selected wherever they end up.
pub fn App.update(edit self, change: nonblocking fn(edit Day)) {
  before = @today
  @today.edit_value((edit today) => change(edit today))
  @classes = Frozen.of(progress.classes(@today.value))
  @class = min(@class, @classes.size - 1)

  if before.sittings.get(@row) is some(was)
      and @today.sittings.find_where(sitting => sitting.change == was.change) is some(row) {
    number = was.shots.get(@shot)?.shot.number
    sitting = @today.sittings[row]
    @row = row
    @shot =
      sitting.shots.find_where(placed => placed.shot.number == number) else sitting.first_doubt()
  } else {
    (@row, @shot) = (@today.sittings.size, 0)
    if before.sittings.size != @today.sittings.size { @select_class_of_row() }
  }
}
