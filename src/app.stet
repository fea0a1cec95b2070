// The state of the screen, and what the assistant can do to it.
part app_roll

import ./actions
import ./clock_difference { ClockDifference }
import ./day { Day }
import ./daytime
import ./decisions { CardChange, Decisions, Finish, Ruling, Verdict }
import ./finishing { Plan }
import ./lineup
import ./log_problems { LogProblems }
import ./logs { Shot }
import ./notices { Notice }
import ./progress { Attendee, Class }
import ./results { Lists }
import ./roll
import ./roster { Child }
import ./sittings { Sitting }

pub type App {
  // These two are frozen because the whole App is copied for each key and timer.
  pub readonly today: Frozen<Day>,
  pub readonly classes: Frozen<List<Class>>,
  // A sitting, or the row below the last one. Only that row moves on as cards are scanned, so a key
  // never lands on a sitting that arrived a moment before it.
  pub row: Size,
  pub shot: Size = 0,
  pub class: Size = 0,
  pub problems: LogProblems,
  // Whether the lists have been asked for and not yet saved, and why the last save failed.
  pub wants_lists: Bool = false,
  pub save_problem: Text? = none,
  pub notice: Notice? = none,
  pub dialog: Dialog? = none,
  // What has been typed and chosen in the dialog.
  pub typed: Text = "",
  pub choice: Size = 0,
}
  // Whatever has happened, the sign-offs and the absences that are shown are true of the day.
  claim progress.shows_rightly(@classes.value, @today.value)
  // Only these decide whose a shot is. Typing in a clock difference, for one, doesn't.
  claim every pub method except [
    update,
    confirm,
    confirm_class,
    finish_class,
    give_shot,
    discard_shot,
    reopen,
    split,
    undo,
  ] {
    decisions.same_verdicts(@today.decisions, old @today.decisions)
  }
  // No other key changes the typed difference, or what it overrules.
  claim every pub method except [update, set_clock, undo] {
    was = old @today.decisions
    decisions.has_typed(@today.decisions, was.camera_ahead, was.trust)
  }
  // No key decides one photo under two times, so it can't go to two children that way.
  claim every pub method except [update, undo] {
    if day.decides_no_photo_twice(old @today.decisions) {
      day.decides_no_photo_twice(@today.decisions)
    }
  }

// The logs are still followed under a dialog, so a split holds its shot and not a position, and a
// roll call holds its selected child.
pub type Dialog =
  | split(shot: Shot, candidates: Frozen<List<Child>>)
  | roll_call(Child)
  | find(candidates: Frozen<List<Child>>)
  | clock
  | problems
  | keys

pub fn App.new(take today: Day) -> App {
  var app = App {
    row: today.sittings.size,
    classes: Frozen.of(progress.classes(today)),
    problems: LogProblems(today),
    today: Frozen.of(today),
  }

  app.select_class_of_row()
  app
}

pub fn App.selected(self) -> read Sitting? { @today.sittings.get(@row) }

pub fn App.selected_shot(self) -> Shot? { (try (try @selected()).shots.get(@shot)).shot }

pub fn App.select_row(edit self, row: Size) {
  if row == @row { return }
  @row = row
  @shot = if @selected() is some(sitting) { sitting.first_doubt() } else { 0 }
  @select_class_of_row()
}

pub fn App.step_shot(edit self, step: Int) {
  sitting = @selected() else return
  if 0 <= @shot + step < sitting.shots.size { @shot += step }
}

// On the last row, that's the class of the latest card.
fn App.select_class_of_row(edit self) {
  sitting = @selected() else @today.sittings.last() else return
  @class = @classes.find_where(class => class.name == sitting.child.class)
    else panic("each sitting's child is in a class")
}

// Changes the day, and keeps the same sitting and shot selected wherever they end up.
pub fn App.update(edit self, change: nonblocking fn(edit Day)) {
  before = @today
  @today.edit_value((edit today) => change(edit today))
  @classes = Frozen.of(progress.classes(@today.value))
  @problems.note_day(@today.value)
  @class = min(@class, @classes.size - 1)
  @end_notice_on(:change_to_day)

  if before.sittings.get(@row) is some(was)
      and @today.sittings.find_where(sitting => sitting.change == was.change) is some(row) {
    shot = was.shots.get(@shot)?.shot
    sitting = @today.sittings[row]
    @row = row
    @shot = sitting.shots.find_where(placed => placed.shot == shot) else sitting.first_doubt()
  } else {
    (@row, @shot) = (@today.sittings.size, 0)
    if before.sittings.size != @today.sittings.size { @select_class_of_row() }
  }
}

fn App.end_notice_on(edit self, event: notices.Event) {
  if @notice?.ended_by == event { @notice = none }
}

pub fn App.report_saved_lists(edit self, lists: Lists) {
  @wants_lists = false
  @notice = Notice {
    text: "Saved {lists.summary}.",
    warning: lists.warning,
    ended_by: :failed_save,
  }
}

pub fn App.report_failed_save(edit self, take reason: Text) {
  @save_problem = reason
  @end_notice_on(:failed_save)
}

// With no sitting flagged, this opens the roll call of the first class that needs a recheck.
pub fn App.select_next_flag(edit self) {
  count = @today.sittings.size + 1
  for step in 1..=count {
    row = (@row + step) % count
    if @today.sittings.get(row)?.state.is_flagged == true { return @select_row(row) }
  }

  if @classes.find_where(class => class.sign_off() == :recheck) is some(class) {
    @class = class
    return @open_roll_call()
  }

  @notice = notices.success("Nothing needs checking.")
}

fn App.rule(edit self, take rulings: List<Ruling>, take notice: Text) {
  proved require every ruling in rulings { day.is_listed(ruling.shot, @today.sittings) }

  claim decisions.leads_to(old @today.decisions, :rule(old rulings), @today.decisions)
  claim if day.decides_no_photo_twice(old @today.decisions) {
    day.decides_no_photo_twice(@today.decisions)
  }

  @update((edit today) => today.apply(:rule(rulings)))
  @notice = notices.success(notice)
}

// Whether the shot is listed in the sitting.
spec fn holds(sitting: Sitting, shot: Shot) -> Bool {
  any placed in sitting.shots { placed.shot == shot }
}

pub fn App.confirm(edit self) {
  claim day.confirms_only_clear_shots(old @today.value, @today.decisions)

  // This works on a guess too, so it has to keep to the sitting that the person is looking at.
  claim every shot: Shot {
    @today.decisions.verdict(shot) == (old @today).decisions.verdict(shot)
      or ((old @today).sittings.get(old @row) is some(sitting) and holds(sitting, shot))
  }

  sitting = @selected() else return
  rulings = actions.confirm(sitting) catch refusal {
    @shot = sitting.first_doubt()
    @notice = notices.refusal(refusal.message)
    return
  }

  notice = "Confirmed {rulings.size.with_noun("shot", "shots")} for {sitting.child.name}."
  @rule(rulings, notice)
}

pub fn App.confirm_class(edit self) {
  claim day.confirms_only_clear_shots(old @today.value, @today.decisions)

  // A guess is never confirmed in bulk.
  claim day.is_difference_sure(old @today.decisions, old @today.estimate)
    or identical(@today, old @today)

  // Nor is anything while the logs are sure of another difference, wherever this one came from.
  claim if day.defies_the_logs(old @today.value) { identical(@today, old @today) }

  // Nor is a sitting that's flagged, or another class's.
  claim every shot: Shot {
    @today.decisions.verdict(shot) == (old @today).decisions.verdict(shot)
      or any sitting in (old @today).sittings {
        sitting.state is :ready
          and sitting.child.class == (old @classes)[old @class].name
          and holds(sitting, shot)
      }
  }

  class = copy @classes[@class].name
  rulings = actions.confirm_ready(@today.sittings, class)
  if rulings.is_empty() {
    @notice = notices.refusal(why_none_ready(class, @today.difference()))
  } else {
    notice = "Confirmed {rulings.size.with_noun("shot", "shots")} in {class}."
    @rule(rulings, notice)
  }
}

fn why_none_ready(class: Str, difference: ClockDifference) -> Text {
  match difference.status {
    :estimated | :trusted => "No sitting in {class} is ready."
    :disputed(_) => "The logs disagree with the typed difference. Press c to mend or clear it."
    :unknown | :guessed | :clock_changed =>
      "The clocks aren't lined up yet. Confirm one at a time, or press c."
  }
}

// Confirms the selected shot for the sitting that's `step` rows from the selected one.
pub fn App.give_shot(edit self, step: Int) {
  claim decides_only_selected(old self, @today.decisions)

  if @selected() is none { return }
  sitting = @today.sittings.get(@row + step) else {
    @notice =
      notices.refusal("There's no sitting {if step < 0 { "before" } else { "after" }} this one.")
    return
  }

  shot = @selected_shot() else return
  source = @today.decisions.verdict(shot)?.sitting()
  notice = "Shot {shot.number} is confirmed for {sitting.child.name}."
  @decide_shot(shot, :confirmed(sitting.change), notice)
  if source is some(change) and change.source is :split and not @today.decisions.keeps(change) {
    @notice = notices.with_warning(
      notice,
      "That removed the split for {@today.roster.child(change.card).name}.",
    )
  }
}

pub fn App.discard_shot(edit self) {
  claim decides_only_selected(old self, @today.decisions)

  // No scan or split comes or goes, so the other shots fall between the same ones as before.
  claim every change: CardChange {
    lineup.is_known(change, @today.scans, @today.decisions)
      == lineup.is_known(change, old @today.scans, old @today.decisions)
  }

  shot = @selected_shot() else return
  verdict = actions.discard(@today.decisions.verdict(shot), @today.scans)
  @decide_shot(shot, verdict, "Shot {shot.number} is discarded.")
}

spec fn decides_only_selected(before: App, after: Decisions) -> Bool {
  every shot: Shot {
    after.verdict(shot) == before.today.decisions.verdict(shot)
      or (before.today.sittings.get(before.row) is some(sitting)
        and sitting.shots.get(before.shot) is some(placed)
        and placed.shot == shot)
  }
}

// Afterward, the next shot in the sitting that waits is selected.
fn App.decide_shot(edit self, take shot: Shot, take verdict: Verdict, take notice: Text) {
  proved require day.is_listed(shot, @today.sittings)

  @rule([Ruling { shot, verdict }], notice)
  if @selected() is some(after) and after.state is :undecided { @shot = after.first_doubt() }
}

pub fn App.reopen(edit self) {
  claim every shot: Shot {
    @today.decisions.verdict(shot) == (old @today).decisions.verdict(shot)
      or (@today.decisions.verdict(shot) is none
        and (old @today).sittings.get(old @row) is some(sitting)
        and holds(sitting, shot))
  }

  sitting = @selected() else return
  rulings = actions.reopen(sitting)
  if not rulings.is_empty() {
    @rule(rulings, "Reopened the sitting of {sitting.child.name}.")
  }
}

pub fn App.toggle_retake(edit self, child: Child) {
  is_marked = not @today.decisions.retakes.has(child.card)
  @update((edit today) => today.apply(:mark_retake(child.card, is_marked)))
  @notice = notices.success(
    "{child.name} is {if is_marked { "now" } else { "no longer" }} marked for a retake."
  )
}

pub fn App.undo(edit self) {
  claim decisions.are_alike(@today.decisions, (old @today).history.last() else old @today.decisions)

  var was_undone = false
  @update((edit today) => was_undone = today.undo())
  @notice = if was_undone {
    notices.success("Undone.")
  } else {
    notices.refusal("There's nothing to undo.")
  }
}

pub fn App.open(edit self, take dialog: Dialog) {
  (@dialog, @typed, @choice, @notice) = (dialog, "", 0, none)
}

// A missed scan is most likely a classmate who has no shots, so those are offered first.
// Children who are absent come last.
pub fn App.begin_split(edit self) {
  sitting = @selected() else return
  placed = sitting.shots.get(@shot) else return
  likeliest = progress.attendees(@today.value).sorted_by(attendee => {
    (
      attendee.stage is :absent,
      attendee.stage is :unconfirmed | :confirmed,
      attendee.child.class != sitting.child.class,
    )
  })

  @open(:split(placed.shot, Frozen.of(likeliest.map(attendee => attendee.child))))
}

pub fn App.split(edit self, shot: Shot, child: Child) {
  // Of the shots that wait, only the one that was chosen is decided, and none goes to another
  // child.
  claim every other: Shot {
    verdict = @today.decisions.verdict(other)
    verdict == (old @today).decisions.verdict(other)
      or (verdict is some(:confirmed(change))
        and change.card == child.card
        and (other == shot or day.is_matched(old @today.value, other)))
  }

  // It keeps to the sitting that the chosen shot is in.
  claim every other: Shot {
    @today.decisions.verdict(other) == (old @today).decisions.verdict(other)
      or any sitting in (old @today).sittings { holds(sitting, shot) and holds(sitting, other) }
  }

  @dialog = none
  today = copy @today
  for sitting in today.sittings {
    first = sitting.shots.find_where(placed => placed.shot == shot) else continue
    rulings = actions.split(sitting, first, child.card)
    notice = "Split off {rulings.size.with_noun("shot", "shots")} for {child.name}."
    return @rule(rulings, notice)
  }

  @notice = notices.refusal("Shot {shot.number} is no longer in the log.")
}

// With nothing typed, this goes back to the estimate.
pub fn App.set_clock(edit self) {
  // An estimate is only overruled while it disputes the difference, and until that changes.
  claim if @today.decisions.trust.overruled is some(overruled) {
    was = old @today.value
    @today.decisions.camera_ahead == was.decisions.camera_ahead
      and (overruled == was.decisions.trust.overruled
        or (day.defies_the_logs(was) and overruled == was.estimate?.camera_ahead))
  }

  camera_ahead = daytime.parse_difference(@typed.trim())
  if camera_ahead is none and not @typed.is_blank() {
    @notice = notices.refusal("That isn't a difference such as 3:07 or -0:45.")
    return
  }

  (@dialog, @notice) = (none, none)
  @update((edit today) => today.apply(today.typing(camera_ahead)))
}
