// A Session runs the view with no terminal.
import extra/term_ui as ui
import /src/app { App }
import /src/day { Day }
import /src/view

pub data Monitor { state: App, session: ui.Session }

pub fn Monitor.new(take today: Day) -> Monitor {
  var monitor = Monitor { state: App.new(today), session: ui.Session.new((80, 24)) }
  _ = monitor.press("")
  monitor
}

// Types the keys, and returns the text on the screen.
pub fn Monitor.press(edit self, keys: Str) -> Text {
  @session.send_keys(keys, uses_alt: false)
  @session.render((edit provider) => with ui.View = edit provider { view.show(edit @state) }).text()
}
