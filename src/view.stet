// What the screen shows, and what each key does.
import extra/term_ui as ui
import ./app { App }
import ./homework_view
import ./replay_view
import ./viewing { passes_parting }

// This runs again after every key or timer, so change the state only inside a handler, such as
// `if ui.is_pressed(…)` or `if ui.every(…)`.
pub fn show(edit app: App) {
  claim if (old app).is_consistent() { app.is_consistent() }
  claim if old app.viewing is none and app.viewing is some(opened) {
    opened.index == app.selected and opened.replay.at == 0
  }

  // This also covers any key that's added here, outside the replay's own screen.
  claim if old app.viewing is some(from) and app.viewing is some(to) and passes_parting(from, to) {
    ui.is_pressed(key: :char('c')) returned true
  }

  // Whichever key changes the list, the likeliest habit isn't left out of sight.
  claim app.entries == old app.entries
    or ui.scroll_to(name: homework_view.habits_name, item: 0) called

  if edit app.viewing is some(viewing) {
    replay_view.show(edit viewing, app.entries.size)
    if ui.is_pressed(:escape, help: "list") { app.viewing = none }
  } else {
    homework_view.show(edit app)
  }

  if app.draft is none and ui.is_pressed(:char('q'), help: "quit") { ui.quit() }
  ui.key_help()
}
