// What the screen shows, and what each key does.
import extra/term_ui as ui
import ./app { App }

// This runs several times for each key or timer.
pub fn show(edit app: App) {
  text_area(edit app)
  if ui.is_pressed(:char('q'), mods: :ctrl, help: "quit") { ui.quit() }
  ui.key_help()
  if not app.survey.is_done() and ui.every("survey", 1ms) { app.continue_survey() }
}

fn text_area(edit app: App) {
  ui.control("text", width: :fill, height: :fill, has_focus => ui.with_size((columns, rows) => {
    ui.on_event(event => app.handle(event, app.page.layout(app.margin, columns, rows)))
    layout = app.page.layout(app.margin, columns, rows)
    app.scroll_to_cursor(layout)
    ui.canvas((edit frame) => app.page.draw(edit frame, layout, has_focus))
  }))
}
