// What the screen shows, and what each key does.
import extra/term_ui as ui
import extra/tui { Style }
import ./app { App }
import ./margin { Tone }
import ./wording

// This runs several times for each key or timer.
pub fn show(edit app: App) {
  text_area(edit app)
  people_panel(edit app)
  if ui.has_focus("text") {
    if ui.is_pressed(:tab, help: "people") { ui.focus("list") }
  } else if ui.is_pressed(:escape, help: "text") {
    ui.focus("text")
  }

  if ui.is_pressed(:char('q'), mods: :ctrl, help: "quit") { ui.quit() }
  ui.key_help()
  if not app.survey.is_done() and ui.every("survey", 1ms) { app.continue_survey() }
}

fn text_area(edit app: App) {
  ui.control("text", width: :fill, height: :fill, has_focus => ui.with_size((columns, rows) => {
    ui.on_event(event => app.handle(event, app.page.layout(app.margin, columns, rows)))
    layout = app.page.layout(app.margin, columns, rows)
    app.scroll_to_cursor(layout)
    ui.canvas((edit frame) => app.page.draw(edit frame, layout, has_focus))
  }))
}

const panel_height = ui.Length.percent(36)
const widest_name = 24

fn people_panel(edit app: App) {
  absent = app.absent()
  supposing = if absent.is_empty() { "" } else { " if {wording.absence(app.plan, absent)}" }
  name_width =
    (app.plan.people.map(name => tui.display_width(name.text)).max() else 0).clamp(6, widest_name)

  ui.panel("Who gets what{supposing}", height: panel_height, () => {
    app.selected_person = ui.list("list", app.roster.entries.size, app.selected_person, at => {
      entry = app.roster.entries[at]
      name = app.plan.people[entry.person].text
      if entry.is_absent {
        share_row("[x]", name, name_width, "absent", Style { dim: true })
      } else {
        share_row(
          "[ ]",
          name,
          name_width,
          if entry.gets.is_empty() { "nothing" } else { entry.gets },
          Style {},
        )
      }
    })

    if app.roster.unassigned is some(lost) {
      share_row(" {Tone.loss.mark} ", "Nobody", name_width, lost, Tone.loss.style)
    }

    if ui.is_pressed(:char(' '), help: "mark absent") { app.toggle_selected_person() }
    if ui.is_pressed(:char('c'), help: "clear marks") { app.set_absent([]) }
  })
}

fn share_row(mark: Str, name: Str, name_width: Size, gets: Str, style: Style) {
  ui.row(gap: 1, () => {
    ui.label(mark, style: style)
    ui.label(name, style: Style { ..style, bold: true }, width: :fixed(name_width + 1))
    ui.text(gets, style: style, width: :fill)
  })
}
