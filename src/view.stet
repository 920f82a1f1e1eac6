// What the screen shows, and what each key does.
import extra/term_ui as ui
import extra/tui { Style }
import ./app { App }
import ./findings { Finding }
import ./help
import ./margin { Tone }
import ./roster { Entry }
import ./wording

// This runs several times for each key or timer.
pub fn show(edit app: App) {
  ui.with_size((_, rows) => {
    text_area(edit app)
    match app.panel {
      :people => people_panel(edit app, panel_height(app.roster.entries.size, rows))
      :gaps => gaps_panel(edit app, panel_height(app.findings.size, rows))
    }
  })

  status_line(app)
  has_dialog = app.shows_help or not app.in_full.is_empty()
  if not has_dialog { estimate_warnings(app) }
  focus_keys(edit app)
  if ui.is_pressed(:char('z'), mods: :ctrl, help: if ui.has_focus("text") { "undo" } else { "" }) {
    app.undo()
  }

  if ui.is_pressed(:char('r'), mods: :ctrl) { app.redo() }
  if ui.is_pressed(:function(1), help: "patterns") { app.shows_help = true }
  quit_key()
  ui.key_help()
  if app.shows_help { help.dialog(edit app.shows_help) }
  if not app.in_full.is_empty() { in_full_dialog(edit app.in_full) }

  // A dialog may cover the status line, and still leave some figures in sight.
  if has_dialog { ui.overlay(:bottom_left, () => estimate_warnings(app)) }
  if not app.survey.is_done() and ui.every("survey", 1ms) { app.continue_survey() }
}

// A dialog shuts out ordinary shortcuts, so the key is intercepted, and `is_pressed` only lists it.
fn quit_key() {
  ui.intercept_keys(event => {
    if event is not :key(:char('q'), :ctrl) { return false }
    ui.quit()
    true
  })

  _ = ui.is_pressed(:char('q'), mods: :ctrl, help: "quit")
}

// Tab goes from the text to the people, to the gaps and back. The two panels take turns in one
// place, and their lists have one name, so the focus stays there when they change.
fn focus_keys(edit app: App) {
  if ui.has_focus("text") {
    app.panel = :people
    if ui.is_pressed(:tab, help: "people") { ui.focus("list") }
    return
  }

  match app.panel {
    :people => if ui.is_pressed(:tab, help: "gaps") { app.panel = :gaps }
    :gaps => if ui.is_pressed(:tab) { ui.focus("text") }
  }

  if ui.is_pressed(:escape, help: "text") { ui.focus("text") }
}

fn text_area(edit app: App) {
  ui.control("text", width: :fill, height: :fill, has_focus => ui.with_size((columns, rows) => {
    ui.on_event(event => app.handle(event, app.page.layout(app.margin, columns, rows)))
    layout = app.page.layout(app.margin, columns, rows)
    app.scroll_to_cursor(layout)
    ui.canvas((edit frame) => app.page.draw(edit frame, layout, has_focus))
  }))
}

// A panel has room for two rows of each item, unless that would crowd out the text.
fn panel_height(items: Size, rows: Size) -> ui.Length {
  :fixed(min(2 * max(items, 2) + 3, rows * 3 / 7))
}

const widest_name = 24

fn people_panel(edit app: App, height: ui.Length) {
  absent = app.absent()
  supposing = if absent.is_empty() { "" } else { " if {wording.absence(app.plan(), absent)}" }
  name_width =
    (app.plan().people.map(name => tui.display_width(name.text)).max() else 0).clamp(6, widest_name)

  ui.panel("Who gets what{supposing}", height: height, () => {
    if app.roster.entries.is_empty() { help.introduction() }
    app.selected_person = ui.list("list", app.roster.entries.size, app.selected_person, at => {
      entry = app.roster.entries[at]
      name = app.plan().people[entry.person].text
      mark = if entry.is_absent { "[x]" } else { "[ ]" }
      share_row(mark, name, name_width, what_is_got(entry), Style { dim: entry.is_absent })
    })

    if app.roster.unassigned is some(lost) {
      share_row(" {Tone.loss.mark} ", "Nobody", name_width, lost, Tone.loss.style)
    }

    if ui.is_pressed(:char(' '), help: "absent") { app.toggle_selected_person() }
    if ui.is_pressed(:char('c'), help: "clear") { app.set_absent([]) }
    if ui.is_pressed(:char('m'), help: "more") { app.in_full = selected_share(app) }
  })
}

fn what_is_got(entry: Entry) -> Text {
  if entry.is_absent { "absent" } else if entry.gets.is_empty() { "nothing" } else { entry.gets }
}

// Returns what the selected person gets, and what nobody does.
fn selected_share(app: App) -> List<Text> {
  var paragraphs = List<Text>()
  if app.roster.entries.get(app.selected_person) is some(entry) {
    paragraphs.push("{app.plan().people[entry.person].text}: {what_is_got(entry)}")
  }

  if app.roster.unassigned is some(lost) { paragraphs.push("Nobody: {lost}") }
  paragraphs
}

fn share_row(mark: Str, name: Str, name_width: Size, gets: Str, style: Style) {
  ui.row(gap: 1, () => {
    ui.label(mark, style: style)
    ui.label(name, style: Style { ..style, bold: true }, width: :fixed(name_width + 1))
    ui.text(gets, style: style, width: :fill)
  })
}

fn gaps_panel(edit app: App, height: ui.Length) {
  ui.panel("Gaps", height: height, () => {
    app.selected_finding = ui.list("list", app.findings.size, app.selected_finding, at => {
      ui.text(gap_text(app, app.findings[at]))
    })

    if ui.is_pressed(:enter, help: "try it") {
      app.try_selected_finding()
      ui.focus("text")
    }

    if ui.is_pressed(:char('m'), help: "more")
        and app.findings.get(app.selected_finding) is some(finding) {
      app.in_full = [gap_text(app, finding)]
    }
  })
}

pub fn gap_text(app: App, finding: Finding) -> Text {
  "{Tone.gap.mark} {wording.finding(app.plan(), finding)} ({wording.lines(finding.gap.lines)})"
}

// A list scrolls only from item to item, so this is the way to read one that's taller than it.
fn in_full_dialog(edit paragraphs: List<Text>) {
  ui.dialog("in full", "In full", width: :percent(90), height: :percent(80), () => {
    ui.scroll("paragraphs", () => {
      for paragraph in paragraphs { ui.text(paragraph) }
    })

    if ui.is_pressed(:escape, help: "close") or ui.is_pressed(:char('m')) { paragraphs = [] }
    ui.key_help()
  })
}

fn status_line(app: App) {
  uncounted = app.margin.lines_with(:refusal)
  warned = app.margin.lines_with(:warning)
  (summary, style) = match app.survey.stage() {
    :trying_absences(tried, total) =>
      ("Trying absences: {tried.with_commas()} of {total.with_commas()}…", Tone.reading.style)
    :looking_for_circles => ("Looking for circles…", Tone.reading.style)
    :done if not app.has_no_gaps() => (
      "{app.findings.size.with_noun("gap", "gaps")} found, trying each absence and each pair.",
      Tone.gap.style,
    )
    :done if not uncounted.is_empty() => ("No gaps in the other sentences.", Tone.refusal.style)
    :done => ("No gaps, whichever one or two people are absent.", Tone.share.style)
  }

  var parts = List<(Text, Style)>()
  if not uncounted.is_empty() {
    parts.push(("Not counted: {wording.lines(uncounted)}.", Tone.refusal.style))
  }

  if not warned.is_empty() {
    parts.push(("Check {wording.lines(warned)}.", Tone.warning.style))
  }

  if app.survey.is_partial() { parts.push(("Not every circle was tried.", Tone.gap.style)) }
  parts.push((summary, style))
  side_by_side_or_stacked(parts)
}

// The last rows of the status line. They wrap, so that they're never cut off.
fn estimate_warnings(app: App) {
  if app.roster.has_estimates or app.margin.has_estimates {
    warning_row("Too many routes: shares may be too small.")
  }

  // Each such gap says so itself, but its last rows may be out of sight.
  if app.findings.any(finding => finding.is_estimate) {
    warning_row("Some gaps' sizes are estimates.")
  }
}

fn warning_row(text: Str) {
  ui.row(padding: (1, 0), () => ui.text(text, style: Tone.loss.style, width: :fill))
}

fn side_by_side_or_stacked(labels: [(Text, Style)]) {
  ui.with_size(height: :fit, (columns, _) => {
    fits = labels.sum(label => tui.display_width(label.0) + 1) < columns
    for row in labels.chunks(if fits { labels.size } else { 1 }) {
      ui.row(gap: 1, padding: (1, 0), () => {
        for (text, style) in row { ui.label(text, style: style) }
      })
    }
  })
}
