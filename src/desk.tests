// A Desk runs the whole editor with no terminal and no file, and reads back what it shows.
import extra/term_ui as ui
import ./app { App }
import ./helpers { people_named }
import ./view
import ./wording

pub data Desk { app: App, session: ui.Session }

pub fn Desk.new(text: Str, size: (Int, Int) = (100, 30)) -> Desk {
  var desk = Desk { app: App(text), session: ui.Session.new(size) }
  _ = desk.press("")
  desk
}

pub fn Desk.with_savings(gifts: [Str]) -> Desk {
  Desk("I have $60,000 in savings.\n{gifts.join("\n")}")
}

// Types the keys, and returns the text on the screen.
pub fn Desk.press(edit self, keys: Str) -> Text {
  @session.send_keys(keys)
  @session.render((edit provider) => with ui.View = edit provider { view.show(edit @app) }).text()
}

// Lets time pass until the survey is done.
pub fn Desk.finish_survey(edit self) {
  while not @app.survey.is_done() {
    @session.advance(1ms)
    _ = @press("")
  }
}

// Marks just these people absent, and returns the rows of those who get something.
pub fn Desk.without(edit self, names: [Str]) -> List<Text> {
  @app.set_absent(people_named(@app.plan(), names))
  @shares().filter(row => not row.ends_with(": "))
}

// Returns the rows of "Who gets what".
pub fn Desk.shares(self) -> List<Text> {
  rows = @app.roster.entries.map(entry => "{@app.plan().people[entry.person].text}: {entry.gets}")
  if @app.roster.unassigned is some(lost) { rows + ["Nobody: {lost}"] } else { rows }
}

// Returns the rows of "Gaps", without their lines.
pub fn Desk.gaps(self) -> List<Text> {
  @app.findings.map(found => wording.finding(@app.plan(), found))
}

// Returns the numbers of the lines that have a note with this text beside them.
pub fn Desk.lines_noting(self, text: Str) -> List<Int> {
  List.filled_by(@app.page.last_line() + 1, line => line + 1).filter(number => {
    @app.margin.beside(number - 1).any(note => "{note.tone.mark} {note.text}".contains(text))
  })
}

// Returns the row of the screen that has this text.
pub fn row_with(screen: Str, text: Str) -> Text {
  screen.lines().first_where(row => row.contains(text)) else ""
}

// Returns true if the screen has this text, on one row or wrapped over several.
pub fn says(screen: Str, text: Str) -> Bool {
  screen.replace("│", " ").words().list().join(" ").contains(text)
}

// Returns the rows of the "In full" dialog, without what's around it.
pub fn in_dialog(screen: Str) -> Text {
  rows = screen.lines()
  top = rows.find_where(row => row.contains("In full")) else panic("it isn't open")
  border = rows[top].char_list()
  (some(left), some(right)) = (border.find('╭'), border.find('╮')) else panic("it has corners")
  var inside = ""
  for row in rows[top + 1..] {
    cells = row.char_list()
    if cells[left] == '╰' { break }
    for cell in cells[left..right] { inside.push_char(cell) }
  }

  inside
}

// Each of these picks a key to press.
pub type Choices = List<u8> where it.size <= 30
