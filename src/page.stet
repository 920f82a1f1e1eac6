// The text being edited, wrapped into rows beside its margin, and scrolled so that its cursor is in
// view.
import unicode
import extra/tui { Editor, Frame, Run, Style }
import ./line_breaks
import ./margin { Margin }
import ./plan { Line }

// A line, and one of the rows that it takes up on the screen.
type Position = (Line, Size)

pub type Page {
  editor: Editor,
  top: Position = (0, 0),
  // Up and Down aim for this column, even after passing a shorter row.
  goal_column: Size? = none,
  // If the cursor's line has more notes than fit, this many of their rows are scrolled away.
  note_scroll: Size = 0,
}

pub fn Page.new(text: Str) -> Page {
  var editor = Editor.with_text(text, [])
  editor.set_cursor(0)
  Page { editor }
}

pub fn Page.text(self) -> Text { @editor.text() }

pub fn Page.last_line(self) -> Line { @text().count("\n") }

// Puts the cursor at the start of a line.
pub fn Page.go_to(edit self, line: Line) {
  @editor.set_cursor(@text().split('\n').list()[..line].sum(text => text.size + 1))
  (@goal_column, @note_scroll) = (none, 0)
}

// How the text's lines fall on a screen of a certain size. Only lines that are asked for are
// wrapped.
pub type Layout {
  lines: List<Text>,
  gutter: Size,
  text_width: Size,
  margin: Frozen<Margin>,
  note_width: Size,
  // The cursor's line, and the first row of its notes that's shown.
  first_note: Position,
  height: Size,
}

// The rule between the text and the margin, a note's mark, and a space after each.
const margin_indent = 4

pub fn Page.layout(self, margin: Frozen<Margin>, columns: Size, height: Size) -> Layout {
  // A tab is drawn as a space, which has the same size in bytes.
  lines = @text().replace("\t", " ").split('\n').map(line => copy line)
  gutter = max("{lines.size}".size, 2) + 1

  // One column is kept for a cursor at the end of a row.
  room = columns - gutter - 1 - margin_indent
  text_width = max(room / 2, 1)
  note_width = max(room - text_width, 1)
  first_note = (@cursor_line(), @note_scroll)
  Layout { lines, gutter, text_width, margin, note_width, first_note, height }
}

// Returns at least one row. Joined together, the rows are the text.
fn wrap(text: Str, width: Size) -> List<Text> {
  rows = tui.wrap([Run { text }], width).map(row => row.map(run => run.text).join(""))
  if rows.is_empty() { [""] } else { rows }
}

fn Layout.text_rows(self, line: Line) -> List<Text> { wrap(@lines[line], @text_width) }

fn Layout.note_rows(self, line: Line) -> List<Run> {
  var rows = List<Run>()
  for note in @margin.beside(line) {
    for at, text in wrap(note.text, @note_width) {
      mark = if at == 0 { note.tone.mark } else { " " }
      rows.push(Run { text: "{mark} {text}", style: note.tone.style })
    }
  }

  if line == @first_note.0 {
    rows.remove_range(0, min(@first_note.1, max(rows.size - @height, 0)))
  }

  rows
}

// A line takes up as many rows as its text or its notes need.
fn Layout.row_count(self, line: Line) -> Size { max(@text_rows(line).size, @note_rows(line).size) }

// Returns the position that's `rows` below this one, or the first or last if there's none so far.
fn Layout.step(self, from: Position, rows: Int) -> Position {
  var line = from.0, row = from.1 + rows
  while row < 0 and line > 0 {
    line -= 1
    row += @row_count(line)
  }

  while row >= @row_count(line) and line < @lines.size - 1 {
    row -= @row_count(line)
    line += 1
  }

  (line, row.clamp(0, @row_count(line) - 1))
}

// Returns the offset in the text that's nearest to this column of this position.
fn Layout.offset_at(self, position: Position, column: Int) -> Size {
  rows = @text_rows(position.0)
  row = min(position.1, rows.size - 1)
  var graphemes = unicode.graphemes(rows[row]).list()

  // The end of a row that wraps is the start of the next one.
  if row < rows.size - 1 { _ = graphemes.pop() }

  var offset = @line_start(position.0) + rows[..row].sum(text => text.size), width = 0
  for grapheme in graphemes {
    width += tui.display_width(grapheme)
    if width > column { break }
    offset += grapheme.size
  }

  offset
}

fn Layout.line_start(self, line: Line) -> Size { @lines[..line].sum(text => text.size + 1) }

pub fn Page.cursor_line(self) -> Line { @editor.before_cursor.count("\n") }

// Returns the cursor's position and column.
fn Page.cursor(self, layout: Layout) -> (Position, Size) {
  line = @cursor_line()
  rows = layout.text_rows(line)
  var row = 0, offset = @editor.before_cursor.size - layout.line_start(line)
  while row < rows.size - 1 and offset >= rows[row].size {
    offset -= rows[row].size
    row += 1
  }

  // Spaces at the end of a row may pass its edge.
  ((line, row), min(tui.display_width(rows[row][..offset]), layout.text_width))
}

// Returns false if the event isn't one for editing.
pub fn Page.handle(edit self, event: tui.Event, layout: Layout) -> Bool {
  if rows_moved_by(event, layout.height) is some(rows) {
    if not @scroll_notes(rows, layout) { @move_by(rows, layout) }
    return true
  }

  (@goal_column, @note_scroll) = (none, 0)
  match event {
    :key(:enter, _) => @break_line()
    // Some terminals send a paste as keys.
    :key(:char(char), :plain) if line_breaks.is_break(char) => @break_line()
    // The editor converts CR and CR LF itself, even if a paste is cut between the two.
    :paste(text) => return @editor.handle_event(:paste(line_breaks.hardened(text)))
    :key(:home, :ctrl) => @editor.set_cursor(0)
    :key(:end, :ctrl) => @editor.set_cursor(@text().size)
    :mouse(mouse) if mouse.act is :press(:left) => {
      @editor.set_cursor(
        layout.offset_at(layout.step(@top, mouse.row), mouse.column - layout.gutter)
      )
    }
    else => return @editor.handle_event(event)
  }

  true
}

fn Page.break_line(edit self) {
  at = @editor.before_cursor.size
  _ = @editor.replace(at, at, "\n")
  @editor.end_undo_step()
}

// These return false if there's nothing to undo or redo.
pub fn Page.undo(edit self) -> Bool { @editor.undo() }
pub fn Page.redo(edit self) -> Bool { @editor.redo() }

fn rows_moved_by(event: tui.Event, height: Size) -> Int? {
  match event {
    :key(:up, :plain) => -1
    :key(:down, :plain) => 1
    :key(:page_up, :plain) => -height
    :key(:page_down, :plain) => height
    :mouse(mouse) if mouse.act is :scroll_up => -3
    :mouse(mouse) if mouse.act is :scroll_down => 3
    else => none
  }
}

// From a line's last row, going down first brings up any of its notes that are below the screen.
// Returns false if there are none to scroll in this direction.
fn Page.scroll_notes(edit self, rows: Int, layout: Layout) -> Bool {
  ((line, row), _) = @cursor(layout)
  is_last_row = row == layout.text_rows(line).size - 1
  hidden = if is_last_row { max(layout.row_count(line) - row - layout.height, 0) } else { 0 }
  scrolled = rows.clamp(-@note_scroll, hidden)
  @note_scroll += scrolled
  scrolled != 0
}

fn Page.move_by(edit self, rows: Int, layout: Layout) {
  (position, column) = @cursor(layout)
  goal = @goal_column else column
  var target = layout.step(position, rows)

  // Going down, the cursor skips the rows that have only notes.
  if rows > 0 and target.1 >= layout.text_rows(target.0).size and target.0 < layout.lines.size - 1 {
    target = (target.0 + 1, 0)
  }

  @editor.set_cursor(layout.offset_at(target, goal))
  @goal_column = goal
  if target.0 != position.0 { @note_scroll = 0 }
}

// Scrolls as little as it can to show the cursor, and then the rest of the cursor's line.
pub fn Page.scroll_to_cursor(edit self, layout: Layout) {
  (cursor, _) = @cursor(layout)
  line_end = (cursor.0, layout.row_count(cursor.0) - 1)
  top = min(max(@top, layout.step(line_end, 1 - layout.height)), cursor)

  // An edit may have shortened the top line.
  @top = layout.step(top, 0)
}

pub fn Page.draw(self, edit frame: Frame, layout: Layout, has_focus: Bool) {
  ((cursor_line, cursor_row), cursor_column) = @cursor(layout)
  rule = layout.gutter + layout.text_width + 1
  for row in 0..layout.height { frame.put(rule, row, "│", Style { dim: true }) }

  var y = -@top.1
  for line in @top.0..layout.lines.size {
    if y >= layout.height { break }
    number = "{line + 1}".pad_start(layout.gutter - 1)
    frame.put(0, y, number, Style { bold: line == cursor_line, dim: line != cursor_line })
    for row, text in layout.text_rows(line) {
      frame.put_row(layout.gutter, y + row, [Run { text }])
    }

    for row, note in layout.note_rows(line) { frame.put_row(rule + 2, y + row, [note]) }
    if has_focus and line == cursor_line {
      frame.cursor = (layout.gutter + cursor_column, y + cursor_row)
    }

    y += layout.row_count(line)
  }
}
