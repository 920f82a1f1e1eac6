import ./app { App }

fn key(pressed: tui.Key) -> tui.Event { :key(pressed, :plain) }

// Draws the page after these events, with | at the cursor.
fn drawn(text: Str, events: [tui.Event], columns: Size = 28, rows: Size = 4) -> List<Text> {
  margin = Frozen.of(Margin.empty())
  var page = Page(text)
  for event in events {
    _ = page.handle(event, page.layout(margin, columns, rows))
    page.scroll_to_cursor(page.layout(margin, columns, rows))
  }

  var frame = Frame.new((columns, rows))
  page.draw(edit frame, page.layout(margin, columns, rows), true)
  (x, y) = frame.cursor else panic("it has the focus")
  expect 0 <= y < rows
  frame.put(x, y, "|", Style {})
  frame.text()
    .lines()
    .map(line => copy line.trim_end().trim_suffix("│").trim_end())
    .filter(line => not line.is_empty())
}

test "a long line wraps between words, and Down moves by rows" {
  expect drawn("one two three\nfour", [key(:right), key(:down)])
    == [" 1 one two", "   t|ree", " 2 four"]
}

test "the cursor keeps its column past a short line" {
  expect drawn("abcd\n\nefghi", [key(:end), key(:down), key(:down)])
    == [" 1 abcd", " 2", " 3 efgh|"]
}

test "Enter splits a line" {
  expect drawn("abc", [key(:right), key(:enter)]) == [" 1 a", " 2 |c"]
}

test "the page scrolls to the cursor" {
  expect drawn("a\nb\nc\nd\ne\nf", [:key(:end, :ctrl)]) == [" 3 c", " 4 d", " 5 e", " 6 f|"]
  expect drawn("a\nb\nc\nd\ne\nf", [:key(:end, :ctrl), key(:page_up)])[0] == " 2 b|"
}

fn click(column: Int, row: Int) -> tui.Event {
  :mouse(tui.MouseEvent { act: :press(:left), column, row, mods: :plain })
}

test "a click puts the cursor there, counting wide letters twice" {
  expect drawn("x\n王芳ab", [click(7, 1)]) == [" 1 x", " 2 王芳|b"]
}

type Move =
  | up
  | down
  | page_up
  | page_down
  | left
  | right
  | enter
  | backspace
  | delete
  | paste(Text)
  | click(u8, u8)

test "the cursor stays in view, whatever is typed" (
  text: Text,
  moves: List<Move>,
  columns: u8,
  rows: u8,
) {
  events = moves.map(move => match move {
    :up => key(:up)
    :down => key(:down)
    :page_up => key(:page_up)
    :page_down => key(:page_down)
    :left => key(:left)
    :right => key(:right)
    :enter => key(:enter)
    :backspace => key(:backspace)
    :delete => key(:delete)
    :paste(pasted) => tui.Event.paste(pasted)
    :click(column, row) => click(column, row)
  })

  _ = drawn(text, events, Int(columns % 40), 1 + Int(rows % 8))
}

type Heirs = Int where 0 <= it <= 5
type Gifts = List<Heirs> where 1 <= it.size <= 3

test "going down shows every note, with the cursor in view" (gifts: Gifts, across: u8, down: u8) {
  (columns, rows) = (30 + Int(across % 70), 1 + Int(down % 14))
  text = List
    .filled_by(gifts.size, line => {
      "I leave my t{line} to {List.filled_by(gifts[line], at => "P{line}x{at}").join(" and ")}."
    })
    .join("\n")

  margin = App(text).margin
  var page = Page(text), unseen = List<Text>()
  for line in 0..gifts.size {
    unseen.append(page.layout(margin, columns, rows).note_rows(line).map(row => row.text))
  }

  for _ in 0..unseen.size + text.size {
    layout = page.layout(margin, columns, rows)
    page.scroll_to_cursor(layout)
    var frame = Frame.new((columns, rows))
    page.draw(edit frame, layout, true)
    expect frame.cursor is some((_, y)) and 0 <= y < rows
    screen = frame.text()
    unseen.retain(row => not screen.contains(row.trim_end()))
    if unseen.is_empty() { break }
    _ = page.handle(key(:down), layout)
  }

  expect unseen.is_empty()
}

test "no character that's typed or pasted begins a row without beginning a line" {
  for code in u32(0)..0x3000 {
    char = Char.of(code) else continue
    for event in [key(:char(char)), :paste("{char}")] {
      // Each row has its line's number.
      rows = drawn("", [key(:char('a')), event, key(:char('b')), key(:char('c'))])
      expect rows.all(row => row[1].is_digit())
    }
  }
}

test "a paste that comes in pieces has the same lines, wherever it's cut" {
  chars = "a\r\n\r\x0b\n\x0c\r\u{85}\u{2028}\n\u{2029}b".char_list()
  cut = each(0..chars.size)
  pieces = [chars[..cut], chars[cut..]].map(piece => piece.map(char => "{char}").join(""))
  expect drawn("", pieces.map(piece => tui.Event.paste(piece)), rows: 12).last() == "11 b|"
}
