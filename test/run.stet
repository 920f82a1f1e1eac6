// Types into the built program, PROGRAM, on a terminal of its own, and checks what it draws.
//
// The text is far larger than a real one: 61 people, 30 things and 1,892 circumstances to try.
// Then a circle of 60 more people is added, and a gift to another 60 that falls back on
// the others and a last resort. Last, each of the 30 things is given a worth.
import exec
import io
import settings
import tasks
import extra/tui
import ./keys { ctrl_q, enter, pasted, space, tab }
import ./watching { wait_for }

const people = 60

// Each person's substitute is the next, and another sentence covers the two together.
fn large_wishes() -> Text {
  var text = ""
  for at in 0..people / 2 { text.add("I leave half of my thing{at} to P{at}.\n") }
  for at in 0..people { text.add("I leave 1/{people} of the remainder to P{at}.\n") }
  for at in 0..people {
    text.add("If P{at} dies first, her share goes to P{(at + 1) % people}.\n")
  }

  for at in 0..people {
    text.add("If P{at} and P{(at + 1) % people} both die first, their shares go to the Zoo.\n")
  }

  text
}

// The Zoo's substitutes go round only if all of them are absent.
fn long_circle() -> Text {
  var text = "If the Zoo is absent, its share goes to Q0.\n"
  for at in 0..people {
    text.add("If Q{at} dies first, her share goes to Q{(at + 1) % people}.\n")
  }

  text
}

// The only gap that this adds is the hat, if Al and Oxfam are absent.
fn shared_gift() -> Text {
  names = List.filled_by(people, at => "R{at}").join(" and ")
  "I leave my boat to {names}.\nIf anyone dies first, their share goes to the others.\n"
    + "If all else fails, everything goes to Oxfam.\nI leave my hat to Al.\n"
}

// Each thing is worth 1,000,000, and each currency has six of them.
fn worths() -> Text {
  signs = ['$', '£', '€', '¥', '₹']
  owned = List.filled_by(people / 2, at => "{signs[at % 5]}1,000,000 in my thing{at}")
  "I have {owned.join(" and ")}.\n"
}

fn main() {
  io.save("wishes.txt", large_wishes())
  program = settings.program("PROGRAM") else panic("PROGRAM isn't set")
  options = exec.Start {
    input: :terminal,
    output: :terminal,
    rows: 24,
    columns: 80,
    input_permit: exec.any_input(),
  }

  :started(child) = exec.start("{program} wishes.txt", options) else panic("it didn't start")
  terminal = Exec.stream(child, :input) else panic("it has no terminal")
  var screen = tui.Pane.new(80, 24, 0)
  wait_for(terminal, edit screen, "No gaps, whichever")

  gift = "I leave my thing0 to P9."
  terminal.add("{gift}{enter}".bytes)
  wait_for(terminal, edit screen, "Promised twice: thing0.")
  wait_for(terminal, edit screen, "1 gap found")

  // Without P0 and P1, three gifts reach the circle: theirs of the remainder, and thing1.
  terminal.add(pasted(long_circle().replace("\n", enter)).bytes)
  wait_for(terminal, edit screen, "4 gaps found")
  terminal.add(pasted(shared_gift().replace("\n", enter)).bytes)
  wait_for(terminal, edit screen, "5 gaps found")

  // P9 has 1/120 of each thing but thing0, which is promised twice, and half of thing9 besides.
  terminal.add(pasted(worths().replace("\n", enter)).bytes)
  wait_for(terminal, edit screen, "Total about $41,667 + £50,000 + €50,000 + ¥50,000 + ₹550,000")
  terminal.add("{tab}{space}".bytes)
  wait_for(terminal, edit screen, "Who gets what if P9 is absent")
  terminal.add(ctrl_q.bytes)

  // Read to the end, since it can't end while the terminal's buffer is full.
  while tasks.limit_waits(10s, () => terminal.next()) is not none {}
  if not exec.wait_for_end(child) is :exited(0) { panic("it didn't end cleanly") }
  if io.read_text("wishes.txt")
      != "{gift}\n{long_circle()}{shared_gift()}{worths()}{large_wishes()}" {
    panic("it didn't save the text")
  }
}
