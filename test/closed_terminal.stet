// Closes the terminal of the built program, PROGRAM, while its text can't be saved. The file is
// outside the working folder, where only a real run shows what the limits in package.stet allow.
import exec
import file_details
import io
import net
import settings
import tasks
import extra/tui
import ./keys { enter }
import ./watching { wait_for }

fn main() {
  text = "# A long note, so that there's a good deal to print and to keep.\n".repeat(5_000)
  io.make_folders("elsewhere")
  io.save("wishes.txt", text)
  io.save("wishes.txt.unsaved", "old")
  program = settings.program("PROGRAM") else panic("PROGRAM isn't set")
  options = exec.Start {
    input: :terminal,
    output: :terminal,
    error: :terminal,
    folder: "elsewhere",
    rows: 24,
    columns: 80,
    input_permit: exec.any_input(),
  }

  :started(child) = exec.start("{program} ../wishes.txt", options) else panic("it didn't start")
  terminal = Exec.stream(child, :input) else panic("it has no terminal")
  var screen = tui.Pane.new(80, 24, 0)
  wait_for(terminal, edit screen, "Who Gets What")
  io.save("wishes.txt", "# theirs")
  terminal.add("# mine{enter}".bytes)
  wait_for(terminal, edit screen, "Not saved")
  wait_for(terminal, edit screen, " 2 # A long")
  _ = Net.close(terminal)

  if not exec.wait_for_end(child) is :killed(1) { panic("it didn't end by the hangup") }
  if io.read_text("wishes.txt.unsaved.2") != "# mine\n{text}" { panic("it didn't keep the text") }
  if file_details.metadata("wishes.txt.unsaved.2", false)?.mode != 0o600 {
    panic("the copy isn't private")
  }

  if io.read_text("wishes.txt") != "# theirs" or io.read_text("wishes.txt.unsaved") != "old" {
    panic("it replaced a file")
  }
}
