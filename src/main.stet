// who-gets-what FILE
//
// Edits the gift instructions in FILE, and shows who gets what. Changes are saved as they're made.
import cli
import io
import printf
import screen_io { ScreenIo }
import sockets
import system
import terminal
import extra/term_ui as ui
import extra/tui { Style }
import ./app { App }
import ./draft_file { DraftFile, Problem }
import ./view

// Edits gift instructions, shows who gets what, and finds what would be left to nobody.
data Options {
  file: cli.File,  // a text file, which is created if it's missing
}

Options is cli.Cli { file as "FILE" }

// How long the program has to finish after a signal such as SIGTERM.
const time_to_stop = 5s
const save_delay = 1s

type State { app: App, file: DraftFile }

// Shows whether the text is saved, and sees to it that it will be.
fn file_bar(path: Path, edit state: State) {
  text = state.app.page.text()
  is_saved = text == state.file.text and state.file.problem is none
  if state.file.problem is some(problem) {
    ui.label(" Not saved: {problem}", style: Style { color: :red, bold: true, reverse: true })
  } else {
    status = if is_saved { "saved" } else { "saving…" }
    ui.label(" Who Gets What · {path.display()} · {status}", style: Style { reverse: true })
  }

  if not is_saved and ui.every("save", save_delay) or ui.is_pressed(:char('s'), mods: :ctrl) {
    state.file.save(path, text)
  }

  if state.file.problem is some(:changed_elsewhere)
      and ui.is_pressed(:char('o'), mods: :ctrl, help: "overwrite it") {
    state.file.overwrite(path, text)
  }
}

// Takes over the terminal, runs the view until it ends, and then puts the terminal back.
fn run_on_screen(path: Path, edit state: State) -> ui.Ending {
  (ending, received) = terminal.full_screen(time_to_stop, screen => with ScreenIo = screen.io() {
    ui.run(edit state, (edit draft, edit provider) => with ui.View = edit provider {
      file_bar(path, edit draft)
      view.show(edit draft.app)
    })
  })

  // If a signal stopped the program, it exits by that signal once main has returned.
  if received is some(signal) { Signals.exit_with_signal(signal) }
  ending
}

fn main() -> u8 {
  // However the editing ends, the text is then kept.
  claim after run_on_screen returned _ { DraftFile.close called }
  claim after run_on_screen failed _ { DraftFile.close called }

  options = cli.read<Options>("who-gets-what") catch e { return cli.report(e) }
  path = options.file.path()
  file = DraftFile.open(path) catch e { return io.report(1, "who-gets-what: can't read {e}") }

  var state = State { app: App(file.text), file }
  exit_code: u8 = match run_on_screen(path, edit state) {
    :quit => 0
    :interrupted => 130  // as a shell reports Ctrl-C
  } catch e {
    io.report(1, "who-gets-what: can't use the terminal: {e}")
  }

  // The text is put on the disk before it's printed, since the terminal may have gone.
  text = state.app.page.text()
  match sockets.ignore_signals([:int, :term, :hup], () => state.file.close(path, text)) {
    :in_file => exit_code
    :in_copy(problem, name) =>
      report_unsaved(text, problem, "a copy is in {name.display().trim_prefix("./")}")
    :nowhere(problem, e) => report_unsaved(text, problem, "no copy could be written: {e}")
  }
}

fn report_unsaved(text: Str, problem: Problem, about_copy: Str) -> u8 {
  for line in text.lines() { Console.print(printf.replace_control_chars(line)) }
  reason = system.unquoted_line("{problem}")
  Log.line("who-gets-what: not saved, so your text is printed above: {reason}")
  io.report(1, "who-gets-what: {system.unquoted_line(about_copy)}")
}
