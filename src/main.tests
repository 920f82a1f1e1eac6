// These tests run the real main on a simulated machine.
import file_details
import extra/tui
import server/scenarios {
  HostProcess, becomes_true, read_file, read_file_bytes, run_command, set_disk_fault, start_command,
  write_file,
}
import /test/keys { ctrl_c, ctrl_end, ctrl_o, ctrl_q, ctrl_s, enter, f1, pasted, tab }

fn screen(editor: HostProcess) -> Text {
  var pane = tui.Pane.new(80, 24, 0)
  _ = pane.push(editor.terminal_output().bytes)
  pane.frame(0).text()
}

fn shows(editor: HostProcess, text: Str) -> Bool {
  becomes_true(3s, () => screen(editor).contains(text))
}

fn start_typing(text: Str) -> HostProcess {
  editor = start_command("wishes.txt", has_terminal: true)
  expect shows(editor, "Who Gets What")
  editor.type_text(text)
  expect shows(editor, text)
  editor
}

test "the last keys are saved at Ctrl-Q or Ctrl-C, and are there the next time" with scenarios {
  scenarios.run(main, autostart: false, () => {
    first = start_typing("# one")
    first.type_text(ctrl_q)
    expect first.wait_for_exit(1s) == 0 and read_file("wishes.txt") == "# one"

    second = start_typing("# two")
    second.type_text(ctrl_c)
    expect second.wait_for_exit(1s) == 130 and read_file("wishes.txt") == "# two# one"
  })
}

test "the last keys are saved after a signal" with scenarios {
  scenarios.run(main, autostart: false, () => {
    editor = start_typing("# one")
    editor.signal(each(:term, :hup))
    _ = editor.wait_for_exit(6s)
    expect read_file("wishes.txt") == "# one"
  })
}

test "what's shown as saved survives a power cut" with scenarios {
  scenarios.run(main, autostart: false, () => {
    editor = start_typing("# one")
    expect shows(editor, "· saved")
    scenarios.power_loss()
    expect read_file("wishes.txt") == "# one"
  })
}

test "of two editors that save at once, one is told, and may overwrite" with scenarios {
  scenarios.run(main, autostart: false, () => {
    editors = [start_typing("#a"), start_typing("#b")]
    for editor in editors { editor.type_text(ctrl_s) }
    expect becomes_true(3s, () => read_file("wishes.txt") is not none)

    (loser, text) = if read_file("wishes.txt") == "#b" { (0, "#a") } else { (1, "#b") }
    expect shows(editors[loser], "Not saved: another program changed the file")
    expect read_file("wishes.txt") != text
    editors[loser].type_text(ctrl_o)
    expect shows(editors[loser], "· saved") and read_file("wishes.txt") == text
  })
}

test "saved text that another program replaces isn't given up without a word" with scenarios {
  scenarios.run(main, autostart: false, () => {
    editor = start_typing("# mine")
    expect shows(editor, "· saved")
    write_file("wishes.txt", "# theirs")
    editor.type_text(ctrl_s)
    expect shows(editor, "Not saved: another program changed the file")

    editor.type_text(ctrl_q)
    expect editor.wait_for_exit(1s) == 1 and shows(editor, "# mine") and not shows(editor, "quit")
    expect read_file("wishes.txt") == "# theirs"
  })
}

test "text that can't be saved is printed at the end" with scenarios {
  scenarios.run(main, autostart: false, () => {
    set_disk_fault(:full)
    editor = start_typing("# one")
    expect shows(editor, "Not saved")
    editor.type_text(ctrl_q)
    expect editor.wait_for_exit(1s) == 1 and shows(editor, "# one") and not shows(editor, "quit")
  })
}

test "the reason that the text couldn't be saved is given in plain words" with scenarios {
  scenarios.run(main, autostart: false, () => {
    editor = start_command("gone/w.txt", has_terminal: true)
    expect shows(editor, "Who Gets What")
    editor.type_text("# one{ctrl_q}")
    expect editor.wait_for_exit(1s) == 1
    expect editor.terminal_output().contains(`printed above: "gone/w.txt": no such file or folder`)
    expect editor.terminal_output()
      .contains(`no copy could be written: "gone/w.txt.unsaved": no such`)
  })
}

test "a file that isn't text is left alone" with scenarios {
  scenarios.run(main, autostart: false, () => {
    write_file("photo.jpg", [0xff, 0xd8])
    expect run_command("photo.jpg", has_terminal: true).exit_code == 1
    expect read_file_bytes("photo.jpg") == [0xff, 0xd8]
  })
}

test "with no terminal, the editor says so and exits with 1" with scenarios {
  scenarios.run(main, autostart: false, () => {
    result = run_command("wishes.txt")
    expect result.exit_code == 1 and result.stderr.contains("can't use the terminal")
  })
}

test "Ctrl-Q saves and quits from the patterns, and from an item in full" with scenarios {
  (keys, title) = each((f1, "Patterns: one sentence"), ("{tab}m", "In full"))
  is_full = each(false, true)
  scenarios.run(main, autostart: false, () => {
    if is_full { set_disk_fault(:full) }
    sentence = "I leave my car to Ann."
    editor = start_typing(sentence)
    editor.type_text(keys)
    expect shows(editor, title)

    editor.type_text(ctrl_q)
    if is_full {
      expect editor.wait_for_exit(1s) == 1 and shows(editor, sentence) and not shows(editor, title)
    } else {
      expect editor.wait_for_exit(1s) == 0 and read_file("wishes.txt") == sentence
    }
  })
}

const car = "I leave my car to Ann.\n"
const boat = "I leave my boat to Bob.\n"
const house = "I leave my house to Cy.\n"

// Another program adds the boat to the file, and then I type the house.
fn start_conflict() -> HostProcess {
  write_file("wishes.txt", car)
  editor = start_command("wishes.txt", has_terminal: true)
  expect shows(editor, "Who Gets What")
  write_file("wishes.txt", car + boat)
  editor.type_text(house.replace("\n", enter))
  expect shows(editor, "Not saved")
  editor
}

fn is_private(path: Path) -> Bool { file_details.metadata(path, false)?.mode == 0o600 }

test "closing the terminal keeps what isn't saved in a private copy" with scenarios {
  scenarios.run(main, autostart: false, () => {
    editor = start_conflict()
    editor.signal(:hup)
    expect editor.wait_for_exit(6s) == 129 and read_file("wishes.txt") == car + boat
    expect read_file("wishes.txt.unsaved") == house + car and is_private("wishes.txt.unsaved")
  })
}

test "a copy takes the next name if one is taken, and the message names it" with scenarios {
  scenarios.run(main, autostart: false, () => {
    write_file("wishes.txt.unsaved", "old")
    editor = start_conflict()
    editor.type_text(ctrl_q)
    expect editor.wait_for_exit(1s) == 1 and read_file("wishes.txt.unsaved") == "old"
    expect read_file("wishes.txt.unsaved.2") == house + car
    expect shows(editor, house.trim()) and shows(editor, "a copy is in wishes.txt.unsaved.2")
  })
}

test "there's no copy once the file is overwritten" with scenarios {
  scenarios.run(main, autostart: false, () => {
    editor = start_conflict()
    editor.type_text("{ctrl_o}{ctrl_q}")
    expect editor.wait_for_exit(1s) == 0 and read_file("wishes.txt") == house + car
    expect read_file("wishes.txt.unsaved") is none
  })
}

test "text that I haven't changed is kept in a copy if another program replaces it" with scenarios {
  scenarios.run(main, autostart: false, () => {
    write_file("wishes.txt", car)
    editor = start_command("wishes.txt", has_terminal: true)
    expect shows(editor, "Who Gets What")
    write_file("wishes.txt", "# theirs")
    editor.type_text(ctrl_q)
    expect editor.wait_for_exit(1s) == 1 and read_file("wishes.txt") == "# theirs"
    expect read_file("wishes.txt.unsaved") == car
  })
}

test "a symbolic link is saved through, and stays a link" with scenarios {
  scenarios.run(main, autostart: false, () => {
    write_file("real.txt", car)
    file_details.make_symlink("real.txt", "w.txt")
    editor = start_command("w.txt", has_terminal: true)
    expect shows(editor, "Who Gets What")
    editor.type_text("# x{enter}{ctrl_q}")
    expect editor.wait_for_exit(1s) == 0 and read_file("real.txt") == "# x\n{car}"
    expect listing().get("w.txt")?.kind == :link
  })
}

table Ending   | code_if_saved: Int | code_if_not: Int {
  ctrl_q       | 0                  | 1
  ctrl_c       | 130                | 1
  ctrl_c_twice | 130                | 1
  end_of_input | 130                | 1
  terminated   | 143                | 143
  hung_up      | 129                | 129
}

fn end(editor: HostProcess, ending: Ending) {
  match ending {
    :ctrl_q => editor.type_text(ctrl_q)
    :ctrl_c => editor.type_text(ctrl_c)
    :ctrl_c_twice => {
      // The second comes during the last save, when the terminal makes a signal of it.
      set_disk_fault(:slow(100ms), optional: true)
      editor.type_text(ctrl_c)
      expect editor.wait_for_exit(50ms) is none
      editor.signal(:int)
    }
    :end_of_input => editor.close_input()
    :terminated => editor.signal(:term)
    :hung_up => editor.signal(:hup)
  }
}

type Trouble = no_trouble | changed | removed | read_only

fn cause(trouble: Trouble) {
  match trouble {
    :no_trouble => {}
    :changed => write_file("wishes.txt", boat)
    :removed => io.remove("wishes.txt")
    :read_only => file_details.chmod("wishes.txt", 0o400)
  }
}

// What may already have the name that a copy would take.
type Occupant = file | same_text | folder | broken_link | link_to_wishes | link_outside
type Occupants = List<Occupant> where it.size <= 3

const copy_names: [Str] = [
  "wishes.txt.unsaved", "wishes.txt.unsaved.2", "wishes.txt.unsaved.3", "wishes.txt.unsaved.4",
]

fn occupy(name: Str, occupant: Occupant) {
  match occupant {
    :file => write_file(name, "old")
    :same_text => write_file(name, "# mine{car}")
    :folder => io.make_folders("./{name}")
    :broken_link => file_details.make_symlink("nowhere", "./{name}")
    :link_to_wishes => file_details.make_symlink("wishes.txt", "./{name}")
    :link_outside => file_details.make_symlink("/tmp/elsewhere", "./{name}")
  }
}

// Returns each name in the folder, with its identity, size and time.
fn listing() -> Map<Text, io.Stat> { Map.of(io.list("."), entry => (entry.name, entry.stat)) }

test "however it ends, my text is in my file or a new copy, and nothing else is touched" (
  occupants: Occupants,
) with scenarios {
  set_time_limit(120s)
  (ending, trouble) = (each(Ending.all), each(Trouble.all))
  scenarios.run(main, autostart: false, () => {
    write_file("wishes.txt", car)
    for at, occupant in occupants { occupy(copy_names[at], occupant) }
    editor = start_typing("# mine")
    cause(trouble)
    before = listing()

    end(editor, ending)
    is_saved = trouble is :no_trouble
    expect editor.wait_for_exit(6s)
      == if is_saved { ending.code_if_saved } else { ending.code_if_not }

    holder = if is_saved { "wishes.txt" } else { copy_names[occupants.size] }
    expect read_file(holder) == "# mine{car}"
    var after = listing()
    after.retain((name, stat) => before.get(name) != stat)
    expect after.keys() == [holder] and before.keys().all(name => listing().has(name))
    if not is_saved {
      expect is_private("./{holder}") and editor.terminal_output().contains("a copy is in {holder}")
    }
  })
}

test "two editors that end at once each keep a copy of their own" with scenarios {
  scenarios.run(main, autostart: false, () => {
    set_disk_fault(:slow(10ms))
    editors = [start_typing("#a"), start_typing("#b")]
    write_file("wishes.txt", "# theirs")
    for editor in editors { editor.type_text(ctrl_q) }
    for editor in editors { expect editor.wait_for_exit(3s) == 1 }
    expect copy_names.filter_map(name => read_file(name)).sorted() == ["#a", "#b"]
  })
}

const soft_breaks: [Str] = ["\x0b", "\x0c", "\u{85}", "\u{2028}", "\u{2029}"]

// Returns true if the note stands beside the line whose first row begins in this way.
fn shows_beside(editor: HostProcess, start: Str, note: Str) -> Bool {
  if not shows(editor, note) { return false }
  rows = screen(editor).lines().map(row => copy row)
  first = rows.find_where(row => row.starts_with(start)) else return false
  more = rows[first + 1..].find_where(row => not row.starts_with("  ")) else return false
  rows[first..first + 1 + more].any(row => row.contains(note))
}

test "a gift after a note and a soft line break counts, in a file or a paste" with scenarios {
  text = "# The car{each(soft_breaks)}{car}I leave everything to Bob, Cy and Di.\n"
    + "If anyone dies first, their share goes to the others.\n"
  is_pasted = each(false, true)
  scenarios.run(main, autostart: false, () => {
    if not is_pasted { write_file("wishes.txt", text) }
    editor = start_command("wishes.txt", has_terminal: true)
    expect shows(editor, "Who Gets What")
    if is_pasted { editor.type_text(pasted(text)) }
    expect shows(editor, "1 gap found")
    expect shows_beside(editor, " 2 I leave my car to Ann.", "Promised twice: car.")
    expect shows_beside(editor, " 3 I leave everything", "Promised twice: car.")

    editor.type_text(ctrl_q)
    expect editor.wait_for_exit(1s) == 0
    if not is_pasted { expect read_file("wishes.txt") == text }
  })
}

test "two gifts with a soft line break between them count, and are saved with LF" with scenarios {
  scenarios.run(main, autostart: false, () => {
    write_file("wishes.txt", "I leave my boat to Ed.\u{2028}{car}")
    editor = start_command("wishes.txt", has_terminal: true)
    expect shows_beside(editor, " 1 I leave my boat to Ed.", "→ Ed: boat")
    expect shows_beside(editor, " 2 I leave my car to Ann.", "→ Ann: car")

    editor.type_text(" {ctrl_q}")
    expect editor.wait_for_exit(1s) == 0
    expect read_file("wishes.txt") == " I leave my boat to Ed.\n{car}"
  })
}

const breaks: List<Str> = ["\n", "\r\n", "\r"] + soft_breaks
const some_lines: [Str] = ["", "# A note", "I own my hat.", "I leave my car to Ann.", "Hello"]

type Picks = List<(u8, u8)> where it.size <= 5

test "a text is shown and saved as it is with LF, whichever line breaks it has" (picks: Picks)
    with scenarios {
  var text = "", plain = ""
  for (line_pick, break_pick) in picks {
    line = some_lines[line_pick % some_lines.size]
    piece = "{line}{breaks[break_pick % breaks.size]}"

    // A CR and then an LF are one break.
    if not (text.ends_with("\r") and piece == "\n") { plain.add("{line}\n") }
    text.add(piece)
  }

  is_pasted = each(false, true)
  scenarios.run(main, autostart: false, () => {
    screens = [plain, text].map(written => {
      write_file("wishes.txt", if is_pasted { "" } else { written })
      editor = start_command("wishes.txt", has_terminal: true)
      expect shows(editor, "Who Gets What")
      if is_pasted { editor.type_text(pasted(written)) }
      editor.type_text("{ctrl_end}# end{ctrl_s}")
      expect shows(editor, "# end") and shows(editor, "· saved")
      shown = screen(editor)

      editor.type_text(ctrl_q)
      expect editor.wait_for_exit(1s) == 0 and read_file("wishes.txt") == "{plain}# end"
      shown
    })

    expect screens[0] == screens[1]
  })
}
