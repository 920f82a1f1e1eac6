import system { FakeDisk }

with Fs, Disk, FileInfo, FileControl = FakeDisk.new()

test "a file isn't created or rewritten until its text changes" {
  var blank = DraftFile.open("new.txt")
  blank.save("new.txt", "")
  expect not io.exists("new.txt")

  io.save("old.txt", "\u{feff}a\r\nb")
  var file = DraftFile.open("old.txt")
  expect file.text == "a\nb"
  file.save("old.txt", "a\nb")
  expect io.read("old.txt") == "\u{feff}a\r\nb".bytes
}

test "of two editors, the second to save has to choose to overwrite" {
  var first = DraftFile.open("w.txt"), second = DraftFile.open("w.txt")
  first.save("w.txt", "first")
  second.save("w.txt", "second")
  expect second.problem == :changed_elsewhere and io.read_text("w.txt") == "first"

  second.overwrite("w.txt", "second")
  expect second.problem is none and io.read_text("w.txt") == "second"
}

test "a save that fails at any point can be tried again" {
  io.save("w.txt", "old")
  var file = DraftFile.open("w.txt")
  Fs.failing_changes = [each(0..12)]
  file.save("w.txt", "new")
  Fs.failing_changes = []

  text = each("old", "new", "newer")
  file.save("w.txt", text)
  expect file.problem is none and io.read_text("w.txt") == text
}

test "a power cut leaves the old text or the new" {
  io.save("w.txt", "old")
  var file = DraftFile.open("w.txt")
  Disk.power_loss_after = each(0..10)
  file.save("w.txt", "new")
  Disk.restart(each(0..10))
  kept = io.read_text("w.txt")
  expect kept == "new" or kept == "old" and file.problem is not none
}

type Version = empty | one | two
type Act = saves(Version) | overwrites(Version) | other_writes(Version) | other_removes

fn Version.contents(self) -> Text {
  if self is :empty { "" } else { @name }
}

fn held() -> Text? {
  if io.exists("w.txt") { io.read_text("w.txt") } else { none }
}

test "whatever others do, saved text is in the file, and theirs isn't lost" (acts: List<Act>) {
  var file = DraftFile.open("w.txt"), mine = held()
  for act in acts {
    before = held()
    match act {
      :other_writes(version) => io.save("w.txt", version.contents())
      :other_removes => io.remove("w.txt")
      :overwrites(version) => {
        file.overwrite("w.txt", version.contents())
        mine = held()
        expect file.problem is none and mine == version.contents()
      }
      :saves(version) => {
        file.save("w.txt", version.contents())
        expect if file.problem is none { (held() else "") == version.contents() }
        if before == mine {
          expect file.problem is none
          mine = held()
        } else {
          expect held() == before

          // It's no conflict that someone else has written just what I'm saving.
          if held() == version.contents() { mine = held() }
        }
      }
    }
  }
}

test "whichever step of a copy fails, an older one stays, and the text is where it's said to be" {
  var file = DraftFile.open("w.txt")
  io.save("w.txt", "theirs")
  io.save("w.txt.unsaved", "old")
  (before, step) = (Fs.changes_tried, each(0..20))
  Fs.failing_changes = [step]
  match file.close("w.txt", "mine") {
    :in_copy(_, name) => expect io.read_text(name) == "mine"
    :nowhere(..) => expect Fs.changes_tried > before + step
    :in_file => panic("the file is theirs")
  }

  expect io.read_text("w.txt") == "theirs" and io.read_text("w.txt.unsaved") == "old"
}
