// The plain text file that holds the wishes.
import file_changes { Snapshot }
import io
import system
import ./line_breaks

pub type DraftFile {
  // What the file held when it was last read or written, and the same as text for the editor.
  on_disk: Snapshot,
  pub readonly text: Text,
  // Why the latest save failed.
  pub readonly problem: Problem? = none,
}

pub type Problem = changed_elsewhere | failed(reason: Text)

// Wishes are private, so only their owner can read a new file.
const new_file_mode = 0o600

// A missing file is an empty draft, and isn't created until there's something to save.
pub fn DraftFile.open(path: Path) -> DraftFile {
  on_disk = file_changes.snapshot(path)
  text = text_in(on_disk) else fail io.error(path, :not_utf8)
  DraftFile { on_disk, text }
}

// Returns none if the file isn't UTF-8.
fn text_in(file: Snapshot) -> Text? {
  text = try (file.bytes else []).utf8()
  line_breaks.as_lf(text.trim_prefix("\u{feff}"))
}

// Saves the text, unless another program has changed the file. A failure is kept in `problem`,
// since editing goes on, and the save is tried again.
pub fn DraftFile.save(edit self, path: Path, text: Str) {
  // If there's no problem to show, this text was written to the file just now, or was found there.
  claim if @problem is none { @text == text }
  claim if @problem is none {
    Snapshot.replace_if_unchanged returned _
      or any file_changes.snapshot(_) returned found { text_in(found) == text }
  }

  // It writes only this text, and only over what the editor last read or wrote.
  claim before Snapshot.replace_if_unchanged(expected, _, written) {
    expected.bytes == old @on_disk.bytes and written == text.bytes
  }

  claim never uses files except [Snapshot.replace_if_unchanged, file_changes.snapshot]

  {
    if @is_stored(path, text) { @problem = none } else { @replace(path, text) }
  } catch e {
    @problem = problem_of(e)
  }
}

// Returns true if the text was read or written in full, and the file hasn't changed since.
fn DraftFile.is_stored(self, path: Path, text: Str) -> Bool {
  if text != @text or @problem is some(:failed(_)) { return false }
  now = file_changes.snapshot(path)
  now.bytes == @on_disk.bytes and text_in(now) == text
}

// Saves the text in place of whatever the file now holds.
pub fn DraftFile.overwrite(edit self, path: Path, text: Str) {
  {
    @on_disk = file_changes.snapshot(path)
    @replace(path, text)
  } catch e {
    @problem = problem_of(e)
  }
}

fn DraftFile.replace(edit self, path: Path, text: Str) {
  @on_disk.replace_if_unchanged(path, text, mode: new_file_mode) catch e {
    // A save can fail after the new file is in place, which mustn't look like someone else's
    // change.
    now = file_changes.snapshot(path) catch _ { fail e }
    if now.bytes == text.bytes { @on_disk = now }
    fail e
  }

  self = DraftFile { on_disk: Snapshot { bytes: copy text.bytes }, text }
}

// Where the text is at the end, and why it isn't in the file, or in a copy.
pub type Kept = in_file | in_copy(Problem, Path) | nowhere(Problem, io.Error)

// Saves the text for the last time, or else keeps it in a copy.
pub fn DraftFile.close(edit self, path: Path, text: Str) -> Kept {
  claim DraftFile.save called and (result is :in_file) == (@problem is none)
  claim match result {
    :in_file => @text == text and io.save_new never called
    :in_copy(_, name) => any io.save_new(saved, written) returned _ {
      saved.bytes == name.bytes and written == text.bytes
    }
    :nowhere(..) => any io.save_new failed e { e.reason is not :exists }
  }

  // `save_new` never replaces anything.
  claim never uses files except [DraftFile.save, io.save_new]

  @save(path, text)
  problem = @problem else return :in_file

  system.private_file_modes()  // `save_new` takes no mode.
  var number = 1
  loop {
    name: Path = if number == 1 { "{path}.unsaved" } else { "{path}.unsaved.{number}" }
    io.save_new(name, text) catch e {
      if e.reason is not :exists { return :nowhere(problem, e) }
      number += 1
      continue
    }

    return :in_copy(problem, name)
  }
}

fn problem_of(error: io.Error) -> Problem {
  if error.reason is :changed { :changed_elsewhere } else { :failed("{error}") }
}

pub Problem is Shown {
  fn text(self) -> Text {
    match self {
      :changed_elsewhere => "another program changed the file"
      :failed(reason) => reason
    }
  }
}
