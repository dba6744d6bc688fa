// An open input of a run, paired or not, and the ways that reading it can fail.
import io

// Any other io.Error comes from the output.
pub data ReadFailed { cause: io.Error }

// Each Stat is from when the input was opened.
pub type Input =
  | file(io.File, io.Stat)     // a regular file, which can be read at any offset
  | special(io.File, io.Stat)  // a pipe or a device that was given by its path
  | stdin                      // a standard input that can only be read in order

// Opens standard input if there's no path.
pub fn Input.open(path: Path?) -> Input {
  {
    file = if path is some(name) { io.open(name) } else { io.open_stdin() else return :stdin }
    stat = file.stat()
    if stat.kind is :file { Input.file(file, stat) } else { Input.special(file, stat) }
  } catch cause {
    fail ReadFailed { cause }
  }
}

// Make only one, since a pipe's bytes go to whichever Reader takes them first.
pub fn Input.reader(self) -> io.Reader {
  match self {
    :file(file, _) | :special(file, _) => file.reader()
    :stdin => io.stdin()
  }
}

// Reads until this input's Reader has `wanted` bytes. Returns true if the input ends before that.
pub inline fn Input.fill(self, edit reader: io.Reader, wanted: Size) -> Bool {
  available = reader.fill(wanted) catch cause {
    // A Reader gives this reason both for a file that has become shorter and for a timeout.
    if cause.reason is :busy { @fail_if_changed() }
    fail ReadFailed { cause }
  }

  available < wanted
}

// This is File.fail_if_changed, whose failures couldn't be told from the output's.
pub fn Input.fail_if_changed(self) {
  :file(file, before) = self else return
  now = file.stat() catch cause { fail ReadFailed { cause } }
  if now.size != before.size or now.modified != before.modified {
    fail ReadFailed { cause: file.error(:changed) }
  }
}
