// Refuses a run that would use one file or pipe for two things, under whatever names.
import file_details
import io
import system { FileKind, FileName }
import unix { FileInfo }
import ./inputs { Input }

// What the file was given as, each time.
pub data SameFile { first: Text, second: Text }

pub fn SameFile.message(self) -> Text { "{@first} and {@second} are the same file" }

// A file that's there, or else a folder and the name that one would be created under.
data Identity { kind: FileKind, device: Int, inode: Int, new_name: FileName? = none }

pub fn fail_if_any(
  input: Input,
  mates: read Input? = none,
  mates_out: Path? = none,
  singles: Path? = none,
) {
  all = [
    ("the input", of_input(input)),
    ("--mates", if mates is some(given) { of_input(given) } else { none }),
    ("standard output", of_stream("/dev/stdout")),
    ("--mates-out", of_output(mates_out)),
    ("--singles", of_output(singles)),
  ]
  for at, (label, identity) in all {
    // A terminal, a socket or /dev/null may be shared.
    if identity?.kind is not some(:file | :pipe | :block_device) { continue }
    for (other_label, other) in all[at + 1..] {
      if other == identity { fail SameFile { first: label, second: other_label } }
    }
  }
}

fn of(found: io.Stat) -> Identity {
  Identity { kind: found.kind, device: found.device, inode: found.inode }
}

fn of_input(input: Input) -> Identity? {
  match input {
    :file(_, stat) | :special(_, stat) => of(stat)
    // Even this may be a file, if it was partly read already or is open for writing too.
    :stdin => of_stream("/dev/stdin")
  }
}

// A stream works even if it can't be looked up by its path.
fn of_stream(path: Path) -> Identity? {
  (io.stat(path) catch _ { none }).map(of)
}

fn of_output(given: Path?) -> Identity? {
  path = try given
  if io.stat(path) is some(found) { return of(found) }

  // Saving follows a link that leads nowhere yet.
  target = file_details.resolve_link(path)
  folder = match FileInfo.open_parent(target, :read) {
    :ok(handle) => io.File.of(handle, path.display())
    :failed(:missing) => return none  // Nothing can be created there.
    :failed(reason) => fail io.error(path, reason)
  }

  Identity { ..of(folder.stat()), kind: :file, new_name: target.name() }
}
