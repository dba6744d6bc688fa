// Where --mates-out and --singles go.
import exec { Exec }
import file_changes
import io
import net { Net }
import tasks

// A pipe isn't an io.File, whose wait for room blocks the core, even in cores.without_blocking.
// Standard output would stop too, while the pipe's reader may be waiting for it.
pub type Destination =
  | nowhere
  | file(Path)  // it's created or replaced once it's complete
  | pipe(Path, net.Conn)
  | device(io.File)

pub fn Destination.open(given: Path?) -> Destination {
  path = given else return :nowhere
  match io.stat(path)?.kind {
    none | some(:file) => :file(path)
    some(:pipe) => :pipe(path, open_pipe(path))
    some(_) => :device(file_changes.create(path))
  }
}

// Waits for the pipe to have a reader.
fn open_pipe(path: Path) -> net.Conn {
  loop {
    match Exec.open_stream(path, :writes) {
      :ok(pipe) => return pipe
      :failed(:closed) => if tasks.sleep(10ms) is not :woke { fail io.error(path, :canceled) }
      :failed(reason) => fail io.error(path, reason)
    }
  }
}

// Writes all that `fill` adds. If that fails, a file is left as it was.
//
// Nothing is buffered for a pipe, whose reader may need these reads before it takes any others.
pub fn Destination.write<E>(self, fill: fn(fn([u8]) fails io.Error) fails E | io.Error) {
  match self {
    :nowhere => fill(_ => {})
    :file(path) => io.save_with(path, durable: false, add => fill(bytes => add(bytes)))
    :pipe(path, pipe) => {
      fill(bytes => if Net.write(pipe, bytes) is :closed { fail io.error(path, :closed) })
    }
    :device(device) => fill(bytes => device.add(bytes))
  }
}
