// Where --mates-out and --singles go.
import cores
import file_changes
import io

pub type Destination =
  | nowhere
  | file(Path)       // it's created or replaced once it's complete
  | stream(io.File)  // a pipe or a device

// Waits for a pipe to have a reader.
pub fn Destination.open(given: Path?) -> Destination {
  path = given else return :nowhere
  if io.stat(path)?.kind is none | some(:file) { return :file(path) }
  :stream(cores.without_blocking(() => file_changes.create(path)))
}

// Writes all that `fill` adds. If that fails, a file is left as it was.
//
// Nothing is buffered for a pipe, whose reader may need these reads before it takes any others.
pub fn Destination.write<E>(
  self,
  fill: fn(fn([u8]) fails io.Error | cores.Interrupted) fails E | io.Error | cores.Interrupted,
) {
  match self {
    :nowhere => fill(_ => {})
    :file(path) => io.save_with(path, durable: false, add => fill(bytes => add(bytes)))
    :stream(pipe) => fill(bytes => cores.without_blocking(() => pipe.add(bytes)))
  }
}
