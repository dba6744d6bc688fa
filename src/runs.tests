import system { FakeDisk, FakeStdout }
import unix { FakeStderr }
import ./plain
import ./samples { keep_all }

const small_reads = Settings { ..keep_all, max_read_bytes: 1000 }

fn disk_with_run() -> FakeDisk {
  var disk = FakeDisk.new()
  disk.files["run"] = "@r\nAC\n+\nII\n".bytes.repeat(20)
  disk
}

with Fs, Disk, FileInfo, FileControl = disk_with_run()

test "a window is filled from its offset" {
  var window = [u8(0); 5]
  load(io.open("run"), 14, edit window)
  expect window == "AC\n+\n".bytes
}

test "a file that has become shorter, or can't be read, is the input's failure" {
  file = io.open("run")
  var window = [u8(0); 5]
  expect load(file, 216, edit window) fails ReadFailed { cause: io.Error { reason: :changed, .. } }

  Disk.read_at.answer_next(:failed(:denied))
  expect load(file, 0, edit window) fails ReadFailed { cause: io.Error { reason: :denied, .. } }
}

type Change = overwrite(at: u16, mark: Mark) | add_read | resize(size: u16)
type Mark = u8 where '!' <= it <= '~'

// Stands in for another program, which changes the file once there have been some writes.
locked type Meddler { file: io.File, change: Change, writes_before: Int, printed: List<u8> = [] }

fn Meddler.new(change: Change, writes_before: Int) -> Meddler {
  Meddler { file: io.open_to_write("long"), change, writes_before }
}

Meddler is Stdout {
  fn write(edit self, data: [u8]) {
    @printed.extend(data)
    if @writes_before == 0 {
      make(@change, @file) catch e { panic("the fake disk works: {e}") }
    }

    @writes_before -= 1
  }

  fn flush(self) -> Stdout.flush { :done }

  fn write_unbuffered(edit self, data: [u8], _more_ms: Int) -> Stdout.write_unbuffered {
    @write(data)
    :done
  }
}

fn make(change: Change, file: io.File) {
  match change {
    :overwrite(at, mark) => file.write_at(Int(at) % file.size(), [mark])
    :add_read => file.add("@more\nT\n+\nI\n")
    :resize(size) => file.resize(size)
  }
}

test "a run is right for the file as it then is, or says that it changed" (
  change: Change,
  moment: u8,
  is_in_parts: Bool,
) with Stdout = Meddler(change, moment % 8), Stderr = FakeStderr {} {
  plan = Plan { core_count: 1, part_size: if is_in_parts { 2000 } else { 1 << 20 }, overlap: 400 }
  before = "@r\n{"C".repeat(60)}\n+\n{"I".repeat(60)}\n".repeat(100)
  io.open_to_write("long").add(before)
  Fs.time += 1_000_000_000
  counts = trim(Input.open("long"), small_reads, plan) catch ReadFailed(failure) {
    expect Stdout.writes_before < 0 and failure.cause.reason == :changed
    return
  }

  (stdout, stderr) = plain.run(io.read("long"), small_reads)
  expect Stdout.printed == stdout.bytes
  expect concat([Stderr.bytes, counts.report(), "\n"]) == stderr.bytes
}

test "a file that hasn't changed fails for the disk's own reason" with Stdout = FakeStdout {} {
  plan = Plan { core_count: 1, part_size: each(100, 1 << 20), overlap: 40 }
  reason = each(system.FsError.all)
  Disk.read_at.answer_next(:failed(reason))
  Disk.read_at_yielding.answer_next(:failed(reason))
  _ = trim(Input.open("run"), small_reads, plan) catch ReadFailed(failure) {
    expect failure.cause.reason == reason
    return
  }

  panic("the run should have failed")
}

// Nothing provides Stderr here, so any of its writes may fail.
test "a run fails just if one of its warnings was lost" (is_in_parts: Bool)
    with Stdout = FakeStdout {} {
  plan = Plan { core_count: 1, part_size: if is_in_parts { 2000 } else { 1 << 20 }, overlap: 400 }
  io.save("damaged", "@r\n{"C".repeat(500)}\n@empty\n+\n".repeat(10))
  _ = trim(Input.open("damaged"), small_reads, plan) catch io.Error(_) {
    expect Stderr.write returned :failed(_)
    return
  }

  expect Stderr.write called and Stderr.write never returned :failed(_)
}
