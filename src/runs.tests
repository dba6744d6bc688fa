import system { FakeDisk }

fn disk_with_run() -> FakeDisk {
  var disk = FakeDisk.new()
  disk.files["run"] = "@r\nAC\n+\nII\n".bytes.repeat(20)
  disk
}

with Fs, Disk, FileInfo, FileControl = disk_with_run()

test "a window is filled from its offset" {
  var window = [u8(0); 5]
  load(io.open("run"), 14, edit window)
  expect window == "AC\n+\n".bytes
}

test "a file that has become shorter, or can't be read, is the input's failure" {
  file = io.open("run")
  var window = [u8(0); 5]
  expect load(file, 216, edit window) fails ReadFailed { cause: io.Error { reason: :busy, .. } }

  Disk.read_at.answer_next(:failed(:denied))
  expect load(file, 0, edit window) fails ReadFailed { cause: io.Error { reason: :denied, .. } }
}
