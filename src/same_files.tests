import system { FakeDisk }

with Fs, Disk, FileInfo, FileControl = FakeDisk.new()

test "a file may be shared only if it doesn't hold what's written to it" {
  kind = each(FileKind.file, :pipe, :block_device, :char_device, :socket)
  found = io.Stat { ..io.open_to_write("any").stat(), kind }
  if kind is :char_device | :socket {
    fail_if_any([found, found])
  } else {
    expect fail_if_any([found, found]) fails SameFile { first: "the input", second: "--mates" }
  }
}
