import system { FakeDisk }

with Fs, Disk, FileInfo, FileControl = FakeDisk.new()

test "a file may be shared only if it doesn't hold what's written to it" {
  kind = each(FileKind.file, :pipe, :block_device, :char_device, :socket)
  file = io.open_to_write("any")
  stat = io.Stat { ..file.stat(), kind }
  input = if kind is :file { Input.file(file, stat) } else { Input.special(file, stat) }
  if kind is :char_device | :socket {
    fail_if_any(input, input)
  } else {
    expect fail_if_any(input, input) fails SameFile { first: "the input", second: "--mates" }
  }
}
