import sim
import ./records { Lines, Unwrapped }

test "the end is seen just when the parser can judge the record" (count: u8, step: u8) {
  var input: Text = sim.one_of(["@a\n", "@a\r\nAC\r\n", "@", "A"])
  for _ in 0..count % 24 {
    input.add(sim.one_of(["@a\n", "AC\n", "AC\r\n", "+\n", "+", "I", "\r", "\n"]))
  }

  var lookout = Lookout(), record = Unwrapped {}, size = 0
  while size <= input.size {
    var lines = Lines(input.bytes[..size])
    _ = record.scan(edit lines)
    expect lookout.sees_end(input.bytes[..size]) == not lines.is_at_end()
    if not lines.is_at_end() { break }
    size += 1 + step % 8
  }
}
