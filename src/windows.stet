// What it means to parse some of an input rightly, without having seen the rest.
import ./grammar { Found, State, is_break, line_count, parsed }
import ./wrappings { Wrapping }

part proofs/windows

// `is_last` says that the input ends with these bytes, and `limit` is --max-read-bytes.
pub spec data Window { bytes: List<u8>, is_last: Bool, limit: Size }
pub spec data Point { at: Int, state: State }

pub spec fn Window.begins(self, input: [u8]) -> Bool {
  @bytes.is_prefix_of(input) and (not @is_last or @bytes.size == input.size)
}

// Whatever follows the window, just this is found between the two points.
pub spec fn Window.leads(self, from: Point, found: Found, to: Point) -> Bool {
  0 <= from.at <= to.at <= @bytes.size and every input: List<u8> {
    if @begins(input) {
      parsed_from(input, from, @limit) == found.plus(parsed_from(input, to, @limit))
    }
  }
}

pub spec fn parsed_from(input: [u8], point: Point, limit: Size) -> Found {
  require 0 <= point.at <= input.size

  parsed(input[point.at..], point.state, limit)
}
