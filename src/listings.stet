// The reads of one input of a paired run, trimmed as if it were alone, and waiting for their mates.
import ./batches { Batch }
import ./outputs { Output }
import ./reads { Piece, Read }
import ./records { Problem }
import ./totals { Totals }
import ./trimmer { Trimmer }

// One counted read, malformed or not. Its pieces are of its listing's `stems` and `output`.
pub data Item {
  line_number: Int,
  problem: Problem? = none,
  stem: Piece = Piece { start: 0, end: 0 },
  text: Piece = Piece { start: 0, end: 0 },
  letters_kept: Size = 0,  // 0 if it's malformed or too short
}

const item_bytes = 64

pub type Listing {
  capacity: Size,  // in bytes. The read or batch that fills it may go beyond that
  pub readonly items: List<Item> = [],
  pub readonly paired: Size = 0,  // how many of the items are finished with
  pub readonly stems: Output = Output(),
  pub readonly output: Output = Output(),
  pub readonly final_totals: Totals? = none,  // the whole input's, if it ends with these reads
  scratch: Output = Output(),
} where capacity >= 1, paired <= items.size

pub fn Listing.new(capacity: Size) -> Listing { Listing { capacity } }

pub fn Listing.is_full(self) -> Bool {
  @items.size * item_bytes + @stems.bytes().size + @output.bytes().size >= @capacity
}

pub inline fn Listing.stem(self, item: Item) -> [u8] {
  @stems.bytes()[item.stem.start..item.stem.end]
}

pub inline fn Listing.text(self, item: Item) -> [u8] {
  @output.bytes()[item.text.start..item.text.end]
}

// The first read that isn't paired yet.
pub inline fn Listing.next(self) -> Item? { @items.get(@paired) }

pub inline fn Listing.advance(edit self) {
  require @paired < @items.size

  @paired += 1
}

pub fn Listing.needs_more(self) -> Bool { @paired == @items.size and @final_totals is none }

pub fn Listing.clear(edit self) {
  @paired = 0
  @items.clear()
  @stems.clear()
  @output.clear()
}

pub fn Listing.end(edit self, final_totals: Totals) { @final_totals = final_totals }

pub fn Listing.add_malformed(edit self, line_number: Int, problem: Problem) {
  @items.push(Item { line_number, problem })
}

pub fn Listing.add_read(edit self, line_number: Int, given: Read, edit trimming: Trimmer) {
  start = @output.bytes().size
  letters_kept = trimming.trim(given, edit @output)?.size() else 0
  @add_item(line_number, given.name, Piece { start, end: @output.bytes().size }, letters_kept)
}

// The batch was gathered from `text`, which begins at this line.
pub simd fn Listing.add_batch(
  edit self,
  line_number: Int,
  batch: Batch,
  text: [u8],
  edit trimming: Trimmer,
) {
  proved require batch.is_from(text)

  var start = @output.bytes().size

  // Another core had the output last. One large copy to it is much quicker than many small writes.
  @scratch.clear()
  trimming.trim_batch(batch, text, edit @scratch)
  @output.add(@scratch.bytes())
  for index in 0..batch.count {
    name = batch.read_in(index, text).name
    letters_kept = trimming.letters_kept[index]

    // Besides those, a read that's written has `@`, `+` and four line breaks.
    end = start + if letters_kept > 0 { name.size + 2 * letters_kept + 6 } else { 0 }
    @add_item(line_number + batch.lines_before[index], name, Piece { start, end }, letters_kept)
    start = end
  }
}

inline fn Listing.add_item(
  edit self,
  line_number: Int,
  name: [u8],
  text: Piece,
  letters_kept: Size,
) {
  start = @stems.bytes().size
  @stems.add(stem_of(name))
  stem = Piece { start, end: @stems.bytes().size }
  @items.push(Item { line_number, stem, text, letters_kept })
}

const blank = ascii_set(" \t")

inline fn stem_of(name: [u8]) -> [u8] {
  word = name[..name.find_in(blank) else name.size]
  if word is [.., '/', '1' | '2'] { word[..word.size - 2] } else { word }
}
