// The reads of one input of a paired run, trimmed as if it were alone, and waiting for their mates.
import ./batches { Batch }
import ./outputs { Output }
import ./pairings { Listed }
import ./reads { Original, Piece, Read }
import ./records { Problem }
import ./rules { Rules }
import ./totals { Totals }
import ./trimmer { Trimmer }

part proofs/listings

// One counted read, malformed or not. Its pieces are of its listing's `stems` and `output`.
pub data Item {
  line_number: Int,
  problem: Problem? = none,
  stem: Piece = Piece { start: 0, end: 0 },
  text: Piece = Piece { start: 0, end: 0 },
  letters_kept: Size = 0,  // 0 if it's malformed or too short
} where problem is none or letters_kept == 0

// The memory that an Item takes, rounded up. Without it, reads that have no stem or text, such as
// malformed ones, would never fill a listing.
const item_bytes = 64

pub type Listing {
  capacity: Size,  // in bytes. The read or batch that fills it may go beyond that
  pub readonly items: List<Item> = [],
  pub readonly paired: Size = 0,  // how many of the items are finished with
  pub readonly stems: Output = Output(),
  pub readonly output: Output = Output(),
  pub readonly final_totals: Totals? = none,  // the whole input's, if it ends with these reads
  scratch: Output = Output(),
} where capacity >= 1, paired <= items.size
  claim every item in @items { item.fits(@stems.bytes(), @output.bytes()) }

spec fn Item.fits(self, stems: [u8], output: [u8]) -> Bool {
  @stem.end <= stems.size and @text.end <= output.size
}

spec fn Item.listed(self, stems: [u8], output: [u8]) -> Listed {
  if not @fits(stems, output) { return Listed { line_number: @line_number } }
  Listed {
    line_number: @line_number,
    problem: @problem,
    stem: stems[@stem.start..@stem.end],
    text: output[@text.start..@text.end],
    letters_kept: @letters_kept,
  }
}

pub spec fn Listing.listed(self) -> [Listed] {
  @items.map(item => item.listed(@stems.bytes(), @output.bytes()))
}

// The reads that aren't paired yet.
pub spec fn Listing.waiting(self) -> [Listed] { @listed()[@paired..] }

// It has these reads after those that it had, and is otherwise the same.
pub spec fn Listing.adds(self, before: Listing, more: [Listed]) -> Bool {
  @listed() == before.listed() + more
    and @paired == before.paired
    and @final_totals == before.final_totals
}

pub fn Listing.new(capacity: Size) -> Listing { Listing { capacity } }

pub fn Listing.is_full(self) -> Bool {
  @items.size * item_bytes + @stems.bytes().size + @output.bytes().size >= @capacity
}

pub inline fn Listing.stem(self, item: Item) -> [u8] {
  @stems.bytes()[item.stem.start..item.stem.end]
}

pub inline fn Listing.text(self, item: Item) -> [u8] {
  @output.bytes()[item.text.start..item.text.end]
}

// The first read that isn't paired yet.
pub inline fn Listing.next(self) -> Item? { @items.get(@paired) }

pub inline fn Listing.advance(edit self) {
  require @paired < @items.size

  @paired += 1
}

pub fn Listing.needs_more(self) -> Bool { @paired == @items.size and @final_totals is none }

pub fn Listing.clear(edit self) {
  @paired = 0
  @items.clear()
  @stems.clear()
  @output.clear()
}

pub fn Listing.end(edit self, final_totals: Totals) { @final_totals = final_totals }

pub fn Listing.add_malformed(edit self, line_number: Int, problem: Problem) {
  claim @adds(old self, [Listed { line_number, problem }])

  @items.push(Item { line_number, problem })
}

pub fn Listing.add_read(edit self, line_number: Int, given: Read, edit trimming: Trimmer) {
  spec followed = (old trimming).rules()
  claim @adds(old self, [pairings.listed(:well_formed(line_number, given.original()), followed)])
  claim trimming.rules() == followed
  claim trimming.totals.counts()
    == (old trimming).totals.counts().plus(followed.counts_for(given.original()))

  start = @output.bytes().size
  letters_kept = trimming.trim(given, edit @output)?.size() else 0
  @add_item(line_number, given.name, Piece { start, end: @output.bytes().size }, letters_kept)
}

// The batch was gathered from `text`, which begins at this line.
pub simd fn Listing.add_batch(
  edit self,
  line_number: Int,
  batch: Batch,
  text: [u8],
  edit trimming: Trimmer,
) {
  spec followed = (old trimming).rules()
  spec due = pairings.all_listed(batch.numbered(text, batch.count, line_number), followed)
  proved require batch.is_from(text)
  claim @adds(old self, due)
  claim trimming.rules() == followed
  claim trimming.totals.counts()
    == (old trimming).totals.counts().plus(followed.counts(batch.originals(text, batch.count)))

  var start = @output.bytes().size

  // Another core had the output last. One large copy to it is much quicker than many small writes.
  @scratch.clear()
  trimming.trim_batch(batch, text, edit @scratch)
  @output.add(@scratch.bytes())
  for index in 0..batch.count {
    invariant @adds(old self, due[..index])
    invariant start
      == (old @output).bytes().size + followed.output(batch.originals(text, index)).size
    invariant @output.bytes()
      == (old @output).bytes() + followed.output(batch.originals(text, batch.count))
    invariant every item in @items { item.fits(@stems.bytes(), @output.bytes()) }

    proof size_of_output(followed, batch.original(index, text))
    proof output_grows(followed, batch, text, index + 1, batch.count)
    name = batch.read_in(index, text).name
    letters_kept = trimming.letters_kept[index]

    // Besides those, a read that's written has `@`, `+` and four line breaks.
    end = start + if letters_kept > 0 { name.size + 2 * letters_kept + 6 } else { 0 }
    @add_item(line_number + batch.lines_before[index], name, Piece { start, end }, letters_kept)
    start = end
  }
}

inline fn Listing.add_item(
  edit self,
  line_number: Int,
  name: [u8],
  text: Piece,
  letters_kept: Size,
) {
  proved require text.end <= @output.bytes().size
  claim @output.bytes() == (old @output).bytes()
  claim @adds(old self, [
    Listed {
      line_number,
      stem: pairings.stem(name),
      text: @output.bytes()[text.start..text.end],
      letters_kept,
    },
  ])

  start = @stems.bytes().size
  @stems.add(stem_of(name))
  stem = Piece { start, end: @stems.bytes().size }
  @items.push(Item { line_number, stem, text, letters_kept })
}

const blank = ascii_set(" \t")

inline fn stem_of(name: [u8]) -> [u8] {
  claim result == pairings.stem(name)

  word = name[..name.find_in(blank) else name.size]
  if word is [.., '/', '1' | '2'] { word[..word.size - 2] } else { word }
}
