// The counts that are printed at the end of a run.

pub type Totals {
  pub readonly reads: Int = 0,
  pub readonly kept: Int = 0,
  pub readonly dropped: Int = 0,
  pub readonly malformed: Int = 0,
  with_adapter: Int = 0,
  letters_in: Int = 0,  // in well-formed reads
  letters_out: Int = 0,
}
  claim @kept + @dropped + @malformed == @reads

// Totals as claims describe them.
pub spec data Counts {
  reads: Int = 0,
  kept: Int = 0,
  dropped: Int = 0,
  malformed: Int = 0,
  with_adapter: Int = 0,
  letters_in: Int = 0,
  letters_out: Int = 0,
}

pub spec fn Counts.plus(self, more: Counts) -> Counts {
  Counts {
    reads: @reads + more.reads,
    kept: @kept + more.kept,
    dropped: @dropped + more.dropped,
    malformed: @malformed + more.malformed,
    with_adapter: @with_adapter + more.with_adapter,
    letters_in: @letters_in + more.letters_in,
    letters_out: @letters_out + more.letters_out,
  }
}

pub spec fn Totals.counts(self) -> Counts {
  Counts {
    reads: @reads,
    kept: @kept,
    dropped: @dropped,
    malformed: @malformed,
    with_adapter: @with_adapter,
    letters_in: @letters_in,
    letters_out: @letters_out,
  }
}

pub fn Totals.new() -> Totals { Totals {} }

pub fn Totals.add_malformed(edit self) {
  @reads += 1
  @malformed += 1
}

// `kept_size` is none for a read that was dropped.
pub fn Totals.add_well_formed(edit self, size: Size, has_adapter: Bool, kept_size: Size?) {
  @reads += 1
  @with_adapter += Int(has_adapter)
  @letters_in += size
  if kept_size is some(letters) {
    @kept += 1
    @letters_out += letters
  } else {
    @dropped += 1
  }
}

// Counts well-formed reads.
pub fn Totals.add_batch(
  edit self,
  reads: Size,
  kept: Size,
  with_adapter: Size,
  letters_in: Size,
  letters_out: Size,
) {
  require kept <= reads

  @reads += reads
  @kept += kept
  @dropped += reads - kept
  @with_adapter += with_adapter
  @letters_in += letters_in
  @letters_out += letters_out
}

pub fn Totals.add(edit self, more: Totals) {
  @reads += more.reads
  @kept += more.kept
  @dropped += more.dropped
  @malformed += more.malformed
  @with_adapter += more.with_adapter
  @letters_in += more.letters_in
  @letters_out += more.letters_out
}

// Counts as dropped some reads that were counted as kept.
pub fn Totals.drop_kept(edit self, reads: Int, letters: Int) {
  @kept -= reads
  @dropped += reads
  @letters_out -= letters
}

pub fn Totals.report(self) -> Text {
  """
    total        {@reads}
    kept         {@kept}
    dropped      {@dropped}
    malformed    {@malformed}
    with_adapter {@with_adapter}
    letters_in   {@letters_in}
    letters_out  {@letters_out}
    """
}
