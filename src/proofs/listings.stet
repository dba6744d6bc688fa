// Where each read of a batch is in the batch's output.
part of listings

proof fn size_of_output(followed: Rules, original: Original) {
  require followed.min_length >= 1

  letters = followed.counts_for(original).letters_out
  claim followed.output_for(original).size
    == if letters > 0 { original.name.size + 2 * letters + 6 } else { 0 }
}

proof fn output_grows(followed: Rules, batch: Batch, text: [u8], few: Int, more: Int) {
  require 0 <= few <= more <= batch.count
  decreases more
  claim followed.output(batch.originals(text, few))
    .is_prefix_of(followed.output(batch.originals(text, more)))

  if few < more { output_grows(followed, batch, text, few, more - 1) }
}
