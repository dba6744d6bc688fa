# Notes

## Open questions about the spec
- **What is the format?** The spec calls it invented, and doesn't give it. README.md defines one, which is close to FASTQ.
- **Does the whole mismatch allowance apply to an adapter that runs off the read's end?** Here it gets only its share, rounded down. Otherwise most reads would lose their last few letters by chance.
- **What is an unreliable end?** Here it's the run of letters below a minimum quality, at either end. One good mark ends the run.
- **Whose is a stray line after a read's marks?** It can't be told from extra marks, which a lost line of letters would leave. So that read is malformed, even if the line is really the next read's name without its `@`. The two then count as one.

## Rules that must always hold
1. Every read that's written has exactly as many marks as letters.
2. Every read that's written is an unbroken piece of its original, and each letter keeps its own mark.
3. A read is cut at the earliest adapter match within the mismatch allowance.
4. Kept, dropped and malformed reads add up to the total.
5. Well-formed reads give the same result however they're wrapped, even if their marks look like the start of a read.
6. Memory depends on the limit for one read, and never on the size of the input.
