# Notes

## Open questions
- **What if an overrun is carried on after the heap has measured it?** Here its stretch is then logged again with the generous measure, so the pad doesn't depend on when the heap looked. That counts as one more piece of damage, but not as a strike. The other way is to keep the exact length, which can be too short for appended text.
- **What if a block is freed in the middle of a row of writes?** Here the row goes on, and is that block's overrun. But if it writes inside the block after the free, it's an early free and is measured from its damage. The other way would pad the site and never delay it.

## Rules that always hold
1. No site is blamed on the word of one layout, however many runs had that layout.
2. A site's padding covers the longest overrun that was attributed to it. Overruns that are measured by their writes, as README.md's rule says, never make it longer than the longest of them.
3. A site that isn't blamed gets no remedy.
4. Remedies never take more space than the budget.
5. Every remedy that was left out, for the whole run or for one block, is listed.
6. The heap never changes the bytes of a block that's in use, or of its padding, and never gives two blocks the same bytes.
7. A program with no memory bugs leaves no evidence.
8. A learned delay's space is at least what it would have taken, up to what a heap can hold. From evidence that has a summary of its frees, it's at most twice that. A second free of a reused block is priced in the order that the heap saw, since it looks like the new block's own.
9. If the budget is the sum of a learned table's spaces, repeating the work of any run that it was learned from leaves nothing out, unless a second free in that run hit a reused block. It also excepts a remedy that needs more than a heap can hold, which is left out and listed.

## Other rules
### Noticing damage
- Only writes and second frees are noticed. Reads aren't, and nor is a write that lands wholly inside a live block.
- Padding starts as the pattern, so that an overrun of zeros still shows. A program that reads past its block before writing there gets the pattern.
- A pattern never holds ASCII, 0 or 0xff. Any other byte can match it by chance, and make an overrun that's measured from its damage look a byte short.
- A free, `evidence()` or `report()` doesn't end a row of writes. Nor does an empty write, or a call that fails.
- A write that begins in a block's padding or in a held block doesn't begin inside a live block, and no write begins inside an empty one.
- Overruns that are measured by their writes count once for each block, in `damage_count()` and as strikes, even if they touch.
- When the heap finds damage it writes the pattern back, so a program can lose what it wrote past a block that has no pad. A padded block keeps it, and writing the same part of its padding again isn't another strike.
- An overrun that's written a little at a time, and not in a row, can be measured short if its site allocates or frees meanwhile. Learning again from runs with the pad lengthens it.
- A write that runs off the end of the heap extends it, up to its capacity. One that starts outside the heap faults.
- If a freed block's slot has been reused, a second free frees the new block, which is from the same site.

### Blame
- Layouts agree if damage starts at the same offset in a site's blocks or their gaps, even if the runs did different work.
- An overrun that jumps its block's gap is traced back up to four slots, and only between runs that did the same work. If it mostly lands inside live blocks, that takes a third layout. Its site may get a needless delay too.
- Writes that land further away, or before a block, have no remedy of their own. They mostly count as unexplained. If there are many, their own site often gets a remedy that doesn't help, and occasionally another site does.
- Stray writes may hold up a remedy until more layouts agree, even one that two clean runs agreed on. Where unexplained writes, in all of the runs together, are twice a bug's damage or more, it takes three layouts to blame that bug, or half of the layouts that have such writes if that's more. If they outnumber it within each run, those layouts have to have done the same work.
- Overruns and early frees are blamed separately, and each needs two layouts.
- A delay is twice the longest wait that was seen, counted in frees from the same site. If that's too short, runs with it show so, and the next table's is longer.
- `learn` knows only the runs that it's given. To keep a remedy whose bug is rare, keep the evidence for it, and check the new table if the other runs have unexplained writes.
- A site counts its frees in 32 bits, so a delay of more than 2^32 frees never ends. Its blocks stay within the budget.

### The budget
- The budget counts the bytes that remedies add at any one time, and not slots: the padding of live blocks, and each held block with its padding and its 16-byte gap.
- A pad's `space` is what it would have taken in the busiest run, and README.md has the limits on a delay's. A learned table lists the cheapest first.
- A remedy is admitted if its `space` fits in what earlier lines left. It can then also borrow what wasn't set aside for any remedy.
- A block that can't be afforded goes unpadded, or is freed at once, and its remedy is listed as left out.
- A remedy is "still in use" if its bug struck a block that had it. A read leaves no damage, so a delay that only protects reads shows as applied but never struck.

### Memory
- Addresses and sites are numbers. Addresses fit in 32 bits, so a heap is under 4 GiB.
- A remedy doesn't give way when the heap is at its `capacity`. The allocation fails with `OutOfMemory`, and nothing is listed as left out.
- A freed slot is only reused by the same site and size class, and the heap never shrinks.
- The `capacity` that a heap may be given limits its slots. Their bookkeeping is another 36 bytes each. An overrun takes about 35 more until it's found, and about 100 more if it stopped inside a live block, until that block is freed.
- A site's summary of its frees grows by two numbers each time that their count doubles. The package's first version can't open evidence that has one.
