# Notes

## Open questions
- **Whose memory is it?** Stet has no raw pointers, so the heap owns one run of bytes, and the old program reaches it by numeric addresses. Addresses fit in 32 bits, so a heap is under 4 GiB. The caller names each call site by a number.
- **What does the budget count?** Here it's the bytes that remedies add at any one time: the padding of live blocks, and each held block with its padding and its 16-byte gap. The heap also rounds sizes up and keeps half of its slots vacant, for remedies as for any other bytes, and the budget doesn't count that. The difference can be large: a delay at a site whose sizes kept growing stayed within a budget of 1 MB, and made the heap 11 MB larger. The other way is to charge for the slots, but then a table's spaces would depend on the layout.
- **Should a remedy give way when the heap is full?** Here it doesn't. If the budget allows a pad or a delay that the `capacity` has no room for, the allocation fails with `OutOfMemory`, though it would have succeeded without the remedy, and nothing is listed as left out. The other way is to go unpadded, or release held blocks early, and list the remedy. Rule 9 would then need another exception.
- **Should padding start as zeros?** Here it holds the pattern, so that an overrun of zeros still shows. A program that reads past its block before writing there, as with a counter or a string's missing terminator, gets the pattern.
- **May a first pad be too large to use?** Overruns that touch look like one long overrun, and a pad covers the longest. When 10,000 live blocks were each overrun by 40 bytes, the pad was 3,256 bytes and its space 33 MB, where 0.4 MB would do. Learning again only tightens it if the budget can pad nearly every block, so otherwise it has to be edited by hand. The other way is to end an overrun at the next live block, which can make the first pad too short.
- **Should one bug's stray writes hold up another's remedy?** Here they do, since strays can look like any damage (see Blame). Two clean runs that agree on a single overrun give a pad, and adding a run with five unexplained writes takes it away until a third layout agrees. The other way is to weigh each run by its own strays alone, which would blame more bystanders.
- **When is a remedy "still being used"?** Here, when its bug struck a block that had it. A read leaves no damage, so a delay that only protects reads shows as applied but never struck. The report gives both counts.
- **What would a delay have taken, if a second free hit a reused block?** The heap can't tell that free from the new block's own, so it prices the frees in the order that it saw them. With the delay they'd come in another order, which can take more space or less. Rule 9 excepts such a run, and rule 8 is read as being about the order that was seen.
- **Should rule 9 except padding that no heap could hold?** A space stops at what a heap can hold. If a pad needs more, as 2.2 GB on each of two blocks does, then the sum of the spaces leaves it out of some blocks, and the report lists it. That breaks rule 9 as it's written. The only other way would be to fail those allocations, so the heap carries on.

## Rules that always hold
1. No site is blamed on the word of one layout, however many runs had that layout.
2. A site's padding covers the longest overrun that was attributed to it.
3. A site that isn't blamed gets no remedy.
4. Remedies never take more space than the budget.
5. Every remedy that was left out, for the whole run or for one block, is listed.
6. The heap never changes the bytes of a block that's in use, or of its padding, and never gives two blocks the same bytes.
7. A program with no memory bugs leaves no evidence.
8. A learned delay's space is at least what it would have taken, up to what a heap can hold. From evidence that has a summary of its frees, it's at most twice that.
9. If the budget is the sum of a learned table's spaces, repeating the work of any run that it was learned from leaves nothing out, unless a second free in that run hit a reused block.

## Other rules
### Noticing damage
- Only writes and second frees are noticed. Reads aren't, and nor is a write that lands wholly inside a live block.
- A pattern never holds ASCII, 0 or 0xff. Any other byte can match it by chance, and make an overrun look a byte short.
- An overrun that vanishes into another block counts as reaching that block's end, and overruns that touch count as one. So a first pad can be too large. Learning again from padded runs alone gives the exact length.
- When the heap finds damage it writes the pattern back, so a program can lose what it wrote past a block that has no pad. A padded block keeps it, and writing the same part of its padding again isn't another strike.
- An overrun that's written a little at a time, while its site allocates and frees, can be measured short. Learning again from runs with the pad lengthens it.
- A write that runs off the end of the heap extends it, up to its capacity. One that starts outside the heap faults.
- If a freed block's slot has been reused, a second free frees the new block, which is from the same site.

### Blame
- Layouts agree if damage starts at the same offset in a site's blocks or their gaps, even if the runs did different work.
- An overrun that jumps its block's gap is traced back up to four slots, and only between runs that did the same work. If it mostly lands inside live blocks, that takes a third layout. Its site may get a needless delay too.
- Writes that land further away, or before a block, have no remedy of their own. They mostly count as unexplained. If there are many, their own site often gets a remedy that doesn't help, and occasionally another site does.
- Where unexplained writes, in all of the runs together, are twice a bug's damage or more, it takes three layouts to blame that bug, or half of the layouts that have such writes if that's more. If they outnumber it within each run, those layouts have to have done the same work.
- Overruns and early frees are blamed separately, and each needs two layouts.
- A delay is twice the longest wait that was seen, counted in frees from the same site. If that's too short, runs with it show so, and the next table's is longer.
- `learn` knows only the runs that it's given. To keep a remedy whose bug is rare, keep the evidence for it, and check the new table if the other runs have unexplained writes.
- A site counts its frees in 32 bits, so a delay of more than 2^32 frees never ends. Its blocks stay within the budget.

### The budget
- A pad's `space` is what it would have taken in the busiest run, and README.md has the limits on a delay's. A learned table lists the cheapest first.
- A remedy is admitted if its `space` fits in what earlier lines left. It can then also borrow what wasn't set aside for any remedy.
- A block that can't be afforded goes unpadded, or is freed at once, and its remedy is listed as left out.

### Memory
- A freed slot is only reused by the same site and size class, and the heap never shrinks.
- The `capacity` that a heap may be given limits its slots. Their bookkeeping is another 36 bytes each.
- A site's summary of its frees grows by two numbers each time that their count doubles. The package's first version can't open evidence that has one.
