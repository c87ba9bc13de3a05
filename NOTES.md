# Notes

## Open questions
None.

## Rules that always hold
1. No site is blamed on the word of one layout, however many runs had that layout.
2. A site's padding covers the longest overrun that was attributed to it. Overruns that are measured by their writes or reads, as README.md's rules say, never make it longer than the longest of them.
3. A site that isn't blamed gets no remedy.
4. Remedies never take more space than the budget.
5. Every remedy that was left out, for the whole run or for one block, is listed.
6. The heap never changes the bytes of a block that's in use, or of its padding, and never gives two blocks the same bytes.
7. A program with no memory bugs leaves no evidence, even if its rows of reads end with their live blocks' last words.
8. A learned delay's space is at least what it would have taken, up to what a heap can hold. From evidence that has a summary of its frees, it's at most twice that. A second free of a reused block is priced in the order that the heap saw, since it looks like the new block's own.
9. If the budget is the sum of a learned table's spaces, repeating the work of any run that it was learned from leaves nothing out, unless a second free in that run hit a reused block. It also excepts a remedy that needs more than a heap can hold, which is left out and listed.
10. A read of a held block, or of padding, gets what the program last wrote there, or zeros if it wrote nothing.
11. A remedy that served one of its site's reads is reported as still in use. The exception is a last word with a zero among its bytes inside the block, which doesn't strike the pad.
12. Reads never remove or shorten a remedy that would be learned without them.
13. A read never panics, whatever its address and size.
14. A delay is reported as still in use if a write began in a block that it was holding, unless that write was carrying an overrun on.
15. However many frees follow a late write to a block that isn't held, it needs a delay of at most 2N + 34, where N is how many blocks its site had freed between the last free at that address and the write.

## Other rules
### Noticing damage
- Writes, reads and second frees are noticed, but not a write or a read that's wholly inside a live block.
- Padding starts as zeros. A write there strikes whatever it writes, even zeros, and in a held block it strikes the delay too.
- A pattern never holds ASCII, 0 or 0xff. Any other byte can match it by chance, and make an overrun that's measured from its damage look a byte short.
- A free, `evidence()` or `report()` doesn't end a row of writes. Nor does an empty write, or a call that fails.
- If a block is freed in the middle of a row of writes, the row goes on, and is that block's overrun. But if it writes inside the block after the free, it's a late write.
- If an overrun is carried on after the heap has measured it, its stretch is logged again with the generous measure, so the pad doesn't depend on when the heap looked. That counts as one more piece of damage, but not as a strike.
- A write that begins in a block's padding or in a held block doesn't begin inside a live block, and no write begins inside an empty one.
- Overruns that are measured by their writes count once for each block, in `damage_count()` and as strikes, even if they touch.
- A block's late writes count once, in `damage_count()` and as a strike, each time that the heap looks at it. It looks in `evidence()` and `report()`, when a held block is released, and when a freed one's slot is reused or 16 more frees have been made.
- A late write that runs past a held block's end is an overrun too. Past a block that isn't held, it's only a late write.
- When the heap finds damage it writes the pattern back, so a program can lose what it wrote past a block that has no pad. A padded block keeps it, and writing the same part of its padding again isn't another strike.
- An overrun that's written a little at a time, and not in a row, can be measured short if its site frees or any site allocates meanwhile. Learning again from runs with the pad lengthens it.
- A write that runs off the end of the heap extends it, up to its capacity. One that starts outside the heap faults. A write that faults only counts if it's part of a loop, and ends within the capacity.
- If a freed block's slot has been reused, a second free frees the new block, which is from the same site.

### Noticing reads
- `evidence()` and `report()` don't end a row of reads, and include it as far as it has gone. Nor does a call that fails end one, or a free of address 0. A second free does.
- A read that begins outside the heap only counts if it carries a row on. One that ends past the capacity is ignored, and the row before it still counts.
- A read that begins in a held block and overruns it is an early free too, and counts twice.
- A last word is one read of exactly 4 bytes, at a multiple of 4, that begins inside a live or held block and ends past its end. A row that begins in that block and ends with it isn't an overrun, though in a held block it's still an early free.
- A last word strikes its block's pad just if none of its bytes inside the block is zero. So a pad that ends an unterminated string is in use, and terminated strings don't keep one in use.
- A read that begins in a held block's padding is only learned from as an overrun. It strikes the delay too, which kept the padding for it. So runs that have both remedies, taken alone, give just the pad.
- A row can be a search if just its reads past the block are single bytes, as when a record's id is loaded before its name is searched.
- A block's gap is the 16 bytes after its padding. A read that begins in the rest of its slot is stray, and so is one that begins past the end of a freed block that isn't held.
- A count of damage, bad reads or strikes stops at 2^56, so that a read can't overflow it.
- `damage_count()` leaves out bad reads, which `bad_read_count()` has. `unexplained` counts both.
- With ample padding, a search would get what the program had written past that block's end, even if the heap has since repaired it, and zeros elsewhere. A row of writes is that block's if it begins in the block's slot, or where the last such row stopped or on its last byte, unless that's inside a block that was allocated since.

### Blame
- Layouts agree if damage, or a bad read, starts at the same offset in a site's blocks or their gaps, even if the runs did different work.
- A row of late writes has one offset, where it began. A run keeps every such offset, until a site has 1,000 different pieces of damage that start at the same one. From then on, those keep only their block's lowest offset.
- A run keeps the first 64 offsets at which bad reads start, for each site and kind of bug, and counts all the rest as one more. So two runs that each have more than 64 agree, even if they share none.
- A write that jumps its block's gap is traced back up to four slots, and only between runs that did the same work. If it mostly lands inside live blocks, that takes a third layout. Its site may get a needless delay too.
- Writes that land further away, or before a block, have no remedy of their own unless they're part of a row or a loop. They mostly count as unexplained. If there are many, their own site often gets a remedy that doesn't help, and a correct site can get one every time.
- Stray writes may hold up a remedy until more layouts agree, even one that two clean runs agreed on. Where unexplained writes, in all of the runs together, are twice a bug's damage or more, it takes three layouts to blame that bug, or half of the layouts that have such writes if that's more. If they outnumber it within each run, those layouts have to have done the same work.
- Overruns and early frees are blamed separately, and each needs two layouts. So are reads and writes: stray reads only hold up what reads would earn, and stray writes what writes would.
- A delay is about twice the longest wait that was seen, counted in frees from the same site, and README.md has the exact rules. If that's too short, a run with it may see a longer wait, and the next table's is then longer. But the slot may have been reused by then, and the run shows nothing.
- `learn` knows only the runs that it's given. To keep a remedy whose bug is rare, keep the evidence for it, and check the new table if the other runs have unexplained writes.
- A site counts its frees in 32 bits, so a delay of more than 2^32 frees never ends. Its blocks stay within the budget.

### The budget
- The budget counts the bytes that remedies add at any one time, and not slots: the padding of live blocks, and each held block with its padding and its 16-byte gap.
- A pad's `space` is what it would have taken in the busiest run, and README.md has the limits on a delay's. A learned table lists the cheapest first.
- A remedy is admitted if its `space` fits in what earlier lines left. It can then also borrow what wasn't set aside for any remedy.
- A block that can't be afforded goes unpadded, or is freed at once, and its remedy is listed as left out.
- A remedy is "still in use" if its bug struck a block that had it.

### Memory
- Addresses and sites are numbers. Addresses fit in 32 bits, so a heap is under 4 GiB.
- A remedy doesn't give way when the heap is at its `capacity`. The allocation fails with `OutOfMemory`, and nothing is listed as left out.
- A freed slot is only reused by the same site and size class, and the heap never shrinks.
- The `capacity` that a heap may be given limits its slots. Their bookkeeping is another 48 bytes each. A write's overrun takes about 35 more until it's found, and about 100 more if it stopped inside a live block, until that block is freed. It also takes about 90, and a bit for each of its bytes, until its own block is released.
- A block's late writes take about 220 bytes until the heap looks at it, and more for each further offset. A run's evidence has about 16 bytes for each offset at which a site's blocks were written late.
- A site's summary of its frees grows by two numbers each time that their count doubles. Earlier versions of the package can't open the evidence that this one saves.
