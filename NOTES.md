# Notes

## Open questions
None.

## Rules that always hold
1. A site only gets a remedy if it's blamed, and none is blamed on the word of one layout, however many runs had that layout.
2. A site's padding covers the longest overrun that was attributed to it. Overruns that are measured by their writes or reads never make it longer than the longest of them.
3. Remedies never take more space than the budget, and every one that was left out, for the whole run or for one block, is listed.
4. The heap never changes the bytes of a block that's live or held, or of its padding, and never gives two blocks the same bytes. So a read there gets what the program last wrote, or zeros if it wrote nothing.
5. A program with no memory bugs leaves no evidence, even if its rows of reads end with their live blocks' last words.
6. A learned delay's space is at least what it would have taken, up to what a heap can hold. From evidence that has a summary of its frees, it's at most twice that. So a budget that's the sum of a learned table's spaces leaves nothing out when the work of any run that it was learned from is repeated. There are two exceptions. A second free of a reused block is priced in the order that the heap saw, since it looks like the new block's own. And a remedy that needs more than a heap can hold is left out and listed.
7. A remedy is reported as still in use if it served one of its site's reads, or if it's a delay and a write began in a block that it was holding. The exceptions are a last word with a zero among its bytes inside the block, which doesn't strike the pad, and a write that was carrying an overrun on.
8. Reads never remove or shorten a remedy that would be learned without them.
9. A read never panics, whatever its address and size.
10. However many frees follow a late write to a block that isn't held, it needs a delay of at most 2N + 34, where N is how many blocks its site had freed between the last free at that address and the write.

## Other rules
A *freed* block is either *held* by a delay or *released*. A block's *gap* is the 16 bytes after its padding.

### Noticing damage
- Writes, reads and second frees are noticed, but not a write or a read that's wholly inside a live block.
- Gaps and released blocks hold a pattern, which never has ASCII, 0 or 0xff. Any other byte can match it by chance, and make an overrun that's measured from its damage look a byte short.
- A write to padding strikes the pad whatever it writes, even zeros, and in a held block it strikes the delay too.
- When the heap finds damage it writes the pattern back, so a program can lose what it wrote past a block that has no pad. A padded block keeps it, and writing the same part of its padding again isn't another strike.
- A write that runs off the end of the heap extends it, up to its capacity. One that starts outside the heap faults. A write that faults only counts if it's part of a loop, and ends within the capacity.
- If a released block's slot has been reused, its old address is the new block's, which is from the same site. A second free frees the new block. A read or a write is unseen inside the new block, and may be taken for that block's overrun past its end.
- A count of damage, bad reads or strikes stops at 2^56, so that a read can't overflow it.

### Overruns by writes
- Writes make a row, which counts as one write, if each begins where the one before ended and nothing is allocated in between. A free, a read, `evidence()` or `report()` doesn't end the row. Nor does an empty write, or a call that fails.
- A write that begins inside a live block and runs past its end is an overrun of that block. Its length is from the block's end to the write's end, even if it touches other overruns or stops inside another block. A write that begins in padding or in a held block doesn't begin inside a live block, and no write begins inside an empty one.
- If a block is freed in the middle of a row, the row goes on, and is that block's overrun. But if it writes inside the block after the free, it's a late write.
- Overruns that are measured by their writes count once for each block, in `damage_count()` and as strikes, even if they touch.
- A stretch of damage is measured from the damage alone if it isn't wholly the work of such overruns, loops and late writes, as when a field past a block's end is stored by itself. So is one in which a write may be carrying an overrun on, as when text is appended. That's a write that begins where an overrun stopped, or on its last byte, inside a block that was already live then.
- In such a stretch, overruns that touch count as one, and one that vanishes into a block counts as reaching that block's end. So its first pad can be far too large. Learning again from padded runs alone gives the exact length, if the budget can pad nearly every block. Otherwise, edit the table.
- If an overrun is carried on after the heap has measured it, its stretch is logged again with that generous measure, so the pad doesn't depend on when the heap looked. That counts as one more piece of damage, but not as a strike.
- An overrun that's written a little at a time, and not in a row, can be measured short if its site frees or any site allocates meanwhile. Learning again from runs with the pad lengthens it.

### Loops
- Writes make a loop if each begins the same distance after the one before, with nothing else written or allocated in between. The first two have to be inside one live block, which is the loop's array, and the third in that block's slot, as it always is if the array has three records. That leaves out a loop that goes backward or sets fields at uneven distances.
- Once a loop writes outside the live blocks, it's an overrun of its array, and until then it's unseen. Its length is from the array's end to the end of its last write, even one that faults. The blocks that it ran over aren't suspected or struck.
- A write that happens to come next, and to be just where the loop's next would be, is taken for part of it. That can make a pad too long, or hide a late write.

### Late writes
- A late write begins inside a freed block, and is evidence whatever it writes. A write isn't late if it's carrying an overrun on. That's one in the overrun's row or loop, or one that begins where the overrun stopped or on its last byte, if the block had been freed by then.
- In a released block it needs a delay of at least 2N + 2, with N as in rule 10, so a slot that has been reused can make a first delay too short. In a held block it needs the delay that held it, or less if the run was looked at before the delay was over.
- A block's late writes count once, in `damage_count()` and as a strike, each time that the heap looks at it. It looks in `evidence()` and `report()`, when a held block is released, and when a released one's slot is reused or 16 more frees have been made.
- A late write that runs past a held block's end is an overrun too. Past a released block, it's only a late write.
- A late write to a released block counts as part of an overrun that ran into that block, if the overrun is measured from its damage.
- A write in a freed block could also be an overrun that jumped its gap. It's taken for a late write, unless layouts agree on a jump from a block that was live at the time. That jump also has to have been seen outside freed blocks, or else to explain more than half of the writes in that site's freed blocks.
- So a lone late write can earn a pad, if two layouts happen to have the same live block at the same distance before it. And a jump that only lands in freed blocks earns a delay and no pad, if their site has as many late writes, or if the layouts happen to have the same freed blocks there.

### Bad reads
- Reads make a row, which counts as one read, if each begins where the one before ended and nothing is allocated or freed in between, even a second time. A write, a `peek`, an empty read, a call that fails or a free of address 0 doesn't end the row. Nor do `evidence()` and `report()`, which include it as far as it has gone.
- Where a read begins decides whose bug it is, whatever it then runs over. So one that jumps its block's gap, or begins before its block, is judged by where it lands, and is never traced back.
- A read that begins in a freed block is an early free. If the site has freed N more blocks since, it needs a delay of 2N + 2.
- A read that begins in a live or held block, its padding or its gap, and ends past the block's end, is an overrun. Its length is from the block's end to the read's end. If it begins in a held block it's an early free too, and counts twice.
- Any other read that begins in the heap, outside a live block, is stray and counts as unexplained.
- A read that runs off the end of the heap faults, but counts if it ends within the capacity. If it doesn't, the row before it still counts. A read that begins outside the heap only counts if it carries a row on.
- A bad read strikes the remedy that its block has for that bug. Reads strike once for each block and remedy, on top of any strikes by writes.
- A read that begins in a held block's padding is only learned from as an overrun. It strikes the delay too, which kept the padding for it. So runs that have both remedies, taken alone, give just the pad.

### Strings
- A last word is one read of exactly 4 bytes, at a multiple of 4, that begins inside a live or held block and ends past its end. A row that begins in that block and ends with it isn't an overrun or unexplained, whatever the bytes are, though in a held block it's still an early free. A row that goes on after it is an overrun. Other reads have no such allowance, and nor do writes.
- A last word strikes its block's pad just if none of its bytes inside the block is zero. So a pad that ends an unterminated string is in use, and terminated strings don't keep one in use.
- A real bug that reads no further than a last word earns no pad. That includes an unterminated string, once a pad ends it within its last word. Padded runs alone don't learn that pad again, so keep the earlier evidence or the table's line.
- An overrun is a search if its reads past the block are single bytes, and it stops at its first zero there or faults before finding one. A search is measured only to where it would have stopped with ample padding.
- With ample padding, a search would get what the program had written past that block's end, even if the heap has since repaired it, and zeros elsewhere. A row of writes is that block's if it begins in the block's slot, or where the last such row stopped or on its last byte, unless that's inside a block that was allocated since. A search of other text can be measured short, until it's learned again from runs with the pad.
- A search by words, or a copy of all that a search found, is measured in full. Its first pad can be far too large, even for the budget. Edit the table, or learn again from padded runs alone if the search then goes past the last word.

### Blame
- Layouts agree if damage, or a bad read, starts at the same offset in a site's blocks or their gaps, even if the runs did different work. For late writes it doesn't matter whether the block was held, and two layouts that both held it agree at any offsets.
- Overruns and early frees are blamed separately, and each needs two layouts. So are reads and writes: stray reads only hold up what reads would earn, and stray writes what writes would. A site's one pad and one delay each cover both.
- A row of late writes has one offset, where it began. A run keeps every such offset, until a site has 1,000 different pieces of damage that start at the same one. From then on, those keep only their block's lowest offset.
- A run keeps the first 64 offsets at which bad reads start, for each site and kind of bug, and counts all the rest as one more. So two runs that each have more than 64 agree, even if they share none.
- A write that jumps its block's gap is traced back up to four slots, and only between runs that did the same work. If it mostly lands inside live blocks, that takes a third layout. Its site may get a needless delay too.
- Writes that land further away have no remedy of their own unless they're part of a row or a loop. They mostly count as unexplained. If there are many, their own site often gets a remedy that doesn't help. They look like bugs of the blocks that they land in or beside, as do far reads that aren't in a row, including a loop's. More layouts make that mistake likelier.
- Stray writes may hold up a remedy until more layouts agree, even one that two clean runs agreed on. Where unexplained writes, in all of the runs together, are twice a bug's damage or more, it takes three layouts to blame that bug, or half of the layouts that have such writes if that's more. If they outnumber it within each run, those layouts have to have done the same work.
- A delay is about twice the longest wait that was seen, counted in frees from the same site. If that's too short, a run with it may see a longer wait, and the next table's is then longer. But if the slot has been reused by then, the run may show nothing.
- `learn` knows only the runs that it's given. To keep a remedy whose bug is rare, keep the evidence for it, and check the new table if the other runs have unexplained writes.
- A site counts its frees in 32 bits, so a delay of more than 2^32 frees never ends. Its blocks stay within the budget.

### The budget
- The budget counts the bytes that remedies add at any one time: the padding of live blocks, and each held block with its padding and its gap. It doesn't count their slots, which are rounded up and kept half vacant.
- A learned `space` is for the run in which the remedy would have taken most, with the whole table applied and no limit. A block that's never freed costs a delay nothing.
- A delay's space is never more than if every block had been freed, and been as large as the site's largest. Evidence that the package's first version saved has no summary of its frees, and can raise the space that far, alone or beside new evidence.
- A remedy is admitted if its `space` fits in what earlier lines left. It can then also borrow what wasn't set aside for any remedy.
- A block that can't be afforded goes unpadded, or is released at once, and its remedy is listed as left out.

### Memory
- Addresses fit in 32 bits, so a heap holds at most 4 GiB less a byte, and no learned space is more. The least `capacity` is 1,312, which fits one block of one byte.
- A remedy doesn't give way when the heap is at its `capacity`, and nothing is listed as left out.
- A released slot is only reused by the same site and size class, and the heap never shrinks.
- The `capacity` limits the heap's slots. Their bookkeeping is another 48 bytes each. A write's overrun takes about 35 more until it's found, and about 100 more if it stopped inside a live block, until that block is freed. It also takes about 90, and a bit for each of its bytes, until its own block is released.
- A block's late writes take about 220 bytes until the heap looks at it, and more for each further offset. A run's evidence has about 16 bytes for each offset at which a site's blocks were written late.
- A site's summary of its frees grows by two numbers each time that their count doubles. Earlier versions of the package can't open the evidence that this one saves.
