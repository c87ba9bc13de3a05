# mendheap
A heap for running an old program whose memory bugs nobody can fix. It fills gaps and freed blocks with known patterns, notices when they're damaged or read, and compares runs with different layouts to find the call site that's responsible. From that it makes a small table of remedies: **pad** a site's blocks, or **delay** their frees. Later runs apply the table within a space budget, and report which remedies are still in use.

The heap owns its memory. The program reaches it by numeric addresses, which aren't checked against any block, as an emulator or an interpreter would.

## Using it
Add the package with `stet add DIR office/mendheap`, where DIR is this folder.

```stet
import office/mendheap { MendHeap, learn }

// The old program. A site is any number that names the call, such as its return address.
fn old_program(edit heap: MendHeap) {
  chart = heap.allocate(16, site: 0x4a10)
  heap.write(chart, "Maria Featherstonehaugh")  // This is 7 bytes too long.
  heap.free(chart)
}

fn main() {
  // Watch it in two layouts.
  runs = [u64(1), 2].map(layout => {
    var heap = MendHeap(layout)
    old_program(edit heap)
    heap.evidence()
  })

  table = learn(runs).table

  var heap = MendHeap.with_remedies(layout: 3, table: table, budget: 4096)
  old_program(edit heap)
  Console.print("{heap.report()}")
}
```
```text
Remedies took at most 7 of the budget's 4096 bytes.
site 0x4a10 pad 7 space 7: still in use, struck 1 time in 1 block
```

| Call | What it does |
|-|-|
| `MendHeap(layout)` | Makes a heap with no remedies. Give each run a different `layout`, such as a random number. |
| `MendHeap.with_remedies(layout, table, budget)` | Makes one that applies a table. It gathers evidence too. |
| `allocate(size, site)`, `free(address)` | Work as `calloc` and `free` do. A second free is noted, and doesn't fail. |
| `read`, `write`, `load32`, `store32` | Reach the memory. They fail with `Fault` outside the heap. Each needs `edit` access to the heap, and `read` returns a copy. |
| `peek(address, size)` | For a debugger. It gives what `read` would, but leaves no evidence or strike, and doesn't end a row. |
| `evidence()` | Returns the damage and the bad reads found so far, which its `damage_count()` and `bad_read_count()` count. Call it even if the program crashed. Keep it with `to_bytes()` and `Evidence.from_bytes`. |
| `learn(runs)` | Returns the `table`, the `findings` behind it, and a count of the damage and bad reads that are still `unexplained`. |
| `table.text()`, `Table.parse(text)` | Write and read the table, which you may edit. |
| `report()` | Says what became of each remedy. `in_use()` and `left_out()` list them. |

A table has a line for each remedy, and earlier lines are preferred when the budget is short:

    site 0x51c8 delay 34 space 840   # Keep each block until the site has freed 34 more.
    site 0x4a10 pad 32 space 960     # Add 32 bytes to each block. Set 960 aside for that.

A learned `space` is for the run in which the remedy would have taken most, with the whole table applied and no limit. A held block costs its size, its padding and 16 bytes, and a block that's never freed costs a delay nothing. A run keeps only a summary of its frees, so a delay's space has these limits:
- It's at least the most that its held blocks would have cost at once, and at most twice that.
- It's never more than if every block had been freed, and been as large as the site's largest.
- Like a pad's, it's never more than a heap can hold, which is 4 GiB less a byte.
- Evidence that this package's first version saved has no summary. It still opens, alone or beside new evidence, but can raise the space as far as the second limit.

So a budget that's the sum of a table's spaces leaves nothing out when the work of one of those runs is repeated. One exception is a run in which a second free hit a reused block, since the heap then saw the frees in the wrong order. The other is a remedy that needs more than a heap can hold, which is left out and listed.

**The heap can grow by many times the budget.** The budget counts the bytes that remedies add, and not their slots, which are rounded up, kept half vacant and never given back. A delay that stayed within 1 MB has made a heap 11 MB larger.

**A `capacity` must leave room for the remedies,** if you give the heap one. The least is 1,312, which fits one block of one byte. A remedy doesn't give way when the heap is full, and the allocation fails with `OutOfMemory`.

demo/ is a week at a dental office, and `stet build demo/main.stet -o tmp/demo` builds it. NOTES.md has the finer rules, and what the heap can't see.

## How long a write's overrun is
- Writes in a row count as one write, if each begins where the one before ended and nothing is allocated in between.
- A write that begins inside a live block and runs past its end is an overrun of that block. Its length is from the block's end to the write's end, even if it touches other overruns or stops inside another block.
- So is a loop, as the next section says.

Two kinds of damage are measured from the damage alone, since too much padding is safer than too little:
- A stretch of damage that isn't wholly the work of such writes and of late ones, as when a field past a block's end is stored by itself.
- A stretch in which a write began just where an earlier overrun had stopped, or on its last byte, inside a block that was already live then. It may be carrying that overrun on, as when text is appended.

In those, overruns that touch count as one, and one that vanishes into a block counts as reaching that block's end. So their first pad can be far too large. Learning again from padded runs alone gives the exact length, if the budget can pad nearly every block. Otherwise, edit the table.

## Loops
A loop that sets one field of each record leaves holes, so its writes aren't in a row. Writes make a loop if each begins the same distance after the one before, with nothing else written or allocated in between. The first two have to be inside one live block, which is the loop's array, and the third in that block's slot, as it always is if the array has three records.

Once a loop writes outside the live blocks, it's an overrun of its array. Its length is from the array's end to the end of its last write, even one that faults, and the blocks that it ran over aren't suspected or struck. The rule has these limits:
- It leaves out a loop that goes backward, sets fields at uneven distances, or writes or allocates anything else as it goes.
- A loop that only ever lands inside live blocks is unseen, since a correct program could do that.
- A write that happens to come next, and to be just where the loop's next would be, is taken for part of it. That can make a pad too long, or hide a late write.

**Other writes and reads far past a block can get a correct site blamed every time, and not just occasionally.** That goes for the loops that this rule leaves out, and for reads that aren't in a row, including a loop's. They look like bugs of the blocks that they land in or beside, and more layouts make that likelier. So check a table against the program if `unexplained` is large, though it can be 0 even then.

## Late writes
A late write begins inside a block that has been freed, whether or not a delay is holding it. It's evidence whatever it writes, and in a held block it strikes the delay.
- A write isn't late if it's carrying an overrun on. That's one in the overrun's row or loop, or one that begins where the overrun stopped or on its last byte, if the block had been freed by then.
- Two layouts agree if they saw late writes at the same offset, whether or not the block was held. Two that both held it agree at any offsets.
- If the block wasn't held, and its site had freed N more blocks when the write was made, it needs a delay from 2N + 2 to 2N + 34. N counts from the last free at that address, so a slot that has been reused can make a first delay too short.
- If it was held, it needs the delay that held it, or less if the run was looked at before the delay was over.

**Late write or jump?** A write in a freed block could also be an overrun that jumped its gap. It's taken for a late write, unless layouts agree on a jump from a block that was live at the time. That jump also has to have been seen outside freed blocks, or else to explain more than half of the writes in that site's freed blocks. So these are misjudged:
- A lone late write can earn a pad, if two layouts happen to have the same live block at the same distance before it.
- A jump that only lands in freed blocks earns a delay and no pad, if their site has as many late writes, or if the layouts happen to have the same freed blocks there.
- A late write to a slot that has been reused is unseen inside the new block, and may be taken for that block's overrun past its end.
- A late write to a block that isn't held counts as part of an overrun that ran into that block, if the overrun is measured from its damage.

## Bad reads
Reads in a row count as one, if each begins where the one before ended and nothing is allocated or freed in between. A write doesn't end a row of reads, nor a read a row of writes. Empty reads are ignored. Where a read begins decides whose bug it is, whatever it then runs over:
- One that begins in a freed block, held or not, is an early free. If the site has freed N more blocks since, it needs a delay of 2N + 2.
- One that begins in a live or held block, its padding or its 16-byte gap, and ends past the block's end, is an overrun, unless it ends with that block's last word. Its length is from the block's end to the read's end.
- Any other read that begins in the heap, outside a live block, is stray and counts as unexplained.

A read that runs off the end of the heap faults, but it counts if it ends within the capacity.

**Last words.** String routines read four bytes at a time, so they reach up to three bytes past a block whose size isn't a multiple of 4. A last word is one read of exactly 4 bytes, at an address that's a multiple of 4, which begins inside a live or held block and ends past that block's end.
- A row that begins in a block and ends with that block's last word isn't an overrun, whatever the bytes are. It earns no pad, and doesn't count as unexplained.
- If the block is held, the row is still an early free.
- If the row goes on after the last word, it's an overrun, measured from the block's end.
- Reads of any other size or alignment have no such allowance, and nor do writes.

**Searches.** A string that lacks its terminator is read until some zero turns up. So if an overrun of one-byte reads stops at its first zero past the block, or faults before finding one, it's measured only to where it would have stopped with ample padding.

**What a read gets.** A held block, or padding, has what the program last wrote there, or zeros if it wrote nothing. So a pad ends such a string. Gaps and other freed blocks have the pattern.

**Learning.** Reads are compared between layouts by the same rules as writes, but apart from them, so two layouts have to agree on the reads. A site's one pad and one delay each cover both. Runs that have a remedy gather this evidence too.

**Strikes.** A bad read strikes the remedy that its block has for that bug. Reads strike once for each block and remedy, on top of any strikes by writes. A last word strikes its block's pad only if none of its bytes inside the block is zero, since the pad may then be what ends the string.

These still go unseen, or are misjudged:
- A read of a freed block whose slot has been reused. It looks like a read of the new block, and is an overrun if it runs past that one's end.
- A real bug that reads no further than a last word earns no pad. That includes an unterminated string, once a pad ends it within its last word. The report has that pad as in use, but padded runs alone don't learn it again, so keep the earlier evidence or the table's line.
- A read that jumps its block's gap, or begins before its block. It's judged by where it lands, so it's unseen inside a live block, and is never traced back.
- A read that begins outside the heap, or ends past the capacity.
- A search by words, or a copy of all that a search found, is measured in full. Its first pad can be far too large, even for the budget, and it's the same pad that covers the site's writes. Edit the table, or learn again from padded runs alone if the search then goes past the last word.
- Text that's written beyond its block's slot, and not from where the last piece stopped, isn't known to be that block's. A search of it can be measured short, until it's learned again from runs with the pad.

## How it works
Each site has its own half-vacant pools of slots, which the layout shuffles, so a write through a stale address stays within the guilty site. Slots are checked whenever they change hands (src/inspector.stet). A block's padding starts as zeros and keeps whatever the program writes there, so writes to it are noted as they're made. Damage is traced back to where it started, so the blocks that an overrun ran over aren't suspected. The heap also follows each write, to tell apart overruns that touch and to see loops and late writes (src/writes.stet), and each read (src/reads.stet). For searches, it remembers which bytes past each block's end were written as nonzero (src/tails.stet). `learn` then picks, for each piece of damage, the suspect that recurs across layouts (src/compare.stet).

In bench/, a free and an allocation of up to 128 bytes took about 0.3 µs with 1,000 live blocks, and 1.5 µs with a million. That's about five times and twice what glibc took on the same machine. The million blocks took about 0.5 GB.

Following writes makes each about 4 ns slower, or 12 ns in an overrun. A word stored in a random one of 1,000 blocks takes 9 ns and not 5, and words in a row take 4.5 ns each and not 0.3. Among a million blocks, where the block's bookkeeping isn't in the cache, a random word takes 160 ns and not 40. With two million blocks all overrun, noting and logging each overrun added 0.4 to 0.9 µs, and remembering its bytes for searches about 0.7 µs and 90 bytes more.

Following reads makes a word from a random one of 1,000 blocks take 9 ns and not 2, or 100 ns and not 35 among a million. Words in a row take 2 ns each and not 0.2, or 4 ns in an overrun, and a bad row takes about 80 ns more to log. `read` also allocates its copy, which `load32` and `peek` don't. A free and an allocation take up to 10 ns more for it. Twenty million reads of a freed block, at random offsets, left under 2 KB of evidence.

## What's proved
These hold for every program, table, budget and layout, for calls that return. `stet prove --list-claims` has the exact claims.

**Blame**

`learn` charges damage and bad reads to sites. Each charge is one of its `findings`, and names a site, a kind of bug, and the pad or delay that it was measured to need. The proofs start from those findings. They don't say that a bug is found, that it's charged to the guilty site, or that it's measured well.
- A site gets a pad exactly when findings from two different layouts charge it with an overrun, and a delay exactly when they charge it with an early free. The evidence of two layouts then does name that site for that kind of bug.
- A learned pad or delay is exactly the greatest need among its findings. A finding has the whole need that's in its run's evidence.
- When a run merges like damage to keep its evidence small, each suspected site keeps its greatest need. A suspect is only dropped if the damage is in a block or its gap, and that block's own site stays.
- A program that reads and writes only within its live blocks, and frees each one at most once, leaves no evidence. It may also read its live blocks' last words.
- A read changes no memory, no layout and nothing that's known of the writes. A table that's learned with bad reads has every remedy that the same damage would earn without them, and none is shorter.

**Blocks**
- A new block is all zeros, and so is its padding. No two blocks, live or held, share a byte, and each has its padding and a 16-byte gap to itself.
- Allocating, freeing, `evidence()` and `report()` change no byte of a block that's still live or held, or of its padding, and a free ends no other live block. A `write` changes just the bytes that it names. A `read` or a `peek` gets the bytes that are there, and faults just when they aren't all in the heap.
- A `read`, a `load32` or a `peek` never panics, at any address, with any size from 0 to 2^56, and whatever the program did before. Test any other size yourself, since passing a negative one panics in the caller. The host running out of memory isn't covered.
- A block has no remedy but those that the table gives its own site, and that the budget admitted.
- A block from a padded site has the whole pad, and a freed block from a delayed site is held until its delay is over, or else that remedy is in the report's `left_out()`. So is each remedy that wasn't admitted.

**The budget**
- Each remedy is charged for exactly the blocks that have it. The bytes that remedies add never exceed the budget, or the report's `peak_space`.
- A remedy is left out at the start only if it doesn't fit beside those that were admitted. One that's admitted can always have the space that was set aside for it.
- A learned space is enough for its remedy in each of the runs that it was learned from, up to what a heap can hold. A pad's is no more than it would have taken in one of them, and a delay's no more than twice that. With first-version evidence, a delay's may go as far as if every block had been freed, and been its site's largest.
- If the budget is the sum of a learned table's spaces, nothing is left out of a run that repeats one that it was learned from. Repeating means that each site frees the same sizes in the same order, and has as many blocks at its busiest. The exceptions are a space that was cut to what a heap can hold, a delay of over 2^32 frees, and a site that frees over 2^48 blocks.

## What's only tested
REVIEWS.md has cases in which blame and `in_use()` are still wrong.
- Finding and measuring damage, and charging it to the right site. In generated programs, a pad has to equal the longest overrun where the rule measures them all, and has to cover text that's appended. Other damage depends on chance, and stray writes can mislead its blame. Only the checks of one slot's pattern are proved, to miss no changed byte.
- Loops and late writes. In generated programs, a loop's pad has to reach just to its last write, a late write has to need from 2N + 2 to 2N + 34 and earn no pad, and layouts have to agree on any offset that they share.
- Which reads are bad, what they need, and that they reach the run's evidence. That includes a held block's last word, and a row that goes on after a last word. These are compared with a plain model, for generated programs. That two layouts have to agree on the reads themselves, and that evidence stays small, have tests of their own.
- Strikes, and so `in_use()`, and that a remedy which served a read is in it. A delay's strikes by writes are compared with a plain model. Nothing proves that a remedy which "never struck" is safe to drop.
- That good calls succeed: an allocation when there's room, or of one byte at any capacity, a free of a live block, and a write within the heap. The proofs say what a call does if it succeeds.
- That `peak_space` is no more than the real peak, and the counts of blocks that got a remedy or went without. These are compared with a plain model, for generated tables, budgets and work at several sites. So are the learned spaces.
- That a short budget prefers a table's earlier lines, and that a learned table has the cheapest first.
- That doing the same work repeats a run's frees, and that a delay's space from new evidence is no more than if every block had been freed and been the largest.
- The word that `load32` returns, all of `store32`, and that tables and evidence read back the same.

The heap's own indexes and sums are checked as it runs. That those checks never fail is only proved for reads and `peek`, and for looking up the address that's freed.
