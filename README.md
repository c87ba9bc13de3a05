# mendheap
mendheap is a heap for running an old program whose memory bugs nobody can fix. It notices when the program overruns a block or uses one after freeing it. It compares runs whose blocks were laid out differently, to find the call site that's responsible, and then writes a small table of remedies. A **pad** adds bytes to the end of each of a site's blocks, and a **delay** keeps them for a while after they're freed. Later runs apply the table within a space budget, and report which remedies are still in use.

The heap owns its memory, and the program reaches it by numeric addresses that aren't checked against any block. So it suits an emulator or an interpreter that runs the old program.

## Learning a remedy and applying it
In your own project, run `stet add DIR office/mendheap`, where DIR is this folder. Then save this as src/main.stet, and run `stet run src/main.stet`.

```stet
import office/mendheap { MendHeap, learn }

// The old program. A site is any number that names the call, such as its return address.
fn old_program(edit heap: MendHeap) {
  chart = heap.allocate(16, site: 0x4a10)
  heap.write(chart, "Maria Featherstonehaugh")  // This is 7 bytes too long.
  heap.free(chart)
}

fn main() {
  // Watch it in two layouts.
  runs = [u64(1), 2].map(layout => {
    var heap = MendHeap(layout)
    old_program(edit heap)
    heap.evidence()
  })

  // Learn a table from those runs, and run it again with that table.
  table = learn(runs).table
  var heap = MendHeap.with_remedies(layout: 3, table: table, budget: 4096)
  old_program(edit heap)
  Console.print("{heap.report()}")
}
```
It prints this:
```text
Remedies took at most 7 of the budget's 4096 bytes.
site 0x4a10 pad 7 space 7: still in use, struck 1 time in 1 block
```
A remedy is *struck* when its bug happens to a block that has it. For a longer example, `stet run demo/main.stet` in this folder shows a week at a dental office.

| Call | What it does |
|-|-|
| `MendHeap(layout)` | Makes a heap with no remedies. Give each run a different `layout`, such as a random number. |
| `MendHeap.with_remedies(layout, table, budget)` | Makes one that applies a table. It gathers evidence too. |
| `allocate(size, site)`, `free(address)` | Work as `calloc` and `free` do. A second free is noted, and doesn't fail. |
| `read`, `write`, `load32`, `store32` | Reach the memory. They fail with `Fault` outside the heap. Each needs `edit` access to the heap, and `read` returns a copy. |
| `peek(address, size)` | Gives a debugger what `read` would, without the heap noticing. |
| `evidence()` | Returns the damage and the bad reads found so far, which its `damage_count()` and `bad_read_count()` count. Call it even if the program crashed. Keep it with `to_bytes()` and `Evidence.from_bytes`. |
| `learn(runs)` | Returns the `table`, the `findings` behind it, and a count of the damage and bad reads that are still `unexplained`. |
| `table.text()`, `Table.parse(text)` | Write and read the table, which you may edit. |
| `report()` | Says what became of each remedy. `in_use()` and `left_out()` list them. |

A table has a line for each remedy. A learned one lists the cheapest first, and earlier lines are preferred when the budget is short.

    site 0x51c8 delay 34 space 840   # Keep each block until the site has freed 34 more.
    site 0x4a10 pad 32 space 960     # Add 32 bytes to each block. Set 960 aside for that.

The sum of a table's spaces is a good first budget. The budget counts only the bytes that remedies add, so the heap itself can grow by many times that. A delay that stayed within 1 MB has made a heap 11 MB larger. If you give the heap a `capacity`, leave room for the remedies, or an allocation will fail with `OutOfMemory`.

## Limits
Check a table against the program before you rely on it, above all if `unexplained` is large.
- A list of pointers that's overrun with an allocation between its stores can get too short a pad, and a correct site can be blamed.
- Other reads and writes that land far past their block can also get a correct site blamed, every time, and even with nothing unexplained.
- An overrun whose reads aren't in a row is learned slowly, about 16 bytes at a time.
- A write that would pass the capacity leaves no evidence.
- One wild read sets its site's pad.
- A delay that's too short can be reported as "never struck".
- Writes just before a block have no remedy, and can make a table that never settles.
- An overrun's stores that go backward or stand alone can be taken for late writes, which are writes to a freed block. They can then strike a delay, or earn a needless one.

NOTES.md has the finer rules, and the rarer cases that the heap misses or misjudges.

## Speed
These times are from bench/, on one machine. A million live blocks took about 0.5 GB.

| Operation | Among 1,000 live blocks | Among a million |
|-|-|-|
| Freeing a block and allocating one of up to 128 bytes | 150 ns | 1,000 ns |
| Loading a word from a random block | 7 ns | 120 ns |
| Storing a word in a random block | 12 ns | 200 ns |
| Loading each of a block's words in turn | 1.4 ns a word | |
| Storing each of a block's words in turn | 6 ns a word | |

In rows that overrun their block, a load takes about 4 ns and a store 15 ns. A load from a freed block takes about 90 ns.

## What's proved
These hold for every program, table, budget and layout, for calls that return. `stet prove --list-claims` has the exact claims.

**Blame.** `learn` charges damage and bad reads to sites. Each charge is one of its `findings`, and names a site, a kind of bug, and the pad or delay that it was measured to need. The proofs start from those findings. They don't say that a bug is found, that it's charged to the guilty site, or that it's measured well.
- A site gets a pad exactly when findings from two different layouts charge it with an overrun, and a delay exactly when they charge it with an early free. The evidence of two layouts then does name that site for that kind of bug.
- A learned pad or delay is exactly the greatest need among its findings. A finding has the whole need that's in its run's evidence.
- When a run merges like damage to keep its evidence small, each suspected site keeps its greatest need. A suspect is only dropped if the damage is in a block or its gap, and that block's own site stays.
- A program that reads and writes only within its live blocks, and frees each one at most once, leaves no evidence. It may also read a live block's last word, which is an aligned 4 bytes that begin inside the block and end past it.
- A read changes no memory, no layout and nothing that's known of the writes. A table that's learned with bad reads has every remedy that the same damage would earn without them, and none is shorter.

**Blocks**
- A new block is all zeros, and so is its padding. No two blocks, live or held, share a byte, and each has its padding and a 16-byte gap to itself.
- Allocating, freeing, `evidence()` and `report()` change no byte of a block that's still live or held, or of its padding, and a free ends no other live block. A `write` changes just the bytes that it names. A `read` or a `peek` gets the bytes that are there, and faults just when they aren't all in the heap.
- A `read`, a `load32` or a `peek` never panics, at any address, with any size from 0 to 2^56, and whatever the program did before. Test any other size yourself, since passing a negative one panics in the caller. The host running out of memory isn't covered.
- A block has no remedy but those that the table gives its own site, and that the budget admitted.
- A block from a padded site has the whole pad, and a freed block from a delayed site is held until its delay is over, or else that remedy is in the report's `left_out()`. So is each remedy that wasn't admitted.

**The budget**
- Each remedy is charged for exactly the blocks that have it. The bytes that remedies add never exceed the budget, or the report's `peak_space`.
- A remedy is left out at the start only if it doesn't fit beside those that were admitted. One that's admitted can always have the space that was set aside for it.
- A learned space is enough for its remedy in each of the runs that it was learned from, up to what a heap can hold. A pad's is no more than it would have taken in one of them, and a delay's no more than twice that. With evidence that the package's first version saved, a delay's may go as far as if every block had been freed, and been its site's largest.
- If the budget is the sum of a learned table's spaces, nothing is left out of a run that repeats one that it was learned from. Repeating means that each site frees the same sizes in the same order, and has as many blocks at its busiest. The exceptions are a space that was cut to what a heap can hold, a delay of over 2^32 frees, and a site that frees over 2^48 blocks.

## What's only tested
- Finding damage, measuring it and charging it to the right site are tested on generated programs. A pad has to equal the longest overrun where each one's length is known, and has to cover text that's appended. Other damage depends on chance. Only the checks of one slot's pattern are proved, to miss no changed byte.
- So are loops and late writes. A loop's pad has to reach just to its last write, a late write has to need a delay within NOTES.md's bounds and earn no pad, and layouts have to agree on any offset that they share.
- Which reads are bad, what they need, and that they reach the run's evidence are compared with a plain model. Other tests check that two layouts have to agree on the reads themselves, and that evidence stays small.
- Strikes are only tested, and so `in_use()` is too. Strikes by reads, and a delay's strikes by writes, are compared with plain models. Nothing proves that a remedy which "never struck" is safe to drop.
- The proofs say what a call does if it succeeds. Tests check that good calls do succeed: an allocation when there's room, or of one byte at any capacity, a free of a live block, and a write within the heap.
- A plain model checks that `peak_space` is no more than the real peak, the counts of blocks that got a remedy or went without, and the learned spaces.
- Tests check that a short budget prefers a table's earlier lines, and that a learned table has the cheapest first.
- They check that doing the same work repeats a run's frees, and that a delay's space from new evidence is no more than if every block had been freed and been the largest.
- They also check the word that `load32` returns, all of `store32`, that tables and evidence read back the same, and that evidence from earlier versions still opens.

The heap's own indexes and sums are checked as it runs. That those checks never fail is only proved for reads and `peek`, and for looking up the address that's freed.

## Finding your way in the code
Each site has its own half-vacant pools of slots, which the layout shuffles, so a write through a stale address stays within the guilty site. Gaps and released blocks are filled with a known pattern.

| File | Its job |
|-|-|
| mendheap.stet | Has the public calls, and applies the table within the budget. |
| src/arena.stet, src/arena/ | Lay out the slots, check and repair their patterns, and note writes to padding. |
| src/inspector.stet | Checks slots as they change hands, and decides what to log and whom to suspect. |
| src/writes.stet | Follows the writes, with src/rows.stet for rows and loops, and src/stops.stet for overruns that are carried on. |
| src/late.stet | Keeps the late writes until they're logged. |
| src/reads.stet | Follows the reads, with src/tails.stet to say where a search for a terminator would stop. |
| src/compare.stet, src/diagnosis.stet | Pick the suspect that recurs across layouts, and price its remedy. |

`stet test` runs the tests, and `stet prove` proves the claims.
