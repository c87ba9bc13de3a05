# Reviews

## 2027-01-09, at 600e507
I read all of the code, and called it from built programs that aren't committed.
- **No fault found:** 300,000 runs of 300 random calls, with wild reads, writes and frees, short budgets and capacities from 1,024 bytes. None panicked or went over its budget, and their evidence and tables read back. Extreme addresses, sizes and table lines were accepted or refused as they should be. `learn` took at most 2.2 s, on up to 30 runs or 37 MB of evidence.
- **Bugs with a known answer,** learned, mended and learned again: late writes and reads, second frees, searches by bytes and by words, and overruns that are backward, interleaved or one field at a time. These found the three bugs below.

Each case learns from layouts 1 and 2, with no table, unless it says otherwise. Later runs have a budget of 1,000,000.

### Bug 1. A delay is reported as "never struck" while it's protecting data
Do this 100 times, as a program does that clears `p->next` after freeing `p`:

    p = heap.allocate(16, 1)
    heap.free(p)
    q = heap.allocate(16, 1)
    heap.store32(q + 8, 250)
    heap.store32(p + 8, 0)    // This is the bug.
    _ = heap.load32(q + 8)    // It should be 250.
    heap.free(q)

That learns `site 0x1 delay 34 space 1088`. Do the same work with that table, in layouts 3 and 4.
- **Right:** "still in use, struck 100 times in 200 blocks", and the delay is learned again, as happens if the bug stores 1. NOTES.md says that a remedy is in use if its bug struck a block that had it, and that only writes inside a live block go unnoticed.
- **Got:** "never struck in 200 blocks". `in_use()` is empty, there's no evidence, and the next table is empty. An owner who believes that drops the delay, and in layout 5 the bug then wipes 5 of the 100 values.

Storing 1 and then 0 in the freed block goes unnoticed too.

### Bug 2. A loop that runs far past an array gets a correct site blamed, and not its own
    a = heap.allocate(800, 1)
    for _ in 0..50 { _ = heap.allocate(24, 2) }           // These are never used.
    for at in 0..8800 by 8 { heap.store32(a + at, 7) }    // One field of each record. Ignore any Fault.

- **Right:** no remedy for site 2, and a pad for site 1 once enough layouts agree. SPEC.md pads "only the guilty call sites". NOTES.md allows that writes which land far away "occasionally" get another site a remedy, but here it happens every time, and more layouts make it likelier.
- **Got:** just `site 0x2 pad 20 space 1000`, which the next run reports as "still in use". Learning again from such runs makes it 676, and then 740, and site 1 still has nothing.

Of 100 tables, each from its own layouts, this many blamed site 2:

| The loop ends at | 2 layouts | 3 | 5 | 10 |
|-|-|-|-|-|
| 880 | 0 | 0 | 0 | 0 |
| 1,600 | 2 | 11 | 26 | 62 |
| 4,800 | 77 | 97 | 100 | 100 |
| 8,800 | 100 | 100 | 100 | 100 |

In the last two rows, two layouts never blamed site 1. Three or more always did.

### Bug 3. A write 16 frees late earns a delay that's thousands of times too long
    p = heap.allocate(200, 1)
    heap.free(p)
    for _ in 0..16 { heap.free(heap.allocate(16, 1)) }
    heap.store32(p + 8, 7)    // This is the bug.
    for _ in 0..1_000_000 { heap.free(heap.allocate(16, 1)) }

- **Right:** about `site 0x1 delay 34 space 1624`, which is what a read in the write's place gives, and the same write one free sooner. NOTES.md says that a delay is twice the longest wait, and the frees after the write are no part of its wait. Nothing warns that a first delay can be far too long.
- **Got:** `site 0x1 delay 2000034 space 32000728`. The budget leaves it out, so the bug is never mended. With a budget of 1 GB, learning again stops at a delay of 1,000,017, with the same space.

It doesn't take a block of a rare size. With 1,000 live blocks of 16 bytes, replaced at random 200,000 times, and each written 16 frees after its own, the table was `site 0x1 delay 45818 space 1466176`.

### For the owner to decide
These follow README.md or NOTES.md. I tried each, and each could hurt a user.
1. **Reads that aren't in a row get correct sites blamed.** `while (*p) putchar(*p++)` reads each byte twice, so it's neither one row nor a search. I ran it on one unterminated 16-byte name, followed by 50 correct blocks from each of two other sites, one of which frees them. Two layouts gave no remedy. Ten gave `site 0x1 pad 17`, `site 0x2 pad 17` and `site 0x3 delay 100`. Reading each byte once gives just `site 0x1 pad 1`. Bug 2's loop with loads also blames site 2, from three layouts on.
2. **An overrun that's read in turn with another block is learned 16 bytes at a time.** Comparing two blocks byte by byte, to 100 bytes past the end of one, gave no remedy from two layouts. Three gave a pad of 16, and learning again gave 32.
3. **An unterminated string that's searched by words gets a pad that's far too large, and then none.** For 100 blocks of 14, the pad was 10,838, which the budget left out. Once a pad fitted, learning from those runs alone gave an empty table.
4. **An overrun that would pass the capacity leaves no evidence.** With a capacity of 65,536, writing 70,000 bytes to a block of 16 faults, and `damage_count()` is 0. So that crash is never learned. README.md only gives this limit for reads.
5. **One wild read sets a site's pad.** Reading 3,000,000,000 bytes from a block of 16 faults, and earns a pad of 2,999,999,984. A site has one pad, so no ordinary budget could then cover its smaller overruns.
6. **A remedy within the budget can still exhaust memory.** A pad of 1,000 made the 46th allocation fail in a heap of 65,536, where all 100 had fitted without it, and nothing was listed as left out. A delay within 1 MB made a heap of 4 MB.
