# Reviews
Bugs 1 to 5 have since been fixed, and gap 8 is now an exception to rule 11. Bug 6 and the other gaps are open.

## 2027-01-09, at 600e507
I read all of the code, and called it from built programs that aren't committed.
- **No fault found:** 300,000 runs of 300 random calls, with wild reads, writes and frees, short budgets and capacities from 1,024 bytes. None panicked or went over its budget, and their evidence and tables read back. Extreme addresses, sizes and table lines were accepted or refused as they should be. `learn` took at most 2.2 s, on up to 30 runs or 37 MB of evidence.
- **Bugs with a known answer,** learned, mended and learned again: late writes and reads, second frees, searches by bytes and by words, and overruns that are backward, interleaved or one field at a time. These found the three bugs below.

Each case learns from layouts 1 and 2, with no table, unless it says otherwise. Later runs have a budget of 1,000,000.

### Bug 1. A delay is reported as "never struck" while it's protecting data
Do this 100 times, as a program does that clears `p->next` after freeing `p`:

    p = heap.allocate(16, 1)
    heap.free(p)
    q = heap.allocate(16, 1)
    heap.store32(q + 8, 250)
    heap.store32(p + 8, 0)    // This is the bug.
    _ = heap.load32(q + 8)    // It should be 250.
    heap.free(q)

That learns `site 0x1 delay 34 space 1088`. Do the same work with that table, in layouts 3 and 4.
- **Right:** "still in use, struck 100 times in 200 blocks", and the delay is learned again, as happens if the bug stores 1. NOTES.md says that a remedy is in use if its bug struck a block that had it, and that only writes inside a live block go unnoticed.
- **Got:** "never struck in 200 blocks". `in_use()` is empty, there's no evidence, and the next table is empty. An owner who believes that drops the delay, and in layout 5 the bug then wipes 5 of the 100 values.

Storing 1 and then 0 in the freed block goes unnoticed too.

### Bug 2. A loop that runs far past an array gets a correct site blamed, and not its own
    a = heap.allocate(800, 1)
    for _ in 0..50 { _ = heap.allocate(24, 2) }           // These are never used.
    for at in 0..8800 by 8 { heap.store32(a + at, 7) }    // One field of each record. Ignore any Fault.

- **Right:** no remedy for site 2, and a pad for site 1 once enough layouts agree. SPEC.md pads "only the guilty call sites". NOTES.md allows that writes which land far away "occasionally" get another site a remedy, but here it happens every time, and more layouts make it likelier.
- **Got:** just `site 0x2 pad 20 space 1000`, which the next run reports as "still in use". Learning again from such runs makes it 676, and then 740, and site 1 still has nothing.

Of 100 tables, each from its own layouts, this many blamed site 2:

| The loop ends at | 2 layouts | 3 | 5 | 10 |
|-|-|-|-|-|
| 880 | 0 | 0 | 0 | 0 |
| 1,600 | 2 | 11 | 26 | 62 |
| 4,800 | 77 | 97 | 100 | 100 |
| 8,800 | 100 | 100 | 100 | 100 |

In the last two rows, two layouts never blamed site 1. Three or more always did.

### Bug 3. A write 16 frees late earns a delay that's thousands of times too long
    p = heap.allocate(200, 1)
    heap.free(p)
    for _ in 0..16 { heap.free(heap.allocate(16, 1)) }
    heap.store32(p + 8, 7)    // This is the bug.
    for _ in 0..1_000_000 { heap.free(heap.allocate(16, 1)) }

- **Right:** about `site 0x1 delay 34 space 1624`, which is what a read in the write's place gives, and the same write one free sooner. NOTES.md says that a delay is twice the longest wait, and the frees after the write are no part of its wait. Nothing warns that a first delay can be far too long.
- **Got:** `site 0x1 delay 2000034 space 32000728`. The budget leaves it out, so the bug is never mended. With a budget of 1 GB, learning again stops at a delay of 1,000,017, with the same space.

It doesn't take a block of a rare size. With 1,000 live blocks of 16 bytes, replaced at random 200,000 times, and each written 16 frees after its own, the table was `site 0x1 delay 45818 space 1466176`.

### For the owner to decide
These follow README.md or NOTES.md. I tried each, and each could hurt a user.
1. **Reads that aren't in a row get correct sites blamed.** `while (*p) putchar(*p++)` reads each byte twice, so it's neither one row nor a search. I ran it on one unterminated 16-byte name, followed by 50 correct blocks from each of two other sites, one of which frees them. Two layouts gave no remedy. Ten gave `site 0x1 pad 17`, `site 0x2 pad 17` and `site 0x3 delay 100`. Reading each byte once gives just `site 0x1 pad 1`. Bug 2's loop with loads also blames site 2, from three layouts on.
2. **An overrun that's read in turn with another block is learned 16 bytes at a time.** Comparing two blocks byte by byte, to 100 bytes past the end of one, gave no remedy from two layouts. Three gave a pad of 16, and learning again gave 32.
3. **An unterminated string that's searched by words gets a pad that's far too large, and then none.** For 100 blocks of 14, the pad was 10,838, which the budget left out. Once a pad fitted, learning from those runs alone gave an empty table.
4. **An overrun that would pass the capacity leaves no evidence.** With a capacity of 65,536, writing 70,000 bytes to a block of 16 faults, and `damage_count()` is 0. So that crash is never learned. README.md only gives this limit for reads.
5. **One wild read sets a site's pad.** Reading 3,000,000,000 bytes from a block of 16 faults, and earns a pad of 2,999,999,984. A site has one pad, so no ordinary budget could then cover its smaller overruns.
6. **A remedy within the budget can still exhaust memory.** A pad of 1,000 made the 46th allocation fail in a heap of 65,536, where all 100 had fitted without it, and nothing was listed as left out. A delay within 1 MB made a heap of 4 MB.

## 2027-01-09, a second review, at 7db111b
The code is as the first review found it. I read it all, and called it from a project of its own that isn't committed. I looked where that review didn't: runs that do different work, learning day after day from runs with and without remedies, large blocks, overruns with allocations between their writes, and a lot of evidence. Most cases were learned 100 times, each time from new layouts.
- **No fault found:** one site with both an overrun and a late write, clearing freed blocks of many sizes, and late reads at random offsets, which never got a wrong remedy. `learn` took at most 2.5 s on 1,000 runs.

Each case learns from layouts 1 and 2, with no table, unless it says otherwise. Later runs have a budget of 1,000,000. The numbers go on from the first review's.

### Bug 4. A late write is blamed on another block's overrun, often at a correct site
Each run writes at offsets of its own, as real days would:

    var rng = random.new(1000 + layout)
    _ = heap.allocate(4096, 2)    // This is never used.
    for _ in 0..100 {
      p = heap.allocate(4096, 1)
      heap.free(p)
      heap.store32(p + 4 * rng.below(1024), 1)    // This is the bug.
    }

- **Right:** a delay for site 1 and nothing else, as a load in the store's place gives. SPEC.md pads "only the guilty call sites". NOTES.md only excuses wrong blame for writes that land far from their block or before it, and every write here is inside its own freed block.
- **Got:** `site 0x2 pad 9800 space 9800`, and then `site 0x1 delay 10 space 41120`, with nothing unexplained. With a budget of 42,000, which fits the delay, the needless pad is admitted and the delay is left out. Site 2 was blamed in 95 of 100 tables, and in all 100 from three layouts or from ten. With 20 rounds and not 100, its pad is the whole table.

One write can be misjudged too, in runs that do the same work:

    p = heap.allocate(16, 1)
    heap.free(p)
    for _ in 0..1000 { heap.free(heap.allocate(16, 1)) }
    heap.store32(p + 8, 1)    // This is the bug.

- **Right:** a delay, as layouts 1 and 2 give. Nothing is overrun.
- **Got:** from layouts 3 and 4, just `site 0x1 pad 124 space 124`, with nothing unexplained, so the bug isn't mended. That happened in 13 of 100 tables from two layouts, and in 22 from ten.

### Bug 5. A run with a delay doesn't agree with a run without it, so the delay is lost
Use Bug 1's loop, with the bug storing 1 and not 0. Layouts 1 and 2 learn `site 0x1 delay 34 space 1088`. Run layout 3 with that table, which reports "still in use, struck 100 times in 200 blocks". Then learn from layouts 2 and 3.
- **Right:** the delay again. Both layouts saw the write at offset 8 of site 1's freed blocks, and NOTES.md says that layouts agree if damage starts at the same offset. With a load in the bug's place, these two runs do keep their delay.
- **Got:** an empty table, with 198 unexplained. Layout 4 then has no delay, and 5 of its 100 values are overwritten. An office that learns each night from its last two days has the delay on just one day in three: days 3, 6 and 9 of the nine that I ran.

### Bug 6. Overrunning a list of pointers gets the site that they point to blamed
    list = heap.allocate(400, 1)
    for i in 0..5000 { heap.store32(list + 4 * i, u32(heap.allocate(24, 2))) }    // It has room for 100.

- **Right:** `site 0x1 pad 19600 space 19600` or a longer pad, and nothing for site 2, whose blocks are never used. That's what all 100 tables gave when the 5,000 blocks were allocated before the loop. Unlike Bug 2's, these writes skip no byte. NOTES.md only allows such an overrun to be measured short if its own site allocates or frees meanwhile, and site 1 does neither.
- **Got:** `site 0x1 pad 10196 space 10196`, about half of the overrun. Layouts 3 and 4 give `site 0x1 pad 14504 space 14504` and `site 0x2 pad 6568 space 32840000`, with nothing unexplained. Site 2 was blamed in 26 of 100 tables from two layouts, 44 from three and 98 from ten. With 1,000 pointers, it was 2, 2 and 11.

### For the owner to decide
7. **A delay that's too short is often reported as "never struck".** Bug 4's second program learns `delay 28` from layouts 1 and 2, and needs over 1,000. With that delay, 51 of 100 layouts left it out of `in_use()`, though the bug struck every time. Nothing in the report tells a bug that has gone from one that outlasts its delay. Keeping all the evidence and learning daily, it took eight runs to get a delay that's long enough.
8. **A pad that serves a last word can be reported as "never struck".** Write the bytes 5 and 0 at offset 12 of a block of 14, and load the word there. That gets 5 with a pad of 2, and 3,046,768,645 without it. This follows README.md and the open question in NOTES.md, but it's an exception to rule 11, which is listed as always holding.
9. **Writes just before a block make a table that never settles, and a lot of evidence.** I wrote a zero just before each of 100 blocks of 16, and learned daily from all the runs so far. From the second day the pad was 64, 96, none, 128, 160, 192 and none. Each pad that was applied was reported as "still in use", though none can help. A word stored before each of two million blocks of mixed sizes left 150 MB of evidence a run.
