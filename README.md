# mendheap
A heap for running an old program whose memory bugs nobody can fix. It fills gaps and freed blocks with known patterns, notices when they're damaged, and compares runs with different layouts to find the call site that's responsible. From that it makes a small table of remedies: **pad** a site's blocks, or **delay** their frees. Later runs apply the table within a space budget, and report which remedies are still in use.

The heap owns its memory. The program reaches it by numeric addresses, which aren't checked against any block, as an emulator or an interpreter would.

## Using it
Add the package with `stet add DIR office/mendheap`, where DIR is this folder.

```stet
import office/mendheap { MendHeap, learn }

// The old program. A site is any number that names the call, such as its return address.
fn old_program(edit heap: MendHeap) {
  chart = heap.allocate(16, site: 0x4a10)
  heap.write(chart, "Maria Featherstonehaugh")  // This is 7 bytes too long.
  heap.free(chart)
}

fn main() {
  // Watch it in two layouts.
  runs = [u64(1), 2].map(layout => {
    var heap = MendHeap(layout)
    old_program(edit heap)
    heap.evidence()
  })

  table = learn(runs).table

  var heap = MendHeap.with_remedies(layout: 3, table: table, budget: 4096)
  old_program(edit heap)
  Console.print("{heap.report()}")
}
```
```text
Remedies took at most 7 of the budget's 4096 bytes.
site 0x4a10 pad 7 space 7: still in use, struck 1 time in 1 block
```

| Call | What it does |
|-|-|
| `MendHeap(layout)` | Makes a heap with no remedies. Give each run a different `layout`, such as a random number. |
| `MendHeap.with_remedies(layout, table, budget)` | Makes one that applies a table. It gathers evidence too. |
| `allocate(size, site)`, `free(address)` | Work as `calloc` and `free` do. A second free is noted, and doesn't fail. |
| `read`, `write`, `load32`, `store32` | Reach the memory. They fail with `Fault` outside the heap. |
| `evidence()` | Returns the damage found so far. Call it even if the program crashed. Keep it with `to_bytes()` and `Evidence.from_bytes`. |
| `learn(runs)` | Returns the `table`, the `findings` behind it, and a count of damage that's still `unexplained`. |
| `table.text()`, `Table.parse(text)` | Write and read the table, which you may edit. |
| `report()` | Says what became of each remedy. `in_use()` and `left_out()` list them. |

A table has a line for each remedy, and earlier lines are preferred when the budget is short:

    site 0x51c8 delay 34 space 840   # Keep each block until the site has freed 34 more.
    site 0x4a10 pad 32 space 960     # Add 32 bytes to each block. Set 960 aside for that.

A learned `space` is for the run in which the remedy would have taken most, with the whole table applied and no limit. A held block costs its size, its padding and 16 bytes, and a block that's never freed costs a delay nothing. A run keeps only a summary of its frees, so a delay's space has these limits:
- It's at least the most that its held blocks would have cost at once, and at most twice that.
- It's never more than if every block had been freed, and been as large as the site's largest.
- Like a pad's, it's never more than a heap can hold, which is 4 GiB less a byte.
- Evidence that this package's first version saved has no summary. It still opens, alone or beside new evidence, but can raise the space as far as the second limit.

So a budget that's the sum of a table's spaces leaves nothing out when the work of one of those runs is repeated. The exception is a run in which a second free hit a reused block, since the heap then saw the frees in the wrong order.

demo/ is a week at a dental office, and `stet build demo/main.stet -o tmp/demo` builds it. NOTES.md has the finer rules, and what the heap can't see.

## How it works
Each site has its own half-vacant pools of slots, which the layout shuffles, so a write through a stale address stays within the guilty site. Slots are checked whenever they change hands (src/inspector.stet). Damage is traced back to where it started, so the blocks that an overrun ran over aren't suspected. `learn` then picks, for each piece of damage, the suspect that recurs across layouts (src/compare.stet).

In bench/, a free and an allocation of up to 128 bytes took about 0.3 µs with 1,000 live blocks, and 1.5 µs with a million. That's about five times and twice what glibc took on the same machine. The million blocks took about 0.5 GB.

## What's proved
- A learned table has a remedy for a site exactly when damage from two different layouts was attributed to it, for the same kind of bug. Runs with two different layouts then did suspect that site.
- A learned pad covers the longest overrun attributed to its site, and a delay covers the longest wait.
- The space that's charged to remedies never exceeds the budget. A remedy is left out at the start only if it doesn't fit, and one that's admitted can always have the space that was set aside for it.
- Each remedy that the budget turned away, at the start or for one block, is in the report's `left_out()`.

## What's only tested
- Finding and measuring damage, and attributing it to the right site. That depends on chance, and stray writes can mislead it.
- That the heap applies remedies only to the table's sites, and asks the budget about every block that it pads or holds.
- That blocks never overlap, that the heap never changes a live block, and that a correct program leaves no evidence. These are compared with a plain model.
- The limits on a delay's space, and that the sum of the spaces is budget enough. These are compared with a plain model, on generated work.
- The counts behind `in_use()`, and that tables and evidence read back the same.

The heap's own indexes and sums are checked as it runs.
