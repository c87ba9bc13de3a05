// Programs that read anywhere, beside a plain model of the rules.

import mendheap { Fault, MendHeap, Table, learn }
import random
import ./blame { Kind }
import ./evidence { Sign, Site }

// Sites 1 and 3 are padded, and sites 2 and 3 are delayed.
const table = """
  site 0x1 pad 20 space 0
  site 0x3 pad 20 space 0
  site 0x2 delay 3 space 0
  site 0x3 delay 3 space 0
  """

type Block {
  site: Site,
  size: Int,
  padding: Int,
  freed_at: Int? = none,

  // What's been written from this block, by offset, as if it had ample padding.
  written: Map<Int, u8> = Map(),
  struck: Set<Kind> = Set(),
}

// It got no `bytes` if it faulted, and `ample` is what its row's block had.
type Read { start: Int, end: Int, bytes: List<u8>, ample: Map<Int, u8> }

type Model {
  // By address, the last block that was there.
  blocks: Map<Int, Block> = Map(),
  frees: Map<Site, Int> = Map(),
  memory: Map<Int, u8> = Map(),
  row: List<Read> = [],

  // The need of each bad read, by its cause.
  needs: Map<Cause, List<Int>> = Map(),
  strays: Int = 0,
  strikes: List<Target> = [],
}

fn Model.age(self, block: Block) -> Int? { (@frees.get(block.site) else 0) - try block.freed_at }

fn Model.is_kept(self, block: Block) -> Bool {
  age = @age(block) else return true
  block.site >= 2 and age < 3
}

// The address of the block that a read belongs to, if it begins here.
fn Model.owner(self, start: Int) -> Int? {
  for address, block in @blocks {
    reach = block.size + if @is_kept(block) { block.padding + 16 } else { 0 }
    if address <= start < address + reach { return address }
  }

  none
}

fn Model.read(edit self, start: Int, size: Int, bytes: [u8]) {
  if @row.last()?.end != start { @end_row() }
  var ample = Map<Int, u8>()
  if @owner(@row.first()?.start else start) is some(address) { ample = @blocks[address].written }
  @row.push(Read { start, end: start + size, bytes, ample })
}

fn Model.end_row(edit self) {
  row = replace(edit @row, [])
  first = row.first() else return
  last = row[row.size - 1]
  address = @owner(first.start) else {
    @strays += 1
    return
  }

  block = copy @blocks[address]
  offset = first.start - address
  if @age(block) is some(age) {
    if offset < block.size { @blame(block.site, :stale_read(u32(offset)), 2 * age + 2) }
    if @is_kept(block) and offset < block.size + block.padding { @strike(address, :delay) }
  }

  past = row.filter(each => each.end > address + block.size)
  if past.is_empty() or not @is_kept(block) { return }

  // A last word is no overrun, but a pad serves one that finds no terminator in the block.
  inside = address + block.size - last.start
  if last.end - last.start == 4 and last.start % 4 == 0 and inside > 0 {
    if block.padding > 0 and not last.bytes[..inside].has(0) { @strike(address, :pad) }
    return
  }

  var end = last.end - address
  stop = past.find_where(each => each.bytes.is_empty() or each.bytes[0] == 0)
  if past.all(each => each.end == each.start + 1)
      and stop is some(at)
      and (at == past.size - 1 or past[at].bytes.is_empty()) {
    // Each byte is as it was when it was read, or else when the search stopped.
    var length = 0
    from = max(offset, block.size)
    while (past[min(length, at)].ample.get(from + length) else 0) != 0 { length += 1 }
    end = from + length + 1
  }

  @blame(block.site, :overrun(u32(max(offset - block.size, 0))), end - block.size)
  if block.padding > 0 { @strike(address, :pad) }
}

fn Model.blame(edit self, site: Site, sign: Sign, need: Int) {
  @needs.get_or_insert(Cause { site, sign }, []).push(need)
}

fn Model.strike(edit self, address: Int, kind: Kind) {
  if @blocks[address].struck.add(kind) {
    @strikes.push(Target { site: @blocks[address].site, kind })
  }
}

// `unread` gets all of the same calls as `heap`, but for the reads.
type Trial {
  heap: MendHeap,
  unread: MendHeap,
  model: Model = Model {},
  write_ends: Set<Int> = Set(),
}

fn Trial.allocate(edit self, size: Size, site: Site) -> Int {
  @model.end_row()
  address = @heap.allocate(size, site)
  expect @unread.allocate(size, site) == address
  padding = if site % 2 == 1 { 20 } else { 0 }
  @model.blocks[address] = Block { site, size, padding }
  for at in address..address + size + padding { @model.memory[at] = 0 }
  address
}

fn Trial.free(edit self, address: Int) {
  @model.end_row()
  @heap.free(address)
  @unread.free(address)
  edit block = @model.blocks[address]
  if block.freed_at is none {
    @model.frees.increment(block.site)
    block.freed_at = @model.frees[block.site]
  }
}

fn Trial.write(edit self, address: Int, offset: Int, bytes: [u8]) {
  // The model doesn't follow a write that could be taken for more of an earlier one.
  start = address + offset
  if @write_ends.has(start) or @write_ends.has(start + 1) { return }
  if @model.owner(start) != address { return }

  @write_ends.add(start + bytes.size)
  @heap.write(start, bytes)
  @unread.write(start, bytes)
  for at, byte in bytes {
    @model.memory[start + at] = byte
    @model.blocks[address].written[offset + at] = byte
  }
}

// Returns the first byte, or none if the read faults.
fn Trial.read(edit self, start: Int, size: Size) -> u8? {
  bytes: List<u8> = @heap.read(start, size) catch Fault(_) { [] }
  is_in_heap = (@heap.peek(start, 1).size == 1) catch Fault(_) { false }
  if is_in_heap or @model.row.last()?.end == start { @model.read(start, size, bytes) }

  if @model.owner(start) is some(address) and @model.is_kept(@model.blocks[address]) {
    kept_end = address + @model.blocks[address].size + @model.blocks[address].padding
    for at in start..min(start + bytes.size, kept_end) {
      expect bytes[at - start] == @model.memory[at]
    }
  }

  bytes.first()
}

fn Trial.check(edit self) {
  var model = copy @model
  model.end_row()

  (found, found_unread) = (@heap.evidence(), @unread.evidence())
  expect found.damage == found_unread.damage
  expect found.reads.sum(each => if each.is_direct { 0 } else { Int(each.times) }) == model.strays
  direct = found.reads.filter(each => each.is_direct)
  expect Map.of(
    direct,
    each => (each.suspects[0].cause, (Int(each.times), Int(each.suspects[0].need))),
  )
    == Map.of_pairs(
      model.needs.map((cause, needs) => (cause, (Int(needs.size), needs.max() else 0)))
    )

  by_writes = @unread.report().usages
  for at, usage in @heap.report().usages {
    by_reads = model.strikes.count(target => target == usage.remedy.target())
    expect usage.strikes == by_writes[at].strikes + by_reads
  }
}

fn run_trial(layout: u64, work: Int) -> Trial {
  var trial = Trial {
    heap: MendHeap.with_remedies(layout, Table.parse(table), 1 << 20),
    unread: MendHeap.with_remedies(layout, Table.parse(table), 1 << 20),
  }

  var rng = random.new(work), blocks = List<Int>(), next = 0
  for _ in 0..300 {
    if blocks.is_empty() or rng.below(6) == 0 {
      blocks.push(trial.allocate(rng.below(33), u64(rng.below(4))))
    }

    block = blocks[max(blocks.size - 1 - rng.below(12), 0)]
    if rng.below(3) > 0 { next = block + rng.below(80) - 2 }
    match rng.below(14) {
      0 | 1 => trial.free(block)
      2 | 3 | 4 => {
        bytes = List.filled_by(1 + rng.below(70), _ => if rng.below(30) == 0 {
          0
        } else {
          u8(rng.below(256))
        })

        trial.write(block, rng.below(40), bytes)
      }
      5 | 6 => for _ in 0..rng.below(150) {
        next += 1
        if (trial.read(next - 1, 1) else 0) == 0 { break }
      }
      7 => if rng.below(5) == 0 { trial.check() }
      8 | 9 => {
        // Words that stop at the block's last one, or just before or after it.
        last = trial.model.blocks[block].size / 4
        next = block + 4 * rng.below(last + 1)
        for _ in (next - block) / 4..last + rng.below(3) {
          _ = trial.read(next, 4)
          next += 4
        }
      }
      else => {
        size = 1 + rng.below(12)
        _ = trial.read(next, size)
        next += size
      }
    }
  }

  trial.check()
  trial
}

test "reads get, earn and strike what the rules say, and change nothing for writes" (
  first: u64,
  work: u16,
) {
  var trials = [run_trial(first, work), run_trial(first +% 1, work)]
  with_reads = learn([trials[0].heap.evidence(), trials[1].heap.evidence()]).table.remedies()
  for remedy in learn([trials[0].unread.evidence(), trials[1].unread.evidence()]).table.remedies() {
    expect with_reads.any(
      other => other.target() == remedy.target() and other.amount >= remedy.amount
    )
  }
}
