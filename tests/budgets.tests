// Any table and any budget, beside a plain model of what each remedy should take and give.

import mendheap { Kind, MendHeap, Remedy, Site, Table }
import ./helpers { heap_with }

type BlockSize = Int where 0 <= it <= 40
type SiteNumber = u64 where it < 3
type Count = Int where 1 <= it <= 6
type Step = allocate(Count, BlockSize, SiteNumber) | free(Count, u8)

data Line { site: SiteNumber, kind: Kind, amount: Count, space: u8 }

// `due` is its site's count of frees when a held block is to be released.
data Block { address: Int, size: Size, site: Site, padding: Int, due: Int = 0 }

// It keeps no totals, and adds up its blocks whenever it needs one.
type Model {
  remedies: List<Remedy>,
  budget: Int,
  live: List<Block> = [],
  held: List<Block> = [],
  frees: Map<Site, Int> = Map(),
  applied: List<Remedy> = [],
  skipped: List<Remedy> = [],
  peak: Int = 0,
}

fn Model.admitted(self) -> List<Remedy> {
  var admitted = List<Remedy>()
  for remedy in @remedies {
    if admitted.sum(each => Int(each.space)) + remedy.space <= @budget { admitted.push(remedy) }
  }

  admitted
}

fn Model.space(self, remedy: Remedy) -> Int {
  match remedy.kind {
    :pad => @live.filter(block => block.site == remedy.site).sum(block => block.padding)
    :delay =>
      @held.filter(block => block.site == remedy.site).sum(block => block.size + block.padding + 16)
  }
}

// Says whether a remedy can take some more bytes, and leave each of the others its share.
fn Model.apply(edit self, remedy: Remedy, bytes: Int) -> Bool {
  needed = @admitted().sum(each => max(each.space, @space(each) + bytes * Int(each == remedy)))
  if not @admitted().has(remedy) or needed > @budget {
    @skipped.push(remedy)
    return false
  }

  @applied.push(remedy)
  @peak = max(@peak, @remedies.sum(each => @space(each)) + bytes)
  true
}

fn Model.remedy(self, site: Site, kind: Kind) -> Remedy? {
  @remedies.first_where(remedy => remedy.site == site and remedy.kind == kind)
}

fn Model.allocate(edit self, address: Int, size: Size, site: Site) -> Block {
  var block = Block { address, size, site, padding: 0 }
  if @remedy(site, :pad) is some(pad) and @apply(pad, pad.amount) { block.padding = pad.amount }
  @live.push(block)
  block
}

fn Model.free(edit self, at: Int) -> Block {
  block = @live.remove(at)
  now = (@frees.get(block.site) else 0) + 1
  @frees[block.site] = now
  @held.retain(other => other.site != block.site or other.due > now)
  if @remedy(block.site, :delay) is some(delay) and @apply(delay, block.size + block.padding + 16) {
    @held.push(Block { ..block, due: now + delay.amount })
  }

  block
}

fn remedies_of(lines: [Line]) -> List<Remedy> {
  remedies = lines.map(line => Remedy {
    site: line.site,
    kind: line.kind,
    amount: if line.kind is :pad { 13 * line.amount } else { line.amount },
    space: line.space,
  })

  Map.of(remedies, remedy => (remedy.target(), remedy)).values()
}

test "each remedy takes what a plain model says, and its blocks have their room" (
  layout: u64,
  lines: List<Line>,
  spare: u8,
  steps: List<Step>,
) {
  remedies = remedies_of(lines)
  budget = each(Int(spare), remedies.sum(remedy => Int(remedy.space)) + spare)
  table = Table.parse(remedies.map(remedy => "{remedy}\n").join(""))
  var heap = MendHeap.with_remedies(layout, table, budget), model = Model { remedies, budget }
  for step in steps {
    match step {
      :allocate(count, size, site) => for _ in 0..count {
        block = model.allocate(heap.allocate(size, site), size, site)

        // It overruns all of its padding, and the gap after that.
        heap.write(block.address, List.filled(size + block.padding + 16, u8(0)))
        heap.write(block.address, "o".repeat(size))
      }
      :free(count, pick) => for _ in 0..min(count, model.live.size) {
        heap.free(model.free(Int(pick) % model.live.size).address)
      }
    }

    for block in model.live + model.held {
      expect heap.read(block.address, block.size) == "o".repeat(block.size).bytes
    }
  }

  report = heap.report()
  expect report.peak_space == model.peak and report.peak_space <= budget
  expect report.usages.map(usage => usage.remedy) == remedies
  for usage in report.usages {
    expect usage.applied == model.applied.count(remedy => remedy == usage.remedy)
    expect usage.skipped == model.skipped.count(remedy => remedy == usage.remedy)
  }

  expect report.left_out()
    == remedies.filter(remedy => not model.admitted().has(remedy) or model.skipped.has(remedy))
}

type HeldSize = Int where 0 <= it <= 60

// The model holds the same blocks as a delay of 3 would, and adds up their space itself.
test "the budget is charged for exactly the blocks that are held" (
  budget: u8,
  sizes: List<HeldSize>,
) {
  var heap = heap_with("site 0x7 delay 3 space 0", budget)
  var costs = List<Int>(), peak = 0, skipped = 0
  for size in sizes {
    heap.free(heap.allocate(size, 7))
    fits = costs.last_items(2).sum() + size + 16 <= budget
    costs.push(if fits { size + 16 } else { 0 })
    skipped += Int(not fits)
    peak = max(peak, costs.last_items(3).sum())
  }

  report = heap.report()
  expect report.peak_space == peak and report.usages[0].skipped == skipped
  expect report.left_out().is_empty() == (skipped == 0)
}

test "a held block's padding is charged to its delay" {
  var heap = heap_with("site 0x7 pad 20 space 20\nsite 0x7 delay 2 space 92", 112)
  for _ in 0..10 { heap.free(heap.allocate(10, 7)) }
  expect heap.report().peak_space == 20 + 2 * (10 + 20 + 16) and heap.report().left_out().is_empty()
}
