// A learned table's spaces, beside what its remedies really take.

import mendheap { MendHeap }
import ./evidence { Cause, Suspect }

type Count = Int where 1 <= it <= 100
type BlockSize = Int where 0 <= it <= 3000
type Delay = Int where 1 <= it <= 150
type Overrun = Int where 0 <= it <= 12

type Step =
  // Allocates blocks, and frees each one at once.
  | turn_over(Count, BlockSize)
  | turn_over_elsewhere(Count, BlockSize)
  | keep(Count, BlockSize)
  // Frees the blocks that were kept last, so that frees come in another order than allocations.
  | free_kept(Count)
  | free_twice(BlockSize)
  // Overruns a block, frees it and writes to it.
  | misuse(Overrun)
  | look

const site: Site = 1

// One site's part in a run. `freed` has the sizes of its blocks, in the order that they were freed.
type Caller { site: Site, kept: List<(Int, Int)> = [], freed: List<Int> = [], most_live: Int = 0 }

fn Caller.allocate(edit self, edit heap: MendHeap, size: Size) -> Int {
  @most_live = max(@most_live, @kept.size + 1)
  heap.allocate(size, @site)
}

fn Caller.free(edit self, edit heap: MendHeap, block: Int, size: Int) {
  heap.free(block)
  @freed.push(size)
}

fn Caller.perform(edit self, edit heap: MendHeap, step: Step) {
  match step {
    :turn_over(count, size) => for _ in 0..count {
      block = @allocate(edit heap, size)
      @free(edit heap, block, size)
    }
    :turn_over_elsewhere(count, size) => for _ in 0..count { heap.free(heap.allocate(size, 99)) }
    :keep(count, size) => for _ in 0..count {
      block = @allocate(edit heap, size)
      @kept.push((block, size))
    }
    :free_kept(count) => for _ in 0..count {
      (block, size) = @kept.pop() else break
      @free(edit heap, block, size)
    }
    :free_twice(size) => {
      block = @allocate(edit heap, size)
      @free(edit heap, block, size)
      heap.free(block)
    }
    :misuse(overrun) => {
      block = @allocate(edit heap, 4)
      heap.write(block + 4, "x".repeat(overrun))
      @free(edit heap, block, 4)
      heap.store32(block, 7)
    }
    :look => _ = heap.evidence()
  }
}

// Returns the sizes of the site's blocks, in the order that they were freed.
fn perform(edit heap: MendHeap, work: [Step]) -> List<Int> {
  var caller = Caller { site }
  for step in work { caller.perform(edit heap, step) }
  caller.freed
}

// A delay holds each block, with its padding and its gap, until `delay` more have been freed.
fn would_have_taken(freed: [Int], delay: Int, padding: Int) -> Int {
  var most = 0
  for count in 0..=freed.size {
    most = max(most, freed[..count].last_items(delay).sum(size => size + padding + 16))
  }

  most
}

fn remedy_for(table: Table, kind: Kind) -> Remedy? {
  table.remedies().first_where(remedy => remedy.target() == Target { site, kind })
}

test "a delay's space is from what it would have taken to twice that, and is enough" (
  delay: Delay,
  overrun: Overrun,
  first: List<Step>,
  second: List<Step>,
) {
  // A write to a held block is learned as the delay that held it. So the first two runs choose the
  // remedies, and the others can do any work, however short.
  lesson: List<Step> = [:misuse(overrun)] + List.filled(delay, :turn_over(1, 0))
  works = [lesson, lesson, first, second]
  teacher = Table.parse("site 0x1 delay {delay} space 0")
  var runs = List<Evidence>(), freed = List<List<Int>>()
  for layout, work in works {
    var heap = MendHeap.with_remedies(u64(layout), teacher, if layout < 2 { 1 << 20 } else { 0 })
    freed.push(perform(edit heap, work))
    runs.push(heap.evidence())
  }

  table = diagnose(runs).table
  remedy = remedy_for(table, :delay) else panic("there should be a delay")
  padding = remedy_for(table, :pad)?.amount else 0
  expect remedy.amount >= delay and padding >= overrun

  taken = freed.map(sizes => would_have_taken(sizes, remedy.amount, padding)).max() else 0
  expect taken <= remedy.space <= 2 * taken

  // Evidence with no record of the frees can only raise it, and not past a bound for all the runs.
  profiles = runs.flat_map(run => run.profiles).filter(profile => profile.site == site)
  block_count = profiles.map(profile => profile.block_count).max() else 0
  largest = profiles.map(profile => profile.largest).max() else 0
  for at in reverse 0..runs.size {
    for edit profile in runs[at].profiles { profile.frees = none }
    rough = remedy_for(diagnose(runs).table, :delay)?.space else 0
    expect remedy.space <= rough <= min(remedy.amount, block_count) * (largest + padding + 16)
  }

  for work in works {
    var heap = MendHeap.with_remedies(9, table, table.remedies().sum(each => each.space))
    _ = perform(edit heap, work)
    expect heap.report().left_out().is_empty()
  }
}

type SiteNumber = u64 where it < 3
type Work = List<(SiteNumber, Step)>

fn perform_together(edit heap: MendHeap, work: Work) -> List<Caller> {
  var callers = List.filled_by(3, number => Caller { site: u64(number) })
  for (number, step) in work { callers[Int(number)].perform(edit heap, step) }
  callers
}

test "with bugs at several sites, each space is within its limits, and their sum is enough" (
  bugs: [(Delay, Overrun); 3],
  first: Work,
  second: Work,
) {
  var lesson = Work(), teacher = ""
  for number, (delay, overrun) in bugs {
    teacher.add("site 0x{number} delay {delay} space 0\n")
    lesson.push((u64(number), :misuse(overrun)))
    for _ in 0..delay { lesson.push((u64(number), :turn_over(1, 0))) }
  }

  works = [lesson, lesson, first, second]
  var runs = List<Evidence>(), callers = List<Caller>()
  for layout, work in works {
    budget = if layout < 2 { 1 << 20 } else { 0 }
    var heap = MendHeap.with_remedies(u64(layout), Table.parse(teacher), budget)
    callers.append(perform_together(edit heap, work))
    runs.push(heap.evidence())
  }

  table = diagnose(runs).table
  remedies = table.remedies()
  expect remedies.count(remedy => remedy.kind is :delay) == 3
  expect remedies.map(remedy => remedy.space).is_sorted()
  for remedy in remedies {
    own = callers.filter(caller => caller.site == remedy.site)
    padding =
      remedies.first_where(other => other.site == remedy.site and other.kind is :pad)?.amount else 0

    expect padding >= bugs[Int(remedy.site)].1
    match remedy.kind {
      :pad => expect remedy.space == own.map(caller => padding * caller.most_live).max()
      :delay => {
        taken = own.map(each => would_have_taken(each.freed, remedy.amount, padding)).max() else 0
        expect taken <= remedy.space <= 2 * taken
      }
    }
  }

  for work in works {
    var heap = MendHeap.with_remedies(9, table, remedies.sum(remedy => remedy.space))
    _ = perform_together(edit heap, work)
    expect heap.report().left_out().is_empty()
  }
}

test "a delay's space is no more than a heap can hold" {
  most = u32.max_value()
  frees = each<Frees?>(none, Frees { count: 1 << 56, largest: most, scales: [] })
  profile = Profile { site, block_count: 1 << 56, largest: most, frees }
  expect space(:delay, each(2, 1 << 33), each(0, 1 << 33), [profile]) == 0xffff_ffff
}

fn overrun(need: Amount) -> Damage {
  suspect = Suspect { cause: Cause { site, sign: :overrun(0) }, need, blocks: [0] }
  Damage { is_direct: true, suspects: [suspect] }
}

fn run_of(layout: u64, take damage: List<Damage>, take reads: List<Damage>) -> Evidence {
  Evidence { layout, damage, reads, profiles: [Profile { site, block_count: 1, most_live: 1 }] }
}

test "a read in one layout and a write in another don't agree" {
  diagnosis = diagnose([run_of(1, [overrun(4)], []), run_of(2, [], [overrun(4)])])
  expect diagnosis.table.remedies().is_empty() and diagnosis.unexplained == 2
}

test "one layout's reads don't lengthen a pad that writes earned" {
  diagnosis = diagnose([run_of(1, [overrun(4)], []), run_of(2, [overrun(4)], [overrun(9)])])
  expect diagnosis.table.text() == "site 0x1 pad 4 space 4\n" and diagnosis.unexplained == 1
}

test "one pad covers both reads and writes" {
  (written, was_read) = each((4, 9), (9, 4))
  runs = [u64(1), 2].map(layout => run_of(layout, [overrun(written)], [overrun(was_read)]))
  expect diagnose(runs).table.text() == "site 0x1 pad 9 space 9\n"
}

test "strays only hold up a remedy of their own kind" {
  strays = Damage { is_direct: false, suspects: [], times: 100 }
  layouts = [u64(1), 2]
  expect diagnose(layouts.map(layout => run_of(layout, [overrun(4)], [strays]))).table
      .remedies().size
    == 1
  expect diagnose(layouts.map(layout => run_of(layout, [strays], [overrun(4)]))).table
      .remedies().size
    == 1
  expect diagnose(layouts.map(layout => run_of(layout, [], [strays, overrun(4)]))).table
    .remedies()
    .is_empty()
}
