// A heap that detects a program's overruns and early frees, and then pads or delays only the guilty
// call sites on later runs.

pub module

import ./src/arena { Arena, Block, Slot, first_address, gap_size, is_distinct, max_capacity }
import ./src/blame
import ./src/budget { Account, Budget }
import ./src/census { Measure, counts_nothing, one_block_changes, padding_at_most, total }
import ./src/diagnosis { delay_takes, is_enough, is_priced }
import ./src/evidence { Profile, profiles_of }
import ./src/holding { Held, are_frees_after, clock_is_exact, costs_at_most, takes_no_less }
import ./src/inspector { History, Inspector }
import ./src/remedies
import ./src/report

part src/proofs/heap, src/proofs/learning

// Names a call that allocates. It can be any number that's the same in every run, such as a return
// address.
pub type Site = evidence.Site

// The damage and the bad reads that one run found, and who could have done them.
pub type Evidence = evidence.Evidence
pub type BadEvidence = evidence.BadEvidence

// What `learn` concludes.
pub type Diagnosis = diagnosis.Diagnosis
pub type Finding = blame.Finding
pub type Target = blame.Target

// The remedies that later runs apply.
pub type Table = remedies.Table
pub type BadTable = remedies.BadTable
pub type Remedy = remedies.Remedy
pub type Kind = blame.Kind
pub type Amount = evidence.Amount

// What became of each remedy in a run.
pub type Report = report.Report
pub type Usage = report.Usage

// The most memory that a heap's slots may take, in bytes.
pub type Capacity = arena.Capacity

pub data OutOfMemory { size: Size, capacity: Capacity }

// The address that was freed isn't the start of a block.
pub data NotABlock { address: Int }

// A read or a write was outside the heap, where a real program would have been stopped.
pub data Fault { address: Int, size: Size }

OutOfMemory is Shown {
  fn text(self) -> Text {
    "no room for {@size} bytes within the heap's capacity of {@capacity}"
  }
}

NotABlock is Shown {
  fn text(self) -> Text { "no block starts at address {@address}" }
}

Fault is Shown {
  fn text(self) -> Text {
    "the {@size} bytes at address {@address} aren't all in the heap"
  }
}

// Compares the evidence of several runs, and works out a remedy for each site that runs with
// different layouts agree on.
pub fn learn(runs: [Evidence]) -> Diagnosis { diagnosis.diagnose(runs) }

// One run's heap.
pub unique type MendHeap {
  inspector: Inspector,
  budget: Budget,

  // Where each remedy is in the table, and so among the budget's accounts.
  entries: Map<Target, Size>,

  // Each site's number among the arena's owners, which indexes `treatments`.
  owners: Map<Site, u32> = Map(),
  treatments: List<Treatment> = [],
}
  // What the budget has given out, and keeps within its limit, is what the real blocks are taking.
  claim total(@inspector.arena, :remedy_space) == @budget.taken

  // Each remedy is charged for exactly the blocks that have it.
  claim every entry, account in @budget.accounts {
    @entries.get(account.remedy.target()) == entry
      and account.space
        == space_of(account.remedy.kind, @owners.get(account.remedy.site), @inspector.arena)
  }

  // A block has no remedy but what the table gives its own site.
  claim every index: u32 {
    if @block(index) is some(block) {
      @treatments.get(block.owner) is some(treatment) and treatment.allows(block, @budget)
    }
  }

  // An admitted remedy is only left out of a block if its space is less than this run would take.
  claim every owner, treatment in @treatments {
    @inspector.history(owner) is some(history) and treatment.pads_in_full(history, @budget)
  }

  claim every owner, treatment in @treatments {
    @inspector.history(owner) is some(history) and treatment.delays_in_full(history, @budget)
  }

  claim every account in @budget.accounts {
    @owners.has(account.remedy.site) or account.skipped == 0
  }

  // It keeps the layout, table and budget that it was given, and forgets no block that was skipped.
  claim every method {
    @budget.follows(old @budget) and @inspector.layout == old @inspector.layout
  }

  // The rest support those. First, the maps and the treatments agree with the sites and the table.
  claim every site, owner in @owners { @inspector.history(owner)?.site == site }
  claim every target, entry in @entries { @budget.accounts.get(entry)?.remedy.target() == target }
  claim @treatments.size == @inspector.owner_count() and every owner, treatment in @treatments {
    @inspector.history(owner) is some(history)
      and @owners.get(history.site) is some(number)
      and number == owner
      and is_dose(treatment.pad, Target { site: history.site, kind: :pad }, @entries, @budget)
      and is_dose(treatment.delay, Target { site: history.site, kind: :delay }, @entries, @budget)
  }

  // A site's count of its live blocks, which prices a pad, is right.
  claim every owner: u32 {
    if @inspector.history(owner) is some(history) {
      history.live == total(@inspector.arena, :live_count(owner))
    }
  }

  // A site's queue has only its own held blocks, each once, and they're among its last frees.
  claim every owner, treatment in @treatments {
    is_distinct(treatment.held.items()) and every index in treatment.held {
      @block(index) is some(block) and block.is_held and block.owner == owner
    }
  }

  claim every treatment in @treatments { treatment.describes_queue(@inspector.arena) }
  claim every owner, treatment in @treatments {
    @inspector.history(owner) is some(history) and treatment.holds_last(history, @budget, 0)
  }

// The remedies that the table has for one site, and the slots that its delay holds, oldest first.
type Treatment {
  pad: Dose?,
  delay: Dose?,
  held: Deque<u32> = Deque(),

  // For proofs: which of the site's frees each of those was, and what it was charged.
  holding: ProofOnly<List<Held>> = proof_only([]),
}

type Dose { entry: Size, amount: Amount }

// The layout decides where blocks go and which patterns are used. Give each run a different one.
pub fn MendHeap.new(layout: u64, capacity: Capacity = max_capacity) -> MendHeap {
  claim result.is_undamaged() and result.budget.accounts.is_empty()

  MendHeap.with_remedies(layout, Table.empty(), 0, capacity)
}

// A heap that applies a table, and lets its remedies take at most `budget` bytes at any time. It
// still gathers evidence.
pub fn MendHeap.with_remedies(
  layout: u64,
  table: Table,
  budget: Size,
  capacity: Capacity = max_capacity,
) -> MendHeap {
  claim result.budget.limit == budget
  claim result.is_undamaged()
  claim result.inspector.layout == layout and result.budget.accounts.size == table.remedies().size
  claim every at, remedy in table.remedies() { result.budget.accounts[at].remedy == remedy }

  var entries = Map<Target, Size>()
  for entry, remedy in table.remedies() { entries[remedy.target()] = entry }
  inspector = Inspector(layout, capacity)
  proof counts_nothing(inspector.arena, :remedy_space)
  MendHeap { inspector, budget: Budget(budget, table.remedies()), entries }
}

// Returns the address of a new block of zeros, whose padding is zeros too. It's a multiple of 16,
// and fits in 32 bits.
pub fn MendHeap.allocate(edit self, size: Size, site: Site) -> Int fails OutOfMemory {
  spec before = old @inspector.arena

  claim if (old self).is_undamaged() { @is_undamaged() }

  // The block is new, and every other block is left as it was.
  claim if succeeds {
    any index: u32 {
      before.block(index) is none
        and @block(index) is some(block)
        and block.address == result
        and @inspector.arena.holds_new(index, block.owner, size, block.padding)
        and @inspector.arena.keeps_others(before, index)
    }
  } else {
    @inspector.arena.keeps_all(before)
  }

  // If its site has a pad, the block has all of it, or else the pad is noted as left out.
  claim if succeeds {
    any index: u32 {
      @block(index) is some(block)
        and block.address == result
        and @site_of(block) == site
        and every entry, account in old @budget.accounts {
          if @is_for(account.remedy, :pad, block) {
            if (old @budget).can_afford(entry, account.remedy.amount) {
              block.padding == account.remedy.amount
            } else {
              @budget.accounts[entry].skipped > account.skipped
            }
          }
        }
    }
  }

  // It shares no byte with another block, or with that block's padding or gap.
  claim if succeeds {
    result % 16 == 0 and every index: u32 {
      if before.block(index) is some(other) {
        result + size + gap_size <= other.address or other.room_end() <= result
      }
    }
  }

  owner = @owner_of(site)
  pad = @treatments[owner].pad
  proof padding_at_most(@inspector.arena, owner, @treatments[owner].padding())
  padding = if pad is some(dose) and @budget.can_afford(dose.entry, dose.amount) {
    dose.amount
  } else {
    0
  }

  index = @inspector.allocate(owner, size, padding) else {
    proof one_block_changes(before, @inspector.arena, -1)
    fail OutOfMemory { size, capacity: @inspector.arena.capacity }
  }

  proof one_block_changes(before, @inspector.arena, index)

  // The budget only hears of the block once it exists. It counts one that it couldn't afford.
  if pad is some(dose) { _ = @budget.spend(dose.entry, dose.amount) }

  // A pad with a share for each live block would have been affordable.
  prove @inspector.history(owner) is some(history)
      and @treatments[owner].pads_in_full(history, @budget) by {
    if pad is some(dose) and @inspector.history(owner) is some(now) {
      prove total(before, :padding_of(owner)) + dose.amount <= dose.amount * now.live
      prove dose.amount * now.live <= dose.amount * now.most_live
    }
  }

  @inspector.arena.slots[index].address
}

// Frees a block. Freeing it a second time, or freeing address 0, does no harm.
pub fn MendHeap.free(edit self, address: Int) fails NotABlock {
  spec before = old @inspector.arena

  // Only a second free can do damage.
  claim if (old self).is_undamaged()
      and (fails or address == 0 or before.has_live_block_at(address)) {
    @is_undamaged()
  }

  // No other live block is touched, and a block keeps its bytes for as long as it's held.
  claim every index: u32 {
    if before.block(index) is some(block) and not block.is_held and block.address != address {
      @block(index) == block
    }
  }

  claim every index: u32 {
    if @block(index) is not none {
      before.block(index) is not none and @inspector.arena.contents(index) == before.contents(index)
    }
  }

  // The block is no longer live. If its site has a delay, it's held, or else the delay is noted as
  // left out.
  claim every index: u32 {
    if succeeds
        and address != 0
        and before.block(index) is some(block)
        and block.address == address
        and not block.is_held {
      @is_freed(index, block, old @budget) and @inspector.has_logged_free(old @inspector, block)
    }
  }

  // No held block is let go before its delay is over.
  claim every index: u32 {
    if before.block(index) is some(block) and block.is_held and @block(index) != block {
      @treatments[block.owner].delay is some(delay)
        and (old self).wait(block) + 1 >= delay.amount
        and @inspector.history(block.owner) != (old @inspector).history(block.owner)
    }
  }

  if address == 0 { return }
  index = @inspector.arena.slot_at(address) else fail NotABlock { address }
  state = @inspector.arena.slots[index].state
  if state is :unused { fail NotABlock { address } }
  @inspector.end_read_row()
  if state is :live { @free_live(index) } else { @inspector.log_second_free(index) }
}

// Reads and writes aren't checked against any block, just as in the program that's being run. A
// read that runs off the end of the heap faults, but is still noted, so that its length can be
// measured.
pub fn MendHeap.read(edit self, address: Int, size: Size) -> List<u8> fails Fault {
  claim if succeeds { result == @inspector.arena.memory[address..address + size] }
  claim fails == not @is_in_heap(address, size)

  // The address and the size come from a buggy program, and may be any numbers.
  claim never panics

  // It changes no memory and no layout, and nothing that's known of the writes.
  claim @inspector.has_only_read(old @inspector)

  // A read that stays within a live block, or is its last word, isn't a bad one.
  claim if (old self).is_undamaged() and (old @inspector.arena).is_correct_read(address, size) {
    @is_undamaged()
  }

  @inspector.note_read(address, size)
  @peek(address, size)
}

// For a debugger. It gives what a read would, but the heap doesn't notice it.
pub fn MendHeap.peek(self, address: Int, size: Size) -> [u8] fails Fault {
  claim if succeeds { result == @inspector.arena.memory[address..address + size] }
  claim fails == not @is_in_heap(address, size)
  claim never panics

  if not first_address <= address <= @inspector.arena.memory.size - size {
    fail Fault { address, size }
  }

  @inspector.arena.memory[address..address + size]
}

// A write that runs off the end of the heap extends it, so that its length can be measured.
pub fn MendHeap.write(edit self, address: Int, bytes: [u8]) fails Fault {
  // It changes those bytes and no others, and can't reach the heap's bookkeeping.
  claim if succeeds {
    @inspector.arena.memory[address..address + bytes.size] == bytes
  }

  claim every at, byte in old @inspector.arena.memory {
    (succeeds and address <= at < address + bytes.size) or @inspector.arena.memory[at] == byte
  }

  claim every index: u32 { @block(index) == (old self).block(index) }

  // A write that stays within a live block does no damage.
  claim if (old self).is_undamaged()
      and (old @inspector.arena).is_in_live_block(address, bytes.size) {
    @is_undamaged()
  }

  is_in_heap = @inspector.write(address, bytes)
  proof one_block_changes(old @inspector.arena, @inspector.arena, -1)
  if not is_in_heap { fail Fault { address, size: bytes.size } }
}

// Reads a little-endian word, at any alignment.
pub fn MendHeap.load32(edit self, address: Int) -> u32 fails Fault {
  claim never panics
  claim @inspector.has_only_read(old @inspector)
  claim if (old self).is_undamaged() and (old @inspector.arena).is_correct_read(address, 4) {
    @is_undamaged()
  }

  @inspector.note_read(address, 4)
  @peek(address, 4).load_le32(0)
}

pub fn MendHeap.store32(edit self, address: Int, word: u32) fails Fault {
  @write(address, word.le_bytes())
}

// Checks the whole heap, and returns all the damage and bad reads that have been found so far. The
// run can go on.
pub fn MendHeap.evidence(edit self) -> Evidence {
  claim @inspector.arena.keeps_all(old @inspector.arena)
  claim @inspector.is_covered_by(result) and @inspector.is_described_by(result)
  claim if (old self).is_undamaged() {
    @is_undamaged() and result.damage_count() == 0 and result.bad_read_count() == 0
  }

  @inspector.check_all()
  proof one_block_changes(old @inspector.arena, @inspector.arena, -1)
  @inspector.evidence()
}

// Checks the whole heap, and says what has become of each remedy so far. The run can go on.
pub fn MendHeap.report(edit self) -> Report {
  claim if (old self).is_undamaged() { @is_undamaged() }
  claim @inspector.arena.keeps_all(old @inspector.arena)
  claim result.peak_space <= result.budget and result.budget == old @budget.limit
  claim result.peak_space >= total(@inspector.arena, :remedy_space)
  claim if every account in old @budget.accounts { account.is_admitted and account.skipped == 0 } {
    result.left_out().is_empty()
  }

  claim every account in old @budget.accounts {
    if not account.is_admitted or account.skipped > 0 { result.left_out().has(account.remedy) }
  }

  @inspector.check_all()
  proof one_block_changes(old @inspector.arena, @inspector.arena, -1)
  strikes = @budget.accounts.map(account => {
    owner = @owners.get(account.remedy.site) else return 0
    @inspector.strikes(owner, account.remedy.kind)
  })

  report.summarize(@budget, strikes)
}

fn MendHeap.owner_of(edit self, site: Site) -> u32 {
  if @owners.get(site) is some(owner) { return owner }
  treatment = Treatment { pad: @dose(site, :pad), delay: @dose(site, :delay) }
  owner = @inspector.add_site(site)
  proof counts_nothing(@inspector.arena, :padding_of(owner))
  proof counts_nothing(@inspector.arena, :held_by(owner))
  proof counts_nothing(@inspector.arena, :live_count(owner))
  @owners[site] = owner
  @treatments.push(treatment)
  owner
}

fn MendHeap.dose(self, site: Site, kind: Kind) -> Dose? {
  entry = try @entries.get(Target { site, kind })
  Dose { entry, amount: @budget.accounts[entry].remedy.amount }
}

fn MendHeap.free_live(edit self, index: u32) {
  proved require @block(index) is some(block) and not block.is_held
  claim (old self).block(index) is some(block)
    and @is_freed(index, block, old @budget)
    and @inspector.has_logged_free(old @inspector, block)

  claim every other: u32 {
    if @block(other) is not none {
      (old self).block(other) is not none
        and @inspector.arena.contents(other) == (old @inspector.arena).contents(other)
    }
  }

  claim every other: u32 {
    if other != index and (old self).block(other) is some(block) and @block(other) != block {
      block.is_held
        and block.owner == (old @inspector.arena.slots)[index].owner
        and @treatments[block.owner].delay is some(delay)
        and (old self).wait(block) + 1 >= delay.amount
    }
  }

  claim if (old self).is_undamaged() { @is_undamaged() }

  slot = @inspector.arena.slots[index]
  (pad, delay) = (@treatments[slot.owner].pad, @treatments[slot.owner].delay)
  if delay is some(dose) { @release_due(slot.owner, dose) }

  spec before = self
  spec holding = @holding_with(slot)
  proof is_affordable(self, slot)

  if slot.is_padded() and pad is some(dose) { @budget.refund(dose.entry, dose.amount) }
  @inspector.retire(index)
  if delay is some(dose) and @budget.spend(dose.entry, held_space(slot)) {
    @inspector.hold(index)
    @treatments[slot.owner].held.push_back(index)
    @treatments[slot.owner].holding = proof_only(holding)
  } else {
    @inspector.release(index)
  }

  proof one_block_changes(before.inspector.arena, @inspector.arena, index)

  // Only this site's accounts have changed, and by just this block.
  prove every entry, account in before.budget.accounts {
    spec now = @budget.accounts[entry]
    if @owners.get(account.remedy.site) != slot.owner {
      now == account
    } else if account.remedy.kind is :pad {
      pad?.entry == entry
        and now.space == account.space - slot.padding
        and now.skipped == account.skipped
    } else {
      delay?.entry == entry
        and now.space == account.space + Measure.held_by(slot.owner).of(@block(index))
    }
  }

  // So the other sites' claims still hold.
  prove @inspector.keeps_histories(before.inspector, slot.owner)
  prove every owner, treatment in before.treatments {
    owner == slot.owner or identical(@treatments[owner], treatment)
  }

  proof keeps_other_accounts(before, @budget, slot.owner)

  // The site's own claims hold again.
  prove @inspector.history(slot.owner) is some(history)
    and @treatments[slot.owner].holds_last(history, @budget, 0)
    and @treatments[slot.owner].pads_in_full(history, @budget)
    and @treatments[slot.owner].delays_in_full(history, @budget)
}

// Releases the blocks whose delay ends with their site's next free.
fn MendHeap.release_due(edit self, owner: u32, delay: Dose) {
  proved require @treatments.get(owner)?.delay == delay
  claim @has_only_released(old self, owner, delay)
  claim @inspector.history(owner) is some(history)
    and @treatments[owner].holds_last(history, @budget, 1)

  while @treatments[owner].held.first() is some(oldest)
      and @inspector.age(oldest) + 1 >= delay.amount {
    invariant @has_only_released(old self, owner, delay)

    @release_oldest(owner, delay)
  }

  // The oldest block that's left isn't due, so none of the later ones is.
  proof if @treatments[owner].held.first() is some(oldest) and delay.amount <= 1 << 32 {
    spec nth = @treatments[owner].holding[0].nth
    spec count = @inspector.history(owner)?.freed.size else 0
    prove 0 <= count - nth < delay.amount
    clock_is_exact(count, nth)
  }
}

fn MendHeap.release_oldest(edit self, owner: u32, delay: Dose) {
  proved require @treatments.get(owner)?.delay == delay and @treatments[owner].held.size > 0
  spec oldest = (old @treatments)[owner].held[0]
  claim (old self).block(oldest) is some(block) and block.is_held and block.owner == owner
  claim @inspector.arena.keeps_others(old @inspector.arena, oldest) and @block(oldest) is none
  claim @inspector.keeps_histories(old @inspector, -1) and @has_doses_of(old self)
  claim if (old self).is_undamaged() { @is_undamaged() }

  index = @treatments[owner].held.pop_front() else panic("the site has a held block")
  @treatments[owner].holding = proof_only(@treatments[owner].holding[1..])
  @budget.refund(delay.entry, held_space(@inspector.arena.slots[index]))
  @inspector.release(index)
  proof one_block_changes(old @inspector.arena, @inspector.arena, index)
}

// What it costs to hold a block. That includes its gap, so that even an empty block counts.
fn held_space(slot: Slot) -> Size { Int(slot.size) + slot.padding + gap_size }
