// A heap that detects a program's overruns and early frees, and then pads or delays only the guilty
// call sites on later runs.

pub module

import ./src/arena { first_address, max_capacity }
import ./src/blame
import ./src/diagnosis
import ./src/evidence
import ./src/inspector { Inspector }
import ./src/remedies

// Names a call that allocates. It can be any number that's the same in every run, such as a return
// address.
pub type Site = evidence.Site

// The damage that one run found, and who could have done it.
pub type Evidence = evidence.Evidence

pub type Diagnosis = diagnosis.Diagnosis
pub type Finding = blame.Finding
pub type Target = blame.Target
pub type Table = remedies.Table
pub type BadTable = remedies.BadTable
pub type Remedy = remedies.Remedy
pub type Kind = blame.Kind
pub type Amount = evidence.Amount

// The most memory that a heap's slots may take, in bytes.
pub type Capacity = arena.Capacity

pub data OutOfMemory { size: Size, capacity: Capacity }

// The address that was freed isn't the start of a block.
pub data NotABlock { address: Int }

// A read or a write was outside the heap, where a real program would have been stopped.
pub data Fault { address: Int, size: Size }

OutOfMemory is Shown {
  fn text(self) -> Text {
    "no room for {@size} bytes within the heap's capacity of {@capacity}"
  }
}

NotABlock is Shown {
  fn text(self) -> Text { "no block starts at address {@address}" }
}

Fault is Shown {
  fn text(self) -> Text {
    "the {@size} bytes at address {@address} aren't all in the heap"
  }
}

// Compares the evidence of several runs, and works out a remedy for each site that runs with
// different layouts agree on.
pub fn learn(runs: [Evidence]) -> Diagnosis { diagnosis.diagnose(runs) }

// One run's heap.
pub unique type MendHeap {
  inspector: Inspector,

  // Each site's number among the arena's owners.
  owners: Map<Site, u32> = Map(),
}

// The layout decides where blocks go and which patterns are used. Give each run a different one.
pub fn MendHeap.new(layout: u64, capacity: Capacity = max_capacity) -> MendHeap {
  MendHeap { inspector: Inspector(layout, capacity) }
}

// Returns the address of a new block of zeros. It's a multiple of 16, and fits in 32 bits.
pub fn MendHeap.allocate(edit self, size: Size, site: Site) -> Int fails OutOfMemory {
  owner = @owner_of(site)
  index = @inspector.allocate(owner, size)
    else fail OutOfMemory { size, capacity: @inspector.arena.capacity }

  @inspector.arena.slots[index].address
}

// Frees a block. Freeing it a second time, or freeing address 0, does no harm.
pub fn MendHeap.free(edit self, address: Int) fails NotABlock {
  if address == 0 { return }
  index = @inspector.arena.slot_at(address) else fail NotABlock { address }
  match @inspector.arena.slots[index].state {
    :unused => fail NotABlock { address }
    :live => @inspector.free(index)
    :freed => @inspector.log_second_free(index)
  }
}

// Reads and writes aren't checked against any block, just as in the program that's being run.
pub fn MendHeap.read(self, address: Int, size: Size) -> [u8] fails Fault {
  if not first_address <= address <= @inspector.arena.memory.size - size {
    fail Fault { address, size }
  }

  @inspector.arena.memory[address..address + size]
}

// A write that runs off the end of the heap extends it, so that its length can be measured.
pub fn MendHeap.write(edit self, address: Int, bytes: [u8]) fails Fault {
  is_in_heap = first_address <= address <= @inspector.arena.memory.size
    and @inspector.arena.extend_to(address + bytes.size)

  if not is_in_heap { fail Fault { address, size: bytes.size } }
  @inspector.arena.memory[address..address + bytes.size].copy_from(bytes)
}

// Reads a little-endian word, at any alignment.
pub fn MendHeap.load32(self, address: Int) -> u32 fails Fault { @read(address, 4).load_le32(0) }

pub fn MendHeap.store32(edit self, address: Int, word: u32) fails Fault {
  @write(address, word.le_bytes())
}

// Checks the whole heap, and returns all the damage that has been found so far. The run can go on.
pub fn MendHeap.evidence(edit self) -> Evidence { @inspector.evidence() }

fn MendHeap.owner_of(edit self, site: Site) -> u32 {
  if @owners.get(site) is some(owner) { return owner }
  owner = @inspector.add_site(site)
  @owners[site] = owner
  owner
}
