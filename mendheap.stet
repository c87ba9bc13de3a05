// A heap that detects a program's overruns and early frees, and then pads or delays only the guilty
// call sites on later runs.

pub module

import ./src/arena { Arena, first_address, gap_size, max_capacity }

// Names a call that allocates. It can be any number that's the same in every run, such as a return
// address.
pub type Site = u64

// The most memory that a heap's slots may take, in bytes.
pub type Capacity = arena.Capacity

pub data OutOfMemory { size: Size, capacity: Capacity }

// The address that was freed isn't the start of a block.
pub data NotABlock { address: Int }

// A read or a write was outside the heap, where a real program would have been stopped.
pub data Fault { address: Int, size: Size }

OutOfMemory is Shown {
  fn text(self) -> Text {
    "no room for {@size} bytes within the heap's capacity of {@capacity}"
  }
}

NotABlock is Shown {
  fn text(self) -> Text { "no block starts at address {@address}" }
}

Fault is Shown {
  fn text(self) -> Text {
    "the {@size} bytes at address {@address} aren't all in the heap"
  }
}

// One run's heap.
pub unique type MendHeap {
  arena: Arena,

  // Each site's number among the arena's owners.
  owners: Map<Site, u32> = Map(),
}

// The layout decides where blocks go and which patterns are used. Give each run a different one.
pub fn MendHeap.new(layout: u64, capacity: Capacity = max_capacity) -> MendHeap {
  MendHeap { arena: Arena(layout, capacity) }
}

// Returns the address of a new block of zeros. It's a multiple of 16, and fits in 32 bits.
pub fn MendHeap.allocate(edit self, size: Size, site: Site) -> Int fails OutOfMemory {
  owner = @owner_of(site)
  index = @arena.take_slot(owner, size + gap_size)
    else fail OutOfMemory { size, capacity: @arena.capacity }

  @arena.bytes(index)[..size].fill(0)
  edit slot = @arena.slots[index]
  slot.state = :live
  slot.size = u32(size)
  slot.address
}

// Frees a block. Freeing it a second time, or freeing address 0, does no harm.
pub fn MendHeap.free(edit self, address: Int) fails NotABlock {
  if address == 0 { return }
  index = @arena.slot_at(address) else fail NotABlock { address }
  match @arena.slots[index].state {
    :unused => fail NotABlock { address }
    :live => @release(index)
    :freed => {}
  }
}

// Reads and writes aren't checked against any block, just as in the program that's being run.
pub fn MendHeap.read(self, address: Int, size: Size) -> [u8] fails Fault {
  if not first_address <= address <= @arena.memory.size - size { fail Fault { address, size } }
  @arena.memory[address..address + size]
}

// A write that runs off the end of the heap extends it, so that its length can be measured.
pub fn MendHeap.write(edit self, address: Int, bytes: [u8]) fails Fault {
  is_in_heap =
    first_address <= address <= @arena.memory.size and @arena.extend_to(address + bytes.size)

  if not is_in_heap { fail Fault { address, size: bytes.size } }
  @arena.memory[address..address + bytes.size].copy_from(bytes)
}

// Reads a little-endian word, at any alignment.
pub fn MendHeap.load32(self, address: Int) -> u32 fails Fault { @read(address, 4).load_le32(0) }

pub fn MendHeap.store32(edit self, address: Int, word: u32) fails Fault {
  @write(address, word.le_bytes())
}

fn MendHeap.owner_of(edit self, site: Site) -> u32 {
  if @owners.get(site) is some(owner) { return owner }
  owner = u32(@owners.size)
  @owners[site] = owner
  owner
}

fn MendHeap.release(edit self, index: u32) {
  @arena.pattern(index).fill(edit @arena.bytes(index), 0)
  @arena.slots[index].state = :freed
  @arena.return_slot(index)
}
