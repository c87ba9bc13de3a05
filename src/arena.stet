// The heap's memory, and where each block goes in it.
//
// Memory is a row of slots with nothing between them, numbered in the order of their addresses. A
// slot holds at most one block, followed by a gap. Each call site has its own pool of slots for
// each size class, so a write through a stale address can only land in a block from the same site.
// A pool is kept at least half vacant, and hands out its slots in an order that the layout chooses.
//
// A pool grows by a region of equal slots. After each region is a moat, which is one slot of a
// random size that's never handed out.
//
// arena/checks.stet has the patterns' checks and repairs, and arena/spill.stet notes writes to
// padding.

import random
import ./pattern { Pattern }

part arena/checks, arena/spill

// Addresses are stored in 32 bits.
pub const max_capacity = 0xffff_ffff

// The least that's left between a block and the end of its slot.
pub const gap_size = 16

// Addresses below this are never valid, so that a null address faults.
pub const first_address = 256

// No two regions touch the same page, so an address's page says which region it's in.
const page_size = 256

// The most that a region's moat, and rounding the region up to a page, can take.
const moat_room = 3 * page_size

// Room for the first moat, which is up to a page, and then a region with one slot for a byte.
const min_capacity = first_address + page_size + 2 * gap_size + moat_room

pub type Capacity = Int where min_capacity <= it <= max_capacity

// A block that the program has freed is either held, which keeps it as it was, or released, which
// fills its slot with the pattern and lets that be reused. "Freed" always means either of those.
pub type State = unused | live | held | released

// The bookkeeping is kept apart from the memory, where no stray write can reach it.
pub data Slot {
  address: u32,
  end: u32,
  owner: u32 = 0,
  class: u8 = 0,
  state: State = :unused,

  // The size of the block that's here, or that was here last, its padding, and its number within
  // its site.
  size: u32 = 0,
  padding: u32 = 0,
  serial: u32 = 0,

  // What has been written past the block's end, if it's padded.
  spill: Spill = Spill {},

  // When a block here was last freed, by its site's count of frees.
  was_freed: Bool = false,
  freed_at: u32 = 0,

  // The size of the largest block that has been freed here.
  largest_freed: u32 = 0,
}

// The addresses, or offsets, from start up to but not including end.
pub data Span { start: u32, end: u32 }

const empty_span = Span { start: 0, end: 0 }

fn Span.is_empty(self) -> Bool { @start >= @end }

pub fn Slot.has_block(self) -> Bool { @state is :live | :held }

pub fn Slot.block_end(self) -> u32 { @address + @size }

pub fn Slot.is_padded(self) -> Bool { @padding > 0 }

pub fn Slot.has_live_byte(self, address: u32) -> Bool {
  @state is :live and @address <= address < @block_end()
}

// Whether this is in a block that's been freed. In a vacant slot, that may be an earlier and larger
// block than the last.
pub fn Slot.has_freed_byte(self, address: u32) -> Bool {
  size = match @state {
    :unused | :live => 0
    :held => @size
    :released => @largest_freed
  }

  @address <= address < min(Int(@address) + size, @end)
}

// Whether a delay is keeping this byte, as it does a block's padding and its spill too.
pub fn Slot.has_held_byte(self, address: u32) -> Bool {
  @state is :held and @address <= address < @address + @pattern_offset()
}

// A block that's live or held, as claims see it.
pub spec data Block {
  address: Int,
  size: Int,
  padding: Int,
  owner: Int,
  is_held: Bool,
  freed_at: Int,
}

pub spec fn Slot.block(self) -> Block? {
  if @state is not (:live | :held) { return none }
  Block {
    address: @address,
    size: @size,
    padding: @padding,
    owner: @owner,
    is_held: @state is :held,
    freed_at: @freed_at,
  }
}

// Where a block's padding and the gap after that end.
pub spec fn Block.room_end(self) -> Int { @address + @size + @padding + gap_size }

type Pool { slot_count: Size = 0, vacant: List<u32> = [] }
type Region { address: u32, slot_size: u32, first_slot: u32, slot_count: u32 }

pub type Arena {
  pub readonly memory: List<u8> = [],
  pub readonly slots: List<Slot> = [],
  pub readonly capacity: Capacity,
  key: u64,
  rng: random.Rng,

  // Indexed by owner, and then by size class.
  pools: List<List<Pool>> = [],
  region_of_page: List<Region> = [],
}
  // A slot has room for its block, its padding and its gap, and shares no byte with another.
  claim every slot in @slots {
    slot.address + slot.size + slot.padding + gap_size <= slot.end <= @memory.size
      and slot.end - slot.address >= class_size(slot.class)
      and slot.address + slot.size + slot.spill.kept + gap_size <= slot.end
      and slot.spill.unchecked.end <= slot.padding
  }

  claim @slots.size <= 1 << 32
  claim @memory.size % 16 == 0 and every slot in @slots { slot.address % 16 == 0 }
  claim every later, slot in @slots {
    every earlier in 0..later { @slots[earlier].end <= slot.address }
  }

  claim every index in 1..@slots.size { @slots[index - 1].end == @slots[index].address }
  claim (@slots.first()?.address else 0) == 0 and (@slots.last()?.end else 0) == @memory.size

  // A pool lists only its own slots, each once, and none that has a block.
  claim every owner, by_class in @pools {
    every class, pool in by_class {
      is_distinct(pool.vacant) and every index in pool.vacant {
        @slots.get(index) is some(slot)
          and slot.owner == owner
          and slot.class == class
          and slot.block() is none
      }
    }
  }

  // A region's slots are where `slot_at` expects them.
  claim every region in @region_of_page { region.is_in(@slots) }

pub spec fn is_distinct(indexes: [u32]) -> Bool {
  every later, index in indexes {
    every earlier in 0..later { indexes[earlier] != index }
  }
}

spec fn Region.is_in(self, slots: [Slot]) -> Bool {
  @slot_size > 0
    and @first_slot + @slot_count <= slots.size
    and every index in @first_slot..@first_slot + @slot_count {
      slots[index].address == @address + (index - @first_slot) * @slot_size
        and slots[index].end == slots[index].address + @slot_size
    }
}

pub spec fn Arena.block(self, index: Int) -> Block? { (try @slots.get(index)).block() }

// The bytes of a slot's block, if it has one. They include its padding, where the program keeps
// what it wrote past the end.
pub spec fn Arena.contents(self, index: Int) -> [u8] {
  block = @block(index) else return []
  @memory[block.address..block.address + block.size + block.padding]
}

// An overrun that stays within a block's padding, or the gap after that, can't reach another block.
pub proof fn blocks_are_apart(arena: Arena, first: u32, second: u32) {
  claim if arena.block(first) is some(a) and arena.block(second) is some(b) {
    a.room_end() <= arena.memory.size
      and (first == second or a.room_end() <= b.address or b.room_end() <= a.address)
  }
}

// Whether each slot has the block that it had before, with the same bytes, or has none as before.
pub spec fn Arena.keeps_all(self, before: Arena) -> Bool { @keeps_others(before, -1) }

pub spec fn Arena.keeps_others(self, before: Arena, changed: Int) -> Bool {
  every index: u32 {
    index == changed
      or (@block(index) == before.block(index) and @contents(index) == before.contents(index))
  }
}

// Whether the slots are as they were, but for unused ones after them.
pub spec fn Arena.has_only_grown(self, before: Arena) -> Bool {
  before.slots.size <= @slots.size and every index, slot in @slots {
    if index < before.slots.size {
      identical(slot, before.slots[index])
    } else {
      slot.state is :unused
    }
  }
}

pub spec fn Arena.has_live_block_at(self, address: Int) -> Bool {
  any index: u32 {
    @block(index) is some(block) and not block.is_held and block.address == address
  }
}

pub spec fn Arena.is_in_live_block(self, address: Int, size: Int) -> Bool {
  any index: u32 {
    @block(index) is some(block)
      and not block.is_held
      and block.address <= address
      and address + size <= block.address + block.size
  }
}

// Whether a read is one aligned word that begins inside a live block, though it may end past it.
pub spec fn Arena.is_word_of_live_block(self, address: Int, size: Int) -> Bool {
  size == 4 and address % 4 == 0 and @is_in_live_block(address, 1)
}

pub spec fn Arena.is_correct_read(self, address: Int, size: Int) -> Bool {
  @is_in_live_block(address, size) or @is_word_of_live_block(address, size)
}

// Whether a slot has a live block of zeros, with padding of zeros, as it was asked for.
pub spec fn Arena.holds_new(self, index: Int, owner: Int, size: Int, padding: Int) -> Bool {
  @block(index) is some(block)
    and block.owner == owner
    and block.size == size
    and block.padding == padding
    and not block.is_held
    and every byte in @contents(index) { byte == 0 }
}

// Whether a slot is ready for an owner's block, and nobody else can be given it.
pub spec fn Arena.is_taken(self, index: u32, owner: u32, size: Int) -> Bool {
  @slots.get(index) is some(slot)
    and slot.block() is none
    and slot.owner == owner
    and slot.end - slot.address >= size
    and not @is_listed(index)
}

spec fn Arena.is_listed(self, index: u32) -> Bool {
  any by_class in @pools {
    any pool in by_class { pool.vacant.has(index) }
  }
}

pub fn Arena.new(layout: u64, capacity: Capacity) -> Arena {
  claim every index: u32 { result.block(index) is none }
  claim result.is_clean()

  var rng = random.new(layout)
  key = rng.next()
  var arena = Arena { capacity, key, rng }
  arena.add_slot(first_address + 16 * (1 + arena.rng.below(16)))
  arena
}

fn Arena.bytes(self, index: u32) -> edit [u8] { @memory[@slots[index].address..@slots[index].end] }

// Takes a vacant slot of at least `size` bytes from one of the owner's pools. Returns none if there
// is no room for one. Owners are numbered from 0.
pub fn Arena.take_slot(edit self, owner: u32, size: Int) -> u32? {
  require size > 0
  claim @keeps_all(old self)
  claim @has_only_grown(old self)
  claim if result is some(index) { @is_taken(index, owner, size) }
  claim if (old self).is_clean() { @is_clean() }

  if size > @capacity { return none }
  (class, slot_size) = size_class(size)
  if owner >= @pools.size { @pools.grow_to(Int(owner) + 1, []) }
  if class >= @pools[owner].size { @pools[owner].grow_to(Int(class) + 1, Pool {}) }
  if 2 * @pools[owner][class].vacant.size <= @pools[owner][class].slot_count {
    @grow_pool(owner, class, slot_size)
  }

  // Slots are scattered, so each is fetched before its turn. Its bookkeeping comes a turn sooner
  // still, since that has its address.
  edit vacant = @pools[owner][class].vacant
  if vacant.size >= 3 {
    @slots.prefetch(vacant[vacant.size - 3])
    next = @slots[vacant[vacant.size - 2]]
    prefetch_slot_start(@memory, next.address)
    @memory.prefetch(Int(next.end) - 1)
  }

  vacant.pop()
}

// Puts a block of zeros, and its padding of zeros, in a slot that `take_slot` returned.
pub inline fn Arena.occupy(edit self, index: u32, size: Size, padding: Size, serial: u32) {
  proved require index < @slots.size
    and @is_taken(index, @slots[index].owner, size + padding + gap_size)
  claim @keeps_others(old self, index)
    and @holds_new(index, (old @slots)[index].owner, size, padding)
  claim if (old self).is_clean() { @is_clean() }

  @bytes(index)[..size + padding].fill(0)

  edit slot = @slots[index]
  slot.state = :live
  slot.size = u32(size)
  slot.spill = Spill {}
  slot.padding = u32(padding)
  slot.serial = serial
}

pub inline fn Arena.note_free(edit self, index: u32, freed_at: u32) {
  claim @keeps_others(old self, index) and @contents(index) == (old self).contents(index)
  claim @block(index) == (old self).block(index).map(block => Block { ..block, freed_at })
  claim if (old self).is_clean() { @is_clean() }

  edit slot = @slots[index]
  slot.was_freed = true
  slot.freed_at = freed_at
  slot.largest_freed = max(slot.largest_freed, slot.size)
}

// Keeps a block as it is, for the program to go on using.
pub fn Arena.hold(edit self, index: u32) {
  proved require @block(index) is not none
  claim @keeps_others(old self, index) and @contents(index) == (old self).contents(index)
  claim @block(index) == (old self).block(index).map(block => Block { ..block, is_held: true })
  claim if (old self).is_clean() { @is_clean() }

  @slots[index].state = :held
}

// Fills a block's slot with the pattern, and lets it be reused.
pub inline fn Arena.vacate(edit self, index: u32) {
  proved require @block(index) is not none
  claim @keeps_others(old self, index) and @block(index) is none
  claim if (old self).is_clean() { @is_clean() }

  @slots[index].state = :released
  @wipe(index)
  @return_slot(index)
}

// Puts a slot in its pool's list at a random place, which keeps the list shuffled.
fn Arena.return_slot(edit self, index: u32) {
  proved require @block(index) is none and not @is_listed(index)

  edit vacant = @pools[@slots[index].owner][@slots[index].class].vacant
  vacant.push(index)
  vacant.swap(@rng.below(vacant.size), vacant.size - 1)
}

// Finds the slot that starts at an address. A moat is never found.
pub fn Arena.slot_at(self, address: Int) -> u32? {
  claim if result is some(index) { index < @slots.size and @slots[index].address == address }

  // The address comes from a buggy program, and may be any number.
  claim never panics

  if not 0 <= address < @memory.size { return none }
  prefetch_slot_start(@memory, u32(address))
  region = try @region_of_page.get(address / page_size)
  offset = try u32.of(address - region.address)
  position = offset / region.slot_size
  if offset % region.slot_size != 0 or position >= region.slot_count { return none }
  region.first_slot + position
}

// Finds the slot or the moat that an address is in. Past the last one, it's the number of slots.
pub fn Arena.slot_around(self, address: u32) -> u32 {
  claim if address < @memory.size {
    @slots.get(result) is some(slot) and slot.address <= address < slot.end
  }

  if @region_of_page.get(address / page_size) is some(region) and address >= region.address {
    position = (address - region.address) / region.slot_size
    if position < region.slot_count { return region.first_slot + position }
  }

  u32(@slots.partition_point(slot => slot.end <= address))
}

// Returns false if the bytes start outside the memory, or would take it past its capacity.
pub fn Arena.write(edit self, address: Int, bytes: [u8]) -> Bool {
  claim every index: u32 { @block(index) == (old self).block(index) }
  claim if (old self).is_clean() and (old self).is_in_live_block(address, bytes.size) {
    @is_clean()
  }

  claim if result { @memory[address..address + bytes.size] == bytes }
  claim every at, byte in old @memory {
    (result and address <= at < address + bytes.size) or @memory[at] == byte
  }

  if not (first_address <= address <= @memory.size and @extend_to(address + bytes.size)) {
    return false
  }

  @memory[address..address + bytes.size].copy_from(bytes)
  true
}

// Makes sure that memory reaches to `end`, by adding a moat if it doesn't. Returns false if that
// would exceed the capacity.
fn Arena.extend_to(edit self, end: Int) -> Bool {
  if end <= @memory.size { return true }
  if end > @capacity - page_size { return false }
  @add_slot(end.round_up(page_size) - @memory.size)
  true
}

// Adds a region to a pool. Near the capacity it adds a smaller one, or none.
fn Arena.grow_pool(edit self, owner: u32, class: u8, slot_size: Int) {
  require slot_size > 0
  proved require slot_size >= gap_size and slot_size % 16 == 0 and slot_size == class_size(class)
  claim if (old self).is_clean() { @is_clean() }
  claim @keeps_all(old self) and @has_only_grown(old self)

  least = max(@pools[owner][class].slot_count / 4, (4096 / slot_size).clamp(2, 16))
  wanted = least + @rng.below(least / 2)
  room = (@capacity - @memory.size - moat_room) / slot_size

  // What's left of the capacity is kept for blocks that need it, and not spent on vacancies.
  slot_count = if wanted <= room / 2 {
    wanted
  } else if @pools[owner][class].vacant.is_empty() {
    min(wanted, max(room / 2, 1))
  } else {
    0
  }

  if not 0 < slot_count <= room { return }

  region = Region {
    address: u32(@memory.size),
    slot_size: u32(slot_size),
    first_slot: u32(@slots.size),
    slot_count: u32(slot_count),
  }

  @pools[owner][class].slot_count += slot_count
  for added in 0..slot_count {
    invariant @slots.size == region.first_slot + added
    invariant every index in region.first_slot..@slots.size {
      @slots[index].address == region.address + (index - region.first_slot) * slot_size
        and @slots[index].end == @slots[index].address + slot_size
    }

    invariant @keeps_all(old self) and @has_only_grown(old self)
    invariant if (old self).is_clean() { @is_clean() }

    index = u32(@slots.size)
    @add_slot(slot_size)
    @slots[index].owner = owner
    @slots[index].class = class
    @return_slot(index)
  }

  page_count = @memory.size.ceil_div(page_size)
  @region_of_page.grow_to(page_count, region)
  @add_slot((page_count + 1) * page_size + 16 * @rng.below(16) - @memory.size)
}

fn Arena.add_slot(edit self, size: Int) {
  proved require size >= gap_size and size % 16 == 0
  claim if (old self).is_clean() { @is_clean() }
  claim @keeps_all(old self)

  index = u32(@slots.size)
  @slots.push(Slot { address: u32(@memory.size), end: u32(@memory.size + size) })
  @memory.grow_by(size, 0)
  @wipe(index)
}

// Returns a size's class, and the size of that class's slots. They go up by 16 to 128 bytes, and
// then by four steps to each doubling.
fn size_class(size: Int) -> (u8, Int) {
  require 0 < size <= max_capacity
  claim result.1 == class_size(result.0) and result.1 >= max(size, gap_size) and result.1 % 16 == 0

  shift = max(u64(size - 1).bit_width() - 3, 4)
  steps = ((size - 1) >> shift) + 1
  (u8(4 * (shift - 4) + steps), steps << shift)
}

// The size of a class's slots. A moat's class is 0, and it may have any size.
spec fn class_size(class: Int) -> Int {
  if class <= 8 { 16 * class } else { (5 + (class - 9) % 4) << (5 + (class - 9) / 4) }
}
