// Where writes past a block's end have stopped, since a later write may carry one on.
//
// A write carries on from a stop if it begins there, or on the byte before, as appended text begins
// on its terminator. It then isn't the new write that it looks like.

import ./arena { Arena, Slot }
import ./evidence { DamageLog, Suspect }

// What a row of writes carries on, which is one of these or both.
pub data CarryOn {
  // The slot of the block whose tail it adds to. Text that's appended beyond its block's slot
  // doesn't otherwise show whose it is.
  tail_of: u32? = none,

  // Where it takes an overrun up. In a live block it may as well be a correct write, so the
  // overrun's length is in doubt. In a freed block, it isn't a late write.
  overrun_in: BlockKind? = none,
}

pub type BlockKind = live_block | freed_block

// What stopped at one address. Each part is forgotten at its own time, and the stop with the last.
type Stop {
  tail: TailEnd? = none,

  // Whether an overrun ended here, in a live block. This lasts until that block is freed.
  has_overrun: Bool = false,
}

// The tail of the block in slot `index` ends here, outside that slot. This lasts until that block
// is released or its tail stops elsewhere, or until another's stops here.
type TailEnd { index: u32, landed_in: Landing? }

// The block that was at a stop when it was made. Nothing is carried on inside a later one.
type Landing { kind: BlockKind, serial: u32 }

pub type Stops {
  by_address: Map<u32, Stop> = Map(),

  // By address, for an overrun that has been measured, the suspect that would have been logged had
  // its damage been in doubt. Most stops have none, and are quicker without room for it.
  if_carried_on: Map<u32, Suspect> = Map(),

  // By slot, the addresses in its live block at which overruns stopped, for forgetting them.
  in_live_blocks: Map<u32, List<u32>> = Map(),
}

pub fn Stops.new() -> Stops { Stops {} }

pub spec fn Stops.has_no_overrun(self) -> Bool {
  every _, stop in @by_address { not stop.has_overrun }
}

// What a row that begins at this address in a slot carries on. If that's an overrun which has been
// measured, it's logged again.
pub inline fn Stops.carry_on(edit self, slot: Slot, address: u32, edit log: DamageLog) -> CarryOn? {
  claim (old log.found).is_prefix_of(log.found)
  claim if (old self).has_no_overrun() { @has_no_overrun() and log.found == old log.found }

  if @by_address.is_empty() { none } else { @look_up(slot, address, edit log) }
}

fn Stops.look_up(edit self, slot: Slot, address: u32, edit log: DamageLog) -> CarryOn? {
  is_inside = slot.has_live_byte(address)
  var found = CarryOn {}, nearest_tail: TailEnd? = none
  for past in u32(0)..2 {
    stop = @by_address.get(address + past) else continue
    if nearest_tail is none { nearest_tail = stop.tail }
    if is_inside and stop.has_overrun {
      found.overrun_in = :live_block
      if @if_carried_on.swap_remove(address + past) is some(suspect) {
        log.add([suspect], is_direct: true)
      }
    }
  }

  // A tail can be added to anywhere but in a live block that came later.
  if nearest_tail is some(tail) {
    kind: BlockKind = if is_inside { :live_block } else { :freed_block }
    is_same_block = tail.landed_in == Landing { kind, serial: slot.serial }
    if is_same_block or not is_inside { found.tail_of = tail.index }
    if is_same_block and not is_inside { found.overrun_in = :freed_block }
  }

  if found.tail_of is none and found.overrun_in is none { none } else { found }
}

// Notes where an overrun has stopped, if that's in a live block or just at its end.
pub fn Stops.add_overrun(edit self, arena: Arena, end: u32, take if_carried_on: Suspect?) {
  index = arena.slot_around(end)
  slot = arena.slots.get(index) else return
  if not (slot.has_live_byte(end) or slot.has_live_byte(end - 1)) { return }

  edit stop = @by_address.get_or_insert(end, Stop {})
  if stop.has_overrun {
    @if_carried_on.swap_remove(end)
  } else {
    stop.has_overrun = true
    @in_live_blocks.get_or_insert(index, []).push(end)
  }

  if if_carried_on is some(suspect) { @if_carried_on[end] = suspect }
}

// Keeps a suspect to log if an overrun that stopped here turns out to be carried on.
pub fn Stops.keep_for_later(edit self, end: u32, take suspect: Suspect) {
  if @by_address.get(end) is some(stop) and stop.has_overrun { @if_carried_on[end] = suspect }
}

// Forgets the overruns that stopped in a block that's being freed.
pub inline fn Stops.forget_overruns(edit self, index: u32) {
  claim if (old self).has_no_overrun() { @has_no_overrun() }

  if @in_live_blocks.is_empty() { return }
  ends = @in_live_blocks.swap_remove(index) else return
  for end in ends {
    @if_carried_on.swap_remove(end)
    edit stop = @by_address[end]
    stop.has_overrun = false
    if stop.tail is none { @by_address.swap_remove(end) }
  }
}

// Notes that the tail of the block in this slot has stopped at `end`, and no longer at `earlier`. A
// write within the slot is that block's anyway, so a stop there isn't kept.
pub fn Stops.move_tail(edit self, arena: Arena, index: u32, earlier: u32, end: u32) {
  claim if (old self).has_no_overrun() { @has_no_overrun() }

  slot_end = arena.slots[index].end
  if earlier >= slot_end { @forget_tail(index, earlier) }
  if end >= slot_end {
    @by_address.get_or_insert(end, Stop {}).tail = TailEnd { index, landed_in: landing(arena, end) }
  }
}

fn landing(arena: Arena, address: u32) -> Landing? {
  slot = try arena.slots.get(arena.slot_around(address))
  if slot.state is :unused { return none }
  Landing {
    kind: if slot.state is :live { :live_block } else { :freed_block },
    serial: slot.serial,
  }
}

// Forgets that the tail of the block in this slot stopped here.
pub fn Stops.forget_tail(edit self, index: u32, end: u32) {
  claim if (old self).has_no_overrun() { @has_no_overrun() }

  var stop = @by_address.swap_remove(end) else return

  // Another block's tail may have stopped at the same address since.
  if stop.tail?.index == index { stop.tail = none }
  if stop.tail is not none or stop.has_overrun { @by_address[end] = stop }
}
