// Where writes past a block's end have stopped, since a later write may carry one on.
//
// A write carries on from a stop if it begins there, or on the byte before, as appended text begins
// on its terminator. It then isn't the new write that it looks like.

import ./arena { Arena, Slot }
import ./evidence { DamageLog, Suspect }

// What a row of writes carries on, which is one of these or both.
pub data CarryOn {
  // The slot of the block whose tail it adds to. Text that's appended beyond its block's slot
  // doesn't otherwise show whose it is.
  tail_of: u32? = none,

  // Where it takes an overrun up. In a live block it may as well be a correct write, so the
  // overrun's length is in doubt. In a freed block, it isn't a late write.
  overrun_in: BlockKind? = none,
}

pub type BlockKind = live_block | freed_block

// What stopped at one address. Each part is forgotten at its own time, and the stop with the last.
type Stop { tail: TailEnd? = none, overrun: OverrunEnd? = none }

// The tail of the block in slot `index` ends here, outside that slot. This lasts until that block
// is released or its tail stops elsewhere, or until another's stops here.
type TailEnd { index: u32, landed_in: Landing? }

// The block that was at a stop when it was made. Nothing is carried on inside a later one.
type Landing { kind: BlockKind, serial: u32 }

// An overrun ended here, in a live block. This lasts until that block is freed. Once the overrun
// has been measured, it has the suspect that would have been logged had its damage been in doubt.
// That's boxed, since most stops have none.
type OverrunEnd { if_carried_on: Box<Suspect>? }

pub type Stops {
  by_address: Map<u32, Stop> = Map(),

  // By slot, the addresses in its live block at which overruns stopped, for forgetting them.
  in_live_blocks: Map<u32, List<u32>> = Map(),
}

pub fn Stops.new() -> Stops { Stops {} }

pub spec fn Stops.has_no_overrun(self) -> Bool {
  every _, stop in @by_address { stop.overrun is none }
}

// What a row that begins at this address in a slot carries on. If that's an overrun which has been
// measured, it's logged again.
pub inline fn Stops.carry_on(edit self, slot: Slot, address: u32, edit log: DamageLog) -> CarryOn? {
  claim (old log.found).is_prefix_of(log.found)
  claim if (old self).has_no_overrun() { @has_no_overrun() and log.found == old log.found }

  if @by_address.is_empty() { none } else { @look_up(slot, address, edit log) }
}

fn Stops.look_up(edit self, slot: Slot, address: u32, edit log: DamageLog) -> CarryOn? {
  is_inside = slot.has_live_byte(address)
  var found = CarryOn {}, nearest_tail: TailEnd? = none
  for past in u32(0)..2 {
    edit stop = @by_address.get(address + past) else continue
    if nearest_tail is none { nearest_tail = stop.tail }
    if is_inside and edit stop.overrun is some(overrun) {
      found.overrun_in = :live_block
      if overrun.if_carried_on.take() is some(kept) { log.add([take kept.value], is_direct: true) }
    }
  }

  // A tail can be added to anywhere but in a live block that came later.
  if nearest_tail is some(tail) {
    kind: BlockKind = if is_inside { :live_block } else { :freed_block }
    is_same_block = tail.landed_in == Landing { kind, serial: slot.serial }
    if is_same_block or not is_inside { found.tail_of = tail.index }
    if is_same_block and not is_inside { found.overrun_in = :freed_block }
  }

  if found.tail_of is none and found.overrun_in is none { none } else { found }
}

// Notes where an overrun has stopped, if that's in a live block or just at its end.
pub fn Stops.add_overrun(edit self, arena: Arena, end: u32, take if_carried_on: Suspect?) {
  index = arena.slot_around(end)
  slot = arena.slots.get(index) else return
  if not (slot.has_live_byte(end) or slot.has_live_byte(end - 1)) { return }

  edit stop = @by_address.get_or_insert(end, Stop {})
  if stop.overrun is none { @in_live_blocks.get_or_insert(index, []).push(end) }
  stop.overrun = OverrunEnd { if_carried_on: if_carried_on.map(suspect => Box.of(suspect)) }
}

// Keeps a suspect to log if an overrun that stopped here turns out to be carried on.
pub fn Stops.keep_for_later(edit self, end: u32, take suspect: Suspect) {
  edit stop = @by_address.get(end) else return
  if edit stop.overrun is some(overrun) { overrun.if_carried_on = Box.of(suspect) }
}

// Forgets the overruns that stopped in a block that's being freed.
pub inline fn Stops.forget_overruns(edit self, index: u32) {
  claim if (old self).has_no_overrun() { @has_no_overrun() }

  if @in_live_blocks.is_empty() { return }
  ends = @in_live_blocks.swap_remove(index) else return
  for end in ends {
    edit stop = @by_address[end]
    stop.overrun = none
    if stop.tail is none { @by_address.swap_remove(end) }
  }
}

// Notes that the tail of the block in this slot has stopped at `end`, and no longer at `earlier`. A
// write within the slot is that block's anyway, so a stop there isn't kept.
pub fn Stops.move_tail(edit self, arena: Arena, index: u32, earlier: u32, end: u32) {
  claim if (old self).has_no_overrun() { @has_no_overrun() }

  slot_end = arena.slots[index].end
  if earlier >= slot_end { @forget_tail(index, earlier) }
  if end >= slot_end {
    @by_address.get_or_insert(end, Stop {}).tail = TailEnd { index, landed_in: landing(arena, end) }
  }
}

fn landing(arena: Arena, address: u32) -> Landing? {
  slot = try arena.slots.get(arena.slot_around(address))
  match slot.state {
    :unused => none
    :live => Landing { kind: :live_block, serial: slot.serial }
    :held | :released => Landing { kind: :freed_block, serial: slot.serial }
  }
}

// Forgets that the tail of the block in this slot stopped here.
pub fn Stops.forget_tail(edit self, index: u32, end: u32) {
  claim if (old self).has_no_overrun() { @has_no_overrun() }

  // Another block's tail may have stopped at the same address since.
  edit stop = @by_address.get(end) else return
  if stop.tail?.index != index { return }
  stop.tail = none
  if stop.overrun is none { @by_address.swap_remove(end) }
}
