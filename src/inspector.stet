// Hands out and takes back the arena's slots, and checks their patterns as it does.
//
// The arena follows each stretch of damage to its end and repairs it, so that it's only counted
// once, and this decides what to log for it. If it's wholly the work of overruns and late writes
// that were seen as they were made, each of those is logged. Otherwise it's logged as one write,
// and the blocks that it merely ran over aren't suspected. Bad reads do no damage, and are logged
// apart as each row of them ends.

import ./arena {
  Arena, Block, Capacity, Slot, Span, State, Stretch, first_address, gap_size, reach,
}
import ./blame { Kind }
import ./evidence { Amount, Cause, DamageLog, Evidence, Profile, Sign, Site, Suspect }
import ./frees { FreeLog }
import ./late { LateLog, LateWrites, second_look }
import ./reads { ReadLog, ReadRow }
import ./writes { WriteLog }

type Tally {
  profile: Profile,
  free_log: FreeLog = FreeLog(),
  live: u32 = 0,

  // How many times a bug has struck a block that had a remedy for it, by the remedy's kind.
  strikes: [Size; 2] = [0; 2],

  // This is the site's clock. It wraps around, and only differences are used.
  frees: u32 = 0,
  recently_released: [u32; second_look] = [0; second_look],
}

pub type Inspector {
  pub readonly arena: Arena,
  pub readonly layout: u64,
  log: DamageLog = DamageLog(),
  writes: WriteLog = WriteLog(),
  late: LateLog = LateLog(),
  read_row: ReadRow = ReadRow.ended(),
  read_log: ReadLog = ReadLog(),

  // The slots whose blocks have had a remedy struck by a read, by the remedy's kind.
  struck_by_reads: [Set<u32>; 2] = [Set(), Set()],

  // Indexed by owner.
  tallies: List<Tally> = [],
}
  claim every tally in @tallies { tally.frees == tally.free_log.sizes.size % (1 << 32) }

  // A read can always look up its row's slot, and the site that has had a block there.
  claim @read_row.is_in(@arena)
  claim every slot in @arena.slots { slot.state is :unused or slot.owner < @tallies.size }

  // Damage that was logged is never forgotten.
  claim every method { (old @log.found).is_prefix_of(@log.found) }

// How a site has used the heap, as claims see it. `freed` has the size of each block that it freed.
pub spec data History { site: Site, live: Int, most_live: Int, freed: List<u32> }

pub spec fn Inspector.history(self, owner: Int) -> History? {
  tally = try @tallies.get(owner)
  History {
    site: tally.profile.site,
    live: tally.live,
    most_live: tally.profile.most_live,
    freed: tally.free_log.sizes,
  }
}

// Whether this block's size is all that has been added to its site's frees.
pub spec fn Inspector.has_logged_free(self, before: Inspector, block: Block) -> Bool {
  before.history(block.owner) is some(earlier)
    and @history(block.owner) is some(now)
    and now.freed.size == earlier.freed.size + 1
    and earlier.freed.is_prefix_of(now.freed)
    and now.freed[earlier.freed.size] == block.size
}

pub spec fn History.is_described_by(self, profile: Profile) -> Bool {
  profile.site == @site
    and profile.most_live == @most_live
    and profile.frees is some(frees)
    and frees.summarizes(@freed)
}

// Whether some evidence has a true profile of each of this run's sites.
pub spec fn Inspector.is_described_by(self, run: Evidence) -> Bool {
  every owner in 0..@owner_count() {
    @history(owner) is some(history)
      and any profile in run.profiles { history.is_described_by(profile) }
  }
}

// Whether some evidence is from this run's layout, and understates none of the damage that it
// found.
pub spec fn Inspector.is_covered_by(self, run: Evidence) -> Bool {
  run.layout == @layout and every found in @log.found {
    any entry in run.damage { evidence.covers(entry, found) }
  }
}

pub spec fn Inspector.owner_count(self) -> Int { @tallies.size }

// Whether every site but one has the history that it had before.
pub spec fn Inspector.keeps_histories(self, before: Inspector, changed: Int) -> Bool {
  @owner_count() == before.owner_count() and every owner in 0..@owner_count() {
    owner == changed or @history(owner) == before.history(owner)
  }
}

// Whether there's no damage and no bad read, either logged or waiting to be found.
pub spec fn Inspector.is_undamaged(self) -> Bool {
  @arena.is_clean()
    and @writes.is_quiet()
    and @late.is_quiet()
    and @log.found.size == 0
    and @read_row.is_good(@arena)
    and @read_log.is_empty()
}

// Whether all that has happened is that reads were noted.
pub spec fn Inspector.has_only_read(self, before: Inspector) -> Bool {
  identical(@arena, before.arena)
    and identical(@writes, before.writes)
    and identical(@late, before.late)
    and identical(@log, before.log)
    and @keeps_histories(before, -1)
}

// Whether all that has happened is that damage was logged and repaired.
pub spec fn Inspector.has_only_looked(self, before: Inspector) -> Bool {
  @arena.is_repair_of(before.arena) and @keeps_histories(before, -1)
}

pub fn Inspector.new(layout: u64, capacity: Capacity) -> Inspector {
  claim result.is_undamaged()

  Inspector { arena: Arena(layout, capacity), layout }
}

// Returns the site's number among the arena's owners.
pub fn Inspector.add_site(edit self, site: Site) -> u32 {
  @tallies.push(Tally { profile: Profile { site } })
  u32(@tallies.size - 1)
}

pub fn Inspector.strikes(self, owner: u32, kind: Kind) -> Size {
  @tallies[owner].strikes[Int(kind)]
}

// Returns the slot of a new block of zeros, or none if there's no room. Its padding is zeros too,
// so that it ends a string that has no terminator.
pub fn Inspector.allocate(edit self, owner: u32, size: Size, padding: Size) -> u32? {
  claim if (old self).is_undamaged() { @is_undamaged() }
  claim if result is some(index) {
    (old @arena).block(index) is none
      and @arena.keeps_others(old @arena, index)
      and @arena.holds_new(index, owner, size, padding)
  } else {
    @arena.keeps_all(old @arena)
  }

  claim @keeps_histories(old self, owner)
  claim @history(owner) == (old self).history(owner).map(before => if result is none {
    before
  } else {
    History { ..before, live: before.live + 1, most_live: max(before.most_live, before.live + 1) }
  })

  index = try @arena.take_slot(owner, size + padding + gap_size)
  @writes.end_row(@arena)
  @end_read_row()
  @check(index)

  edit tally = @tallies[owner]
  @arena.occupy(index, size, padding, u32.wrap(tally.profile.block_count))
  tally.live += 1
  tally.profile.block_count += 1
  tally.profile.most_live = max(tally.profile.most_live, tally.live)
  tally.profile.largest = max(tally.profile.largest, u32(size))
  index
}

// Notes that the program has freed a live block, which then has to be held or released.
pub fn Inspector.retire(edit self, index: u32) {
  proved require @arena.block(index) is not none
  spec slot = (old @arena).slots[index]
  claim if (old self).is_undamaged() { @is_undamaged() }
  claim @keeps_histories(old self, slot.owner)
  claim @history(slot.owner) == (old self).history(slot.owner)
    .map(before => History { ..before, live: before.live - 1, freed: before.freed + [slot.size] })

  claim @arena.keeps_others(old @arena, index)
  claim @arena.contents(index) == (old @arena).contents(index)
  claim @arena.block(index) == (old @arena).block(index)
    .map(block => Block { ..block, freed_at: @tallies[block.owner].frees })

  @check(index)
  @writes.note_free(index)

  edit tally = @tallies[@arena.slots[index].owner]
  tally.live -= 1
  tally.frees +%= 1
  tally.free_log.add(@arena.slots[index].size)
  @arena.note_free(index, tally.frees)
}

// Keeps a retired block as it is, for the program to go on using.
pub fn Inspector.hold(edit self, index: u32) {
  proved require @arena.block(index) is not none

  @arena.hold(index)
}

// Fills a retired block with the pattern, and lets its slot be reused.
pub fn Inspector.release(edit self, index: u32) {
  proved require @arena.block(index) is not none
  claim @arena.keeps_others(old @arena, index) and @arena.block(index) is none
  claim @keeps_histories(old self, -1)
  claim if (old self).is_undamaged() { @is_undamaged() }

  if @arena.slots[index].state is :held {
    @check(index)
    @check_late(index, :held)
  }

  slot = @arena.slots[index]
  earlier = replace(edit @tallies[slot.owner].recently_released[slot.freed_at % second_look], index)
  @arena.vacate(index)
  @writes.note_release(index)
  for edit struck in @struck_by_reads {
    if not struck.is_empty() { struck.swap_remove(index) }
  }

  if @arena.slots[earlier].state is :released { @check(earlier) }
}

// Passes on the program's own write, which may land anywhere.
pub fn Inspector.write(edit self, address: Int, bytes: [u8]) -> Bool {
  is_in_heap = @arena.write(address, bytes)
  if bytes.is_empty() or not first_address <= address <= @arena.capacity - bytes.size {
    return is_in_heap
  }

  written = Span { start: u32(address), end: u32(address + bytes.size) }
  if not is_in_heap {
    @writes.add_fault(@arena, written)
    return false
  }

  @writes.add(@arena, written, edit @log)
  if not @writes.is_plain() { @follow_write(written) }
  true
}

fn Inspector.follow_write(edit self, written: Span) {
  proved require written.start < written.end

  @writes.follow(@arena, written, edit @late)
  if not @writes.is_inside_block() { @arena.note_padding_writes(written) }
  if @writes.stray_origin() is some(index) and @arena.slots[index].was_freed {
    @late.note_wait(index, u32(@age(index)))
  }
}

// Notes the program's own read, which may run off the end of the heap.
pub inline fn Inspector.note_read(edit self, address: Int, size: Size) {
  claim @has_only_read(old self)
  claim if (old self).is_undamaged() and @arena.is_correct_read(address, size) { @is_undamaged() }

  if size == 0 or not first_address <= address <= @arena.capacity - size { return }
  if address != @read_row.end {
    if address >= @arena.memory.size { return }
    @end_read_row()
    @read_row = ReadRow(@arena, u32(address))
  }

  @read_row.extend(@arena, @writes.tails, u32(address + size))
}

// This has to come before a block is allocated or freed, since the row is judged by its slot.
pub inline fn Inspector.end_read_row(edit self) {
  claim @has_only_read(old self)
  claim if (old self).is_undamaged() { @is_undamaged() }

  if @read_row.may_strike() { @log_read_row() }
  @read_row = ReadRow.ended()
}

fn Inspector.log_read_row(edit self) {
  if @read_row.is_bad() { @read_log.add(@read_row_bugs()) }
  @count_read_strikes()
}

// Reads strike once for each block and remedy, so a row can be counted before it has ended.
fn Inspector.count_read_strikes(edit self) {
  claim @has_only_read(old self)

  index = @read_row.index
  for kind in Kind.all {
    if @read_row.strikes(@arena.slots[index], kind) and @struck_by_reads[Int(kind)].add(index) {
      @count_strike(index, kind)
    }
  }
}

// A row that begins in a held block and overruns it has both kinds of bug.
fn Inspector.read_row_bugs(self) -> List<Suspect> {
  index = @read_row.index
  slot = @arena.slots[index]
  var bugs = List<Suspect>()
  if @read_row.is_early_free(slot) {
    bugs.push(@suspect(slot, :stale_read(@read_row.start - slot.address), delay_for(@age(index))))
  }

  if @read_row.overrun(slot) is some(overrun) {
    bugs.push(@suspect(slot, :overrun(overrun.offset), overrun.length))
  }

  bugs
}

// How many more blocks its site has freed since a block in this slot was last freed.
pub fn Inspector.age(self, index: u32) -> Int {
  claim if @arena.block(index) is some(block) {
    @history(block.owner) is some(history)
      and result == (history.freed.size - block.freed_at).floor_mod(1 << 32)
  }

  @tallies[@arena.slots[index].owner].frees -% @arena.slots[index].freed_at
}

// A second free shows that the first one came too soon.
pub fn Inspector.log_second_free(edit self, index: u32) {
  claim @has_only_looked(old self)

  slot = @arena.slots[index]
  if slot.state is :held { @count_strike(index, :delay) }
  @log.add([@suspect(slot, :second_free, delay_for(@age(index)))], is_direct: true)
}

pub fn Inspector.check_all(edit self) {
  claim if (old self).is_undamaged() { @is_undamaged() }
  claim @has_only_looked(old self)

  if @read_row.may_strike() { @count_read_strikes() }
  for index in 0..u32(@arena.slots.size) {
    @trace(index)
    @check_late(index, :held)
  }
}

// All that has been found so far.
pub fn Inspector.evidence(self) -> Evidence {
  claim @is_covered_by(result) and @is_described_by(result)
  claim result.profiles.size == @owner_count()
  claim if @is_undamaged() { result.damage_count() == 0 and result.bad_read_count() == 0 }

  // The last row of reads may yet go on, so it's only added to a copy.
  var read_log = copy @read_log
  if @read_row.is_bad() { read_log.add(@read_row_bugs()) }

  Evidence {
    layout: @layout,
    damage: @log.damage(),
    reads: read_log.reads(),
    profiles: @tallies.map(tally => Profile { ..tally.profile, frees: tally.free_log.frees() }),
  }
}

// Checks a slot that's about to change hands. That includes the end of the slot before it, since an
// overrun from there may have stopped inside this slot's block, where there's no pattern.
inline fn Inspector.check(edit self, index: u32) {
  claim if (old self).is_undamaged() { @is_undamaged() }
  claim @has_only_looked(old self)

  if not @arena.is_intact(index)
      or @arena.is_entered(index)
      or @writes.has_overrun(index)
      or @late.has_writes(index) {
    @investigate(index)
  }
}

fn Inspector.investigate(edit self, index: u32) {
  claim @has_only_looked(old self)

  var origin = index
  while @arena.is_entered(origin) { origin -= 1 }
  for damaged in origin..=index { @trace(damaged) }
}

// Logs any late writes to a slot's block, if it's in this state. A released block's are logged
// whenever it's traced. A held block's wait as long as they can, since its age is their need.
fn Inspector.check_late(edit self, index: u32, state: State) {
  claim if (old self).is_undamaged() { @is_undamaged() }
  claim @has_only_looked(old self)

  if @arena.slots[index].state == state and @late.take_writes(index) is some(late) {
    @log_late(index, late)
  }
}

// Logs a freed block's late writes as one piece of damage.
fn Inspector.log_late(edit self, index: u32, late: LateWrites) {
  claim @has_only_looked(old self)

  // A delay that worked needs no margin. One would double it each time that it was learned again.
  slot = @arena.slots[index]
  need = if slot.state is :held { @age(index) + 1 } else { @delay_for_write(index) }
  offsets = @late.offsets_to_log(slot.owner, late)
  var suspects = offsets.map(offset => @suspect(slot, :stale_write(offset), need))
  if slot.state is :held {
    @count_strike(index, :delay)
    suspects.push(@suspect(slot, :held_write, need))
  } else {
    jump = Span { start: slot.address + offsets[0], end: late.end }
    for _, nearby in late.live_nearby { suspects.push(@overrun_by(nearby, jump)) }
  }

  @log.add(suspects, is_direct: true)
}

// Logs and repairs any damage that starts in this slot.
fn Inspector.trace(edit self, origin: u32) {
  claim if (old self).is_undamaged() { @is_undamaged() }
  claim @has_only_looked(old self)

  stretch = @arena.repair_stretch(origin) else {
    // A write can happen to leave the pattern as it was.
    if @writes.take_overrun(origin) is some(end) { @log_overrun(origin, end) }
    @check_late(origin, :released)
    return
  }

  if @writes.take_doubt(stretch) { @log_as_one_write(stretch) } else { @log_each_write(stretch) }
}

// Logs the overruns and the late writes that a stretch of damage is wholly the work of.
fn Inspector.log_each_write(edit self, stretch: Stretch) {
  claim @has_only_looked(old self)

  origin = @arena.slots[stretch.first]
  for index in stretch.first..=stretch.last {
    @check_late(index, :released)
    end = @writes.take_overrun(index) else continue
    @log_overrun(index, end)
    if origin.has_block() {
      @writes.keep_for_later(end, @overrun_by(origin, stretch.span))
    }
  }
}

// Damage that's in doubt counts as one write, which stands for the overruns that end within it, and
// for what was written in the released blocks that it ran over.
fn Inspector.log_as_one_write(edit self, stretch: Stretch) {
  claim @has_only_looked(old self)

  if @late.take_as_one(@arena, stretch) is some(late) {
    @log_late(stretch.first, late)
  } else {
    @accuse(stretch)
  }

  for index in stretch.first..=stretch.last {
    end = @writes.take_overrun(index) else continue
    if end > stretch.span.end { @log_overrun(index, end) }
  }
}

// Logs an overrun whose block and end are known, and so has no other suspect.
fn Inspector.log_overrun(edit self, index: u32, end: u32) {
  claim @has_only_looked(old self)

  slot = @arena.slots[index]
  if slot.is_padded() { @count_strike(index, :pad) }
  @log.add([@overrun_by(slot, Span { start: slot.block_end(), end })], is_direct: true)
}

// Logs the ways in which a stretch of damage could have come about.
fn Inspector.accuse(edit self, stretch: Stretch) {
  claim @has_only_looked(old self)

  (origin, damage) = (stretch.first, stretch.span)
  slot = @arena.slots[origin]
  offset = damage.start - slot.address
  stale_write: Sign = :stale_write(offset)
  var suspects = List<Suspect>()
  match slot.state {
    :unused => {}
    :released => suspects.push(@suspect(slot, stale_write, @delay_for_write(origin)))
    :live | :held => {
      suspects.push(@overrun_by(slot, damage))
      if slot.is_padded() { @count_strike(origin, :pad) }

      // What's now a gap may have been part of an earlier, larger block.
      if slot.was_freed and offset < @tallies[slot.owner].profile.largest {
        suspects.push(Suspect {
          ..@suspect(slot, stale_write, @delay_for_write(origin)),
          blocks: [],
        })
      }
    }
  }

  // Damage that starts right where a block or its spill ends is too telling to have come from afar.
  if not (slot.has_block() and stretch.is_at_edge) {
    for index in reverse origin.saturating_sub(reach)..origin {
      nearby = @arena.slots[index]
      if nearby.state is not :unused { suspects.push(@overrun_by(nearby, damage)) }
    }
  }

  @log.add(suspects, is_direct: slot.has_block() or offset < slot.size)
}

fn Inspector.count_strike(edit self, index: u32, kind: Kind) {
  @tallies[@arena.slots[index].owner].strikes[Int(kind)].increment_capped()
}

fn Inspector.overrun_by(self, slot: Slot, damage: Span) -> Suspect {
  @suspect(slot, :overrun(damage.start - slot.block_end()), damage.end - slot.block_end())
}

// This takes a slot and not its index, since a late write keeps its neighbors as they were.
fn Inspector.suspect(self, slot: Slot, sign: Sign, need: Amount) -> Suspect {
  cause = Cause { site: @tallies[slot.owner].profile.site, sign }
  Suspect { cause, need, blocks: [slot.serial] }
}

// The delay for a write to a slot, which may have been made long before it's found.
fn Inspector.delay_for_write(self, index: u32) -> Amount {
  delay_for(@late.wait(index, @age(index)))
}

// Twice the delay that would have kept a block for this many more frees. The margin is for an
// address that's from an earlier block in the slot, or that the program will use again.
fn delay_for(wait: Int) -> Amount { 2 * (wait + 1) }
