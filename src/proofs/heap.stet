// The terms of the heap's claims, which tie its budget to the blocks that it really has.

part of mendheap

// What the table says to do for one site and one kind of bug.
spec fn is_dose(dose: Dose?, target: Target, entries: Map<Target, Size>, budget: Budget) -> Bool {
  entry = entries.get(target) else return dose is none
  dose is some(given)
    and given.entry == entry
    and budget.accounts.get(entry) is some(account)
    and given.amount == account.remedy.amount
}

spec fn is_admitted(dose: Dose?, budget: Budget) -> Bool {
  dose is some(given) and budget.accounts.get(given.entry) is some(account) and account.is_admitted
}

// Whether a block has no remedy but those that its site was given, and has all of any pad.
spec fn Treatment.allows(self, block: Block, budget: Budget) -> Bool {
  (block.padding == 0 or (is_admitted(@pad, budget) and @pad?.amount == block.padding))
    and (not block.is_held or is_admitted(@delay, budget))
}

// What a remedy is really taking. A site that has no owner has never had a block.
spec fn space_of(kind: Kind, owner: u32?, arena: Arena) -> Int {
  number = owner else return 0
  total(arena, if kind is :pad { :padding_of(number) } else { :held_by(number) })
}

spec fn MendHeap.block(self, index: Int) -> Block? { @inspector.arena.block(index) }

spec fn MendHeap.is_in_heap(self, address: Int, size: Int) -> Bool {
  address >= first_address and address + size <= @inspector.arena.memory.size
}

// A new heap is undamaged, and each call that a correct program can make is claimed to keep it so.
spec fn MendHeap.is_undamaged(self) -> Bool { @inspector.is_undamaged() }

spec fn MendHeap.site_of(self, block: Block) -> Site? { @inspector.history(block.owner)?.site }

// Whether a block is from a remedy's site, and the remedy is of this kind.
spec fn MendHeap.is_for(self, remedy: Remedy, kind: Kind, block: Block) -> Bool {
  remedy.kind == kind and @site_of(block) == remedy.site
}

// How many blocks its site has freed since a held block was freed. It wraps, as the site's clock
// does.
spec fn MendHeap.wait(self, block: Block) -> Int {
  history = @inspector.history(block.owner) else return 0
  (history.freed.size - block.freed_at).floor_mod(1 << 32)
}

// Whether a block that was live is now held, or else has gone, with any delay noted as left out.
spec fn MendHeap.is_freed(self, index: Int, block: Block, before: Budget) -> Bool {
  if @block(index) is some(now) { return now.is_held }
  every entry, account in before.accounts {
    if @is_for(account.remedy, :delay, block) {
      @budget.accounts.get(entry) is some(after) and after.skipped > account.skipped
    }
  }
}

// Whether all that has happened is that some of an owner's held blocks, which were due, were let
// go.
spec fn MendHeap.has_only_released(self, before: MendHeap, owner: u32, delay: Dose) -> Bool {
  @inspector.keeps_histories(before.inspector, -1)
    and @budget.follows(before.budget)
    and @has_doses_of(before)
    and (not before.is_undamaged() or @is_undamaged())
    and every index: u32 {
      if @block(index) == before.block(index) {
        @inspector.arena.contents(index) == before.inspector.arena.contents(index)
      } else {
        @block(index) is none
          and before.block(index) is some(block)
          and block.is_held
          and block.owner == owner
          and before.wait(block) + 1 >= delay.amount
      }
    }
}

spec fn Treatment.padding(self) -> Int { @pad?.amount else 0 }

spec fn account_of(dose: Dose?, budget: Budget) -> Account? {
  budget.accounts.get((try dose).entry)
}

// Whether an admitted pad has only been left out of a block if its space was too little for the
// most blocks that its site has had at once.
spec fn Treatment.pads_in_full(self, history: History, budget: Budget) -> Bool {
  account = account_of(@pad, budget) else return true
  not account.is_admitted
    or account.skipped == 0
    or account.remedy.space < account.remedy.amount * history.most_live
}

// The same for a delay, and the blocks that its site has freed. A site's clock wraps at 2^32, so a
// longer delay never ends.
spec fn Treatment.delays_in_full(self, history: History, budget: Budget) -> Bool {
  account = account_of(@delay, budget) else return true
  not account.is_admitted
    or account.skipped == 0
    or account.remedy.amount > 1 << 32
    or account.remedy.space < delay_takes(history.freed, account.remedy.amount, @padding())
}

// Whether `holding` describes the blocks that are in the queue.
spec fn Treatment.describes_queue(self, arena: Arena) -> Bool {
  @holding.size == @held.size and every at, index in @held {
    arena.block(index) is some(block)
      and block.freed_at == @holding[at].nth % (1 << 32)
      and block.size + block.padding + gap_size == @holding[at].cost
  }
}

// Whether a delay is charged just for blocks from among its site's last frees, leaving out the
// oldest `early` of those.
spec fn Treatment.holds_last(self, history: History, budget: Budget, early: Int) -> Bool {
  account = account_of(@delay, budget) else return true
  account.space == @holding.sum(each => each.cost)
    and (account.remedy.amount > 1 << 32
      or are_frees_after(
        @holding,
        history.freed.size - account.remedy.amount + early,
        history.freed,
        @padding(),
      ))
}

spec fn MendHeap.has_doses_of(self, before: MendHeap) -> Bool {
  @treatments.size == before.treatments.size and every owner, treatment in before.treatments {
    @treatments[owner].pad == treatment.pad and @treatments[owner].delay == treatment.delay
  }
}

// What a slot's site would be holding, if it freed that slot's block and held it too.
spec fn MendHeap.holding_with(self, slot: Slot) -> [Held] {
  history = @inspector.history(slot.owner) else return []
  treatment = @treatments.get(slot.owner) else return []
  treatment.holding
    + [Held { nth: history.freed.size + 1, cost: slot.size + slot.padding + gap_size }]
}

// Once the blocks that are due have gone, holding one more costs no more than the run would take.
proof fn is_affordable(heap: MendHeap, slot: Slot) {
  require slot.owner < heap.treatments.size
    and slot.padding <= heap.treatments[slot.owner].padding()

  spec treatment = heap.treatments[slot.owner]
  spec freed = heap.inspector.history(slot.owner)?.freed else []

  require heap.inspector.history(slot.owner) is some(history)
    and treatment.holds_last(history, heap.budget, 1)

  claim if treatment.delay is some(delay) and delay.amount <= 1 << 32 {
    spec takes = delay_takes(freed + [slot.size], delay.amount, treatment.padding())
    delay_takes(freed, delay.amount, treatment.padding()) <= takes
      and heap.holding_with(slot).sum(each => each.cost) <= takes
      and are_frees_after(
        heap.holding_with(slot),
        freed.size + 1 - delay.amount,
        freed + [slot.size],
        treatment.padding(),
      )
  }

  if treatment.delay is some(delay) and delay.amount <= 1 << 32 {
    takes_no_less(freed, slot.size, delay.amount, treatment.padding())
    costs_at_most(heap.holding_with(slot), delay.amount, freed + [slot.size], treatment.padding())
  }
}

// If only one site's accounts have changed, the other sites' doses have the accounts that they had.
proof fn keeps_other_accounts(heap: MendHeap, budget: Budget, changed: u32) {
  require every entry, account in heap.budget.accounts {
    heap.owners.get(account.remedy.site) == changed or budget.accounts.get(entry) == account
  }

  claim every owner, treatment in heap.treatments {
    owner == changed
      or (account_of(treatment.pad, budget) == account_of(treatment.pad, heap.budget)
        and account_of(treatment.delay, budget) == account_of(treatment.delay, heap.budget))
  }
}
