// A learned table's spaces are budget enough for the work that it was learned from.

part of mendheap

// `heap` is a later run. So far, each of its sites has freed the same sizes in the same order as in
// the run that gave `repeated`, and has had as many blocks at once.
pub proof fn learned_budget_is_enough(heap: MendHeap, runs: [Evidence], repeated: Evidence) {
  require runs.has(repeated) and heap.inspector.is_described_by(repeated)
  claim if learn(runs) returns learned and heap.has_room_for(learned.table) {
    every account in heap.budget.accounts { account.is_admitted and account.skipped == 0 }
  }

  if learn(runs) returns learned and heap.has_room_for(learned.table) {
    nothing_is_skipped(heap, learned.table, profiles_of(runs), repeated)
  }
}

// Whether the heap has this table and the sum of its spaces, and nothing is past what it can count.
spec fn MendHeap.has_room_for(self, table: Table) -> Bool {
  @budget.accounts.map(account => account.remedy) == table.remedies()
    and table.remedies().sum(remedy => remedy.space) <= @budget.limit
    and (every remedy in table.remedies() {
      remedy.space < max_capacity and remedy.amount <= 1 << 32
    })
    and every owner in 0..@treatments.size {
      (@inspector.history(owner)?.freed.size else 0) <= 1 << 48
    }
}

proof fn nothing_is_skipped(heap: MendHeap, table: Table, profiles: [Profile], repeated: Evidence) {
  require heap.has_room_for(table) and heap.inspector.is_described_by(repeated)
  require every profile in profiles_of([repeated]) { profiles.has(profile) }
  require every remedy in table.remedies() {
    is_priced(remedy, table.padding(remedy.site), profiles)
  }

  claim every account in heap.budget.accounts { account.is_admitted and account.skipped == 0 }

  prove every account in heap.budget.accounts { account.is_admitted }
  prove every entry, account in heap.budget.accounts { account.skipped == 0 } by {
    spec remedy = account.remedy
    prove remedy == table.remedies()[entry]
    if heap.owners.get(remedy.site) is some(owner)
        and heap.inspector.history(owner) is some(history) {
      spec treatment = heap.treatments[owner]
      same_padding(heap, table, owner, remedy.site)
      prove any profile in profiles { history.is_described_by(profile) }
      if profiles.first_where(profile => history.is_described_by(profile)) is some(profile) {
        prove is_enough(remedy, treatment.padding(), profile)
        prove if remedy.kind is :delay {
          remedy.space >= delay_takes(history.freed, remedy.amount, treatment.padding())
        }
      }
    }
  }
}

proof fn same_padding(heap: MendHeap, table: Table, owner: u32, site: Site) {
  require heap.has_room_for(table) and heap.owners.get(site) == owner
  claim heap.treatments[owner].padding() == table.padding(site)
}
