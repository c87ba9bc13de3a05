// The terms of the heap's claims, which tie its budget to the blocks that it really has.

part of mendheap

// What the table says to do for one site and one kind of bug.
spec fn is_dose(dose: Dose?, target: Target, entries: Map<Target, Size>, budget: Budget) -> Bool {
  entry = entries.get(target) else return dose is none
  dose is some(given)
    and given.entry == entry
    and budget.accounts.get(entry) is some(account)
    and given.amount == account.remedy.amount
}

spec fn is_admitted(dose: Dose?, budget: Budget) -> Bool {
  dose is some(given) and budget.accounts.get(given.entry) is some(account) and account.is_admitted
}

// Whether a block has no remedy but those that its site was given, and has all of any pad.
spec fn Treatment.allows(self, block: Block, budget: Budget) -> Bool {
  (block.padding == 0 or (is_admitted(@pad, budget) and @pad?.amount == block.padding))
    and (not block.is_held or is_admitted(@delay, budget))
}

// What a remedy is really taking. A site that has no owner has never had a block.
spec fn space_of(kind: Kind, owner: u32?, arena: Arena) -> Int {
  number = owner else return 0
  total(arena, if kind is :pad { :padding_of(number) } else { :held_by(number) })
}
