// Shares out the space budget among a table's remedies, and keeps count of how each is used.
//
// A remedy is admitted if the space that it's expected to need can be set aside for it. If it needs
// more in this run, it can borrow what nobody was promised, but never another remedy's share.

import ./remedies { Remedy }

// One remedy's use of the budget in this run.
pub data Account {
  remedy: Remedy,

  // False if it didn't fit the budget at the start, and so was never applied.
  is_admitted: Bool,

  // How many blocks got the remedy, and how many went without it for lack of space.
  applied: Size = 0,
  skipped: Size = 0,

  // The bytes that it's taking now.
  space: Size = 0,
}

fn Account.share(self) -> Size {
  if @is_admitted { @remedy.space } else { 0 }
}

// The part of the budget that no other remedy can have, if this one takes `space` bytes.
fn Account.claimed(self, space: Int) -> Int { max(@share(), space) }

pub type Budget {
  pub readonly limit: Size,

  // One for each of the table's remedies, in the same order.
  pub readonly accounts: List<Account>,

  // The most space that the remedies have taken at once.
  pub readonly peak: Size = 0,

  // The space that they're taking now.
  pub readonly taken: Size = 0,
  spare: Size,
}
  // Remedies never exceed the budget.
  claim @accounts.sum(account => account.space) <= @peak <= @limit
  claim @taken == @accounts.sum(account => account.space)
  claim @spare + @accounts.sum(account => account.claimed(account.space)) == @limit

  // If there's room for all of the remedies, they're all admitted.
  claim if @accounts.sum(account => account.remedy.space) <= @limit {
    every account in @accounts { account.is_admitted }
  }

  // The limit stays as it was given, and a remedy that was turned away is never forgotten.
  claim every method { @follows(old self) }

pub spec fn Budget.follows(self, earlier: Budget) -> Bool {
  @limit == earlier.limit
    and @accounts.size == earlier.accounts.size
    and every at, before in earlier.accounts {
      @accounts[at].remedy == before.remedy
        and @accounts[at].is_admitted == before.is_admitted
        and @accounts[at].skipped >= before.skipped
    }
}

pub fn Budget.new(limit: Size, remedies: [Remedy]) -> Budget {
  claim result.limit == limit and result.accounts.size == remedies.size
  claim every account in result.accounts { account.space == 0 and account.skipped == 0 }

  // Every remedy is accounted for, and is only left out if there's no room for it.
  claim every at, account in result.accounts {
    account.remedy == remedies[at] and (account.is_admitted or account.remedy.space > result.spare)
  }

  var accounts = List<Account>(), spare = limit
  for remedy in remedies {
    is_admitted = remedy.space <= spare
    if is_admitted { spare -= remedy.space }
    accounts.push(Account { remedy, is_admitted })
  }

  Budget { limit, accounts, spare }
}

pub fn Budget.can_afford(self, entry: Size, bytes: Size) -> Bool {
  require entry < @accounts.size

  account = @accounts[entry]
  account.is_admitted and account.space + bytes <= account.claimed(account.space) + @spare
}

// Takes space to apply a remedy to one block. If there's none, it counts the block as skipped and
// returns false.
pub fn Budget.spend(edit self, entry: Size, bytes: Size) -> Bool {
  require entry < @accounts.size
  spec before = (old @accounts)[entry]

  // An admitted remedy always gets its share, whatever the others have taken.
  claim if before.is_admitted and before.space + bytes <= before.remedy.space { result }
  claim result == (old self).can_afford(entry, bytes)
  claim if result {
    before.is_admitted and @accounts[entry].space == before.space + bytes
  } else {
    @accounts[entry].skipped == before.skipped + 1 and @accounts[entry].space == before.space
  }

  claim @taken == old @taken + if result { bytes } else { 0 }
  claim if result { @accounts[entry].skipped == before.skipped }
  claim every other, account in old @accounts { other == entry or @accounts[other] == account }

  if not @can_afford(entry, bytes) {
    @accounts[entry].skipped += 1
    return false
  }

  edit account = @accounts[entry]
  @spare -= account.claimed(account.space + bytes) - account.claimed(account.space)
  account.space += bytes
  account.applied += 1
  @taken += bytes
  @peak = max(@peak, @taken)
  true
}

// Gives back space that `spend` took.
pub fn Budget.refund(edit self, entry: Size, bytes: Size) {
  require entry < @accounts.size and bytes <= @accounts[entry].space
  claim @accounts[entry].space == old @accounts[entry].space - bytes
  claim @taken == old @taken - bytes
  claim @accounts[entry].skipped == old @accounts[entry].skipped
  claim every other, account in old @accounts { other == entry or @accounts[other] == account }

  edit account = @accounts[entry]
  @spare += account.claimed(account.space) - account.claimed(account.space - bytes)
  account.space -= bytes
  @taken -= bytes
}
