// What became of a table's remedies in one run.

import ./budget { Account, Budget }
import ./remedies { Remedy }

pub data Usage {
  remedy: Remedy,

  // False if it didn't fit the budget at the start, and so was never applied.
  is_admitted: Bool,

  // How many blocks got the remedy, and how many went without it for lack of space.
  applied: Size,
  skipped: Size,

  // How many times the bug struck a block that had the remedy. Reads strike once for each block.
  strikes: Size,
}

// `peak_space` is the most that the remedies took at once. `usages` is in the table's order.
pub data Report { budget: Size, peak_space: Size, usages: List<Usage> }

// `strikes` has a count for each of the budget's accounts.
pub fn summarize(budget: Budget, strikes: [Size]) -> Report {
  require strikes.size == budget.accounts.size
  claim result.peak_space == budget.peak and result.budget == budget.limit
  claim every account in budget.accounts {
    if not account.is_admitted or account.skipped > 0 { result.left_out().has(account.remedy) }
  }

  claim if every account in budget.accounts { account.is_admitted and account.skipped == 0 } {
    result.left_out().is_empty()
  }

  usages = List.filled_by(strikes.size, entry => usage_of(budget.accounts[entry], strikes[entry]))
  Report { budget: budget.limit, peak_space: budget.peak, usages }
}

fn usage_of(account: Account, strikes: Size) -> Usage {
  Account { remedy, is_admitted, applied, skipped, .. } = account
  Usage { remedy, is_admitted, applied, skipped, strikes }
}

// The remedies whose bug still struck.
pub fn Report.in_use(self) -> List<Remedy> {
  @usages.filter(usage => usage.strikes > 0).map(usage => usage.remedy)
}

// The remedies that the budget had no room for, whether for the whole run or for some blocks.
pub fn Report.left_out(self) -> List<Remedy> {
  @usages.filter(usage => not usage.is_admitted or usage.skipped > 0).map(usage => usage.remedy)
}

pub Report is Shown {
  fn text(self) -> Text {
    var text = "Remedies took at most {@peak_space} of the budget's {@budget} bytes."
    for usage in @usages { text.add("\n{usage.remedy}: {usage.outcome()}") }
    text
  }
}

fn Usage.outcome(self) -> Text {
  if not @is_admitted { return "left out, so {blocks(@skipped)} went without it" }
  if @applied == 0 and @skipped == 0 { return "not used" }

  struck = if @strikes > 0 {
    "still in use, struck {@strikes.with_noun("time", "times")}"
  } else {
    "never struck"
  }

  shortfall = if @skipped > 0 { ", left out of {@skipped} more" } else { "" }
  "{struck} in {blocks(@applied)}{shortfall}"
}

fn blocks(count: Int) -> Text { count.with_noun("block", "blocks") }
