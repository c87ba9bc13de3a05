fn budget_for(limit: Size, spaces: [Size]) -> Budget {
  Budget(limit, spaces.map(space => Remedy { site: 1, kind: :pad, amount: 1, space }))
}

fn admitted(limit: Size, spaces: [Size]) -> List<Bool> {
  budget_for(limit, spaces).accounts.map(account => account.is_admitted)
}

test admitted {
  100, [60, 40]     => [true, true]
  99, [60, 40]      => [true, false]
  100, [60, 50, 40] => [true, false, true]
  0, [1]            => [false]
}

test "a remedy can borrow what's spare, but not another's share" {
  var budget = budget_for(100, [30, 40])
  expect budget.spend(0, 60) and not budget.spend(0, 1)
  expect budget.spend(1, 40) and not budget.spend(1, 1)
  budget.refund(0, 60)
  expect budget.spend(1, 30) and not budget.spend(1, 1)
  expect budget.peak == 100
  expect budget.accounts.map(account => (account.applied, account.skipped)) == [(1, 1), (2, 2)]
}

test "a remedy that was left out gets nothing" {
  var budget = budget_for(10, [11])
  expect not budget.spend(0, 1)
  expect budget.accounts[0].skipped == 1 and budget.peak == 0
}
