test "a report says what became of each remedy" {
  remedies = [u64(1), 2, 3, 4].map(site => Remedy { site, kind: :pad, amount: 8, space: 16 })
  var budget = Budget(50, remedies)
  for entry in [0, 1, 1, 1, 3] { _ = budget.spend(entry, 8) }

  report = summarize(budget, [3, 0, 0, 0])
  expect report.in_use() == [remedies[0]]
  expect report.left_out() == [remedies[1], remedies[3]]
  expect report.text() == """
    Remedies took at most 24 of the budget's 50 bytes.
    site 0x1 pad 8 space 16: still in use, struck 3 times in 1 block
    site 0x2 pad 8 space 16: never struck in 2 blocks, left out of 1 more
    site 0x3 pad 8 space 16: not used
    site 0x4 pad 8 space 16: left out, so 1 block went without it
    """
}
