fn finding(layout: u64, site: Site, kind: Kind, need: Amount) -> Finding {
  Finding { layout, target: Target { site, kind }, need }
}

expect blame([]).is_empty()

test "one layout isn't enough, however much it found" {
  expect blame([finding(1, 7, :pad, 4), finding(1, 7, :pad, 9)]).is_empty()
}

test "two layouts have to agree on both the site and the kind of bug" {
  expect blame([finding(1, 7, :pad, 4), finding(2, 8, :pad, 4), finding(3, 7, :delay, 4)])
    .is_empty()
}

test "the greatest need decides the amount, wherever it comes" {
  var findings: List<Finding> = [finding(1, 7, :pad, 4), finding(2, 7, :pad, 4)]
  findings.insert(each(0..=2), finding(1, 7, :pad, 9))
  expect blame(findings) == Map.of_pairs([(Target { site: 7, kind: :pad }, 9)])
}
