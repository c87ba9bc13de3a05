import ./evidence { Sign, Site }

fn suspect(site: Site, sign: Sign, block: u32) -> Suspect {
  Suspect { cause: Cause { site, sign }, need: 1, blocks: [block] }
}

fn direct(take suspects: List<Suspect>) -> Damage { Damage { is_direct: true, suspects } }

fn stray(take suspects: List<Suspect>) -> Damage { Damage { is_direct: false, suspects } }

fn run(layout: u64, take damage: List<Damage>) -> Evidence {
  Evidence { layout, damage, profiles: [] }
}

fn culprits(runs: [Evidence]) -> List<Site> {
  attribute(runs).map(charge => charge.find_suspect(runs).cause.site).sorted()
}

expect culprits([]).is_empty()

test "direct damage agrees across layouts, even in different blocks" {
  first = run(1, [direct([suspect(7, :overrun(0), 1)])])
  expect culprits([first, run(2, [direct([suspect(7, :overrun(0), 2)])])]) == [7, 7]
  expect culprits([first, run(1, [direct([suspect(7, :overrun(0), 1)])])]).is_empty()
  expect culprits([first, run(2, [direct([suspect(7, :overrun(4), 2)])])]).is_empty()
}

test "a block that's only nearby has to be the same one in both layouts" {
  first = run(1, [stray([suspect(7, :overrun(40), 1)])])
  expect culprits([first, run(2, [stray([suspect(7, :overrun(40), 1)])])]) == [7, 7]
  expect culprits([first, run(2, [stray([suspect(7, :overrun(40), 2)])])]).is_empty()
}

test "a block that recurs clears the bystanders that it hit" {
  culprit = suspect(7, :overrun(40), 1)
  first = run(1, [direct([suspect(8, :stale_write(0), 3), culprit])])
  second = run(2, [direct([suspect(8, :stale_write(0), 4), culprit])])
  expect culprits([first, second]) == [7, 7]
}

test "direct damage clears a neighbor that recurs by chance" {
  damage = direct([suspect(7, :stale_write(0), 3), suspect(8, :overrun(40), 1)])
  expect culprits([run(1, [damage]), run(2, [damage])]) == [7, 7]
}

test "in a run with stray writes, direct damage alone doesn't count" {
  first = run(1, [direct([suspect(7, :stale_write(0), 1)]), stray([])])
  expect culprits([first, run(2, [direct([suspect(7, :stale_write(0), 2)])])]).is_empty()
  expect culprits([first, run(2, [direct([suspect(7, :stale_write(0), 1)])])]) == [7, 7]
}

test "strays that are explained don't stand in the way" {
  jump = stray([suspect(8, :overrun(40), 1)])
  first = run(1, [jump, direct([suspect(7, :stale_write(0), 1)])])
  many = Damage { ..direct([suspect(7, :stale_write(0), 2)]), times: 9 }
  expect culprits([first, run(2, [jump, many])]) == [7, 7, 8, 8]
}

test "a guilty site answers for the rest of its direct damage of that kind" {
  overrun = direct([suspect(7, :overrun(0), 1)])
  others = [direct([suspect(7, :overrun(4), 2)]), direct([suspect(7, :second_free, 2)])]
  expect culprits([run(1, [overrun]), run(2, [overrun]), run(3, copy others[..])]) == [7, 7, 7]
}

test "among many strays, it takes a third layout" {
  noise = Damage { ..stray([]), times: 5 }
  runs = [u64(1), 2, 3].map(layout => run(layout, [noise, stray([suspect(7, :overrun(40), 1)])]))
  expect culprits(runs[..2]).is_empty()
  expect culprits(runs) == [7, 7, 7]
}

type Few = u32 where it < 2
data Sighting { layout: Few, is_direct: Bool, suspects: List<(Few, Bool, Few)> }

fn Sighting.damage(self) -> Damage {
  suspects = @suspects.map(((site, is_overrun, block)) => {
    suspect(site, if is_overrun { :overrun(0) } else { :second_free }, block)
  })

  Damage { is_direct: @is_direct, suspects }
}

test "no damage is charged twice, and one layout alone is never believed" (found: List<Sighting>) {
  runs = found.chunks(3).map(some_of => run(some_of[0].layout, some_of.map(each => each.damage())))
  charges = attribute(runs)
  expect Set.of(charges.map(charge => (charge.run, charge.damage))).size == charges.size
  for _, against in charges.group_by(charge => target_of(charge.find_suspect(runs).cause)) {
    expect Set.of(against.map(charge => runs[charge.run].layout)).size == 2
  }
}

type Several = Int where 2 <= it <= 6

// Runs with one layout are one witness, however many of them there are.
test "repeating all of the runs changes no verdict" (
  found: List<List<Sighting>>,
  stray_count: Several,
  repeats: Several,
) {
  // Every layout has some strays, and one cause that they all agree on.
  runs = List.filled_by(3, layout => {
    noise = Damage { ..stray([]), times: stray_count }
    agreed = direct([suspect(7, :overrun(0), 1)])
    run(u64(layout), [noise, agreed] + (found.get(layout) else []).map(each => each.damage()))
  })

  repeated = List.filled(repeats, runs).flat_map(each => each)
  expect attribute(repeated).filter(charge => charge.run < 3) == attribute(runs)
}

test "a jump that's only seen in freed blocks has to explain most of their site's damage" {
  (late_count, is_seen_outside, is_blamed) =
    each((1, false, true), (2, false, false), (9, false, false), (9, true, true))

  jump = suspect(7, :overrun(40), 1)
  var first = [direct([suspect(8, :stale_write(0), 3), jump])] + List<Damage>()
  first.push(Damage { ..direct([suspect(8, :stale_write(4), 5)]), times: late_count })
  if is_seen_outside { first.push(stray([jump])) }
  second = run(2, [direct([suspect(8, :stale_write(8), 4), jump])])
  expect culprits([run(1, first), second]).has(7) == is_blamed
}

// Earlier versions saved a held block's late writes with no offset.
test "a held block's late write agrees with one in saved evidence" {
  saved = run(1, [direct([suspect(7, :held_write, 1)])])
  now = run(2, [direct([suspect(7, :stale_write(8), 2), suspect(7, :held_write, 2)])])
  expect culprits([saved, now]) == [7, 7]
}
