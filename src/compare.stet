// Compares the evidence of several runs, to decide which suspect did each piece of damage.
//
// Bystanders change from one layout to the next, and the culprit doesn't. So the causes that could
// explain the most damage are tried first, and one that the layouts agree on takes all of its
// damage, which clears that damage's other suspects. Layouts can agree in two ways:
// - They name the same block. That's enough for any suspect, but it needs runs that did the same
//   work in the same order.
// - They have direct damage of the same sign, in any of the site's blocks.
//
// Damage in a freed block is only put down to a jump if there's more to go on than that.

import ./blame { Target }
import ./evidence { Cause, Damage, Evidence, Site, Suspect, sample_order }

// Where to find one suspect of one piece of damage, in a list of runs.
pub data Charge { run: Size, damage: Size, suspect: Size }

pub fn Charge.find_suspect(self, runs: [Evidence]) -> read Suspect {
  runs[@run].damage[@damage].suspects[@suspect]
}

pub fn target_of(cause: Cause) -> Target {
  Target { site: cause.site, kind: if cause.sign is :overrun(_) { :pad } else { :delay } }
}

type Inquiry {
  runs: [Evidence],
  upheld: List<Charge> = [],

  // Indexed by run, and then by damage.
  is_explained: List<List<Bool>>,

  // How often each run found damage that's neither direct nor explained. Stray writes also hit
  // blocks, so this is about how much direct damage the run could have by chance.
  strays: List<Int>,

  // How often damage was found in each site's freed blocks, in all of the runs.
  in_freed_blocks: Map<Site, Int>,
}

// Returns the charges that stand, at most one for each piece of damage.
pub fn attribute(runs: [Evidence]) -> List<Charge> {
  var inquiry = Inquiry {
    runs,
    is_explained: runs.map(run => List.filled(run.damage.size, false)),
    strays: runs.map(run => run.damage.sum(each => if each.is_direct {
      0
    } else {
      Int(each.times)
    })),
    in_freed_blocks: count_in_freed_blocks(runs),
  }

  // Explaining some strays can let a cause through that was tried before them.
  candidates = charges_by_cause(runs).sorted_by(charges => inquiry.rank(charges))
  loop {
    before = inquiry.upheld.size
    for charges in reverse candidates {
      open = charges.filter(charge => inquiry.is_open(charge))
      if open.is_empty() or inquiry.is_chance_jump(open) { continue }
      if inquiry.agrees_directly(open) or inquiry.agrees_on_blocks(open) {
        for charge in open { inquiry.uphold(charge) }
      }
    }

    if inquiry.upheld.size == before { break }
  }

  // A site that's known to be guilty also answers for the rest of its direct damage.
  guilty = Set.of(inquiry.upheld.map(charge => target_of(charge.find_suspect(runs).cause)))
  for charges in candidates {
    for charge in charges {
      is_guilty = guilty.has(target_of(charge.find_suspect(runs).cause))
      if is_guilty and inquiry.blames_damaged_block(charge) { inquiry.uphold(charge) }
    }
  }

  inquiry.upheld
}

fn charges_by_cause(runs: [Evidence]) -> List<List<Charge>> {
  var by_cause = Map<Cause, List<Charge>>()
  for run, evidence in runs {
    for damage, found in evidence.damage {
      for suspect, each in found.suspects {
        by_cause.get_or_insert(each.cause, []).push(Charge { run, damage, suspect })
      }
    }
  }

  by_cause.values()
}

fn count_in_freed_blocks(runs: [Evidence]) -> Map<Site, Int> {
  var counts = Map<Site, Int>()
  for run in runs {
    for found in run.damage {
      if found.freed_block_site() is some(site) { counts.get_or_insert(site, 0) += found.times }
    }
  }

  counts
}

fn Inquiry.damage(self, charge: Charge) -> read Damage { @runs[charge.run].damage[charge.damage] }

fn Inquiry.is_open(self, charge: Charge) -> Bool { not @is_explained[charge.run][charge.damage] }

// Whether a charge is against the very block that its damage is in, and not one that was nearby.
// Direct damage lists that block first. A freed block may be listed again, for each other sign of
// its late writes, and the blocks near it are only ever suspected of overruns.
fn Inquiry.blames_damaged_block(self, charge: Charge) -> Bool {
  damage = @damage(charge)
  if charge.suspect == 0 { return damage.is_direct }
  damage.freed_block_site() is not none and not @is_overrun(charge)
}

fn Inquiry.is_overrun(self, charge: Charge) -> Bool {
  charge.find_suspect(@runs).cause.sign is :overrun(_)
}

// A cause with a greater rank is tried sooner.
fn Inquiry.rank(self, charges: [Charge]) -> (Int, Bool, Int) {
  (
    @times(charges),
    @agrees_on_blocks(charges),
    charges.count(charge => @blames_damaged_block(charge)),
  )
}

// Whether these would make a jump that was only ever seen in freed blocks, and that explains no
// more than half of the damage in their sites' freed blocks. Among many late writes, a few will be
// the same distance from some live block by chance.
fn Inquiry.is_chance_jump(self, charges: [Charge]) -> Bool {
  require not charges.is_empty()

  var sites = Set<Site>()
  for charge in charges {
    site = @damage(charge).freed_block_site() else return false
    if not @is_overrun(charge) { return false }
    sites.add(site)
  }

  2 * @times(charges) <= sites.keys().sum(site => @in_freed_blocks[site])
}

// Whether enough layouts each have more of this direct damage than chance would give them.
fn Inquiry.agrees_directly(self, charges: [Charge]) -> Bool {
  var layouts = Set<u64>()
  for in_one_run in charges.chunks_by(charge => charge.run) {
    run = in_one_run[0].run
    times = in_one_run.sum(charge => if @blames_damaged_block(charge) {
      Int(@damage(charge).times)
    } else {
      0
    })

    if times > @strays[run] { layouts.add(@runs[run].layout) }
  }

  layouts.size >= @layouts_needed(charges)
}

// Whether the same blocks are suspected in different layouts. Among many bystanders a few will
// recur by chance, so at least a quarter of the blocks have to.
fn Inquiry.agrees_on_blocks(self, charges: [Charge]) -> Bool {
  var layouts_of_block = Map<u32, List<u64>>()
  for in_one_run in charges.chunks_by(charge => charge.run) {
    for block in @comparable_blocks(in_one_run) {
      layouts_of_block.get_or_insert(block, []).push_unique(@runs[in_one_run[0].run].layout)
    }
  }

  needed = @layouts_needed(charges)
  recurring = layouts_of_block.count((_, layouts) => layouts.size >= needed)
  recurring > 0 and 4 * recurring >= layouts_of_block.size
}

// The blocks that one run's charges name, as far as all of their samples go. Beyond that, a block
// was only kept if its bystanders were unusual, which they wouldn't be in another layout.
fn Inquiry.comparable_blocks(self, charges: [Charge]) -> List<u32> {
  limit = charges.map(charge => charge.find_suspect(@runs).sampled_up_to()).min()
    else panic("a run has charges")
  charges
    .flat_map(charge => charge.find_suspect(@runs).blocks)
    .filter(block => sample_order(block) <= limit)
}

// How many layouts have to agree. Every stray has bystanders, so two aren't enough for a cause that
// explains little beside the number of strays.
fn Inquiry.layouts_needed(self, charges: [Charge]) -> Int {
  if 2 * @times(charges) > @strays.sum() { return 2 }

  var with_strays = Set<u64>()
  for run, strays in @strays {
    if strays > 0 { with_strays.add(@runs[run].layout) }
  }

  max(3, with_strays.size / 2)
}

fn Inquiry.times(self, charges: [Charge]) -> Int {
  charges.sum(charge => Int(@damage(charge).times))
}

fn Inquiry.uphold(edit self, charge: Charge) {
  if not @is_open(charge) { return }

  @is_explained[charge.run][charge.damage] = true
  if not @damage(charge).is_direct { @strays[charge.run] -= @damage(charge).times }
  @upheld.push(charge)
}
