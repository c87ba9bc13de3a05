// Turns the evidence of several runs into a table of remedies.

import ./arena { gap_size, max_capacity }
import ./blame { Finding, Kind, Target, blame }
import ./compare { Charge, attribute, target_of }
import ./evidence { Amount, Damage, Evidence, Profile, Site, profiles_of }
import ./frees { Frees, at_most_all_largest, most_in_row }
import ./remedies { Remedy, Table, have_own_targets }

pub data Diagnosis {
  // The cheapest remedies come first, so that a short budget mends as many bugs as it can.
  table: Table,

  // The damage that was attributed to a site, and then the bad reads that were.
  findings: List<Finding>,

  // How many times damage or a bad read was found that no two layouts agree on. More runs may
  // explain it.
  unexplained: Int,
}

pub fn diagnose(runs: [Evidence]) -> Diagnosis {
  // A remedy is only for a site that runs with two different layouts both suspect.
  claim every remedy in result.table.remedies() {
    any a in runs {
      any b in runs {
        a.layout != b.layout and suspects(a, remedy.target()) and suspects(b, remedy.target())
      }
    }
  }

  // There's a remedy exactly when findings from two layouts agree.
  claim every remedy in result.table.remedies() {
    any a in result.findings {
      any b in result.findings {
        a.target == remedy.target() and b.target == remedy.target() and a.layout != b.layout
      }
    }
  }

  claim every a in result.findings {
    every b in result.findings {
      if a.target == b.target and a.layout != b.layout {
        any remedy in result.table.remedies() { remedy.target() == a.target }
      }
    }
  }

  // It covers every finding against its site.
  claim every remedy in result.table.remedies() {
    every finding in result.findings {
      if finding.target == remedy.target() { remedy.amount >= finding.need }
    }
  }

  // It's no larger than one of them needs.
  claim every remedy in result.table.remedies() {
    any finding in result.findings {
      finding.target == remedy.target() and finding.need == remedy.amount
    }
  }

  // Writes and reads each give their own findings, whatever the other did.
  claim result.findings
    == compare(runs.map(run => run.writes_alone())).findings
      + compare(runs.map(run => run.reads_alone())).findings

  // Its space is enough for every run, and isn't more than twice enough for one of them.
  claim every remedy in result.table.remedies() {
    is_priced(remedy, result.table.padding(remedy.site), profiles_of(runs))
  }

  writes = compare(runs.map(run => run.writes_alone()))
  reads = compare(runs.map(run => run.reads_alone()))
  findings = writes.findings + reads.findings
  profiles = runs.flat_map(run => run.profiles)
  Diagnosis {
    table: priced(blame(findings), profiles),
    findings,
    unexplained: writes.unexplained + reads.unexplained,
  }
}

// `unread` is the same runs, with the same damage but no bad reads.
pub proof fn reads_take_nothing_away(runs: [Evidence], unread: [Evidence]) {
  require unread.size == runs.size and every at, run in unread {
    run.layout == runs[at].layout and run.damage == runs[at].damage and run.reads.is_empty()
  }

  claim if diagnose(runs) returns learned and diagnose(unread) returns without {
    every remedy in without.table.remedies() {
      any kept in learned.table.remedies() {
        kept.target() == remedy.target() and kept.amount >= remedy.amount
      }
    }
  }

  prove unread.map(run => run.writes_alone()) == runs.map(run => run.writes_alone())
}

data Comparison { findings: List<Finding>, unexplained: Int }

fn compare(runs: [Evidence]) -> Comparison {
  // Each charge that stands is a finding, with its suspect's whole need.
  claim result.findings.size == attribute(runs).size
  claim every at, charge in attribute(runs) { is_finding_of(result.findings[at], charge, runs) }
  claim every finding in result.findings {
    any run in runs {
      run.layout == finding.layout and names(run.damage, finding.target)
    }
  }

  var findings = List<Finding>(), unexplained = runs.sum(run => run.damage_count())
  for charge in attribute(runs) {
    run = runs[charge.run]
    suspect = charge.find_suspect(runs)
    findings.push(Finding {
      layout: run.layout,
      target: target_of(suspect.cause),
      need: suspect.need,
    })

    unexplained -= run.damage[charge.damage].times
  }

  Comparison { findings, unexplained }
}

spec fn is_finding_of(finding: Finding, charge: Charge, runs: [Evidence]) -> Bool {
  runs.get(charge.run) is some(run)
    and run.damage.get(charge.damage) is some(damage)
    and damage.suspects.get(charge.suspect) is some(suspect)
    and finding.layout == run.layout
    and finding.target.site == suspect.cause.site
    and (finding.target.kind is :pad) == (suspect.cause.sign is :overrun(_))
    and finding.need == suspect.need
}

// Whether the run found any damage or bad read that this site could have made by this kind of bug.
spec fn suspects(run: Evidence, target: Target) -> Bool {
  names(run.damage, target) or names(run.reads, target)
}

spec fn names(found: [Damage], target: Target) -> Bool {
  any damage in found {
    any suspect in damage.suspects {
      suspect.cause.site == target.site
        and (suspect.cause.sign is :overrun(_)) == (target.kind is :pad)
    }
  }
}

// The most that a delay takes at once, if nothing limits it and its site frees blocks of these
// sizes.
pub spec fn delay_takes(sizes: [u32], delay: Int, padding: Int) -> Int {
  most_in_row(sizes, delay) + min(delay, sizes.size) * (padding + gap_size)
}

// Whether a run with this profile could have freed blocks of these sizes.
pub spec fn could_free(profile: Profile, sizes: [u32]) -> Bool {
  if profile.frees is some(frees) { return frees.summarizes(sizes) }
  sizes.size <= profile.block_count and every size in sizes { size <= profile.largest }
}

// Whether a remedy's space is all that it would have taken in a run, or all that a heap can hold.
pub spec fn is_enough(remedy: Remedy, padding: Int, profile: Profile) -> Bool {
  opaque

  match remedy.kind {
    :pad => remedy.space >= min(remedy.amount * profile.most_live, max_capacity)
    :delay => every sizes: List<u32> {
      if could_free(profile, sizes) {
        remedy.space >= min(delay_takes(sizes, remedy.amount, padding), max_capacity)
      }
    }
  }
}

// Whether a run accounts for all of a remedy's space.
spec fn is_justified(remedy: Remedy, padding: Int, profile: Profile) -> Bool {
  opaque

  if remedy.kind is :pad { return remedy.space <= remedy.amount * profile.most_live }
  frees = profile.frees
    else return remedy.space
      <= min(remedy.amount, profile.block_count) * (profile.largest + padding + gap_size)

  every sizes: List<u32> {
    if frees.summarizes(sizes) {
      remedy.space <= 2 * delay_takes(sizes, remedy.amount, padding)
    }
  }
}

// Whether a remedy's space is enough for each run that used its site, and is justified by one.
pub spec fn is_priced(remedy: Remedy, padding: Int, profiles: [Profile]) -> Bool {
  opaque

  remedy.space <= max_capacity
    and (every profile in profiles {
      if profile.site == remedy.site { is_enough(remedy, padding, profile) }
    })
    and any profile in profiles {
      profile.site == remedy.site and is_justified(remedy, padding, profile)
    }
}

fn priced(amounts: Map<Target, Amount>, profiles: [Profile]) -> Table {
  claim every remedy in result.remedies() {
    is_priced(remedy, result.padding(remedy.site), profiles)
  }

  claim every remedy in result.remedies() { amounts.get(remedy.target()) == remedy.amount }
  claim every target, _ in amounts {
    any remedy in result.remedies() { remedy.target() == target }
  }

  by_site = profiles.group_by(profile => profile.site)
  var entries = List<Remedy>()
  for target, amount in amounts {
    in_each_run = by_site.get(target.site) else panic("a run profiles every site that it suspects")
    padding = padding_for(target.site, amounts)
    remedy = remedy_of(target, amount, padding, in_each_run)
    proof other_sites_are_ignored(remedy, padding, in_each_run, profiles)
    entries.push(remedy)
  }

  entries.sort_by(remedy => (remedy.space, remedy.site))
  table = Table.of(entries)
  proof paddings_agree(table, amounts)
  table
}

proof fn paddings_agree(table: Table, amounts: Map<Target, Amount>) {
  require every remedy in table.remedies() { amounts.get(remedy.target()) == remedy.amount }
  require every target, _ in amounts {
    any remedy in table.remedies() { remedy.target() == target }
  }

  claim every site: Site { table.padding(site) == padding_for(site, amounts) }
}

fn padding_for(site: Site, amounts: Map<Target, Amount>) -> Size {
  amounts.get(Target { site, kind: :pad }) else 0
}

proof fn other_sites_are_ignored(remedy: Remedy, padding: Int, own: [Profile], all: [Profile]) {
  require own == all.filter(profile => profile.site == remedy.site)
  require is_priced(remedy, padding, own)
  claim is_priced(remedy, padding, all)
}

fn remedy_of(target: Target, amount: Amount, padding: Size, profiles: [Profile]) -> Remedy {
  proved require profiles.size > 0 and every profile in profiles { profile.site == target.site }
  claim result.target() == target
    and result.amount == amount
    and is_priced(result, padding, profiles)

  Target { site, kind } = target
  Remedy { site, kind, amount, space: space(kind, amount, padding, profiles) }
}

// The space that a remedy would have taken at its peak in any one run, which can't be more than a
// heap holds.
fn space(kind: Kind, amount: Amount, padding: Size, profiles: [Profile]) -> Size {
  var most: i128 = 0
  for profile in profiles {
    bytes = match kind {
      :pad => i128(amount) * profile.most_live
      :delay => held_bytes(amount, padding, profile)
    }

    most = max(most, bytes)
  }

  Int(min(most, max_capacity))
}

// A delay holds its site's last frees, each with its padding and its gap.
fn held_bytes(delay: Amount, padding: Size, profile: Profile) -> i128 {
  claim every sizes: List<u32> {
    if could_free(profile, sizes) { result >= delay_takes(sizes, delay, padding) }
  } by {
    if profile.frees is none {
      at_most_all_largest(sizes, delay, profile.block_count, profile.largest)
    }
  }

  // With no record of the frees, every block may have been freed, and been the largest.
  frees = profile.frees
    else Frees { count: profile.block_count, largest: profile.largest, scales: [] }

  frees.most_bytes(delay) + i128(min(delay, frees.count)) * (padding + gap_size)
}
