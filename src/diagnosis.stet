// Turns the evidence of several runs into a table of remedies.

import ./arena { gap_size, max_capacity }
import ./blame { Finding, Kind, Target, blame }
import ./compare { Charge, attribute, target_of }
import ./evidence { Amount, Evidence, Profile, Site }
import ./frees { Frees }
import ./remedies { Remedy, Table }

pub data Diagnosis {
  // The cheapest remedies come first, so that a short budget mends as many bugs as it can.
  table: Table,

  // The damage that was attributed to a site.
  findings: List<Finding>,

  // How many times damage was found that no two layouts agree on. More runs may explain it.
  unexplained: Int,
}

pub fn diagnose(runs: [Evidence]) -> Diagnosis {
  // A remedy is only for a site that runs with two different layouts both suspect.
  claim every remedy in result.table.remedies() {
    any a in runs {
      any b in runs {
        a.layout != b.layout and suspects(a, remedy.target()) and suspects(b, remedy.target())
      }
    }
  }

  // There's a remedy exactly when findings from two layouts agree.
  claim every remedy in result.table.remedies() {
    any a in result.findings {
      any b in result.findings {
        a.target == remedy.target() and b.target == remedy.target() and a.layout != b.layout
      }
    }
  }

  claim every a in result.findings {
    every b in result.findings {
      if a.target == b.target and a.layout != b.layout {
        any remedy in result.table.remedies() { remedy.target() == a.target }
      }
    }
  }

  // It covers every finding against its site.
  claim every remedy in result.table.remedies() {
    every finding in result.findings {
      if finding.target == remedy.target() { remedy.amount >= finding.need }
    }
  }

  // Each charge that stands is a finding, with its suspect's whole need.
  claim result.findings.size == attribute(runs).size
  claim every at, charge in attribute(runs) { is_finding_of(result.findings[at], charge, runs) }

  var findings = List<Finding>(), unexplained = runs.sum(run => run.damage_count())
  for charge in attribute(runs) {
    invariant every finding in findings {
      any run in runs {
        run.layout == finding.layout and suspects(run, finding.target)
      }
    }

    run = runs[charge.run]
    suspect = charge.find_suspect(runs)
    findings.push(Finding {
      layout: run.layout,
      target: target_of(suspect.cause),
      need: suspect.need,
    })

    unexplained -= run.damage[charge.damage].times
  }

  Diagnosis { table: priced(blame(findings), profiles_by_site(runs)), findings, unexplained }
}

spec fn is_finding_of(finding: Finding, charge: Charge, runs: [Evidence]) -> Bool {
  runs.get(charge.run) is some(run)
    and run.damage.get(charge.damage) is some(damage)
    and damage.suspects.get(charge.suspect) is some(suspect)
    and finding.layout == run.layout
    and finding.target.site == suspect.cause.site
    and (finding.target.kind is :pad) == (suspect.cause.sign is :overrun(_))
    and finding.need == suspect.need
}

// Whether the run found any damage that this site could have done by this kind of bug.
spec fn suspects(run: Evidence, target: Target) -> Bool {
  any damage in run.damage {
    any suspect in damage.suspects {
      suspect.cause.site == target.site
        and (suspect.cause.sign is :overrun(_)) == (target.kind is :pad)
    }
  }
}

fn priced(amounts: Map<Target, Amount>, profiles: Map<Site, List<Profile>>) -> Table {
  claim every remedy in result.remedies() { amounts.get(remedy.target()) == remedy.amount }
  claim every target, _ in amounts {
    any remedy in result.remedies() { remedy.target() == target }
  }

  var entries = amounts.map((target, amount) => {
    in_each_run = profiles.get(target.site) else panic("a run profiles every site that it suspects")
    padding = amounts.get(Target { site: target.site, kind: :pad }) else 0
    Remedy {
      site: target.site,
      kind: target.kind,
      amount,
      space: space(target.kind, amount, padding, in_each_run),
    }
  })

  entries.sort_by(remedy => (remedy.space, remedy.site))
  Table.of(entries)
}

// The space that a remedy would have taken at its peak in any one run, which can't be more than a
// heap holds.
fn space(kind: Kind, amount: Amount, padding: Int, profiles: [Profile]) -> Size {
  var most: i128 = 0
  for profile in profiles {
    bytes = match kind {
      :pad => i128(amount) * profile.most_live
      :delay => held_bytes(amount, padding, profile)
    }

    most = max(most, bytes)
  }

  Int(min(most, max_capacity))
}

// A delay holds its site's last frees, each with its padding and its gap.
fn held_bytes(delay: Amount, padding: Int, profile: Profile) -> i128 {
  // With no record of the frees, every block may have been freed, and been the largest.
  frees = profile.frees
    else Frees { count: profile.block_count, largest: profile.largest, scales: [] }

  frees.most_bytes(delay) + i128(min(delay, frees.count)) * (padding + gap_size)
}

// Each site's profiles, from the runs that used it.
fn profiles_by_site(runs: [Evidence]) -> Map<Site, List<Profile>> {
  runs.flat_map(run => run.profiles).group_by(profile => profile.site)
}
