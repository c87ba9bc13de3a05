// The rule for which sites are blamed, and for how much of a remedy each one gets.

import ./evidence { Amount, Site }

// An overrun is mended by padding the block, and an early free by delaying the free.
pub type Kind = pad | delay

pub data Target { site: Site, kind: Kind }

// Damage from one layout that has been attributed to a site.
pub data Finding { layout: u64, target: Target, need: Amount }

// Returns the targets that are blamed, and the amount of remedy for each.
pub fn blame(findings: [Finding]) -> Map<Target, Amount> {
  // A target is blamed exactly when findings from two layouts name it.
  claim every target, _ in result {
    any a in findings {
      any b in findings {
        a.target == target and b.target == target and a.layout != b.layout
      }
    }
  }

  claim every a in findings {
    every b in findings {
      if a.target == b.target and a.layout != b.layout { result.has(a.target) }
    }
  }

  // Its remedy covers the greatest need among its findings, and is no larger.
  claim every finding in findings {
    if result.get(finding.target) is some(amount) { amount >= finding.need }
  }

  claim every target, amount in result {
    any finding in findings { finding.target == target and finding.need == amount }
  }

  // Two layouts name a target just when some finding's layout differs from its worst one's.
  worst = worst_findings(findings)
  var blamed = Map<Target, Amount>()
  for at, finding in findings {
    invariant every a in findings[..at] {
      if worst.get(a.target) is some(w) and a.layout != w.layout { blamed.has(a.target) }
    }

    other = worst.get(finding.target) else panic("every target has a worst finding")
    if other.layout != finding.layout { blamed[finding.target] = other.need }
  }

  blamed
}

// Returns the finding with the greatest need for each target.
fn worst_findings(findings: [Finding]) -> Map<Target, Finding> {
  claim every target, w in result { w.target == target and findings.has(w) }
  claim every a in findings { result.get(a.target) is some(w) and w.need >= a.need }

  var worst = Map<Target, Finding>()
  for finding in findings {
    if worst.get(finding.target) is some(other) and other.need >= finding.need { continue }
    worst[finding.target] = finding
  }

  worst
}
