// The table of remedies that later runs apply.

import ./blame { Kind, Target }
import ./evidence { Amount, Site }

// A pad's amount is in bytes. A delay's is the number of later frees from the same site that a
// block is kept for. `space` is how many bytes of the budget the remedy is expected to need.
pub data Remedy { site: Site, kind: Kind, amount: Amount, space: Size }

pub fn Remedy.target(self) -> Target { Target { site: @site, kind: @kind } }

// When the budget is short, the remedies that come first are preferred. A site has at most one of
// each kind.
pub type Table { entries: List<Remedy> }
  claim have_own_targets(@entries)

pub spec fn have_own_targets(remedies: [Remedy]) -> Bool {
  every later, remedy in remedies {
    every earlier in 0..later { remedies[earlier].target() != remedy.target() }
  }
}

internal fn Table.of(take entries: List<Remedy>) -> Table {
  proved require have_own_targets(entries)

  Table { entries }
}

pub fn Table.empty() -> Table { Table { entries: [] } }

pub fn Table.remedies(self) -> [Remedy] { @entries }

// How many bytes the table adds to each of a site's blocks.
pub spec fn Table.padding(self, site: Site) -> Int {
  @entries.first_where(remedy => remedy.site == site and remedy.kind is :pad)?.amount else 0
}

// A line of a table's text isn't a remedy, or repeats an earlier line's site and kind.
pub type BadTable = malformed(Int) | repeated(Int)

BadTable is Shown {
  fn text(self) -> Text {
    match self {
      :malformed(line) => "line {line} should look like `site 0x4a10 pad 12 space 480`"
      :repeated(line) => "line {line} gives a site a second remedy of the same kind"
    }
  }
}

pub Remedy is Shown {
  fn text(self) -> Text {
    "site 0x{@site.hex(1)} {@kind.name} {@amount} space {@space}"
  }
}

// One line for each remedy.
pub Table is Shown {
  fn text(self) -> Text { @entries.map(remedy => "{remedy}\n").join("") }
}

// Reads a table's text. It may have been edited, and can have blank lines and # comments.
pub fn Table.parse(text: Str) -> Table fails BadTable {
  var entries = List<Remedy>(), targets = Set<Target>()
  for index, line in text.lines() {
    invariant have_own_targets(entries) and every entry in entries { targets.has(entry.target()) }

    (content, _) = line.cut('#')
    if content.is_blank() { continue }
    remedy = parse_remedy(content) else fail :malformed(index + 1)
    if targets.has(remedy.target()) { fail :repeated(index + 1) }
    targets.add(remedy.target())
    entries.push(remedy)
  }

  Table { entries }
}

fn parse_remedy(line: Str) -> Remedy? {
  ["site", site, kind, amount, "space", space] = line.words().list() else return none
  Remedy {
    site: try (try site.strip_prefix("0x")).bytes.parse_digits_u64(16),
    kind: try Kind.from_name(kind),
    amount: try Amount.of(try amount.to_int()),
    space: try Size.of(try space.to_int()),
  }
}
