// The table of remedies that later runs apply.

import ./blame { Kind, Target }
import ./evidence { Amount, Site }

// A pad's amount is in bytes. A delay's is the number of later frees from the same site that a
// block is kept for. `space` is how many bytes of the budget the remedy is expected to need.
pub data Remedy { site: Site, kind: Kind, amount: Amount, space: Size }

pub fn Remedy.target(self) -> Target { Target { site: @site, kind: @kind } }

// When the budget is short, the remedies that come first are preferred. A site has at most one of
// each kind.
pub type Table { internal entries: List<Remedy> }

pub fn Table.empty() -> Table { Table { entries: [] } }

pub fn Table.remedies(self) -> [Remedy] { @entries }
