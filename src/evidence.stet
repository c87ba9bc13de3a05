// What one run learned: the damage and the bad reads that it found, and who could have done them.

import bytes { Bytes }
import crc
import ./frees { Frees }

pub type Site = u64

// The size of a remedy: bytes of padding, or how many later frees from the same site to wait for.
pub type Amount = Int where 1 <= it <= 1 << 33

// What a suspect would have had to do.
pub type Sign =
  // It wrote or read past its block, starting this many bytes after the end.
  | overrun(u32)
  // It wrote to its block after freeing it, starting at this offset.
  | stale_write(u32)
  // It wrote somewhere in its block while a delay was keeping it. Runs that held their blocks agree
  // on this at any offsets.
  | held_write
  | second_free
  // It read its block after freeing it, starting at this offset.
  | stale_read(u32)

pub data Cause { site: Site, sign: Sign }

// One way to explain some damage, and the amount of remedy that would then have prevented it.
// `blocks` has the serial numbers, within their site, of a sample of the blocks under suspicion.
pub data Suspect { cause: Cause, need: Amount, blocks: List<u32> }

// If damage is direct, it's in the very block of its first suspect, or in that block's gap. Late
// writes may name that block again, by other signs. Any other suspect was only nearby.
pub data Damage { is_direct: Bool, suspects: List<Suspect>, times: Size = 1 }

// The site of the freed block in which it starts, if there's one.
pub fn Damage.freed_block_site(self) -> Site? {
  cause = (try @suspects.first()).cause
  if @is_direct and cause.sign is :stale_write(_) { some(cause.site) } else { none }
}

// How a site used the heap, which says what a remedy for it would cost.
pub data Profile {
  site: Site,
  block_count: Size = 0,
  most_live: u32 = 0,
  largest: u32 = 0,

  // Evidence that the package's first version saved doesn't have this.
  frees: Frees? = none,
}

pub type Evidence {
  internal layout: u64,
  internal damage: List<Damage>,
  internal profiles: List<Profile>,

  // Bad reads are described as damage is. A stray one has no suspect, and any other has one.
  internal reads: List<Damage> = [],
}

pub spec fn profiles_of(runs: [Evidence]) -> [Profile] { runs.flat_map(run => run.profiles) }

// How many times the run found damage.
pub fn Evidence.damage_count(self) -> Int { @damage.sum(damage => Int(damage.times)) }

// How many bad reads the run made. Reads in a row count as one.
pub fn Evidence.bad_read_count(self) -> Int { @reads.sum(damage => Int(damage.times)) }

// Writes and reads are compared apart, each as if it were all of the run's damage.
internal fn Evidence.writes_alone(self) -> Evidence {
  Evidence { layout: @layout, damage: @damage, profiles: [], reads: [] }
}

internal fn Evidence.reads_alone(self) -> Evidence {
  Evidence { layout: @layout, damage: @reads, profiles: [], reads: [] }
}

Evidence is Bytes { is_saved = true }

// The bytes aren't what `to_bytes` wrote, or have been damaged since.
pub data BadEvidence {}

BadEvidence is Shown {
  fn text(self) -> Text { "this isn't a run's evidence, or it has been damaged" }
}

// For keeping until other runs have been made. It ends with a checksum, since one changed byte
// could otherwise become a huge remedy.
pub fn Evidence.to_bytes(self) -> List<u8> {
  var saved = bytes.encode(self)
  saved.put_le32(crc.crc32(0, saved))
  saved
}

pub fn Evidence.from_bytes(saved: [u8]) -> Evidence fails BadEvidence {
  body = saved.slice(0, saved.size - 4) else fail BadEvidence {}
  if saved.load_le32(body.size) != crc.crc32(0, body) { fail BadEvidence {} }
  evidence = bytes.try_decode<Evidence>(body) else fail BadEvidence {}
  if not evidence.profiles_its_suspects() { fail BadEvidence {} }
  evidence
}

// A site's remedy can't be priced without its profile.
fn Evidence.profiles_its_suspects(self) -> Bool {
  sites = Set.of(@profiles.map(profile => profile.site))
  (@damage + @reads).all(damage => damage.suspects.all(suspect => sites.has(suspect.cause.site)))
}

// How many of a suspect's blocks are remembered, for comparing with other layouts.
const sampled_blocks = 64

// A sample keeps the blocks that come first in this order. Each layout finds its damage in an order
// of its own, so the first blocks that were found wouldn't be the same ones.
//
// It's a shuffle that favors earlier blocks, so a run that was cut short still shares some with a
// longer one. It can't take only the earliest, since their neighbors are seldom vacant, and a
// write that lands in a live block isn't seen.
pub fn sample_order(block: u32) -> u64 { (u64(block) + 1) * u64((block +% 1) *% 0x9e37_79b1) }

// The point in that order up to which the sample has all of the suspect's blocks.
pub fn Suspect.sampled_up_to(self) -> u64 {
  if @blocks.size < sampled_blocks { return u64.max_value() }
  @blocks.map(block => sample_order(block)).max() else panic("a full sample has blocks")
}

// Adds a block to a sample that's in that order.
fn add_to_sample(edit sample: List<u32>, block: u32) {
  at = sample.partition_point(other => sample_order(other) < sample_order(block))
  if at >= sampled_blocks or sample.get(at) == block { return }
  sample.truncate(sampled_blocks - 1)
  sample.insert(at, block)
}

// How many different sets of bystanders are remembered for one direct cause. By then they have
// shown what they can, and a site with blocks of many sizes would never run out of new ones.
const sampled_bystanders = 1000

// Collects damage as it's found. Damage with the same suspects is merged, so that a bug which
// strikes a million times doesn't take a million entries.
pub type DamageLog {
  entries: Map<(Bool, List<Cause>), Damage> = Map(),

  // How many entries each direct cause has.
  entry_counts: Map<Cause, Int> = Map(),

  // All the damage that was added, as it was before any merging.
  pub readonly found: ProofOnly<List<Damage>> = proof_only([]),
}
  claim every key, entry in @entries {
    entry.is_direct == key.0 and entry.suspects.map(suspect => suspect.cause) == key.1
  }

  // Merging loses no need, and no count short of the most that one can hold.
  claim every each in @found {
    any _, entry in @entries { covers(entry, each) }
  }

  claim is_count_of(@entries.values().sum(entry => entry.times), @found.size)

// A count stops at the largest Size, since a read may add to it and mustn't panic.
spec fn is_count_of(count: Int, actual: Int) -> Bool {
  min(actual, Size.largest()) <= count <= actual
}

// Whether an entry has the suspects of some damage, each with at least the need that it had there.
// Direct damage may have lost its bystanders, but never its first suspect.
pub spec fn covers(entry: Damage, found: Damage) -> Bool {
  entry.is_direct == found.is_direct
    and (entry.suspects.size == found.suspects.size
      or (entry.is_direct and entry.suspects.size == 1 and found.suspects.size > 1))
    and every at, suspect in entry.suspects {
      suspect.cause == found.suspects[at].cause and suspect.need >= found.suspects[at].need
    }
}

pub fn DamageLog.new() -> DamageLog { DamageLog {} }

pub fn DamageLog.add(edit self, take suspects: List<Suspect>, is_direct: Bool) {
  claim @found == old @found + [Damage { is_direct, suspects: old suspects }]

  @found = proof_only(@found + [Damage { is_direct, suspects }])
  var key = (is_direct, suspects.map(suspect => suspect.cause))
  if edit @entries.get(key) is some(same) {
    same.merge(suspects)
    return
  }

  if is_direct {
    edit entry_count = @entry_counts.get_or_insert(suspects[0].cause, 0)
    if entry_count < sampled_bystanders {
      entry_count += 1
    } else {
      suspects.truncate(1)
      key.1.truncate(1)
    }
  }

  edit earlier = @entries.get(key) else {
    @entries[key] = Damage { is_direct, suspects }
    return
  }

  earlier.merge(suspects)
}

// Counts the same damage once more. Each suspect keeps the greater of its two needs.
fn Damage.merge(edit self, suspects: [Suspect]) {
  proved require suspects.size == @suspects.size
  claim @is_direct == old @is_direct and @times == min(old @times + 1, Size.largest())
  claim @suspects.size == suspects.size and every at, before in old @suspects {
    @suspects[at].cause == before.cause
      and @suspects[at].need == max(before.need, suspects[at].need)
  }

  @times.increment_capped()
  for at, suspect in suspects {
    edit merged = @suspects[at]
    merged.need = max(merged.need, suspect.need)
    for block in suspect.blocks { add_to_sample(edit merged.blocks, block) }
  }
}

pub fn DamageLog.damage(self) -> List<Damage> {
  claim every each in @found {
    any entry in result { covers(entry, each) }
  }

  claim is_count_of(result.sum(entry => entry.times), @found.size)

  @entries.values()
}
