import random

fn sample() -> Evidence {
  suspect = Suspect { cause: Cause { site: 7, sign: :overrun(0) }, need: 12, blocks: [3] }
  Evidence {
    layout: 0xffff_ffff_ffff_fff0,
    damage: [Damage { is_direct: true, suspects: [suspect], times: 2 }],
    profiles: [Profile { site: 7, block_count: 9, most_live: 4, largest: 24 }],
  }
}

test "evidence reads back the same" (layout: u64, damage: List<Damage>, reads: List<Damage>) {
  profiles = (damage + reads).flat_map(each => each.suspects.map(suspect => Profile {
    site: suspect.cause.site,
  }))

  evidence = Evidence { layout, damage, profiles, reads }
  expect Evidence.from_bytes(evidence.to_bytes()) == evidence
}

test "evidence that's cut short or has a changed byte is refused" {
  var saved = sample().to_bytes()
  expect Evidence.from_bytes(saved) == sample()
  for at in 0..saved.size {
    expect Evidence.from_bytes(saved[..at]) fails BadEvidence {}
    saved[at] ^= 1
    expect Evidence.from_bytes(saved) fails BadEvidence {}
    saved[at] ^= 1
  }
}

test "evidence against a site that it doesn't profile is refused" {
  expect Evidence.from_bytes(Evidence { ..sample(), profiles: [] }.to_bytes()) fails BadEvidence {}
  expect Evidence.from_bytes(
    Evidence { ..sample().reads_alone(), reads: sample().damage }.to_bytes()
  ) fails BadEvidence {}
}

test "a bug with ever-changing bystanders stops taking new entries, but is still measured" {
  var log = DamageLog()
  for n in 1..=3000 {
    log.add(
      [
        Suspect { cause: Cause { site: 7, sign: :stale_write(0) }, need: n, blocks: [] },
        Suspect { cause: Cause { site: 7, sign: :overrun(u32(n)) }, need: 1, blocks: [] },
      ],
      is_direct: true,
    )
  }

  damage = log.damage()
  expect damage.size == 1001 and damage.sum(each => Int(each.times)) == 3000
  expect damage.map(each => each.suspects[0].need).max() == 3000
}

test "bytes that aren't evidence are refused, even with the right checksum" {
  var saved: List<u8> = copy "not evidence".bytes
  saved.put_le32(crc.crc32(0, saved))
  expect Evidence.from_bytes(saved) fails BadEvidence {}
}

type BlockCount = Int where 1 <= it <= 300

fn blocks_kept(found: [u32]) -> List<u32> {
  var log = DamageLog()
  for block in found {
    log.add(
      [Suspect { cause: Cause { site: 7, sign: :overrun(60) }, need: 64, blocks: [block] }],
      is_direct: false,
    )
  }

  log.damage()[0].suspects[0].blocks.sorted()
}

// Layouts can only agree on a block if each of them kept it.
test "the same blocks are kept, in whatever order and however often they're found" (
  seed: u64,
  count: BlockCount,
) {
  blocks = List.filled_by(count, block => u32(block))
  var shuffled = blocks + blocks[..count / 2], rng = random.new(seed)
  rng.shuffle(edit shuffled)

  kept = blocks_kept(blocks)
  expect kept.size == min(count, sampled_blocks) and kept.all(block => blocks.has(block))
  expect blocks_kept(shuffled) == kept
}

test "a count that's full stays full, and the damage is still measured" {
  var damage = Damage { ..sample().damage[0], times: Size.largest() }
  damage.merge([Suspect { ..damage.suspects[0], need: 13 }])
  expect damage.times == Size.largest() and damage.suspects[0].need == 13
}
