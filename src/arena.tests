test size_class {
  1            => (1, 16)
  17           => (2, 32)
  128          => (8, 128)
  129          => (9, 160)
  256          => (12, 256)
  257          => (13, 320)
  max_capacity => (108, 0x1_0000_0000)
}

fn take_many(edit arena: Arena, owner: u32, size: Int, count: Size) -> List<u32> {
  List.filled_by(count, _ => arena.take_slot(owner, size) else panic("the arena is full"))
}

test "a layout repeats, and another one differs" {
  var first = Arena(1, 1 << 20), again = Arena(1, 1 << 20), other = Arena(2, 1 << 20)
  order = take_many(edit first, 0, 32, 50)
  expect take_many(edit again, 0, 32, 50) == order
  expect take_many(edit other, 0, 32, 50) != order
}

test "a pool stays about half vacant" (layout: u64) {
  var arena = Arena(layout, 1 << 20)
  _ = take_many(edit arena, 0, 32, 300)
  expect 599 <= arena.pools[0][2].slot_count <= 900
}

type Owner = u32 where it < 3
type Request = Int where 1 <= it <= 600

test "slots tile the memory, and each is found by its address alone" (
  layout: u64,
  requests: List<(Owner, Request)>,
) {
  var arena = Arena(layout, 1 << 24), taken = Set<u32>()
  for (owner, size) in requests.first_items(6) {
    [index] = take_many(edit arena, owner, size, 1) else panic("one slot was taken")
    expect not taken.has(index) and arena.bytes(index).size >= size
    expect arena.slots[index].owner == owner
    taken.add(index)
  }

  var end = 0
  for index, slot in arena.slots {
    expect slot.address == end and slot.address % 16 == 0
    expect arena.is_intact(u32(index))
    expect arena.slot_at(slot.address) == if slot.class == 0 { none } else { some(u32(index)) }
    expect arena.slot_at(Int(slot.address) + 8) is none
    expect arena.slot_around(slot.address) == index and arena.slot_around(slot.end - 1) == index
    end = slot.end
  }

  expect end == arena.memory.size and arena.slot_around(u32(end)) == arena.slots.size
  expect arena.slot_at(end) is none and arena.slot_at(-16) is none
}

test "a full arena uses its vacancies, and stays within its capacity" (layout: u64) {
  var arena = Arena(layout, 1 << 15), taken = List<u32>()
  while arena.take_slot(0, 64) is some(index) { taken.push(index) }

  // Every slot is taken, and there's no room for one more and its moat.
  expect taken.size == arena.slots.count(slot => slot.class != 0)
  expect 0 <= (1 << 15) - arena.memory.size < 64 + 3 * page_size
  arena.return_slot(taken[0])
  expect arena.take_slot(0, 64) == taken[0]
  expect arena.take_slot(0, Int.max_value()) is none
}
