const sample = "site 0x4a10 pad 12 space 480\nsite 0x4a10 delay 34 space 1904\n"

test "a table is one line for each remedy" {
  table = Table.parse(sample)
  expect table.remedies() == [
    Remedy { site: 0x4a10, kind: :pad, amount: 12, space: 480 },
    Remedy { site: 0x4a10, kind: :delay, amount: 34, space: 1904 },
  ]

  expect table.text() == sample
}

test "any table reads back the same" (remedies: List<Remedy>) {
  entries = Map.of(remedies, remedy => (remedy.target(), remedy)).values()
  expect Table.parse(Table { entries }.text()).remedies() == entries
}

test "comments, blank lines and spacing are ignored" {
  edited =
    "# Charts\r\n\r\n  site 0x4A10  pad\t12 space 480 # names\r\nsite 0x4a10 delay 34 space 1904"
  expect Table.parse(edited).text() == sample
}

test "a line that isn't a remedy is refused, by its number" {
  line = each(
    "site 0x1 pad 12",
    "site 0x1 pad 12 space 4 more",
    "site 1 pad 12 space 4",
    "site 0x10000000000000000 pad 12 space 4",
    "site 0x1 grow 12 space 4",
    "site 0x1 pad 0 space 4",
    "site 0x1 pad 99999999999 space 4",
    "site 0x1 pad 12 space -4",
  )

  expect Table.parse(sample + line) fails :malformed(3)
}

expect Table.parse(sample + "site 0x4a10 pad 1 space 1") fails :repeated(3)
