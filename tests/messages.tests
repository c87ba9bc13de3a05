import mendheap { BadEvidence, BadTable, Fault, NotABlock, OutOfMemory }

test "each failure says what went wrong" {
  expect "{OutOfMemory { size: 9000, capacity: 8192 }}"
    == "no room for 9000 bytes within the heap's capacity of 8192"

  expect "{NotABlock { address: 300 }}" == "no block starts at address 300"
  expect "{Fault { address: 0, size: 4 }}" == "the 4 bytes at address 0 aren't all in the heap"
  expect "{BadTable.malformed(3)}" == "line 3 should look like `site 0x4a10 pad 12 space 480`"
  expect "{BadTable.repeated(3)}" == "line 3 gives a site a second remedy of the same kind"
  expect "{BadEvidence {}}" == "this isn't a run's evidence, or it has been damaged"
}
