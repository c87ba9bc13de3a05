// The dental office's old program, which has two memory bugs.

import mendheap { MendHeap }

// Its call sites, by their return addresses.
const new_chart = 0x4a10
const new_appointment = 0x51c8
const new_invoice = 0x6e04

const name_size = 16

const names: List<Text> = [
  "Ada Okafor",
  "Bo Lindqvist",
  "Carmen Ruiz",
  "Dmitri Volkov",
  "Maria de los Angeles Featherstonehaugh",
  "Emi Sato",
]

// Sees a day's patients, and returns how many of their charts and invoices came out wrong.
pub fn work_a_day(edit heap: MendHeap, patient_count: Size) -> Int {
  charts = List.filled_by(patient_count, _ => heap.allocate(name_size, new_chart))

  // The first bug: a long name overruns its chart.
  for patient, chart in charts { heap.write(chart, names[patient % names.size]) }

  var mistakes = 0
  for patient, chart in charts {
    name = names[patient % names.size]
    if heap.read(chart, name.size) != name.bytes { mistakes += 1 }

    fee = u32(80 + patient)
    appointment = heap.allocate(12, new_appointment)
    heap.store32(appointment, fee)
    heap.free(appointment)

    // The second bug: the appointment has been freed, but it's read and then marked as billed.
    invoice = heap.allocate(12, new_invoice)
    heap.store32(invoice, heap.load32(appointment))
    heap.store32(appointment + 4, 1)
    if heap.load32(invoice) != fee { mistakes += 1 }
    heap.free(invoice)
  }

  for chart in charts { heap.free(chart) }
  mistakes
}
