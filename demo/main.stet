// A week at the dental office. The heap watches for two days, and then works around what it saw.

import mendheap { Evidence, MendHeap, Table, learn }
import ./office { work_a_day }

fn watch(day: Str, layout: u64, patient_count: Size) -> Evidence {
  var heap = MendHeap(layout)
  mistakes = work_a_day(edit heap, patient_count)
  evidence = heap.evidence()
  Console.print("{day}: {mistakes} mistakes, and damage in {evidence.damage_count()} places.")
  evidence
}

fn mend(day: Str, layout: u64, table: Table, budget: Size) {
  var heap = MendHeap.with_remedies(layout, table, budget)
  mistakes = work_a_day(edit heap, 30)
  Console.print("{day}: {mistakes} mistakes. {heap.report()}\n")
}

fn main() {
  monday = watch("Monday", 1, 30)
  Console.print("One layout gives {learn([monday]).table.remedies().size} remedies.\n")

  tuesday = watch("Tuesday", 2, 24)
  table = learn([monday, tuesday]).table
  Console.print("Two layouts give this table:\n{table}")

  mend("Wednesday", 3, table, 4096)
  mend("Thursday", 4, table, 1024)
}
