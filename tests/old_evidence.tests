// Evidence that earlier versions of the package saved, in layouts 1 and 2. It can't be made again.

import mendheap { Evidence, learn }
import ./programs { delay_space, notes_only, watch_visits, x_ray_and_notes }

const files = embed "old_evidence/"

fn saved_run(name: Str, layout: Int) -> Evidence {
  file = files.first_where(each => each.0 == "{name}_{layout}.bin") else panic("it's embedded")
  Evidence.from_bytes(file.1)
}

fn table_from(name: Str) -> Text { learn([saved_run(name, 1), saved_run(name, 2)]).table.text() }

// Runs of `x_ray_and_notes`, from the first version, which kept no summary of its frees.
test "early evidence opens, alone or beside new evidence, and its space isn't too small" {
  first =
    each(saved_run("no_frees", 1), watch_visits(1, x_ray_and_notes), watch_visits(1, notes_only))

  expect 501_600 <= delay_space([first, saved_run("no_frees", 2)]) <= 17_000_544
}

// 10,000 blocks of 16 bytes, each filled with 56, from when overruns that touched counted as one.
test "saved evidence gives the table that it gave" {
  expect table_from("touching") == "site 0x1 pad 200 space 2000000\n"
}

// A block of 16 bytes that's filled with 23 and searched, from before reads were noticed.
test "evidence that was saved without reads gives the table that it gave" {
  expect table_from("no_reads") == "site 0x1 pad 7 space 7\n"
}

// Ten strings of each size from 5 to 24, read by words, from when a last word was an overrun.
test "evidence that blamed last words gives the table that it gave" {
  expect table_from("last_words") == "site 0x1 pad 3 space 600\n"
}
