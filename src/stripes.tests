import system { FakeDisk }
import ./spill { TempFiles }

with Fs, Disk, FileInfo, FileControl = FakeDisk.new()
with TempFiles = spill.temp_files(sorter.file_count, ".")

// Reads a stripe that was cut from the start of some earlier version of the file.
fn count_lines(contents: Str, end: Size) -> Int {
  io.save("in", contents, durable: false)
  with Workers = IdleWorkers { sorters: [Sorter.new_worker(Budget.of(8 << 20), :bytewise, 0)] } {
    spill_stripe(io.open("in"), Stripe { start: 0, end }, is_last: false).line_count
  }
}

// A quick change can leave the file's size and time as they were.
test "a stripe fails if it no longer ends where an item does" {
  expect count_lines("a=\nb=\nc=\n", 6) == 2
  expect count_lines("a=\nb=x=y\n", 6) fails io.Error { reason: :changed, .. }
  expect count_lines("a=\n#b\nc=\n", 6) fails io.Error { reason: :changed, .. }
  expect count_lines("a=\nb=", 6) fails io.Error { reason: :busy, .. }
}
