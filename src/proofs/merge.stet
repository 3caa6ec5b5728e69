// Facts about the records in a merge's buffer.
part of merge

// The records from any one of them on are the rest of the list.
proof fn records_resume(buffer: [u8], at: Int, end: Int, lines_above: Int, count: Int) {
  require 0 <= count < records_between(buffer, at, end, lines_above).size
  decreases count
  claim records_between(
    buffer,
    records_between(buffer, at, end, lines_above)[count].key.start - head_size,
    end,
    lines_above,
  ) == records_between(buffer, at, end, lines_above)[count..]

  if count > 0 {
    records_resume(
      buffer,
      records_between(buffer, at, end, lines_above)[0].key.end,
      end,
      lines_above,
      count - 1,
    )
  }
}

proof fn one_more_run(
  buffer: [u8],
  now: [Cursor],
  was: [Cursor],
  cursor: Cursor,
  given: Cursor,
  earlier: [Buffered],
  batch: [Buffered],
) {
  require is_permutation(earlier + all_waiting(now, buffer), all_waiting(was, buffer))
  require earlier.is_prefix_of(batch),
    batch[earlier.size..] + cursor.waiting(buffer) == given.waiting(buffer)
  claim is_permutation(
    batch + all_waiting(now + [cursor], buffer),
    all_waiting(was + [given], buffer),
  )
}

// In a run that's in order, the records that are past a limit are all at the end.
proof fn limit_splits(collation: Collation, buffer: [u8], run: [Buffered], limit: Place, at: Int) {
  require 0 <= at < run.size, precedes(collation, buffer, limit, run[at].key)
  require at == 0 or not precedes(collation, buffer, limit, run[at - 1].key)
  claim if is_ascending(collation, buffer, run) {
    (every record in run[..at] { not precedes(collation, buffer, limit, record.key) })
      and (every record in run[at..] { precedes(collation, buffer, limit, record.key) })
  }
}
