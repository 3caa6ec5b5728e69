// The temporary files. Each isn't created until it's first written. A sort only ever adds to them.
//
// An address names a byte of any of them: it's the file's number, followed by 56 bits of offset.
import bytes { Bytes }
import cores
import file_changes
import io

const offset_bits = 56

// A range of addresses, all in one file.
pub data Extent { start: Int, end: Int }

pub Extent is Bytes

pub fn Extent.size(self) -> Int { @end - @start }

// Its provider is a list, such as `temp_files` makes.
pub locked port TempFiles = TempFile { write_at, read_at, discard }

pub type TempFile { folder: Path, file: io.File? = none }

pub fn temp_files(count: Size, folder: Path) -> List<TempFile> {
  List.filled_by(count, _ => TempFile { folder })
}

fn TempFile.write_at(edit self, _number: Int, offset: Size, data: [u8]) fails io.Error {
  // The file has no name, so nothing is left behind however the program ends.
  if @file is none { @file = file_changes.create_unnamed(@folder) }
  file = @file else panic("it was just created")
  file.write_at(offset, data)
}

fn TempFile.discard(edit self, _number: Int) { @file = none }

// Closes files that won't be read again. The sooner that's done, the less of them the system writes
// to the disk. Freeing a large one takes a while, so the cores share the work.
pub fn discard(numbers: [Int]) { _ = cores.map(numbers, number => TempFiles.discard(number)) }

// `File.read_at` may wait, which can't be done while holding a lock.
fn TempFile.read_at(self, _number: Int, offset: Size, edit into: [u8]) fails io.Error {
  file = @file else panic("bytes were written to it")
  match Disk.read_at(file.handle, offset, edit into) {
    :ok(size) => if size < into.size { fail file.error(:changed) }
    :failed(reason) => fail file.error(reason)
  }
}

// Fills all of `into` with bytes that have been flushed.
pub fn read(address: Int, edit into: [u8]) {
  TempFiles.read_at(address >> offset_bits, address & ((1 << offset_bits) - 1), edit into)
}

// How much `Spill.spare` always has room for.
pub const spare_size = 256

// Adds to one of the files. It writes whole multiples of `buffer_size` at aligned offsets, apart
// from a flush, because the system stores those faster.
pub type Spill {
  number: Int,
  buffer_size: Size,
  buffer: List<u8>,
  offset: Size = 0,   // where the buffer's first byte belongs in the file
  flushed: Size = 0,  // how much of the buffer has been written
  used: Size = 0,
}

pub fn Spill.new(number: Int, buffer_size: Size) -> Spill {
  require 0 <= number < 128, buffer_size > 0

  Spill { number, buffer_size, buffer: List.filled(buffer_size + spare_size, u8(0)) }
}

pub fn Spill.size(self) -> Size { @offset + @used }

// Returns the address of the next byte that's added.
pub inline fn Spill.end(self) -> Int { (@number << offset_bits) + @offset + @used }

// Returns all that was added from this address on.
pub fn Spill.since(self, start: Int) -> Extent { Extent { start, end: @end() } }

pub fn Spill.all(self) -> Extent { @since(@number << offset_bits) }

// A short item is quickest to add by writing it here, and then calling `keep`.
pub inline fn Spill.spare(self) -> edit [u8] { @buffer[@used..@used + spare_size] }

pub inline fn Spill.keep(edit self, size: Size) {
  @used += size
  if @used >= @buffer_size { @write_full() }
}

pub fn Spill.add(edit self, data: [u8]) {
  var at = 0
  while at < data.size {
    part = data[at..].first_items(@buffer_size - @used)
    @buffer[@used..@used + part.size].copy_from(part)
    @keep(part.size)
    at += part.size
  }
}

// Adds `text[start..end]`. If that's at most `n` bytes it copies exactly `n`, which takes no
// branches, so the text has to go on that far.
pub inline fn Spill.add_range<n>(edit self, text: [u8], start: Size, end: Size) {
  require start <= end <= text.size, start + n <= text.size

  if end - start > n { return @add(text[start..end]) }
  edit to = @spare()[..n]
  from = text[start..start + n]
  for at in 0..n { to[at] = from[at] }
  @keep(end - start)
}

// `add_key` needs this many bytes after any key in its text. Nearly all keys are shorter.
pub const key_padding = 64

pub inline fn Spill.add_key(edit self, text: [u8], start: Size, end: Size) {
  require start <= end <= text.size, start + key_padding <= text.size

  @add_range<key_padding>(text, start, end)
}

// Makes all that has been added readable by others.
pub fn Spill.flush(edit self) { @write_up_to(@used) }

fn Spill.write_up_to(edit self, end: Size) {
  if @flushed < end {
    TempFiles.write_at(@number, @offset + @flushed, @buffer[@flushed..end])
  }

  @flushed = end
}

fn Spill.write_full(edit self) {
  full = @used - @used % @buffer_size
  @write_up_to(full)
  @buffer.copy_items(full, 0, @used - full)
  (@offset, @flushed, @used) = (@offset + full, 0, @used - full)
}

// Like the function `read`, but it also sees what this spill hasn't flushed.
pub fn Spill.read(self, address: Int, edit into: [u8]) {
  buffer_start = @end() - @used
  is_own = address >> offset_bits == @number
  on_disk = if is_own { (buffer_start - address).clamp(0, into.size) } else { into.size }
  if on_disk > 0 { read(address, edit into[..on_disk]) }
  if on_disk < into.size {
    into[on_disk..].copy_from(
      @buffer[..@used][address + on_disk - buffer_start..][..into.size - on_disk]
    )
  }
}

// Replaces bytes that were added earlier.
pub inline fn Spill.rewrite(edit self, address: Int, data: [u8]) {
  require @all().start <= address <= @end() - data.size

  at = address - (@end() - @used)
  if at < @flushed {
    TempFiles.write_at(@number, @offset + at, data.first_items(@flushed - at))
  }

  if at + data.size > 0 {
    @buffer[max(at, 0)..at + data.size].copy_from(data[max(-at, 0)..])
  }
}

// Keeps only the first `size` bytes. If that empties the buffer, half of it is filled from the
// disk, so that going up and down at the edge doesn't keep paging.
pub fn Spill.truncate(edit self, size: Size) {
  require size <= @size()

  if size < @offset {
    offset = max(size - @buffer_size / 2, 0)
    if offset < size {
      TempFiles.read_at(@number, offset, edit @buffer[..size - offset])
    }

    (@offset, @flushed) = (offset, size - offset)
  }

  @used = size - @offset
  @flushed = min(@flushed, @used)
}

// With `pop`, this makes the whole spill a stack. Unlike a pile, that uses its space again.
pub inline fn Spill.push<n>(edit self, numbers: [Int; n]) {
  for at, number in numbers { @spare().store_le64(8 * at, u64(number)) }
  @keep(8 * n)
}

pub inline fn Spill.pop<n>(edit self) -> [Int; n] {
  var numbers = [0; n], saved = [u8(0); spare_size]
  @read(@end() - 8 * n, edit saved[..8 * n])
  @truncate(@size() - 8 * n)
  for at in 0..n { numbers[at] = Int(saved.load_le64(8 * at)) }
  numbers
}

// A stack that's kept in a spill, where each item is followed by the place of the one below.
// So it takes the same memory however tall it gets.
pub type Pile<T> { top: Extent? = none, pub readonly size: Int = 0 }

pub Pile<T> is Bytes

pub fn Pile.new<T>() -> Pile<T> { Pile {} }

pub fn Pile.push<T: Bytes<bytes.Anywhere>>(edit self, edit spill: Spill, take item: T) {
  start = spill.end()
  spill.add(bytes.encode((item, @top)))
  @top = spill.since(start)
  @size += 1
}

pub fn Pile.pop<T: Bytes<bytes.Anywhere> + Owned>(edit self, spill: Spill) -> T? {
  top = try @top
  var saved = List.filled(top.size(), u8(0))
  spill.read(top.start, edit saved)
  (item, below) = bytes.try_decode<(T, Extent?)>(saved) else panic("`push` wrote this")
  @top = below
  @size -= 1
  item
}

// Reads an extent from start to end, through a buffer.
pub type Reader { buffer: List<u8>, at: Size = 0, end: Size = 0, unread: Extent }

pub fn Reader.new(extent: Extent, buffer_size: Size) -> Reader {
  Reader { buffer: List.filled(buffer_size, u8(0)), unread: extent }
}

pub fn Reader.jump_to(edit self, extent: Extent) { (@at, @end, @unread) = (0, 0, extent) }

pub fn Reader.remaining(self) -> Extent {
  Extent { start: @unread.start - (@end - @at), end: @unread.end }
}

pub fn Reader.is_finished(self) -> Bool { @at == @end and @unread.size() == 0 }

// Moves past the next `size` bytes, which `last` then returns. The buffer grows to fit them.
pub inline fn Reader.advance(edit self, spill: Spill, size: Size) {
  if @end - @at < size { @refill(spill, size) }
  @at += size
}

pub inline fn Reader.last(self, size: Size) -> [u8] { @buffer[..@end][@at - size..@at] }

fn Reader.refill(edit self, spill: Spill, wanted: Size) {
  kept = @end - @at
  @buffer.copy_items(@at, 0, kept)
  @buffer.grow_to(wanted, 0)
  more = min(@buffer.size - kept, @unread.size())
  spill.read(@unread.start, edit @buffer[kept..kept + more])
  @unread.start += more
  (@at, @end) = (0, kept + more)
}
