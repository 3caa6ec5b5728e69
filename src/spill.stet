// The temporary file. It's only ever added to, and isn't created until its buffer first fills.
import bytes { Bytes }
import file_changes
import io
import leb128

// A range of the spill file's bytes.
pub data Extent { start: Int, end: Int }

pub Extent is Bytes

pub fn Extent.size(self) -> Int { @end - @start }

pub type Spill {
  folder: Path,
  buffer_size: Size,
  file: io.File? = none,
  written: Int = 0,
  buffer: List<u8> = [],  // what comes after the bytes that were written
}

pub fn Spill.new(folder: Path, buffer_size: Size) -> Spill { Spill { folder, buffer_size } }

pub fn Spill.size(self) -> Int { @written + @buffer.size }

// Returns all that was added since the file had this size.
pub fn Spill.since(self, start: Int) -> Extent { Extent { start, end: @size() } }

pub fn Spill.add(edit self, data: [u8]) {
  if @buffer.size + data.size <= @buffer_size { return @buffer.extend(data) }
  @flush()
  if data.size < @buffer_size { return @buffer.extend(data) }
  @write(data)
}

pub fn Spill.add_number(edit self, number: Int) {
  if @buffer.size + leb128.max_size > @buffer_size { @flush() }
  leb128.put(edit @buffer, u64(number))
}

// Fills all of `into` with the bytes from `start` on.
pub fn Spill.read(self, start: Int, edit into: [u8]) {
  require 0 <= start, start + into.size <= @size()

  on_disk = (@written - start).clamp(0, into.size)
  if on_disk > 0 {
    file = @file else panic("bytes were written to it")
    if file.read_at(start, edit into[..on_disk]) < on_disk { fail file.error(:changed) }
  }

  if on_disk < into.size {
    into[on_disk..].copy_from(@buffer[start + on_disk - @written..start + into.size - @written])
  }
}

fn Spill.flush(edit self) {
  if @buffer.is_empty() { return }
  var full = @buffer.take()
  @write(full)
  full.clear()
  @buffer = full
}

fn Spill.write(edit self, data: [u8]) {
  // The file has no name, so nothing is left behind however the program ends.
  if @file is none { @file = file_changes.create_unnamed(@folder) }
  file = @file else panic("it was just created")
  file.write_at(@written, data)
  @written += data.size
}

// A stack that's kept in the spill file, where each item is followed by the place of the one below.
// So it takes the same memory however tall it gets.
pub type Pile<T> { top: Extent? = none, pub readonly size: Int = 0 }

pub Pile<T> is Bytes

pub fn Pile.new<T>() -> Pile<T> { Pile {} }

pub fn Pile.push<T: Bytes<bytes.Anywhere>>(edit self, edit spill: Spill, take item: T) {
  start = spill.size()
  spill.add(bytes.encode((item, @top)))
  @top = spill.since(start)
  @size += 1
}

pub fn Pile.pop<T: Bytes<bytes.Anywhere> + Owned>(edit self, spill: Spill) -> T? {
  top = try @top
  var saved = List.filled(top.size(), u8(0))
  spill.read(top.start, edit saved)
  (item, below) = bytes.try_decode<(T, Extent?)>(saved) else panic("`push` wrote this")
  @top = below
  @size -= 1
  item
}

// Reads an extent from start to end, through a buffer.
pub type Reader { buffer: List<u8>, at: Size = 0, end: Size = 0, unread: Extent }

pub fn Reader.new(extent: Extent, buffer_size: Size) -> Reader {
  Reader { buffer: List.filled(buffer_size, u8(0)), unread: extent }
}

pub fn Reader.jump_to(edit self, extent: Extent) { (@at, @end, @unread) = (0, 0, extent) }

pub fn Reader.remaining(self) -> Extent {
  Extent { start: @unread.start - (@end - @at), end: @unread.end }
}

pub fn Reader.is_finished(self) -> Bool { @at == @end and @unread.size() == 0 }

pub fn Reader.buffered(self) -> [u8] { @buffer[@at..@end] }

pub fn Reader.skip(edit self, size: Size) {
  require size <= @end - @at

  @at += size
}

// Buffers at least `wanted` bytes, unless the extent or the buffer is too short for that.
pub inline fn Reader.fill(edit self, spill: Spill, wanted: Size) {
  if @end - @at < wanted and @unread.size() > 0 { @refill(spill) }
}

pub inline fn Reader.read_number(edit self, spill: Spill) -> Size {
  @fill(spill, leb128.max_size)
  var size = 0
  number = leb128.read(@buffered(), edit size) else panic("`add_number` wrote this")
  @skip(size)
  Size(number)
}

fn Reader.refill(edit self, spill: Spill) {
  kept = @end - @at
  @buffer.copy_items(@at, 0, kept)
  more = min(@buffer.size - kept, @unread.size())
  spill.read(@unread.start, edit @buffer[kept..kept + more])
  @unread.start += more
  (@at, @end) = (0, kept + more)
}
