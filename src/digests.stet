// Tells whether a file still has the bytes that were read from it, when its times can't.
import crc
import io

// Stands for a series of bytes, however they were divided up as they were read.
pub data Digest { size: Size = 0, checksum: u64 = 0 }

// What a sort has read of its input.
pub locked port Reading = Digest { add, append, so_far }

// The polynomial of `crc.crc64`.
const xz = crc.Crc64.of(0xc96c_5795_d787_0f42)

pub fn Digest.add(edit self, bytes: [u8]) {
  @size += bytes.size
  @checksum = crc.crc64(@checksum, bytes)
}

pub fn Digest.append(edit self, later: Digest) {
  @size += later.size
  @checksum = xz.combine(@checksum, later.checksum, later.size)
}

pub fn Digest.so_far(self) -> Digest { self }

// Whether the file has these bytes from `start` on.
pub fn Digest.is_in(self, file: io.File, start: Int) -> Bool {
  if start < 0 { return false }
  var found = Digest {}
  file.read_with(at: start, max_bytes: @size, bytes => found.add(bytes)) catch e {
    // That's how a read says that the file has become shorter.
    if e.reason is not :busy { fail e }
  }

  found == self
}

test "a digest doesn't depend on where its bytes were cut" (parts: List<List<u8>>) {
  var whole = Digest {}, added = Digest {}, appended = Digest {}
  whole.add(parts.flat_map(part => part))
  for part in parts {
    var alone = Digest {}
    alone.add(part)
    added.add(part)
    appended.append(alone)
  }

  expect added == whole and appended == whole
}
