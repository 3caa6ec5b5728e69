// A checksum that can be worked out in parts, on several cores.
import crc

// Stands for a series of bytes, however they were divided up as they were read.
pub data Digest { size: Size = 0, checksum: u64 = 0 }

// The polynomial of `crc.crc64`.
const xz = crc.Crc64.of(0xc96c_5795_d787_0f42)

pub fn Digest.add(edit self, bytes: [u8]) {
  @size += bytes.size
  @checksum = crc.crc64(@checksum, bytes)
}

pub fn Digest.append(edit self, later: Digest) {
  @size += later.size
  @checksum = xz.combine(@checksum, later.checksum, later.size)
}

pub fn Digest.so_far(self) -> Digest { self }

test "a digest doesn't depend on where its bytes were cut" (parts: List<List<u8>>) {
  var whole = Digest {}, added = Digest {}, appended = Digest {}
  whole.add(parts.flat_map(part => part))
  for part in parts {
    var alone = Digest {}
    alone.add(part)
    added.add(part)
    appended.append(alone)
  }

  expect added == whole and appended == whole
}
