import random
import system { FakeDisk }
import ./spill { Spill, TempFiles }

with Fs, Disk, FileInfo, FileControl = FakeDisk.new()

test "extents are read in their order, whether or not they continue each other" (seed: Int) {
  var rng = random.new(seed)
  with TempFiles = spill.temp_files(1, ".") {
    text = rng.bytes(5000)
    var file = Spill.new(0, 512), starts = [0, 0, 1000, 2000]
    file.add(text)
    file.flush()
    extents = List.filled_by(rng.below(40), _ => {
      edit start = starts[rng.below(4)]
      size = 1 + rng.below([3, 250][rng.below(2)])
      if rng.below(9) == 0 or start + size > text.size { start = rng.below(4000) }
      start += size
      Extent { start: start - size, end: start }
    })

    expect gather(extents) == extents.flat_map(extent => text[extent.start..extent.end].list())
  }
}

test "runs that alternate take one read each" {
  extents = List.filled_by(300, at => {
    start = at % 3 * 1_000_000 + at / 3 * 10
    Extent { start, end: start + 10 }
  })

  expect find_chains(extents).0.size == 3
}
