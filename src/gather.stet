// Reads a batch of the output from the temporary files.
//
// A merged section alternates between its runs, but goes through each of them in order. So extents
// that continue an earlier one are joined into a chain, and each chain takes just one read.
import ./spill { Extent }

// `at` is where the chain's next extent is in the scratch space, if it has more than one.
data Chain { extent: Extent, count: Int = 1, at: Size = 0 }

// Up to this many bytes are copied at once, whatever an extent's size, which takes no branches.
const copy_size = 192

// Lists to gather into. They're used again, since new ones would have to be cleared, and the
// allocator would keep spare ones for each core.
pub locked port Buffers = SpareBuffers { borrow, give_back }

pub type SpareBuffers { lists: List<List<u8>> = [] }

pub fn SpareBuffers.new() -> SpareBuffers { SpareBuffers {} }

default Buffers = SpareBuffers.new()

fn SpareBuffers.borrow(edit self) -> List<u8> { @lists.pop() else [] }

fn SpareBuffers.give_back(edit self, take list: List<u8>) { @lists.push(list) }

// It has whatever bytes it had before.
fn borrow_buffer(size: Size) -> List<u8> {
  var list = Buffers.borrow()
  list.reserve_exact(max(size + copy_size - list.size, 0))
  list.grow_to(size + copy_size, 0)
  list
}

// Returns the extents' text, one after another, in one of the `Buffers`. It has to have been
// flushed.
pub fn gather(extents: [Extent]) -> List<u8> {
  size = extents.sum(extent => extent.size())
  var (chains, chain_of) = find_chains(extents)
  var scratch_size = 0
  for edit chain in chains {
    chain.at = scratch_size
    if chain.count > 1 { scratch_size += chain.extent.size() }
  }

  var scratch = borrow_buffer(size)
  for chain in chains {
    if chain.count > 1 {
      spill.read(chain.extent.start, edit scratch[chain.at..chain.at + chain.extent.size()])
    }
  }

  var text = borrow_buffer(size)
  interleave(extents, chain_of, edit chains, scratch, edit text)
  Buffers.give_back(scratch)
  text.truncate(size)
  text
}

// Also returns which chain each extent is in. Chains are looked up by where they end, in a table
// that just forgets one if another needs its slot, since that only costs a further read.
fn find_chains(extents: [Extent]) -> (List<Chain>, List<u32>) {
  slot_bits = u32(extents.size).bit_width() + 1
  var slots = List.filled(1 << slot_bits, u32(0)), chains = List<Chain>()
  var chain_of = List.filled(extents.size, u32(0))
  for at, extent in extents {
    var chain = Int(slots[slot_of(extent.start, slot_bits)])
    if chain < chains.size and chains[chain].extent.end == extent.start {
      chains[chain].extent.end = extent.end
      chains[chain].count += 1
    } else {
      chain = chains.size
      chains.push(Chain { extent })
    }

    slots[slot_of(extent.end, slot_bits)] = u32(chain)
    chain_of[at] = u32(chain)
  }

  (chains, chain_of)
}

inline fn slot_of(address: Int, slot_bits: Int) -> Size {
  Size((u64(address) *% 0x9e37_79b9_7f4a_7c15) >> (64 - slot_bits))
}

simd fn interleave(
  extents: [Extent],
  chain_of: [u32],
  edit chains: [Chain],
  scratch: [u8],
  edit text: [u8],
) {
  var end = 0
  for at, extent in extents {
    edit chain = chains[chain_of[at]]
    size = extent.size()
    if chain.count == 1 {
      spill.read(extent.start, edit text[end..end + size])
    } else if size > copy_size {
      text[end..end + size].copy_from(scratch[chain.at..chain.at + size])
    } else {
      edit to = text[end..end + copy_size]
      from = scratch[chain.at..chain.at + copy_size]
      for k in 0..copy_size { to[k] = from[k] }
    }

    chain.at += size
    end += size
  }
}
