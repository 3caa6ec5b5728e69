// Sorts some bytes for a test, in either of the ways that an export can be read.
import io
import ./budget { Budget }
import ./digests { Digest }
import ./keys { Collation }
import ./output { Sorted }
import ./sorter { Sorter }
import ./stripes

pub type Way = in_order | in_stripes

// Read in order, the input arrives at most `chunk_size` bytes at a time.
pub fn Way.sort(
  self,
  input: [u8],
  memory: Budget,
  collation: Collation,
  chunk_size: Size = 1000,
) -> Sorted {
  match self {
    :in_order => {
      var whole = Sorter.new(memory, collation)
      feed(edit whole, input, chunk_size)
      whole.finish()
    }
    :in_stripes => {
      io.save("in", input, durable: false)
      var digest = Digest {}
      stripes.sort(io.open("in"), input.size, edit digest, memory, collation)
    }
  }
}

pub fn Way.output(
  self,
  input: [u8],
  memory: Budget,
  collation: Collation = :bytewise,
  chunk_size: Size = 1000,
) -> List<u8> {
  var sorted = @sort(input, memory, collation, chunk_size), text = List<u8>()
  sorted.each_text(bytes => text.extend(bytes))
  text
}

pub fn feed(edit reader: Sorter, input: [u8], chunk_size: Size = 1000) {
  var at = 0
  reader.read((edit into) => {
    chunk = input[at..].first_items(min(chunk_size, into.size))
    into[..chunk.size].copy_from(chunk)
    at += chunk.size
    chunk.size
  })
}
