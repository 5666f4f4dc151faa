// The major collector's marks, with one bit for each word of each live object. Compaction keeps the
// order of live words, so counting the bits below an address says where that word will go, and
// objects need no room for a forwarding pointer.
import ./value { Address }

pub const block_size = 64

pub type LiveWords { blocks: List<u64> }

pub fn LiveWords.new(words: Size) -> LiveWords {
  LiveWords { blocks: List.filled(words / 64 + 1, u64(0)) }
}

pub inline fn LiveWords.has(self, address: Address) -> Bool {
  ((@blocks[address / 64] >> (address % 64)) & 1) == 1
}

pub inline fn LiveWords.add(edit self, start: Address, size: Size) {
  if start % 64 + size >= 64 { return @add_across_blocks(start, size) }
  @blocks[start / 64] |= ((u64(1) << size) - 1) << (start % 64)
}

fn LiveWords.add_across_blocks(edit self, start: Address, size: Size) {
  var address = start
  while address < start + size {
    count = min(start + size - address, 64 - address % 64)
    @blocks[address / 64] |= (u64.max_value() >> (64 - count)) << (address % 64)
    address += count
  }
}

// Visits the live addresses in rising order, in the blocks that this range touches.
pub inline fn LiveWords.each(self, start: Address, end: Address, visit: fn(Size)) {
  for index in start / block_size..end.ceil_div(block_size) {
    var rest = @blocks[index]
    while rest != 0 {
      visit(index * block_size + rest.trailing_zeros())
      rest &= rest - 1
    }
  }
}

// A finished set of marks, with where the first live word of each block goes.
pub type Ranks { blocks: [u64], firsts: List<Address> }

// The words from `start` on are to be moved down to there. It has to begin a block.
pub fn Ranks.new(live: LiveWords, start: Address) -> Ranks {
  require start % block_size == 0

  var firsts = List<Address>.filled(live.blocks.size, 0), next = start
  for index in start / block_size..live.blocks.size {
    firsts[index] = next
    next += live.blocks[index].count_ones()
  }

  Ranks { blocks: live.blocks, firsts }
}

pub inline fn Ranks.destination(self, address: Address) -> Address {
  lower_bits = (u64(1) << (address % block_size)) - 1
  @firsts[address / block_size] + (@blocks[address / block_size] & lower_bits).count_ones()
}

test "marks agree with a plain list of flags" (ranges: List<(u8, u8)>) {
  var live = LiveWords.new(512), flags = List.filled(512, false), visited = List<Int>()
  for (start, size) in ranges {
    live.add(start, size)
    for offset in 0..Int(size) { flags[start + offset] = true }
  }

  live.each(0, 512, address => visited.push(address))
  ranks = Ranks.new(live, 0)
  var expected = List<Int>()
  for address, flag in flags {
    expect live.has(address) == flag and ranks.destination(address) == expected.size
    if flag { expected.push(address) }
  }

  expect visited == expected and ranks.destination(512) == expected.size
}
