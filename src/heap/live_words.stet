// The major collector's marks, with one bit for each word of each live object. Compaction keeps the
// order of live words, so counting the bits below an address says where that word will go, and
// objects need no room for a forwarding pointer.
import ./value { Address }

pub type LiveWords { blocks: List<u64> }

pub fn LiveWords.new(words: Size) -> LiveWords {
  LiveWords { blocks: List.filled(words / 64 + 1, u64(0)) }
}

pub fn LiveWords.has(self, address: Address) -> Bool {
  ((@blocks[address / 64] >> (address % 64)) & 1) == 1
}

pub fn LiveWords.add(edit self, start: Address, size: Size) {
  var address = start
  while address < start + size {
    count = min(start + size - address, 64 - address % 64)
    @blocks[address / 64] |= (u64.max_value() >> (64 - count)) << (address % 64)
    address += count
  }
}

// Visits the live addresses in rising order.
pub fn LiveWords.each(self, visit: fn(Address)) {
  for index, block in @blocks {
    var rest = block
    while rest != 0 {
      visit(index * 64 + rest.trailing_zeros())
      rest &= rest - 1
    }
  }
}

// A finished set of marks, with the number of live words before each block.
pub type Ranks { blocks: [u64], before: List<Size> }

pub fn Ranks.new(live: LiveWords) -> Ranks {
  var before = List<Size>(), total = 0
  for block in live.blocks {
    before.push(total)
    total += block.count_ones()
  }

  Ranks { blocks: live.blocks, before }
}

pub fn Ranks.live_below(self, address: Address) -> Size {
  lower_bits = (u64(1) << (address % 64)) - 1
  @before[address / 64] + (@blocks[address / 64] & lower_bits).count_ones()
}

test "marks agree with a plain list of flags" (ranges: List<(u8, u8)>) {
  var live = LiveWords.new(512), flags = List.filled(512, false), visited = List<Int>()
  for (start, size) in ranges {
    live.add(start, size)
    for offset in 0..Int(size) { flags[start + offset] = true }
  }

  live.each(address => visited.push(address))
  ranks = Ranks.new(live)
  var expected = List<Int>()
  for address, flag in flags {
    expect live.has(address) == flag and ranks.live_below(address) == expected.size
    if flag { expected.push(address) }
  }

  expect visited == expected and ranks.live_below(512) == expected.size
}
