// The major collector's marks, with one bit for each word of each live object. Compaction keeps the
// order of live words, so counting the bits below an address says where that word will go, and
// objects need no room for a forwarding pointer.
import ./value { Address }

pub const block_size = 64

pub type LiveWords { pub readonly blocks: List<u64> }

pub spec fn is_live(blocks: [u64], address: Int) -> Bool {
  opaque

  claim if result { 0 <= address < blocks.size * 64 }

  0 <= address < blocks.size * 64 and has_bit(blocks[address / 64], address % 64)
}

// Where a word goes if the live ones from `start` on are moved down to there, in order.
pub spec fn slid(blocks: [u64], start: Int, address: Int) -> Int {
  decreases address - start
  claim min(start, address) <= result <= address

  if address <= start { return address }
  slid(blocks, start, address - 1) + Int(is_live(blocks, address - 1))
}

pub fn LiveWords.new(words: Size) -> LiveWords {
  claim every address: Int { not is_live(result.blocks, address) }

  LiveWords { blocks: List.filled(words / 64 + 1, u64(0)) }
}

pub inline fn LiveWords.has(self, address: Address) -> Bool {
  claim result == is_live(@blocks, address)

  ((@blocks[address / 64] >> (address % 64)) & 1) == 1
}

spec fn has_added(blocks: [u64], before: [u64], start: Int, end: Int) -> Bool {
  every address: Int {
    is_live(blocks, address) == (is_live(before, address) or start <= address < end)
  }
}

pub inline fn LiveWords.add(edit self, start: Address, size: Size) {
  claim has_added(@blocks, old @blocks, start, start + size)

  if start % 64 + size >= 64 { return @add_across_blocks(start, size) }
  @add_in_block(start, size, (u64(1) << size) - 1)
}

fn LiveWords.add_across_blocks(edit self, start: Address, size: Size) {
  claim has_added(@blocks, old @blocks, start, start + size)

  var address = start
  while address < start + size {
    invariant start <= address <= start + size and has_added(@blocks, old @blocks, start, address)

    count = min(start + size - address, 64 - address % 64)
    @add_in_block(address, count, u64.max_value() >> (64 - count))
    address += count
  }
}

// The mask has the lowest `count` bits.
inline fn LiveWords.add_in_block(edit self, start: Address, count: Size, mask: u64) {
  proved require start % 64 + count <= 64 and mask == (1 << count) - 1
  claim has_added(@blocks, old @blocks, start, start + count)

  @blocks[start / 64] |= mask << (start % 64)
  proof bits_are_added((old @blocks)[start / 64], start % 64, count, mask)
  prove every address: Int {
    is_live(@blocks, address) == (is_live(old @blocks, address) or start <= address < start + count)
  }
}

proof fn bits_are_added(block: u64, first: Int, count: Int, mask: u64) {
  require 0 <= first < 64, 0 <= count <= 64 - first, mask == (1 << count) - 1
  claim every bit in 0..64 {
    has_bit(block | (mask <<% first), bit) == (has_bit(block, bit) or first <= bit < first + count)
  } by bits
}

// Gives the live addresses in rising order.
pub type Walk {
  pub readonly blocks: [u64],
  block: Size,
  end_block: Size,
  rest: u64,                             // the block's bits that are still to come
  pub readonly reached: ProofOnly<Int>,  // All that are below this have been given.
  pub readonly end: ProofOnly<Int>,
}
  claim @block < @blocks.size
    and @block * 64 <= @reached <= @block * 64 + 64
    and @end <= @end_block * 64
  claim every bit in 0..64 {
    has_bit(@rest, bit) == (@block * 64 + bit >= @reached and is_live(@blocks, @block * 64 + bit))
  }

// Walks through the blocks that this range touches. It has to begin a block.
pub fn LiveWords.walk(self, start: Address, end: Address) -> Walk {
  require start % block_size == 0
  claim result.blocks == @blocks and result.reached == start and result.end == end

  Walk {
    blocks: @blocks,
    block: start / block_size,
    end_block: end.ceil_div(block_size),
    rest: @blocks[start / block_size],
    reached: proof_only(start),
    end: proof_only(end),
  }
}

pub inline fn Walk.next(edit self) -> Size? {
  claim @blocks == old @blocks and @end == old @end and @last() == (old self).last()
  claim if result is some(address) {
    old @reached <= address < @last() and is_live(@blocks, address) and @reached == address + 1
  }

  claim every address in old @reached..(result else @end) { not is_live(@blocks, address) }

  while @rest == 0 {
    // No live word has been skipped.
    invariant every address in old @reached..@reached { not is_live(@blocks, address) }

    if @block + 1 >= @end_block { return none }
    @block += 1
    @rest = @blocks[@block]
    @reached = proof_only(@block * 64)
  }

  proof lowest_bit_is_first(@rest)
  address = @block * block_size + @rest.trailing_zeros()

  @rest &= @rest - 1
  @reached = proof_only(address + 1)
  address
}

// No address that's given is as high as this.
pub spec fn Walk.last(self) -> Int { max(@end_block, @block + 1) * 64 }

proof fn lowest_bit_is_first(bits: u64) {
  require bits != 0
  claim bits.trailing_zeros() < 64 and has_bit(bits, bits.trailing_zeros())
  claim every bit in 0..64 { bit >= bits.trailing_zeros() or not has_bit(bits, bit) } by bits
  claim every bit in 0..64 {
    has_bit(bits & (bits - 1), bit) == (has_bit(bits, bit) and bit > bits.trailing_zeros())
  } by bits
}

// A finished set of marks, with where the first live word of each block goes.
pub type Ranks {
  pub readonly blocks: [u64],
  firsts: List<Address>,
  pub readonly start: ProofOnly<Int>,
}
  claim @start >= 0 and @start % 64 == 0 and @firsts.size == @blocks.size
  claim every index in @start / 64..@firsts.size {
    @firsts[index] == slid(@blocks, @start, index * 64)
  }

// The words from `start` on are to be moved down to there. It has to begin a block.
pub fn Ranks.new(live: LiveWords, start: Address) -> Ranks {
  require start % block_size == 0
  claim result.blocks == live.blocks and result.start == start

  var firsts = List<Address>.filled(live.blocks.size, 0), next = start
  for index in start / block_size..live.blocks.size {
    invariant next == slid(live.blocks, start, index * 64)

    proof ones_are_counted(live.blocks, start, index, 64)
    firsts[index] = next
    next += live.blocks[index].count_ones()
  }

  Ranks { blocks: live.blocks, firsts, start: proof_only(start) }
}

pub inline fn Ranks.destination(self, address: Address) -> Address {
  claim if address >= @start { result == slid(@blocks, @start, address) }

  proof if @start <= address < @blocks.size * 64 {
    ones_are_counted(@blocks, @start, address / 64, address % 64)
  }

  lower_bits = (u64(1) << (address % block_size)) - 1
  @firsts[address / block_size] + (@blocks[address / block_size] & lower_bits).count_ones()
}

spec fn ones_below(block: u64, count: Int) -> Int {
  require 0 <= count <= 64

  if count == 64 { block.count_ones() } else { (block & ((u64(1) << count) - 1)).count_ones() }
}

proof fn ones_are_counted(blocks: [u64], start: Int, index: Int, count: Int) {
  require 0 <= index < blocks.size, start <= index * 64, 0 <= count <= 64
  decreases count
  claim slid(blocks, start, index * 64 + count)
    == slid(blocks, start, index * 64) + ones_below(blocks[index], count)

  if count > 0 {
    ones_are_counted(blocks, start, index, count - 1)
    one_more_bit(blocks[index], count)
  }
}

proof fn one_more_bit(block: u64, count: Int) {
  require 1 <= count <= 64
  claim ones_below(block, count)
    == ones_below(block, count - 1) + Int(has_bit(block, count - 1)) by bits
}

test "marks agree with a plain list of flags" (ranges: List<(u8, u8)>) {
  var live = LiveWords.new(512), flags = List.filled(512, false), visited = List<Int>()
  for (start, size) in ranges {
    live.add(start, size)
    for offset in 0..Int(size) { flags[start + offset] = true }
  }

  var walk = live.walk(0, 512)
  while walk.next() is some(address) { visited.push(address) }
  ranks = Ranks.new(live, 0)
  var expected = List<Int>()
  for address, flag in flags {
    expect live.has(address) == flag and ranks.destination(address) == expected.size
    if flag { expected.push(address) }
  }

  expect visited == expected and ranks.destination(512) == expected.size
}
