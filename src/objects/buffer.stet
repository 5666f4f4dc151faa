// Bytes that are being put together, to be printed or made into a text. There's always room past
// the end, so a short text can be added as a few whole words, with no loop over its bytes.

// The number of bytes that may be written beyond those that were asked for.
pub const slack = 32

pub type Buffer { room: List<u8> = List.filled(256, 0), pub readonly size: Size = 0 }
  where size + slack <= room.size

pub fn Buffer.new() -> Buffer { Buffer {} }

pub fn Buffer.bytes(self) -> [u8] { @room[..@size] }

// Returns as many bytes as the slack has, whether or not they're in use.
pub inline fn Buffer.first_bytes(self) -> [u8] { @room[..slack] }

pub fn Buffer.clear(edit self) { @size = 0 }

// Adds `count` bytes, which `write` has to fill in. It's given those and the slack.
pub inline fn Buffer.add_with(edit self, count: Size, write: fn(edit [u8])) {
  start = @size
  end = start + count + slack
  if end > @room.size { @grow(end) }
  write(edit @room[start..end])
  @size = start + count
}

fn Buffer.grow(edit self, size: Size) {
  claim @room.size >= size and @size == old @size

  @room.grow_to(size + size / 4, 0)
}

// Returns the most memory that a buffer takes to hold this many bytes. `grow` adds a quarter, and
// its list may then double that, which makes two and a half times as much.
pub fn memory_for(size: Size) -> Size { 3 * size }

pub inline fn Buffer.add(edit self, bytes: [u8]) {
  @add_with(bytes.size, (edit room) => room[..bytes.size].copy_from(bytes))
}

pub inline fn Buffer.add_byte(edit self, byte: u8) {
  @add_with(1, (edit room) => { room[0] = byte })
}

// Adds the first few bytes of a word.
pub inline fn Buffer.add_word(edit self, word: u64, count: Size) {
  require count <= 8

  @add_with(count, (edit room) => room.store_le64(0, word))
}

pub fn Buffer.add_number(edit self, number: Int) {
  if not 0 <= number < 100_000_000 { return @add("{number}") }

  // The number is halved three times, until each byte of a word has one digit.
  fours = u64(number / 10_000) | (u64(number % 10_000) << 32)
  hundreds = ((fours * 10_486) >> 20) & 0x7F_0000_007F
  pairs = hundreds | ((fours - hundreds * 100) << 16)
  tens = ((pairs * 103) >> 10) & 0x000F_000F_000F_000F
  digits = tens | ((pairs - tens * 10) << 8)
  zeros = (digits | (1 << 56)).trailing_zeros() / 8
  text = (digits | 0x3030_3030_3030_3030) >> (zeros * 8)
  @add_word(text, 8 - zeros)
}

// Returns the eight bytes from `start` on as a word, with zeros for any from `end` on.
pub inline fn Buffer.word_at(self, start: Size, end: Size) -> u64 {
  require start < end
  claim if end <= @size {
    every at in start..min(end, start + 8) { byte_of(result, at - start) == @bytes()[at] }
  }

  // Texts and words are compared eight bytes at a time, so nothing earlier may show past the end.
  claim every at in min(end - start, 8)..8 { byte_of(result, at) == 0 }
  claim if end <= @size {
    result >> 56 == if start + 7 < end { @bytes()[start + 7] } else { 0 }
  }

  count = min(end - start, 8)
  word = @room.load_le64(start)
  proof loaded_word_has_bytes(@room, start)
  proof mask_keeps_bytes(word, count)
  word & (u64.max_value() >> (64 - count * 8))
}

proof fn mask_keeps_bytes(word: u64, count: Int) {
  require 1 <= count <= 8
  claim every at in 0..8 {
    byte_of(word & (u64.max_value() >> (64 - count * 8)), at)
      == if at < count { byte_of(word, at) } else { 0 }
  } by bits
}

test "numbers are written as usual" (number: Int, digits: u8) {
  var buffer = Buffer.new()
  power = 10.pow(Int(digits) % 10)
  for each in [number, number % power, power - 1, power] { buffer.add_number(each) }
  expect buffer.bytes() == "{number}{number % power}{power - 1}{power}".bytes
}

test "every group of four digits is written as usual" {
  for group in 0..10_000 {
    var buffer = Buffer.new()
    buffer.add_number(group * 10_001)
    expect buffer.bytes() == "{group * 10_001}".bytes
  }
}

test "a buffer grows, and its last word has nothing that was cleared" {
  var buffer = Buffer.new()
  buffer.add("x".repeat(1000))
  buffer.clear()
  buffer.add("12345678ab")
  expect buffer.word_at(8, 10) == 0x6261 and buffer.word_at(0, 10) == 0x3837_3635_3433_3231
}
