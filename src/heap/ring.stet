// A short queue of addresses, in which fields wait while the processor fetches their objects.

const capacity = 32

pub type Ring {
  slots: [Size; capacity] = [0; capacity],
  entered: Size = 0,
  left: Size = 0,
  pub readonly waiting: ProofOnly<List<Size>> = proof_only([]),
}
  claim @waiting.size == @entered - @left <= capacity
  claim every index in 0..@waiting.size { @waiting[index] == @slots[(@left + index) % capacity] }

pub fn Ring.new() -> Ring {
  claim result.waiting.is_empty()

  Ring {}
}

pub inline fn Ring.is_full(self) -> Bool { @entered - @left >= capacity }

pub inline fn Ring.push(edit self, address: Size) {
  proved require not @is_full()
  claim @waiting == old @waiting + [address]

  @slots[@entered % capacity] = address
  @entered += 1
  @waiting = proof_only(@waiting + [address])
}

pub inline fn Ring.pop(edit self) -> Size? {
  claim if result is some(address) {
    old @waiting == [address] + @waiting
  } else {
    (old @waiting).is_empty() and @waiting.is_empty()
  }

  if @left == @entered { return none }
  address = @slots[@left % capacity]
  @left += 1
  @waiting = proof_only(@waiting[1..])
  address
}
