// The bytes of a save, which are laid out like this:
//
//     | signature | size of the whole | story's digest | state | CRC-64 of all that's before it
//     0           8                   16               48
import crc
import /src/play/machine { Machine }
import ./checked { check }
import ./memory { Shortage }

pub table Refusal | message: Str {
  missing         | "There's no such save."
  unreadable      | "That save can't be read."
  another_story   | "That save is from another story."
}

const signature = "lantern\n"
pub const head_size = 16
const state_offset = 48
const checksum_size = 8

// Both this and `restore` call `ask_for` before they take any memory.
pub fn save(machine: Machine, ask_for: fn(Size) fails Shortage) -> List<u8> {
  wrap(machine.story.digest, (edit saved) => machine.put_state(edit saved, ask_for))
}

fn wrap<E>(digest: [u8; 32], put_state: fn(edit List<u8>) fails E) -> List<u8> {
  var saved = copy signature.bytes
  saved.put_le64(0)
  saved.extend(digest)
  put_state(edit saved)
  saved.store_le64(signature.size, u64(saved.size + checksum_size))
  saved.put_le64(crc.crc64(0, saved))
  saved
}

// Whether a save of this size can start with these bytes.
pub fn is_head(head: [u8], size: Size) -> Bool {
  size >= state_offset + checksum_size
    and head.starts_with(signature)
    and head.le64(signature.size) == u64(size)
}

pub fn restore(edit machine: Machine, saved: [u8], ask_for: fn(Size) fails Shortage) {
  // A restore that fails costs the player nothing.
  claim if fails { identical(machine, old machine) }
  claim if succeeds {
    saved[head_size..state_offset] == (old machine).story.digest[..]
  }

  if not is_head(saved, saved.size) { fail Refusal.unreadable }
  end = saved.size - checksum_size
  if saved.le64(end) != crc.crc64(0, saved[..end]) { fail Refusal.unreadable }
  if saved[head_size..state_offset] != machine.story.digest[..] { fail Refusal.another_story }
  state = check(saved[state_offset..end], ask_for) catch _ { fail Refusal.unreadable }
  if state.globals.size != machine.story.global_count { fail Refusal.unreadable }
  ask_for(machine.memory_to_restore(state.tally)) catch _ { fail Refusal.unreadable }
  machine.restore(state)
}
