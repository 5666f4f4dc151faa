// Foresees a shortage of memory, since to meet one would end the program. `tasks.isolated` could
// survive it, but under a `ulimit` that gives up once the whole program has a third of the limit.
//
// So a save or a restore asks before it takes memory. It takes that in a few large blocks, whose
// sizes are known.
import io
import unix { Machine, Process, Resource, unlimited }

pub data Shortage {}

// This covers the small things that aren't asked for, and the runtime's 4 MB stack for saving
// files.
const margin = 6 << 20

// The runtime may round a block up by half, but only one of under 32 MB.
const most_rounding = 16 << 20

// Fails unless this many more bytes can be had, as far as the system will say.
pub fn ask_for(bytes: Size) {
  wanted = bytes + min(bytes / 2, most_rounding) + margin
  rooms = [unused_memory(), room_under(:heap, "VmData:"), room_under(:memory, "VmSize:")]
  if rooms.any(room => room is some(left) and left < wanted) { fail Shortage {} }
}

fn unused_memory() -> Int? {
  if Machine.memory() is :ok(memory) { memory.available } else { none }
}

// The label is that of the line where Linux counts what the limit is on.
fn room_under(resource: Resource, label: Str) -> Int? {
  :ok(limit, _) = Process.resource_limit(resource) else return none
  if limit == unlimited { return none }
  status = io.read("/proc/self/status") catch _ { return none }
  line = try status.split('\n').first_where(line => line.starts_with(label))
  limit - 1024 * (try (try line.words().get(1)).to_int())
}
