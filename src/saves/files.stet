// Keeps saves in the current folder. Each public function returns the answer for the player.
import io
import /src/play/machine { Machine }
import /src/play/requests { SaveName }
import ./memory { Shortage }
import ./saves { Refusal, head_size, is_head }

pub fn save(machine: Machine, name: SaveName) -> Text {
  write(name, saves.save(machine, memory.ask_for)) catch _ { return "The game couldn't be saved." }
  "Saved."
}

pub fn restore(edit machine: Machine, name: SaveName) -> Text {
  // A restore that fails costs the player nothing.
  claim result == "Restored." or identical(machine, old machine)
  claim never uses files except [files.read]

  saves.restore(edit machine, read(name), memory.ask_for) catch e {
    return match e {
      Refusal(refusal) => refusal.message
      io.Error { reason: :missing, .. } => Refusal.missing.message
      io.Error(_) | Shortage(_) => Refusal.unreadable.message
    }
  }

  "Restored."
}

fn path_of(name: SaveName) -> Path { "./{name}.sav" }

const retries = 3

// `io.save` can also fail after it has replaced an earlier save, and the player mustn't then be
// told that nothing was saved. So unless the earlier one is seen to be there, this tries to finish.
fn write(name: SaveName, saved: [u8]) {
  earlier = io.stat(path_of(name))
  io.save(path_of(name), saved) catch e {
    for _ in 0..retries {
      is_as_it_was = (io.stat(path_of(name)) == earlier) catch _ { false }
      if is_as_it_was { fail e }
      io.save(path_of(name), saved) catch _ { continue }
      return
    }

    if read(name) != saved { fail e }
  }
}

// A pipe or a device might never end, and a huge file isn't read unless it starts as a save would.
fn read(name: SaveName) -> List<u8> {
  file = io.open(path_of(name))
  stat = file.stat()
  if stat.kind != :file { fail Refusal.unreadable }
  head = file.read_exact(0, head_size) else fail Refusal.unreadable
  if not is_head(head, stat.size) { fail Refusal.unreadable }
  memory.ask_for(stat.size)
  file.read_all(stat.size)
}
