// Keeps saves in the current folder. Each public function returns the answer for the player.
import io
import /src/play/machine { Machine }
import /src/play/requests { SaveName }
import ./saves { Refusal, head_size, is_head }

pub fn save(machine: Machine, name: SaveName) -> Text {
  write(name, saves.save(machine)) catch _ { return "The game couldn't be saved." }
  "Saved."
}

pub fn restore(edit machine: Machine, name: SaveName) -> Text {
  // A restore that fails costs the player nothing.
  claim result == "Restored." or identical(machine, old machine)
  claim never uses files except [files.read]

  saves.restore(edit machine, read(name)) catch e {
    return match e {
      Refusal(refusal) => refusal.message
      io.Error { reason: :missing, .. } => Refusal.missing.message
      io.Error(_) => Refusal.unreadable.message
    }
  }

  "Restored."
}

fn path_of(name: SaveName) -> Path { "./{name}.sav" }

// `io.save` can fail as it syncs the folder, when an earlier save has already been replaced. The
// player mustn't then be told that nothing was saved, so it's written again to make it last.
fn write(name: SaveName, saved: [u8]) {
  earlier = io.stat(path_of(name))
  io.save(path_of(name), saved) catch e {
    if io.stat(path_of(name)) == earlier or read(name) != saved { fail e }
    io.save(path_of(name), saved) catch _ {}  // The save is in place, even if this fails too.
  }
}

// A pipe or a device might never end, and a huge file isn't read unless it starts as a save would.
fn read(name: SaveName) -> List<u8> {
  file = io.open(path_of(name))
  stat = file.stat()
  if stat.kind != :file { fail Refusal.unreadable }
  head = file.read_exact(0, head_size) else fail Refusal.unreadable
  if not is_head(head, stat.size) { fail Refusal.unreadable }
  file.read_all(stat.size)
}
