import bytes
import /src/play/machine { Machine }
import ./state { State }

pub fn state_bytes(machine: Machine) -> List<u8> {
  var state = List<u8>()
  machine.put_state(edit state, _ => {}) catch _ { panic("there's always room") }
  state
}

// This also tests that the bytes are just those that the library would write.
pub fn state_of(machine: Machine) -> State {
  written = state_bytes(machine)
  state = bytes.try_decode<State>(written) else panic("these are a State's bytes")
  expect bytes.encode(state) == written
  state
}
