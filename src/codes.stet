// Actions in one byte, as a map has them while it's read.
import ./actions { Action }

// A label's byte. From `first_port` on, it forwards to a port. An action that has no code of its
// own is `long`, and is kept in full beside the codes.
pub type Code = u8

pub const unmapped: Code = 0
pub const long: Code = 1
pub const pop: Code = 2
pub const first_port: Code = 3
pub const coded_ports = 256 - Int(first_port)

pub fn code_of(action: Action) -> Code {
  claim result != unmapped and decode(result, action) == action

  match action.operation() {
    :pop => pop
    :forward(port) if port < coded_ports => u8(port + first_port)
    else => long
  }
}

pub inline fn decode(code: Code, long_action: Action) -> Action {
  wide = u32(code)  // Vector code is shorter if all its lanes have one width.
  if wide >= first_port {
    Action(:forward(wide - first_port))
  } else if wide == pop {
    Action(:pop)
  } else if wide == long {
    long_action
  } else {
    Action(:drop)  // The constant would be read from memory, which keeps a loop from using vectors.
  }
}
