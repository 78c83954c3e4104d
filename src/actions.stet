// Labels, and what a router can do with a packet that has one.

pub const label_bits = 20
pub const label_count = 1 << label_bits

// An Action keeps its kind in its low bits, and a label or a port in the rest.
const kind_bits = 2
const kind_mask = (1 << kind_bits) - 1
pub const port_count = 1 << (32 - kind_bits)

pub type Label = u32 where it < label_count
pub type Port = u32 where it < port_count

pub type Operation = drop | pop | swap(Label) | forward(Port)

// An Operation packed into four bytes, which is half its size. This is what tables hold and what
// lookups return. Each operation has only one packed form, so equal pages have equal bits.
pub type Action { pub readonly bits: u32 }
  claim match @bits & kind_mask {
    0 | 1 => @bits >> kind_bits == 0
    2 => @bits >> kind_bits < label_count
    else => true
  }

pub const drop = Action { bits: 0 }

// A page has the actions of the labels that differ only in their low bits. With 8 of those, a
// table's top array takes 8 KB, so it stays in the first-level cache, and a label that has no
// neighbors costs only a 1 KB page.
pub const page_size = 1 << 8
pub const top_size = label_count / page_size

pub type Page = [Action; page_size]

// A label's high bits, which choose its entry in a table's top array.
pub type TopIndex = Int where 0 <= it < top_size

pub fn Action.new(operation: Operation) -> Action {
  // Packing loses nothing, so only a drop is ever taken for a drop.
  claim result.operation() == operation
  claim (result == drop) == (operation is :drop)

  match operation {
    :drop => Action { bits: 0 }
    :pop => Action { bits: 1 }
    :swap(label) => Action { bits: (label << kind_bits) | 2 }
    :forward(port) => Action { bits: (port << kind_bits) | 3 }
  }
}

// Returns none unless the bits are some operation's packed form.
pub fn Action.from_bits(bits: u32) -> Action? {
  claim if result is some(action) { action.bits == bits }
  claim every action: Action {
    if action.bits == bits { result == action }
  }

  is_possible = match bits & kind_mask {
    0 | 1 => bits >> kind_bits == 0
    2 => bits >> kind_bits < label_count
    else => true
  }

  if is_possible { Action { bits } } else { none }
}

pub fn Action.operation(self) -> Operation {
  claim never panics

  match @bits & kind_mask {
    0 => :drop
    1 => :pop
    2 => :swap(@bits >> kind_bits)
    else => :forward(@bits >> kind_bits)
  }
}

// An action is shown as it's written in a map file.
pub Action is Shown {
  fn text(self) -> Text {
    match @operation() {
      :drop => "drop"
      :pop => "pop"
      :swap(label) => "swap {label}"
      :forward(port) => "forward {port}"
    }
  }
}
