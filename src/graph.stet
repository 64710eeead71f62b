// The finished decision graph, and the loop that runs it.
//
// Every node works the same way, whether it has one comparison or hundreds: it loads and masks a
// word, hashes that to a slot, and makes the slot's one comparison. So a processor has nothing to
// predict but the end of the walk.

import ./word { word_size }

// A node's position, or if it's negative, the end of a walk.
pub type Link = i32

pub const no_match: Link = -1

pub fn link_to_answer(answer: Size) -> Link { i32(-2 - answer) }

pub type Shift = u8 where it < 64

pub data Node {
  offset: Size,
  mask: u64,
  multiplier: u64,
  first_slot: u32,
  shift: Shift,
  is_big_endian: Bool,
}

// Asks whether the masked word is from `low` to `low + span`.
pub data Slot { low: u64, span: u64, inside: Link, outside: Link }

pub data Graph { nodes: List<Node>, slots: List<Slot> }

pub fn hash(bits: u64, multiplier: u64, shift: Shift) -> Int { Int((bits *% multiplier) >> shift) }

// The record has to be as long as the layout that the graph was built for.
pub inline fn Graph.walk(self, start: Link, record: [u8]) -> Size? {
  end = if record.size >= word_size {
    @follow(start, record)
  } else {
    @follow(start, record.load_le64_padded().le_bytes())
  }

  if end == no_match { none } else { -2 - Int(end) }
}

inline fn Graph.follow(self, start: Link, record: [u8]) -> Link {
  var at = start
  while at >= 0 { at = @step(@nodes[at], record) }
  at
}

inline fn Graph.step(self, node: Node, record: [u8]) -> Link {
  loaded = record.load_le64(node.offset)
  bits = (if node.is_big_endian { loaded.swap_bytes() } else { loaded }) & node.mask
  slot = @slots[node.first_slot + hash(bits, node.multiplier, node.shift)]
  if bits -% slot.low <= slot.span { slot.inside } else { slot.outside }
}
