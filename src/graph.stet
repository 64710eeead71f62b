// The finished decision graph, and the loop that runs it.
//
// Every node works the same way, whether it has one comparison or hundreds: it loads and masks a
// word, hashes that to a slot, and makes the slot's one comparison. So a processor has nothing to
// predict but the end of the walk.

import ./word { word_size }

const no_answer: u32 = 0xffff_ffff

// An answer to note, and the position of the next node, which is -1 at the end of a walk.
pub data Link { answer: u32 = no_answer, node: i32 = -1 }

pub type Shift = u8 where it < 64

pub data Node {
  offset: Size,
  mask: u64,
  multiplier: u64,
  first_slot: u32,
  shift: Shift,
  is_big_endian: Bool,
}

// Asks whether the masked word is from `low` to `low + span`.
pub data Slot { low: u64, span: u64, inside: Link, outside: Link }

pub data Graph { nodes: List<Node>, slots: List<Slot> }

pub fn hash(bits: u64, multiplier: u64, shift: Shift) -> Int { Int((bits *% multiplier) >> shift) }

// Returns the lowest answer that's noted on the way. The record has to be as long as its layout.
pub inline fn Graph.walk(self, start: Link, record: [u8]) -> Size? {
  answer = if record.size >= word_size {
    @follow(start, record)
  } else {
    @follow(start, record.load_le64_padded().le_bytes())
  }

  if answer == no_answer { none } else { answer }
}

inline fn Graph.follow(self, start: Link, record: [u8]) -> u32 {
  var link = start, answer = start.answer
  while link.node >= 0 {
    link = @step(@nodes[link.node], record)
    answer = min(answer, link.answer)
  }

  answer
}

pub inline fn Graph.step(self, node: Node, record: [u8]) -> Link {
  loaded = record.load_le64(node.offset)
  bits = (if node.is_big_endian { loaded.swap_bytes() } else { loaded }) & node.mask
  slot = @slots[node.first_slot + hash(bits, node.multiplier, node.shift)]
  if bits -% slot.low <= slot.span { slot.inside } else { slot.outside }
}
