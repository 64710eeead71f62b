// The finished decision graph, and the loop that runs it.
//
// Every node works the same way, whether it has one comparison or hundreds: it loads and masks a
// word, hashes that to a slot, and makes the slot's one comparison. So a processor has nothing to
// predict but the end of the walk.

import ./word { word_size }

const no_answer: u32 = 0xffff_ffff

// An answer to note, and the position of the next node, which is -1 at the end of a walk.
pub data Link { answer: u32 = no_answer, node: i32 = -1 }

fn Link.has_answer_below(self, count: Size) -> Bool { @answer == no_answer or @answer < count }

pub type Shift = u8 where 32 <= it < 64

pub data Node {
  offset: Size,
  mask: u64,
  multiplier: u64,
  first_slot: u32,
  shift: Shift,
  is_big_endian: Bool,
}

// Asks whether the masked word is from `low` to `low + span`.
pub data Slot { low: u64, span: u64, inside: Link, outside: Link }

// A walk from `root` gives the winning case, and one from a chooser the first choice of a `one_of`
// that matches. The `where` is checked once, and it's what makes every walk safe.
pub data Graph {
  record_size: Size,
  nodes: List<Node>,
  slots: List<Slot>,
  root: Link,
  answer_count: Size,
  choosers: List<Link> = [],
}
  where root.node < nodes.size,
    root.has_answer_below(answer_count),
    every slot in slots {
      slot.inside.has_answer_below(answer_count) and slot.outside.has_answer_below(answer_count)
    },
    every chooser in choosers { chooser.node < nodes.size },
    every node in nodes { node.offset + word_size <= max(record_size, word_size) },
    every node in nodes { node.last_slot() < slots.size },
    every position, node in nodes {
      every i in node.first_slot..=node.last_slot() {
        slots[i].inside.node < position and slots[i].outside.node < position
      }
    }

// A table with one slot has a multiplier of 0.
fn Node.last_slot(self) -> Int {
  Int(@first_slot) + if @multiplier == 0 { 0 } else { Int(u64.max_value() >> @shift) }
}

pub fn hash(bits: u64, multiplier: u64, shift: Shift) -> Int { Int((bits *% multiplier) >> shift) }

pub inline fn Graph.winner(self, record: [u8]) -> Size? {
  require record.size >= @record_size

  @walk(@root, record)
}

pub fn Graph.choice(self, number: Size, record: [u8]) -> Size? {
  require record.size >= @record_size

  @walk(@choosers[number], record)
}

// Returns the lowest answer that's noted on the way.
inline fn Graph.walk(self, start: Link, record: [u8]) -> Size? {
  answer = if record.size >= word_size {
    @follow(start, record)
  } else {
    @follow(start, record.load_le64_padded().le_bytes())
  }

  if answer == no_answer { none } else { answer }
}

inline fn Graph.follow(self, start: Link, record: [u8]) -> u32 {
  require start.node < @nodes.size, record.size >= max(@record_size, word_size)

  var link = start, answer = start.answer
  while link.node >= 0 {
    invariant link.node < @nodes.size
    decreases link.node + 1

    link = @step(@nodes[link.node], record)
    answer = min(answer, link.answer)
  }

  answer
}

pub inline fn Graph.step(self, node: Node, record: [u8]) -> Link {
  loaded = record.load_le64(node.offset)
  bits = (if node.is_big_endian { loaded.swap_bytes() } else { loaded }) & node.mask
  slot = @slots[node.first_slot + hash(bits, node.multiplier, node.shift)]
  if bits -% slot.low <= slot.span { slot.inside } else { slot.outside }
}
