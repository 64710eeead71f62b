// The finished decision graph, and the loop that runs it.
//
// A walk branches on tags until it knows which fields are active. It then reaches a panel or a
// sieve, which tests those fields for all the terms that are left, with nothing for a processor to
// predict. That's usually the end.

import hint
import ./cuckoo { Shift, hash }
import ./panel { Panel, Panels }
import ./sieve { Sieve, Sieves }
import ./word { word_size }

const no_answer: u32 = 0xffff_ffff

// An answer to note, and the position of the next node, which is -1 at the end of a walk.
pub data Link { answer: u32 = no_answer, node: i32 = -1 }

// Loads a tag, and hashes it to one of a table of nodes. After the table comes the node for every
// other tag, and then, in order, the `spilled` nodes whose slots were taken.
pub data Branch { offset: Size, mask: u64, multiplier: u64, spilled: u32, shift: Shift }

pub fn Branch.table_size(self) -> Int { Int(u64.max_value() >> @shift) + 1 }

pub type Step = branch(Branch) | panel(Panel) | sieve(Sieve)

// A branch's table holds whole nodes, which saves a load at each level, and `tag` is the one that
// leads there. `first` is where a branch's table starts, or else where the links start. There's one
// for each lane or term, and one for when none passes.
pub data Node { tag: u64 = 0, first: u32, step: Step }

// A walk from `root` gives the winning term, and one from a chooser the first term of a choice that
// holds.
pub data Graph {
  record_size: Size,
  load_count: Size,
  nodes: List<Node>,
  links: List<Link>,
  panels: Panels,
  sieves: Sieves,
  root: Link,
  choosers: List<Link>,
}

pub inline fn Graph.winner(self, record: [u8]) -> Size? {
  require record.size >= @record_size

  @walk(@root, record)
}

pub fn Graph.choice(self, number: Size, record: [u8]) -> Size? {
  require record.size >= @record_size

  @walk(@choosers[number], record)
}

// Returns the lowest answer that's noted on the way.
inline fn Graph.walk(self, start: Link, record: [u8]) -> Size? {
  answer = if record.size >= word_size {
    @follow(start, record)
  } else {
    @follow(start, record.load_le64_padded().le_bytes())
  }

  if answer == no_answer { none } else { answer }
}

simd fn Graph.follow(self, start: Link, record: [u8]) -> u32 {
  var at = Int(start.node), answer = start.answer
  while at >= 0 {
    node: read Node = @nodes[at]
    if node.step is :branch(branch) {
      at = @take_branch(branch, node.first, record)
    } else {
      link = @links[node.first + @first_passing(node.step, record)]
      (at, answer) = (link.node, min(answer, link.answer))
    }
  }

  answer
}

pub inline fn Graph.take_branch(self, branch: Branch, first: Int, record: [u8]) -> Int {
  tag = record.load_le64(branch.offset) & branch.mask
  slot = first + hash(tag, branch.multiplier, branch.shift)
  if @nodes[slot].tag == tag { return slot }

  hint.cold_path()
  otherwise = first + branch.table_size()
  spilled = @nodes[otherwise + 1..otherwise + 1 + branch.spilled]
  position = spilled.partition_point(node => node.tag < tag)
  if spilled.get(position)?.tag == tag { otherwise + 1 + position } else { otherwise }
}

pub inline fn Graph.first_passing(self, step: Step, record: [u8]) -> Int {
  match step {
    :branch(_) => panic("a branch has no terms")
    :panel(panel) => @panels.first_passing(panel, record)
    :sieve(sieve) => @sieves.first_passing(sieve, record)
  }
}
