// Lays branches out as a graph's nodes and slots.
//
// A branch's edges go in a table. Where several land in one slot, the slot tests the first, and
// leads to another table of the rest. So a poor hash costs a step, and never changes the answer.

import ./decisions { Decisions, Target }
import ./graph { Graph, Link, Node, Shift, Slot, hash }
import ./word { Word }

// How many multipliers are tried on constants that are too sparse for a plain index.
const hash_attempts = 32

// This is 2^64 divided by the golden ratio. Its powers are the multipliers.
const golden: u64 = 0x9e37_79b9_7f4a_7c15

// Branches that no walk leads to are left out.
pub fn pack(
  decisions: Decisions,
  record_size: Size,
  answer_count: Size,
  root: Target,
  choosers: [Target],
) -> Graph {
  var draft = Draft {}, positions = Map<Size, i32>()
  for number, is_reached in decisions.reached_from(choosers + [root]) {
    if not is_reached { continue }
    branch = decisions.branch(number)
    entries = branch.edges.map(edge => Entry {
      low: edge.low,
      high: edge.high,
      link: link_to(edge.target, positions),
    })

    otherwise = link_to(branch.otherwise, positions)
    positions[number] = add_node(edit draft, branch.word, entries, otherwise).node
  }

  Graph {
    record_size,
    answer_count,
    nodes: draft.nodes,
    slots: draft.slots,
    root: link_to(root, positions),
    choosers: choosers.map(chooser => link_to(chooser, positions)),
  }
}

fn link_to(target: Target, positions: Map<Size, i32>) -> Link {
  var link = Link {}
  if target.answer is some(answer) { link.answer = u32(answer) }
  if target.branch is some(number) { link.node = positions[number] }
  link
}

type Draft { nodes: List<Node> = [], slots: List<Slot> = [] }

type Entry { low: u64, high: u64, link: Link }

// A hash, with the entries that land in each slot.
type Table { multiplier: u64, shift: Shift, buckets: List<List<Entry>> }

// The entries have to be in order.
fn add_node(edit draft: Draft, word: Word, entries: [Entry], otherwise: Link) -> Link {
  if entries.is_empty() { return otherwise }
  chosen = choose_table(entries)
  var slots = List<Slot>()
  for bucket in chosen.buckets {
    if bucket is [first, ..] {
      // allow(may-not-terminate): each table has fewer entries than the last
      outside = add_node(edit draft, word, bucket[1..], otherwise)
      slots.push(Slot { low: first.low, span: first.high - first.low, inside: first.link, outside })
    } else {
      slots.push(Slot { low: 0, span: 0, inside: otherwise, outside: otherwise })
    }
  }

  draft.nodes.push(Node {
    offset: word.offset,
    mask: word.mask,
    multiplier: chosen.multiplier,
    first_slot: u32(draft.slots.size),
    shift: chosen.shift,
    is_big_endian: word.order is :big,
  })

  draft.slots.append(slots)
  Link { node: i32(draft.nodes.size - 1) }
}

fn choose_table(entries: [Entry]) -> Table {
  if entries.size == 1 {
    return Table { multiplier: 0, shift: 63, buckets: [copy entries] }
  }

  // Try the smallest table that could hold them all, and the next two sizes.
  fewest_bits = u64(entries.size - 1).bit_width()
  var best = indexed_table(entries, fewest_bits)
  for bits in fewest_bits + 1..=fewest_bits + 2 {
    if best.collisions() > 0 { best = indexed_table(entries, bits) }
  }

  if best.collisions() == 0 or entries.any(entry => entry.low != entry.high) { return best }
  hashed = hashed_table(entries, fewest_bits + 2)
  if hashed.collisions() < best.collisions() { hashed } else { best }
}

fn Table.collisions(self) -> Int { @buckets.sum(bucket => max(bucket.size - 1, 0)) }

// Gives each slot an equal, aligned run of values, so that the hash is just some adjacent bits of
// the word. A value outside all the runs lands in some slot too, and fails its comparisons.
fn indexed_table(entries: [Entry], bits: Int) -> Table {
  size = u64(1) << bits
  var dropped = 0
  while (entries[entries.size - 1].high >> dropped) - (entries[0].low >> dropped) >= size {
    dropped += 1
  }

  var buckets = List.filled(Int(size), List<Entry>())
  for entry in entries {
    for run in entry.low >> dropped..=entry.high >> dropped {
      first = run << dropped
      last = first + ((u64(1) << dropped) - 1)
      part = Entry { ..entry, low: max(entry.low, first), high: min(entry.high, last) }
      buckets[Int(run % size)].push(part)
    }
  }

  Table { multiplier: u64(1) << (64 - bits - dropped), shift: u8(64 - bits), buckets }
}

fn hashed_table(constants: [Entry], bits: Int) -> Table {
  shift = u8(64 - bits)
  var multiplier = u64(1), best = golden, most_used = 0, is_used = List.filled(1 << bits, false)
  for _ in 0..hash_attempts {
    multiplier = multiplier *% golden
    is_used.fill(false)
    for constant in constants { is_used[hash(constant.low, multiplier, shift)] = true }
    used = is_used.count(each => each)
    if used > most_used { (best, most_used) = (multiplier, used) }
    if used == constants.size { break }
  }

  var buckets = List.filled(1 << bits, List<Entry>())
  for constant in constants { buckets[hash(constant.low, best, shift)].push(constant) }
  Table { multiplier: best, shift, buckets }
}
