// Lays decisions out as a graph's nodes and links.

import ./cuckoo { golden, hash }
import ./decisions { Decisions, Edge, Target }
import ./graph { Branch, Graph, Link, Node }
import ./word { Word, word_size }

// How many multipliers are tried, for each size of table, on tags that are too sparse for a plain
// index.
const hash_attempts = 32

// The first root is the graph's own, and the rest are its choosers.
pub fn pack(take decisions: Decisions, record_size: Size, roots: [u32], of_term: [Link]) -> Graph {
  load_count = decisions.load_count()
  decisions.pad_panels()
  var draft = Draft {}, links = List<Link>()
  links.reserve_exact(decisions.targets.size)
  draft.of_decision.reserve_exact(decisions.all.size)
  for decision in decisions.all {
    node = match decision {
      :branch(word, edges, otherwise) => draft.add_table(word, edges.of(decisions.edges), otherwise)
      :panel(panel, _) => Node { first: u32(links.size), step: :panel(panel) }
      :sieve(sieve, _) => Node {
        first: u32(links.size),
        step: :sieve(sieve, decisions.sieves[sieve].size),
      }
      :switch(number, _) => Node {
        first: u32(links.size),
        step: :switch(number, decisions.switches[number].last_class),
      }
    }

    if decision is :panel(_, targets) | :sieve(_, targets) | :switch(_, targets) {
      for target in targets.of(decisions.targets) { links.push(draft.link_to(target, of_term)) }
    }

    draft.of_decision.push(node)
  }

  starts = roots.map(root => u32(draft.node_for(root)))
  draft.nodes.shrink_to_fit()
  (panels, sieves, switches) = decisions.into_tables()
  Graph {
    record_size,
    load_count,
    nodes: take draft.nodes,
    links,
    panels: panels.finish(max(record_size, word_size)),
    sieves,
    switches,
    root: starts[0],
    choosers: copy starts[1..],
  }
}

type Draft {
  nodes: List<Node> = [],
  of_decision: List<Node> = [],
  positions: Map<u32, i32> = Map(),  // Of the decisions that links lead to.
}

inline fn Draft.link_to(edit self, target: Target, of_term: [Link]) -> Link {
  var link = if target.answer is some(term) { of_term[term] } else { Link {} }
  if target.decision is some(number) { link.node = @node_for(number) }
  link
}

fn Draft.node_for(edit self, decision: u32) -> i32 {
  position = copy @positions.get_or_insert(decision, i32(@nodes.size))
  if position == @nodes.size { @nodes.push(@of_decision[decision]) }
  position
}

fn Draft.add_table(edit self, word: Word, edges: [Edge], otherwise: u32) -> Node {
  tags = edges.map(edge => word.in_memory_order(word.bits_of(edge.tag)))
  branch = choose_hash(word, tags)

  // A spare slot leads where any other tag would, so its own tag doesn't matter.
  first = @nodes.size
  @nodes.grow_by(branch.table_size() + 1, @of_decision[otherwise])
  var is_used = List.filled(branch.table_size(), false)
  for i, tag in tags {
    node = Node { ..@of_decision[edges[i].decision], tag }
    slot = hash(tag, branch.multiplier, branch.shift)
    if replace(edit is_used[slot], true) { @nodes.push(node) } else { @nodes[first + slot] = node }
  }

  @nodes.last_items(branch.spilled).sort_by(node => node.tag)
  Node { first: u32(first), step: :branch(branch) }
}

// Tries the smallest table that could hold the tags, and the next two sizes. The first multiplier
// just picks the lowest bits in which they differ.
fn choose_hash(word: Word, tags: [u64]) -> Branch {
  var differing: u64 = 1 << 63
  for tag in tags { differing |= tag ^ tags[0] }
  mask = word.in_memory_order(word.mask)
  var best = Branch {
    offset: word.offset,
    mask,
    multiplier: 0,
    spilled: u32(tags.size - 1),
    shift: 63,
  }

  var is_used = List<Bool>()
  fewest_bits = u64(tags.size - 1).bit_width()
  for bits in fewest_bits..=fewest_bits + 2 {
    is_used.grow_to(1 << bits, false)
    var multiplier = u64(1) << max(64 - bits - differing.trailing_zeros(), 0)
    for attempt in 0..hash_attempts {
      if best.spilled == 0 { return best }
      shift = u8(64 - bits)
      is_used.fill(false)
      spilled = u32(tags.count(tag => replace(edit is_used[hash(tag, multiplier, shift)], true)))
      if spilled < best.spilled { best = Branch { ..best, multiplier, spilled, shift } }
      multiplier = if attempt == 0 { golden } else { multiplier *% golden }
    }
  }

  best
}
