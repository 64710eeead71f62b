// Lays decisions out as a graph's nodes and links.

import ./cuckoo { golden, hash }
import ./decisions { Decisions, Edge, Target, leads_to }
import ./graph { Branch, Graph, Link, Node, Step, no_term }
import ./panel { panel_is_kept, pick_is_first_lane }
import ./section { Section }
import ./word { Word, loaded, tag_is_value, word_size }

part proofs/packing

// How many multipliers are tried, for each size of table, on tags that are too sparse for a plain
// index.
const hash_attempts = 32

// The first root is the graph's own, and the rest are its choosers.
pub fn pack(take decisions: Decisions, record_size: Size, roots: [u32], of_term: [Link]) -> Graph {
  proved require every i, link in of_term { link.term == i and link.node < 0 }
  claim result.record_size == record_size and roots.size > 0
  claim result.best(result.root, decisions.subject).term == decisions.outcomes.get(roots[0])
  claim result.best(result.root, decisions.subject).has_case(of_term)

  load_count = decisions.load_count()
  decisions.pad_panels()
  var draft = Draft {}, links = List<Link>()
  links.reserve_exact(decisions.targets.size)
  draft.of_decision.reserve_exact(decisions.all.size)
  for number in 0..decisions.all.size {
    invariant draft.of_decision.size == number and draft.has_all(decisions, links, of_term)

    spec (earlier, earlier_links) = (draft, links)
    node = draft.add_node(decisions, number, edit links, of_term)
    spec added = draft
    draft.of_decision.push(node)
    proof nodes_are_kept(earlier, draft, decisions, earlier_links, links, of_term)
    proof node_is_kept(added, draft, node, number, decisions, links, links, of_term)
  }

  spec (whole, earlier) = (decisions, draft)
  root = u32(draft.node_for(roots[0]))
  var choosers = List<u32>()
  for chooser in roots[1..] { choosers.push(u32(draft.node_for(chooser))) }

  proof nodes_are_kept(earlier, draft, whole, links, links, of_term)
  spec finished = draft
  var nodes = draft.into_nodes()
  nodes.shrink_to_fit()
  (maker, sieves, switches) = decisions.into_tables()
  panels = maker.finish(max(record_size, word_size))
  graph = Graph { record_size, load_count, nodes, links, panels, sieves, switches, root, choosers }
  proof walk_gives_outcome(graph, finished, whole, of_term, root, roots[0])
  graph
}

type Draft {
  nodes: List<Node> = [],
  of_decision: List<Node> = [],
  positions: Map<u32, i32> = Map(),  // Of the decisions that links lead to.
}
  claim every decision, position in @positions {
    stands_for(@nodes.get(position), decision, @of_decision)
  }

fn Draft.into_nodes(take self) -> List<Node> { take @nodes }

// Adds a decision's table or its links, and returns its node.
inline fn Draft.add_node(
  edit self,
  decisions: Decisions,
  number: Size,
  edit links: List<Link>,
  of_term: [Link],
) -> Node {
  proved require number < decisions.all.size,
    every i, link in of_term { link.term == i and link.node < 0 }
  claim @extends(old self) and (old links).is_prefix_of(links)
  claim @has_node(result, number, decisions, links, of_term)

  (step, own): (Step, Section) = match decisions.all[number] {
    :branch(word, edges, otherwise) => {
      return @add_table(
        word,
        edges.of(decisions.edges),
        otherwise,
        decisions.subject,
        proof_only(decisions.picks[number]),
      )
    }
    :panel(panel, own) => (:panel(panel), own)
    :sieve(sieve, own) => (:sieve(sieve, decisions.sieves[sieve].size), own)
    :switch(lookup, own) => (:switch(lookup, decisions.switches[lookup].last_class), own)
  }

  (first, targets) = (u32(links.size), own.of(decisions.targets))
  for i, target in targets {
    invariant @extends(old self) and (old links).is_prefix_of(links) and links.size == first + i
    invariant every j in 0..i { @has_link(links.get(first + j), targets[j], of_term) }

    links.push(@link_to(target, of_term))
  }

  Node { first, step }
}

inline fn Draft.link_to(edit self, target: Target, of_term: [Link]) -> Link {
  proved require every i, link in of_term { link.term == i and link.node < 0 }
  claim @extends(old self) and @has_link(result, target, of_term)

  var link = if target.answer is some(term) { of_term[term] } else { Link {} }
  if target.decision is some(number) { link.node = @node_for(number) }
  link
}

fn Draft.node_for(edit self, decision: u32) -> i32 {
  claim @extends(old self) and stands_for(@nodes.get(result), decision, @of_decision)

  position = copy @positions.get_or_insert(decision, i32(@nodes.size))
  if position == @nodes.size { @nodes.push(@of_decision[decision]) }
  position
}

fn Draft.add_table(
  edit self,
  word: Word,
  edges: [Edge],
  otherwise: u32,
  subject: ProofOnly<List<u8>>,
  next: ProofOnly<Int>,
) -> Node {
  proved require leads_to(edges, otherwise, word.value_in(subject), next)
  claim @extends(old self) and @has_table(result, next, subject)

  tags = edges.map(edge => word.in_memory_order(word.bits_of(edge.tag)))
  var branch = choose_hash(word, tags)
  (first, size) = (@nodes.size, branch.table_size())
  spec own = loaded(subject, branch.offset) & branch.mask
  spec own_slot = hash(own, branch.multiplier, branch.shift)
  prove every i, tag in tags { (tag == own) == (edges[i].tag == word.value_in(subject)) } by {
    tag_is_value(word, edges[i].tag, subject)
  }

  // A spare slot leads where any other tag would, so its own tag doesn't matter.
  @nodes.grow_by(size + 1, @of_decision[otherwise])
  var is_used = List.filled(size, false)
  for i, tag in tags {
    invariant (old @nodes).is_prefix_of(@nodes) and is_used.size == size
    invariant is_table(
      @nodes[first..],
      size,
      own_slot,
      is_used[own_slot],
      own,
      tags[..i].has(own),
      next,
      otherwise,
      @of_decision,
    )

    node = Node { ..@of_decision[edges[i].decision], tag }
    slot = hash(tag, branch.multiplier, branch.shift)
    spec spilled = @nodes[first + size + 1..]
    if replace(edit is_used[slot], true) { @nodes.push(node) } else { @nodes[first + slot] = node }
    prove @nodes[first..][size + 1..] == spilled or @nodes[first..][size + 1..] == spilled + [node]
  }

  spec unsorted = @nodes[first..]
  @nodes[first + size + 1..].sort_by(node => node.tag)
  spec sorted = @nodes[first..][size + 1..]
  prove sorted == @nodes[first + size + 1..] and is_permutation(sorted, unsorted[size + 1..])
  prove is_table(
    @nodes[first..],
    size,
    own_slot,
    is_used[own_slot],
    own,
    tags.has(own),
    next,
    otherwise,
    @of_decision,
  )
  branch.spilled = u32(@nodes.size - first - size - 1)
  proof table_leads_on(
    branch,
    @nodes[first..],
    subject,
    is_used[own_slot],
    tags.has(own),
    next,
    otherwise,
    @of_decision,
  )
  Node { first: u32(first), step: :branch(branch) }
}

// Tries the smallest table that could hold the tags, and the next two sizes. The first multiplier
// just picks the lowest bits in which they differ.
fn choose_hash(word: Word, tags: [u64]) -> Branch {
  claim result.offset == word.offset and result.mask == word.in_memory_order(word.mask)

  var differing: u64 = 1 << 63
  for tag in tags { differing |= tag ^ tags[0] }
  mask = word.in_memory_order(word.mask)
  var best = Branch {
    offset: word.offset,
    mask,
    multiplier: 0,
    spilled: u32(tags.size - 1),
    shift: 63,
  }

  var is_used = List<Bool>()
  fewest_bits = u64(tags.size - 1).bit_width()
  for bits in fewest_bits..=fewest_bits + 2 {
    is_used.grow_to(1 << bits, false)
    var multiplier = u64(1) << max(64 - bits - differing.trailing_zeros(), 0)
    for attempt in 0..hash_attempts {
      if best.spilled == 0 { return best }
      shift = u8(64 - bits)
      is_used.fill(false)
      spilled = u32(tags.count(tag => replace(edit is_used[hash(tag, multiplier, shift)], true)))
      if spilled < best.spilled { best = Branch { ..best, multiplier, spilled, shift } }
      multiplier = if attempt == 0 { golden } else { multiplier *% golden }
    }
  }

  best
}
