import random
import ./terms { Terms }

// Packs a branch, tries the values at and beside its tags, and returns it.
fn packed(tags: Set<u64>) -> Branch {
  count = tags.size
  whole_word = Word { offset: 0, order: :little, mask: u64.max_value() }
  terms = Terms { record_size: 8 }
  var decisions = Decisions(terms.subject), edges = List<Edge>()
  for i in 0..count {
    decision = decisions.add_panel(terms, [], [], Target { answer: u32(i) })
    edges.push(Edge { tag: tags.key_at(i), decision })
  }

  otherwise = decisions.add_panel(terms, [], [], Target {})
  _ = decisions.add_branch(whole_word, edges, otherwise, proof_only(otherwise))
  graph = pack(decisions, 8, [u32(count + 1)], List.filled_by(count, i => Link { term: u32(i) }))
  for near in tags {
    for tag in [near -% 1, near, near +% 1, near ^ (1 << 40), 0] {
      expect graph.winner(tag.le_bytes()) == tags.position(tag)
    }
  }

  :branch(branch) = graph.nodes[graph.root].step else panic("the root is the branch")
  branch
}

test "any tags are found" (first: u64, others: List<u64>) { _ = packed(Set.of(others + [first])) }

test "dense tags take the smallest table, wherever they start" {
  start: u64 = each(0, 1000, u64.max_value() - 299)
  branch = packed(Set.of(List.filled_by(300, n => start + u64(n))))
  expect branch.spilled == 0 and branch.table_size() == 512
}

test "sparse tags seldom need a second step" {
  var rng = random.new(1)
  expect 1 < packed(Set.of(List.filled_by(500, _ => rng.next()))).spilled < 60
}
