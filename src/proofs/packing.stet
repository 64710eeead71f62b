// Why a walk through the packed graph gives what its decisions do.

part of packing

// Whether a node is a copy of a decision's.
spec fn stands_for(node: Node?, decision: Int, of_decision: [Node]) -> Bool {
  node is some(own)
    and of_decision.get(decision) is some(original)
    and own.first == original.first
    and own.step == original.step
}

spec fn Draft.has_link(self, link: Link?, target: Target, of_term: [Link]) -> Bool {
  link is some(own)
    and own.term == (target.answer else no_term)
    and own.has_case(of_term)
    and if target.decision is some(next) {
      stands_for(@nodes.get(own.node), next, @of_decision)
    } else {
      own.node < 0
    }
}

// Whether a branch's node takes a record to a decision's.
spec fn Draft.has_table(self, node: Node, next: Int, record: [u8]) -> Bool {
  node.step is :branch(branch)
    and node.first + branch.node_count() <= @nodes.size
    and stands_for(
      @nodes.get(
        node.first + branch.slot(@nodes[node.first..node.first + branch.node_count()], record)
      ),
      next,
      @of_decision,
    )
}

spec fn Draft.has_exit(
  self,
  node: Node,
  own: Section,
  pick: Int,
  decisions: Decisions,
  links: [Link],
  of_term: [Link],
) -> Bool {
  own.within(decisions.targets).get(pick) is some(target)
    and @has_link(links.get(node.first + pick), target, of_term)
}

// Whether a node does with the subject what a decision does.
spec fn Draft.has_node(
  self,
  node: Node,
  number: Int,
  decisions: Decisions,
  links: [Link],
  of_term: [Link],
) -> Bool {
  pick = decisions.picks.get(number) else return false
  match decisions.all[number] {
    :branch(_, _, _) => @has_table(node, pick, decisions.subject)
    :panel(panel, own) =>
      node.step == :panel(panel) and @has_exit(node, own, pick, decisions, links, of_term)
    :sieve(sieve, own) => node.step is :sieve(same, _)
      and same == sieve
      and @has_exit(node, own, pick, decisions, links, of_term)
    :switch(lookup, own) => node.step is :switch(same, _)
      and same == lookup
      and @has_exit(node, own, pick, decisions, links, of_term)
  }
}

spec fn Draft.has_all(self, decisions: Decisions, links: [Link], of_term: [Link]) -> Bool {
  every number, node in @of_decision { @has_node(node, number, decisions, links, of_term) }
}

spec fn Draft.extends(self, earlier: Draft) -> Bool {
  earlier.nodes.is_prefix_of(@nodes) and earlier.of_decision.is_prefix_of(@of_decision)
}

proof fn node_is_kept(
  a: Draft,
  b: Draft,
  node: Node,
  number: Int,
  decisions: Decisions,
  links: [Link],
  more: [Link],
  of_term: [Link],
) {
  require a.has_node(node, number, decisions, links, of_term),
    b.extends(a),
    links.is_prefix_of(more)
  claim b.has_node(node, number, decisions, more, of_term)
}

proof fn nodes_are_kept(
  a: Draft,
  b: Draft,
  decisions: Decisions,
  links: [Link],
  more: [Link],
  of_term: [Link],
) {
  require a.has_all(decisions, links, of_term), b.extends(a), links.is_prefix_of(more)
  claim every number, node in a.of_decision { b.has_node(node, number, decisions, more, of_term) }
}

spec fn is_packed(graph: Graph, draft: Draft, decisions: Decisions, of_term: [Link]) -> Bool {
  draft.has_all(decisions, graph.links, of_term)
    and graph.nodes == draft.nodes
    and graph.panels.rounds == decisions.panels.rounds
    and decisions.panels.numbers.is_prefix_of(graph.panels.numbers)
    and identical(graph.sieves, decisions.sieves)
    and identical(graph.switches, decisions.switches)
}

proof fn walk_gives_outcome(
  graph: Graph,
  draft: Draft,
  decisions: Decisions,
  of_term: [Link],
  at: Int,
  number: Int,
) {
  spec best = graph.best(at, decisions.subject)

  require is_packed(graph, draft, decisions, of_term),
    stands_for(graph.nodes.get(at), number, draft.of_decision)
  decreases at

  claim decisions.outcomes.get(number) == best.term and best.has_case(of_term)

  prove draft.has_node(draft.of_decision[number], number, decisions, graph.links, of_term)
  (node, pick, subject) = (graph.nodes[at], decisions.picks[number], decisions.subject)
  match decisions.all[number] {
    :branch(_, _, _) => if node.step is :branch(branch) {
      next =
        node.first + branch.slot(graph.nodes[node.first..node.first + branch.node_count()], subject)
      walk_gives_outcome(graph, draft, decisions, of_term, next, pick)
    }
    :panel(_, own) | :sieve(_, own) | :switch(_, own) => {
      if decisions.all[number] is :panel(panel, _) {
        panel_is_kept(
          panel, decisions.panels.rounds, decisions.panels.numbers, graph.panels.rounds,
          graph.panels.numbers, subject, pick,
        )
        pick_is_first_lane(panel, graph.panels.rounds, graph.panels.numbers, subject, pick)
      }

      prove graph.exit(node.step, subject) == pick
      link = graph.links[node.first + pick]
      if own.within(decisions.targets)[pick].decision is some(next) {
        walk_gives_outcome(graph, draft, decisions, of_term, link.node, next)
      }
    }
  }
}

// Whether a branch's table so far is right for one tag. `is_listed` says whether it has been added.
spec fn is_table(
  table: [Node],
  size: Int,
  slot: Int,
  is_used: Bool,
  tag: u64,
  is_listed: Bool,
  next: Int,
  otherwise: Int,
  of_decision: [Node],
) -> Bool {
  0 <= slot < size < table.size
    and stands_for(table[size], otherwise, of_decision)
    and (if is_used {
      table[slot].tag != tag or stands_for(table[slot], next, of_decision)
    } else {
      not is_listed and stands_for(table[slot], otherwise, of_decision)
    })
    and (every node in table[size + 1..] { node.tag != tag or stands_for(node, next, of_decision) })
    and (not is_listed
      or table[slot].tag == tag
      or any node in table[size + 1..] { node.tag == tag })
}

proof fn table_leads_on(
  branch: Branch,
  table: [Node],
  record: [u8],
  is_used: Bool,
  is_listed: Bool,
  next: Int,
  otherwise: Int,
  of_decision: [Node],
) {
  spec (size, tag) = (branch.table_size(), loaded(record, branch.offset) & branch.mask)

  require table.size == branch.node_count(), table[size + 1..].is_sorted_by(node => node.tag)
  require is_table(
    table,
    size,
    hash(tag, branch.multiplier, branch.shift),
    is_used,
    tag,
    is_listed,
    next,
    otherwise,
    of_decision,
  )
  require is_listed or next == otherwise

  claim stands_for(table[branch.slot(table, record)], next, of_decision)

  spilled = table[size + 1..]
  position = spilled.partition_point(node => node.tag < tag)
  prove every i, node in spilled { (node.tag < tag) == (i < position) }
  prove every node in spilled { node.tag != tag or spilled.get(position)?.tag == tag }
}
