// The finished decision graph, and the loop that runs it.
//
// A walk branches on tags until it knows which fields are active. It then reaches a panel, a
// sieve or a switch, which tests those fields for all the terms that are left, with nothing for a
// processor to predict. That's usually the end.

import ./cuckoo { Shift, hash }
import ./lookup { Lookup }
import ./panel { Panel, Panels }
import ./readable { Flat, Readable }
import ./section { Section }
import ./sieve { Sieve }
import ./word { loaded, padded, word_size }

pub const no_term: u32 = 0xffff_ffff

// A term that holds, and the position of the next node, which is -1 at the end of a walk. The
// term's case and captures are repeated here, since that saves a run a trip to memory.
pub data Link { term: u32 = no_term, case: u32 = 0, captures: Section = Section {}, node: i32 = -1 }

// Whether a link has the case of its term, if it has one.
pub spec fn Link.has_case(self, of_term: [Link]) -> Bool {
  @term == no_term or of_term.get(@term)?.case == @case
}

// Loads a tag, and hashes it to one of a table of nodes. After the table comes the node for every
// other tag, and then, in order, the `spilled` nodes whose slots were taken.
pub data Branch { offset: Size, mask: u64, multiplier: u64, spilled: u32, shift: Shift }

pub fn Branch.table_size(self) -> Int { Int(u64.max_value() >> @shift) + 1 }

pub spec fn Branch.node_count(self) -> Int { @table_size() + 1 + @spilled }

// Which of a branch's nodes a record goes to.
pub spec fn Branch.slot(self, nodes: [Node], record: [u8]) -> Int {
  require nodes.size == @node_count()
  claim 0 <= result < nodes.size

  tag = loaded(record, @offset) & @mask
  slot = hash(tag, @multiplier, @shift)
  if nodes[slot].tag == tag { return slot }
  spilled = nodes[@table_size() + 1..]
  position = spilled.partition_point(node => node.tag < tag)
  @table_size() + if spilled.get(position)?.tag == tag { 1 + position } else { 0 }
}

// A sieve has its number and its size, and a switch has its number and its last class.
pub type Step = branch(Branch) | panel(Panel) | sieve(u32, u16) | switch(u32, u32)

// A branch's table holds whole nodes, which saves a load at each level, and `tag` is the one that
// leads there. `first` is where a branch's table starts, or else where the links start. There's one
// for each lane or term, and one for when none passes.
pub data Node { tag: u64 = 0, first: u32, step: Step }

// A walk from `root` gives the winning term, and one from a chooser the first term of a choice that
// holds. The `where` is checked once, and it's what makes every walk safe.
pub data Graph {
  record_size: Size,
  load_count: Size,
  nodes: List<Node>,
  links: List<Link>,
  panels: Panels,
  sieves: List<Sieve>,
  switches: List<Lookup>,
  root: u32,
  choosers: List<u32>,
}
  where root < nodes.size,
    every chooser in choosers { chooser < nodes.size },
    panels.reach == max(record_size, word_size),
    every sieve in sieves { sieve.reach <= panels.reach },
    every lookup in switches { lookup.reach() <= panels.reach },
    every link in links { link.node < nodes.size },
    every node in nodes {
      node.fits(panels, sieves, switches) and node.links_end() <= links.size
    },
    every position, node in nodes { node.table_end() <= position },
    every position, node in nodes {
      every i in node.first..min(node.links_end(), links.size) { links[i].node < position }
    }

fn Node.table_end(self) -> Int {
  if @step is :branch(branch) { @first + branch.table_size() + 1 + branch.spilled } else { 0 }
}

fn Node.links_end(self) -> Int {
  match @step {
    :branch(_) => 0
    :panel(panel) => Int(@first) + panel.size + 1
    :sieve(_, size) => Int(@first) + size + 1
    :switch(_, last) => Int(@first) + last + 1
  }
}

fn Node.fits(self, panels: Panels, sieves: [Sieve], switches: [Lookup]) -> Bool {
  match @step {
    :branch(branch) => branch.offset + word_size <= panels.reach
    :panel(panel) => panel.rounds.end <= panels.rounds.size
    :sieve(number, size) => number < sieves.size and sieves[number].size == size
    :switch(number, last) => number < switches.size and switches[number].last_class == last
  }
}

// Which of its links a panel, a sieve or a switch gives a record.
pub spec fn Graph.exit(self, step: Step, record: [u8]) -> Int {
  match step {
    :branch(_) => 0
    :panel(panel) => panel.first_lane(@panels.rounds, @panels.numbers, record)
    :sieve(number, _) => if @sieves.get(number) is some(sieve) {
      sieve.first_term(record)
    } else {
      0
    }
    :switch(number, _) => if @switches.get(number) is some(lookup) {
      lookup.class_in(record)
    } else {
      0
    }
  }
}

// The link with the lowest term that a record meets, on its way from a node.
pub spec fn Graph.best(self, at: Int, record: [u8]) -> Link {
  decreases max(at + 1, 0)

  node = @nodes.get(at) else return Link {}
  if node.step is :branch(branch) {
    return @best(
      node.first + branch.slot(@nodes[node.first..node.first + branch.node_count()], record),
      record,
    )
  }

  link = @links.get(node.first + @exit(node.step, record)) else return Link {}
  if 0 <= link.node < at { lower_of(link, @best(link.node, record)) } else { link }
}

spec fn lower_of(first: Link, second: Link) -> Link {
  if second.term < first.term { second } else { first }
}

spec fn Graph.best_from(self, link: Link, record: [u8]) -> Link {
  if link.node >= 0 { lower_of(link, @best(link.node, record)) } else { link }
}

// Returns the position of the winner's link, which has no term if none holds.
pub inline fn Graph.winning_link(self, record: [u8]) -> Size {
  require record.size >= @record_size
  claim result < @links.size
  claim @links[result] == @best(@root, padded(record, 0))

  // Otherwise the record's end wouldn't be fetched until its tags had arrived.
  record.prefetch(@record_size - 1)
  @walk(@root, record)
}

pub fn Graph.winner(self, record: [u8]) -> u32? {
  require record.size >= @record_size
  claim never panics
  claim terminates

  term = @links[@winning_link(record)].term
  if term == no_term { none } else { term }
}

// The same, with about how many loads the walk took. Unlike a run, this needs a whole word of
// bytes.
pub fn Graph.winner_and_loads(self, record: [u8]) -> (u32?, Int) {
  require record.size >= @panels.reach

  var term = no_term, loads = 0, at = Int(@root)

  // allow(may-not-terminate): a node only leads to earlier ones
  while at >= 0 {
    node: read Node = @nodes[at]
    loads += match node.step {
      :branch(_) | :switch(_, _) => 1
      :panel(panel) => 1 + @panels.rounds_taken(panel, Flat(record))
      :sieve(number, _) => 1 + @sieves[number].layers_taken(Flat(record))
    }

    if node.step is :branch(branch) {
      at = @take_branch(branch, node.first, Flat(record))
    } else {
      link = @links[@next_link(at, Flat(record))]
      (term, at) = (min(term, link.term), link.node)
    }
  }

  (if term == no_term { none } else { term }, loads)
}

pub inline fn Graph.walk(self, start: Size, record: [u8]) -> Size {
  require start < @nodes.size, record.size >= @record_size
  claim result < @links.size
  claim @links[result] == @best(start, padded(record, 0))

  var word = [u8(0); word_size]
  if record.size < word_size { word = record.load_le64_padded().le_bytes() }
  bytes = if record.size < word_size { word[..] } else { record }
  prove bytes == padded(record, 0)
  @walk_over(start, Flat(bytes))
}

pub inline fn Graph.walk_over(self, start: Size, record: any Readable) -> Size {
  require start < @nodes.size, record.size() >= @panels.reach
  claim result < @links.size
  claim @links[result] == @best(start, record.bytes())

  first = @next_link(start, record)
  if @links[first].node < 0 { first } else { @walk_on(first, record) }
}

// Returns the link with the lowest term, of this one and those that are met after it.
fn Graph.walk_on(self, first: Size, record: any Readable) -> Size {
  require first < @links.size, record.size() >= @panels.reach
  claim result < @links.size
  claim @links[result] == @best_from(@links[first], record.bytes())

  var best = first, at = @links[first].node
  while at >= 0 {
    invariant @best_from(@links[first], record.bytes())
      == if at >= 0 { lower_of(@links[best], @best(at, record.bytes())) } else { @links[best] }
    decreases at + 1

    next = @next_link(at, record)
    if @links[next].term < @links[best].term { best = next }
    at = @links[next].node
  }

  best
}

inline fn Graph.next_link(self, start: Size, record: any Readable) -> Size {
  require start < @nodes.size, record.size() >= @panels.reach
  claim result < @links.size
  claim @links[result].node < start
  claim @best_from(@links[result], record.bytes()) == @best(start, record.bytes())

  var at = start
  loop {
    invariant at <= start
    invariant @best(at, record.bytes()) == @best(start, record.bytes())
    decreases at

    node: read Node = @nodes[at]
    match node.step {
      :branch(branch) => at = @take_branch(branch, node.first, record)
      :panel(panel) => {
        @links.prefetch(node.first)
        return node.first + @panels.first_passing(panel, record)
      }
      :sieve(number, _) => return node.first + @sieves[number].first_passing(record)
      :switch(number, _) => return node.first + @switches[number].class_alone(record)
    }
  }
}

pub inline fn Graph.take_branch(self, branch: Branch, first: Size, record: any Readable) -> Size {
  claim if first + branch.node_count() <= @nodes.size {
    result == first + branch.slot(@nodes[first..first + branch.node_count()], record.bytes())
  }

  tag = record.word_at(branch.offset) & branch.mask
  slot = first + hash(tag, branch.multiplier, branch.shift)
  if @nodes[slot].tag == tag { return slot }
  @find_spilled(first + branch.table_size(), branch.spilled, tag)
}

fn Graph.find_spilled(self, otherwise: Size, count: Size, tag: u64) -> Size {
  require otherwise + count < @nodes.size
  claim result <= otherwise + count

  spilled = @nodes[otherwise + 1..otherwise + 1 + count]
  position = spilled.partition_point(node => node.tag < tag)
  if spilled.get(position)?.tag == tag { otherwise + 1 + position } else { otherwise }
}
