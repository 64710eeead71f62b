// The decision graph while it's being built.

import ./graph { no_term }
import ./lookup { Lookup }
import ./panel { Lane, Panel, PanelMaker, Round, panel_is_kept }
import ./section { Section }
import ./sieve { Sieve }
import ./terms { Terms }
import ./word { Word }

part proofs/decisions

// Notes an answer, goes on to a decision, or does both. A walk gives the lowest answer that it
// noted.
pub data Target { answer: u32? = none, decision: u32? = none }

pub fn Target.beats(self, other: Target) -> Bool {
  @answer is some(mine) and other.answer is some(theirs) and mine < theirs
}

// Returns a target that notes this one's answer, but then does as `next` does.
pub fn Target.followed_by(self, next: Target) -> Target {
  answer = @answer else return next
  Target { ..next, answer: min(answer, next.answer else answer) }
}

pub spec fn Target.is_in(self, outcomes: [u32]) -> Bool { (@decision else -1) < outcomes.size }

// The answer that the subject gets from here, given the one that it gets from each decision.
pub spec fn Target.outcome(self, outcomes: [u32]) -> u32 {
  min(
    @answer else no_term,
    if @decision is some(next) { outcomes.get(next) else no_term } else { no_term },
  )
}

// The decision to make next if a tag has this value.
pub data Edge { tag: u64, decision: u32 }

pub spec fn leads_to(edges: [Edge], otherwise: u32, tag: u64, next: Int) -> Bool {
  (every edge in edges { edge.tag != tag or edge.decision == next })
    and (next == otherwise or any edge in edges { edge.tag == tag })
}

// A branch has its edges, and the decision for any other tag. The others have their targets, of
// which the last is for when no term passes.
pub type Decision =
  | branch(Word, Section, u32)
  | panel(Panel, Section)
  | sieve(u32, Section)
  | switch(u32, Section)

// A decision's number is its position, and it only leads to decisions with lower numbers. For each
// one, `picks` has the decision or the target that the subject takes, and `outcomes` its answer.
pub type Decisions {
  pub readonly all: List<Decision> = [],
  pub readonly edges: List<Edge> = [],
  pub readonly targets: List<Target> = [],
  pub readonly panels: PanelMaker = PanelMaker(),
  pub readonly sieves: List<Sieve> = [],
  pub readonly switches: List<Lookup> = [],
  pub readonly subject: ProofOnly<List<u8>>,
  pub readonly picks: ProofOnly<List<Int>> = proof_only([]),
  pub readonly outcomes: ProofOnly<List<u32>> = proof_only([]),
}
  claim @picks.size == @all.size and @outcomes.size == @all.size
  claim every i, decision in @all {
    decision.picks(@edges, @panels.rounds, @panels.numbers, @sieves, @switches, @subject, @picks[i])
      and decision.gives(@targets, @outcomes[..i], @picks[i], @outcomes[i])
  }

pub spec fn Decision.picks(
  self,
  edges: [Edge],
  rounds: [Round],
  numbers: [u64],
  sieves: [Sieve],
  switches: [Lookup],
  subject: [u8],
  pick: Int,
) -> Bool {
  match self {
    :branch(word, own, otherwise) => own.start <= own.end <= edges.size
      and leads_to(own.within(edges), otherwise, word.value_in(subject), pick)
    :panel(panel, _) => panel.picks(rounds, numbers, subject, pick)
    :sieve(number, _) => sieves.get(number) is some(sieve) and sieve.picks(subject, pick)
    :switch(number, _) => switches.get(number) is some(lookup) and lookup.class_in(subject) == pick
  }
}

pub spec fn Decision.gives(
  self,
  targets: [Target],
  earlier: [u32],
  pick: Int,
  outcome: u32,
) -> Bool {
  match self {
    :branch(_, _, _) => earlier.get(pick) == outcome
    :panel(_, own) | :sieve(_, own) | :switch(_, own) => own.within(targets).get(pick)
        is some(target)
      and target.is_in(earlier)
      and target.outcome(earlier) == outcome
  }
}

pub fn Decisions.new(subject: ProofOnly<List<u8>>) -> Decisions {
  claim result.subject == subject

  Decisions { subject }
}

pub fn Decisions.load_count(self) -> Int {
  branches = @all.count(decision => decision is :branch(_, _, _))
  branches + @panels.column_count + @sieves.sum(sieve => sieve.layers.size) + @switches.size
}

// Whether a new decision gives the subject the same answer as a target did before.
pub spec fn Decisions.has_added(self, earlier: Decisions, number: Int, like: Target) -> Bool {
  number == earlier.outcomes.size
    and @outcomes == earlier.outcomes + [like.outcome(earlier.outcomes)]
}

pub fn Decisions.add_branch(
  edit self,
  word: Word,
  edges: [Edge],
  otherwise: u32,
  next: ProofOnly<u32>,
) -> u32 {
  proved require next < @outcomes.size, leads_to(edges, otherwise, word.value_in(@subject), next)
  claim @has_added(old self, result, Target { decision: next })

  own = Section(@edges.size, @edges.size + edges.size)
  @edges.extend(edges)
  @all.push(:branch(word, own, otherwise))
  @picks = proof_only(@picks + [Int(next)])
  @outcomes = proof_only(@outcomes + [@outcomes[next]])
  u32(@all.size - 1)
}

pub fn Decisions.add_panel(
  edit self,
  terms: Terms,
  lanes: [Lane],
  targets: [Target],
  fallback: Target,
) -> u32 {
  spec first = lanes.find_where(lane => lane.passes(terms)) else lanes.size
  spec taken = targets.get(first) else fallback

  proved require terms.subject == @subject, targets.size == lanes.size, taken.is_in(@outcomes)
  claim @has_added(old self, result, taken)

  panel = @panels.add(terms, lanes)
  own = add_targets(edit @targets, targets, fallback, targets.size + 1)
  @all.push(:panel(panel, own))
  @picks = proof_only(@picks + [first])
  @outcomes = proof_only(@outcomes + [taken.outcome(@outcomes)])
  proof decisions_are_kept(
    old self,
    @edges,
    @targets,
    @panels.rounds,
    @panels.numbers,
    @sieves,
    @switches,
  )
  u32(@all.size - 1)
}

pub fn Decisions.add_sieve(
  edit self,
  take sieve: Sieve,
  targets: [Target],
  fallback: Target,
  first: ProofOnly<Int>,
) -> u32 {
  spec taken = targets.get(first) else fallback

  proved require sieve.picks(@subject, first), targets.size == sieve.size, taken.is_in(@outcomes)
  claim @has_added(old self, result, taken)

  own = add_targets(edit @targets, targets, fallback, targets.size + 1)
  @all.push(:sieve(u32(@sieves.size), own))
  @sieves.push(sieve)
  @picks = proof_only(@picks + [first])
  @outcomes = proof_only(@outcomes + [taken.outcome(@outcomes)])
  u32(@all.size - 1)
}

// Any class past the last target goes to the fallback.
pub fn Decisions.add_switch(
  edit self,
  take lookup: Lookup,
  targets: [Target],
  fallback: Target,
) -> u32 {
  spec class = (old lookup).class_in(old @subject)
  spec taken = targets.get(class) else fallback

  proved require taken.is_in(@outcomes)
  claim @has_added(old self, result, taken)

  own = add_targets(edit @targets, targets, fallback, lookup.last_class + 1)
  @all.push(:switch(u32(@switches.size), own))
  @picks = proof_only(@picks + [class])
  @switches.push(lookup)
  @outcomes = proof_only(@outcomes + [taken.outcome(@outcomes)])
  u32(@all.size - 1)
}

// Adds the targets, and then the fallback until there are `count`.
fn add_targets(
  edit all: List<Target>,
  targets: [Target],
  fallback: Target,
  count: Size,
) -> Section {
  claim (old all).is_prefix_of(all)
  claim every i in 0..count { result.within(all).get(i) == (targets.get(i) else fallback) }

  start = all.size
  all.extend(targets)
  all.grow_to(start + count, fallback)
  Section(start, all.size)
}

// Gives most panels the same number of rounds.
pub fn Decisions.pad_panels(edit self) {
  rounds = @panels.usual_rounds()
  for i in 0..@all.size {
    :panel(panel, own) = @all[i] else continue
    spec (all, earlier) = (@all, @panels)
    var padded = panel
    @panels.pad(edit padded, rounds, @subject)
    prove every j, decision in all {
      decision.picks(
        @edges,
        @panels.rounds,
        @panels.numbers,
        @sieves,
        @switches,
        @subject,
        @picks[j],
      )
    } by {
      if decision is :panel(each, _) {
        panel_is_kept(
          each,
          earlier.rounds,
          earlier.numbers,
          @panels.rounds,
          @panels.numbers,
          @subject,
          @picks[j],
        )
      }
    }

    @all[i] = :panel(padded, own)
  }
}

pub fn Decisions.into_tables(take self) -> (PanelMaker, List<Sieve>, List<Lookup>) {
  Decisions { panels, sieves, switches, .. } = take self
  (panels, sieves, switches)
}
