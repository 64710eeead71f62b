// The decision graph while it's being built.

import ./lookup { Lookup }
import ./panel { Panel, PanelMaker }
import ./section { Section }
import ./sieve { Sieve }
import ./word { Word }

// Notes an answer, goes on to a decision, or does both. A walk gives the lowest answer that it
// noted.
pub data Target { answer: u32? = none, decision: u32? = none }

pub fn Target.beats(self, other: Target) -> Bool {
  @answer is some(mine) and other.answer is some(theirs) and mine < theirs
}

// Returns a target that notes this one's answer, but then does as `next` does.
pub fn Target.followed_by(self, next: Target) -> Target {
  answer = @answer else return next
  Target { ..next, answer: min(answer, next.answer else answer) }
}

// The decision to make next if a tag has this value.
pub data Edge { tag: u64, decision: u32 }

// A branch has its edges, and the decision for any other tag. The others have their targets, of
// which the last is for when no term passes.
pub type Decision =
  | branch(Word, Section, u32)
  | panel(Panel, Section)
  | sieve(u32, Section)
  | switch(u32, Section)

// A decision's number is its position, and it only leads to decisions with lower numbers.
pub data Decisions {
  all: List<Decision>,
  edges: List<Edge>,
  targets: List<Target>,
  panels: PanelMaker,
  sieves: List<Sieve>,
  switches: List<Lookup>,
}

pub fn Decisions.load_count(self) -> Int {
  branches = @all.count(decision => decision is :branch(_, _, _))
  branches + @panels.column_count + @sieves.sum(sieve => sieve.layers.size) + @switches.size
}
