// Why a decision does the same after more have been added.

part of decisions

proof fn decisions_are_kept(
  earlier: Decisions,
  edges: [Edge],
  targets: [Target],
  rounds: [Round],
  numbers: [u64],
  sieves: [Sieve],
  switches: [Lookup],
) {
  require earlier.edges.is_prefix_of(edges), earlier.targets.is_prefix_of(targets)
  require earlier.panels.rounds.is_prefix_of(rounds), earlier.panels.numbers.is_prefix_of(numbers)
  require earlier.sieves.size <= sieves.size,
    every i, sieve in earlier.sieves { identical(sieves[i], sieve) }
  require earlier.switches.size <= switches.size,
    every i, each in earlier.switches { identical(switches[i], each) }
  claim every i, decision in earlier.all {
    decision.picks(edges, rounds, numbers, sieves, switches, earlier.subject, earlier.picks[i])
      and decision.gives(targets, earlier.outcomes[..i], earlier.picks[i], earlier.outcomes[i])
  } by {
    match decision {
      :branch(_, own, _) => {}
      :panel(panel, _) => panel_is_kept(
        panel,
        earlier.panels.rounds,
        earlier.panels.numbers,
        rounds,
        numbers,
        earlier.subject,
        earlier.picks[i],
      )
      :sieve(_, _) | :switch(_, _) => {}
    }
  }
}
