// Counts probes, so that each try from a start gives up after a while.

import ./region { Pick, Start }

// The usual allowance, which is how many probes one try may make.
pub const most_probes = 2000

// An example is easier to read if its values are low, so the first probes from zeros take those.
const low_probes = 32

pub type ProbeCount {
  allowance: Int,
  pub readonly made: Int = 0,
  stop_at: Int = 0,    // The count at which this try gives up.
  random_at: Int = 0,  // The count from which its new values are random.
}

pub fn ProbeCount.new(allowance: Int) -> ProbeCount { ProbeCount { allowance } }

pub fn ProbeCount.begin_try(edit self, start: Start) {
  @stop_at = @made + @allowance
  @random_at = if start is :zeros { @made + low_probes } else { @made }
}

// Counts a probe, or returns false if this try has none left.
pub fn ProbeCount.allows_another(edit self) -> Bool {
  if @made == @stop_at { return false }
  @made += 1
  true
}

pub fn ProbeCount.pick(self) -> Pick {
  if @made < @random_at { :lowest } else { :random }
}
