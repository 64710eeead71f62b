// Why a route only depends on a record's own bytes.

part of route

pub spec type Outcome = accepted(Extent) | too_short | malformed

pub spec fn Route.outcome(self, record: [u8]) -> Outcome {
  @outcome_from(@legs.size - 1, Extent { size: 0, starts: [0; most_varying + 1] }, record)
}

spec fn Route.outcome_from(self, number: Int, so_far: Extent, record: [u8]) -> Outcome {
  decreases max(number + 1, 0)
  claim if result is :accepted(extent) { so_far.size <= extent.size <= record.size }

  leg = @legs.get(number) else return :malformed
  (starts, at, room) = (leg.starts_after(so_far), so_far.size + leg.size, min(record.size, 1 << 56))
  if at > room { return :too_short }
  if leg.turn is :finish { return :accepted(Extent { size: at, starts }) }
  (size, next) = leg.turn.step(record[..at], starts) else return :malformed
  if at + size > room { return :too_short }
  if next >= number { return :malformed }
  @outcome_from(next, Extent { size: at + size, starts }, record)
}

spec fn Leg.starts_after(self, so_far: Extent) -> Starts {
  var starts = so_far.starts
  if @opens is some(slot) { starts[slot] = so_far.size }
  starts
}

// How many bytes a turn skips and the next leg, or none if the record is malformed.
spec fn Turn.step(self, taken: [u8], starts: Starts) -> (Size, Size)? {
  match self {
    :finish => none
    :go_to(next) => (0, next)
    :skip(count, length, _, next) => (try length.given(count.value_in(taken, starts)), next)
    :select(tag, arms, otherwise) => (0, leg_for(tag.value_in(taken, starts), arms) else otherwise)
  }
}

spec fn Reader.value_in(self, taken: [u8], starts: Starts) -> u64 {
  at = starts[@spot.slot] + @spot.offset
  bits = @word.in_memory_order(if at < min(taken.size, 1 << 56) { loaded(taken, at) } else { 0 })
  (bits & @word.mask) >> @word.mask.trailing_zeros()
}

// Whether two runs of bytes are the same as far as they both go, up to some size.
pub spec fn agree(a: [u8], b: [u8], size: Int) -> Bool {
  common = max(min(size, min(a.size, b.size)), 0)
  a[..common] == b[..common]
}

pub proof fn only_own_bytes_count(route: Route, record: [u8], other: [u8]) {
  claim if route.outcome(record) is :accepted(extent) and agree(record, other, extent.size) {
    route.outcome(other)
      == if other.size < extent.size { Outcome.too_short } else { :accepted(extent) }
  }

  start = Extent { size: 0, starts: [0; most_varying + 1] }
  only_own_bytes_count_from(route, route.legs.size - 1, start, record, other)
}

proof fn only_own_bytes_count_from(
  route: Route,
  number: Int,
  so_far: Extent,
  record: [u8],
  other: [u8],
) {
  decreases max(number + 1, 0)
  claim if route.outcome_from(number, so_far, record) is :accepted(extent)
      and agree(record, other, extent.size) {
    route.outcome_from(number, so_far, other)
      == if other.size < extent.size { Outcome.too_short } else { :accepted(extent) }
  }

  :accepted(extent) = route.outcome_from(number, so_far, record) else return
  leg = route.legs.get(number) else return
  (starts, at) = (leg.starts_after(so_far), so_far.size + leg.size)
  if at > other.size or not agree(record, other, extent.size) { return }
  (size, next) = leg.turn.step(record[..at], starts) else return
  only_own_bytes_count_from(route, next, Extent { size: at + size, starts }, record, other)
}
