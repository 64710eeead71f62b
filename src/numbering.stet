// Returns a value's position in a set, after adding it at the end if it's new.
pub fn number_in<T: Key + Owned>(edit known: Set<T>, take value: T) -> Size {
  claim result < known.size and known.key_at(result) == value
  claim old known.size <= known.size
    and every i in 0..old known.size { known.key_at(i) == (old known).key_at(i) }

  if known.position(value) is some(position) { return position }
  known.put(value)
  known.size - 1
}
