// Returns a value's position in a set, after adding it at the end if it's new.
pub fn number_in<T: Key + Owned>(edit known: Set<T>, take value: T) -> Size {
  if known.position(value) is some(position) { return position }
  known.put(value)
  known.size - 1
}
