// Numbers the different values of some kind, by their positions in a set.

// Returns the value's position, and adds it at the end if it's new.
pub fn position_of<T: Key + Copy>(take value: T, edit values: Set<T>) -> Size {
  claim (old values).keys().is_prefix_of(values.keys())
  claim result < values.size and identical(values.keys()[result], old value)
  claim values.size == (old values).size or values.size == (old values).size + 1 == result + 1

  if values.position(value) is some(at) { return at }
  values.put(value)
  values.size - 1
}
