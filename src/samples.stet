// Lowers a sample to the tests that its active fields would have if they were written out, so that
// its padding and its inactive alternatives are never compared.
//
// Here `bytes` is the pattern's sample. `@out.sample` is still the record that the proofs follow.

part of lowering

// The part starts at byte `at` of the sample.
fn Lowering.add_same_as(edit self, bytes: [u8], at: Size, part: Size) {
  layout: read Layout = @parts.parts[part].layout
  match layout {
    :integer(integer) => @add_constant(:value, part, integer, 0, decode_integer(integer, at, bytes))
    :bytes(size) => @add_prefix(bytes[at..at + size], part, size)
    :record(record) => for i, field in record.fields {
      @add_same_as(bytes, at + field.offset, @parts.child_at(part, i))
    }
    :union(union) => {
      tag = decode_integer(union.tag, at + union.tag_offset, bytes)
      @add_constant(:tag, part, union.tag, union.tag_offset, tag)
      i = union.alternatives.find_where(each => each.tag == tag) else return
      @add_same_as(bytes, at + union.alternatives[i].offset, @parts.child_at(part, i))
    }
    :sequence(_) | :counted(_) | :selected(_) => panic("the layout is fixed")
  }
}

// Tests a part's own integer or tag, which is `at` bytes into it.
fn Lowering.add_constant(
  edit self,
  kind: TestKind,
  part: Size,
  integer: Integer,
  at: Size,
  value: i128,
) {
  bits = integer.encode(value) else panic("the value was read from such an integer")
  start = @out.ranges.size
  @out.ranges.push(Range { low: bits, high: bits })
  @add_test(kind, part, @integer_scalar(part, integer, at), start, proof_only(old self))
}
