// Lowers a sample to the tests that its active fields would have if they were written out, so that
// its padding and its inactive alternatives are never compared.

part of lowering

// The part starts at byte `at` of the sample.
fn Lowering.add_same_as(edit self, sample: [u8], at: Size, part: Size) {
  proved require @has_part(part), @out.is_sound()
  claim @has_added(old self, (old self).is_same_as(sample, at, part))

  layout: read Layout = @parts.parts[part].layout
  match layout {
    :integer(integer) =>
      @add_constant(:value, part, integer, 0, decode_integer(integer, at, sample))
    :bytes(size) => @add_prefix(sample[at..at + size], part, size)
    // allow(may-not-terminate): each call is for a part inside the last
    :record(record) => @add_same_fields(record, sample, at, part)
    :union(union) => @add_same_alternative(union, sample, at, part)
    :sequence(_) | :counted(_) | :selected(_) => panic("the layout is fixed")
  }
}

fn Lowering.add_same_fields(edit self, record: Record, sample: [u8], at: Size, part: Size) {
  proved require @has_part(part), @out.is_sound()
  proved require @parts.parts[part].layout is :record(own) and identical(own, record)
  claim @has_added(old self, (old self).is_same_as(sample, at, part))

  spec offset = @parts.parts[part].offset
  for i, field in record.fields {
    invariant @has_added(
      old self,
      all_are_same(record.fields[..i], offset, old @out.subject, at, sample),
    )

    spec before = self
    child = @parts.child_at(part, i)
    spec is_same = have_same_fields(
      field.layout,
      offset + field.offset,
      old @out.subject,
      at + field.offset,
      sample,
    )
    @add_same_as(sample, at + field.offset, child)
    proof additions_combine(
      old self,
      before,
      self,
      all_are_same(record.fields[..i], offset, old @out.subject, at, sample),
      is_same,
    )
  }
}

// A tag that isn't listed has no contents to test.
fn Lowering.add_same_alternative(edit self, union: Union, sample: [u8], at: Size, part: Size) {
  proved require @has_part(part), @out.is_sound()
  proved require @parts.parts[part].layout is :union(own) and identical(own, union)
  claim @has_added(old self, (old self).is_same_as(sample, at, part))

  tag = decode_integer(union.tag, at + union.tag_offset, sample)
  spec has_tag =
    integer_at(union.tag, @parts.parts[part].offset + union.tag_offset, @out.subject) == tag
  @add_constant(:tag, part, union.tag, union.tag_offset, tag)
  i = union.alternatives.find_where(each => each.tag == tag) else return
  start = at + union.alternatives[i].offset
  child = @parts.child_at(part, i)
  spec tagged = self
  spec has_contents = @is_same_as(sample, start, child)
  prove @has_part(child) and (old self).is_same_as(sample, at, part) == (has_tag and has_contents)
  @add_same_as(sample, start, child)
  proof additions_combine(old self, tagged, self, has_tag, has_contents)
}

// Tests a part's own integer or tag, which is `at` bytes into it.
fn Lowering.add_constant(
  edit self,
  kind: TestKind,
  part: Size,
  integer: Integer,
  at: Size,
  value: i128,
) {
  spec offset = old @parts.parts[part].offset + at

  proved require @has_part(part), @out.is_sound(), kind is not :choice
  proved require first_integer(@parts.parts[part]) == (integer, offset)
  proved require integer.is_valid(), offset + integer.size <= @out.subject.size
  claim @has_added(old self, integer_at(integer, offset, @out.subject) == value)

  bits = integer.encode(value) else panic("the value was read from such an integer")
  start = @out.ranges.size
  @out.ranges.push(Range { low: bits, high: bits })
  @add_test(kind, part, @integer_scalar(part, integer, at), start, proof_only(old self))
}
