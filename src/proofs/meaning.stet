// Why only a record's active fields decide what it matches.

part of meaning

pub proof fn padding_is_ignored(layout: Layout, at: Int, pattern: Pattern, a: [u8], b: [u8]) {
  require have_same_fields(layout, at, a, at, b)
  claim matches(layout, at, pattern, a) == matches(layout, at, pattern, b)

  match pattern {
    :anything | :equals(_) | :between(_, _) | :starts_with(_) => {}
    :same_as(sample) => same_fields_carry_over(layout, at, a, at, b, 0, sample)
    :fields(patterns) => if layout is :record(described) {
      prove every entry in patterns {
        if described.fields.first_where(each => each.name == entry.0) is some(field) {
          matches(field.layout, at + field.offset, entry.1, a)
            == matches(field.layout, at + field.offset, entry.1, b)
        }
      } by {
        if described.fields.first_where(each => each.name == entry.0) is some(field) {
          padding_is_ignored(field.layout, at + field.offset, entry.1, a, b)
        }
      }
    }
    :alternative(_, contents) => if layout is :union(union)
        and active_alternative(union, at, a) is some(active) {
      padding_is_ignored(active.layout, at + active.offset, contents, a, b)
    }
    :one_of(choices) => {
      prove every choice in choices {
        matches(layout, at, choice, a) == matches(layout, at, choice, b)
      } by {
        padding_is_ignored(layout, at, choice, a, b)
      }
    }
    :capture(_, contents) => padding_is_ignored(layout, at, contents, a, b)
  }
}

// Two parts that have the same fields compare alike with any third.
proof fn same_fields_carry_over(
  layout: Layout,
  a_at: Int,
  a: [u8],
  b_at: Int,
  b: [u8],
  c_at: Int,
  c: [u8],
) {
  require have_same_fields(layout, a_at, a, b_at, b)
  claim compare_alike(layout, a_at, a, b_at, b, c_at, c)

  if layout is :record(described) {
    prove every field in described.fields {
      compare_alike(
        field.layout,
        a_at + field.offset,
        a,
        b_at + field.offset,
        b,
        c_at + field.offset,
        c,
      )
    } by {
      same_fields_carry_over(
        field.layout,
        a_at + field.offset,
        a,
        b_at + field.offset,
        b,
        c_at + field.offset,
        c,
      )
    }
  }

  if layout is :union(union) {
    prove every each in union.alternatives {
      if each.tag == integer_at(union.tag, a_at + union.tag_offset, a) {
        compare_alike(
          each.layout,
          a_at + each.offset,
          a,
          b_at + each.offset,
          b,
          c_at + each.offset,
          c,
        )
      }
    } by {
      same_fields_carry_over(
        each.layout,
        a_at + each.offset,
        a,
        b_at + each.offset,
        b,
        c_at + each.offset,
        c,
      )
    }
  }
}

spec fn compare_alike(
  layout: Layout,
  a_at: Int,
  a: [u8],
  b_at: Int,
  b: [u8],
  c_at: Int,
  c: [u8],
) -> Bool {
  have_same_fields(layout, a_at, a, c_at, c) == have_same_fields(layout, b_at, b, c_at, c)
    and have_same_fields(layout, c_at, c, a_at, a) == have_same_fields(layout, c_at, c, b_at, b)
}

pub proof fn same_fields_match_first(layout: Layout, cases: [Pattern], a: [u8], b: [u8]) {
  require have_same_fields(layout, 0, a, 0, b)
  claim first_match(layout, cases, a) == first_match(layout, cases, b)

  prove every pattern in cases {
    matches(layout, 0, pattern, a) == matches(layout, 0, pattern, b)
  } by {
    padding_is_ignored(layout, 0, pattern, a, b)
  }
}

// Bytes that are added to a whole record are in none of its fields.
pub proof fn extra_bytes_are_ignored(layout: Layout, at: Int, record: [u8], longer: [u8]) {
  require at >= 0, layout.fits(at, record.size), record.is_prefix_of(longer)
  claim have_same_fields(layout, at, record, at, longer)

  if layout is :record(described) {
    prove every field in described.fields {
      have_same_fields(field.layout, at + field.offset, record, at + field.offset, longer)
    } by {
      extra_bytes_are_ignored(field.layout, at + field.offset, record, longer)
    }
  }

  if layout is :union(union) {
    prove every each in union.alternatives {
      have_same_fields(each.layout, at + each.offset, record, at + each.offset, longer)
    } by {
      extra_bytes_are_ignored(each.layout, at + each.offset, record, longer)
    }
  }
}

// A sample's own padding and inactive alternatives never change what it matches.
pub proof fn padding_in_a_sample_is_ignored(
  layout: Layout,
  at: Int,
  a: [u8],
  b: [u8],
  record: [u8],
) {
  require a.size == b.size, have_same_fields(layout, 0, a, 0, b)
  claim matches(layout, at, :same_as(a), record) == matches(layout, at, :same_as(b), record)

  same_fields_carry_over(layout, 0, a, 0, b, at, record)
}

// Any part's bytes, given back as its sample, match the record that they came from.
pub proof fn own_bytes_match(layout: Layout, at: Int, record: [u8]) {
  spec own = bytes_at(at, layout.size(), record)

  require at >= 0, layout.fits(at, record.size)

  claim matches(layout, at, :same_as(own), record)

  cutting_keeps_fields(layout, 0, record, at, own)
}

// Cutting some bytes out of a record doesn't change a part that lies `at` bytes into them.
proof fn cutting_keeps_fields(layout: Layout, at: Int, record: [u8], start: Int, cut: [u8]) {
  require start >= 0, start + cut.size <= record.size, cut == record[start..start + cut.size]
  require at >= 0, layout.fits(at, cut.size)
  claim have_same_fields(layout, start + at, record, at, cut)

  if layout is :record(described) {
    prove every field in described.fields {
      have_same_fields(field.layout, start + at + field.offset, record, at + field.offset, cut)
    } by {
      cutting_keeps_fields(field.layout, at + field.offset, record, start, cut)
    }
  }

  if layout is :union(union) {
    prove every each in union.alternatives {
      have_same_fields(each.layout, start + at + each.offset, record, at + each.offset, cut)
    } by {
      cutting_keeps_fields(each.layout, at + each.offset, record, start, cut)
    }
  }
}
