// Why only a record's active fields decide what it matches.

part of meaning

pub proof fn padding_is_ignored(layout: Layout, at: Int, pattern: Pattern, a: [u8], b: [u8]) {
  require have_same_fields(layout, at, a, at, b)
  claim matches(layout, at, pattern, a) == matches(layout, at, pattern, b)

  match pattern {
    :anything | :equals(_) | :between(_, _) | :starts_with(_) | :same_as(_) => {}
    :fields(patterns) => if layout is :record(described) {
      prove every entry in patterns {
        if described.fields.first_where(each => each.name == entry.0) is some(field) {
          matches(field.layout, at + field.offset, entry.1, a)
            == matches(field.layout, at + field.offset, entry.1, b)
        }
      } by {
        if described.fields.first_where(each => each.name == entry.0) is some(field) {
          padding_is_ignored(field.layout, at + field.offset, entry.1, a, b)
        }
      }
    }
    :alternative(_, contents) => if layout is :union(union)
        and active_alternative(union, at, a) is some(active) {
      padding_is_ignored(active.layout, at + active.offset, contents, a, b)
    }
    :one_of(choices) => {
      prove every choice in choices {
        matches(layout, at, choice, a) == matches(layout, at, choice, b)
      } by {
        padding_is_ignored(layout, at, choice, a, b)
      }
    }
    :capture(_, contents) => padding_is_ignored(layout, at, contents, a, b)
  }
}

pub proof fn same_fields_match_first(layout: Layout, cases: [Pattern], a: [u8], b: [u8]) {
  require have_same_fields(layout, 0, a, 0, b)
  claim first_match(layout, cases, a) == first_match(layout, cases, b)

  prove every pattern in cases {
    matches(layout, 0, pattern, a) == matches(layout, 0, pattern, b)
  } by {
    padding_is_ignored(layout, 0, pattern, a, b)
  }
}

// Bytes that are added to a whole record are in none of its fields.
pub proof fn extra_bytes_are_ignored(layout: Layout, at: Int, record: [u8], longer: [u8]) {
  require at >= 0, layout.fits(at, record.size), record.is_prefix_of(longer)
  claim have_same_fields(layout, at, record, at, longer)

  if layout is :record(described) {
    prove every field in described.fields {
      have_same_fields(field.layout, at + field.offset, record, at + field.offset, longer)
    } by {
      extra_bytes_are_ignored(field.layout, at + field.offset, record, longer)
    }
  }

  if layout is :union(union) {
    prove every each in union.alternatives {
      have_same_fields(each.layout, at + each.offset, record, at + each.offset, longer)
    } by {
      extra_bytes_are_ignored(each.layout, at + each.offset, record, longer)
    }
  }
}
