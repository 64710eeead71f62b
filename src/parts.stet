// Finds the parts of a layout that patterns name, and where they lie in the whole record.

import ./layout { Layout }

// Up to this many names are faster to search than to hash.
const few_names = 12

// A part's children are only listed once a pattern names one. The whole record is part 0.
pub data Part {
  layout: read Layout,
  offset: Size,
  depth: u32,  // How many alternatives enclose it.
  first_child: u32? = none,
  scalar: u32? = none,  // The number of its integer, its tag or its first bytes, once it has one.
  last_mention: Int = 0,
}

pub type Parts { pub parts: List<Part>, by_name: Map<Int, Map<Text, Int>> }

pub fn Parts.new(layout: Layout) -> Parts {
  Parts { parts: [Part { layout, offset: 0, depth: 0 }], by_name: Map() }
}

// Returns a field's or an alternative's position in its parent, and its number as a part.
pub fn Parts.child(edit self, parent: Size, name: Str) -> (Int, Size)? {
  first = @parts[parent].first_child else @list_children(parent)
  position = try match @parts[parent].layout {
    :record(record) if record.fields.size <= few_names =>
      record.fields.find_where(field => field.name == name)
    :union(union) if union.alternatives.size <= few_names =>
      union.alternatives.find_where(alternative => alternative.name == name)
    else => copy @by_name[parent].get(name)
  }

  (position, first + position)
}

fn Parts.list_children(edit self, parent: Size) -> u32 {
  first = u32(@parts.size)
  @parts[parent].first_child = first
  Part { layout, offset, depth, .. } = copy @parts[parent]
  match layout {
    :integer(_) | :bytes(_) => panic("only a record or a union has children")
    :record(record) => {
      for field in record.fields {
        @parts.push(Part { layout: field.layout, offset: offset + field.offset, depth })
      }

      @index(parent, record.fields.size, i => record.fields[i].name)
    }
    :union(union) => {
      for each in union.alternatives {
        @parts.push(Part { layout: each.layout, offset: offset + each.offset, depth: depth + 1 })
      }

      @index(parent, union.alternatives.size, i => union.alternatives[i].name)
    }
  }

  first
}

fn Parts.index(edit self, parent: Size, count: Size, name_at: fn(Int) -> Text) {
  if count > few_names {
    @by_name[parent] = Map.of_pairs(List.filled_by(count, i => (name_at(i), i)))
  }
}
