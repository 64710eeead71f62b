// Finds the parts of a layout that patterns name, and where they lie in the whole record.

import ./layout { Layout }

// Up to this many names are faster to search than to hash.
const few_names = 12

// A part's children are only listed once a pattern names one. The whole record is part 0.
pub data Part {
  layout: read Layout,
  offset: Size,
  depth: u32,  // How many alternatives enclose it.
  first_child: u32? = none,
  scalar: u32? = none,  // The number of its integer, its tag or its first bytes, once it has one.
  last_mention: Int = 0,
}

pub type Parts { pub readonly parts: List<Part>, by_name: Map<Int, Map<Text, Int>> }
  claim every part in @parts {
    if part.first_child is some(first) { lists_children(@parts, part, first) }
  }
  claim every number, names in @by_name {
    @parts.get(number) is some(part)
      and every name, position in names { is_named(part.layout, position, name) }
  }

// Returns the layout and the offset of a field or an alternative.
pub spec fn child_of(layout: Layout, position: Int) -> (Layout, Int)? {
  if layout is :record(record) and record.fields.get(position) is some(field) {
    return (field.layout, field.offset)
  }

  if layout is :union(union) and union.alternatives.get(position) is some(each) {
    return (each.layout, each.offset)
  }

  none
}

spec fn child_count(layout: Layout) -> Int {
  match layout {
    :integer(_) | :bytes(_) | :sequence(_) | :counted(_) | :selected(_) => 0
    :record(record) => record.fields.size
    :union(union) => union.alternatives.size
  }
}

pub spec fn is_named(layout: Layout, position: Int, name: [u8]) -> Bool {
  (layout is :record(record) and record.fields.get(position) is some(field) and field.name == name)
    or (layout is :union(union)
      and union.alternatives.get(position) is some(each)
      and each.name == name)
}

pub spec fn is_child(child: Part, parent: Part, position: Int) -> Bool {
  child_of(parent.layout, position) is some((layout, offset))
    and identical(child.layout, layout)
    and child.offset == parent.offset + offset
}

spec fn lists_children(parts: [Part], parent: Part, first: Int) -> Bool {
  every i in 0..child_count(parent.layout) {
    parts.get(first + i) is some(child) and is_child(child, parent, i)
  }
}

// Whether the earlier parts are still in their places.
pub spec fn Parts.extends(self, earlier: Parts) -> Bool {
  earlier.parts.size <= @parts.size and every i, part in earlier.parts {
    identical(@parts[i].layout, part.layout) and @parts[i].offset == part.offset
  }
}

pub spec fn Parts.has_scalars_of(self, earlier: Parts) -> Bool {
  every i, part in @parts { part.scalar == earlier.parts.get(i)?.scalar }
}

pub fn Parts.new(layout: Layout) -> Parts {
  claim result.parts is [whole]
    and identical(whole.layout, layout)
    and whole.offset == 0
    and whole.scalar is none

  Parts { parts: [Part { layout, offset: 0, depth: 0 }], by_name: Map() }
}

// Returns a field's or an alternative's position in its parent, and its number as a part.
pub fn Parts.child(edit self, parent: Size, name: Str) -> (Int, Size)? {
  claim @extends(old self) and @has_scalars_of(old self) and parent < old @parts.size
  claim if result is some((position, number)) {
    number < @parts.size
      and is_child(@parts[number], @parts[parent], position)
      and is_named(@parts[parent].layout, position, name)
  }

  first = @parts[parent].first_child else @list_children(parent)
  position = try match @parts[parent].layout {
    :record(record) if record.fields.size <= few_names =>
      record.fields.find_where(field => field.name == name)
    :union(union) if union.alternatives.size <= few_names =>
      union.alternatives.find_where(alternative => alternative.name == name)
    else => copy @by_name[parent].get(name)
  }

  (position, first + position)
}

// Returns the number as a part of the field or the alternative at a position.
pub fn Parts.child_at(edit self, parent: Size, position: Size) -> Size {
  proved require parent < @parts.size, child_of(@parts[parent].layout, position) is not none
  claim @extends(old self) and @has_scalars_of(old self)
  claim result < @parts.size and is_child(@parts[result], @parts[parent], position)

  first = @parts[parent].first_child else @list_children(parent)
  first + position
}

// Returns false if the part has had this mention already.
pub fn Parts.mention(edit self, part: Size, mention: Int) -> Bool {
  claim @extends(old self) and @has_scalars_of(old self)

  replace(edit @parts[part].last_mention, mention) != mention
}

pub fn Parts.set_scalar(edit self, part: Size, scalar: u32) {
  claim @extends(old self) and @parts.size == old @parts.size
  claim every i, each in @parts {
    each.scalar == if i == part { scalar } else { (old @parts)[i].scalar }
  }

  @parts[part].scalar = scalar
}

fn Parts.list_children(edit self, parent: Size) -> u32 {
  claim @extends(old self) and @has_scalars_of(old self)
  claim parent < old @parts.size and @parts[parent].first_child == result

  first = u32(@parts.size)
  whole = copy @parts[parent]
  Part { layout, offset, depth, .. } = whole
  match layout {
    :integer(_) | :bytes(_) | :sequence(_) | :counted(_) | :selected(_) =>
      panic("only a record or a union has children")
    :record(record) => {
      for i, field in record.fields {
        invariant has_added(@parts, old @parts, whole, i)

        @parts.push(Part { layout: field.layout, offset: offset + field.offset, depth })
      }

      if record.fields.size > few_names {
        @by_name[parent] = positions(record.fields.size, i => record.fields[i].name)
      }
    }
    :union(union) => {
      for i, each in union.alternatives {
        invariant has_added(@parts, old @parts, whole, i)

        @parts.push(Part { layout: each.layout, offset: offset + each.offset, depth: depth + 1 })
      }

      if union.alternatives.size > few_names {
        @by_name[parent] = positions(union.alternatives.size, i => union.alternatives[i].name)
      }
    }
  }

  @parts[parent].first_child = first
  first
}

spec fn has_added(parts: [Part], earlier: [Part], parent: Part, count: Int) -> Bool {
  parts.size == earlier.size + count
    and (every i, part in earlier { i < parts.size and identical(parts[i], part) })
    and every i in earlier.size..parts.size {
      is_child(parts[i], parent, i - earlier.size)
        and parts[i].first_child is none
        and parts[i].scalar is none
    }
}

fn positions(count: Size, name_at: fn(Int) -> Text) -> Map<Text, Int> {
  claim every name, i in result { 0 <= i < count and name_at(i) == name }

  var found = Map<Text, Int>()
  found.reserve(count)
  for i in 0..count { found[name_at(i)] = i }

  found
}
