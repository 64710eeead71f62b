// Some neighboring items of a list. The end isn't included.
pub data Section { start: u32 = 0, end: u32 = 0 }

pub fn Section.new(start: Int, end: Int) -> Section { Section { start: u32(start), end: u32(end) } }

pub fn Section.size(self) -> Int { Int(@end) - Int(@start) }

pub inline fn Section.of<T: Any>(self, items: [T]) -> [T] {
  from items

  items[@start..@end]
}

// The same for claims, where a section that doesn't fit is empty.
pub spec fn Section.within<T: Exact>(self, items: [T]) -> [T] {
  if @start <= @end <= items.size { items[@start..@end] } else { [] }
}
