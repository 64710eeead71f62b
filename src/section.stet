// Some neighboring items of a list. The end isn't included.
pub data Section { start: u32 = 0, end: u32 = 0 }

pub fn Section.new(start: Int, end: Int) -> Section { Section { start: u32(start), end: u32(end) } }

pub fn Section.size(self) -> Int { Int(@end) - Int(@start) }

pub inline fn Section.of<T: Any>(self, items: [T]) -> [T] {
  from items

  items[@start..@end]
}
