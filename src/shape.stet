// Checks a sequence, and works out as much of its parts' places as doesn't depend on the record.
//
// Only counted bytes and selected unions move what follows them. So a record is cut into stretches,
// one from its start and one from the end of each of those. A run keeps each stretch's start in a
// slot, and every part is at a fixed offset from one of them.

import ./layout { BadLayout, Counted, Integer, Layout, Part, Selected }
import ./validation { error, inside, validate }
import ./word { low_bits }

// How many counted bytes and selected unions one record can have.
pub const most_varying = 32

pub type Slot = u8 where it <= most_varying

pub data Spot { slot: Slot, offset: Size }

// An integer that gives a length or a tag.
pub data Source { spot: Spot, integer: Integer }

pub data Length { count: Source, unit: Size, plus: Int, greatest: Size } where unit >= 1

// Returns none if the length would be below zero or above the greatest.
pub inline fn Length.given(self, count: u64) -> Size? {
  size = i128(count) * @unit + @plus
  if 0 <= size <= @greatest { Int(size) } else { none }
}

pub fn Length.largest_count(self) -> i128 { low_bits(@count.integer.own_bits().count) }

// Returns the lowest count that gives at least this length. It may be above the largest.
pub fn Length.lowest_count(self, size: Int) -> i128 {
  max(-(i128(@plus) - size).floor_div(@unit), 0)
}

// Returns the highest count that gives at most this length. It may be below zero.
pub fn Length.highest_count(self, size: Int) -> i128 {
  min((i128(size) - @plus).floor_div(@unit), @largest_count())
}

// A layout, with where it starts and ends.
pub data Shape { start: Spot, end: Spot, form: Form }

pub type Form =
  | fixed(Layout)
  | counted(Length)
  | selected(Source, List<i128>, Map<Text, Shape>)  // The tags are in the order of the arms.
  | sequence(Map<Text, Shape>)

// A bit for each slot.
type Slots = u64

pub fn Shape.of(layout: Layout) -> Shape fails BadLayout {
  var taken: Slots = 1
  whole(layout, Spot { slot: 0, offset: 0 }, edit taken)
}

// For a layout that needs nothing from its neighbors. `taken` has the slots that a record may be
// using for other parts, and gains this one's.
fn whole(layout: Layout, start: Spot, edit taken: Slots) -> Shape fails BadLayout {
  if layout is :sequence(parts) { return sequence(parts, start, edit taken) }
  validate(layout)
  Shape { start, end: Spot { ..start, offset: start.offset + layout.size() }, form: :fixed(layout) }
}

fn sequence(parts: [Part], start: Spot, edit taken: Slots) -> Shape fails BadLayout {
  var shapes = Map<Text, Shape>(), pools = Map<Source, Pool>(), end = start
  for part in parts {
    {
      if shapes.has(part.name) { fail error(:repeated_name) }
      shape = match part.layout {
        :counted(counted) => {
          length = length_of(counted, shapes)
          Shape { start: end, end: next_stretch(edit taken), form: :counted(length) }
        }
        :selected(union) => {
          tag = find_source(union.tag, shapes)
          selected(union, tag, end, edit taken, edit pools.get_or_insert(tag, Pool {}))
        }
        else => whole(part.layout, end, edit taken)
      }

      end = shape.end
      shapes[part.name] = shape
    } catch e {
      fail inside(part.name, e)
    }
  }

  Shape { start, end, form: :sequence(shapes) }
}

fn length_of(counted: Counted, earlier: Map<Text, Shape>) -> Length fails BadLayout {
  count = find_source(counted.count, earlier)
  if count.integer.is_signed { fail error(:signed_count) }
  if counted.unit == 0 { fail error(:zero_unit) }
  Length { count, unit: counted.unit, plus: counted.plus, greatest: counted.greatest }
}

fn find_source(path: [Text], earlier: Map<Text, Shape>) -> Source fails BadLayout {
  part =
    earlier.get(path.first() else fail error(:no_such_integer)) else fail error(:no_such_integer)
  :fixed(layout) = part.form else fail error(:no_such_integer)
  source_in(layout, part.start, path[1..]) else fail error(:no_such_integer)
}

fn source_in(layout: Layout, spot: Spot, path: [Text]) -> Source? {
  if layout is :integer(integer) and path.is_empty() { return Source { spot, integer } }
  :record(record) = layout else return none
  name = try path.first()
  field = try record.fields.first_where(each => each.name == name)
  source_in(field.layout, Spot { ..spot, offset: spot.offset + field.offset }, path[1..])
}

// The slots inside the arms that one integer selects, in any number of unions. Arms with different
// tags are never in the same record, so they share.
type Pool { all: Slots = 0, by_tag: Map<i128, Slots> = Map() }

fn selected(union: Selected, tag: Source, start: Spot, edit taken: Slots, edit pool: Pool) -> Shape
    fails BadLayout {
  if union.arms.is_empty() { fail error(:no_alternatives) }
  others = taken & ~pool.all
  var tags = Set<i128>(), arms = Map<Text, Shape>()
  for arm in union.arms {
    {
      if tag.integer.encode(arm.tag) is none { fail error(:tag_out_of_range) }
      if arms.has(arm.name) { fail error(:repeated_name) }
      if not tags.add(arm.tag) { fail error(:repeated_tag) }
      var beside = others | (pool.by_tag.get(arm.tag) else 0)
      arms[arm.name] = whole(arm.layout, start, edit beside)
      pool.by_tag[arm.tag] = beside & ~others
      pool.all |= beside & ~others
    } catch e {
      fail inside(arm.name, e)
    }
  }

  taken |= pool.all
  Shape { start, end: next_stretch(edit taken), form: :selected(tag, tags.keys(), arms) }
}

fn next_stretch(edit taken: Slots) -> Spot fails BadLayout {
  slot = Slot.of((~taken).trailing_zeros()) else fail error(:too_many_varying)
  taken |= u64(1) << slot
  Spot { slot, offset: 0 }
}
