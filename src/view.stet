// Restates a sequence and its patterns as a layout of fixed size, so that the graph and the reports
// needn't know about sequences.
//
// The view has each slot's stretch at a fixed offset, with room for as many counted bytes as any
// pattern tests. A selected union is a plain one, whose tag lies on top of the earlier integer.
// Counted bytes are a record of their bytes and their count, which lies on top of its integer too.
// So a pattern can test both, and a count or a tag is the same scalar wherever it's tested.
//
// To reach back to those integers, each part that varies starts at byte 0. It ends with a marker
// byte of its own, by which a capture of it is known.

import ./layout { Alternative, Field, Layout, Record, Union }
import ./lowering { inside }
import ./pattern { BadPattern, Pattern }
import ./placement { Placement }
import ./route { Starts }
import ./shape { Length, Shape, Slot, Spot, most_varying }
import ./word { word_size }

pub data View { layout: Layout, cases: List<Pattern>, placement: Placement }

// How many bytes each slot's stretch needs. The slots in use are the first ones.
type Rooms = List<Size>

pub fn View.new(shape: Shape, cases: [Pattern]) -> View fails BadPattern {
  var rooms: Rooms = []
  make_room(shape, edit rooms)
  restated = List.filled_by(cases.size, case => restate(cases[case], shape, case, edit rooms))

  // A gap after each stretch keeps a word from reaching into the next.
  var draft = Draft { rooms }, slot_of = List<Slot>()
  for slot, room in draft.rooms {
    draft.bases[slot] = slot_of.size
    slot_of.grow_by(room + word_size, u8(slot))
  }

  draft.size = slot_of.size
  layout = draft.place(shape).1
  slot_of.grow_to(draft.size, u8(draft.rooms.size - 1))
  placement = Placement { bases: draft.bases, slot_of, bounds: take draft.bounds }
  View { layout, cases: restated, placement }
}

fn make_room(shape: Shape, edit rooms: Rooms) {
  rooms.grow_to(Int(shape.end.slot) + 1, 0)
  rooms[shape.end.slot] = max(rooms[shape.end.slot], shape.end.offset)
  if shape.form is :sequence(inner) | :selected(_, _, inner) {
    for _, each in inner { make_room(each, edit rooms) }
  }
}

type Draft {
  rooms: Rooms,
  bases: Starts = [0; most_varying + 1],
  size: Size = 0,
  bounds: List<(Spot, Spot)> = [],
}

fn Draft.offset_of(self, spot: Spot) -> Size { @bases[spot.slot] + spot.offset }

// Returns a shape's offset in the view, and its layout there.
fn Draft.place(edit self, shape: Shape) -> (Size, Layout) {
  match shape.form {
    :fixed(layout) => (@offset_of(shape.start), layout)
    :counted(length) => {
      room = @rooms[shape.start.slot] - shape.start.offset
      fields: List<Field> = [
        Field("count", @offset_of(length.count.spot), :integer(length.count.integer)),
        Field("bytes", @offset_of(shape.start), :bytes(room)),
      ]

      (0, :record(Record { size: @add_marker(shape), fields }))
    }
    :selected(tag, tags, arms) => {
      alternatives = List.filled_by(arms.size, i => {
        (offset, layout) = @place(arms.value_at(i))
        Alternative { name: arms.key_at(i), tag: tags[i], offset, layout }
      })

      tag_offset = @offset_of(tag.spot)
      (0, :union(Union { size: @add_marker(shape), tag_offset, tag: tag.integer, alternatives }))
    }
    :sequence(parts) => {
      fields = parts.map((name, part) => {
        (offset, layout) = @place(part)
        Field(name, offset, layout)
      })

      (0, :record(Record { size: @add_marker(shape), fields }))
    }
  }
}

// Returns where the marker ends.
fn Draft.add_marker(edit self, shape: Shape) -> Size {
  @bounds.push((shape.start, shape.end))
  @size += 1
  @size
}

// Only what's asked of counted bytes changes. Any other mistake is kept, for lowering to find.
fn restate(pattern: Pattern, shape: Shape, case: Size, edit rooms: Rooms) -> Pattern
    fails BadPattern {
  if shape.form is :fixed(_) { return pattern }
  if shape.form is :counted(length) and prefixes_in(pattern) is some(prefixes) {
    for prefix in prefixes {
      if prefix.bytes.size > length.greatest {
        fail BadPattern { case, path: "", problem: :out_of_range }
      }

      rooms[shape.start.slot] = max(rooms[shape.start.slot], shape.start.offset + prefix.bytes.size)
    }

    return starts_with_any(prefixes, length)
  }

  match pattern {
    :anything => :anything
    :capture(name, inner) => :capture(name, restate(inner, shape, case, edit rooms))
    :one_of(choices) => :one_of(choices.map(each => restate(each, shape, case, edit rooms)))
    :fields(patterns) if shape.form is :sequence(parts) => :fields(
      patterns.map(((name, inner)) => (name, restate_inside(name, inner, parts, case, edit rooms)))
    )
    :alternative(name, inner) if shape.form is :selected(_, _, arms) =>
      :alternative(name, restate_inside(name, inner, arms, case, edit rooms))
    else => fail BadPattern { case, path: "", problem: :wrong_kind }
  }
}

fn restate_inside(
  name: Str,
  pattern: Pattern,
  shapes: Map<Text, Shape>,
  case: Size,
  edit rooms: Rooms,
) -> Pattern fails BadPattern {
  shape = shapes.get(name) else return pattern
  restate(pattern, shape, case, edit rooms) catch e { fail inside(name, e) }
}

// For counted bytes, a sample is a prefix that has to be the whole of them.
type Prefix { bytes: List<u8>, is_whole: Bool }

// Returns none unless a pattern is a prefix, a sample, or a choice of nothing else.
fn prefixes_in(pattern: Pattern) -> List<Prefix>? {
  :one_of(choices) = pattern else return [try as_prefix(pattern)]
  var prefixes = List<Prefix>()
  for choice in choices { prefixes.push(try as_prefix(choice)) }
  prefixes
}

fn as_prefix(pattern: Pattern) -> Prefix? {
  match pattern {
    :starts_with(bytes) => Prefix { bytes, is_whole: false }
    :same_as(bytes) => Prefix { bytes, is_whole: true }
    else => none
  }
}

// Returns the lowest and the highest count that it allows. They cross if there's none.
fn Prefix.counts(self, length: Length) -> (i128, i128) {
  highest = if @is_whole { length.highest_count(@bytes.size) } else { length.largest_count() }
  (length.lowest_count(@bytes.size), highest)
}

// Prefixes of one size and kind share a test of the count, so that a long list of them stays one
// set.
fn starts_with_any(prefixes: [Prefix], length: Length) -> Pattern {
  groups = prefixes.group_by(prefix => (prefix.bytes.size, prefix.is_whole))
  any_of(groups.map((_, group) => {
    (low, high) = group[0].counts(length)
    Pattern.fields([
      ("count", any_from(low, high)),
      ("bytes", any_of(group.map(prefix => Pattern.starts_with(prefix.bytes)))),
    ])
  }))
}

// Matches the views of the records that are malformed, or would be if no counted bytes could be
// longer than `cap`.
pub fn malformed(shape: Shape, cap: Int = Size.largest()) -> Pattern {
  match shape.form {
    :fixed(_) => :one_of([])
    :counted(length) => {
      (low, high) = (length.lowest_count(0), length.highest_count(min(length.greatest, cap)))
      if low > high { return :anything }
      :fields([
        ("count", :one_of([any_from(0, low - 1), any_from(high + 1, length.largest_count())])),
      ])
    }
    :selected(_, _, arms) =>
      :one_of(arms.map((name, arm) => :alternative(name, malformed(arm, cap))))
    :sequence(parts) => :one_of(parts.map((name, part) => :fields([(name, malformed(part, cap))])))
  }
}

fn any_of(take choices: List<Pattern>) -> Pattern {
  if choices.size == 1 { choices.remove(0) } else { :one_of(choices) }
}

// Unlike `:between`, this may be empty.
fn any_from(low: i128, high: i128) -> Pattern {
  if low <= high { :between(low, high) } else { :one_of([]) }
}
