// Makes random layouts, patterns that suit them, and records that come close to matching.

import random
import rawmatch { Alternative, Bits, Field, Integer, Layout, Pattern, Record, Union }
import /tests/models/model { bit_count, write }

// A narrow layout has fields of only a few bits, so that a test can try every value.
pub type Widths = narrow | wide

// How many layouts a test draws from one seed.
pub const rounds = 8

pub data Generator { rng: random.Rng, widths: Widths }

pub fn Generator.new(seed: Int, round: Int, widths: Widths) -> Generator {
  Generator { rng: random.stream(seed, round), widths }
}

pub fn Generator.layout(edit self, depth: Int = 3) -> Layout {
  kind = if depth == 0 { 0 } else if depth == 3 { @rng.between(2, 3) } else { @rng.below(4) }
  match kind {
    2 => @record_layout(depth)
    3 => @union_layout(depth)
    else => {
      is_bytes = @widths is :wide and @rng.chance(0.15)
      if is_bytes { :bytes(@rng.below(20)) } else { :integer(@integer()) }
    }
  }
}

fn Generator.integer(edit self) -> Integer {
  size = if @rng.chance(0.7) { @rng.between(1, 2) } else { @rng.between(1, 8) }
  count = @rng.between(1, if @widths is :narrow { 3 } else { 8 * size })
  bits = Bits { low: @rng.between(0, 8 * size - count), count }
  Integer {
    size,
    order: if @rng.chance(0.5) { :big } else { :little },
    is_signed: @rng.chance(0.3),
    bits: if @widths is :narrow or @rng.chance(0.3) { bits } else { none },
  }
}

// Returns a bit field that lies just below another in the same integer, if there's room.
fn neighbor_of(integer: Integer) -> Layout? {
  end = (try integer.bits).low
  if end < 2 { return none }
  :integer(Integer { ..integer, bits: Bits { low: end - 2, count: 2 } })
}

fn Generator.padding(edit self) -> Int {
  if @rng.chance(0.3) { @rng.between(1, 3) } else { 0 }
}

fn Generator.record_layout(edit self, depth: Int) -> Layout {
  var fields = List<Field>(), size = @padding()
  for i in 0..@rng.between(1, if @widths is :narrow { 3 } else { 6 }) {
    layout = @layout(depth - 1)
    fields.push(Field("f{i}", size, layout))
    if layout is :integer(integer) and neighbor_of(integer) is some(below) and @rng.chance(0.3) {
      fields.push(Field("below{i}", size, below))
    }

    size += layout.size() + @padding()
  }

  @rng.shuffle(edit fields)
  :record(Record { size, fields })
}

// The tag comes before some alternatives and after others, and may share its bytes with one.
fn Generator.union_layout(edit self, depth: Int) -> Layout {
  tag_field = @integer()
  tag_offset = if @rng.chance(0.3) { @rng.below(12) } else { 0 }
  var alternatives = List<Alternative>(), size = tag_offset + tag_field.size
  for i in 0..@rng.between(1, 6) {
    name = "a{i}"
    tag = @value(tag_field)
    if alternatives.any(other => other.tag == tag) { continue }
    if neighbor_of(tag_field) is some(below) and @rng.chance(0.2) {
      alternatives.push(Alternative { name, tag, offset: tag_offset, layout: below })
      continue
    }

    layout = @layout(depth - 1)
    offset = if layout.size() <= tag_offset { 0 } else { tag_offset + tag_field.size + @padding() }
    size = max(size, offset + layout.size())
    alternatives.push(Alternative { name, tag, offset, layout })
  }

  :union(Union { size, tag_offset, tag: tag_field, alternatives })
}

fn limits(integer: Integer) -> (i128, i128) {
  half = i128(u64(1) << (bit_count(integer) - 1))
  if integer.is_signed { (-half, half - 1) } else { (0, 2 * half - 1) }
}

// Most values are near zero or an end of the range, so that patterns often overlap.
pub fn Generator.value(edit self, integer: Integer) -> i128 {
  (low, high) = limits(integer)
  wanted: i128 = match @rng.below(4) {
    0 => @rng.between(-2, 3)
    1 => low + @rng.between(-2, 2)
    2 => @rng.next() >> @rng.below(64)
    else => @rng.below(3)
  }

  low + (wanted - low).floor_mod(high - low + 1)
}

pub fn Generator.cases(edit self, layout: Layout) -> List<Pattern> {
  count = if @rng.chance(0.2) { @rng.below(60) } else { @rng.below(10) }
  List.filled_by(count, _ => {
    var pattern = @pattern(layout)
    for i in 0..@rng.below(3) { pattern = @with_capture(pattern, "c{i}") }
    pattern
  })
}

// Captures some part of the pattern, which may be a different one in each choice.
pub fn Generator.with_capture(edit self, pattern: Pattern, name: Str) -> Pattern {
  if @rng.chance(0.1) { return :capture(name, pattern) }
  match pattern {
    :one_of(choices) if choices.size > 0 => :one_of(choices.map(each => @with_capture(each, name)))
    :alternative(which, inner) => :alternative(which, @with_capture(inner, name))
    :fields(patterns) => {
      var changed = copy patterns
      at = @rng.below(patterns.size)
      changed[at].1 = @with_capture(patterns[at].1, name)
      :fields(changed)
    }
    else => :capture(name, pattern)
  }
}

pub fn Generator.pattern(edit self, layout: Layout) -> Pattern {
  if @rng.chance(0.02) { return :anything }
  if @rng.chance(if layout is :counted(_) { 0.25 } else { 0.12 }) {
    return :one_of(List.filled_by(@rng.below(4), _ => @pattern(layout)))
  }

  if layout.is_fixed() and @rng.chance(0.1) { return :same_as(@record(layout, [@pattern(layout)])) }

  match layout {
    :integer(integer) => {
      (a, b) = (@value(integer), @value(integer))
      if @rng.chance(0.65) { :equals(a) } else { :between(min(a, b), max(a, b)) }
    }
    :bytes(size) => :starts_with(@bytes_up_to(size))
    :record(record) => {
      chosen = @rng.sample(record.fields, @rng.between(1, record.fields.size))
      :fields(chosen.map(field => (field.name, @pattern(field.layout))))
    }
    :union(union) => {
      chosen = union.alternatives[@rng.below(union.alternatives.size)]
      :alternative(chosen.name, if @rng.chance(0.15) { :anything } else { @pattern(chosen.layout) })
    }
    :sequence(parts) => {
      if parts.is_empty() { return :anything }
      chosen = @rng.sample(parts, @rng.between(1, min(parts.size, 3)))
      :fields(chosen.map(part => (part.name, @pattern(part.layout))))
    }
    :counted(counted) => {
      bytes = @bytes_up_to(min(counted.greatest, if @widths is :narrow { 2 } else { 19 }))
      if @rng.chance(0.35) { :same_as(bytes) } else { :starts_with(bytes) }
    }
    :selected(union) => {
      chosen = union.arms[@rng.below(union.arms.size)]
      :alternative(chosen.name, if @rng.chance(0.15) { :anything } else { @pattern(chosen.layout) })
    }
  }
}

fn Generator.bytes_up_to(edit self, size: Size) -> List<u8> {
  List.filled_by(@rng.between(0, size), _ => if @rng.chance(0.8) { u8(7) } else { 255 })
}

// Starts from noise, and then writes what one or two of the patterns ask for, or nearly that.
pub fn Generator.record(edit self, layout: Layout, cases: [Pattern]) -> List<u8> {
  var record = @rng.bytes(layout.size())
  for _ in 0..min(cases.size, @rng.between(1, 2)) {
    @aim(layout, 0, cases[@rng.below(cases.size)], edit record)
  }

  if record.size > 0 and @rng.chance(0.3) {
    record[@rng.below(record.size)] ^= u8(1) << @rng.below(8)
  }

  record
}

pub fn Generator.aim(edit self, layout: Layout, at: Int, pattern: Pattern, edit record: [u8]) {
  match pattern {
    :anything => {}
    :capture(_, inner) => @aim(layout, at, inner, edit record)
    :equals(value) => if layout is :integer(integer) { write(integer, at, value, edit record) }
    :between(low, high) => if layout is :integer(integer) {
      values = [low - 1, low, low, (low + high) / 2, high, high, high + 1]
      write(integer, at, values[@rng.below(values.size)], edit record)
    }
    :starts_with(bytes) | :same_as(bytes) => record[at..at + bytes.size].copy_from(bytes)
    :fields(patterns) => if layout is :record(described) {
      for (name, inner) in patterns {
        field = described.fields.first_where(each => each.name == name) else panic("no such field")
        @aim(field.layout, at + field.offset, inner, edit record)
      }
    }
    :alternative(name, inner) => if layout is :union(union) {
      chosen = union.alternatives.first_where(each => each.name == name) else panic("no such name")
      write(union.tag, at + union.tag_offset, chosen.tag, edit record)
      @aim(chosen.layout, at + chosen.offset, inner, edit record)
    }
    :one_of(choices) => if choices.size > 0 {
      @aim(layout, at, choices[@rng.below(choices.size)], edit record)
    }
  }
}
