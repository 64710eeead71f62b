// A table of constants, each of which is in one of two slots. So a lookup has no loop, and nothing
// for a processor to predict.

// This is 2^64 divided by the golden ratio. Its powers are the multipliers.
pub const golden: u64 = 0x9e37_79b9_7f4a_7c15

const attempts = 6
const most_evictions = 100

pub type Shift = u8 where 32 <= it < 64

pub fn hash(bits: u64, multiplier: u64, shift: Shift) -> Int { Int((bits *% multiplier) >> shift) }

type Entry { key: u64, class: u32 }

pub type Table {
  multipliers: (u64, u64),
  entries: List<Entry>,
  pub readonly class_count: u32,
  shift: Shift,
}
  where Int(u64.max_value() >> shift) < entries.size,
    every entry in entries { entry.class <= class_count }

// Returns a key's class, or the number of classes if it isn't one of the keys.
pub inline fn Table.find(self, key: u64) -> u32 {
  claim result <= @class_count
  claim never panics

  first = @entries[hash(key, @multipliers.0, @shift)]
  second = @entries[hash(key, @multipliers.1, @shift)]
  otherwise = if second.key == key { second.class } else { @class_count }
  if first.key == key { first.class } else { otherwise }
}

// Moves the keys of each class to the one that `merged` gives it, of `count` in all.
pub fn Table.with_classes(self, merged: [u32], count: u32) -> Table {
  require merged.size == @class_count
  claim every key: u64 { result.find(key) == (merged.get(@find(key)) else count) }

  entries = @entries.map(entry => Entry { ..entry, class: merged[entry.class] })
  Table { multipliers: @multipliers, entries, class_count: count, shift: @shift }
}

// The keys have to differ, and each one's class is its position. Returns none in the rare case that
// no hash that was tried fits them.
pub fn Table.of(keys: [u64]) -> Table? {
  require keys.size > 0
  claim if result is some(table) {
    table.class_count == keys.size and every key: u64 {
      if table.find(key) < keys.size { keys[table.find(key)] == key } else { not keys.has(key) }
    }
  }

  var multiplier = golden
  for attempt in 0..attempts {
    shift = u8(64 - u64(2 * keys.size - 1).bit_width() - attempt / 3)
    multipliers = (multiplier, multiplier *% golden)
    multiplier = multipliers.1 *% golden
    entries = place_all(keys, multipliers, shift) else continue
    return Table { multipliers, entries, class_count: u32(keys.size), shift }
  }

  none
}

fn place_all(keys: [u64], multipliers: (u64, u64), shift: Shift) -> List<Entry>? {
  claim if result is some(slots) {
    (every entry in slots { entry.is_from(keys) }) and every key in keys {
      slots.get(hash(key, multipliers.0, shift))?.key == key
        or slots.get(hash(key, multipliers.1, shift))?.key == key
    }
  }

  // A spare slot repeats the first entry, which can't give a wrong answer.
  var slots = List.filled(1 << (64 - shift), Entry { key: keys[0], class: 0 })
  var is_used = List.filled(slots.size, false)
  for position, key in keys {
    invariant slots.size == is_used.size and every entry in slots { entry.is_from(keys) }
    invariant every i in 0..position { is_placed(keys[i], slots, is_used, multipliers, shift) }

    var homeless = Entry { key, class: u32(position) }
    var evictions = 0, at = hash(key, multipliers.0, shift)
    while is_used[at] {
      invariant slots.size == is_used.size and every entry in slots { entry.is_from(keys) }
      invariant homeless.is_from(keys)
      invariant at == hash(homeless.key, multipliers.0, shift)
        or at == hash(homeless.key, multipliers.1, shift)
      invariant every i in 0..position + 1 {
        keys[i] == homeless.key or is_placed(keys[i], slots, is_used, multipliers, shift)
      }

      if evictions == most_evictions { return none }
      evictions += 1
      homeless = replace(edit slots[at], homeless)
      first = hash(homeless.key, multipliers.0, shift)
      at = if at == first { hash(homeless.key, multipliers.1, shift) } else { first }
    }

    slots[at] = homeless
    is_used[at] = true
  }

  slots
}

spec fn Entry.is_from(self, keys: [u64]) -> Bool { keys.get(@class) == @key }

spec fn is_placed(
  key: u64,
  slots: [Entry],
  is_used: [Bool],
  multipliers: (u64, u64),
  shift: Shift,
) -> Bool {
  (first, second) = (hash(key, multipliers.0, shift), hash(key, multipliers.1, shift))
  (is_used.get(first) == true and slots.get(first)?.key == key)
    or (is_used.get(second) == true and slots.get(second)?.key == key)
}
