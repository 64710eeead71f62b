// A table of constants, each of which is in one of two slots. So a lookup has no loop, and nothing
// for a processor to predict.

// This is 2^64 divided by the golden ratio. Its powers are the multipliers.
pub const golden: u64 = 0x9e37_79b9_7f4a_7c15

const attempts = 6
const most_evictions = 100

pub type Shift = u8 where 32 <= it < 64

pub fn hash(bits: u64, multiplier: u64, shift: Shift) -> Int { Int((bits *% multiplier) >> shift) }

pub data Entry { key: u64, value: u32 }

pub data Table { multipliers: [u64; 2], first_entry: u32, missing: u32, shift: Shift }

pub inline fn Table.find(self, entries: [Entry], key: u64) -> u32 {
  first = entries[@first_entry + hash(key, @multipliers[0], @shift)]
  second = entries[@first_entry + hash(key, @multipliers[1], @shift)]
  otherwise = if second.key == key { second.value } else { @missing }
  if first.key == key { first.value } else { otherwise }
}

// The keys have to differ. Returns none in the rare case that no hash that was tried fits them.
pub fn add_table(edit entries: List<Entry>, listed: [Entry], missing: u32) -> Table? {
  require listed.size > 0

  start = entries.size
  var multiplier = golden
  for attempt in 0..attempts {
    bits = u64(2 * listed.size - 1).bit_width() + attempt / 3
    multipliers = [multiplier, multiplier *% golden]
    multiplier = multipliers[1] *% golden
    table = Table { multipliers, first_entry: u32(start), missing, shift: u8(64 - bits) }

    // A spare slot repeats the first entry, which can't give a wrong answer.
    entries.grow_by(1 << bits, listed[0])
    if table.insert_all(edit entries[start..], listed) { return table }
    entries.truncate(start)
  }

  none
}

fn Table.insert_all(self, edit slots: [Entry], listed: [Entry]) -> Bool {
  var is_used = List.filled(slots.size, false)
  for entry in listed {
    var homeless = entry, evictions = 0, at = hash(entry.key, @multipliers[0], @shift)
    while is_used[at] {
      if evictions == most_evictions { return false }
      evictions += 1
      homeless = replace(edit slots[at], homeless)
      first = hash(homeless.key, @multipliers[0], @shift)
      at = if at == first { hash(homeless.key, @multipliers[1], @shift) } else { first }
    }

    slots[at] = homeless
    is_used[at] = true
  }

  true
}
