// Room for copies of long sets of values, beyond what the usual limits allow.
//
// A case whose set isn't copied has to be tried by itself. That costs a run little if such cases
// are few, so the more of them there are, the more each may copy. A price is a `Terms.cost`.

// This is about six million constants, or 300 MB, for a whole list.
const most_copied = 800_000
const price_per_case = 128

// In a sieve, a range takes about as much memory as this many constants.
const constants_per_range = 4

pub type Spare { size: Int, used: Int = 0 }

// Returns the room for a list that has this many constants and ranges.
pub fn Spare.new(constants: Int, ranges: Int) -> Spare {
  Spare {
    size: most_copied * (constants + ranges + 1) / (constants + constants_per_range * ranges + 1),
  }
}

// Says whether there was room.
pub fn Spare.pay(edit self, price: Int) -> Bool {
  if @used + price > @size { return false }
  @used += price
  true
}

pub fn Spare.is_much_used(self) -> Bool { @used > @size / 16 }

// Returns the most that's worth paying for each of this many cases.
pub fn fair_price(case_count: Int) -> Int { price_per_case * case_count }

// Returns the price up to which some cases' copies should be made. That's none if more than a
// quarter would be left out, since a run would be slow all the same.
pub fn Spare.highest_price(self, prices: [Int]) -> Int? {
  var total = 0, highest: Int? = none
  for i, price in prices.sorted() {
    total += price
    if total > @size { break }
    if price <= fair_price(i + 1) and 4 * (i + 1) >= 3 * prices.size { highest = price }
  }

  highest
}
