test "a few cases don't get large copies, but many do" {
  expect Spare(1, 0).highest_price([]) is none
  expect Spare(1, 0).highest_price(List.filled(3, 1000)) is none
  expect Spare(1, 0).highest_price(List.filled(10, 1000)) == 1000
}

test "one huge case doesn't keep the others from being copied" {
  expect Spare(1, 0).highest_price(List.filled(1, 3_000_000) + List.filled(500, 250)) == 250
}

test "nothing is copied if there's only room for half of the cases" {
  expect Spare(1, 0).highest_price(List.filled(500, most_copied / 250)) is none
}

test "what's paid in all never passes the limit" (prices: List<u16>) {
  var spare = Spare(1, 0), paid = 0
  for price in prices {
    if spare.pay(10 * Int(price)) { paid += 10 * Int(price) }
  }

  expect paid <= most_copied
}
