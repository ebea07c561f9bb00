// These tests call the real C code, in its sandbox.

test "a segment is priced by its surface, to the paisa" {
  expect OldModule.price("earth", 100) == 45_000
  expect OldModule.price("gravel", 0.01) == 8
  expect OldModule.price("paver", 10) == 15_000
  expect OldModule.price("bitumen", 12.34) == 32_084
  expect OldModule.price("concrete", 1) == 4200
}

test "a metre of each surface costs its listed rate" {
  expect OldModule.rates().size == 5
  for rate in OldModule.rates() { expect OldModule.price(rate.surface, 1) == rate.per_metre }
}

test "a surface with no rate has no price" {
  expect OldModule.price(each("", "marble", "Earth", "earth\0works"), 1) fails :unknown_surface
}

test "a price that doesn't fit in 64 bits is refused" {
  longest = Int.max_value() / 450
  expect OldModule.price("earth", Metres.units(longest)) == Rupees.units(longest * 450)
  expect OldModule.price("earth", Metres.units(longest + 1)) fails :too_large
}

fn open(from: Size, to: Size, price: Price) -> Street { Street { from, to, price, can_dig: true } }

// Junction 0 is on the main.
fn extend(streets: [Street], houses: [Size]) -> Extensions {
  OldModule.extend([true, false, false, false], streets, houses)
}

test "a house takes the cheapest route, and not the one with the fewest streets" {
  streets = [open(0, 1, 10), open(2, 0, 4), open(1, 2, 5)]
  expect extend(streets, [1]) == Extensions { dug: [1, 2], cost: 9 }
}

test "a later house taps an earlier one's pipe, so the order matters" {
  streets = [open(0, 1, 10), open(0, 2, 9), open(1, 2, 3)]
  expect extend(streets, [1, 2]) == Extensions { dug: [0, 2], cost: 13 }
  expect extend(streets, [2, 1]) == Extensions { dug: [1, 2], cost: 12 }
}

test "a house that already has gas at its junction costs nothing" {
  streets = [open(0, 1, 10), open(1, 2, 5)]
  expect extend(streets, [0, 2, 2, 1]) == Extensions { dug: [0, 1], cost: 15 }
}

test "houses behind a street that can't be dug are passed over" {
  streets = [Street { ..open(0, 1, 1), can_dig: false }, open(1, 2, 1), open(0, 3, 7)]
  expect extend(streets, [1, 2, 3]) == Extensions { dug: [2], cost: 7 }
}

test "an empty map needs no digging" {
  expect OldModule.extend([], [], []) == Extensions { dug: [], cost: 0 }
}

test "a route that costs nearly the most that fits doesn't overflow" {
  streets = [open(0, 1, 0.01), open(1, 2, Rupees.units(Int.max_value() - 2))]
  expect extend(streets, [2]).cost == Rupees.units(Int.max_value() - 1)
}
