// These tests call the real C code, in its sandbox.

test "a segment is priced by its surface, to the paisa" {
  expect OldModule.price("earth", 100) == 45_000
  expect OldModule.price("gravel", 0.01) == 8
  expect OldModule.price("paver", 10) == 15_000
  expect OldModule.price("bitumen", 12.34) == 32_084
  expect OldModule.price("concrete", 1) == 4200
}

test "a metre of each surface costs its listed rate" {
  expect OldModule.rates().size == 5
  for rate in OldModule.rates() { expect OldModule.price(rate.surface, 1) == rate.per_metre }
}

test "a surface with no rate has no price" {
  expect OldModule.price(each("", "marble", "Earth", "earth\0works"), 1) fails :unknown_surface
}

test "a price that doesn't fit in 64 bits is refused" {
  longest = Int.max_value() / 450
  expect OldModule.price("earth", Metres.units(longest)) == Rupees.units(longest * 450)
  expect OldModule.price("earth", Metres.units(longest + 1)) fails :too_large
}
