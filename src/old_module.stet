// The team's old C module, in legacy/. old_module.c answers the port.

pub type Metres = Decimal(2)
pub type Rupees = Decimal(2)
pub type Length = Metres where it > 0, "must be more than 0"
pub type Price = Rupees where it > 0

// What it costs to dig a metre of trench in a surface, lay the pipe and restore the road.
pub data Rate { surface: Text, per_metre: Price }

pub type PriceError = unknown_surface | too_large

// Junctions and streets are known by their positions in the lists that `extend` is given.
pub data Street { from: Size, to: Size, price: Price, can_dig: Bool }
pub data Extensions { dug: List<Size>, cost: Rupees }

pub port OldModule {
  rates() readonly -> List<Rate>
  price(surface: Str, length: Length) readonly -> Price fails PriceError

  // Connects the houses one at a time, in the order given. The streets' prices have to add up to
  // less than the largest Rupees.
  extend(on_main: [Bool], streets: [Street], houses: [Size]) readonly -> Extensions
    require streets.all(street => street.from < on_main.size and street.to < on_main.size)
    require houses.all(house => house < on_main.size)
}
