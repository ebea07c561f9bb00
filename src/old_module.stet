// The team's old C module, in legacy/. old_module.c answers the port.

pub type Metres = Decimal(2)
pub type Rupees = Decimal(2)
pub type Length = Metres where it > 0, "must be more than 0"
pub type Price = Rupees where it > 0

// What it costs to dig a metre of trench in a surface, lay the pipe and restore the road.
pub data Rate { surface: Text, per_metre: Price }

pub type PriceError = unknown_surface | too_large

pub port OldModule {
  rates() readonly -> List<Rate>
  price(surface: Str, length: Length) readonly -> Price fails PriceError
}
