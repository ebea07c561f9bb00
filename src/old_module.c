// The glue between old_module.stet and the old C module.
// files: legacy
// cc: -Ilegacy legacy/mainext.c
#include <stdlib.h>
#include <string.h>
#include "mainext.h"
#include "stet.h"

static RateList old_module_rates(void) {
  RateList rates = {0};
  for (size_t i = 0; i < mx_rate_count; i++) {
    Rupees per_metre = {.units = mx_rates[i].rupees_per_metre * 100};
    stet_push(&rates, (Rate){.surface = stet_string(mx_rates[i].surface), .per_metre = per_metre});
  }
  return rates;
}

static StetOutcome old_module_price(Text surface, Metres length, StetOutcome ok(Rupees result)) {
  // C would stop reading the name at a zero byte.
  if (strlen(surface.data) != surface.size) return fail_with_PriceError(PriceError_unknown_surface);

  Rupees price;
  enum mx_status status = mx_price(surface.data, length.units, &price.units);
  if (status == MX_UNKNOWN_SURFACE) return fail_with_PriceError(PriceError_unknown_surface);
  if (status == MX_TOO_LARGE) return fail_with_PriceError(PriceError_too_large);
  return ok(price);
}

static Extensions old_module_extend(BoolList on_main, StreetList streets, IntList houses) {
  struct mx_street *map_streets = stet_allocate(streets.size * sizeof *map_streets);
  for (size_t i = 0; i < streets.size; i++) {
    Street street = streets.data[i];
    map_streets[i] = (struct mx_street){street.from, street.to, street.price.units, street.can_dig};
  }
  struct mx_map map = {on_main.size, on_main.data, streets.size, map_streets};

  size_t *junctions = stet_allocate(houses.size * sizeof *junctions);
  for (size_t i = 0; i < houses.size; i++) junctions[i] = houses.data[i];

  Extensions result = {0};
  bool *dug = stet_allocate(streets.size * sizeof *dug);
  if (mx_extend(&map, junctions, houses.size, dug, &result.cost.units) != MX_OK) abort();
  for (size_t i = 0; i < streets.size; i++) {
    if (dug[i]) stet_push(&result.dug, (int64_t)i);
  }
  return result;
}
