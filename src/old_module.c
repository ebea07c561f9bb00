// The glue between old_module.stet and the old C module.
// files: legacy
// cc: -Ilegacy legacy/mainext.c
#include <string.h>
#include "mainext.h"
#include "stet.h"

static RateList old_module_rates(void) {
  RateList rates = {0};
  for (size_t i = 0; i < mx_rate_count; i++) {
    Rupees per_metre = {.units = mx_rates[i].rupees_per_metre * 100};
    stet_push(&rates, (Rate){.surface = stet_string(mx_rates[i].surface), .per_metre = per_metre});
  }
  return rates;
}

static StetOutcome old_module_price(Text surface, Metres length, StetOutcome ok(Rupees result)) {
  // C would stop reading the name at a zero byte.
  if (strlen(surface.data) != surface.size) return fail_with_PriceError(PriceError_unknown_surface);

  Rupees price;
  enum mx_status status = mx_price(surface.data, length.units, &price.units);
  if (status == MX_UNKNOWN_SURFACE) return fail_with_PriceError(PriceError_unknown_surface);
  if (status == MX_TOO_LARGE) return fail_with_PriceError(PriceError_too_large);
  return ok(price);
}
