#include "mainext.h"

#include <string.h>

const struct mx_rate mx_rates[] = {
  {"earth", 450},
  {"gravel", 800},
  {"paver", 1500},
  {"bitumen", 2600},
  {"concrete", 4200},
};
const size_t mx_rate_count = sizeof mx_rates / sizeof mx_rates[0];

enum mx_status mx_price(const char *surface, int64_t length_cm, int64_t *paise) {
  for (size_t i = 0; i < mx_rate_count; i++) {
    if (strcmp(mx_rates[i].surface, surface) != 0) continue;

    /* A rupee a metre is a paisa a centimetre. */
    int64_t paise_per_cm = mx_rates[i].rupees_per_metre;
    if (length_cm > INT64_MAX / paise_per_cm) return MX_TOO_LARGE;
    *paise = length_cm * paise_per_cm;
    return MX_OK;
  }
  return MX_UNKNOWN_SURFACE;
}
