/* mainext: estimates for extending a gas main to new houses.
 *
 * Lengths are in centimetres and money is in paise, so no price is ever rounded. */
#ifndef MAINEXT_H
#define MAINEXT_H

#include <stddef.h>
#include <stdint.h>

enum mx_status { MX_OK, MX_UNKNOWN_SURFACE, MX_TOO_LARGE };

/* The rate covers digging, laying the pipe and restoring the road. */
struct mx_rate {
  const char *surface;
  int64_t rupees_per_metre;
};

extern const struct mx_rate mx_rates[];
extern const size_t mx_rate_count;

/* Prices a trench along one street segment. The length must be positive. */
enum mx_status mx_price(const char *surface, int64_t length_cm, int64_t *paise);

#endif
