/* mainext: estimates for extending a gas main to new houses.
 *
 * Lengths are in centimetres and money is in paise, so no price is ever rounded. */
#ifndef MAINEXT_H
#define MAINEXT_H

#include <stdbool.h>
#include <stddef.h>
#include <stdint.h>

enum mx_status { MX_OK, MX_UNKNOWN_SURFACE, MX_TOO_LARGE, MX_NO_MEMORY };

/* The rate covers digging, laying the pipe and restoring the road. */
struct mx_rate {
  const char *surface;
  int64_t rupees_per_metre;
};

extern const struct mx_rate mx_rates[];
extern const size_t mx_rate_count;

/* Prices a trench along one street segment. The length must be positive. */
enum mx_status mx_price(const char *surface, int64_t length_cm, int64_t *paise);

/* A street segment between two junctions, which are numbered from 0. */
struct mx_street {
  size_t from, to;
  int64_t paise;
  bool can_dig;
};

/* The prices must be positive, and add up to less than INT64_MAX. */
struct mx_map {
  size_t junction_count;
  const bool *on_main;
  size_t street_count;
  const struct mx_street *streets;
};

/* Connects each house in turn, by the cheapest route from its junction to the main or to a pipe
 * that was laid for an earlier house. A house with no route is passed over.
 *
 * Fills in dug, which has an entry for each street, and the total price. */
enum mx_status mx_extend(const struct mx_map *map, const size_t *houses, size_t house_count,
                         bool *dug, int64_t *paise);

#endif
