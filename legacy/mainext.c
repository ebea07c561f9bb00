#include "mainext.h"

#include <stdlib.h>
#include <string.h>

const struct mx_rate mx_rates[] = {
  {"earth", 450},
  {"gravel", 800},
  {"paver", 1500},
  {"bitumen", 2600},
  {"concrete", 4200},
};
const size_t mx_rate_count = sizeof mx_rates / sizeof mx_rates[0];

enum mx_status mx_price(const char *surface, int64_t length_cm, int64_t *paise) {
  for (size_t i = 0; i < mx_rate_count; i++) {
    if (strcmp(mx_rates[i].surface, surface) != 0) continue;

    /* A rupee a metre is a paisa a centimetre. */
    int64_t paise_per_cm = mx_rates[i].rupees_per_metre;
    if (length_cm > INT64_MAX / paise_per_cm) return MX_TOO_LARGE;
    *paise = length_cm * paise_per_cm;
    return MX_OK;
  }
  return MX_UNKNOWN_SURFACE;
}

#define NONE SIZE_MAX
#define UNREACHED INT64_MAX

struct junction {
  size_t first_end; /* Street s has the ends 2s and 2s + 1, which are chained by next_end. */
  bool has_gas;
  int64_t distance; /* From the house that is being connected. */
  size_t via;       /* The street that leads back towards that house. */
};

struct entry {
  int64_t distance;
  size_t junction;
};

struct search {
  const struct mx_map *map;
  struct junction *junctions;
  size_t *next_end;
  struct entry *heap;
  size_t heap_size;
  size_t *reached;
  size_t reached_count;
};

static void heap_push(struct search *s, struct entry entry) {
  size_t at = s->heap_size++;
  while (at > 0 && s->heap[(at - 1) / 2].distance > entry.distance) {
    s->heap[at] = s->heap[(at - 1) / 2];
    at = (at - 1) / 2;
  }
  s->heap[at] = entry;
}

static struct entry heap_pop(struct search *s) {
  struct entry first = s->heap[0], last = s->heap[--s->heap_size];
  size_t at = 0;
  for (size_t child = 1; child < s->heap_size; child = 2 * at + 1) {
    if (child + 1 < s->heap_size && s->heap[child + 1].distance < s->heap[child].distance) child++;
    if (last.distance <= s->heap[child].distance) break;
    s->heap[at] = s->heap[child];
    at = child;
  }
  s->heap[at] = last;
  return first;
}

static size_t other_end(const struct mx_street *street, size_t junction) {
  return street->from == junction ? street->to : street->from;
}

static void reach(struct search *s, size_t junction, int64_t distance, size_t via) {
  if (s->junctions[junction].distance == UNREACHED) s->reached[s->reached_count++] = junction;
  s->junctions[junction].distance = distance;
  s->junctions[junction].via = via;
  heap_push(s, (struct entry){distance, junction});
}

/* Dijkstra's search. Returns the junction with gas that is cheapest to reach, or NONE. */
static size_t nearest_gas(struct search *s, size_t house) {
  while (s->reached_count > 0) s->junctions[s->reached[--s->reached_count]].distance = UNREACHED;
  s->heap_size = 0;
  reach(s, house, 0, NONE);

  while (s->heap_size > 0) {
    struct entry entry = heap_pop(s);
    const struct junction *here = &s->junctions[entry.junction];
    if (entry.distance > here->distance) continue;
    if (here->has_gas) return entry.junction;

    for (size_t end = here->first_end; end != NONE; end = s->next_end[end]) {
      const struct mx_street *street = &s->map->streets[end / 2];
      size_t next = other_end(street, entry.junction);
      /* This subtracts, since the sum could overflow. */
      if (street->paise < s->junctions[next].distance - entry.distance)
        reach(s, next, entry.distance + street->paise, end / 2);
    }
  }
  return NONE;
}

static void index_streets(struct search *s) {
  const struct mx_map *map = s->map;
  for (size_t j = 0; j < map->junction_count; j++)
    s->junctions[j] = (struct junction){NONE, map->on_main[j], UNREACHED, NONE};

  for (size_t end = 0; end < 2 * map->street_count; end++) {
    const struct mx_street *street = &map->streets[end / 2];
    if (!street->can_dig) continue;
    struct junction *junction = &s->junctions[end % 2 ? street->to : street->from];
    s->next_end[end] = junction->first_end;
    junction->first_end = end;
  }
}

static int64_t connect_house(struct search *s, size_t house, bool *dug) {
  size_t at = nearest_gas(s, house);
  if (at == NONE) {
    /* These streets lead nowhere, so don't search them again for the house's neighbours. */
    for (size_t i = 0; i < s->reached_count; i++) s->junctions[s->reached[i]].first_end = NONE;
    return 0;
  }

  int64_t paise = s->junctions[at].distance;
  while (at != house) {
    size_t street = s->junctions[at].via;
    dug[street] = true;
    at = other_end(&s->map->streets[street], at);
    s->junctions[at].has_gas = true;
  }
  return paise;
}

enum mx_status mx_extend(const struct mx_map *map, const size_t *houses, size_t house_count,
                         bool *dug, int64_t *paise) {
  /* A search queues its house, and then at most one entry for each end of a street. */
  size_t end_count = 2 * map->street_count;
  struct search s = {
    .map = map,
    .junctions = calloc(map->junction_count + 1, sizeof *s.junctions),
    .next_end = calloc(end_count + 1, sizeof *s.next_end),
    .heap = calloc(end_count + 1, sizeof *s.heap),
    .reached = calloc(map->junction_count + 1, sizeof *s.reached),
  };

  bool has_memory = s.junctions && s.next_end && s.heap && s.reached;
  if (has_memory) {
    index_streets(&s);
    for (size_t i = 0; i < map->street_count; i++) dug[i] = false;
    *paise = 0;
    for (size_t i = 0; i < house_count; i++) *paise += connect_house(&s, houses[i], dug);
  }

  free(s.junctions);
  free(s.next_end);
  free(s.heap);
  free(s.reached);
  return has_memory ? MX_OK : MX_NO_MEMORY;
}
