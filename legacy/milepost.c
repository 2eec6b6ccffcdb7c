#include "milepost.h"

#include <ctype.h>
#include <stdlib.h>

struct unit {
  const char *name;
  long yards;
  long largest;
  enum milepost_status too_large;
};

/* In the order that they are written. */
static const struct unit units[] = {
  {"m", 1760, 999999, MILEPOST_BAD_MILES},
  {"ch", 22, 79, MILEPOST_BAD_CHAINS},
  {"yd", 1, 21, MILEPOST_BAD_YARDS}
};

static const char *skip_blanks(const char *text) {
  while (*text == ' ' || *text == '\t') text++;
  return text;
}

/* Reads a number and its unit. Returns the text after them, or NULL if they aren't next. */
static const char *read_part(const char *text, const char *unit_name, long *count) {
  char *end;

  if (!isdigit((unsigned char)*text)) return NULL;
  *count = strtol(text, &end, 10); /* On overflow this is LONG_MAX, too large for any unit. */

  for (text = skip_blanks(end); *unit_name != '\0'; text++, unit_name++) {
    if (tolower((unsigned char)*text) != *unit_name) return NULL;
  }
  return skip_blanks(text);
}

enum milepost_status milepost_read(const char *text, long *yards) {
  long total = 0;
  size_t i;

  text = skip_blanks(text);
  if (*text == '\0') return MILEPOST_BAD_FORM;

  for (i = 0; i < sizeof units / sizeof units[0]; i++) {
    long count;
    const char *rest = read_part(text, units[i].name, &count);

    if (rest == NULL) continue;
    if (count > units[i].largest) return units[i].too_large;
    total += count * units[i].yards;
    text = rest;
  }
  if (*text != '\0') return MILEPOST_BAD_FORM;

  *yards = total;
  return MILEPOST_OK;
}

long milepost_subtract(long from, long to) {
  return labs(to - from);
}
