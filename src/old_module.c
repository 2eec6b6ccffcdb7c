// The C side of old_module.stet.
// files: legacy
// cc: -Ilegacy legacy/milepost.c
#include <stdlib.h>
#include <string.h>
#include "milepost.h"
#include "stet.h"

static StetOutcome old_module_read(Text text, StetOutcome ok(int64_t result)) {
  // The old module would stop at a zero byte, and never see the rest.
  if (strlen(text.data) != text.size) return fail_with_Unreadable(Unreadable_bad_form);

  long yards;
  switch (milepost_read(text.data, &yards)) {
    case MILEPOST_OK: return ok(yards);
    case MILEPOST_BAD_FORM: return fail_with_Unreadable(Unreadable_bad_form);
    case MILEPOST_BAD_MILES: return fail_with_Unreadable(Unreadable_bad_miles);
    case MILEPOST_BAD_CHAINS: return fail_with_Unreadable(Unreadable_bad_chains);
    case MILEPOST_BAD_YARDS: return fail_with_Unreadable(Unreadable_bad_yards);
  }
  abort();
}

static int64_t old_module_subtract(int64_t from, int64_t to) { return milepost_subtract(from, to); }
