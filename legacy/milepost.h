/* The railway's original milepost module. It reads positions, and subtracts them.
 *
 * It knows nothing of realigned track, and is kept as it is so that old figures can be reproduced.
 */
#ifndef MILEPOST_H
#define MILEPOST_H

enum milepost_status {
  MILEPOST_OK,
  MILEPOST_BAD_FORM,
  MILEPOST_BAD_MILES,  /* over 999999, which keeps any position within a 32-bit long */
  MILEPOST_BAD_CHAINS, /* 80 or more */
  MILEPOST_BAD_YARDS   /* 22 or more */
};

/* Reads a position such as "12m 34ch" or "12m 34ch 5yd", as yards from milepost zero.
 * Any of the three parts may be left out, but not all. Capitals and extra blanks are allowed.
 * *yards is set only if the answer is MILEPOST_OK.
 */
enum milepost_status milepost_read(const char *text, long *yards);

/* Returns the yards between two positions that milepost_read gave, in either order. */
long milepost_subtract(long from, long to);

#endif
