// The railway's old C module, in legacy/. old_module.c answers the port by calling it.

// The number that a position bears, in yards from milepost zero. The old module reads up to
// 999999m 79ch 21yd.
pub type Mileage = Int where 0 <= it < 1_000_000 * 1760

pub table Unreadable | message: Str {
  bad_form           | "isn't a position such as 3m 40ch or 3m 40ch 11yd"
  bad_miles          | "has more than 999999 miles"
  bad_chains         | "has more than 79 chains"
  bad_yards          | "has more than 21 yards"
}

pub port OldModule {
  read(text: Str) readonly -> Mileage fails Unreadable

  subtract(from: Mileage, to: Mileage) readonly -> Int
    guarded claim result == (to - from).abs()
}
