import ./old_module { OldModule }

expect position(0) == "0m 00ch"
expect position(1759) == "0m 79ch 21yd"
expect position(21_296) == "12m 08ch"

expect length(0) == "0ch"
expect length(5) == "0ch 5yd"
expect length(1759) == "79ch 21yd"
expect length(1760) == "1m 00ch"

test "the old module reads back whatever is written" (mileage: Mileage) {
  expect OldModule.read(position(mileage)) == mileage
  expect OldModule.read(length(mileage)) == mileage
}
