import fractionkey { BadKey, OutOfOrder, TooLarge, ZeroDenominator, bounds, encode_ints }

test "each failure has a message of its own" {
  var messages = Set.of(BadKey.all.map(reason => "{reason}"))
  messages.extend(["{TooLarge {}}", "{OutOfOrder {}}", "{ZeroDenominator {}}"])
  expect messages.size == 9
  expect messages.has("the key is incomplete")
}

test "bounds print as an interval" {
  expect "{bounds(encode_ints(-355, 113)[..2])}" == "(-22/7, -355/113]"
}
