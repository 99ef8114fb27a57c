import json

test "the putter takes one of the places" {
  var bag = Bag.putter_only(2)
  expect bag.add(Club.stock(:cavity_7))
  expect not bag.add(Club.stock(:driver_10))
  bag.remove(:putter)
  expect bag.in_order().map(club => club.stamp()) == [:iron_7, :putter]
}

test "a full bag takes an exchange, but no extra club and no lower limit" {
  var bag = Bag.standard()
  expect bag.clubs.size == 14
  expect not bag.add(Club.stock(:wedge_50))
  expect not bag.set_limit(13)
  expect bag.exchange(:iron_4, Club.stock(:wedge_50))
  expect bag.has(:gap) and not bag.has(:iron_4)
}

test "an exchange can't lose the putter or double a stamp" {
  var bag = Bag.standard()
  expect not bag.exchange(:putter, Club.stock(:wedge_50))
  expect not bag.exchange(:iron_4, Club.stock(:forged_7))
  expect not bag.exchange(:wood_9, Club.stock(:wedge_50))
  expect bag.exchange(:iron_7, Club.stock(:forged_7))
}

test "a saved bag that's over its limit isn't loaded" {
  saved = json.encode(Bag.standard())
  expect json.try_decode<Bag>(saved) == Bag.standard()
  expect json.try_decode<Bag>(saved.replace(`"limit":14`, `"limit":13`)) is none
}
