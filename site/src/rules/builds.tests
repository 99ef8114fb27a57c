test "a new club is built like its neighbor" {
  var bag = Bag.putter_only(5)
  iron = Club.stock(:cavity_7).with_shaft(:graphite_60).with_extension(2)
  expect bag.add(iron)
  expect built_to_match(bag, :cavity_9)
    == Club.stock(:cavity_9).with_shaft(:graphite_60).with_extension(2)
  expect built_to_match(bag, :wood_3) == Club.stock(:wood_3)
}

test "a head has its build in the bag, or else the member's own, or else a borrowed one" {
  own = Club.stock(:cavity_7).with_bend(1).with_shaft(:steel_95)
  neighbor = Club.stock(:cavity_8).with_extension(2)
  replaced = Club.stock(:cavity_9).with_added_grams(4)
  var bag = Bag.putter_only(5)
  expect bag.add(own)
  pricing = Pricing { own: bag }
  expect bag.exchange(:iron_7, own.with_bend(2))
  expect for_head(bag, :cavity_7, pricing) == own.with_bend(2)

  expect bag.exchange(:iron_7, neighbor) and bag.add(replaced)
  expect for_head(bag, :cavity_7, pricing) == own
  expect brought_in(bag, :cavity_7, pricing, replaced) == own
  expect for_head(bag, :cavity_7, none) == Club.stock(:cavity_7).with_extension(2)
  expect brought_in(bag, :cavity_7, none, replaced) == Club.stock(:cavity_7).with_added_grams(4)
}
