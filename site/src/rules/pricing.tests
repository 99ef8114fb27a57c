const iron = Club.stock(:cavity_7)

fn price_from_standard(club: Club) -> Dollars { Pricing { own: Bag.standard() }.price(club) }

test price_from_standard {
  iron                                => 0
  iron.with_bend(-2)                  => 8
  iron.with_extension(2)              => 15
  iron.with_added_grams(2)            => 5
  iron.with_shaft(:steel_120)         => 60
  iron.with_shaft(:steel_120).with_extension(2) => 60
  iron.with_bend(-2).with_extension(2).with_added_grams(2) => 28
  iron.with_bend(-2).with_extension(2).with_added_grams(2).with_shaft(:steel_120) => 73
  Club.stock(:driver_10).with_bend(2) => 0
  Club.stock(:driver_12)              => 450
  Club.stock(:wood_3_adjustable)      => 280
  Club.stock(:hybrid_3)               => 220
  Club.stock(:forged_7).with_bend(-4).with_shaft(:steel_120) => 140
  Club.stock(:forged_pitching)        => 140
  Club.stock(:wedge_54)               => 160
}

// The catalog has one putter, and every member owns it.
expect new_price(:putter) == 200

test "a free alteration is still a job, and another head of the same name isn't owned" {
  pricing = Pricing { own: Bag.standard() }
  driver = Club.stock(:driver_10)
  expect pricing.job(driver) == :keep and pricing.job(driver.with_bend(2)) == :alter(driver)
  expect pricing.job(Club.stock(:driver_12)) == :buy
}

test "the total is for the bag's clubs, and those left at home add nothing" {
  pricing = Pricing { own: Bag.standard() }
  var bag = Bag.standard()
  bag.remove(:wood_3)
  expect bag.exchange(:iron_7, Club.stock(:forged_7))
  expect bag.exchange(:sand, Club.stock(:wedge_56).with_bend(1))
  expect pricing.total(bag) == 148
  expect pricing.left_at_home(bag) == [Club.stock(:wood_3), iron]
}
