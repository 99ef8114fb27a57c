import ./sample

test "a gap wedge can take the 4-iron's place, but not the putter's or a fifteenth" {
  (player, bag) = (Player(sample.measured()), Bag.standard())
  widest = gaps.widest_first(gaps.between(player.carries(bag)))[0]
  incoming = Club.stock(:wedge_50)
  expect check(player, bag, widest, Swap { outgoing: Club.stock(:cavity_4), incoming }) is not none
  expect check(player, bag, widest, Swap { outgoing: Club.stock(:forged_4), incoming }) is none
  expect check(player, bag, widest, Swap { outgoing: Club.stock(:putter), incoming }) is none
  expect check(player, bag, widest, Swap { outgoing: none, incoming }) is none
}
