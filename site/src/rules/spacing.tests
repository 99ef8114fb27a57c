import ./sample

test "a crowded long club is missed least, and the putter is never offered" {
  player = Player(sample.measured())
  expect least_missed(player, Bag.standard(), Set())?.stamp() == :iron_5
  expect least_missed(player, Bag.putter_only(2), Set()) is none
}
