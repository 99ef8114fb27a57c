import ./helpers { gaps_in }
import ./sample

test "a gap wedge can take the 4-iron's place, but not the putter's or a fifteenth" {
  situation = sample.member().situation()
  widest = gaps_in(situation.player, situation.bag)[0]
  incoming = Club.stock(:wedge_50)
  expect check(situation, widest, Swap { outgoing: Club.stock(:cavity_4), incoming }) is not none
  expect check(situation, widest, Swap { outgoing: Club.stock(:forged_4), incoming }) is none
  expect check(situation, widest, Swap { outgoing: Club.stock(:putter), incoming }) is none
  expect check(situation, widest, Swap { outgoing: none, incoming }) is none
}
