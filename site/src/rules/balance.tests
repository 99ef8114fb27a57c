import ./catalog { Head, Shaft }

// 267 g at 23 inches, 105 g at 4.5 and 50 g at -10 make 215.7 ounce-inches, and D1 is 215.25.
expect on_scale(swing_weight(Club.stock(:cavity_7))) == "D1"
expect on_scale(29) == "C9" and on_scale(40) == "E0"

test "the workshop's rules of thumb hold" {
  iron = Club.stock(:cavity_7)
  expect swing_weight(iron.with_extension(2)) - swing_weight(iron) == 3
  expect swing_weight(iron.with_added_grams(2)) - swing_weight(iron) == 1
  expect swing_weight(iron.with_shaft(:steel_95)) - swing_weight(iron) == -1
}

test "the lightest and heaviest builds are still on the scale" {
  for head in Head.all {
    for shaft in Shaft.all {
      club = Club.stock(head).with_shaft(shaft)
      expect swing_weight(club.with_extension(-6)) >= 10
      expect swing_weight(club.with_extension(6).with_added_grams(12)) < 60
    }
  }
}

test "a set's typical weight leaves out wedges and the putter" {
  short_game = [Head.wedge_56, :wedge_60, :putter].map(Club.stock)
  expect typical_weight(short_game) is none
  expect typical_weight(short_game + [Club.stock(:cavity_7)]) == 31
}
