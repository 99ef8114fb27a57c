import json

test "a head stops bending at its limit" {
  expect Club.stock(:forged_7).with_bend(-9).loft() == 64
  expect Club.stock(:cavity_7).with_bend(9).loft() == 64
  expect Club.stock(:wood_3).with_bend(1).loft() == 30
  expect Club.stock(:cavity_7).at_every_loft().map(club => club.loft()) == [60, 61, 62, 63, 64]
}

test "a new head keeps the length and a shaft that fits, but not the bend" {
  iron = Club { head: :forged_4, shaft: :steel_120, bend: 4, extension: 2 }
  expect iron.with_head(:hybrid_4) == Club { head: :hybrid_4, shaft: :steel_120, extension: 2 }
  expect iron.with_head(:wood_7) == Club { head: :wood_7, shaft: :graphite_60, extension: 2 }
}

test "a saved club that couldn't be built isn't loaded" {
  expect json.try_decode<Club>(`{"head":"cavity_7","shaft":"steel_105","bend":2}`) is not none
  expect json.try_decode<Club>(`{"head":"cavity_7","shaft":"steel_105","bend":3}`) is none
  expect json.try_decode<Club>(`{"head":"driver_9","shaft":"steel_105"}`) is none
}
