import ./catalog { Head }

fn carry(head: Head, swing_speed: F64) -> F64 { fly(Club.stock(head), swing_speed).carry }

test "carries are near the averages that are quoted for the professional tours" {
  expect carry(:driver_9, 113.0).is_near(275.0, 10.0)
  expect carry(:wood_3, 113.0).is_near(243.0, 5.0)
  expect carry(:cavity_7, 113.0).is_near(172.0, 5.0)
  expect carry(:driver_10, 94.0).is_near(218.0, 5.0)
  expect carry(:cavity_7, 94.0).is_near(141.0, 5.0)
  expect carry(:cavity_pitching, 94.0).is_near(107.0, 5.0)
}

test "more loft on a short iron flies shorter and lands steeper" {
  strong = fly(Club.stock(:forged_9).with_bend(-4), 90.0)
  weak = fly(Club.stock(:forged_9).with_bend(4), 90.0)
  expect 8.0 < strong.carry - weak.carry < 13.0
  expect weak.landing_angle > strong.landing_angle
}

test "a slow swing gains from a driver's loft, and a fast one loses" {
  expect carry(:driver_12, 70.0) > carry(:driver_9, 70.0)
  expect carry(:driver_12, 125.0) < carry(:driver_9, 125.0)
}

test "a longer or lighter shaft adds a few yards" {
  stock = Club.stock(:cavity_7)
  changed = each(stock.with_extension(4), stock.with_shaft(:graphite_60))
  expect 1.0 < fly(changed, 90.0).carry - fly(stock, 90.0).carry < 8.0
}

test "every ball lands, and a faster swing always carries farther" {
  club = Club.stock(Head.all[each(0..Head.all.size)])
  var last = 0.0
  for speed in 30..170 by 10 {
    flight = fly(club, F64(speed))

    // A putter is never measured, so nothing has to find a speed from its carry.
    expect flight.carry > last or club.is_putter()
    expect flight.path.last() == Point { along: flight.carry, height: 0.0 }
    last = flight.carry
  }
}
