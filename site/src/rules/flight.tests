import ./catalog { Head, Shaft }

fn carry(head: Head, swing_speed: F64) -> F64 { fly(Club.stock(head), swing_speed).carry }

test "carries are near the averages that are quoted for the professional tours" {
  expect carry(:driver_9, 113.0).is_near(275.0, 10.0)
  expect carry(:wood_3, 113.0).is_near(243.0, 5.0)
  expect carry(:cavity_7, 113.0).is_near(172.0, 5.0)
  expect carry(:driver_10, 94.0).is_near(218.0, 5.0)
  expect carry(:cavity_7, 94.0).is_near(141.0, 5.0)
  expect carry(:cavity_pitching, 94.0).is_near(107.0, 5.0)
}

test "more loft on a short iron flies shorter and lands steeper" {
  strong = fly(Club.stock(:forged_9).with_bend(-4), 90.0)
  weak = fly(Club.stock(:forged_9).with_bend(4), 90.0)
  expect 8.0 < strong.carry - weak.carry < 13.0
  expect weak.landing_angle > strong.landing_angle
}

test "a slow swing gains from a driver's loft, and a fast one loses" {
  expect carry(:driver_12, 70.0) > carry(:driver_9, 70.0)
  expect carry(:driver_12, 125.0) < carry(:driver_9, 125.0)
}

test "a longer or lighter shaft adds a few yards" {
  stock = Club.stock(:cavity_7)
  changed = each(stock.with_extension(4), stock.with_shaft(:graphite_60))
  expect 1.0 < fly(changed, 90.0).carry - fly(stock, 90.0).carry < 8.0
}

test "every ball lands, and a faster swing always carries farther" {
  club = Club.stock(Head.all[each(0..Head.all.size)])
  var last = 0.0
  for speed in 30..170 by 10 {
    flight = fly(club, F64(speed))

    // A putter is never measured, so nothing has to find a speed from its carry.
    expect flight.carry > last or club.is_putter()
    expect flight.path.last() == Point { along: flight.carry, height: 0.0 }
    last = flight.carry
  }
}

// The proofs assume that a flight ends, and a measurement's speed is found by halving a range.
test "the most extreme builds land too, and carry farther for a faster swing" {
  head = Head.all[each(0..Head.all.size)]
  for shaft in Shaft.all {
    for bend in [-4, 4] {
      bent = Club.stock(head).with_shaft(shaft).with_bend(bend)
      for club in [bent.with_extension(-6).with_added_grams(12), bent.with_extension(6)] {
        carries = List.filled_by(27, step => fly(club, 30.0 + 5.0 * F64(step)).carry)
        expect carries.all(yards => 0.5 < yards < 400.0)
        for i in 1..carries.size { expect carries[i - 1] < carries[i] or club.is_putter() }
      }
    }
  }
}
