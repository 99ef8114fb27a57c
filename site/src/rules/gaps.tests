expect between([]) == [] and between([150]) == [] and between([150, 150]) == []
expect between([150, 100, 150, 120]) == [Gap { near: 100, far: 120 }, Gap { near: 120, far: 150 }]

test "the widest gap comes first, and the nearer of two that tie" {
  expect widest_first(between([200, 180, 170, 150, 145])).map(gap => gap.near)
    == [150, 180, 170, 145]
}

test "a gap is uncovered only beyond what the member can ease off" {
  expect Gap { near: 100, far: 115 }.uncovered(15) is none
  expect Gap { near: 100, far: 116 }.uncovered(15) == Gap { near: 100, far: 101 }
}

test "clubs double up when they're within a third of the ease" {
  expect doubled(150, 150, 15) == Gap { near: 135, far: 150 }
  expect doubled(150, 155, 15) == Gap { near: 140, far: 150 }
  expect doubled(150, 156, 15) is none
  expect doubled(6, 7, 15) == Gap { near: 0, far: 6 }
}
