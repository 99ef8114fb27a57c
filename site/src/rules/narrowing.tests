const before = [80, 100, 130, 140, 165]
const gap = Gap { near: 100, far: 130 }

test "splitting a gap leaves its wider part" {
  expect remainder(gap, before, [80, 100, 112, 130, 140, 165]) == Gap { near: 112, far: 130 }
  expect remainder(gap, before, [80, 104, 130, 140, 165]) == Gap { near: 104, far: 130 }
}

test "a change is no improvement if it leaves the gap, moves it or shortens the set" {
  expect remainder(gap, before, before) is none
  expect remainder(gap, before, [80, 100, 110, 140, 165]) is none
  expect remainder(gap, before, [80, 100, 115, 130, 165]) is none
  expect remainder(gap, before, [80, 100, 115, 130, 140]) is none
  expect remainder(gap, before, [100, 115, 130, 140, 165]) is none
  expect remainder(gap, before, []) is none
}
