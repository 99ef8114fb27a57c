import ./sample

test "the sample member has a hole in the wedges and a crowd at the long end" {
  coverage = Coverage(Player(sample.measured()), Bag.standard(), 18)
  expect coverage.landings.map(landing => landing.carry.yards)
    == [74, 85, 118, 130, 140, 150, 160, 167, 173, 183, 201, 207, 225]
  expect coverage.gaps[0] == Gap { near: 85, far: 118 }
  expect coverage.uncovered == [Gap { near: 85, far: 100 }]
  expect coverage.overlaps.map(overlap => overlap.shared)
    == [Gap { near: 155, far: 167 }, Gap { near: 189, far: 201 }]
}

test "a putter covers nothing" {
  coverage = Coverage(Player(sample.measured()), Bag.putter_only(14), 18)
  expect coverage == Coverage { landings: [], gaps: [], uncovered: [], overlaps: [] }
}

test "three clubs that land together are two pairs, and a tie leaves no gap" {
  var bag = Bag.putter_only(14)
  measured = sample.measured(driver: 153, iron: 150, wedge: 150)
  for club, _ in measured.yards { expect bag.add(club) }

  coverage = Coverage(Player(measured), bag, 18)
  expect coverage.gaps == [Gap { near: 150, far: 153 }] and coverage.uncovered == []
  expect coverage.overlaps.map(it => (it.shorter.stamp(), it.longer.stamp(), it.shared)) == [
    (:pitching, :iron_7, Gap { near: 132, far: 150 }),
    (:iron_7, :driver, Gap { near: 135, far: 150 }),
  ]
}
