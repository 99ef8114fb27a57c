import ./catalog { Head }
import ./measurements { Shot, Yards }
import ./sample

const iron = Club.stock(:cavity_7)

test "a measured club keeps its distance, even one that no flight could match" {
  player = Player(sample.measured(wedge: 350))
  expect player.carry(Club.stock(:cavity_pitching)) == Carry { yards: 350, is_measured: true }
  expect player.carry(iron) == Carry { yards: 150, is_measured: true }
}

test "a degree of loft moves a measured iron by two or three yards, as an estimate" {
  player = Player(sample.measured())
  expect player.flight(iron).carry.is_near(150.0, 0.05)
  expect player.carry(iron.with_bend(-2)) == Carry { yards: 152, is_measured: false }
  expect player.carry(iron.with_bend(2)) == Carry { yards: 148, is_measured: false }
}

test "a measurement moves the clubs around it, as far as the next measured club" {
  (usual, longer) = (Player(sample.measured()), Player(sample.measured(driver: 250)))
  gains = [Head.wood_3, :cavity_5, :cavity_9]
    .map(Club.stock)
    .map(club => longer.carry(club).yards - usual.carry(club).yards)
  expect 25 > gains[0] > gains[1] > 0 and gains[2] == 0
}

test "an estimate follows the most similar build that was measured" {
  var measured = sample.measured()
  light = iron.with_shaft(:graphite_60)
  measured.record(Shot { club: light, yards: 170 })
  expect Player(measured).carry(light.with_bend(2)).yards == 167
  expect Player(measured).carry(iron.with_bend(2)).yards == 148
}

test "measurements that don't fit together are doubted" {
  expect not Player(sample.measured()).is_doubtful()
  expect not Player(sample.measured(driver: 140, iron: 95, wedge: 65)).is_doubtful()
  expect Player(sample.measured(iron: 50)).is_doubtful()
  expect Player(sample.measured(driver: 350, iron: 350, wedge: 350)).is_doubtful()
}

test "three measurements are always kept" {
  var measured = sample.measured()
  measured.forget(iron)
  expect measured == sample.measured()
}

test "any measurements give any club a distance" (
  driver: Yards,
  seven: Yards,
  wedge: Yards,
  head: Head,
) {
  player = Player(sample.measured(driver: driver, iron: seven, wedge: wedge))
  expect 0 < player.carry(Club.stock(head)).yards < 400
}
